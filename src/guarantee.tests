import random
import ./contract { Rules }
import ./curve { Point }
import ./farms { draw_log, farm }
import ./fixtures { clean_reading, gap, small_contract, small_rules }
import ./readings { Status }
import ./units { Degrees, Kilowatts, Meters, MetersPerSecond, Power, Speed }
import ./verdict { shortfall }
import ./wakes { Turbine }

// Two readings in each required group, at the edges, from a turbine that gives this share.
fn campaign(percent: Int) -> List<Reading> {
  speeds: List<Speed> = [4.5, 4.6, 6.4, 6.49, 6.5, 7.49]
  List.filled_by(speeds.size, i => {
    clean_reading(i, speeds[i], Kilowatts.units((speeds[i] - 3).units * 20 * percent))
  })
}

fn verdict_for(readings: [Reading]) -> Verdict { assess(small_contract(), readings).verdict }

test "a turbine scores the share of its promise that it gives" {
  percent = each(0, 94, 95, 100, 110)
  assessment = assess(small_contract(), campaign(percent))
  expect assessment.energy.percent_of_promise()?.units == percent * 100
  expect assessment.verdict == if percent >= 95 { :met } else { :missed }
}

// This is why rule 9 in NOTES.md says two watts.
test "the rounding of the means can pass a turbine that's one watt short, but not two" {
  power_curve = [Point { wind_speed: 6, power: 600 }, Point { wind_speed: 8, power: 600.2 }]
  rules = Rules { ..small_rules, guaranteed_percent: 100, required_from: 7 }
  contract = Contract { ..small_contract(), power_curve, rules }

  // The promises are 600.100 and 600.101 kW.
  one_short = [clean_reading(0, 7, 600.099), clean_reading(1, 7.01, 600.1)]
  two_short = [clean_reading(0, 7, 600.098), clean_reading(1, 7.01, 600.099)]
  expect assess(contract, one_short).verdict == :met
  expect assess(contract, two_short).verdict == :missed
}

test "with no readings, every required group is needed" {
  assessment = assess(small_contract(), [])
  expect (assessment.verdict, assessment.readings_needed) == (:inconclusive, 6)
}

test "a copy of a reading doesn't fill a group" {
  readings = campaign(100)
  expect verdict_for(readings[1..] + [readings[1]]) == :inconclusive
}

test "a long slowdown neither fails a turbine nor fills a group" {
  slowed = List.filled_by(500, i => Reading { ..clean_reading(100 + i, 5, 0), status: :slowdown })
  expect verdict_for(campaign(100) + slowed) == :met
  expect verdict_for(campaign(100)[1..] + slowed) == :inconclusive
}

test "poor output outside the required range counts once its group has enough readings" {
  expect verdict_for(campaign(100) + [clean_reading(10, 12, 0)]) == :met
  expect verdict_for(campaign(100) + [clean_reading(10, 12, 0), clean_reading(11, 12, 0)])
    == :missed
}

// The neighbors stand on the compass points, 10, 20, 30 and 40 diameters away.
test "each neighbor within the contract's reach disturbs the wind" {
  neighbors = [(0, 1000), (2000, 0), (0, -3000), (-4000, 0)].map(((east, north)) => {
    Turbine { name: "T", east: Meters(east), north: Meters(north), rotor_diameter: 100 }
  })

  readings = List.filled_by(4, i => {
    Reading { ..clean_reading(i, 8, 900), wind_direction: Degrees(i * 90) }
  })

  reach = each(9, 10, 20, 29, 30, 40, 1000)
  rules = Rules { ..small_rules, wake_reach_diameters: reach }
  fates = assess(Contract { ..small_contract(rules), neighbors }, readings).fates
  expect fates.map(fate => fate == :excluded(:wake)) == [10, 20, 30, 40].map(far => far <= reach)
}

// Generated readings have few periods and speeds, so that they collide and fill groups.
type Period = Int where 0 <= it < 60
type Wind = Speed where 4.3 <= it <= 8.6
type Output = Power where 0 <= it <= 1200
type Trouble = status(Status) | wake | frost | no_power | storm
data Draw { period: Period, wind: Wind, power: Output, trouble: Trouble? }

fn Draw.reading(self) -> Reading {
  clean = clean_reading(@period, @wind, @power)
  match @trouble else return clean {
    :status(status) => Reading { ..clean, status }
    :wake => Reading { ..clean, wind_direction: 90 }
    :frost => Reading { ..clean, temperature: -3 }
    :no_power => Reading { ..clean, power: none }
    :storm => Reading { ..clean, wind_speed: 20 }
  }
}

// Starting from a full campaign lets the generated readings reach all three verdicts.
fn readings_from(draws: [Draw], percent: u8?) -> List<Reading> {
  drawn = draws.map(draw => draw.reading())
  if percent is some(share) { campaign(share) + drawn } else { drawn }
}

// The small contract's rules, worked out slowly and in floats. It calls none of the library.
data Model { used: List<Bool>, readings_needed: Int, measured: F64, promised: F64 }

fn model(readings: [Reading]) -> Model {
  used = List.filled_by(readings.size, i => {
    reading = readings[i]
    readings.all(other => other.start != reading.start or other == reading)
      and not readings[..i].has(reading)
      and reading.status == :running
      and reading.wind_direction != 90
      and reading.temperature != -3
      and reading.power is not none
      and reading.wind_speed != 20
  })

  var result = Model { used, readings_needed: 0, measured: 0.0, promised: 0.0 }
  for center in 4..=9 {
    low = F64(center) - 0.5
    var count = 0, power = 0.0, promise = 0.0
    for i, reading in readings {
      wind = F64(reading.wind_speed else panic("every draw has wind"))
      if not used[i] or wind < low or wind >= low + 1.0 { continue }
      count += 1
      power += F64(reading.power else panic("a used reading has power"))
      promise += (wind - 3.0) * 200.0
    }

    if 5 <= center <= 7 and count < 2 { result.readings_needed += 2 - count }
    if count < 2 { continue }
    hours = 8760.0 * ((-(low / 9.0).powi(2)).exp() - (-((low + 1.0) / 9.0).powi(2)).exp())
    result.measured += hours * power / F64(count)
    result.promised += hours * promise / F64(count)
  }

  result
}

test "it agrees with a plain model" (draws: List<Draw>, percent: u8?) {
  readings = readings_from(draws, percent)
  assessment = assess(small_contract(), readings)
  expected = model(readings)
  expect assessment.fates.map(fate => fate is :used(_)) == expected.used
  expect assessment.readings_needed == expected.readings_needed

  // In each of six groups, the library rounds up to 800 hours by 0.005 and up to 2,300 kW by 0.001.
  tolerance = 6.0 * (0.005 * 2300.0 + 0.001 * 800.0)
  expect (F64(assessment.energy.measured) - expected.measured).abs() <= tolerance
  expect (F64(assessment.energy.promised) - expected.promised).abs() <= tolerance
  margin = expected.measured - 0.95 * expected.promised
  if expected.readings_needed > 0 {
    expect assessment.verdict == :inconclusive
  } else if margin.abs() > 2.0 * tolerance {
    expect assessment.verdict == if margin > 0.0 { :met } else { :missed }
  }
}

test "the order of the readings doesn't matter" (draws: List<Draw>, percent: u8?) {
  readings = readings_from(draws, percent)
  forward = assess(small_contract(), readings)
  backward = assess(small_contract(), readings.reversed())
  expect (forward.verdict, forward.energy) == (backward.verdict, backward.energy)
}

test "slowdowns in other periods change nothing" (draws: List<Draw>, extra: List<Draw>) {
  readings = readings_from(draws, 100)
  slowed = extra.map(draw => {
    Reading { ..clean_reading(100 + draw.period, draw.wind, draw.power), status: :slowdown }
  })

  without = assess(small_contract(), readings)
  expect Assessment { ..assess(small_contract(), slowed + readings), fates: without.fates }
    == without
}

test "the data that's asked for gives a verdict, and no less does" (draws: List<Draw>, hours: u8) {
  contract = small_contract(Rules { ..small_rules, min_total_hours: hours % 4 })
  readings = readings_from(draws, none)
  before = assess(contract, readings)
  var speeds = before.groups.flat_map(g => List.filled(shortfall(contract.rules, g), g.center))
  speeds.grow_to(before.readings_needed, MetersPerSecond(10))
  more = List.filled_by(speeds.size, i => clean_reading(100 + i, speeds[i], 500))
  expect more.size == before.readings_needed
  expect assess(contract, readings + more).verdict != :inconclusive
  if more.size > 0 {
    expect assess(contract, readings + more[1..]).verdict == :inconclusive
  }
}

test "humidity from 0 to 1 gives the same assessment as none at all" (seed: u64) {
  case = farm(seed)
  var as_fractions = List<Reading>(), without = List<Reading>()
  for reading in case.readings {
    // Rows that differ only in their humidity would conflict in one list, and not in the other.
    if without.any(earlier => earlier.start == reading.start) { continue }
    fraction = (reading.humidity else 100).div(100, :half_even)
    as_fractions.push(Reading { ..reading, humidity: fraction })
    without.push(Reading { ..reading, humidity: none })
  }

  expect assess(case.contract, as_fractions) == assess(case.contract, without)
}

test "a slowdown that's only in the log doesn't fail a turbine" {
  slowed = List.filled_by(50, i => clean_reading(100 + i, 5, 0))
  order = Event { turbine: "T1", kind: :slowdown, start: slowed[0].start + 9m, end: none, line: 2 }
  expect verdict_for(campaign(100) + slowed) == :missed
  expect assess(small_contract(), campaign(100) + slowed, [order]).verdict == :met
}

test "the log's order, its repeats and other turbines' rows change no fate" (seed: u64) {
  case = farm(seed)
  var rng = random.new(seed)
  log = draw_log(edit rng)
  others = draw_log(edit rng).map(event => Event { ..event, turbine: "T1" })
  var mixed = log + log.filter(_ => rng.chance(0.3)) + others
  rng.shuffle(edit mixed)
  for i in 0..mixed.size { mixed[i].line = i + 2 }
  expect assess(case.contract, case.readings, mixed).fates
    == assess(case.contract, case.readings, log).fates
}

test "recovery doesn't follow a status" (seed: u64) {
  case = farm(seed)
  slow = Contract {
    ..case.contract,
    rules: Rules { ..case.contract.rules, recovery_minutes: 1440 },
  }

  expect assess(slow, case.readings, []).fates == assess(case.contract, case.readings).fates
}

test "a slowdown or ice that only a gap tells of doesn't fail a turbine" {
  fetched = List.filled_by(50, i => clean_reading(100 + i, 5, 0))
  status: Status = each(:slowdown, :iced)
  expect verdict_for(campaign(100) + List.filled_by(50, i => gap(100 + i)) + fetched) == :missed
  expect verdict_for(campaign(100) + List.filled_by(50, i => gap(100 + i, status)) + fetched)
    == :met
}

test "the data that's asked for can be fetched for the periods that had gaps" {
  outage = List.filled_by(6, i => gap(i))
  expect assess(small_contract(), outage).readings_needed == 6
  expect verdict_for(outage + campaign(100)) == :met
  expect verdict_for(outage + campaign(100)[1..]) == :inconclusive
}

fn positions_with_values(readings: [Reading]) -> List<Int> {
  List.filled_by(readings.size, i => Int(i)).filter(i => not is_gap(readings[i]))
}

test "unmarked gaps, put in anywhere, change no other row's fate and no figure" (seed: u64) {
  case = farm(seed)
  var rng = random.new(seed)
  measured = case.readings.filter(reading => not is_gap(reading))
  var mixed = copy measured
  for _ in 0..200 {
    status: Status? = if rng.chance(0.5) { :running } else { none }
    mixed.insert(rng.between(0, mixed.size), gap(rng.between(-100, 300), status))
  }

  var assessment = assess(case.contract, mixed, case.log)
  kept = positions_with_values(mixed)
  assessment.fates = kept.map(i => assessment.fates[i])
  if case.log is not none {
    assessment.event_lines = kept.map(i => assessment.event_lines[i])
  }

  expect assessment == assess(case.contract, measured, case.log)
}

test "moving the gaps changes no other row's fate, however they're marked" (seed: u64) {
  case = farm(seed)
  gaps = case.readings.filter(reading => is_gap(reading))
  others = case.readings.filter(reading => not is_gap(reading))
  fates = assess(case.contract, case.readings, case.log).fates
  expected = positions_with_values(case.readings).map(i => fates[i])
  expect assess(case.contract, gaps + others, case.log).fates[gaps.size..] == expected
  expect assess(case.contract, others + gaps.reversed(), case.log).fates[..others.size] == expected
}
