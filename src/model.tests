// The rules in README.md and NOTES.md, worked out slowly for any contract. The model uses the
// library's types but calls none of its functions, so keep it apart however alike they look.
import json
import random
import unicode
import ./contract { Contract }
import ./curve { Point }
import ./energy { AnnualEnergy }
import ./events { Event }
import ./disguises { disguised }
import ./farms { draw_log, draw_readings, farm }
import ./fixtures { clean_reading, small_contract }
import ./groups { Group }
import ./guarantee { assess }
import ./readings { Reading }
import ./screening { Fate, Reason, Sample }
import ./units {
  Degrees, Direction, Hours, KilowattHours, Kilowatts, Meters, MetersPerSecond, Share, Speed,
}
import ./verdict { Verdict }
import ./wakes { Turbine }

data Model {
  fates: List<Fate>,
  event_lines: List<Int?>,
  groups: List<Group>,
  energy: AnnualEnergy,
  readings_needed: Int,
  verdict: Verdict,
}

fn model(contract: Contract, readings: [Reading], log: [Event]) -> Model {
  rules = contract.rules
  name = plain(contract.turbine.name)
  own = log.filter(event => plain(event.turbine) == "" or plain(event.turbine) == name)
  fates = List.filled_by(readings.size, i => fate(contract, readings, own, i))
  samples = fates.filter_map(each => if each is :used(sample) { sample } else { none })
  groups = groups_of(contract, samples)

  var measured = 0, promised = 0, assumed = 0, lacking = 0
  for group in groups {
    count = group.samples.size
    hours = group.annual_hours.units
    if count >= rules.min_readings_per_group {
      measured += hours * group.samples.sum(sample => sample.power.units).ceil_div(count)
      promised += hours * group.samples.sum(sample => sample.promised.units).floor_div(count)
    } else {
      (first, last) = ends(contract.power_curve)
      assumed += hours * promise(contract.power_curve, group.center.units.clamp(first, last))
      if group.is_required { lacking += rules.min_readings_per_group - count }
    }
  }

  needed = max(lacking, rules.min_total_hours * 6 - samples.size)
  is_met = measured * 100_00 >= promised * rules.guaranteed_percent.units
  Model {
    fates,
    event_lines: List.filled_by(readings.size, i => line_for(contract, own, readings[i], fates[i])),
    groups,
    energy: AnnualEnergy {
      measured: KilowattHours.units(measured),
      promised: KilowattHours.units(promised),
      assumed: KilowattHours.units(assumed),
    },
    readings_needed: needed,
    verdict: if needed > 0 { :inconclusive } else if is_met { :met } else { :missed },
  }
}

fn plain(name: Str) -> Text {
  ignored = [0xad, 0x200b, 0x200c, 0x200d, 0x200e, 0x200f, 0x2060, 0xfeff]
  seen = name.char_list().filter(char => not ignored.has(Int(char)))
  unicode.lower(seen.map(char => if char.is_space() { " " } else { "{char}" }).join("").trim())
}

fn fate(contract: Contract, readings: [Reading], own: [Event], i: Int) -> Fate {
  reading = readings[i]
  rows = readings.filter(other => other.start == reading.start)
  gaps = rows.filter(row => measurements(row) == 0)
  if gaps.size == rows.size { return fate_among(contract, readings, own, i) }
  if gaps.has(reading) { return fate_among(contract, [reading], own, 0) }

  others = rows.filter(row => not gaps.has(row))
  position = readings[..i].count(earlier => others.has(earlier))
  outcome = fate_among(contract, others, own, position)

  // Rule 2 holds even if only a gap tells of the order or the ice.
  is_overruled = gaps.any(row => row.status == :slowdown or row.status == :iced)
  if outcome is :used(_) and is_overruled { :excluded(:conflicting) } else { outcome }
}

fn measurements(row: Reading) -> Int {
  [
    row.wind_speed?.units,
    row.wind_direction?.units,
    row.power?.units,
    row.temperature?.units,
    row.humidity?.units,
    row.pressure?.units,
  ].count(value => value is not none)
}

// Here a gap is a row like any other.
fn fate_among(contract: Contract, readings: [Reading], own: [Event], i: Int) -> Fate {
  rules = contract.rules
  reading = readings[i]
  if readings.any(other => other.start == reading.start and other != reading) {
    return :excluded(:conflicting)
  }

  if readings[..i].has(reading) { return :excluded(:repeat) }
  kinds = own.filter(event => touches(contract, event, reading)).map(event => event.kind)
  if reading.status == :slowdown or kinds.has(:slowdown) { return :excluded(:slowdown) }
  if reading.status == :stopped or kinds.has(:stopped) { return :excluded(:stopped) }
  if reading.status == :iced or kinds.has(:iced) { return :excluded(:ice_reported) }
  if is_outside_log(own, reading) { return :excluded(:not_logged) }

  values = (
    reading.status,
    corrected_speed(contract, reading),
    reading.wind_direction,
    reading.power,
    reading.temperature,
  )
  (some(_), some(speed), some(direction), some(power), some(temperature)) =
    values else return :excluded(:missing_value)
  is_humid = (humidity_of(reading) else 100) >= rules.icing_min_humidity
  if temperature <= rules.icing_max_temperature and is_humid { return :excluded(:icing_weather) }
  if contract.neighbors.any(neighbor => is_upwind(contract, neighbor, direction)) {
    return :excluded(:wake)
  }

  var peak = 0
  for point in contract.power_curve { peak = max(peak, point.power.units) }
  if not (-5 * peak <= 100 * power.units <= 150 * peak) { return :excluded(:implausible_power) }
  if rules.power_error_codes.any(code => code.units == power.units) {
    return :excluded(:implausible_power)
  }

  (first, last) = ends(contract.power_curve)
  if not (first <= speed.units <= last) { return :excluded(:beyond_curve) }
  promised = Kilowatts.units(promise(contract.power_curve, speed.units))
  :used(Sample { wind_speed: speed, power, promised })
}

fn line_for(contract: Contract, own: [Event], reading: Reading, outcome: Fate) -> Int? {
  :excluded(reason) = outcome else return none
  name = if reason == :ice_reported { "iced" } else { reason.name }
  giving = own.filter(event => event.kind.name == name and touches(contract, event, reading))
  giving.map(event => event.line).min()
}

// Either the event starts in the period, or the period starts in the event.
fn touches(contract: Contract, event: Event, reading: Reading) -> Bool {
  if reading.start <= event.start { return event.start - reading.start < 10m }
  end = event.end else return true
  reading.start - end < 1m * contract.rules.recovery_minutes
}

// Time that the log leaves out would begin at the period's start, or where a logged span ends.
fn is_outside_log(own: [Event], reading: Reading) -> Bool {
  spans = own.filter(event => event.kind == :logged).map(event => {
    (event.start, max(event.end else panic("a logged span ends"), event.start + 1us))
  })

  edges = [reading.start] + spans.map(span => span.1)
  not spans.is_empty() and edges.any(edge => {
    0s <= edge - reading.start < 10m and not spans.any(((start, end)) => start <= edge < end)
  })
}

fn humidity_of(reading: Reading) -> Share? {
  if (try reading.humidity).units <= 1_00 { none } else { reading.humidity }
}

fn corrected_speed(contract: Contract, reading: Reading) -> Speed? {
  speed = try reading.wind_speed
  reference = contract.rules.reference_air_density else return speed
  kelvin = F64(try reading.temperature) + 273.15
  vapor = F64(humidity_of(reading) else 0) / 100.0 * 0.0000205 * (0.0631846 * kelvin).exp()

  // The dry air and the vapor each weigh what their part of the pressure gives.
  density = ((F64(try reading.pressure) * 100.0 - vapor) / 287.05 + vapor / 461.5) / kelvin
  hundredths = F64(speed.units) * (density / reference).pow(1.0 / 3.0)
  Speed.of(MetersPerSecond.units(rounded(hundredths)))
}

fn is_upwind(contract: Contract, neighbor: Turbine, direction: Direction) -> Bool {
  east = F64((neighbor.east - contract.turbine.east).units)
  north = F64((neighbor.north - contract.turbine.north).units)
  diameter = F64(neighbor.rotor_diameter.units)
  limit = diameter * F64(contract.rules.wake_reach_diameters)
  if east * east + north * north > limit * limit { return false }

  // Rounding the edges outward takes in each direction that's less than 0.1 degree beyond them.
  distance = east.hypot(north)
  width = 1.3 * (2.5 * diameter / distance + 0.15).atan().to_degrees() + 10.0
  wind = F64(direction).to_radians()
  (wind.sin() * east + wind.cos() * north) / distance > (width / 2.0 + 0.1).to_radians().cos()
}

// Speeds are in hundredths of a m/s from here on, and powers in watts.
fn ends(curve: [Point]) -> (Int, Int) {
  (curve[0].wind_speed.units, curve[curve.size - 1].wind_speed.units)
}

fn promise(curve: [Point], speed: Int) -> Int {
  low = curve.last_where(point => point.wind_speed.units <= speed) else panic("it's in the curve")
  high = curve.first_where(point => point.wind_speed.units > speed) else return low.power.units
  (from, to) = (low.wind_speed.units, high.wind_speed.units)
  (low.power.units * (to - speed) + high.power.units * (speed - from)) / (to - from)
}

fn groups_of(contract: Contract, samples: [Sample]) -> List<Group> {
  rules = contract.rules
  width = rules.group_width.units
  (first, last) = ends(contract.power_curve)
  var groups = List<Group>()
  for number in 0..=last / width + 1 {
    // These are the lowest and highest speeds that the group holds.
    low = number * width - width / 2
    high = low + width - 1
    if high < first or low > last { continue }

    from = max((F64(number) - 0.5) * F64(width), F64(first))
    to = min((F64(number) + 0.5) * F64(width), F64(last))
    share = share_below(contract, to) - share_below(contract, from)
    groups.push(Group {
      number,
      center: MetersPerSecond.units(number * width),
      is_required: high >= rules.required_from.units and low <= rules.required_to.units,
      annual_hours: Hours.units(max(rounded(share * 8760_00.0), 1)),
      samples: samples.filter(sample => low <= sample.wind_speed.units <= high),
    })
  }

  groups
}

fn share_below(contract: Contract, speed: F64) -> F64 {
  wind = contract.annual_wind
  1.0 - (-(speed / 100.0 / wind.weibull_scale).pow(wind.weibull_shape)).exp()
}

fn rounded(number: F64) -> Int { number.round().to_int() else panic("it's finite") }

fn expect_agreement(contract: Contract, readings: [Reading], log: List<Event>?) {
  assessment = assess(contract, readings, log)
  expected = model(contract, readings, log else [])
  expect assessment.fates == expected.fates
  expect assessment.event_lines == if log is none { [] } else { expected.event_lines }
  expect assessment.groups == expected.groups
  expect assessment.energy == expected.energy
  expect assessment.readings_needed == expected.readings_needed
  expect assessment.verdict == expected.verdict
}

test "it agrees with the model on made-up farms" (seed: u64) {
  case = farm(seed)
  expect_agreement(case.contract, case.readings, case.log)
}

test "unseen characters in the names change nothing in a farm's fates" (seed: u64) {
  var rng = random.new(seed)
  case = farm(seed)
  var log = draw_log(edit rng)
  fates = assess(case.contract, case.readings, log).fates
  turbine = Turbine { ..case.contract.turbine, name: disguised(edit rng, "T0") }
  contract = Contract { ..case.contract, turbine }
  for edit event in log { event.turbine = disguised(edit rng, event.turbine) }
  expect assess(contract, case.readings, log).fates == fates
  expect_agreement(contract, case.readings, log)
}

// These contracts lean toward the ends of each range.
test "it agrees with the model on any contract" (contract: Contract, seed: u64) {
  var rng = random.new(seed)
  readings = draw_readings(edit rng, contract)
  expect_agreement(contract, readings, each(none, draw_log(edit rng).reversed()))
}

fn neighbor_at(bearing: F64, distance: F64) -> Turbine {
  Turbine {
    name: "N",
    east: Meters.units(rounded(bearing.to_radians().sin() * distance * 100.0)),
    north: Meters.units(rounded(bearing.to_radians().cos() * distance * 100.0)),
    rotor_diameter: 100,
  }
}

// Returns the free directions, once the contract is seen to be accepted exactly if there are any.
fn expect_refused_unless_free(neighbors: List<Turbine>) -> List<Int> {
  lone = Contract { ..small_contract(), neighbors: [] }
  free = List.filled_by(3600, tenths => tenths).filter(tenths => {
    not neighbors.any(neighbor => is_upwind(lone, neighbor, Degrees.units(tenths)))
  })

  entries = neighbors.map(each => {
    "\{\"name\": \"N\", \"east\": {each.east}, \"north\": {each.north}, \"rotor_diameter\": 100}"
  })

  text = json.encode(lone).replace("[]", "[{entries.join(", ")}]")
  contract = Contract.from_json(text) catch e {
    expect free.is_empty() and "{e}".contains("no wind direction is free")
    return free
  }

  expect contract.neighbors == neighbors and not free.is_empty()
  reading = Reading { ..clean_reading(0, 8, 900), wind_direction: Degrees.units(free[0]) }
  expect assess(contract, [reading]).fates[0] is :used(_)
  free
}

// Some of the neighbors are beyond the reach.
test "a crowded farm's contract is accepted exactly if some wind is free" (seed: u64) {
  var rng = random.new(seed)
  neighbors = List.filled_by(each(20, 40, 80), _ => {
    neighbor_at(360.0 * rng.float(), 100.0 + 2400.0 * rng.float())
  })

  _ = expect_refused_unless_free(neighbors)
}

// Eight neighbors stand in a ring. At five diameters, a wake takes 26.465 degrees to each side.
test "one free direction is enough, wherever it is" (drawn: Direction) {
  tenths = each(0, 3599, drawn.units)
  (margin, free): (F64, List<Int>) = each((26.615, [tenths]), (26.515, []))
  ring = List.filled_by(8, i => {
    neighbor_at(F64(tenths) / 10.0 + margin + F64(i) * (360.0 - 2.0 * margin) / 7.0, 500.0)
  })

  expect expect_refused_unless_free(ring) == free
}

test "the made-up farms reach every verdict and every reason" {
  var verdicts = List<Verdict>(), fates = List<Fate>()
  for seed in 0..60 {
    case = farm(u64(seed))
    expect_agreement(case.contract, case.readings, case.log)
    assessment = assess(case.contract, case.readings, case.log)
    verdicts.push(assessment.verdict)
    fates.append(assessment.fates)
  }

  for verdict in Verdict.all { expect verdicts.count(other => other == verdict) >= 5 }
  for reason in Reason.all {
    expect fates.count(other => other == :excluded(reason)) >= 20
  }
}
