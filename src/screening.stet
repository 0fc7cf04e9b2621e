// Decides which readings are fit to judge the turbine by.
import ./air
import ./contract { Contract, Rules }
import ./curve { Curve, PromisedPower, promised_at }
import ./duplicates { standing_of, standings }
import ./events { Event }
import ./readings { Reading }
import ./timeline { Findings, Timeline, findings_for }
import ./units { Power, Share, Speed, Temperature }
import ./wakes { Sector }

pub type Fate = used(Sample) | excluded(Reason)

// What the turbine gave in one usable period, and what was promised for that wind.
pub data Sample { wind_speed: Speed, power: Power, promised: PromisedPower }

// If several apply, the first is given. Only an overruled reading's conflict comes last.
pub table Reason    | label: Str {
  conflicting       | "conflicting readings for one period"
  repeat            | "repeat of an earlier reading"
  slowdown          | "ordered slowdown"
  stopped           | "turbine stopped"
  ice_reported      | "ice reported"
  not_logged        | "outside the event log"
  missing_value     | "missing or impossible value"
  icing_weather     | "icing weather"
  wake              | "turbine upwind"
  implausible_power | "implausible power"
  beyond_curve      | "wind beyond the power curve"
}

// Returns the fate of each reading, in the same order.
pub fn screen(
  contract: Contract,
  sectors: [Sector],
  readings: [Reading],
  log: [Event] = [],
) -> List<Fate> {
  claim result.size == readings.size
  claim every i in 0..readings.size {
    (result[i] is :used(_))
      == (standing_of(readings, i) == :original and is_usable(contract, sectors, log, readings[i]))
  }

  claim every i in 0..readings.size {
    if result[i] is :used(sample) { is_sample_of(contract, readings[i], sample) }
  }

  claim every i in 0..readings.size {
    if result[i] is :excluded(reason) { is_reason_for(contract, sectors, log, readings, i, reason) }
  }

  standing = standings(readings)
  timeline = Timeline.of(contract, log)
  List.filled_by(readings.size, i => match standing[i] {
    :conflicting => :excluded(:conflicting)
    :repeat => :excluded(:repeat)
    :original | :filled_gap =>
      screen_one(contract, sectors, timeline.findings(readings[i].start), readings[i])

    // The gap may be the only record of the slowdown or ice, so the period can't be used. But a
    // reason of the reading's own says more than a conflict does.
    :overruled => {
      alone = screen_one(contract, sectors, timeline.findings(readings[i].start), readings[i])
      if alone is :used(_) { :excluded(:conflicting) } else { alone }
    }
  })
}

pub fn used_samples(fates: [Fate]) -> List<Sample> {
  claim result.size == fates.count(fate => fate is :used(_))
  claim every sample: Sample {
    result.count(other => other == sample) == fates.count(fate => fate == :used(sample))
  }

  fates.filter_map(fate => if fate is :used(sample) { sample } else { none })
}

pub fn count_excluded(fates: [Fate], reason: Reason) -> Int {
  fates.count(fate => fate == :excluded(reason))
}

// There's nothing against it, unless that's in another row for its period.
pub spec fn is_usable(
  contract: Contract,
  sectors: [Sector],
  log: [Event],
  reading: Reading,
) -> Bool {
  findings_for(contract, log, reading.start).is_clear() and is_sound(contract, sectors, reading)
}

// There's nothing against it, unless that's in the log.
spec fn is_sound(contract: Contract, sectors: [Sector], reading: Reading) -> Bool {
  is_undisturbed(contract.rules, sectors, reading)
    and reading.power is some(power)
    and is_within_limits(contract.power_curve, power)
    and not contract.rules.power_error_codes.has(power)
    and judged_speed(contract.rules, reading) is some(speed)
    and promised_at(contract.power_curve, speed) is not none
}

// The turbine was free to do its best: nobody held it back, and neither did ice or a wake.
pub spec fn is_undisturbed(rules: Rules, sectors: [Sector], reading: Reading) -> Bool {
  reading.status == :running
    and reading.wind_direction is some(direction)
    and every sector in sectors { not sector.covers(direction) }
    and reading.temperature is some(temperature)
    and (temperature > rules.icing_max_temperature
      or (reading.humidity is some(humidity) and 1 < humidity < rules.icing_min_humidity))
}

// The reason is true of the reading at `i`, and none that comes before it in the table is. But one
// that's overruled is only `conflicting` if it has nothing else against it.
pub spec fn is_reason_for(
  contract: Contract,
  sectors: [Sector],
  log: [Event],
  readings: [Reading],
  i: Int,
  reason: Reason,
) -> Bool {
  reading = readings.get(i) else return false
  standing = standing_of(readings, i)
  if standing == :conflicting { return reason == :conflicting }
  if standing == :repeat { return reason == :repeat }
  if is_usable(contract, sectors, log, reading) {
    return standing == :overruled and reason == :conflicting
  }

  is_first_fault(contract, sectors, findings_for(contract, log, reading.start), reading, reason)
}

spec fn is_first_fault(
  contract: Contract,
  sectors: [Sector],
  found: Findings,
  reading: Reading,
  reason: Reason,
) -> Bool {
  has_fault(contract, sectors, found, reading, reason) and every other: Reason {
    if Int(other) < Int(reason) { not has_fault(contract, sectors, found, reading, other) }
  }
}

spec fn has_fault(
  contract: Contract,
  sectors: [Sector],
  found: Findings,
  reading: Reading,
  reason: Reason,
) -> Bool {
  rules = contract.rules
  speed = judged_speed(rules, reading)
  match reason {
    :conflicting | :repeat => false  // These depend on the other readings.
    :slowdown => reading.status == :slowdown or found.is_slowed
    :stopped => reading.status == :stopped or found.is_stopped
    :ice_reported => reading.status == :iced or found.is_iced
    :not_logged => found.is_unlogged
    :missing_value => reading.status is none
      or speed is none
      or reading.wind_direction is none
      or reading.power is none
      or reading.temperature is none
    :icing_weather => reading.temperature is some(temperature)
      and temperature <= rules.icing_max_temperature
      and (recorded_humidity(reading) else 100) >= rules.icing_min_humidity
    :wake => reading.wind_direction is some(direction)
      and any sector in sectors { sector.covers(direction) }
    :implausible_power => reading.power is some(power)
      and (rules.power_error_codes.has(power) or not is_within_limits(contract.power_curve, power))
    :beyond_curve => speed is some(wind) and promised_at(contract.power_curve, wind) is none
  }
}

// It's from -5% to 150% of the curve's highest point, wherever in the curve that is.
spec fn is_within_limits(curve: Curve, power: Power) -> Bool {
  any point in curve {
    point.power.units * -5 <= power.units * 100 <= point.power.units * 150
  }
}

// The wind speed, corrected from the reading's own air to the contract's density if it gives one.
spec fn judged_speed(rules: Rules, reading: Reading) -> Speed? {
  match (rules.reference_air_density, reading.wind_speed, reading.temperature, reading.pressure) {
    (none, speed, _, _) => speed
    (some(reference), some(speed), some(temperature), some(pressure)) => {
      density = air.density(temperature, pressure, recorded_humidity(reading))
      air.equivalent_speed(speed, density, reference)
    }
    else => none
  }
}

// The sample has the reading's own values, and the promise for its wind.
pub spec fn is_sample_of(contract: Contract, reading: Reading, sample: Sample) -> Bool {
  reading.power == sample.power
    and judged_speed(contract.rules, reading) == sample.wind_speed
    and promised_at(contract.power_curve, sample.wind_speed) == sample.promised
}

fn screen_one(contract: Contract, sectors: [Sector], found: Findings, reading: Reading) -> Fate {
  claim (result is :used(_)) == (found.is_clear() and is_sound(contract, sectors, reading))
  claim if result is :used(sample) { is_sample_of(contract, reading, sample) }
  claim if result is :excluded(reason) { is_first_fault(contract, sectors, found, reading, reason) }

  if reading.status == :slowdown or found.is_slowed { return :excluded(:slowdown) }
  if reading.status == :stopped or found.is_stopped { return :excluded(:stopped) }
  if reading.status == :iced or found.is_iced { return :excluded(:ice_reported) }
  if found.is_unlogged { return :excluded(:not_logged) }
  if reading.status is none { return :excluded(:missing_value) }

  wind_speed = comparable_speed(contract.rules, reading) else return :excluded(:missing_value)
  direction = reading.wind_direction else return :excluded(:missing_value)
  power = reading.power else return :excluded(:missing_value)
  temperature = reading.temperature else return :excluded(:missing_value)
  humidity = recorded_humidity(reading)
  if may_ice(contract.rules, temperature, humidity) { return :excluded(:icing_weather) }
  if sectors.any(sector => sector.covers(direction)) { return :excluded(:wake) }
  if contract.rules.power_error_codes.has(power) { return :excluded(:implausible_power) }
  if not is_plausible(contract.power_curve, power) { return :excluded(:implausible_power) }
  promised = promised_at(contract.power_curve, wind_speed) else return :excluded(:beyond_curve)
  :used(Sample { wind_speed, power, promised })
}

// The speed to look up in the promised curve. It's none if a value that it takes is missing.
fn comparable_speed(rules: Rules, reading: Reading) -> Speed? {
  claim result == judged_speed(rules, reading)

  reference = rules.reference_air_density else return reading.wind_speed
  density = air.density(try reading.temperature, try reading.pressure, recorded_humidity(reading))
  air.equivalent_speed(try reading.wind_speed, density, reference)
}

// A humidity of 1% or less counts as not recorded, since it's likely on a scale from 0 to 1.
fn recorded_humidity(reading: Reading) -> Share? {
  claim (result is none) == ((reading.humidity else 0) <= 1)
  claim result is none or result == reading.humidity

  if reading.humidity is some(percent) and percent > 1 { percent } else { none }
}

// Cold air counts as icing unless it's known to have been dry.
fn may_ice(rules: Rules, temperature: Temperature, humidity: Share?) -> Bool {
  is_dry = humidity is some(percent) and percent < rules.icing_min_humidity
  temperature <= rules.icing_max_temperature and not is_dry
}

// A failed meter's value would swamp its group's mean, even if the contract doesn't list it. No
// working turbine draws a twentieth of its rated power, or gives half as much again.
fn is_plausible(curve: Curve, power: Power) -> Bool {
  claim result == is_within_limits(curve, power)

  rated = curve.map(point => point.power).max() else panic("a curve has points")
  power * 20 >= -rated and power * 2 <= rated * 3
}
