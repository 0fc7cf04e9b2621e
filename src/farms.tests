// Makes up a whole case from a seed. Every term of the contract varies, and the readings cluster
// around that contract's limits, which values that are generated one at a time would seldom do.
import random { Rng }
import ./contract { AnnualWind, Contract, Rules }
import ./curve { Curve, Point, highest_speed, lowest_speed, promised_at, promises_power }
import ./events { Event, EventKind }
import ./readings { Reading, Status, period }
import ./units {
  Celsius, Degrees, Hectopascals, Kilowatts, Meters, MetersPerSecond, Percent, Power, Share, Speed,
  Temperature,
}
import ./wakes { Turbine, disturbed_sectors, leaves_free_wind }

pub data Farm { contract: Contract, readings: List<Reading>, log: List<Event>? }

pub fn farm(seed: u64) -> Farm {
  var rng = random.new(seed)
  contract = draw_contract(edit rng)
  readings = draw_readings(edit rng, contract)
  Farm { contract, readings, log: if rng.chance(0.5) { draw_log(edit rng) } else { none } }
}

pub fn draw_readings(edit rng: Rng, contract: Contract) -> List<Reading> {
  var readings = List<Reading>()
  for number in 0..rng.between(0, 400) {
    var reading = draw_reading(edit rng, contract, number - 100)
    if rng.chance(0.05) and rng.choice(readings) is some(earlier) {
      reading = if rng.chance(0.5) { earlier } else { Reading { ..reading, start: earlier.start } }
    }

    readings.push(reading)
  }

  // Some of these share a reading's period, and the rest crowd into a few later ones.
  for _ in 0..readings.size / 8 {
    var reading = draw_reading(edit rng, contract, rng.between(300, 305))
    if rng.chance(0.7) and rng.choice(readings) is some(earlier) { reading.start = earlier.start }
    readings.push(emptied(edit rng, reading))
  }

  rng.shuffle(edit readings)
  readings
}

// It's usually a gap, but now and then it keeps one measurement.
fn emptied(edit rng: Rng, reading: Reading) -> Reading {
  kept = rng.below(30)
  Reading {
    start: reading.start,
    status: if rng.chance(0.4) { none } else { rng.choice(Status.all) },
    wind_speed: if kept == 0 { reading.wind_speed } else { none },
    wind_direction: if kept == 1 { reading.wind_direction } else { none },
    power: if kept == 2 { reading.power } else { none },
    temperature: if kept == 3 { reading.temperature } else { none },
    humidity: if kept == 4 { reading.humidity } else { none },
    pressure: if kept == 5 { reading.pressure } else { none },
  }
}

fn draw_contract(edit rng: Rng) -> Contract {
  turbine = Turbine {
    name: "T0",
    east: Meters(rng.between(-900_000, 900_000)),
    north: Meters(rng.between(-9_000_000, 9_000_000)),
    rotor_diameter: Meters.units(rng.between(20_00, 250_00)),
  }

  neighbors = List.filled_by(rng.between(0, 30), i => Turbine {
    name: "T{i + 1}",
    east: turbine.east + Meters.units(rng.between(-8000_00, 8000_00)),
    north: turbine.north + Meters.units(rng.between(-8000_00, 8000_00)),
    rotor_diameter: Meters.units(rng.between(20_00, 250_00)),
  })

  power_curve = draw_curve(edit rng)
  annual_wind = AnnualWind {
    weibull_scale: 3.0 + 12.0 * rng.float(),
    weibull_shape: 0.5 + 4.0 * rng.float(),
  }

  rules = draw_rules(edit rng, power_curve)
  if not promises_power(power_curve, rules.required_from, rules.required_to)
      or not leaves_free_wind(disturbed_sectors(turbine, neighbors, rules.wake_reach_diameters)) {
    return draw_contract(edit rng)  // That one would be refused.
  }

  Contract { turbine, neighbors, power_curve, annual_wind, rules }
}

// The powers are in no order, so the highest may be anywhere.
fn draw_curve(edit rng: Rng) -> Curve {
  var points = List<Point>(), speed = rng.between(0, 5_00)
  rated = rng.between(1, 20_000_000)
  for _ in 0..rng.between(2, 12) {
    points.push(Point {
      wind_speed: MetersPerSecond.units(speed),
      power: Kilowatts.units(rng.between(0, rated)),
    })

    speed += rng.between(1, 5_00)
  }

  points
}

fn draw_rules(edit rng: Rng, curve: Curve) -> Rules {
  highest = highest_speed(curve).units
  from = rng.between(lowest_speed(curve).units, highest)
  Rules {
    guaranteed_percent: Percent.units(
      rng.between(if rng.chance(0.8) { 90_00 } else { 1_01 }, 100_00)
    ),
    required_from: MetersPerSecond.units(from),
    required_to: MetersPerSecond.units(rng.between(from, highest)),
    group_width: MetersPerSecond.units(rng.between(1, 3_00)),
    min_readings_per_group: rng.between(1, 8),
    min_total_hours: rng.between(0, if rng.chance(0.8) { 10 } else { 500 }),
    wake_reach_diameters: rng.between(1, if rng.chance(0.9) { 50 } else { 1000 }),
    icing_max_temperature: Celsius.units(rng.between(-10_0, 10_0)),
    icing_min_humidity: Percent.units(rng.between(0, 100_00)),
    reference_air_density: if rng.chance(0.5) { 0.5 + 1.5 * rng.float() } else { none },
    power_error_codes: List.filled_by(rng.below(4), _ => draw_error_code(edit rng, curve)),
    recovery_minutes: if rng.chance(0.5) { 0 } else { rng.between(1, 30) },
  }
}

// Most could pass for the turbine's power, and some are beyond any turbine's.
fn draw_error_code(edit rng: Rng, curve: Curve) -> Kilowatts {
  point = rng.choice(curve) else panic("a curve has points")
  most = if rng.chance(0.8) { point.power.units } else { 999_999_999 }
  Kilowatts.units(rng.between(-most / 10, most))
}

fn draw_reading(edit rng: Rng, contract: Contract, number: Int) -> Reading {
  rules = contract.rules
  curve = contract.power_curve
  lowest = max(lowest_speed(curve).units - 50, 0)
  highest = min(highest_speed(curve).units + 50, 100_00)
  speed = MetersPerSecond.units(rng.between(lowest, highest))
  var reading = Reading {
    start: Moment.epoch() + period * number,
    status: if rng.chance(0.9) { :running } else { rng.choice(Status.all) },
    wind_speed: speed,
    wind_direction: Degrees.units(rng.below(3600)),
    power: draw_power(edit rng, contract, speed),
    temperature: Temperature.of(
      Celsius.units(near(edit rng, rules.icing_max_temperature.units + 1, -15_0, 45_0))
    ),
    humidity: Share.of(Percent.units(near(edit rng, rules.icing_min_humidity.units, 0, 100_00))),
    pressure: Hectopascals.units(rng.between(700_0, 1100_0)),
  }

  match rng.below(60) {
    0 => reading.status = none
    1 => reading.wind_speed = none
    2 => reading.wind_direction = none
    3 => reading.power = none
    4 => reading.temperature = none
    5 | 6 => reading.humidity = none
    7 => reading.pressure = none
    8 | 9 => reading.humidity = Percent.units(near(edit rng, 1_00, 0, 1_00))
    else => {}
  }

  reading
}

// Most are on one side or the other of the guarantee. A few are at the limits of what's plausible,
// or within a watt of an error code.
fn draw_power(edit rng: Rng, contract: Contract, speed: Speed) -> Power? {
  curve = contract.power_curve
  if rng.chance(0.04) {
    point = (if rng.chance(0.5) { curve.max_by(each => each.power) } else { rng.choice(curve) })
      else panic("a curve has points")
    limit = point.power.units * (if rng.chance(0.5) { -5 } else { 150 }) / 100
    return Power.of(Kilowatts.units(limit + rng.between(-1, 1)))
  }

  if rng.chance(0.04) and rng.choice(contract.rules.power_error_codes) is some(code) {
    return Power.of((try Power.of(code)) + Kilowatts.units(rng.between(-1, 1)))
  }

  promised = promised_at(curve, speed) else 0
  share = contract.rules.guaranteed_percent.units + rng.between(-10_00, 10_00)
  Power.of(Kilowatts.units(promised.units * share / 100_00))
}

// Now and then it's within one step of the limit.
fn near(edit rng: Rng, limit: Int, low: Int, high: Int) -> Int {
  if rng.chance(0.15) { limit + rng.between(-1, 1) } else { rng.between(low, high) }
}

// The events are numbered as a file's rows are, and fall among the periods of a farm's readings.
pub fn draw_log(edit rng: Rng) -> List<Event> {
  var log = List<Event>()
  for i in 0..rng.between(0, 40) {
    kind = rng.choice(EventKind.all) else panic("there are four")
    var start = draw_moment(edit rng, Moment.epoch() + period * rng.between(-120, 300))
    if rng.chance(0.3) and rng.choice(log) is some(earlier) {
      start = draw_moment(edit rng, earlier.end else earlier.start)
    }

    length = period * rng.below(if kind is :logged or rng.chance(0.1) { 150 } else { 4 })
    end = max(draw_moment(edit rng, start.round_down(period) + length), start)
    log.push(Event {
      turbine: rng.choice(["", "T0", "T0", "t0", "T1", "t1", "T00"]) else panic("there are seven"),
      kind,
      start,
      end: if kind is not :logged and rng.chance(0.02) { none } else { end },
      line: i + 2,
    })
  }

  log
}

// Most are at the given moment, or as near to it as can be.
fn draw_moment(edit rng: Rng, moment: Moment) -> Moment {
  match rng.below(4) {
    0 => moment + 1us * rng.between(-1, 1)
    1 => moment + 1s * rng.below(600)
    else => moment
  }
}
