import random
import ./curve { Point, promised_at }
import ./fixtures { clean_reading }
import ./guarantee { assess }
import ./units { MetersPerSecond, Percent }

const source = """
  \{
    "turbine": \{"name": "T1", "east": 0, "north": 0, "rotor_diameter": 100},
    "neighbors": [\{"name": "T2", "east": 500, "north": 0, "rotor_diameter": 100}],
    "power_curve": [\{"wind_speed": 3, "power": 0}, \{"wind_speed": 13, "power": 2000.5}],
    "annual_wind": \{"weibull_scale": 9, "weibull_shape": 2},
    "rules": \{"guaranteed_percent": 97.5, "required_from": 4, "required_to": 12}
  }
  """

// Returns why the contract is refused once one piece of it is replaced.
fn refusal(piece: Str, replacement: Str) -> Text {
  _ = Contract.from_json(source.replace(piece, replacement)) catch e { return "{e}" }
  "accepted"
}

test "a contract is read, with defaults for the rules that it leaves out" {
  contract = Contract.from_json(source)
  expect contract.neighbors[0].east == 500
  expect contract.power_curve[1].power == 2000.5
  expect contract.rules == Rules {
    guaranteed_percent: 97.5,
    required_from: 4,
    required_to: 12,
    group_width: 0.5,
    min_readings_per_group: 3,
    min_total_hours: 180,
    wake_reach_diameters: 20,
    icing_max_temperature: 2,
    icing_min_humidity: 80,
    power_error_codes: [-999, -99, 9999],
    recovery_minutes: 0,
  }
}

test "each rule that's given replaces its default" {
  given = """
    12, "group_width": 0.25, "min_readings_per_group": 7, "min_total_hours": 500,
    "wake_reach_diameters": 45, "icing_max_temperature": -1.5, "icing_min_humidity": 92.25,
    "reference_air_density": 1.1, "power_error_codes": [8888.888, -999999],
    "recovery_minutes": 1440}
    """
  expect Contract.from_json(source.replace("12}", given)).rules == Rules {
    guaranteed_percent: 97.5,
    required_from: 4,
    required_to: 12,
    group_width: 0.25,
    min_readings_per_group: 7,
    min_total_hours: 500,
    wake_reach_diameters: 45,
    icing_max_temperature: -1.5,
    icing_min_humidity: 92.25,
    reference_air_density: 1.1,
    power_error_codes: [8888.888, -999_999],
    recovery_minutes: 1440,
  }
}

test "an empty list of error codes doesn't bring back the default" {
  contract = Contract.from_json(source.replace("12}", `12, "power_error_codes": []}`))
  expect contract.rules.power_error_codes.is_empty()
}

test "any contract reads back as it was written" (contract: Contract) {
  expect Contract.from_json(json.encode(contract)) == contract
}

test "a contract that can't be tested is refused" {
  expect refusal(`"east": 500`, `"east": 0`).contains("the same position")
  expect refusal(`"required_from": 4`, `"required_from": 2.99`).contains("within the power curve")
  expect refusal(`"required_to": 12`, `"required_to": 13.01`).contains("within the power curve")
  expect refusal(`"required_to": 12`, `"required_to": 3.5`).contains("is above required_to")
  expect refusal(`"wind_speed": 13`, `"wind_speed": 3`).contains("rising order")
  expect refusal(`"power": 0`, `"power": -1`).contains("power_curve[0].power")
  expect refusal("97.5", "101").contains("rules.guaranteed_percent")
  expect refusal("12}", `12, "group_width": 0}`).contains("rules.group_width")
  expect refusal("12}", `12, "min_readings_per_group": 0}`).contains("rules.min_readings_per_group")
}

test "a guarantee is accepted exactly from 1.01 to 100" {
  for hundredths in -1_00..=101_00 {
    answer = refusal("97.5", "{Percent.units(hundredths)}")
    expect (answer == "accepted") == (1_01 <= hundredths <= 100_00)
    if hundredths <= 1_00 { expect explains_percent(answer) }
  }
}

test "any fraction for a guarantee is explained, however many places it has" (part: u32) {
  expect explains_percent(refusal("97.5", each("0.{part}", "{part}e-10", "-{part}e20")))
}

fn explains_percent(message: Str) -> Bool {
  message.contains("guaranteed_percent") and message.contains("97% is written 97")
}

test "recovery is a whole number of minutes, up to a day" {
  rule = "12, \"recovery_minutes\": {each("-1", "1441", "0.5")}}"
  expect refusal("12}", rule).contains("rules.recovery_minutes")
}

test "a misspelled rule is refused" {
  expect refusal("12}", `12, "min_total_hour": 500}`).contains("min_total_hour")
}

test "a number that's too fine is refused, and isn't rounded" {
  expect refusal("97.5", "97.499").contains("rules.guaranteed_percent")
  expect refusal("2000.5", "2000.0005").contains("power_curve[1].power")
  expect refusal("12}", `12, "power_error_codes": [0.0005]}`).contains("rules.power_error_codes[0]")
}

test "neighbors can't be lost by leaving out their list, or by giving two" {
  list = source.lines()[2]
  expect refusal(list, "") == `"neighbors": is needed`
  expect refusal(list, list + `"neighbors": [],`) == `"neighbors": appears twice`
}

// Most points are at zero, and the others so low that the line between may round down to it.
fn draw_faint_curve(edit rng: random.Rng) -> Curve {
  var points = List<Point>(), speed = 3_00
  for _ in 0..rng.between(2, 6) {
    points.push(Point {
      wind_speed: MetersPerSecond.units(speed),
      power: Kilowatts.units(if rng.chance(0.6) { 0 } else { rng.between(1, 5) }),
    })

    speed += rng.between(1, 5)
  }

  points
}

test "a contract is accepted exactly if it can fail a turbine that gives nothing" (seed: u64) {
  var rng = random.new(seed)
  curve = draw_faint_curve(edit rng)
  from = rng.between(lowest_speed(curve).units, highest_speed(curve).units)
  to = rng.between(from, highest_speed(curve).units)
  speeds = List.filled_by(to - from + 1, i => MetersPerSecond.units(from + i))
  points = curve.map(point => "\{\"wind_speed\": {point.wind_speed}, \"power\": {point.power}}")
  rules = """
    "required_from": {speeds[0]}, "required_to": {speeds[to - from]},
    "group_width": 0.01, "min_readings_per_group": 1, "min_total_hours": 0
    """
  text = source
    .replace(source.lines()[3], "\"power_curve\": [{points.join(", ")}],")
    .replace(`"required_from": 4, "required_to": 12`, rules)
  contract = Contract.from_json(text) catch e {
    expect "{e}".contains("curve promises nothing")
    expect speeds.all(speed => promised_at(curve, speed) == 0)
    return
  }

  readings = List.filled_by(speeds.size, i => clean_reading(i, speeds[i], 0))
  expect assess(contract, readings).verdict == :missed
}
