test "the standard atmosphere has the standard density" {
  expect density(15, 1013.2, none).to_fixed(3) == "1.225"
}

test "dense air counts as faster wind, and thin air as slower" {
  expect equivalent_speed(10, 1.0, 1.0) == 10
  expect equivalent_speed(10, 1.331, 1.0) == 11
  expect equivalent_speed(10, 0.729, 1.0) == 9
  expect equivalent_speed(100, 1.331, 1.0) is none
}

test "density follows the gas law in any weather" (temperature: Temperature, pressure: Pressure) {
  // It's scaled from the standard atmosphere, so it shares no gas constant with the code.
  expected = 1.225 * (F64(pressure) / 1013.25) * (288.15 / (F64(temperature) + 273.15))
  expect (density(temperature, pressure, none) / expected - 1.0).abs() < 0.00002
}

// These were worked out separately, from the formula in NOTES.md.
test "moist air has the density that the formula gives" {
  expect density(30, 1013.2, 100).to_fixed(6) == "1.145793"
  expect density(-5, 950, 42.5).to_fixed(6) == "1.233232"
  expect density(60, 400, 100).to_fixed(6) == "0.305936"
}

test "moisture never makes air denser, or weightless" (
  temperature: Temperature,
  pressure: Pressure,
  humidity: Share,
) {
  expect 0.0 < density(temperature, pressure, humidity) <= density(temperature, pressure, none)
}

test "the corrected speed is the nearest that carries the same power" (
  speed: Speed,
  actual: Density,
  reference: Density,
) {
  carried = actual * F64(speed).powi(3)
  if equivalent_speed(speed, actual, reference) is some(corrected) {
    expect reference * (F64(corrected) - 0.005001).powi(3) <= carried
    expect reference * (F64(corrected) + 0.005001).powi(3) >= carried
  } else {
    expect reference * F64(100.004999).powi(3) <= carried
  }
}
