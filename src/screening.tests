import ./curve { Point }
import ./fixtures { clean_reading, gap, small_contract, small_rules }

const clean = clean_reading(0, 8, 900)

fn screen_all(readings: [Reading]) -> List<Fate> {
  screen(small_contract(), [Sector { neighbor: "T2", first: 63.5, last: 116.5 }], readings)
}

fn fate_of(reading: Reading) -> Fate { screen_all([reading])[0] }

test "a clean reading is used, beside the promise for its wind" {
  expect fate_of(clean) == :used(Sample { wind_speed: 8, power: 900, promised: 1000 })
}

test "only a turbine that's known to be running is judged" {
  expect fate_of(Reading { ..clean, status: :slowdown }) == :excluded(:slowdown)
  expect fate_of(Reading { ..clean, status: :stopped }) == :excluded(:stopped)
  expect fate_of(Reading { ..clean, status: :iced }) == :excluded(:ice_reported)
  expect fate_of(Reading { ..clean, status: none }) == :excluded(:missing_value)
}

test "a slowdown is named as one, whatever else is wrong" {
  reading = Reading { ..clean, status: :slowdown, power: none, wind_direction: 90 }
  expect fate_of(reading) == :excluded(:slowdown)
}

test "a reading with a missing value is excluded" {
  expect fate_of(Reading { ..clean, wind_speed: none }) == :excluded(:missing_value)
  expect fate_of(Reading { ..clean, wind_direction: none }) == :excluded(:missing_value)
  expect fate_of(Reading { ..clean, power: none }) == :excluded(:missing_value)
  expect fate_of(Reading { ..clean, temperature: none }) == :excluded(:missing_value)
}

test "cold air is excluded unless it's known to be dry" {
  expect fate_of(Reading { ..clean, temperature: 2, humidity: 80 }) == :excluded(:icing_weather)
  expect fate_of(Reading { ..clean, temperature: 2, humidity: none }) == :excluded(:icing_weather)
  expect fate_of(Reading { ..clean, temperature: -5, humidity: 79.99 }) is :used(_)
  expect fate_of(Reading { ..clean, temperature: 2.1, humidity: none }) is :used(_)
}

test "wind that has passed a neighbor is excluded" {
  expect fate_of(Reading { ..clean, wind_direction: 63.5 }) == :excluded(:wake)
  expect fate_of(Reading { ..clean, wind_direction: 63.4 }) is :used(_)
}

test "a meter's error code is excluded, but no output at all is used" {
  expect fate_of(Reading { ..clean, power: -100.001 }) == :excluded(:implausible_power)
  expect fate_of(Reading { ..clean, power: 3000.001 }) == :excluded(:implausible_power)
  expect fate_of(clean_reading(0, 8, each(-100, 0, 3000))) is :used(_)
}

test "a turbine that backs off in storms has the limits of its highest point" {
  curve = small_contract().power_curve + [Point { wind_speed: 25, power: 400 }]
  contract = Contract { ..small_contract(), power_curve: curve }
  expect screen(contract, [], [clean_reading(0, 8, each(-100, 3000))]) is [:used(_)]
  expect screen(contract, [], [clean_reading(0, 8, each(-100.001, 3000.001))])
    == [:excluded(:implausible_power)]
}

test "wind for which nothing was promised is excluded" {
  expect fate_of(clean_reading(0, each(2.99, 15.01), 0)) == :excluded(:beyond_curve)
  expect fate_of(clean_reading(0, each(3, 15), 0)) is :used(_)
}

test "a period that's in the file twice is used once" {
  expect screen_all([clean, clean]) == [fate_of(clean), :excluded(:repeat)]
}

test "a period isn't used if another row says that it was slowed down" {
  expect screen_all([clean, Reading { ..clean, status: :slowdown }])
    == [:excluded(:conflicting), :excluded(:conflicting)]
}

test "a reading that fills a gap is used, and the gap has its own reason" {
  expect screen_all([gap(0, each(none, :running)), clean])
    == [:excluded(:missing_value), fate_of(clean)]
  expect screen_all([clean, gap(0, :stopped)]) == [fate_of(clean), :excluded(:stopped)]
}

test "a gap's slowdown or ice keeps its period from being used, and changes no other reason" {
  marked = gap(0, each(:slowdown, :iced))
  expect screen_all([marked, clean]) == [fate_of(marked), :excluded(:conflicting)]
  expect screen_all([clean, clean, marked, gap(0)])
    == [:excluded(:conflicting), :excluded(:repeat), fate_of(marked), :excluded(:missing_value)]

  other = each(Reading { ..clean, status: marked.status }, Reading { ..clean, wind_direction: 90 })
  expect screen_all([marked, other]) == [fate_of(marked), fate_of(other)]
}

// At 30 °C and 990 hPa dry air's density is 1.138, so 8 m/s carries what 7.81 m/s does at 1.225.
test "with a reference density, the promise is for the corrected speed" {
  contract = small_contract(Rules { ..small_rules, reference_air_density: 1.225 })
  warm = Reading { ..clean, temperature: 30, humidity: none, pressure: 990 }
  corrected = Sample { wind_speed: 7.81, power: 900, promised: 962 }
  expect screen(contract, [], [warm]) == [:used(corrected)]
  expect screen(contract, [], [Reading { ..warm, pressure: none }]) == [:excluded(:missing_value)]
  expect fate_of(warm) == fate_of(clean)
}

// These were worked out separately, as 8 * (1.1377 / reference)^(1/3).
test "the correction is to the contract's density, however thin or dense" {
  (reference, corrected): (F64, Speed) = each((0.5, 10.52), (1.0, 8.35), (1.3, 7.65), (2.0, 6.63))
  contract = small_contract(Rules { ..small_rules, reference_air_density: reference })
  warm = Reading { ..clean, temperature: 30, humidity: none, pressure: 990 }
  expect screen(contract, [], [warm]) is [:used(sample)] and sample.wind_speed == corrected
}
