import ./fixtures { clean_reading, gap }

const first = clean_reading(0, 8, 900)
const second = clean_reading(1, 8, 900)

test "a copy is a repeat, wherever it is in the file" {
  expect standings([second, first, second, first]) == [:original, :original, :repeat, :repeat]
}

test "when readings of one period differ, all of them conflict" {
  slowed = Reading { ..first, status: :slowdown }
  expect standings([first, first, second, slowed])
    == [:conflicting, :conflicting, :original, :conflicting]
}

test "gaps are set aside where their period has another reading, before or after them" {
  expect standings([gap(0), gap(0), first, gap(0, :running), first])
    == [:filled_gap, :filled_gap, :original, :filled_gap, :repeat]
  expect standings([first, gap(0), Reading { ..first, power: 901 }])
    == [:conflicting, :filled_gap, :conflicting]
}

test "gaps repeat and conflict with each other where their period has nothing else" {
  expect standings([gap(0), gap(0), second]) == [:original, :repeat, :original]
  expect standings([gap(0), gap(0, :running)]) == [:conflicting, :conflicting]
}

test "a gap that says slowdown or iced overrules its period's ordinary row, and nothing else" {
  marked = gap(0, each(:slowdown, :iced))
  expect standings([first, marked, first, second]) == [:overruled, :filled_gap, :repeat, :original]
  expect standings([marked]) == [:original]
  expect standings([first, gap(0, :stopped)]) == [:original, :filled_gap]
}

test "a row with any one value isn't a gap" {
  row = each(
    Reading { ..gap(0), wind_speed: 0 },
    Reading { ..gap(0), wind_direction: 0 },
    Reading { ..gap(0), power: -999 },
    Reading { ..gap(0), temperature: 0 },
    Reading { ..gap(0), humidity: 0 },
    Reading { ..gap(0), pressure: 1013 },
  )
  expect standings([row, first]) == [:conflicting, :conflicting]
  expect standings([gap(0), row]) == [:filled_gap, :original]
}
