// It falls at the end, as it does on a turbine that backs off in a storm.
const storm_curve: Curve = [
  Point { wind_speed: 3, power: 0 },
  Point { wind_speed: 6, power: 1000 },
  Point { wind_speed: 20, power: 3000 },
  Point { wind_speed: 23, power: 2000 },
]

test "each point is promised as it's written" {
  for point in storm_curve {
    expect promised_at(storm_curve, point.wind_speed) == point.power
  }
}

test "between points the promise follows a line, rounded down" {
  expect promised_at(storm_curve, 13) == 2000
  expect promised_at(storm_curve, 5) == 666.666
  expect promised_at(storm_curve, 21) == 2666.666
}

test "nothing is promised beyond the ends" {
  expect promised_at(storm_curve, 2.99) is none
  expect promised_at(storm_curve, 23.01) is none
}

test "a curve needs two points, in rising order" {
  expect Curve.of([storm_curve[0]]) is none
  expect Curve.of([storm_curve[0], storm_curve[0]]) is none
  expect Curve.of([storm_curve[1], storm_curve[0]]) is none
}
