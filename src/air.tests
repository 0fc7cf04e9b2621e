test "the standard atmosphere has the standard density" {
  expect density(15, 1013.2).to_fixed(3) == "1.225"
}

test "dense air counts as faster wind, and thin air as slower" {
  expect equivalent_speed(10, 1.0, 1.0) == 10
  expect equivalent_speed(10, 1.331, 1.0) == 11
  expect equivalent_speed(10, 0.729, 1.0) == 9
  expect equivalent_speed(100, 1.331, 1.0) is none
}
