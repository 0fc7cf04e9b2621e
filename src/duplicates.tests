import ./fixtures { clean_reading }

const first = clean_reading(0, 8, 900)
const second = clean_reading(1, 8, 900)

test "a copy is a repeat, wherever it is in the file" {
  expect standings([second, first, second, first]) == [:original, :original, :repeat, :repeat]
}

test "when readings of one period disagree, all of them conflict" {
  slowed = Reading { ..first, status: :slowdown }
  expect standings([first, first, second, slowed])
    == [:conflicting, :conflicting, :original, :conflicting]
}
