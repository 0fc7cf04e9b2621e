import ./curve { PromisedPower }
import ./fixtures { small_contract }
import ./units { MetersPerSecond, Power }

fn sample(power: Power, promised: PromisedPower) -> Sample {
  Sample { wind_speed: 8, power, promised }
}

fn group(number: Size, annual_hours: Hours, samples: [Sample]) -> Group {
  Group { number, center: MetersPerSecond(number), is_required: false, annual_hours, samples }
}

test "each group's mean is weighed by its hours, however many readings it has" {
  groups = [
    group(5, 1000, [sample(300, 400), sample(400, 400), sample(350, 430)]),
    group(8, 500.5, [sample(900, 1000), sample(1000, 1000)]),
  ]
  energy = annual_energy(small_contract(), groups)
  expect energy == AnnualEnergy { measured: 825_475, promised: 910_500, assumed: 0 }
  expect energy.percent_of_promise() == 90.66
}

test "a group with too few readings is taken at its promise, and isn't compared" {
  energy = annual_energy(small_contract(), [group(8, 500, [sample(0, 1000)]), group(13, 10, [])])
  expect energy == AnnualEnergy { measured: 0, promised: 0, assumed: 520_000 }
  expect energy.estimate() == 520_000
  expect energy.percent_of_promise() is none
}

test "a group whose center is beyond the curve takes the promise at its end" {
  expect annual_energy(small_contract(), [group(16, 10, [])]).assumed == 20_000
}

test "means are rounded in the maker's favor" {
  samples = [sample(1, 1), sample(0, 1), sample(0, 0)]
  expect mean_power(samples) == 0.334
  expect mean_promised(samples) == 0.666
}
