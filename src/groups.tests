import ./fixtures { small_contract, small_rules }

fn sample_at(wind_speed: Speed) -> Sample { Sample { wind_speed, power: 1, promised: 1 } }

fn required_centers(rules: Rules) -> List<MetersPerSecond> {
  group_samples(small_contract(rules), []).filter(g => g.is_required).map(g => g.center)
}

test "there's a group for each speed of the curve" {
  groups = group_samples(small_contract(), [])
  expect groups.map(group => group.center) == [3, 4, 5, 6, 7, 8, 9, 10, 11, 12, 13, 14, 15]
}

test "a sample goes to the nearest group, and upward in a tie" {
  samples = [sample_at(3), sample_at(4.49), sample_at(3.5), sample_at(4.5), sample_at(15)]
  groups = group_samples(small_contract(), samples)
  expect groups.map(group => group.samples.size) == [1, 2, 1, 0, 0, 0, 0, 0, 0, 0, 0, 0, 1]
  expect groups[1].samples == [sample_at(4.49), sample_at(3.5)]
}

test "a group is required if it holds any required speed" {
  expect required_centers(small_rules) == [5, 6, 7]
  expect required_centers(Rules { ..small_rules, required_from: 4.49 }) == [4, 5, 6, 7]
  expect required_centers(Rules { ..small_rules, required_from: 6.9, required_to: 6.9 }) == [7]
  expect required_centers(Rules { ..small_rules, group_width: 0.75 }) == [5.25, 6, 6.75]
}

// These were worked out separately, as 8760 * (exp(-(low / 9)^2) - exp(-(high / 9)^2)).
test "a group's hours follow the site's wind, and stop at the curve's ends" {
  groups = group_samples(small_contract(), [])
  expect groups[0].annual_hours == 308.29
  expect groups[5].annual_hours == 784.08
  expect groups[12].annual_hours == 108.79
}

test "a wind that almost never blows still has some weight" {
  calm = AnnualWind { weibull_scale: 1.0, weibull_shape: 10.0 }
  groups = group_samples(Contract { ..small_contract(), annual_wind: calm }, [])
  expect groups.all(group => group.annual_hours == 0.01)
}
