import ./fixtures { small_rules }
import ./screening { Sample }
import ./units { KilowattHours }

fn group(readings: Size, is_required: Bool = true) -> Group {
  samples = List.filled(readings, Sample { wind_speed: 8, power: 1, promised: 1 })
  Group { number: 8, center: 8, is_required, annual_hours: 100, samples }
}

fn of_1000(measured: KilowattHours) -> AnnualEnergy {
  AnnualEnergy { measured, promised: 1000, assumed: 500 }
}

test "exactly the guaranteed share is a pass, and any less is a miss" {
  expect judge(small_rules, [group(2)], of_1000(950)) == :met
  expect judge(small_rules, [group(2)], of_1000(949.99999)) == :missed
}

test "a required group that's short blocks a pass and a miss alike" {
  energy = of_1000(each(0, 2000))
  expect judge(small_rules, [group(500), group(1)], energy) == :inconclusive
  expect judge(small_rules, [group(500), group(1, is_required: false)], energy) != :inconclusive
}

test "one group's spare readings don't make up for another's lack" {
  expect readings_needed(small_rules, [group(500), group(1), group(0)]) == 3
}

test "readings that fill a group count toward the total hours too" {
  rules = Rules { ..small_rules, min_total_hours: 1 }
  expect readings_needed(rules, [group(2), group(0)]) == 4
  expect readings_needed(rules, [group(5), group(0)]) == 2
  expect judge(rules, [group(2), group(3)], of_1000(1000)) == :inconclusive
  expect judge(rules, [group(2), group(4, is_required: false)], of_1000(1000)) == :met
}

test "hours are rounded up" {
  expect [0, 1, 2, 6].map(readings => hours_for(readings)) == [0, 0.17, 0.34, 1]
}
