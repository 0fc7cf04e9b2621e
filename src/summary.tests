import ./curve { highest_speed, lowest_speed }
import ./farms { farm }
import ./fixtures { clean_reading, small_contract, small_rules }
import ./guarantee { assess }
import ./units { MetersPerSecond }

test "the summary gives the verdict, and all that's still needed" (seed: u64) {
  case = farm(seed)
  assessment = assess(case.contract, case.readings, case.log)
  lines = to_text(case.contract, assessment).lines()
  expect lines[0] == "T0: {assessment.verdict.name}"
  expect lines.has("Annual energy (provisional)") == (assessment.verdict == :inconclusive)
  expect lines.any(line => line.starts_with("Events: ")) == (case.log is not none)
  needed = assessment.readings_needed
  expect lines[1].starts_with("Usable data still needed: {hours_for(needed)} hours ({needed} ")
    == (needed > 0)

  least = case.contract.rules.min_readings_per_group
  lacking = assessment.groups.filter(group => group.is_required and group.samples.size < least)
  listed = lines[2].strip_prefix("Wind speeds that lack readings: ") else ""
  curve = case.contract.power_curve
  expect listed.words().filter_map(word => word.trim_suffix(",").to_float())
    == lacking.map(group => F64(group.center.clamp(lowest_speed(curve), highest_speed(curve))))

  // The table of groups comes last.
  for i, row in lines.last_items(assessment.groups.size) {
    group = assessment.groups[i]
    count = group.samples.size
    expect row.words().list()[..3] == ["{group.center}", "{group.annual_hours}", "{count}"]
    expect row.ends_with("needs {hours_for(least - count)} hours") == lacking.has(group)
  }
}

test "a summary with no neighbors and no readings says so" {
  contract = Contract { ..small_contract(), neighbors: [] }
  lines = to_text(contract, assess(contract, [])).lines()
  expect lines.has("No neighbor is near enough to disturb the wind.")
  expect lines.any(line => line.words().list() == ["share", "-", "95.00%", "is", "guaranteed"])
}

// The group at 16 m/s begins at 15, where the curve ends.
test "the summary doesn't ask for wind that's beyond the curve" {
  contract =
    small_contract(Rules { ..small_rules, group_width: 2, required_from: 13, required_to: 15 })
  expect to_text(contract, assess(contract, [])).lines()[2]
    == "Wind speeds that lack readings: 14, 15 m/s"
}

test "readings at the speeds that the summary names fill every required group" (seed: u64) {
  drawn = farm(seed).contract
  rules = Rules {
    ..drawn.rules,
    required_from: lowest_speed(drawn.power_curve),
    required_to: highest_speed(drawn.power_curve),
    min_readings_per_group: 1,
    min_total_hours: 0,
    icing_max_temperature: 2,
    reference_air_density: none,
  }

  contract = Contract { ..drawn, neighbors: [], rules }
  line = to_text(contract, assess(contract, [])).lines()[2]
  speeds = line.words().filter_map(word => MetersPerSecond.read(word.trim_suffix(",")))
  readings = List.filled_by(speeds.size, i => clean_reading(i, speeds[i], 0))
  expect assess(contract, readings).readings_needed == 0
}
