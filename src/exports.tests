import ./farms { farm }
import ./guarantee { assess }

fn hours_of(readings: Int) -> Hours { Hours.units((readings * 100).ceil_div(6)) }

test "the JSON has the assessment's own figures" (seed: u64) {
  case = farm(seed)
  rules = case.contract.rules
  assessment = assess(case.contract, case.readings, case.log)
  energy = assessment.energy
  document = json.decode_strict<Document>(to_json(case.contract, assessment))
  expect (document.turbine, document.verdict) == (case.contract.turbine.name, assessment.verdict)
  expect document.readings_needed == assessment.readings_needed
  expect document.hours_needed == hours_of(assessment.readings_needed)
  expect document.guaranteed_percent == rules.guaranteed_percent
  expect document.percent_of_promise == energy.percent_of_promise()
  expect (document.measured_kwh, document.promised_kwh) == (energy.measured, energy.promised)
  expect document.whole_year_kwh == energy.measured + energy.assumed
  expect document.events == assessment.events
  expect document.wake_sectors == assessment.sectors
  expect document.used + document.excluded.values().sum() == case.readings.size
  for reason in Reason.all {
    count = assessment.fates.count(fate => fate == :excluded(reason))
    is_listed = reason != :not_logged or case.log is not none
    expect document.excluded.get(reason.name) == if is_listed { count } else { none }
  }

  expect document.groups.size == assessment.groups.size
  for i, group in assessment.groups {
    count = group.samples.size
    lacking = max(rules.min_readings_per_group - count, 0)
    expect document.groups[i] == GroupEntry {
      wind_speed: group.center,
      is_required: group.is_required,
      annual_hours: group.annual_hours,
      readings: count,
      hours_needed: if group.is_required { hours_of(lacking) } else { 0 },
      mean_kw: if lacking == 0 { mean_power(group.samples) } else { none },
      promised_kw: if lacking == 0 { mean_promised(group.samples) } else { none },
    }
  }

  // The other side of a dispute can work the energies out again from the groups.
  expect document.measured_kwh.units
    == document.groups.sum(group => (group.mean_kw else 0).units * group.annual_hours.units)
  expect document.promised_kwh.units
    == document.groups.sum(group => (group.promised_kw else 0).units * group.annual_hours.units)
}

test "the audit gives each reading its own reason, or the group that holds it" (seed: u64) {
  case = farm(seed)
  assessment = assess(case.contract, case.readings, case.log)
  rows = to_audit_csv(case.contract, case.readings, assessment).lines()[1..].map(line => Text(line))
  expect rows.size == case.readings.size
  for i, row in rows {
    (start, rest) = row.cut(',')
    expect time.parse(start) == case.readings[i].start
    var ending = ""
    if case.log is not none {
      ending = if assessment.event_lines[i] is some(line) { ",{line}" } else { "," }
    }

    match assessment.fates[i] {
      :excluded(reason) => expect rest == "excluded,,{reason.name}{ending}"
      :used(sample) => {
        group =
          assessment.groups.first_where(each => each.samples.has(sample)) else panic("it's used")
        expect rest == "used,{group.center},{ending}"
      }
    }
  }
}
