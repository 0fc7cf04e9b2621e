// An assessment as a page for people to read.
import printf
import unicode
import ./contract { Contract, Rules }
import ./curve { nearest_speed }
import ./energy { AnnualEnergy, has_enough_readings, mean_power, mean_promised }
import ./events { EventCounts }
import ./groups { Group }
import ./guarantee { Assessment }
import ./screening { Fate, Reason, count_excluded }
import ./units { KilowattHours, Kilowatts }
import ./verdict { hours_for, shortfall }
import ./wakes { Sector }

pub fn to_text(contract: Contract, assessment: Assessment) -> Text {
  var sections: List<Text> = [
    verdict_section(contract, assessment),
    energy_section(contract.rules, assessment),
    readings_section(assessment.fates),
  ]
  if assessment.events is some(counts) { sections.push(events_section(counts)) }
  sections.push(wakes_section(assessment.sectors))
  sections.push(groups_section(contract.rules, assessment.groups))
  sections.join("\n")
}

fn verdict_section(contract: Contract, assessment: Assessment) -> Text {
  var text = "{printf.replace_control_chars(contract.turbine.name)}: {assessment.verdict.name}\n"
  needed = assessment.readings_needed
  if needed == 0 { return text }

  // There's no comma for thousands, which a Dane would read as a decimal mark.
  count = if needed == 1 { "1 reading" } else { "{needed} readings" }
  text.add("Usable data still needed: {hours_for(needed)} hours ({count})\n")
  lacking = assessment.groups.filter(group => shortfall(contract.rules, group) > 0)
  if not lacking.is_empty() {
    speeds = lacking.map(group => {
      nearest_speed(contract.power_curve, group.center).text().without_trailing_zeros()
    })

    text.add("Wind speeds that lack readings: {speeds.join(", ")} m/s\n")
  }

  text
}

fn energy_section(rules: Rules, assessment: Assessment) -> Text {
  energy = assessment.energy
  rows: List<List<Text>> = [
    ["  measured", megawatt_hours(energy.measured), "in the groups with enough readings"],
    ["  promised", megawatt_hours(energy.promised), "in the same groups"],
    ["  share", percent_of_promise(energy), "{rules.guaranteed_percent}% is guaranteed"],
    ["  whole year", megawatt_hours(energy.estimate()), "if the other groups are as promised"],
  ]
  caution = if assessment.verdict is :inconclusive { " (provisional)" } else { "" }
  "Annual energy{caution}\n" + unicode.format_table(rows, [:left, :right])
}

fn readings_section(fates: [Fate]) -> Text {
  var rows: List<List<Text>> = [["  used", "{fates.count(fate => fate is :used(_))}"]]
  for reason in Reason.all {
    count = count_excluded(fates, reason)
    if count > 0 { rows.push(["  {reason.label}", "{count}"]) }
  }

  "Readings: {fates.size}\n" + unicode.format_table(rows, [:left, :right])
}

fn events_section(counts: EventCounts) -> Text {
  names = printf.replace_control_chars(counts.other_turbines.join(", "))
  whose = if counts.other_turbines.is_empty() { "" } else { " ({names})" }
  "Events: {counts.own} for this turbine, {counts.others} for others{whose}\n"
}

fn wakes_section(sectors: [Sector]) -> Text {
  if sectors.is_empty() { return "No neighbor is near enough to disturb the wind.\n" }
  var rows = List<List<Text>>()
  for sector in sectors {
    rows.push(["  {sector.neighbor}", "{sector.first} to {sector.last}"])
  }

  "Wind directions with a turbine upwind, in degrees\n" + unicode.format_table(rows, [])
}

fn groups_section(rules: Rules, groups: [Group]) -> Text {
  var rows: List<List<Text>> = [["m/s", "hours/year", "readings", "mean kW", "promised kW"]]
  for group in groups {
    var row: List<Text> = ["{group.center}", "{group.annual_hours}", "{group.samples.size}"]
    if has_enough_readings(rules, group) {
      row.push(kilowatts(mean_power(group.samples)))
      row.push(kilowatts(mean_promised(group.samples)))
    } else if group.is_required {
      row.append(["-", "-", "needs {hours_for(shortfall(rules, group))} hours"])
    } else {
      row.append(["-", "-", "not required"])
    }

    rows.push(row)
  }

  unicode.format_table(rows, [:right, :right, :right, :right, :right])
}

fn percent_of_promise(energy: AnnualEnergy) -> Text {
  if energy.percent_of_promise() is some(percent) { "{percent}%" } else { "-" }
}

fn megawatt_hours(energy: KilowattHours) -> Text { "{(F64(energy) / 1000.0).to_fixed(1)} MWh" }
fn kilowatts(power: Kilowatts) -> Text { F64(power).to_fixed(1) }
