// An assessment for other programs, and for the other side of a dispute to check.
import csv
import json { Json }
import time
import ./contract { Contract }
import ./energy { has_enough_readings, mean_power, mean_promised }
import ./events { EventCounts }
import ./groups { Group, group_number }
import ./guarantee { Assessment }
import ./readings { Reading }
import ./screening { Reason, count_excluded }
import ./units { Hours, KilowattHours, Kilowatts, MetersPerSecond, Percent }
import ./verdict { Verdict, hours_for, shortfall }
import ./wakes { Sector }

// Lists what became of each reading, in the order that they were given.
pub fn to_audit_csv(contract: Contract, readings: [Reading], assessment: Assessment) -> Text {
  require readings.size == assessment.fates.size

  width = contract.rules.group_width
  has_log = assessment.events is not none
  var sheet = csv.Writer.for_programs(',', line_ending: :lf)
  var header: List<Text> = ["time", "fate", "group", "reason"]
  if has_log { header.push("event_line") }
  sheet.write_row(header)
  for i, reading in readings {
    start = time.Timestamp.of(reading.start).format_fixed(0)
    (fate, group, reason): (Text, Text, Text) = match assessment.fates[i] {
      :used(sample) => ("used", "{width * group_number(width, sample.wind_speed)}", "")
      :excluded(why) => ("excluded", "", why.name)
    }

    if has_log {
      line = assessment.event_lines[i].map(number => "{number}") else ""
      sheet.write_row([start, fate, group, reason, line])
    } else {
      sheet.write_row([start, fate, group, reason])
    }
  }

  sheet.take_text()
}

data Document is Json {
  turbine: Text,
  verdict: Verdict,
  hours_needed: Hours,
  readings_needed: Int,
  guaranteed_percent: Percent,
  percent_of_promise: Percent?,
  measured_kwh: KilowattHours,
  promised_kwh: KilowattHours,
  whole_year_kwh: KilowattHours,
  used: Int,
  excluded: Map<Text, Int>,
  events: EventCounts?,
  wake_sectors: List<Sector>,
  groups: List<GroupEntry>,
}

data GroupEntry {
  wind_speed: MetersPerSecond,
  is_required: Bool,
  annual_hours: Hours,
  readings: Int,
  hours_needed: Hours,
  mean_kw: Kilowatts?,
  promised_kw: Kilowatts?,
}

pub fn to_json(contract: Contract, assessment: Assessment) -> Text {
  energy = assessment.energy
  fates = assessment.fates
  reasons = Reason.all.filter(reason => reason != :not_logged or assessment.events is not none)
  document = Document {
    turbine: contract.turbine.name,
    verdict: assessment.verdict,
    hours_needed: hours_for(assessment.readings_needed),
    readings_needed: assessment.readings_needed,
    guaranteed_percent: contract.rules.guaranteed_percent,
    percent_of_promise: energy.percent_of_promise(),
    measured_kwh: energy.measured,
    promised_kwh: energy.promised,
    whole_year_kwh: energy.estimate(),
    used: fates.count(fate => fate is :used(_)),
    excluded: Map.of(reasons, reason => (Text(reason.name), count_excluded(fates, reason))),
    events: assessment.events,
    wake_sectors: assessment.sectors,
    groups: assessment.groups.map(group => group_entry(contract, group)),
  }

  json.pretty(json.encode(document)) + "\n"
}

fn group_entry(contract: Contract, group: Group) -> GroupEntry {
  is_compared = has_enough_readings(contract.rules, group)
  GroupEntry {
    wind_speed: group.center,
    is_required: group.is_required,
    annual_hours: group.annual_hours,
    readings: group.samples.size,
    hours_needed: hours_for(shortfall(contract.rules, group)),
    mean_kw: if is_compared { mean_power(group.samples) } else { none },
    promised_kw: if is_compared { mean_promised(group.samples) } else { none },
  }
}
