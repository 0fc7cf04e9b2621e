// Takes a contract and its readings to a verdict, and states what's proved of that. The claims are
// in the order of the rules in NOTES.md. Those that compare two calls are lemmas, below `assess`.
// Rules 10 and 11 are only tested.
part proofs/guarantee

import ./citations { event_lines, is_event_line }
import ./contract { Contract, Rules, Width }
import ./duplicates { is_conflicting, is_filled_gap, is_overruled, is_repeat, standing_of }
import ./energy { AnnualEnergy, all_deliver, all_fall_short, annual_energy, is_energy_of }
import ./events { Event, EventCounts, count_events }
import ./groups {
  Group, annual_hours, group_number, group_samples, is_required, numbers_rise, samples_in,
  spans_curve,
}
import ./readings { Reading, is_gap }
import ./screening {
  Fate, Sample, is_reason_for, is_sample_of, is_undisturbed, is_usable, screen, used_samples,
}
import ./timeline { has_own_rows_of, same_rows_give_same_findings }
import ./verdict {
  Verdict, fewest_readings, has_enough_evidence, judge, readings_needed, shortfall,
}
import ./wakes { Sector, disturbed_sector, disturbed_sectors, has_free_direction, is_near }

pub data Assessment {
  verdict: Verdict,
  readings_needed: Int,  // `verdict.hours_for` gives it in hours.
  energy: AnnualEnergy,
  groups: List<Group>,
  sectors: List<Sector>,
  fates: List<Fate>,             // One for each reading, in the same order.
  events: EventCounts? = none,   // It's none if there was no log.
  event_lines: List<Int?> = [],  // With a log, the line that gives each reading's reason, if any.
}

// The readings may be in any order, and so may the log's events.
pub fn assess(contract: Contract, readings: [Reading], log: List<Event>? = none) -> Assessment {
  spec rules = contract.rules
  spec events = events_in(log)

  // RULE 1. Every reading is either used once or excluded with a reason.
  // One that's used is in one group, with its own values.
  claim result.fates.size == readings.size
  claim result.groups.sum(group => group.samples.size) == result.fates.count(f => f is :used(_))
  claim every group in result.groups {
    group.samples == samples_in(rules.group_width, group.number, used_samples(result.fates))
  }

  claim every i in 0..readings.size {
    if result.fates[i] is :used(sample) { is_sample_of(contract, readings[i], sample) }
  }

  // No ten minutes are counted twice.
  claim every i in 0..readings.size {
    every j in 0..readings.size {
      if result.fates[i] is :used(_) and readings[j].start == readings[i].start {
        j == i or result.fates[j] is :excluded(_)
      }
    }
  }

  // Good evidence isn't thrown away, and nothing else is used.
  claim every i in 0..readings.size {
    (result.fates[i] is :used(_))
      == (standing_of(readings, i) == :original
        and is_usable(contract, result.sectors, events, readings[i]))
  }

  // An exclusion gives the first reason that's true of the reading.
  claim every i in 0..readings.size {
    if result.fates[i] is :excluded(reason) {
      is_reason_for(contract, result.sectors, events, readings, i, reason)
    }
  }

  // Where a period has only gaps, or none, any two rows that differ conflict, and a copy repeats.
  claim every i in 0..readings.size {
    if not is_mixed(readings, readings[i].start) {
      differs = any row in readings { row.start == readings[i].start and row != readings[i] }
      (result.fates[i] == :excluded(:conflicting)) == differs
        and (result.fates[i] == :excluded(:repeat))
          == (not differs and any j in 0..i { readings[j] == readings[i] })
    }
  }

  // With a log, each reading has the lowest line whose event gives its reason, or else none.
  claim (result.events is none) == (log is none)
  claim if log is not none {
    result.event_lines.size == readings.size and every i in 0..readings.size {
      is_event_line(contract, events, readings[i].start, result.fates[i], result.event_lines[i])
    }
  }

  // RULE 2. A period with an ordered slowdown, icing or a turbine upwind is never used.
  claim every i in 0..readings.size {
    if result.fates[i] is :used(_) { is_undisturbed(rules, result.sectors, readings[i]) }
  }

  // No row of a used period says `slowdown` or `iced`, not even a gap.
  claim every i in 0..readings.size {
    every row in readings {
      if result.fates[i] is :used(_) and row.start == readings[i].start {
        row.status != :slowdown and row.status != :iced
      }
    }
  }

  // No instant of a used period is in one of the log's slowdowns, stops or icings, or is its start.
  claim every i in 0..readings.size {
    every event in events {
      every instant: Moment {
        if result.fates[i] is :used(_)
            and event.kind != :logged
            and event.applies_to(contract.turbine.name)
            and 0s <= instant - readings[i].start < 10m {
          instant < event.start
            or (instant > event.start and event.end is some(end) and instant >= end)
        }
      }
    }
  }

  // Cold air is used only if its recorded humidity is above 1% and below the icing limit.
  claim every i in 0..readings.size {
    if result.fates[i] is :used(_)
        and readings[i].temperature is some(temperature)
        and temperature <= rules.icing_max_temperature {
      readings[i].humidity is some(humidity) and 1 < humidity < rules.icing_min_humidity
    }
  }

  // No reading is used in the wake of any neighbor that's within the contract's reach.
  claim every i in 0..readings.size {
    if result.fates[i] is :used(_) and readings[i].wind_direction is some(direction) {
      every neighbor in contract.neighbors {
        if is_near(contract.turbine, neighbor, rules.wake_reach_diameters) {
          not disturbed_sector(contract.turbine, neighbor).covers(direction)
        }
      }
    }
  }

  // The sectors are those neighbors' wakes, and nothing else.
  claim every neighbor in contract.neighbors {
    if is_near(contract.turbine, neighbor, rules.wake_reach_diameters) {
      result.sectors.has(disturbed_sector(contract.turbine, neighbor))
    }
  }

  claim every sector in result.sectors {
    any neighbor in contract.neighbors {
      is_near(contract.turbine, neighbor, rules.wake_reach_diameters)
        and sector == disturbed_sector(contract.turbine, neighbor)
    }
  }

  // RULE 3. A listed error code never counts as power, for or against the turbine.
  claim every i in 0..readings.size {
    if result.fates[i] is :used(sample) { not rules.power_error_codes.has(sample.power) }
  }

  // RULE 4. A gap is never used. That its place doesn't matter is `other_rows_ignore_gaps`.
  claim every i in 0..readings.size {
    if result.fates[i] is :used(_) { not is_gap(readings[i]) }
  }

  // RULE 5, on the order of the log's rows, is `only_own_rows_matter`.

  // RULE 6. There's no pass or failure while a required wind speed has too few readings.
  claim if result.verdict is not :inconclusive {
    every number: Size {
      if group_number(rules.group_width, rules.required_from) <= number
          and number <= group_number(rules.group_width, rules.required_to) {
        samples_in(rules.group_width, number, used_samples(result.fates)).size
          >= rules.min_readings_per_group
      }
    }
  }

  // Nor is a verdict held back once the contract's rules are satisfied.
  claim (result.verdict is not :inconclusive) == has_enough_evidence(rules, result.groups)

  // RULE 7. The answer says how much data is still needed, which covers what each group lacks.
  // `no_fewer_would_do` and `what_is_asked_for_is_enough` show that it's exact.
  claim (result.verdict is :inconclusive) == (result.readings_needed > 0)
  claim result.readings_needed == fewest_readings(rules, result.groups)

  // Some wind is free of wakes, or the hours that are asked for could never come.
  claim has_free_direction(result.sectors)

  // RULE 8. A pass or a failure follows from the energy that's reported, and that from the groups.
  claim is_energy_of(contract, result.groups, result.energy)
  claim if result.verdict is not :inconclusive {
    (result.verdict is :met)
      == (result.energy.measured * 10_000
        >= result.energy.promised * rules.guaranteed_percent.units)
  }

  // Each wind speed of the curve has one group, with the weight that the contract gives it.
  claim spans_curve(contract, result.groups)
  claim every group in result.groups {
    group.center == rules.group_width * group.number
      and group.is_required == is_required(rules, group.number)
      and group.annual_hours == annual_hours(contract, group.number)
  }

  // The share that's shown never contradicts the verdict.
  claim if result.verdict is not :inconclusive
      and result.energy.percent_of_promise() returns some(share) {
    (result.verdict is :met) == (share >= rules.guaranteed_percent)
  }

  // RULE 9. A good turbine is never failed, and a bad one is never passed.
  claim if all_deliver(rules.guaranteed_percent, used_samples(result.fates)) {
    result.verdict is not :missed
  }

  claim if all_fall_short(rules.guaranteed_percent, used_samples(result.fates)) {
    result.verdict is not :met
  }

  reach = contract.rules.wake_reach_diameters
  sectors = disturbed_sectors(contract.turbine, contract.neighbors, reach)
  fates = screen(contract, sectors, readings, events_in(log))
  groups = group_samples(contract, used_samples(fates))

  // Some group is always required, so a verdict never rests on no readings at all.
  proof numbers_rise(rules.group_width, rules.required_from, rules.required_to)
  prove is_required(rules, group_number(rules.group_width, rules.required_from))
  proof groups_follow_samples(rules, groups, used_samples(fates))

  energy = annual_energy(contract, groups)
  Assessment {
    verdict: judge(contract.rules, groups, energy),
    readings_needed: readings_needed(contract.rules, groups),
    energy,
    groups,
    sectors,
    fates,
    event_lines: if log is some(rows) { event_lines(contract, rows, readings, fates) } else { [] },
    events: log.map(rows => count_events(rows, contract.turbine.name)),
  }
}

fn events_in(log: List<Event>?) -> [Event] {
  if log is some(events) { events } else { [] }
}

spec fn is_mixed(readings: [Reading], start: Moment) -> Bool {
  (any row in readings { row.start == start and is_gap(row) })
    and (any row in readings { row.start == start and not is_gap(row) })
}

// RULE 1. A gap that another row fills has the fate that it would have as the only row.
pub proof fn filled_gap_is_judged_alone(
  contract: Contract,
  readings: [Reading],
  log: List<Event>?,
  i: Size,
) {
  require i < readings.size and is_filled_gap(readings, readings[i])

  claim if assess(contract, readings, log) returns together
      and assess(contract, readings[i..i + 1], log) returns alone {
    together.fates[i] == alone.fates[0]
  }
}

// RULE 4. An ordinary row keeps its fate when gaps are moved, added or taken out, unless that
// changes whether it's overruled. It's at `i` in one list and `j` in the other.
pub proof fn other_rows_ignore_gaps(
  contract: Contract,
  readings: [Reading],
  other: [Reading],
  log: List<Event>?,
  i: Size,
  j: Size,
) {
  require i < readings.size and j < other.size and readings[i] == other[j]
  require not is_gap(readings[i])
  require every row in readings { is_gap(row) or other.has(row) }
  require every row in other { is_gap(row) or readings.has(row) }
  require readings[..i].has(readings[i]) == other[..j].has(other[j])
  require is_overruled(readings, readings[i]) == is_overruled(other, other[j])

  claim if assess(contract, readings, log) returns first
      and assess(contract, other, log) returns second {
    first.fates[i] == second.fates[j]
  }

  prove is_conflicting(readings, readings[i]) == is_conflicting(other, other[j])

  prove is_repeat(readings, i) == is_repeat(other, j)

  if assess(contract, readings, log) returns first and assess(contract, other, log) returns second {
    prove first.sectors == second.sectors
  }
}

// RULE 5. Two logs give the same fates if they have the same rows for this turbine, in whatever
// order and however often.
pub proof fn only_own_rows_matter(
  contract: Contract,
  readings: [Reading],
  log: List<Event>?,
  other: List<Event>?,
) {
  require has_own_rows_of(contract, events_in(log), events_in(other))
  require has_own_rows_of(contract, events_in(other), events_in(log))

  claim if assess(contract, readings, log) returns first
      and assess(contract, readings, other) returns second {
    first.fates == second.fates
  }

  if assess(contract, readings, log) returns first
      and assess(contract, readings, other) returns second {
    prove first.sectors == second.sectors
    same_rows_give_same_fates(
      contract,
      first.sectors,
      events_in(log),
      events_in(other),
      readings,
      first.fates,
      second.fates,
    )
  }
}

// RULE 7. No less data would do. Whatever follows the first `had` readings, it can only give a
// verdict if it has as many usable readings as were asked for, both in all and in each group.
pub proof fn no_fewer_would_do(
  contract: Contract,
  readings: [Reading],
  log: List<Event>?,
  had: Size,
) {
  require had <= readings.size

  spec rules = contract.rules

  claim if assess(contract, readings[..had], log) returns earlier
      and assess(contract, readings, log) returns later
      and later.verdict is not :inconclusive {
    supplies_needs(rules, earlier, later.fates[had..])
  }

  if assess(contract, readings[..had], log) returns earlier
      and assess(contract, readings, log) returns later
      and later.verdict is not :inconclusive {
    prove earlier.sectors == later.sectors
    prove every i in 0..had {
      if later.fates[i] is :used(_) { earlier.fates[i] == later.fates[i] }
    }

    // From here on, each group's size is a count of fates.
    groups_count_fates(rules.group_width, earlier.groups, earlier.fates)
    groups_count_fates(rules.group_width, later.groups, later.fates)
    only_added_fates_help(rules, earlier, later)
  }
}

// RULE 7. The data that's asked for is enough, as long as it neither conflicts with nor overrules
// any of the first `had` readings. It may fill in their gaps.
pub proof fn what_is_asked_for_is_enough(
  contract: Contract,
  readings: [Reading],
  log: List<Event>?,
  had: Size,
) {
  require had <= readings.size
  require every i in 0..had {
    if not is_gap(readings[i]) {
      not is_conflicting(readings[had..], readings[i])
        and not is_overruled(readings[had..], readings[i])
    }
  }

  spec rules = contract.rules

  claim if assess(contract, readings[..had], log) returns earlier
      and assess(contract, readings, log) returns later
      and supplies_needs(rules, earlier, later.fates[had..]) {
    later.verdict is not :inconclusive
  }

  if assess(contract, readings[..had], log) returns earlier
      and assess(contract, readings, log) returns later
      and supplies_needs(rules, earlier, later.fates[had..]) {
    prove earlier.sectors == later.sectors
    prove every i in 0..had {
      if not is_gap(readings[i]) and standing_of(readings[..had], i) == :original {
        standing_of(readings, i) == :original
      }
    }

    prove every i in 0..had {
      if earlier.fates[i] is :used(_) { later.fates[i] == earlier.fates[i] }
    }

    // From here on, each group's size is a count of fates.
    groups_count_fates(rules.group_width, earlier.groups, earlier.fates)
    groups_count_fates(rules.group_width, later.groups, later.fates)
    added_fates_fill_groups(rules, earlier, later)
  }
}

// Enough of the added readings were used, both in all and in each group that lacked some.
pub spec fn supplies_needs(rules: Rules, assessment: Assessment, added: [Fate]) -> Bool {
  added.count(fate => fate is :used(_)) >= assessment.readings_needed
    and every group in assessment.groups {
      used_in(rules.group_width, group.number, added) >= shortfall(rules, group)
    }
}

// How many of the readings were used in this group.
pub spec fn used_in(width: Width, number: Int, fates: [Fate]) -> Int {
  fates.count(fate => fate is :used(sample) and group_number(width, sample.wind_speed) == number)
}
