// The lemmas that the claims in guarantee.stet rest on.
part of guarantee

// What's true of all the samples is true of each group's.
proof fn groups_follow_samples(rules: Rules, groups: [Group], samples: [Sample]) {
  spec share = rules.guaranteed_percent

  require every group in groups {
    group.samples == samples_in(rules.group_width, group.number, samples)
  }

  claim if all_deliver(share, samples) {
    every group in groups { all_deliver(share, group.samples) }
  }

  claim if all_fall_short(share, samples) {
    every group in groups { all_fall_short(share, group.samples) }
  }
}

proof fn groups_count_fates(width: Width, groups: [Group], fates: [Fate]) {
  require every group in groups {
    group.samples == samples_in(width, group.number, used_samples(fates))
  }

  claim every group in groups { group.samples.size == used_in(width, group.number, fates) }

  prove every group in groups { group.samples.size == used_in(width, group.number, fates) } by {
    samples_count_fates(width, group.number, fates)
  }
}

proof fn samples_count_fates(width: Width, number: Int, fates: [Fate]) {
  claim samples_in(width, number, used_samples(fates)).size == used_in(width, number, fates)

  if fates.size > 0 { samples_count_fates(width, number, fates[..fates.size - 1]) }
}

// Every reading that's used in `fewer` is used in `more` too, with the same values.
proof fn counts_follow_fates(width: Width, number: Int, more: [Fate], fewer: [Fate]) {
  require more.size == fewer.size
  require every i in 0..fewer.size {
    if fewer[i] is :used(_) { more[i] == fewer[i] }
  }

  claim used_in(width, number, fewer) <= used_in(width, number, more)
  claim fewer.count(fate => fate is :used(_)) <= more.count(fate => fate is :used(_))

  last = fewer.size - 1
  if last >= 0 {
    counts_follow_fates(width, number, more[..last], fewer[..last])
  }
}

spec fn used_below(width: Width, number: Int, fates: [Fate]) -> Int {
  fates.count(fate => fate is :used(sample) and group_number(width, sample.wind_speed) < number)
}

proof fn one_more_group(width: Width, number: Int, fates: [Fate]) {
  claim used_below(width, number + 1, fates)
    == used_below(width, number, fates) + used_in(width, number, fates)
  claim used_below(width, number, fates) <= fates.count(fate => fate is :used(_))

  if fates.size > 0 { one_more_group(width, number, fates[..fates.size - 1]) }
}

// A reading can't make up for what two groups lack.
proof fn shortfalls_add_up(rules: Rules, first: Int, groups: [Group], added: [Fate]) {
  require every k, group in groups { group.number == first + k }
  require every group in groups {
    used_in(rules.group_width, group.number, added) >= shortfall(rules, group)
  }

  claim groups.sum(group => shortfall(rules, group))
    <= used_below(rules.group_width, first + groups.size, added)

  last = groups.size - 1
  if last >= 0 {
    shortfalls_add_up(rules, first, groups[..last], added)
    one_more_group(rules.group_width, first + last, added)
  }
}

// The groups are the same ones, and each has the readings that the fates put in it.
spec fn are_comparable(rules: Rules, earlier: Assessment, later: Assessment) -> Bool {
  is_counted(rules, earlier)
    and is_counted(rules, later)
    and earlier.fates.size <= later.fates.size
    and earlier.groups.size == later.groups.size
    and every k, group in earlier.groups {
      group.number == earlier.groups[0].number + k
        and group.number == later.groups[k].number
        and group.is_required == later.groups[k].is_required
    }
}

spec fn is_counted(rules: Rules, assessment: Assessment) -> Bool {
  assessment.groups.sum(group => group.samples.size)
      == assessment.fates.count(fate => fate is :used(_))
    and every group in assessment.groups {
      group.samples.size == used_in(rules.group_width, group.number, assessment.fates)
    }
}

// New rows can conflict with an earlier reading, but can't make it usable.
proof fn only_added_fates_help(rules: Rules, earlier: Assessment, later: Assessment) {
  require are_comparable(rules, earlier, later), has_enough_evidence(rules, later.groups)
  require every i in 0..earlier.fates.size {
    if later.fates[i] is :used(_) { earlier.fates[i] == later.fates[i] }
  }

  spec width = rules.group_width
  spec had = earlier.fates.size
  spec added = later.fates[had..]

  claim every group in earlier.groups {
    used_in(width, group.number, added) >= shortfall(rules, group)
  }

  claim added.count(fate => fate is :used(_)) >= fewest_readings(rules, earlier.groups)

  prove every k, group in earlier.groups {
    used_in(width, group.number, added) >= shortfall(rules, group)
  } by {
    counts_follow_fates(width, group.number, earlier.fates, later.fates[..had])
    prove later.groups[k].samples.size
      == used_in(width, group.number, later.fates[..had]) + used_in(width, group.number, added)
  }

  // The total hours can only have come from the added readings too.
  counts_follow_fates(width, 0, earlier.fates, later.fates[..had])
  if earlier.groups.size > 0 {
    first = earlier.groups[0].number
    shortfalls_add_up(rules, first, earlier.groups, added)
  }
}

proof fn added_fates_fill_groups(rules: Rules, earlier: Assessment, later: Assessment) {
  require are_comparable(rules, earlier, later)
  require earlier.readings_needed == fewest_readings(rules, earlier.groups)
  require supplies_needs(rules, earlier, later.fates[earlier.fates.size..])
  require every i in 0..earlier.fates.size {
    if earlier.fates[i] is :used(_) { later.fates[i] == earlier.fates[i] }
  }

  spec width = rules.group_width
  spec had = earlier.fates.size

  claim has_enough_evidence(rules, later.groups)

  prove every k, group in later.groups {
    group.samples.size >= earlier.groups[k].samples.size + shortfall(rules, earlier.groups[k])
  } by {
    counts_follow_fates(width, group.number, later.fates[..had], earlier.fates)
  }

  counts_follow_fates(width, 0, later.fates[..had], earlier.fates)
}

// This is what `assess` claims of the fates.
spec fn are_fates_for(
  contract: Contract,
  sectors: [Sector],
  log: [Event],
  readings: [Reading],
  fates: [Fate],
) -> Bool {
  fates.size == readings.size
    and (every i in 0..readings.size {
      (fates[i] is :used(_))
        == (standing_of(readings, i) == :original
          and is_usable(contract, sectors, log, readings[i]))
    })
    and (every i in 0..readings.size {
      if fates[i] is :used(sample) { is_sample_of(contract, readings[i], sample) }
    })
    and every i in 0..readings.size {
      if fates[i] is :excluded(reason) {
        is_reason_for(contract, sectors, log, readings, i, reason)
      }
    }
}

// Those claims leave room for only one fate, once it's known what the log says of the period.
proof fn same_rows_give_same_fates(
  contract: Contract,
  sectors: [Sector],
  log: [Event],
  other: [Event],
  readings: [Reading],
  first: [Fate],
  second: [Fate],
) {
  require has_own_rows_of(contract, log, other), has_own_rows_of(contract, other, log)
  require are_fates_for(contract, sectors, log, readings, first)
  require are_fates_for(contract, sectors, other, readings, second)

  claim first == second

  prove every i in 0..readings.size { first[i] == second[i] } by {
    same_rows_give_same_findings(contract, log, other, readings[i].start)
  }
}
