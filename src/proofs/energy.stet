// Why a year's energy is on the same side of the guarantee as all of its samples. The comparison is
// carried from the samples to their sums, then to a group's energy, and then to the year's.
part of energy

proof fn sums_follow_samples(share: Share, samples: [Sample]) {
  claim if all_deliver(share, samples) {
    total_power(samples) * 10_000 >= total_promised(samples) * share.units
  }

  claim if all_fall_short(share, samples) {
    (total_power(samples) + 2 * samples.size) * 10_000 <= total_promised(samples) * share.units
  }

  if samples.size > 0 { sums_follow_samples(share, samples[..samples.size - 1]) }
}

proof fn means_follow_sums(share: Int, power: Int, promised: Int, count: Int) {
  require 0 <= share <= 10_000 and count > 0
  claim if power * 10_000 >= promised * share {
    power.ceil_div(count) * 10_000 >= promised.floor_div(count) * share
  }

  claim if (power + 2 * count) * 10_000 <= promised * share {
    power.ceil_div(count) * 10_000 < promised.floor_div(count) * share
  }

  // Rounding moves each mean by less than one watt, which is why two watts are enough.
  low = promised.floor_div(count)
  prove promised * share <= (low + 1) * count * share
}

proof fn group_follows_samples(rules: Rules, group: Group) {
  spec share = rules.guaranteed_percent
  spec surplus = exact_measured(rules, group) * 10_000 - exact_promised(rules, group) * share.units

  claim if all_deliver(share, group.samples) { surplus >= 0 }
  claim if all_fall_short(share, group.samples) {
    if has_enough_readings(rules, group) { surplus < 0 } else { surplus == 0 }
  }

  samples = group.samples
  if samples.size > 0 {
    sums_follow_samples(share, samples)
    means_follow_sums(share.units, total_power(samples), total_promised(samples), samples.size)
  }
}

proof fn year_follows_samples(rules: Rules, groups: [Group]) {
  spec share = rules.guaranteed_percent
  spec surplus = groups.sum(group => exact_measured(rules, group)) * 10_000
    - groups.sum(group => exact_promised(rules, group)) * share.units

  claim if every group in groups { all_deliver(share, group.samples) } { surplus >= 0 }
  claim if every group in groups { all_fall_short(share, group.samples) } {
    if any group in groups { has_enough_readings(rules, group) } {
      surplus < 0
    } else {
      surplus == 0
    }
  }

  if groups.size > 0 {
    year_follows_samples(rules, groups[..groups.size - 1])
    group_follows_samples(rules, groups[groups.size - 1])
  }
}
