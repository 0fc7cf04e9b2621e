// The lemmas that the claims in guarantee.stet rest on.
part of guarantee

// What's true of all the samples is true of each group's.
proof fn groups_follow_samples(rules: Rules, groups: [Group], samples: [Sample]) {
  spec share = rules.guaranteed_percent

  require every group in groups {
    group.samples == samples_in(rules.group_width, group.number, samples)
  }

  claim if all_deliver(share, samples) {
    every group in groups { all_deliver(share, group.samples) }
  }

  claim if all_fall_short(share, samples) {
    every group in groups { all_fall_short(share, group.samples) }
  }
}
