// Says whether the guarantee was met, or how much more data it takes to tell.
import ./contract { Rules }
import ./energy { AnnualEnergy }
import ./groups { Group }
import ./units { Hours, Share }

pub type Verdict = met | missed | inconclusive

const readings_per_hour = 6

pub fn judge(rules: Rules, groups: [Group], energy: AnnualEnergy) -> Verdict {
  claim (result is not :inconclusive) == has_enough_evidence(rules, groups)
  claim if result is not :inconclusive {
    (result is :met)
      == (energy.measured * 10_000 >= energy.promised * rules.guaranteed_percent.units)
  }

  if readings_needed(rules, groups) > 0 { return :inconclusive }
  if reaches(energy, rules.guaranteed_percent) { :met } else { :missed }
}

pub spec fn has_enough_evidence(rules: Rules, groups: [Group]) -> Bool {
  groups.sum(group => group.samples.size) * 10 >= rules.min_total_hours * 60
    and every group in groups {
      if group.is_required { group.samples.size >= rules.min_readings_per_group }
    }
}

// A Share is in hundredths of a percent.
fn reaches(energy: AnnualEnergy, share: Share) -> Bool {
  energy.measured * 10_000 >= energy.promised * share.units
}

// The fewest further usable readings that could give a verdict. Those that fill a group count
// toward the total hours too.
pub fn readings_needed(rules: Rules, groups: [Group]) -> Int {
  claim result >= 0
  claim result == fewest_readings(rules, groups)
  claim (result == 0) == has_enough_evidence(rules, groups)

  for_groups = groups.sum(group => shortfall(rules, group))
  used = groups.sum(group => group.samples.size)
  max(for_groups, rules.min_total_hours * readings_per_hour - used)
}

pub spec fn fewest_readings(rules: Rules, groups: [Group]) -> Int {
  max(
    groups.sum(group => shortfall(rules, group)),
    rules.min_total_hours * 6 - groups.sum(group => group.samples.size),
  )
}

// How many more readings this group has to have.
pub fn shortfall(rules: Rules, group: Group) -> Size {
  claim every more: Size {
    (more >= result)
      == (not group.is_required or group.samples.size + more >= rules.min_readings_per_group)
  }

  if group.is_required { max(rules.min_readings_per_group - group.samples.size, 0) } else { 0 }
}

// It's rounded up, so that this long is always enough.
pub fn hours_for(readings: Int) -> Hours {
  claim result * 60 >= Hours(readings) * 10 > (result - 0.01) * 60

  Hours(readings).div(readings_per_hour, :ceiling)
}
