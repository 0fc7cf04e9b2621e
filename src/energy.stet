// Estimates a year's energy from the groups' means.
//
// The promise is averaged over the same readings as the output. So a turbine that follows its curve
// scores 100%, even if a group's readings all lie at one edge of it.
part proofs/energy

import ./contract { Contract, Rules }
import ./curve { highest_speed, lowest_speed, nearest_speed, promised_at }
import ./groups { Group }
import ./screening { Sample }
import ./units { Hours, KilowattHours, Kilowatts, Percent, Share }

pub data AnnualEnergy {
  measured: KilowattHours,  // In the groups that have enough readings.
  promised: KilowattHours,  // In those same groups.
  assumed: KilowattHours,   // What's promised in the other groups. It has no part in the verdict.
}

pub fn annual_energy(contract: Contract, groups: [Group]) -> AnnualEnergy {
  spec share = contract.rules.guaranteed_percent

  claim is_energy_of(contract, groups, result)
  claim result.promised >= 0

  // Neither weighing nor rounding turns good readings into a bad year, or bad ones into a good
  // year.
  claim if every group in groups { all_deliver(share, group.samples) } {
    result.measured.units * 10_000 >= result.promised.units * share.units
  }

  claim if every group in groups { all_fall_short(share, group.samples) }
      and any group in groups { has_enough_readings(contract.rules, group) } {
    result.measured.units * 10_000 < result.promised.units * share.units
  }

  proof year_follows_samples(contract.rules, groups)
  AnnualEnergy {
    measured: groups.sum(group => measured_energy(contract.rules, group)),
    promised: groups.sum(group => promised_energy(contract.rules, group)),
    assumed: groups.sum(group => assumed_energy(contract, group)),
  }
}

// Each energy is the sum, over the groups, of a power times the group's hours.
pub spec fn is_energy_of(contract: Contract, groups: [Group], energy: AnnualEnergy) -> Bool {
  energy.measured.units == groups.sum(group => exact_measured(contract.rules, group))
    and energy.promised.units == groups.sum(group => exact_promised(contract.rules, group))
    and energy.assumed.units == groups.sum(group => exact_assumed(contract, group))
}

spec fn total_power(samples: [Sample]) -> Int { samples.sum(sample => sample.power.units) }
spec fn total_promised(samples: [Sample]) -> Int { samples.sum(sample => sample.promised.units) }

// A group's part of each energy is in watts times hundredths of an hour.
spec fn exact_measured(rules: Rules, group: Group) -> Int {
  if group.samples.size < rules.min_readings_per_group { return 0 }
  total_power(group.samples).ceil_div(group.samples.size) * group.annual_hours.units
}

spec fn exact_promised(rules: Rules, group: Group) -> Int {
  claim result >= 0

  if group.samples.size < rules.min_readings_per_group { return 0 }
  total_promised(group.samples).floor_div(group.samples.size) * group.annual_hours.units
}

spec fn exact_assumed(contract: Contract, group: Group) -> Int {
  if group.samples.size >= contract.rules.min_readings_per_group { return 0 }
  curve = contract.power_curve
  speed = max(lowest_speed(curve), min(group.center, highest_speed(curve)))
  (promised_at(curve, speed) else 0).units * group.annual_hours.units
}

pub spec fn all_deliver(share: Share, samples: [Sample]) -> Bool {
  every sample in samples {
    sample.power.units * 10_000 >= sample.promised.units * share.units
  }
}

// Each is short by two watts or more, which is what the rounding of the means can make up.
pub spec fn all_fall_short(share: Share, samples: [Sample]) -> Bool {
  every sample in samples {
    (sample.power.units + 2) * 10_000 <= sample.promised.units * share.units
  }
}

// The whole year's energy, if the turbine keeps its promise where there's too little data to tell.
pub fn AnnualEnergy.estimate(self) -> KilowattHours { @measured + @assumed }

// It's rounded down, so that a miss never shows as the guaranteed figure. It's none if nothing was
// promised.
pub fn AnnualEnergy.percent_of_promise(self) -> Percent? {
  claim if @promised == 0 { result is none }
  claim if @promised > 0 and result is some(percent) {
    percent.units * @promised.units
      <= @measured.units * 10_000
      < (percent.units + 1) * @promised.units
  }

  Percent.from_ratio(@measured.units * 100, @promised.units, :floor)
}

pub fn has_enough_readings(rules: Rules, group: Group) -> Bool {
  group.samples.size >= rules.min_readings_per_group
}

// The two means are rounded to a watt in the maker's favor, so that rounding can't cause a miss.
pub fn mean_power(samples: [Sample]) -> Kilowatts {
  require samples.size > 0

  samples.sum(sample => sample.power).div(samples.size, :ceiling)
}

pub fn mean_promised(samples: [Sample]) -> Kilowatts {
  require samples.size > 0

  samples.sum(sample => sample.promised).div(samples.size, :floor)
}

fn measured_energy(rules: Rules, group: Group) -> KilowattHours {
  claim result.units == exact_measured(rules, group)

  if not has_enough_readings(rules, group) { return 0 }
  energy_of(mean_power(group.samples), group.annual_hours)
}

fn promised_energy(rules: Rules, group: Group) -> KilowattHours {
  claim result.units == exact_promised(rules, group)

  if not has_enough_readings(rules, group) { return 0 }
  energy_of(mean_promised(group.samples), group.annual_hours)
}

fn assumed_energy(contract: Contract, group: Group) -> KilowattHours {
  claim result.units == exact_assumed(contract, group)

  if has_enough_readings(contract.rules, group) { return 0 }

  curve = contract.power_curve
  speed = nearest_speed(curve, group.center)
  energy_of(promised_at(curve, speed) else panic("it's within the curve"), group.annual_hours)
}

fn energy_of(power: Kilowatts, hours: Hours) -> KilowattHours {
  KilowattHours.units(power.units * hours.units)
}
