// Sorts the usable readings into groups by wind speed, which the standard calls bins.
import ./contract { AnnualWind, Contract, Rules, Width }
import ./curve { highest_speed, lowest_speed }
import ./screening { Sample }
import ./units { Hours, MetersPerSecond, Speed }

pub data Group {
  number: Size,
  center: MetersPerSecond,
  is_required: Bool,
  annual_hours: AnnualHours,  // How long the wind is expected to be in this group each year.
  samples: List<Sample>,
}

// It's never zero, or a dead turbine could pass by giving all of the nothing that was expected.
pub type AnnualHours = Hours where 0 < it <= 8760

// Groups are centered on multiples of the width. A speed halfway between two is in the higher one.
pub fn group_number(width: Width, speed: Speed) -> Size {
  claim -width <= (speed - width * result) * 2 < width

  (speed * 2 + width).units / (width * 2).units
}

pub proof fn numbers_rise(width: Width, low: Speed, high: Speed) {
  require low <= high
  claim group_number(width, low) <= group_number(width, high)
}

// Returns a group for every wind speed of the power curve, from the lowest up, even if it's empty.
pub fn group_samples(contract: Contract, samples: [Sample]) -> List<Group> {
  spec rules = contract.rules

  claim result.sum(group => group.samples.size) == samples.size
  claim every group in result {
    group.samples == samples_in(rules.group_width, group.number, samples)
  }

  claim spans_curve(contract, result)
  claim every group in result {
    group.center == rules.group_width * group.number
      and group.is_required == is_required(rules, group.number)
      and group.annual_hours == annual_hours(contract, group.number)
  }

  claim every number: Size {
    if is_required(rules, number) {
      any group in result { group.number == number }
    }
  }

  width = contract.rules.group_width
  first = group_number(width, lowest_speed(contract.power_curve))
  last = group_number(width, highest_speed(contract.power_curve))
  proof numbers_rise(width, lowest_speed(contract.power_curve), rules.required_from)
  proof numbers_rise(width, rules.required_to, highest_speed(contract.power_curve))
  var groups = List.filled_by(last - first + 1, k => empty_group(contract, first + k))
  for at, sample in samples {
    invariant groups.size == last - first + 1
    invariant groups.sum(group => group.samples.size) == at
    invariant every k, group in groups {
      group.number == first + k
        and group.center == width * group.number
        and group.is_required == is_required(rules, group.number)
        and group.annual_hours == annual_hours(contract, group.number)
        and group.samples == samples_in(width, group.number, samples[..at])
    }

    groups[group_number(width, sample.wind_speed) - first].samples.push(sample)
  }

  prove every number: Size {
    if is_required(rules, number) { groups[number - first].number == number }
  }

  groups
}

// There's one group for each number, from that of the curve's first point to that of its last.
pub spec fn spans_curve(contract: Contract, groups: [Group]) -> Bool {
  first = group_number(contract.rules.group_width, lowest_speed(contract.power_curve))
  last = group_number(contract.rules.group_width, highest_speed(contract.power_curve))
  groups.size == last - first + 1 and every k, group in groups { group.number == first + k }
}

pub spec fn samples_in(width: Width, number: Int, samples: [Sample]) -> [Sample] {
  samples.filter(sample => group_number(width, sample.wind_speed) == number)
}

// A group is required if it holds any of the required wind speeds.
pub fn is_required(rules: Rules, number: Size) -> Bool {
  claim result == any speed: Speed {
    rules.required_from <= speed <= rules.required_to
      and group_number(rules.group_width, speed) == number
  }

  width = rules.group_width

  // If the group holds a required speed, it holds the one that's nearest to its center.
  spec nearest = min(max(width.units * number, rules.required_from.units), rules.required_to.units)
  prove if group_number(width, rules.required_from)
      <= number
      <= group_number(width, rules.required_to) {
    group_number(width, MetersPerSecond.units(nearest)) == number
  }

  group_number(width, rules.required_from) <= number <= group_number(width, rules.required_to)
}

fn empty_group(contract: Contract, number: Size) -> Group {
  Group {
    number,
    center: contract.rules.group_width * number,
    is_required: is_required(contract.rules, number),
    annual_hours: annual_hours(contract, number),
    samples: [],
  }
}

// The groups at the two ends stop where the curve does.
pub fn annual_hours(contract: Contract, number: Size) -> AnnualHours {
  width = contract.rules.group_width
  center = width * number
  low = max(F64(center) - F64(width) / 2.0, F64(lowest_speed(contract.power_curve)))
  high = min(F64(center) + F64(width) / 2.0, F64(highest_speed(contract.power_curve)))
  hours_between(contract.annual_wind, low, high)
}

const hours_in_a_year = 8760.0

fn hours_between(wind: AnnualWind, low: F64, high: F64) -> AnnualHours {
  expected = hours_in_a_year * (share_above(wind, low) - share_above(wind, high))
  hours = Hours.from_float(expected, :half_even) else panic("a share is between 0 and 1")
  max(hours, 0.01)
}

fn share_above(wind: AnnualWind, speed: F64) -> F64 {
  (-(speed / wind.weibull_scale).pow(wind.weibull_shape)).exp()
}
