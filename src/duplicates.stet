// Finds readings that cover the same ten minutes, as they do when two exports overlap, or when
// readings are fetched later to fill in gaps.
import ./readings { Reading, is_gap }

// Gaps are only compared with each other, and only if their period has nothing else.
pub type Standing =
  | original     // It's the first for its period, and any others say the same.
  | repeat       // An earlier one says the same.
  | conflicting  // The readings for its period disagree, so none of them can be trusted.
  | filled_gap   // It's a gap, and its period has a reading that isn't.

pub fn standings(readings: [Reading]) -> List<Standing> {
  claim result.size == readings.size
  claim every i in 0..readings.size { (result[i] is :original) == is_original(readings, i) }
  claim every i in 0..readings.size {
    (result[i] is :conflicting) == is_contradicted(readings, readings[i])
  }

  claim every i in 0..readings.size {
    (result[i] is :filled_gap) == is_filled_gap(readings, readings[i])
  }

  firsts = first_positions(readings)
  var disputed = Set<Moment>()
  for at, reading in readings {
    invariant every j in 0..at {
      disputed.has(readings[j].start)
        or not disagree(readings[j], readings[firsts[readings[j].start]])
    }

    invariant every start in disputed {
      any j in 0..at {
        readings[j].start == start and disagree(readings[j], readings[firsts[start]])
      }
    }

    if disagree(reading, readings[firsts[reading.start]]) { disputed.add(reading.start) }
  }

  List.filled_by(readings.size, i => {
    start = readings[i].start
    first = firsts[start]
    if fills(readings[first], readings[i]) { return :filled_gap }
    if disputed.has(start) { :conflicting } else if first < i { :repeat } else { :original }
  })
}

// The starts of the periods in which a gap reports a slowdown or ice. That may be the only record
// of it, so it still counts when the gap is filled.
pub fn hindered_periods(readings: [Reading]) -> Set<Moment> {
  claim every reading in readings { result.has(reading.start) == is_hindered(readings, reading) }

  var starts = Set<Moment>()
  for reading in readings {
    if is_gap(reading) and reading.status is some(:slowdown | :iced) { starts.add(reading.start) }
  }

  starts
}

pub spec fn is_original(readings: [Reading], i: Int) -> Bool {
  0 <= i < readings.size and every j in 0..readings.size {
    if readings[j].start == readings[i].start and (is_gap(readings[i]) or not is_gap(readings[j])) {
      j >= i and readings[j] == readings[i]
    }
  }
}

pub spec fn is_contradicted(readings: [Reading], reading: Reading) -> Bool {
  not is_filled_gap(readings, reading) and any other in readings {
    other.start == reading.start and is_gap(other) == is_gap(reading) and other != reading
  }
}

pub spec fn is_filled_gap(readings: [Reading], reading: Reading) -> Bool {
  is_gap(reading) and any other in readings { other.start == reading.start and not is_gap(other) }
}

pub spec fn is_hindered(readings: [Reading], reading: Reading) -> Bool {
  any other in readings {
    other.start == reading.start
      and is_gap(other)
      and (other.status == :slowdown or other.status == :iced)
  }
}

// Maps each period's start to the position of its first reading that isn't a gap, or else of its
// first gap.
fn first_positions(readings: [Reading]) -> Map<Moment, Int> {
  claim every i in 0..readings.size {
    result.get(readings[i].start) is some(first) and leads(readings, first, i)
  }

  var firsts = Map<Moment, Int>()
  for at, reading in readings {
    invariant every start, first in firsts { 0 <= first < at and readings[first].start == start }
    invariant every i in 0..at {
      firsts.get(readings[i].start) is some(first) and leads(readings, first, i)
    }

    edit first = firsts.get_or_insert(reading.start, at)
    if fills(reading, readings[first]) { first = at }
  }

  firsts
}

// The reading at `first` is for the same period, and either fills the one at `i`, or is of the same
// kind and no later.
spec fn leads(readings: [Reading], first: Int, i: Int) -> Bool {
  0 <= first < readings.size
    and 0 <= i < readings.size
    and readings[first].start == readings[i].start
    and if is_gap(readings[first]) == is_gap(readings[i]) {
      first <= i
    } else {
      is_gap(readings[i])
    }
}

// Both of these take two readings for one period.
fn fills(reading: Reading, other: Reading) -> Bool { is_gap(other) and not is_gap(reading) }
fn disagree(one: Reading, other: Reading) -> Bool { one != other and is_gap(one) == is_gap(other) }
