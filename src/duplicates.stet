// Finds readings that cover the same ten minutes, as they do when two exports overlap.
import ./readings { Reading }

pub type Standing =
  | original     // It's the first for its period, and any others say the same.
  | repeat       // An earlier one says the same.
  | conflicting  // The readings for its period disagree, so none of them can be trusted.

pub fn standings(readings: [Reading]) -> List<Standing> {
  claim result.size == readings.size
  claim every i in 0..readings.size { (result[i] is :original) == is_original(readings, i) }
  claim every i in 0..readings.size {
    (result[i] is :conflicting) == is_contradicted(readings, readings[i])
  }

  firsts = first_positions(readings)
  var disputed = Set<Moment>()
  for at, reading in readings {
    invariant every j in 0..at {
      disputed.has(readings[j].start) or readings[j] == readings[firsts[readings[j].start]]
    }

    invariant every start in disputed {
      any j in 0..at {
        readings[j].start == start and readings[j] != readings[firsts[start]]
      }
    }

    if reading != readings[firsts[reading.start]] { disputed.add(reading.start) }
  }

  List.filled_by(readings.size, i => {
    start = readings[i].start
    if disputed.has(start) { :conflicting } else if firsts[start] < i { :repeat } else { :original }
  })
}

pub spec fn is_original(readings: [Reading], i: Int) -> Bool {
  0 <= i < readings.size and every j in 0..readings.size {
    if readings[j].start == readings[i].start { j >= i and readings[j] == readings[i] }
  }
}

pub spec fn is_contradicted(readings: [Reading], reading: Reading) -> Bool {
  any other in readings { other.start == reading.start and other != reading }
}

// Maps each period's start to the position of its first reading.
fn first_positions(readings: [Reading]) -> Map<Moment, Int> {
  claim every i in 0..readings.size {
    result.get(readings[i].start) is some(first)
      and 0 <= first <= i
      and readings[first].start == readings[i].start
  }

  var firsts = Map<Moment, Int>()
  for at, reading in readings {
    invariant every start, first in firsts { 0 <= first < at and readings[first].start == start }

    if not firsts.has(reading.start) { firsts[reading.start] = at }
  }

  firsts
}
