// How the rows for one period meet, as they do when two exports overlap, or when readings are
// fetched later to fill in gaps. A row that isn't a gap is an ordinary row, as in README.md.
import ./readings { Reading, is_gap }

// What the other rows for its period make of a row. If several are true, it's the first.
pub type Standing =
  | filled_gap   // It's a gap, and its period has an ordinary row.
  | conflicting  // Another of its kind, gap or ordinary, differs from it, so neither is trusted.
  | repeat       // An earlier row says the same.
  | overruled    // It's an ordinary row, and a gap says `slowdown` or `iced`.
  | original     // None of those.

pub spec fn standing_of(readings: [Reading], i: Size) -> Standing {
  require i < readings.size

  if is_filled_gap(readings, readings[i]) { return :filled_gap }
  if is_conflicting(readings, readings[i]) { return :conflicting }
  if is_repeat(readings, i) { return :repeat }
  if is_overruled(readings, readings[i]) { :overruled } else { :original }
}

pub spec fn is_filled_gap(readings: [Reading], reading: Reading) -> Bool {
  is_gap(reading) and any other in readings { other.start == reading.start and not is_gap(other) }
}

pub spec fn is_conflicting(readings: [Reading], reading: Reading) -> Bool {
  any other in readings {
    other.start == reading.start and is_gap(other) == is_gap(reading) and other != reading
  }
}

pub spec fn is_repeat(readings: [Reading], i: Int) -> Bool {
  0 <= i < readings.size and any j in 0..i { readings[j] == readings[i] }
}

pub spec fn is_overruled(readings: [Reading], reading: Reading) -> Bool {
  not is_gap(reading) and any other in readings {
    other.start == reading.start
      and is_gap(other)
      and (other.status == :slowdown or other.status == :iced)
  }
}

pub fn standings(readings: [Reading]) -> List<Standing> {
  claim result.size == readings.size
  claim every i in 0..readings.size { result[i] == standing_of(readings, i) }

  batches = gather_batches(readings)
  overruled = overruled_periods(readings)
  List.filled_by(readings.size, i => {
    key = key_of(readings[i])
    if key.is_gap and batches.has(BatchKey { ..key, is_gap: false }) { return :filled_gap }
    batch = batches[key]
    if batch.is_conflicting { return :conflicting }
    if batch.first < i { return :repeat }
    if not key.is_gap and overruled.has(key.start) { :overruled } else { :original }
  })
}

// The rows that are compared with each other: either a period's gaps, or its ordinary rows.
data Batch { first: Int, is_conflicting: Bool = false }
data BatchKey { start: Moment, is_gap: Bool }

fn key_of(row: Reading) -> BatchKey { BatchKey { start: row.start, is_gap: is_gap(row) } }

fn gather_batches(readings: [Reading]) -> Map<BatchKey, Batch> {
  claim are_batches_of(readings, readings.size, result)

  var batches = Map<BatchKey, Batch>()
  for at, reading in readings {
    invariant are_batches_of(readings, at, batches)

    edit batch = batches.get_or_insert(key_of(reading), Batch { first: at })
    if reading != readings[batch.first] { batch.is_conflicting = true }
  }

  batches
}

// Each of the first `count` rows has its batch, which conflicts if one differs from its first row.
spec fn are_batches_of(readings: [Reading], count: Int, batches: Map<BatchKey, Batch>) -> Bool {
  0 <= count <= readings.size
    and (every key, batch in batches {
      0 <= batch.first < count
        and key_of(readings[batch.first]) == key
        and if batch.is_conflicting {
          any j in 0..count {
            key_of(readings[j]) == key and readings[j] != readings[batch.first]
          }
        }
    })
    and every i in 0..count {
      batches.get(key_of(readings[i])) is some(batch)
        and batch.first <= i
        and (batch.is_conflicting or readings[i] == readings[batch.first])
    }
}

fn overruled_periods(readings: [Reading]) -> Set<Moment> {
  claim every reading in readings {
    (not is_gap(reading) and result.has(reading.start)) == is_overruled(readings, reading)
  }

  var starts = Set<Moment>()
  for reading in readings {
    if is_gap(reading) and reading.status is some(:slowdown | :iced) { starts.add(reading.start) }
  }

  starts
}
