// Stretches of time, merged so that a period can be looked up among any number of them.

// The microseconds from `start` up to `end`. They're Ints, since a Moment's sums stop at its limit.
pub data Span { start: Int, end: Int } where start < end

pub spec fn Span.includes(self, instant: Int) -> Bool { @start <= instant < @end }

pub spec fn Span.overlaps(self, other: Span) -> Bool { @start < other.end and other.start < @end }

// All the time that's in any of the spans that it was made from.
pub type SpanSet { runs: List<Span> }
  claim are_apart(@runs)

// They're in order, and none touches the next.
spec fn are_apart(runs: [Span]) -> Bool {
  every j in 0..runs.size {
    every i in 0..j { runs[i].end < runs[j].start }
  }
}

pub spec fn SpanSet.includes(self, instant: Int) -> Bool { is_in_any(@runs, instant) }

pub spec fn is_in_any(spans: [Span], instant: Int) -> Bool {
  any span in spans { span.includes(instant) }
}

pub fn SpanSet.of(spans: [Span]) -> SpanSet {
  claim every instant: Int { result.includes(instant) == is_in_any(spans, instant) }

  sorted = spans.sorted_by(span => span.start)
  var runs = List<Span>()
  for at, span in sorted {
    invariant every run in runs { at > 0 and run.start <= sorted[at - 1].start }
    invariant every instant: Int { is_in_any(runs, instant) == is_in_any(sorted[..at], instant) }

    if runs.last() is some(last) and span.start <= last.end {
      runs[runs.size - 1] = Span { start: last.start, end: max(last.end, span.end) }
    } else {
      runs.push(span)
    }
  }

  SpanSet { runs }
}

pub fn SpanSet.touches(self, span: Span) -> Bool {
  claim result == any instant in span.start..span.end { @includes(instant) }

  run = @first_run_ending_after(span.start) else return false
  prove @includes(max(run.start, span.start))
  run.start < span.end
}

pub fn SpanSet.covers(self, span: Span) -> Bool {
  claim result == every instant in span.start..span.end { @includes(instant) }

  run = @first_run_ending_after(span.start) else return false
  run.start <= span.start and span.end <= run.end
}

fn SpanSet.first_run_ending_after(self, instant: Int) -> Span? {
  @runs.get(@runs.partition_point(run => run.end <= instant))
}

pub data Numbered { span: Span, number: Int }

// For each of the periods, which have to be in order, finds the lowest number among the spans that
// overlap it. Each span is looked at once, however many periods it lasts for.
pub fn lowest_numbers(spans: [Numbered], periods: [Span]) -> List<Int?> {
  require every i in 1..periods.size {
    periods[i - 1].start <= periods[i].start and periods[i - 1].end <= periods[i].end
  }

  claim result.size == periods.size
  claim every i in 0..periods.size { is_lowest_number(spans, periods[i], result[i]) }

  sorted = spans.sorted_by(each => each.span.start)
  var begun = Heap<Numbered>(), next = 0, numbers = List<Int?>()
  for at, period in periods {
    invariant numbers.size == at and 0 <= next <= sorted.size and is_heap(begun.items(), is_lower)
    invariant if at < periods.size {
      holds_begun(begun.items(), spans, sorted[..next], periods[at])
    }

    while next < sorted.size and sorted[next].span.start < period.end {
      begun.push(sorted[next], is_lower)
      next += 1
    }

    while begun.peek() is some(lowest) and lowest.span.end <= period.start {
      invariant holds_begun(begun.items(), spans, sorted[..next], period)

      begun.pop(is_lower)
    }

    numbers.push(begun.peek()?.number)
  }

  numbers
}

// The heap has only spans that begin before the period ends, and any that it has dropped are over.
spec fn holds_begun(heap: [Numbered], spans: [Numbered], seen: [Numbered], period: Span) -> Bool {
  (every each in heap { spans.has(each) and each.span.start < period.end })
    and every each in seen { heap.has(each) or each.span.end <= period.start }
}

fn is_lower(a: Numbered, b: Numbered) -> Bool { a.number < b.number }

pub spec fn is_lowest_number(spans: [Numbered], period: Span, found: Int?) -> Bool {
  number = found else return not any each in spans { each.span.overlaps(period) }
  (any each in spans { each.span.overlaps(period) and each.number == number })
    and every each in spans {
      if each.span.overlaps(period) { number <= each.number }
    }
}
