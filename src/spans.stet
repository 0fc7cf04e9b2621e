// Stretches of time, merged so that a period can be looked up among any number of them.

// The microseconds from `start` up to `end`. They're Ints, since a Moment's sums stop at its limit.
pub data Span { start: Int, end: Int } where start < end

pub spec fn Span.includes(self, instant: Int) -> Bool { @start <= instant < @end }

// All the time that's in any of the spans that it was made from.
pub type SpanSet { runs: List<Span> }
  claim are_apart(@runs)

// They're in order, with a gap after each.
spec fn are_apart(runs: [Span]) -> Bool {
  every j in 0..runs.size {
    every i in 0..j { runs[i].end < runs[j].start }
  }
}

pub spec fn SpanSet.includes(self, instant: Int) -> Bool { is_in_any(@runs, instant) }

pub spec fn is_in_any(spans: [Span], instant: Int) -> Bool {
  any span in spans { span.includes(instant) }
}

pub fn SpanSet.of(spans: [Span]) -> SpanSet {
  claim every instant: Int { result.includes(instant) == is_in_any(spans, instant) }

  sorted = spans.sorted_by(span => span.start)
  var runs = List<Span>()
  for at, span in sorted {
    invariant are_apart(runs)
    invariant every run in runs { at > 0 and run.start <= sorted[at - 1].start }
    invariant every instant: Int { is_in_any(runs, instant) == is_in_any(sorted[..at], instant) }

    if runs.last() is some(last) and span.start <= last.end {
      runs[runs.size - 1] = Span { start: last.start, end: max(last.end, span.end) }
    } else {
      runs.push(span)
    }
  }

  SpanSet { runs }
}

pub fn SpanSet.touches(self, span: Span) -> Bool {
  claim result == any instant in span.start..span.end { @includes(instant) }

  run = @first_run_ending_after(span.start) else return false
  prove @includes(max(run.start, span.start))
  run.start < span.end
}

pub fn SpanSet.covers(self, span: Span) -> Bool {
  claim result == every instant in span.start..span.end { @includes(instant) }

  run = @first_run_ending_after(span.start) else return false
  run.start <= span.start and span.end <= run.end
}

fn SpanSet.first_run_ending_after(self, instant: Int) -> Span? {
  @runs.get(@runs.partition_point(run => run.end <= instant))
}
