// What the event log says of the tested turbine in each period.
import ./contract { Contract, Rules }
import ./events { Event, EventKind, has_logged_span }
import ./readings { PeriodStart, period }
import ./spans { Numbered, Span, SpanSet, is_lowest_number, lowest_numbers }

pub data Findings { is_slowed: Bool, is_stopped: Bool, is_iced: Bool, is_unlogged: Bool }

pub spec fn Findings.is_clear(self) -> Bool {
  not (@is_slowed or @is_stopped or @is_iced or @is_unlogged)
}

pub spec fn findings_for(contract: Contract, log: [Event], start: PeriodStart) -> Findings {
  Findings {
    is_slowed: any event in log { reports(contract, event, :slowdown, start) },
    is_stopped: any event in log { reports(contract, event, :stopped, start) },
    is_iced: any event in log { reports(contract, event, :iced, start) },
    is_unlogged: (any event in log { is_own(contract, event, :logged) })
      and any instant in start.micros()..start.micros() + 600_000_000 {
        not any event in log { logs(contract, event, instant) }
      },
  }
}

// The event is of that kind, and it or the recovery from it shares some time with the period.
pub spec fn reports(contract: Contract, event: Event, kind: EventKind, start: PeriodStart) -> Bool {
  recovery = contract.rules.recovery_minutes * 60_000_000
  is_own(contract, event, kind)
    and event.start.micros() < start.micros() + 600_000_000
    and (event.start >= start
      or not (event.end is some(end) and end.micros() + recovery <= start.micros()))
}

// The event says that the log is complete for that microsecond.
pub spec fn logs(contract: Contract, event: Event, instant: Int) -> Bool {
  is_own(contract, event, :logged)
    and event.end is some(end)
    and (instant == event.start.micros() or event.start.micros() < instant < end.micros())
}

spec fn is_own(contract: Contract, event: Event, kind: EventKind) -> Bool {
  event.kind == kind and event.applies_to(contract.turbine.name)
}

pub type Timeline {
  slowdowns: SpanSet,
  stops: SpanSet,
  icings: SpanSet,
  logged: SpanSet?,  // It's none if the log doesn't say what it covers.
}

pub fn Timeline.of(contract: Contract, log: [Event]) -> Timeline {
  claim every start: PeriodStart { result.findings(start) == findings_for(contract, log, start) }

  Timeline {
    slowdowns: time_in(contract, log, :slowdown),
    stops: time_in(contract, log, :stopped),
    icings: time_in(contract, log, :iced),
    logged: if has_logged_span(log, contract.turbine.name) {
      time_in(contract, log, :logged)
    } else {
      none
    },
  }
}

pub fn Timeline.findings(self, start: PeriodStart) -> Findings {
  span = period_span(start)
  Findings {
    is_slowed: @slowdowns.touches(span),
    is_stopped: @stops.touches(span),
    is_iced: @icings.touches(span),
    is_unlogged: @logged is some(logged) and not logged.covers(span),
  }
}

// For each of the periods, finds the lowest line of the log that reports that kind of event in it.
pub fn lowest_lines(
  contract: Contract,
  log: [Event],
  kind: EventKind,
  starts: [PeriodStart],
) -> Map<Moment, Int?> {
  require kind != :logged

  claim every start in starts {
    result.get(start) is some(line) and is_lowest_line(contract, log, kind, start, line)
  }

  spans = own_events(contract, log, kind).map(event => numbered(contract.rules, event))
  prove are_spans_of(contract, log, kind, spans)
  sorted = starts.sorted()
  numbers = lowest_numbers(spans, sorted.map(period_span))
  var lines = Map<Moment, Int?>()
  for at, start in sorted {
    invariant every i in 0..at {
      lines.get(sorted[i]) is some(line) and is_lowest_line(contract, log, kind, sorted[i], line)
    }

    lines[start] = numbers[at]
  }

  lines
}

pub spec fn is_lowest_line(
  contract: Contract,
  log: [Event],
  kind: EventKind,
  start: PeriodStart,
  found: Int?,
) -> Bool {
  line = found else return not any event in log { reports(contract, event, kind, start) }
  (any event in log { reports(contract, event, kind, start) and event.line == line })
    and every event in log {
      if reports(contract, event, kind, start) { line <= event.line }
    }
}

spec fn are_spans_of(contract: Contract, log: [Event], kind: EventKind, spans: [Numbered]) -> Bool {
  (every event in log {
    if is_own(contract, event, kind) { spans.has(numbered(contract.rules, event)) }
  })
    and every each in spans {
      any event in log {
        is_own(contract, event, kind) and each == numbered(contract.rules, event)
      }
    }
}

fn time_in(contract: Contract, log: [Event], kind: EventKind) -> SpanSet {
  claim every instant: Int {
    result.includes(instant) == any event in log {
      is_own(contract, event, kind) and event_span(contract.rules, event).includes(instant)
    }
  }

  claim every start: PeriodStart {
    if kind != :logged {
      result.touches(period_span(start))
        == any event in log { reports(contract, event, kind, start) }
    }
  }

  claim every instant: Int {
    if kind == :logged {
      result.includes(instant) == any event in log { logs(contract, event, instant) }
    }
  }

  set = SpanSet.of(own_events(contract, log, kind).map(event => event_span(contract.rules, event)))
  prove every start: PeriodStart {
    every event in log {
      if kind != :logged and reports(contract, event, kind, start) {
        set.touches(period_span(start))
      }
    }
  } by {
    prove event_span(contract.rules, event).includes(max(event.start.micros(), start.micros()))
  }

  set
}

fn own_events(contract: Contract, log: [Event], kind: EventKind) -> List<Event> {
  claim every event in result { log.has(event) and is_own(contract, event, kind) }
  claim every event in log {
    if is_own(contract, event, kind) { result.has(event) }
  }

  log.filter(event => event.kind == kind and event.applies_to(contract.turbine.name))
}

fn numbered(rules: Rules, event: Event) -> Numbered {
  Numbered { span: event_span(rules, event), number: event.line }
}

fn event_span(rules: Rules, event: Event) -> Span {
  start = event.start.micros()
  end = event.end else return Span { start, end: Int.max_value() }
  recovery = if event.kind is :logged { 0s } else { 1m * rules.recovery_minutes }

  // One that ends as it starts still includes that moment.
  Span { start, end: max(end.micros() + recovery.micros(), start + 1) }
}

fn period_span(start: PeriodStart) -> Span {
  Span { start: start.micros(), end: start.micros() + period.micros() }
}

// Each row of `other` that applies is somewhere in `log`, on whatever line.
pub spec fn has_own_rows_of(contract: Contract, log: [Event], other: [Event]) -> Bool {
  every event in other {
    if event.applies_to(contract.turbine.name) {
      any twin in log {
        (twin.turbine, twin.kind, twin.start, twin.end)
          == (event.turbine, event.kind, event.start, event.end)
      }
    }
  }
}

pub proof fn same_rows_give_same_findings(
  contract: Contract,
  log: [Event],
  other: [Event],
  start: PeriodStart,
) {
  require has_own_rows_of(contract, log, other), has_own_rows_of(contract, other, log)

  claim findings_for(contract, log, start) == findings_for(contract, other, start)
}
