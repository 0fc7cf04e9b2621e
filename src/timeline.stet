// What the event log says of the tested turbine in each period.
import ./contract { Contract, Rules }
import ./events { Event, EventKind }
import ./readings { PeriodStart, period }
import ./spans { Span, SpanSet }

pub data Findings { is_slowed: Bool, is_stopped: Bool, is_iced: Bool }

pub spec fn Findings.is_clear(self) -> Bool { not (@is_slowed or @is_stopped or @is_iced) }

pub spec fn findings_for(contract: Contract, log: [Event], start: PeriodStart) -> Findings {
  Findings {
    is_slowed: any event in log { reports(contract, event, :slowdown, start) },
    is_stopped: any event in log { reports(contract, event, :stopped, start) },
    is_iced: any event in log { reports(contract, event, :iced, start) },
  }
}

// The event is of that kind, and it or the recovery from it shares some time with the period.
pub spec fn reports(contract: Contract, event: Event, kind: EventKind, start: PeriodStart) -> Bool {
  recovery = contract.rules.recovery_minutes * 60_000_000
  event.kind == kind
    and event.applies_to(contract.turbine.name)
    and event.start.micros() < start.micros() + 600_000_000
    and (event.start >= start
      or not (event.end is some(end) and end.micros() + recovery <= start.micros()))
}

pub type Timeline { slowdowns: SpanSet, stops: SpanSet, icings: SpanSet }

pub fn Timeline.of(contract: Contract, log: [Event]) -> Timeline {
  claim every start: PeriodStart { result.findings(start) == findings_for(contract, log, start) }

  Timeline {
    slowdowns: time_in(contract, log, :slowdown),
    stops: time_in(contract, log, :stopped),
    icings: time_in(contract, log, :iced),
  }
}

pub fn Timeline.findings(self, start: PeriodStart) -> Findings {
  span = period_span(start)
  Findings {
    is_slowed: @slowdowns.touches(span),
    is_stopped: @stops.touches(span),
    is_iced: @icings.touches(span),
  }
}

fn time_in(contract: Contract, log: [Event], kind: EventKind) -> SpanSet {
  own = log.filter(event => event.kind == kind and event.applies_to(contract.turbine.name))
  SpanSet.of(own.map(event => event_span(contract.rules, event)))
}

fn event_span(rules: Rules, event: Event) -> Span {
  start = event.start.micros()
  end = event.end else return Span { start, end: Int.max_value() }
  recovery = 1m * rules.recovery_minutes

  // One that ends as it starts still includes that moment.
  Span { start, end: max(end.micros() + recovery.micros(), start + 1) }
}

fn period_span(start: PeriodStart) -> Span {
  Span { start: start.micros(), end: start.micros() + period.micros() }
}
