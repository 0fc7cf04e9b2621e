// The lemma that the claim on `lowest_lines` rests on.
part of timeline

spec fn are_spans_of(contract: Contract, log: [Event], kind: EventKind, spans: [Numbered]) -> Bool {
  (every event in log {
    if is_own(contract, event, kind) { spans.has(numbered(contract.rules, event)) }
  })
    and every each in spans {
      any event in log {
        is_own(contract, event, kind) and each == numbered(contract.rules, event)
      }
    }
}

proof fn numbers_are_lines(
  contract: Contract,
  log: [Event],
  kind: EventKind,
  spans: [Numbered],
  start: PeriodStart,
  found: Int?,
) {
  require kind != :logged, are_spans_of(contract, log, kind, spans)
  require is_lowest_number(spans, period_span(start), found)

  claim is_lowest_line(contract, log, kind, start, found)

  prove every event in log {
    if reports(contract, event, kind, start) { found is some(line) and line <= event.line }
  } by {
    prove spans.has(numbered(contract.rules, event))
    prove numbered(contract.rules, event).span.overlaps(period_span(start))
  }
}
