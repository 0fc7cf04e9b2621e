import time
import ./fixtures { small_contract, small_rules }

fn at(clock: Str) -> Moment {
  time.parse("1970-01-01T{clock}Z") else panic("that's a time")
}

fn logged_as(kind: EventKind, start: Str, end: Str?) -> Event {
  Event { turbine: "T1", kind, start: at(start), end: end.map(at), line: 2 }
}

// The findings for the six periods from midnight on.
fn first_hour(log: [Event], recovery_minutes: Int) -> List<Findings> {
  timeline = Timeline.of(small_contract(Rules { ..small_rules, recovery_minutes }), log)
  List.filled_by(6, i => timeline.findings(Moment.epoch() + period * i))
}

// It has an x for each period of the first hour that a slowdown touches.
fn slowed(start: Str, end: Str?, recovery_minutes: Int = 0) -> Text {
  findings = first_hour([logged_as(:slowdown, start, end)], recovery_minutes)
  findings.map(found => if found.is_slowed { "x" } else { "." }).join("")
}

test "an event includes its start but not its end" {
  expect slowed("00:10:00", "00:30:00") == ".xx..."
  expect slowed("00:09:59.999999", "00:30:00.000001") == "xxxx.."
  expect slowed("00:14:00", "00:15:00") == ".x...."
}

test "an event that ends as it starts includes that moment" {
  expect slowed("00:10:00", "00:10:00") == ".x...."
  expect slowed("00:09:59.999999", "00:09:59.999999") == "x....."
}

test "recovery is added to the end as it's written" {
  expect slowed("00:10:00", "00:15:00", 15) == ".xx..."
  expect slowed("00:10:00", "00:15:01", 15) == ".xxx.."
  expect slowed("00:10:00", "00:10:00", 10) == ".x...."
}

test "an event with no end goes on to the last period that there can be" {
  expect slowed("00:25:00", none, each(0, 1440)) == "..xxxx"
  last = Moment.from_seconds(576_460_752_000)
  expect Timeline.of(small_contract(), [logged_as(:iced, "00:00:00", none)]).findings(last).is_iced
}

test "each kind of event is found as itself, and only for its own turbine" {
  kind: EventKind = each(:slowdown, :stopped, :iced)
  turbine = each("", "t1", "T2")
  found = first_hour([Event { ..logged_as(kind, "00:00:00", none), turbine }], 0)[0]
  expect [found.is_slowed, found.is_stopped, found.is_iced]
    == [kind == :slowdown, kind == :stopped, kind == :iced].map(x => x and turbine != "T2")
}

// It has an x for each period of the first hour that's outside the log.
fn unlogged(log: [Event]) -> Text {
  findings = first_hour(log, each(0, 30))
  findings.map(found => if found.is_unlogged { "x" } else { "." }).join("")
}

test "a period is logged only if the spans together cover all of it, with no recovery" {
  first = logged_as(:logged, "00:00:01", "00:25:00")
  expect unlogged([first]) == "x.xxxx"
  expect unlogged([logged_as(:logged, "00:25:00", "00:49:59"), first]) == "x...xx"
  expect unlogged([logged_as(:logged, "00:25:01", "00:50:00"), first]) == "x.x..x"
  expect unlogged([logged_as(:logged, "00:10:00", "00:10:00")]) == "xxxxxx"
}

test "nothing is outside a log that has no logged span for this turbine" {
  other = Event { ..logged_as(:logged, "00:00:00", "00:10:00"), turbine: "T2" }
  expect unlogged([other, logged_as(:stopped, "00:00:00", "00:10:00")]) == "......"
}
