import random
import ./csv_files { Grid, cluttered, log_to_csv, refusal }
import ./disguises { disguised }
import ./farms { draw_log }

const header = "turbine,event,start,end\n"

fn at(clock: Str) -> Moment {
  time.parse("2026-02-01T{clock}Z") else panic("that's a time")
}

test "a row's times may be off the marks, and its end may be blank" {
  text = header
    + "T07,slowdown,2026-02-01T01:12:00+01:00,2026-02-01T00:25:30.5Z\n"
    + "\n"
    + ", Iced ,2026-02-01T00:30:00Z, \n"
  expect from_csv(text) == [
    Event {
      turbine: "T07",
      kind: :slowdown,
      start: at("00:12:00"),
      end: at("00:25:30.5"),
      line: 2,
    },
    Event { turbine: "", kind: :iced, start: at("00:30:00"), end: none, line: 4 },
  ]
}

test "joined Danish exports are read, and a note's lines are counted" {
  danish = "\u{feff}Start;End;Event;Turbine;Note;Note\r\n"
  row = "2026-02-01T00:00:00Z;2026-02-01T00:00:00Z;LOGGED; Mølle 7\u{a0};\"a,\r\nb\";\r\n"
  first = Event {
    turbine: "Mølle 7",
    kind: :logged,
    start: at("00:00:00"),
    end: at("00:00:00"),
    line: 2,
  }

  expect from_csv(danish + row + ";;\r\n" + danish + row) == [first, Event { ..first, line: 6 }]
}

test "a byte order mark before a row doesn't give it to another turbine" {
  turbine = each("T07", "")
  expect from_csv(header + "\u{feff}{turbine},slowdown,2026-02-01T00:00:00Z,")[0].turbine == turbine
}

test "a row that can't be understood refuses the log, whichever turbine it's for" {
  (row, problem): (Str, EventProblem) = each(
    ("slowdown,2026-02-01 00:00,", :bad_start),
    ("slowdown,,2026-02-01T00:00:00Z", :bad_start),
    ("slowdown,2026-02-01T00:00:00Z,2026-02-01T01:00:00", :bad_end),
    ("running,2026-02-01T00:00:00Z,", :bad_event),
    (",2026-02-01T00:00:00Z,", :bad_event),
    ("iced,2026-02-01T00:30:00Z,2026-02-01T01:29:59+01:00", :ends_before_start),
    ("logged,2026-02-01T00:00:00Z,", :logged_without_end),
  )
  expect refusal(:events, header + "\n{each("", "T06")},{row}") == "line 3: {problem.message}"
}

test "the log has to have all four columns, but needn't have rows" {
  name = each("turbine", "event", "start", "end")
  expect refusal(:events, header.replace(name, "note")) == "there's no column called {name}"
  expect from_csv(header).is_empty()
}

test "a row applies to its own turbine however it's written, and a blank one to all" {
  event = Event { turbine: "", kind: :iced, start: at("00:00:00"), end: none, line: 2 }
  tested = each("Mølle Å7", " MØLLE å7 ")
  for turbine in ["", " ", "\u{a0}", "mølle å7", "\tMØLLE Å7\u{a0}", "Mølle A\u{30a}7"] {
    expect Event { ..event, turbine }.applies_to(tested)
  }

  for turbine in ["Mølle", "MølleÅ7", "Molle A7", "Mølle Å70"] {
    expect not Event { ..event, turbine }.applies_to(tested)
  }
}

test "what can't be seen in either name doesn't change whose a row is" (seed: u64) {
  var rng = random.new(seed)
  names = [
    "",
    "Mølle Å7",
    "Mølle A\u{30a}7",
    "MølleÅ7",
    "Mølle  Å7",
    "Mølle-Å7",
    "Mølle\u{2061} Å7",
  ]
  for i, name in names {
    turbine = disguised(edit rng, name)
    event = Event { turbine, kind: :iced, start: at("00:00:00"), end: none, line: 2 }
    expect event.applies_to(disguised(edit rng, "Mølle Å7")) == (i < 3)
    expect event.applies_to(disguised(edit rng, "")) == (i == 0)
  }
}

test "a log's headings and names are matched by what can be seen of them" (seed: u64) {
  var rng = random.new(seed)
  log = draw_log(edit rng).first_items(8)
  var grid = Grid.of(log_to_csv(log, false))
  grid.rows.push(["", "", "", ""])
  for i in 0..grid.rows.size {
    for edit name in grid.rows[i][..if i == 0 { 4 } else { 1 }] {
      name = "\"{disguised(edit rng, name)}\""
    }
  }

  found = from_csv(grid.to_text())
  expect found.map(event => (event.applies_to("T0"), event.kind, event.start, event.end))
    == log.map(event => (event.applies_to("T0"), event.kind, event.start, event.end))
}

test "names that look the same are listed once, and printed as first written" {
  log = ["T\u{ad}0\u{a0}6", "t0 6\u{200b}", "\u{feff}T07"].map(turbine => {
    Event { turbine, kind: :iced, start: at("00:00:00"), end: none, line: 2 }
  })

  expect count_events(log, "T07")
    == EventCounts { own: 1, others: 2, other_turbines: ["T\u{ad}0\u{a0}6"] }
}

test "rows are counted, and each other turbine is named once, as first written" {
  log = ["T7", "", " Mølle 8 ", "t07", "t7", "MØLLE 8", "T06", "t07"].map(turbine => {
    Event { turbine, kind: :iced, start: at("00:00:00"), end: none, line: 2 }
  })

  expect count_events(log, "T07")
    == EventCounts { own: 3, others: 5, other_turbines: ["T7", "Mølle 8", "T06"] }
}

test "a log is read back, in either form" (seed: u64, is_danish: Bool) {
  var rng = random.new(seed)
  log = draw_log(edit rng)
  expect from_csv(log_to_csv(log, is_danish)) == log
}

test "a log's other columns never change its separator" (seed: u64) {
  var rng = random.new(seed)
  log = draw_log(edit rng).first_items(each(0, 1, 4, 30))
  found = from_csv(cluttered(edit rng, log_to_csv(log, false), each(",", ";", "\t", "|")))
  expect found.map(event => Event { ..event, line: 0 })
    == log.map(event => Event { ..event, line: 0 })
}

test "a damaged log is read or refused, without a panic" (position: u16, byte: u8) {
  var bytes = concat([header, "T07,logged,2026-01-31T23:50:00+01:00,2026-01-31T23:50:00+01:00\n"])
  bytes[Int(position) % bytes.size] = byte
  _ = from_csv(bytes.utf8_lossy()) catch _ { return }
}

test "a blank row with quotes or unseen characters is refused if it's short or comes first" {
  cell = each(`""`, "\u{a0}", "\u{ad}")
  expect refusal(:events, header + "{cell},,,") == "accepted"
  expect refusal(:events, header + "{cell},")
    == "a row has a different number of cells than the header, on line 2"
  expect refusal(:events, "{cell},,,\n" + header) == "there's no column called turbine"
}
