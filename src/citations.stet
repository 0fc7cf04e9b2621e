// Points each exclusion to the line of the event log that gives it, for the maker to check.
import ./contract { Contract }
import ./events { Event }
import ./readings { PeriodStart, Reading }
import ./screening { Fate, Reason }
import ./timeline { is_lowest_line, lowest_lines }

// For each reading, returns the lowest line whose event gives its reason, if there's any.
pub fn event_lines(
  contract: Contract,
  log: [Event],
  readings: [Reading],
  fates: [Fate],
) -> List<Int?> {
  require readings.size == fates.size

  claim result.size == readings.size
  claim every i in 0..readings.size {
    is_event_line(contract, log, readings[i].start, fates[i], result[i])
  }

  slowdowns = lowest_lines(contract, log, :slowdown, excluded_as(:slowdown, readings, fates))
  stops = lowest_lines(contract, log, :stopped, excluded_as(:stopped, readings, fates))
  icings = lowest_lines(contract, log, :iced, excluded_as(:ice_reported, readings, fates))
  List.filled_by(readings.size, i => match fates[i] {
    :excluded(:slowdown) => slowdowns[readings[i].start]
    :excluded(:stopped) => stops[readings[i].start]
    :excluded(:ice_reported) => icings[readings[i].start]
    else => none
  })
}

pub spec fn is_event_line(
  contract: Contract,
  log: [Event],
  start: PeriodStart,
  fate: Fate,
  line: Int?,
) -> Bool {
  match fate {
    :excluded(:slowdown) => is_lowest_line(contract, log, :slowdown, start, line)
    :excluded(:stopped) => is_lowest_line(contract, log, :stopped, start, line)
    :excluded(:ice_reported) => is_lowest_line(contract, log, :iced, start, line)
    else => line is none
  }
}

fn excluded_as(reason: Reason, readings: [Reading], fates: [Fate]) -> List<PeriodStart> {
  require readings.size == fates.size

  claim every i in 0..readings.size {
    if fates[i] == :excluded(reason) { result.has(readings[i].start) }
  }

  var starts = List<PeriodStart>()
  for i, reading in readings {
    if fates[i] == :excluded(reason) { starts.push(reading.start) }
  }

  starts
}
