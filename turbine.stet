// Judges whether a wind turbine meets its promised power curve. This is all that another project
// sees. The work is done in src/, and what's proved of `assess` is in src/guarantee.stet.
pub module

import csv
import ./src/air
import ./src/contract as terms
import ./src/curve
import ./src/energy
import ./src/events
import ./src/exports
import ./src/groups
import ./src/guarantee
import ./src/readings as rows
import ./src/screening
import ./src/sheet
import ./src/summary
import ./src/units
import ./src/verdict
import ./src/wakes

// What goes in. `Contract.from_json` reads a contract.
pub type Contract = terms.Contract
pub type Rules = terms.Rules
pub type AnnualWind = terms.AnnualWind
pub type Turbine = wakes.Turbine
pub type Curve = curve.Curve
pub type Point = curve.Point
pub type Reading = rows.Reading
pub type Status = rows.Status
pub type Event = events.Event
pub type EventKind = events.EventKind

// What comes out.
pub type Assessment = guarantee.Assessment
pub type Verdict = verdict.Verdict
pub type AnnualEnergy = energy.AnnualEnergy
pub type Group = groups.Group
pub type Sector = wakes.Sector
pub type Fate = screening.Fate
pub type Sample = screening.Sample
pub type Reason = screening.Reason
pub type EventCounts = events.EventCounts

// Why a file of readings or events is refused.
pub type MissingColumn = sheet.MissingColumn
pub type BadRow = rows.BadRow
pub type Problem = rows.Problem
pub type BadEvent = events.BadEvent
pub type EventProblem = events.EventProblem

// The units of their fields.
pub type Celsius = units.Celsius
pub type Degrees = units.Degrees
pub type Hectopascals = units.Hectopascals
pub type Hours = units.Hours
pub type KilowattHours = units.KilowattHours
pub type Kilowatts = units.Kilowatts
pub type Meters = units.Meters
pub type MetersPerSecond = units.MetersPerSecond
pub type Percent = units.Percent

// The ranges of their fields.
pub type Density = air.Density
pub type PromisedPower = curve.PromisedPower
pub type AnnualHours = groups.AnnualHours
pub type PeriodStart = rows.PeriodStart
pub type Guarantee = terms.Guarantee
pub type MinHours = terms.MinHours
pub type MinReadings = terms.MinReadings
pub type RecoveryMinutes = terms.RecoveryMinutes
pub type Scale = terms.Scale
pub type Shape = terms.Shape
pub type Width = terms.Width
pub type Direction = units.Direction
pub type Power = units.Power
pub type Pressure = units.Pressure
pub type Share = units.Share
pub type Speed = units.Speed
pub type Temperature = units.Temperature
pub type Coordinate = wakes.Coordinate
pub type Diameter = wakes.Diameter
pub type Reach = wakes.Reach

// Returns one event for each row of the farm's log, whichever turbine it's for.
pub fn events_from_csv(text: Str) -> List<Event> fails MissingColumn | BadEvent | csv.ParseError {
  events.from_csv(text)
}

// Returns one reading for each row, in the file's order. Pass the contract that they're for, so
// that a file is refused if it lacks a column that the rules need, as the command refuses it. To
// let it lack `status`, also pass the log that they'll be assessed with.
pub fn readings_from_csv(
  text: Str,
  contract: Contract? = none,
  log: List<Event>? = none,
) -> List<Reading> fails MissingColumn | BadRow | csv.ParseError | csv.RecordError {
  rows.from_csv(text, contract, log)
}

// The readings may be in any order, and so may the log's events.
pub fn assess(contract: Contract, readings: [Reading], log: List<Event>? = none) -> Assessment {
  guarantee.assess(contract, readings, log)
}

// How many more readings this group has to have.
pub fn shortfall(rules: Rules, group: Group) -> Size { verdict.shortfall(rules, group) }

// How long that many readings take, rounded up.
pub fn hours_for(readings: Int) -> Hours { verdict.hours_for(readings) }

// The command's three outputs. Pass the contract and the readings that were assessed.
pub fn summary_text(contract: Contract, assessment: Assessment) -> Text {
  summary.to_text(contract, assessment)
}

pub fn summary_json(contract: Contract, assessment: Assessment) -> Text {
  exports.to_json(contract, assessment)
}

pub fn audit_csv(contract: Contract, readings: [Reading], assessment: Assessment) -> Text {
  require readings.size == assessment.fates.size

  exports.to_audit_csv(contract, readings, assessment)
}
