# Turbine performance guarantee test

This library, with its small command, judges whether a wind turbine meets its promised power curve.
It excludes ten-minute readings that were affected by an upwind turbine, icing or an ordered
slowdown, groups the rest by wind speed, and estimates annual energy. It answers **met**, **missed**
or **inconclusive**, with the hours of data that are still needed. The method follows IEC 61400-12-1
in outline, but this isn't a certified test. [NOTES.md](NOTES.md) has the finer rules, to check against
a contract.

## A first run
Build the command, and try it on a week of a simulated turbine that gives 94% of its promise:

    stet build -o tmp/turbine-test
    python3 example/simulate.py 7 0.94 > tmp/week.csv
    tmp/turbine-test example/contract.json tmp/week.csv

The answer begins as below, and goes on to the energy, the exclusions and each group. With 60 days in
place of 7, it's `missed`.

    T07: inconclusive
    Usable data still needed: 104.84 hours (629 readings)
    Wind speeds that lack readings: 13.5, 15.5, 16 m/s

`--output json` prints the same for programs, and `--output audit` prints a CSV of what became of each
reading. The exit code is 0 for any verdict, 2 for bad input, and 3 if the output was lost (141 for a
closed pipe). For a build to ship, run `stet release -o out/turbine-test`.

## Your own files

### The contract
Start from [example/contract.json](example/contract.json). Positions and diameters are in meters on a
flat map such as UTM, speeds in m/s and power in kW. `annual_wind` is the site's Weibull distribution.
The curve has to promise some power at the required speeds, and the wakes have to leave some direction
free, if only a tenth of a degree.

| In `rules` | Default | Meaning |
|-|-|-|
| `guaranteed_percent` | | The share of the promised annual energy that passes, from 1.01 to 100. 97% is written 97 |
| `required_from`, `required_to` | | The wind speeds whose groups have to have enough readings |
| `group_width` | 0.5 | In m/s |
| `min_readings_per_group` | 3 | How many readings are enough |
| `min_total_hours` | 180 | The usable hours that a verdict takes, over all groups |
| `wake_reach_diameters` | 20 | A neighbor that's more of its rotor diameters away is ignored |
| `icing_max_temperature`, `icing_min_humidity` | 2, 80 | Air this cold (°C) and humid (%) counts as icing |
| `reference_air_density` | none | In kg/m³. If it's given, wind speeds are corrected to it |
| `power_error_codes` | `[-999, -99, 9999]` | What the logger writes for a failed meter. Your list replaces this one, and may be empty |
| `recovery_minutes` | 0 | Up to 1440. It's added to each slowdown, stop and icing in the event log |

### The readings
They're a CSV in UTF-8 with these columns, in any order, with or without capitals. Other columns are
ignored. Semicolons with decimal commas work too, and so do exports that are joined end to end.

| Column | Holds |
|-|-|
| `time` | The period's start, with its offset, as in `2026-01-31T23:50:00+01:00` |
| `status` | `running`, `slowdown` (ordered), `iced` or `stopped` |
| `wind_speed`, `power`, `temperature` | Means in m/s, kW and °C |
| `wind_direction` | Where the wind comes from, in degrees clockwise from the map's north |
| `humidity` | In %. It's optional, and 1 or less counts as not recorded. Without it, cold air counts as icing, and the density is that of dry air |
| `pressure` | In hPa at hub height. It's required only with `reference_air_density` |

### Several rows for one period
If a period's rows are identical, all but the first are repeats. If they differ, all are `conflicting`.

But readings that you fetch after an outage can be joined on without deleting the export's empty rows.
A *gap* is a row whose measurements are each blank, not a number, impossible or not in the file. Any
value, even an error code or a humidity of 0, makes it an *ordinary row*. Where a period has both, each
gap is excluded as it would be alone, and the ordinary rows are judged as if the gaps weren't there.
The one exception is that a gap that says `slowdown` or `iced` *overrules* them, so a reading that would
have been used is `conflicting`.

### The event log
With `--events FILE`, slowdowns, stops and icing are also taken from the farm's log, which is read like
the readings. Its rows may overlap. A second `--events` is refused, so join several logs into one file.

    turbine,event,start,end
    ,logged,2026-01-01T00:00:00+01:00,2026-02-01T00:00:00+01:00
    T07,slowdown,2026-01-02T22:05:00+01:00,2026-01-03T06:00:00+01:00

| Column | Holds |
|-|-|
| `turbine` | Its name, with or without capitals, or blank for the whole farm |
| `event` | `slowdown`, `stopped`, `iced`, or `logged` for a span for which the log is complete |
| `start`, `end` | Times as in the readings, but at any moment. A blank `end` means still going on |

A row applies if it's for this turbine or the whole farm. A period is excluded if such a slowdown, stop
or icing touches it, even for a microsecond, or if the recovery from one does. If any `logged` row
applies, so is a period that those rows don't wholly cover, as `not_logged`. The readings then needn't
have a `status` column, and without one they all count as `running`.

The audit gains a column `event_line`, with the lowest line of the log that gives the reason. The
summary and the JSON count the log's rows, and name the other turbines, where a misspelled name shows up:

    Events: 3 for this turbine, 4 for others (T06, T7)

## What can still cost a verdict
The data is taken as true, so check it for these:

- **A stuck wind speed** isn't noticed. Full power at a wind that's stuck low can pass a poor turbine.
- **An event left open in an earlier export** never ends, even if a later row gives its end. Every
  reading after its start is excluded, and more hours won't help. Delete the open row when you join logs.
- **Wrong units** are mostly not noticed. Positions in degrees give the wrong wakes, so a good turbine can
  fail, as it does with power in MW. Pressure in kPa, and negative directions, count as missing. On a
  humidity scale from 0 to 1, a reading of 1.01 counts as dry air, and lets icing through.
- **A misnamed optional column** is ignored. That's `humidity`, and with a `logged` span `status` too.
  A humidity that's written like `85%` counts as not recorded.
- **Another turbine's readings** count as this one's, since a `turbine` column there isn't read.
- **A slowdown that isn't recorded,** or is logged under a misspelled name, counts against the turbine. So
  does a stop that only a gap tells of, if the fetched reading says `running`.
- **An error code that isn't listed,** or a number that's cut short at a file's end, can pass for power.
  A row of error codes isn't a gap, so it conflicts with the reading that's fetched for its period.

## As a library
In your own Stet project, run `stet add DIR farm/turbine`, where DIR is this folder. The library
touches no files, and [turbine.stet](turbine.stet) lists all that it offers. Give `readings_from_csv`
the contract, or it can't refuse a file that lacks a `pressure` column that the contract needs.

```stet
import farm/turbine { Contract, assess, hours_for, readings_from_csv }

pub fn describe(contract_json: Str, readings_csv: Str) -> Text {
  contract = Contract.from_json(contract_json)
  assessment = assess(contract, readings_from_csv(readings_csv, contract))
  "{assessment.verdict.name}, {hours_for(assessment.readings_needed)} hours needed"
}
```

For a log, call `events_from_csv(text)` or make a list of `Event`s, and pass it to both
`readings_from_csv` and `assess`, as [example/library](example/library/src/main.stet) does.

## What's proved
These hold for every contract, list of readings and log for which `assess` returns. The claims are in
[src/guarantee.stet](src/guarantee.stet), and on the functions that they name.

- Every reading is either counted once, in the group for its wind speed, or excluded with the first
  reason that's true of it. No period is used twice, and no gap is used at all.
- A reading is used exactly when all of these hold:
  - It says `running`, and has the values that are needed.
  - It's outside icing weather, and the wake of every neighbor within the contract's reach.
  - Its wind is within the curve.
  - Its power is from -5% to 150% of the curve's highest point, and isn't a listed error code.
  - Neither another row for its period nor the log excludes it, as those are described above.
- Moving the gaps doesn't change whether an ordinary row is used, or why it's excluded. Nor does adding or
  deleting gaps that don't overrule it, reordering the log's rows, giving one twice or adding another
  turbine's.
- The log's line that's given for an exclusion is the lowest whose event gives its reason.
- A used reading's own power is compared with the promise at its wind speed, after any correction for its
  own air. The promise is read off the line between the curve's points, and rounded down to a watt.
- The measured and promised energies are each group's mean times its hours in a year, added up over the
  groups that have enough readings. The other groups are taken at their promise, and aren't compared.
- There's a pass or a failure exactly when every required group has enough readings and the total hours
  are reached. It's a pass exactly when the measured energy is at least the guaranteed share of the
  promised. Rounding never puts the share on the other side of the guarantee.
- A turbine that gives the guaranteed share in every used reading is never failed, and one that's two
  watts or more short in every one is never passed. One that's short by less can pass, since the means
  are rounded to a watt in the maker's favor.
- The readings that are asked for give a verdict if they're used and each group gets what it lacks, and
  no fewer would do. That takes the same log, and no new row that conflicts with or overrules an old
  ordinary row. Their hours are rounded up to the next hundredth.

The proofs have three limits:

- **They start once the files are read, and end before anything is printed.** A column whose heading
  isn't recognized is unknown to them.
- **They take the readings and the log as true,** so they rule out nothing under "What can still cost a
  verdict".
- **They take these steps on trust:** telling by its name whether a row of the log applies, placing a
  wake's edges, and working out the air's density, the corrected wind speed and a group's hours in a year.

## What's only tested
The steps that are taken on trust are only tested. So are the command line, reading the files, counting
the log's rows, all that's printed, and that nothing panics. Overflows and indexes that the compiler
couldn't rule out are checked at run time, and would stop the program. A contract's or an event's own
conditions, such as that some wind direction is free, are checked as it's read or made.

`stet test --thorough --scripts` runs all the tests. They compare `assess` with an exact model on generated
farms, though the model has the same formulas, so it can't show that they're the standard's. They read
files that are joined, disguised or damaged, and call the library from another project. They also run
the built command on ten years of simulated readings, with gaps and with logs of 100,000 events, which
takes about a second a run. No real turbine's data has been tried.
