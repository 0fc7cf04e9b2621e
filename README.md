# Turbine performance guarantee test

A library, with a small command, that judges whether a wind turbine meets its promised power curve.
It excludes ten-minute readings that were affected by an upwind turbine, icing or an ordered
slowdown, groups the rest by wind speed, and estimates annual energy. It answers **met**, **missed**
or **inconclusive**, with the hours of data that are still needed. The method follows IEC 61400-12-1
in outline, but this isn't a certified test. NOTES.md has the decisions to check against a contract.

## Running it
Build it, and try it on a simulated turbine that gives 94% of its promise:

    stet release -o out/turbine-test
    python3 example/simulate.py 7 0.94 > out/week.csv
    out/turbine-test example/contract.json out/week.csv

The answer begins as below, and goes on to the energy, the exclusions and each group. With 60 days in
place of 7, it's `missed`.

    T07: inconclusive
    Usable data still needed: 104.84 hours (629 readings)
    Wind speeds that lack readings: 13.5, 15.5, 16 m/s

`--output json` prints the same for programs, and `--output audit` prints a CSV of what became of each
reading. The exit code is 0 for any verdict, 2 for bad input, and 3 if the output was lost (141 if
it went to a pipe that was closed). `--events FILE` adds [the farm's event log](#the-event-log).

### The contract
See [example/contract.json](example/contract.json). Positions and diameters are in meters on a flat
map such as UTM, speeds in m/s and power in kW. `annual_wind` is the site's Weibull distribution.
The curve has to promise some power between `required_from` and `required_to`, and the neighbors'
wakes have to leave some wind direction free, if only a tenth of a degree.

| In `rules` | Default | Meaning |
|-|-|-|
| `guaranteed_percent` | | The share of the promised annual energy that passes, from 1.01 to 100. 97% is written 97 |
| `required_from`, `required_to` | | The wind speeds whose groups have to have enough readings |
| `group_width` | 0.5 | In m/s |
| `min_readings_per_group` | 3 | How many readings are enough |
| `min_total_hours` | 180 | The usable hours that a verdict takes, over all groups |
| `wake_reach_diameters` | 20 | A neighbor that's more of its rotor diameters away is ignored |
| `icing_max_temperature`, `icing_min_humidity` | 2, 80 | Air this cold (°C) and humid (%) counts as icing |
| `reference_air_density` | none | In kg/m³. If it's given, wind speeds are corrected to it |
| `power_error_codes` | `[-999, -99, 9999]` | What the logger writes for a failed meter, in kW with up to three decimals |
| `recovery_minutes` | 0 | Up to 1440. It's added to the end of each slowdown, stop and icing in the event log |

A contract's list of error codes replaces the default, and may be empty. A code that isn't listed can
still pass for power, if it's from -5% to 150% of the curve's highest point.

### The readings
A CSV in UTF-8 with these columns, in any order, with or without capitals. Other columns are ignored,
and may share a name. Semicolons with decimal commas work too, and so do files with the same header,
joined end to end. In a heading or a turbine's name, a no-break space counts as an ordinary one, and
characters such as a zero-width space or a soft hyphen are ignored.

| Column | Holds |
|-|-|
| `time` | The period's start, with its offset, as in `2026-01-31T23:50:00+01:00` |
| `status` | `running`, `slowdown` (ordered), `iced` or `stopped`. It may be left out if a `logged` row of the event log applies |
| `wind_speed`, `power`, `temperature` | Means in m/s, kW and °C |
| `wind_direction` | Where the wind comes from, in degrees clockwise from the map's north |
| `humidity` | In %. It's optional, and 1 or less counts as not recorded. Without it, cold air counts as icing, and the density is that of dry air |
| `pressure` | In hPa at hub height. With `reference_air_density`, a file without this column is refused |

### Filling in an outage
Readings that you fetch from the turbine later can simply be joined on, before or after the rest.
There's no need to delete the export's empty rows.

A *gap* is a row whose wind speed, direction, power, temperature, humidity and pressure are each blank,
not a number, impossible or not in the file. Any value there, even an error code or a humidity of 0,
makes it an ordinary row. Where a period has both, the ordinary rows are judged as if the gaps weren't
there. Each gap still counts among the readings, and is excluded as it would be alone, usually as
`missing_value`.

There's one exception. If a gap's status is `slowdown` or `iced`, its period is never used, and a
reading that would have been is `conflicting`. A gap that says `stopped` has no such effect.

### The event log
With `--events FILE`, slowdowns, stops and icing are taken from the farm's log as well as from
`status`. It's a CSV that's read like the readings. Its rows may overlap, and be in any order.
A second `--events` is refused, so join several logs into one file.

    turbine,event,start,end
    ,logged,2026-01-01T00:00:00+01:00,2026-02-01T00:00:00+01:00
    T07,slowdown,2026-01-02T22:05:00+01:00,2026-01-03T06:00:00+01:00

| Column | Holds |
|-|-|
| `turbine` | Its name, with or without capitals, or blank for the whole farm |
| `event` | `slowdown`, `stopped`, `iced`, or `logged` for a span for which the log is complete |
| `start`, `end` | Times as in the readings, but at any moment. A blank `end` means still going on, which a `logged` can't be |

A period that shares any time with a slowdown, stop or icing is excluded. If any `logged` row applies,
so is a period that those rows don't wholly cover, as `not_logged`.

The audit then has a column `event_line`, with the lowest line of the log that gives the reason. The
summary and the JSON count the log's rows, and name the other turbines. Check those names, since a
misspelled row counts as another turbine's:

    Events: 3 for this turbine, 4 for others (T06, T7)

### As a library
In your own Stet project, run `stet add DIR farm/turbine`, where DIR is this folder. The library
touches no files, and [turbine.stet](turbine.stet) lists all that it offers. Give `readings_from_csv`
the contract, or it can't refuse a file that lacks a `pressure` column that the contract needs.

```stet
import farm/turbine { Contract, assess, hours_for, readings_from_csv }

pub fn describe(contract_json: Str, readings_csv: Str) -> Text {
  contract = Contract.from_json(contract_json)
  assessment = assess(contract, readings_from_csv(readings_csv, contract))
  "{assessment.verdict.name}, {hours_for(assessment.readings_needed)} hours needed"
}
```

For a log, call `events_from_csv(text)` or make a list of `Event`s, each with the `line` that the audit
should give for it. Pass that log to both `readings_from_csv(text, contract, log)` and
`assess(contract, readings, log)`. A `match` that names every `Reason` needs an arm for `:not_logged`.

## What can still cost a verdict
The data is taken as true, so check it for these:

- **A stuck wind speed** isn't noticed. Full power at a wind that's stuck low can pass a poor turbine.
- **An event left open in an earlier export** never ends, even if a later row gives its end. Every
  reading after its start is excluded, and more hours won't help. Delete the open row when you join logs.
- **Wrong units** are mostly not noticed.
  - Positions in degrees put the neighbors centimeters away, so the wakes are wrong and a good turbine
    can fail. Power in MW fails it too.
  - Pressure in kPa, and the negative half of directions from -180 to 180, count as missing.
  - On a humidity scale from 0 to 1, a reading of 1.01 counts as dry air, and lets icing through.
- **A misnamed optional column** is ignored. That's `humidity`, and with a `logged` span `status` too, when
  every row counts as `running`. A humidity that's written like `85%` counts as not recorded.
- **Another turbine's readings** count as this one's, since a `turbine` column there isn't read.
- **A slowdown that isn't recorded,** or is logged under a misspelled name, counts against the turbine. So
  does a stop that only a gap tells of, if the fetched reading says `running`.
- **An error code that isn't listed,** or a number that's cut short at a file's end, can pass for power.
  A row of error codes isn't a gap, so it conflicts with the reading that's fetched for its period.

## What's proved
These hold for every contract, list of readings and log for which `assess` returns. The claims are in
[src/guarantee.stet](src/guarantee.stet), and on the functions that they name. They all have three limits:

- **They start once the files are read, and end before anything is printed.** A `status` or `humidity`
  column whose heading isn't recognized is unknown to them.
- **They take the readings and the log as true.** A slowdown that's in neither, a wrong unit or an error
  code that isn't listed can still give the wrong verdict.
- **They take these steps on trust,** which are only tested: telling by its name whether a row of the log
  applies, placing a wake sector's edges, working out the air's density and the corrected wind speed,
  and working out a group's hours in a year.

### Which readings are used
- Every reading is either counted once, in the group for its wind speed, or excluded with the first
  reason that's true of it. No period is used twice.
- A period is never used if any of its rows, even a gap, says `slowdown` or `iced`.
- A listed error code never counts as power, for or against the turbine.
- Cold air is used only if its recorded humidity is above 1% and below the contract's icing limit.
- Every neighbor within the contract's reach has a wake sector, and there are no other sectors.
  Together they leave some direction free. That's checked as each contract is read or made.
- A reading is used exactly when all of these hold:
  - It says `running`, and has the values that are needed.
  - It's outside icing weather and every wake sector.
  - Its wind is within the curve.
  - Its power is from -5% to 150% of the curve's highest point, and isn't a listed code.
  - It doesn't repeat an earlier row, or differ from an ordinary row for the same period.
  - The log doesn't exclude its period, and no gap there says `slowdown` or `iced`.

### Repeats and gaps
- In a period with only gaps, or only ordinary rows, all the rows are `conflicting` if any two differ.
  Otherwise, all but the first are repeats.
- A gap is never used. If its period has an ordinary row, the gap has the reason that it would have alone.
- Moving the gaps doesn't change whether an ordinary row is used, or why it's excluded. Nor does adding
  or deleting gaps that don't say `slowdown` or `iced`.
- A gap that does say so makes an ordinary row `conflicting` only if that row would have been used.

### The log
- A period is never used if a slowdown, stop or icing that applies touches it, even for a microsecond,
  or if the recovery from one does.
- A period is outside the log exactly when some `logged` row applies, and those that apply don't wholly
  cover it.
- Reordering the log's rows, giving one twice or adding another turbine's doesn't change whether a
  reading is used, or why it's excluded.
- An exclusion's line is the lowest whose event gives its reason. If no event does, it has none.

### The verdict
- A used reading's own power is compared with the promise at its wind speed. That's read off the line
  between the curve's two points around it, and rounded down to a watt. If the contract has a reference
  density, the speed is first corrected from that reading's temperature, pressure and recorded humidity.
- The measured and promised energies are each group's rounded mean times its hours in a year, added up
  over the groups that have enough readings. The other groups are taken at their promise, and aren't
  compared.
- There's a pass or a failure exactly when every required group has enough readings and the total hours
  are reached. It's a pass exactly when the measured energy is at least the guaranteed share of the
  promised. Rounding never puts the share on the other side of the guarantee.
- A turbine that gives the guaranteed share of its promise in every used reading is never failed. One
  that's two watts or more short of that share in every used reading is never passed. One that's short
  by less can pass, since the means are rounded in the maker's favor.
- The data that's asked for is enough. That many more used readings give a verdict, if each group gets
  what it lacks. They may fill in old gaps. But no new row may contradict an old ordinary row, or be a
  gap that says `slowdown` or `iced` in its period, and the log has to stay the same.
- With the same log, no fewer readings would do, in all or in any group. The hours that they take are
  rounded up to the next hundredth.

## What's only tested
Besides the steps that are taken on trust above: reading the files, when `status` may be left out,
passing them to `assess`, counting the log's rows, all that's printed, and that nothing panics.
Overflows and indexes that the compiler couldn't rule out are checked at run time, and would stop the
program. A contract's or an event's own conditions, such as that the curve promises some power, are
checked as it's read or made.

- `assess` is compared with an exact model, on generated contracts with many neighbors, curves that
  fall and every rule varied, with gaps, and with and without a log. The model has the same formulas,
  so it can't show that they're the standard's.
- Generated farms are written out as files and run through the command. Its three outputs are checked
  against the assessment.
- Files are read with stray quotes, blank rows, repeated headers, extra columns, capitals in the header
  and numbers in many forms. No row or number may be lost without the file being refused.
- Headings and names are tried with every kind of white space and each ignored character. Both files are
  tried with commas, semicolons, tabs and bars, and with all four in the columns that aren't read.
- Command lines with up to three logs are refused exactly if they name more than one.
- Every guarantee from -1 to 101 is tried. Crowded farms are accepted exactly if the model finds a free
  direction.
- Without a log, a file is refused for lacking a column exactly if no reading could be used without it.
- On curves that are zero in places, a contract is accepted exactly if it fails a turbine that gives
  nothing at every required speed.
- The library is added to another project, where it has to give the command's three outputs.
- The built command runs on up to ten years of readings from simulated turbines whose true performance
  is known. They work out moist air's density by another formula. No real turbine's data has been
  tried.
- Those ten years are run with logs of 100,000 events, short and long, and every row of the audit is
  checked. Such a run takes about a second.
- They're also run with two gaps in every period, and with one that says `slowdown`, and every row of
  the audit is checked.
