# Reviews
Bugs 1, 2, 3, 5, 6 and 7 below have since been fixed, as have the guarantee of 0.97 and the names that only
look the same. The owner has left the rest as it is. NOTES.md admits bugs 4 and 8, and README.md lists what
can still cost a verdict.

## 2027-01-07, at d2090ae

### What was tried
- 2,500 generated contracts, readings and logs went through the built command, with gaps, repeats,
  recovery, mixed offsets, three separators, quotes, notes and joined exports. The audit, verdict,
  energies and readings needed were compared with a separate model in Python. They all agreed, except
  that 15 files were refused (bug 3).
- By hand: line endings, ditto marks, odd times, headings that are nearly right, the same file twice, a
  file cut short, one file in another's place, pipes, and the library from another project.
- Ten years of readings took 2 s at most, even with 2,201 curve points and 300 neighbors, or with
  100,000 events that never end. Nothing panicked.

### Bugs, worst first
The small cases use this `c.json`:

    {"turbine": {"name": "T07", "east": 0, "north": 0, "rotor_diameter": 112}, "neighbors": [],
     "power_curve": [{"wind_speed": 12, "power": 3000}, {"wind_speed": 13, "power": 3000}],
     "annual_wind": {"weibull_scale": 9, "weibull_shape": 2},
     "rules": {"guaranteed_percent": 97, "required_from": 12.5, "required_to": 12.5, "min_total_hours": 0}}

And this `r.csv`, whose first period was an ordered slowdown. Without that period it's `met` at 99.00%.

    time,status,wind_speed,wind_direction,power,temperature
    2026-01-31T23:50:00Z,running,12.5,270,1500,10
    2026-02-01T00:00:00Z,running,12.5,270,2970,10
    2026-02-01T00:10:00Z,running,12.5,270,2970,10
    2026-02-01T00:20:00Z,running,12.5,270,2970,10

**1. Given two logs, the command drops the first without a word, and its slowdowns fail the turbine.**
- Input: `c.json r.csv --events jan.csv --events feb.csv`. Each log has the header
  `turbine,event,start,end` and one row:

      jan.csv   T07,slowdown,2026-01-31T23:50:00Z,2026-02-01T00:00:00Z
      feb.csv   T07,iced,2026-02-10T00:00:00Z,2026-02-11T00:00:00Z

- Right: `met`, as with the two logs joined, or else a refusal, as a second file of readings gets. An
  ordered slowdown never counts as poor performance (SPEC.md, and rules 2 and 10).
- Seen: `missed` at 86.75%, with exit code 0. The only hint is `Events: 1 for this turbine`. In the
  other order it's `met`. The first log needn't even exist.

**2. A no-break space after an optional heading hides that column, and turns the verdict.** It can't be
seen in a spreadsheet. An ordinary space there does no harm.
- Input: `r.csv` with `slowdown` as its first row's status, and U+00A0 after the heading `status`. The
  log's only row is `,logged,2026-01-01T00:00:00Z,2026-03-01T00:00:00Z`.
- Right: `met`, as with an ordinary space, or else a refusal. The row says that it was a slowdown (rule 2).
- Seen: all four readings are used, and it's `missed` at 86.75%, with no warning.
- It takes no log for `humidity`. With example/contract.json, `simulate.py 365 0.971` is `met` at
  97.11%. With U+00A0 after that heading, it's `missed` at 96.93%.

**3. A short file with semicolons is refused if a note has several lines with commas.**
- Input: `r.csv`, with this log:

      turbine;event;start;end;note
      T07;slowdown;2026-01-31T23:50:00Z;2026-02-01T00:00:00Z;"Service, gear
      Oil, filter
      Done, JH"

- Right: `met`. Semicolons work, other columns are ignored, and "a note may have several lines" (NOTES.md).
- Seen: exit code 2, and `events: there's no column called turbine`. Ten rows of readings with that note
  on the first are refused too. Files of 19 rows or more were read.

**4. A properly quoted note of several lines is refused if it mentions a time.**
- Input: `r.csv`, with this log:

      turbine,event,start,end,note
      T07,slowdown,2026-01-31T23:50:00Z,2026-02-01T00:00:00Z,"Ordered by phone, 2026-01-31T16:00:00Z
      Confirmed by mail"

- Right: `met`. NOTES.md allows notes of several lines, and no quote here is stray. If this refusal is
  the price of catching ditto marks, NOTES.md has to say so.
- Seen: exit code 2, and `events: line 2: a quote runs on into the next row`. The readings do the same.

**5. In an `Event` that a program makes, a byte order mark is taken for part of the name.**
- Input: `assess` with a usable reading for T07, and a slowdown over its period whose `turbine` is
  `"\u{feff}T07"`, as a caller's own reader could leave it.
- Right: excluded as `slowdown`. "A byte order mark before a name isn't part of it" (NOTES.md).
- Seen: the reading is used, and the event counts as another turbine's. So does one whose name is only
  the mark.

### For the owner to decide
Each of these follows README.md or NOTES.md, but can cost a right verdict.
- **Should a `logged` span excuse a misnamed `status`?** With such a span, a column headed `state` is
  ignored. `simulate.py 60 1.0`, with a log that lists none of its slowdowns, goes from `met` at 100% to
  `missed` at 91.23%. Nothing says that every reading was taken as `running`.
- **Should the summary count the readings that had no humidity?** Cells like `85%`, or the heading
  `rel_humidity`, silently give dry air. That turns bug 2's year into `missed` at 96.93% too.
- **Should a gap that says `stopped` cost its period?** (Also in NOTES.md.) One such gap, filled by a
  `running` row of 0 kW, turns 99.00% into `missed` at 74.25%.
- **Should a `turbine` column in the readings be checked?** It's ignored. In an export for two turbines,
  T06's rows now fill T07's gaps: three of them gave `T07: missed`, from no reading of T07's.
- **Should a row with only an error code be a gap?** An outage that's logged as -999 in every cell still
  makes the fetched readings `conflicting`, as the ticket asked.
- **Should a figure that's plainly in the wrong unit be refused?** `guaranteed_percent: 0.97` passes a
  turbine that gives half its promise. Power in MW gives `missed` at 0.09%. Pressure in kPa, or blank
  throughout, makes a full year ask for 180 more hours.
- **Should a last line with no line ending get a warning?** Where `power` is the last column, a file
  that's cut from `2970` to `29` has that reading used.
- **Is it enough to leave these to the reader?** An unlisted error code of -1 in 4% of the rows turns
  100% into `missed` at 95.96%. A slowdown that's logged for `T7` counts against T07, though the summary
  does name `T7`.

## 2027-01-07, a second review, at 814690b
The code is the same as above, so those five bugs still stand. These cases use the same `c.json` and
`r.csv`, and the numbers go on from there. None of the new bugs gives a wrong pass or failure.

### What was tried
- 778 generated contracts at the ends of their ranges: groups from 0.01 to 100 m/s wide, curves from a
  watt to 100 MW, and neighbors a centimeter away. The wake sectors and each group's hours in a year were
  worked out apart in Python, and the three outputs were checked against each other. They all agreed.
- Two ditto marks in every pair of a small log's cells, in 12 orders of columns, with three separators.
  All 3,780 files were refused, so no row was lost.
- By hand: farms laid out in a grid, sensors that stick or overshoot, an event that spans two exports,
  quoted blank rows, headings with commas, odd numbers in the contract, and mistaken arguments.
- From another project: README's example, reversed and doubled readings, and the earliest and latest times.
- A file of 123 MB with 308 columns, 500,000 rows for one period, 200,000 other turbines, and a note of
  two million lines. Each took under a second, and nothing panicked.

### Bugs, worst first
**6. A turbine with a wake in every direction is asked for hours that can never come.** That's an
ordinary turbine in the middle of a farm.
- Input: example/contract.json, with eight neighbors of 112 m in place of its two. They stand in a square
  around T07, at each combination of -560, 0 and 560 m east and north of it. The readings are
  `simulate.py 365 1.0`. A grid of 5 by 5 turbines, 784 m apart, does the same.
- Right: a refusal, or an answer that says that no direction is free, so no more data can help. Rule 5
  promises exactly how much data is needed, and a file with no `pressure` is refused for the same reason.
- Seen: exit code 0, `inconclusive` and `Usable data still needed: 180.00 hours (1080 readings)`, with
  none of the year's 52,560 readings used. Sound readings from each of the 3,600 directions were all
  excluded as `wake`. The summary lists the eight sectors, but doesn't say that they close the circle.

**7. A file with semicolons is refused if its other headings have many commas.** Unlike bug 3, it takes
no note of several lines, and a whole year of readings is refused too.
- Input: `r.csv` with semicolons and decimal commas, and six more columns. They're headed
  `Bearing 1, temperature, mean` to `Bearing 6, temperature, mean`, and each cell is `41,5`.
- Right: `missed` at 86.75%, as it is with no commas in those headings. Semicolons work, and "other
  columns are ignored" (README.md).
- Seen: exit code 2, and `readings: two columns have the same name, on line 1`, though none do. With
  those headings properly quoted, it's `an unquoted cell contains a quote`. With `Pitch 1, mean, deg` and
  so on, it's `there's no column called time`, though five such columns are read.

**8. A blank row refuses the file if its cells are in quotes, and it's short or comes first.**
- Input: `r.csv` with a last line of `""` or `"",""`. Or `r.csv` with `"","","","","",""` before its
  header, as from an export that quotes every cell.
- Right: `missed` at 86.75%, as with a last line of `,` or a first of `,,,,,`. "A row of blank cells is
  skipped, whatever its length" (NOTES.md).
- Seen: exit code 2. At the end it's `a row has a different number of cells than the header, on line 6`,
  and before the header it's `there's no column called time`. The log does the same.

### For the owner to decide
Each of these follows README.md or NOTES.md, but can cost a right verdict.
- **Should a wind speed that's stuck be excluded?** `simulate.py 60 0.96` is `missed` at 96.00%. With the
  wind stuck at 5.0 m/s on February 1 and 2, it's `met` at 97.46%, with no warning. Readings of full power
  are used at that speed, since power is only held against the curve's highest point.
- **Should a later row close an event that was still going on?** January's export may list a slowdown
  with a blank end, and February's the same one with its end. Joined, it never ends. One night's slowdown
  on January 5, listed both ways, turns `simulate.py 365 1.0` from `met` into `inconclusive`, with 51,930
  readings as `slowdown`. It asks for 126.34 more hours, but no later reading can be used.
- **Should a humidity just above 1 count as dry air?** On a scale from 0 to 1, a sensor in freezing fog
  can read 1.01. Give `r.csv` that column, and make its first row -3 °C. At 1.00 that row is
  `icing_weather`, and it's `met`. At 1.01 it's used, and it's `missed` at 86.75%.
- **Should a name that only looks the same be warned of?** A slowdown for `T07` with a zero-width space
  after it counts against T07. The summary's hint then reads `1 for others (T07)`. So it goes for a
  no-break space inside a name, and for a byte order mark before the contract's name, much as in bug 5.
- **Should directions from -180 to 180 be read, or refused?** The negative ones are `missing_value`. The
  simulated year then gets its verdict from 4,091 readings in place of 28,795, with no westerly wind.
- **Should files that are joined end to end work if the first has no last line ending?** They're refused
  for a row of the wrong length. So is a file that ends in Ctrl-Z, as Windows' `copy a+b` leaves it.
