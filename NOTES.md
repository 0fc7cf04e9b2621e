# Notes

## Open questions
None.

## Rules that must always hold
1. Every reading is either used once or excluded with a reason. No ten minutes are counted twice.
2. An ordered slowdown never counts as poor performance.
3. A period with a turbine upwind, or with icing, is never used.
4. No pass or failure is issued while a required wind speed group has too few readings.
5. I'm told exactly how much data is still needed, and at which wind speeds.
6. A turbine that delivers the guaranteed share in every usable period is never failed, and one that's
   two watts or more short of it in every usable period is never passed.
7. A pass or a failure follows from the energy that's reported, and that energy from the groups.
8. A listed error code never counts as power, for or against the turbine.
9. Cold air is used only if its recorded humidity is above 1% and below the contract's icing limit.
10. A period that the log's slowdown, stop or icing touches, even for a second, is never used.
11. Neither the order of the log's rows nor giving one twice changes any reading's fate or reason.
12. Rules 1 to 9 hold with a log too.
13. A gap, which is a row with no measurement, is never used.
14. Where the gaps come in the file doesn't change which readings are used.
15. Only a period that has both a gap and another kind of row is judged differently for its gaps.
16. No log that I name is left unread while a verdict is given.
17. Unseen characters, in a heading or a name, never change which readings are used.
18. A contract that's accepted leaves some wind direction free of wakes.

## Other rules
- Identical rows for one period are used once. If a period's rows differ, all of them are excluded. Gaps
  are left out of both comparisons, unless the period has nothing else.
- A row is a gap if its wind speed, direction, power, temperature, humidity and pressure are each blank,
  not a number, impossible or not in the file, whatever its status. An error code or a humidity of 0 is a
  value. But power beyond ±100,000 kW is impossible, even if it's a listed code.
- Where a period has other rows, each gap has the reason that it would have as the only row, so it's
  never a repeat or a conflict. The other rows are judged as if the gaps weren't there, with one
  exception: one that would be used is `conflicting` if a gap says `slowdown` or `iced`.
- A period that's marked `stopped` is excluded, as a matter of availability, unless only a gap says so
  and another row fills it in. A turbine that's marked `running` and gives nothing does count.
- Slowdowns are known from `status` and from the event log. The operator has to mark every period that
  an order touched, even in part, unless the order is in the log.
- Power is taken to be in kW, and the file has to be UTF-8.
- A reading is excluded if its status, wind, power or temperature is blank, not a number or impossible.
  So is one with no pressure, when the contract has a reference density. But a file with no `pressure`
  column is then refused, even if it has no rows.
- A humidity of 1% or less counts as not recorded, in a file or from a program. Two rows for one period
  that differ only in such a humidity still contradict each other.
- The whole file is refused, with the line, for a time that's unreadable or off the ten-minute marks, an
  unknown status, a row of the wrong length, or a number with the other decimal mark or with any mark
  for thousands, as in 1 300.
- A row of blank cells is skipped, whatever its length. But one with quotes, or with unseen characters
  other than spaces and tabs, refuses the file if it's short or long, or comes before the header.
- Where headings or turbines' names are compared, U+00AD, U+200B to U+200F, U+2060 and U+FEFF are ignored,
  and each white space character counts as one ordinary space. Those are the *unseen characters*. A name
  with nothing else is blank, and so is a row. Names are still printed with them.
- Two headings that name the same column that's read refuse the file.
- The separator is whichever of comma, semicolon, tab and bar gives the header its required columns. If
  none does, or several do, it's guessed from the first 20 rows. With semicolons the decimal mark is a
  comma, and otherwise a point.
- A row that repeats the header cell for cell is skipped, with or without a byte order mark before it.
  Quotes don't matter there, but capitals, spaces and unseen characters do. Any other header refuses the
  file.
- A file is refused if stray quotes have made one cell of several rows. A note may have several lines.
  But such a note is refused too, though it's properly quoted, if it holds a time that stands alone
  between separators or line breaks, since it can't be told from rows that were run together.
- Power below -5% or above 150% of the curve's highest point is excluded as a meter's fault.
- So is power that's one of the contract's error codes, once it's rounded to a watt. Both are given as
  `implausible_power`. But power beyond ±100,000 kW is impossible, so it's `missing_value`, listed or
  not. A code beyond ±9 × 10¹⁵ kW needn't be listed, and is too large for a contract to hold.
- A contract is refused if its promise, rounded down to a watt, is zero at every required wind speed.
  Otherwise, where nothing was promised in the compared readings, giving nothing meets it.
- A contract is refused if its guarantee is 1 or less, or if its wake sectors cover every tenth of a
  degree. Code that makes such a contract doesn't compile, or panics, as for its other conditions.
- Wind below the curve's first point or above its last is excluded. Between points the promise is linear.
- Readings are rounded to 0.01 m/s, a watt, 0.1 degree, 0.1 °C, 0.01% humidity and 0.1 hPa. A contract
  with finer numbers than these, or with an unknown field, is refused.
- A neighbor disturbs a sector 1.3 × atan(2.5 D / L + 0.15) + 10 degrees wide, where D is its rotor's
  diameter and L its distance. The edges are rounded outward to 0.1 degree and included, as is a
  neighbor that's exactly at the reach. Every neighbor is taken to be running, and the wind to be
  measured at the tested turbine, so a separate mast's own wakes aren't considered.
- Groups are centered on multiples of the width, and a speed halfway between two goes in the higher.
  A group is required if it holds any required speed. Tables name a group by its center. If that's
  beyond the curve, the summary asks for readings at the curve's end.
- Annual energy is each group's mean power times its hours in a year of 8,760, and at least 0.01 hours.
  The promise is averaged over the same readings. Both means are rounded to a watt in the maker's favor.
  That rounding wins, so a turbine that's less than two watts short can pass.
- No allowance is made for measurement uncertainty. If the contract grants one, take it off
  `guaranteed_percent`. "Inconclusive" only means too little data.
- Exactly the guaranteed share is a pass. The share that's shown is rounded down.
- A group that isn't required counts once it has enough readings. Until then it's left out of both
  sides of the comparison, though its readings count as used, and toward the total hours.
- The hours still needed are usable hours at the right wind speeds. Collecting them takes longer. They're
  for the log as it stands, so a log that covers more of the readings can lower them too.
- Air's density is (B / 287.05 - H × 0.0000205 × exp(0.0631846 × T) × (1 / 287.05 - 1 / 461.5)) / T in
  kg/m³, where B is in Pa, T in kelvin and H is the humidity from 0 to 1. With none recorded, H is 0.
- The density correction is for a turbine with pitch control. The corrected speed is rounded to the
  nearest 0.01 m/s, and it's the one that's grouped and asked for.

### The event log
- The log is read like the readings, as to separators, capitals, other columns, blank rows, repeated
  headers, rows of the wrong length and stray quotes. Its times are kept to a microsecond.
- An unreadable time, an unknown or blank event, an end before its start or a `logged` with no end
  refuses the log, with the line, whichever turbine it's for.
- A row applies if its turbine is blank or is the tested one. Names are compared without capitals or the
  spaces around them, and Å is the same whether it's one character or two. Other rows change no fate.
- An event includes its start but not its end. One that ends as it starts still includes that moment.
  Recovery is added to the end as it's written, so ten minutes after such an event at 01:00 are over at
  01:10. It isn't added to a `logged` span, or to a `status`. Nor is the start of a `logged` span
  excluded for recovery from what the log may not list.
- A period that shares any time with a slowdown, stop or icing is excluded. Of the reasons that the log
  and `status` give, the first in the usual order is named. Repeats and conflicts come before them, and
  are judged from the readings alone. Only the conflict with a gap's `slowdown` or `iced` comes last.
- If a `logged` row applies, a period that such rows together don't wholly cover is `not_logged`, which
  comes just after `ice_reported`. Readings with no `status` column then count as `running`, but a blank
  cell is still a missing value. If none applies, nothing is `not_logged`, and `status` is required.
- The audit's `event_line` is the lowest line whose event gives the reading's reason, even if `status`
  gives it too. The header is line 1, blank lines count, and a row of several lines has its first.
- The events that are counted are rows, `logged` ones and repeats too. One for the whole farm counts for
  this turbine. Each other name is given once, as first written and in that order.
- A log with no rows is still a log, so the outputs have their parts about events.
