# Notes

## Rules that must always hold
1. Every reading is either used once or excluded with a reason. No ten minutes are counted twice.
2. A period with an ordered slowdown, icing or a turbine upwind is never used, so it never counts as poor
   performance. Any row's `slowdown` or `iced` is enough, even a gap's. So is a slowdown, stop or icing in
   the log that touches the period for a second. Cold air is used only if its recorded humidity is above
   1% and below the contract's icing limit.
3. A listed error code never counts as power, for or against the turbine.
4. A gap is never used, and where the gaps come in the file doesn't change which readings are.
5. Neither the order of the log's rows nor giving one twice changes any reading's fate or reason.
6. No pass or failure is issued while a required wind speed group has too few readings.
7. The answer says exactly how much data is still needed, and at which wind speeds. A contract that's
   accepted leaves some wind direction free of wakes, for that data to come from.
8. A pass or a failure follows from the energy that's reported, and that energy from the groups.
9. A turbine that delivers the guaranteed share in every usable period is never failed, and one that's
   two watts or more short of it in every usable period is never passed.
10. No log that's named is left unread while a verdict is given.
11. Unseen characters, in a heading or a name, never change which readings are used.

## Other rules

### Reading either CSV file
- The separator is whichever of comma, semicolon, tab and bar gives the header its required columns. If
  none does, or several do, it's guessed from the first 20 rows. With semicolons the decimal mark is a
  comma, and otherwise a point.
- A file is refused for a row of the wrong length, or for two headings for one column that's read.
- A row of blank cells is skipped, whatever its length. But one with quotes, or with unseen characters
  other than spaces and tabs, refuses the file if it's short or long, or comes before the header.
- A row that repeats the header cell for cell is skipped, with or without a byte order mark before it.
  Quotes don't matter there, but capitals, spaces and unseen characters do. Any other header refuses the
  file.
- A file is refused if stray quotes have made one cell of several rows. A note may have several lines.
  But such a note is refused too, though it's properly quoted, if it holds a time that stands alone
  between separators or line breaks, since it can't be told from rows that were run together.
- Where headings or turbines' names are compared, U+00AD, U+200B to U+200F, U+2060 and U+FEFF are ignored,
  each white space character counts as one ordinary space, and spaces at the ends don't count. Those are
  the *unseen characters*. A name with nothing else is blank, and so is a row. Names are still printed
  with them, though one from the log loses a byte order mark before it and the white space at its ends.

### The contract
- A contract is refused for an unknown field, or for finer numbers than the readings are rounded to. An
  error code beyond ±9 × 10¹⁵ kW is too large for it to hold, and needn't be listed.
- Code that makes a contract that would be refused doesn't compile, or panics.
- Whether the curve promises some power at the required speeds is judged once that's rounded down to a
  watt. Where nothing was promised in the compared readings, giving nothing meets the guarantee.

### The readings
- The file is refused, with the line, for a time that's unreadable or off the ten-minute marks, an
  unknown status, or a number with the other decimal mark or with any mark for thousands, as in 1 300.
  One that lacks a required column is refused even if it has no rows.
- Readings are rounded to 0.01 m/s, a watt, 0.1 degree, 0.1 °C, 0.01% humidity and 0.1 hPa. That comes
  before they're compared with the error codes.
- Of several reasons, the first of these is given, whether it's from the log or the readings:
  `conflicting`, `repeat`, `slowdown`, `stopped`, `ice_reported`, `not_logged`, `missing_value`,
  `icing_weather`, `wake`, `implausible_power` and `beyond_curve`. Only an overruled reading's
  conflict comes last. Repeats and conflicts are judged from the readings alone.
- A reading is `missing_value` if its status is blank, or its wind, power or temperature is blank, not a
  number or impossible. So is one with no pressure, when the contract has a reference density.
- An error code, and power outside its limits, are both `implausible_power`. But power beyond ±100,000 kW
  is impossible, even if it's a listed code.
- Two rows for one period conflict even if they differ only in a humidity that counts as not recorded.
- A period that's marked `stopped` is excluded as a matter of availability. A turbine that's marked
  `running` and gives nothing does count.
- The operator has to mark every period that an order touched, even in part, unless it's in the log.

### The event log
- An unreadable time, an unknown or blank event, an end before its start or a `logged` with no end
  refuses the log, with the line, whichever turbine it's for. Times are kept to a microsecond.
- In a turbine's name, Å is the same whether it's one character or two.
- An event includes its start but not its end. One that ends as it starts still includes that moment.
  Recovery is added to the end as it's written, so ten minutes after such an event at 01:00 are over at
  01:10. It isn't added to a `logged` span, or to a `status`. Nor is the start of a `logged` span
  excluded for recovery from what the log may not list.
- The audit has an `event_line` even if `status` gives the reason too. The header is line 1, blank lines
  count, and a row of several lines has its first.
- The events that are counted are rows, `logged` ones and repeats too. One for the whole farm counts for
  this turbine. Each other name is given once, as first written and in that order.
- A log with no rows is still a log, so the outputs have their parts about events.

### Wakes, air and energy
- A neighbor disturbs a sector 1.3 × atan(2.5 D / L + 0.15) + 10 degrees wide, where D is its rotor's
  diameter and L its distance. The edges are rounded outward to 0.1 degree and included, as is a
  neighbor that's exactly at the reach. Every neighbor is taken to be running, and the wind to be
  measured at the tested turbine, so a separate mast's own wakes aren't considered.
- Air's density is (B / 287.05 - H × 0.0000205 × exp(0.0631846 × T) × (1 / 287.05 - 1 / 461.5)) / T in
  kg/m³, where B is in Pa, T in kelvin and H is the humidity from 0 to 1.
- The density correction is for a turbine with pitch control. The corrected speed is rounded to the
  nearest 0.01 m/s, and it's the one that's grouped and asked for.
- Groups are centered on multiples of the width, and a speed halfway between two goes in the higher.
  A group is required if it holds any required speed. Tables name a group by its center. If that's
  beyond the curve, the summary asks for readings at the curve's end.
- A group that isn't required and has too few readings isn't compared, but its readings count as used,
  and toward the total hours.
- A group's hours are out of a year of 8,760, and are at least 0.01. The promise is averaged over the
  same readings as the power. The share that's shown is rounded down.
- No allowance is made for measurement uncertainty. If the contract grants one, take it off
  `guaranteed_percent`. "Inconclusive" only means too little data.
- The hours still needed are usable hours at the right wind speeds. Collecting them takes longer. They're
  for the log as it stands, so a log that covers more of the readings can lower them too.
