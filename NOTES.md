# Notes

## Open questions
SPEC.md is a brief, so these were decided here. The owner should check them against the contract.

- **Should a file that looks mistaken be refused?** Units are taken on trust. Power in MW gives a miss
  at 0.09%.
- **Which wins, rule 6 or the rounding in the maker's favor?** They disagree for a turbine that's short
  in every usable period, but in some by less than two watts. Today the rounding wins, so such a
  turbine can pass: 600.099 and 600.100 kW meet a 100% guarantee of 600.100 and 600.101. That keeps
  the verdict in line with the energy that's printed, and the means' rounding from causing a miss.
- **Does measurement uncertainty count in the maker's favor?** No allowance is made for it. If the
  contract grants one, take it off `guaranteed_percent`. "Inconclusive" only means too little data.
- **Does a breakdown count as poor performance?** No: a period marked `stopped` is excluded, as a
  matter of availability. So a turbine that trips in every wind above 16.5 m/s can pass, if those speeds
  aren't required. A turbine marked `running` that gives nothing does count.
- **How are ordered slowdowns known?** Only from each reading's `status`. The operator has to mark
  every period that an order touched, even in part, since low output alone can't show an order.
- **Do wind speeds outside the required range count?** Yes, in each group that has enough readings.

## Rules that must always hold
1. Every reading is either used once or excluded with a reason. No ten minutes are counted twice.
2. An ordered slowdown never counts as poor performance.
3. A period with a turbine upwind, or with icing, is never used.
4. No pass or failure is issued while a required wind speed group has too few readings.
5. I'm told exactly how much data is still needed, and at which wind speeds.
6. A turbine that delivers the guaranteed share in every usable period is never failed, and one that
   falls short of it in every usable period is never passed. See the open question on rounding.
7. A pass or a failure follows from the energy that's reported, and that energy from the groups.
8. A listed error code never counts as power, for or against the turbine.
9. Cold air is used only if its recorded humidity is above 1% and below the contract's icing limit.

## Other rules
- Identical rows for one period are used once. If a period's rows differ, all of them are excluded.
- A reading is excluded if its status, wind, power or temperature is blank, not a number or impossible.
  So is one with no pressure, when the contract has a reference density. But a file with no `pressure`
  column is then refused, even if it has no rows.
- A humidity of 1% or less counts as not recorded, in a file or from a program. Two rows for one period
  that differ only in such a humidity still contradict each other.
- The whole file is refused, with the line, for a time that's unreadable or off the ten-minute marks, an
  unknown status, a row of the wrong length, or a number with the other decimal mark or with any mark
  for thousands, as in 1 300. A row of blank cells is skipped, whatever its length.
- A row that repeats the header cell for cell is skipped, with or without a byte order mark before it.
  Quotes don't matter there, but capitals and spaces do. Any other header refuses the file.
- A file is refused if stray quotes have made one cell of several rows. A note may have several lines.
- Power below -5% or above 150% of the curve's highest point is excluded as a meter's fault.
- So is power that's one of the contract's error codes, once it's rounded to a watt. Both are given as
  `implausible_power`. But power beyond ±100,000 kW is impossible, so it's `missing_value`, listed or
  not. A code beyond ±9 × 10¹⁵ kW needn't be listed, and is too large for a contract to hold.
- A contract is refused if its promise, rounded down to a watt, is zero at every required wind speed.
- Wind below the curve's first point or above its last is excluded. Between points the promise is linear.
- Readings are rounded to 0.01 m/s, a watt, 0.1 degree, 0.1 °C, 0.01% humidity and 0.1 hPa. A contract
  with finer numbers than these, or with an unknown field, is refused.
- A neighbor disturbs a sector 1.3 × atan(2.5 D / L + 0.15) + 10 degrees wide, where D is its rotor's
  diameter and L its distance. The edges are rounded outward to 0.1 degree and included, as is a
  neighbor that's exactly at the reach. Every neighbor is taken to be running, and the wind to be
  measured at the tested turbine, so a separate mast's own wakes aren't considered.
- Groups are centered on multiples of the width, and a speed halfway between two goes in the higher.
  A group is required if it holds any required speed. Tables name a group by its center. If that's
  beyond the curve, the summary asks for readings at the curve's end.
- Annual energy is each group's mean power times its hours in a year of 8,760, and at least 0.01 hours.
  The promise is averaged over the same readings. Both means are rounded to a watt in the maker's favor.
- Exactly the guaranteed share is a pass. The share that's shown is rounded down.
- A group that isn't required and has too few readings is left out of both sides of the comparison.
  Its readings still count as used, and toward the total hours.
- The hours still needed are usable hours at the right wind speeds. Collecting them takes longer.
- Air's density is (B / 287.05 - H × 0.0000205 × exp(0.0631846 × T) × (1 / 287.05 - 1 / 461.5)) / T in
  kg/m³, where B is in Pa, T in kelvin and H is the humidity from 0 to 1. With none recorded, H is 0.
- The density correction is for a turbine with pitch control. The corrected speed is rounded to the
  nearest 0.01 m/s, and it's the one that's grouped and asked for.
