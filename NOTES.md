# Notes

## Open questions
SPEC.md is a brief, so these were decided here. The owner should check them against the contract.

- **Does measurement uncertainty count in the maker's favor?** No allowance is made for it. If the
  contract grants one, take it off `guaranteed_percent`. "Inconclusive" only means too little data.
- **Does a breakdown count as poor performance?** No: a period marked `stopped` is excluded, as a
  matter of availability. A turbine marked `running` that gives nothing does count.
- **How are ordered slowdowns known?** Only from each reading's `status`. The operator has to mark
  every period that an order touched, even in part, since low output alone can't show an order.
- **Do wind speeds outside the required range count?** Yes, in each group that has enough readings.

## Rules that must always hold
1. Every reading is either used once or excluded with a reason. No ten minutes are counted twice.
2. An ordered slowdown never counts as poor performance.
3. A period with a turbine upwind, or with icing, is never used.
4. No pass or failure is issued while a required wind speed group has too few readings.
5. I'm told exactly how much data is still needed, and at which wind speeds.
6. A turbine that delivers the guaranteed share in every usable period is never failed, and one that
   falls short of it in every usable period is never passed.
