# Turbine performance guarantee test

A library, with a small command, that judges whether a wind turbine meets its promised power curve.
It excludes ten-minute readings that were affected by an upwind turbine, icing or an ordered
slowdown, groups the rest by wind speed, and estimates annual energy. It answers **met**, **missed**
or **inconclusive**, with the hours of data that are still needed. The method follows IEC 61400-12-1
in outline, but this isn't a certified test. NOTES.md has the decisions to check against a contract.

## Running it
Build it, and try it on a simulated turbine that gives 94% of its promise:

    stet release -o out/turbine-test
    python3 example/simulate.py 7 0.94 > out/week.csv
    out/turbine-test example/contract.json out/week.csv

The answer begins as below, and goes on to the energy, the exclusions and each group. With 60 days in
place of 7, it's `missed`.

    T07: inconclusive
    Usable data still needed: 104.84 hours (629 readings)
    Wind speeds that lack readings: 13.5, 15.5, 16 m/s

`--output json` prints the same for programs, and `--output audit` prints a CSV of what became of each
reading. The exit code is 0 for any verdict, 2 for bad input, and 3 if the output was lost.

### The contract
See [example/contract.json](example/contract.json). Positions and diameters are in meters on a flat
map such as UTM, speeds in m/s and power in kW. `annual_wind` is the site's Weibull distribution.

| In `rules` | Default | Meaning |
|-|-|-|
| `guaranteed_percent` | | The share of the promised annual energy that passes |
| `required_from`, `required_to` | | The wind speeds whose groups have to have enough readings |
| `group_width` | 0.5 | In m/s |
| `min_readings_per_group` | 3 | How many readings are enough |
| `min_total_hours` | 180 | The usable hours that a verdict takes, over all groups |
| `wake_reach_diameters` | 20 | A neighbor that's more of its rotor diameters away is ignored |
| `icing_max_temperature`, `icing_min_humidity` | 2, 80 | Air this cold (°C) and humid (%) counts as icing |
| `reference_air_density` | none | In kg/m³. If it's given, wind speeds are corrected to it |

### The readings
A CSV with these columns, in any order. Semicolons with decimal commas work too.

| Column | Holds |
|-|-|
| `time` | The period's start, with its offset, as in `2026-01-31T23:50:00+01:00` |
| `status` | `running`, `slowdown` (ordered), `iced` or `stopped` |
| `wind_speed`, `power`, `temperature` | Means in m/s, kW and °C |
| `wind_direction` | Where the wind comes from, in degrees clockwise from the map's north |
| `humidity` | In %. It's optional, but cold air without it counts as icing |
| `pressure` | In hPa at hub height. It's needed only with `reference_air_density` |

### As a library
Only src/main.stet touches files. The rest works on values, and `assess` is the way in:

```stet
import /src/contract { Contract }
import /src/guarantee { assess }
import /src/readings
import /src/verdict { hours_for }

pub fn describe(contract_json: Str, readings_csv: Str) -> Text {
  assessment = assess(Contract.from_json(contract_json), readings.from_csv(readings_csv))
  "{assessment.verdict.name}, {hours_for(assessment.readings_needed)} hours needed"
}
```

## What's proved
These hold for every contract and list of readings for which `assess` returns.

- Every reading is either excluded with a reason, or counted in exactly one group: the one for its wind
  speed. No period is used twice.
- A period is never used if any of its rows says that it was an ordered slowdown. The groups, from
  which the verdict is worked out, hold only used readings.
- A reading is used only if the turbine was running, outside icing weather and outside every wake
  sector. Working out the sectors from the positions is only tested.
- A reading that's undisturbed, complete, plausible and within the curve is used, unless it repeats or
  contradicts another. What counts as plausible is only tested.
- There's a pass or a failure exactly when every required group has enough readings and the total hours
  are reached. No more data is asked for then, and some is otherwise. The amount is only tested.
- A turbine that gives the guaranteed share of its promise in every used reading is never failed. One
  that's two watts or more short of that share in every used reading is never passed. Looking up the
  promise in the curve is only tested.

## What's only tested
Besides those: reading the two files, which reason an exclusion gets, the air density correction, the
weight of each group, the energy figures, all that's printed, and that nothing panics. The tests compare
`assess` with a plain model on generated readings, and run the built command on up to ten years of
readings from simulated turbines whose true performance is known.
