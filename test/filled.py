#!/usr/bin/env python3
"""Runs the built program, $PROGRAM, on ten years of gaps, with the readings that fill them."""
from harness import as_file, audit, simulate, ten_years

readings = simulate(ten_years, 0.975)
header, *fetched = readings.splitlines()
starts = [row.split(",", 1)[0] for row in fetched]

# Every period has a gap before its reading and another after it.
alone = audit(readings)
gaps = [f"{start},,,,,,," for start in starts]
missing = [f"{start},excluded,,missing_value" for start in starts]
joined = as_file([header, *gaps, header, *fetched, header, *gaps])
assert audit(joined) == missing + alone + missing

# Gaps that tell of a slowdown leave nothing to use, and change no other reason.
orders = [f"{start},slowdown,,,,,," for start in starts]
slowed = [f"{start},excluded,,slowdown" for start in starts]
expected = [
    f"{start},excluded,,conflicting" if ",used," in row else row for start, row in zip(starts, alone)
]
assert audit(as_file([header, *orders, header, *fetched])) == slowed + expected
