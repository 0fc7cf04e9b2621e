#!/usr/bin/env python3
"""Runs the built program, $PROGRAM, on ten years of readings and logs of 100,000 events."""
import random
from datetime import datetime, timedelta

from harness import as_file, audit, simulate, ten_years

period = timedelta(minutes=10)
rng = random.Random(7)


def log_of(events):
    rows = [
        f"{turbine},{kind},{start.isoformat()},{end.isoformat()}"
        for turbine, kind, start, end in events
    ]
    return as_file(["turbine,event,start,end", *rows])


marked = simulate(ten_years, 0.975)
unmarked = marked.replace("status", "note", 1)
rows = [line.split(",", 2) for line in marked.splitlines()[1:]]
starts = [datetime.fromisoformat(row[0].replace("Z", "+00:00")) for row in rows]
count = 100_000

# A log of what the status column says gives the same fates, each with its own line.
events = [("T07", row[1], at, at + period) for at, row in zip(starts, rows) if row[1] != "running"]
events += [("", "logged", start, start + 144 * period) for start in starts[::144]]
events += [(f"X{i}", "iced", starts[0], starts[-1]) for i in range(count - len(events))]
rng.shuffle(events)
lines = {event[2]: line for line, event in enumerate(events, 2) if event[0] == "T07"}
expected = [f"{row},{lines.get(start, '')}" for start, row in zip(starts, audit(marked))]
assert audit(unmarked, log_of(events)) == expected

# Each event lasts for years, and takes in the one before it and a period more at each end.
events = [("", "slowdown", starts[i], starts[-1 - i] + period) for i in reversed(range(count - 1))]
events.append(("", "logged", starts[0], starts[-1] + period))
depths = [min(i, len(rows) - 1 - i, count - 2) for i in range(len(rows))]
expected = [f"{row[0]},excluded,,slowdown,{count - depth}" for row, depth in zip(rows, depths)]
assert audit(unmarked, log_of(events)) == expected
