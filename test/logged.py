#!/usr/bin/env python3
"""Runs the built program, $PROGRAM, on ten years of readings and logs of 100,000 events."""
import os
import random
import subprocess
import sys
import time
from datetime import datetime, timedelta
from pathlib import Path

example = Path(__file__).resolve().parent.parent / "example"
period = timedelta(minutes=10)
rng = random.Random(7)


def audit(readings, *options):
    """Returns the audit's rows. Comparing each event with each reading would take minutes."""
    command = [os.environ["PROGRAM"], example / "contract.json", readings, "--output", "audit"]
    began = time.monotonic()
    output = subprocess.run([*command, *options], stdout=subprocess.PIPE, text=True, check=True)
    assert time.monotonic() - began < 20
    return output.stdout.splitlines()[1:]


def audit_with_log(events):
    with open("events.csv", "w") as file:
        print("turbine,event,start,end", file=file)
        for turbine, kind, start, end in events:
            print(f"{turbine},{kind},{start.isoformat()},{end.isoformat()}", file=file)
    return audit("unmarked.csv", "--events", "events.csv")


simulate = [sys.executable, example / "simulate.py", "3650", "0.975"]
text = subprocess.run(simulate, stdout=subprocess.PIPE, text=True, check=True).stdout
Path("marked.csv").write_text(text)
Path("unmarked.csv").write_text(text.replace("status", "note", 1))
rows = [line.split(",", 2) for line in text.splitlines()[1:]]
starts = [datetime.fromisoformat(row[0].replace("Z", "+00:00")) for row in rows]
count = 100_000

# A log of what the status column says gives the same fates, each with its own line.
events = [("T07", row[1], at, at + period) for at, row in zip(starts, rows) if row[1] != "running"]
events += [("", "logged", start, start + 144 * period) for start in starts[::144]]
events += [(f"X{i}", "iced", starts[0], starts[-1]) for i in range(count - len(events))]
rng.shuffle(events)
lines = {event[2]: line for line, event in enumerate(events, 2) if event[0] == "T07"}
expected = [f"{row},{lines.get(start, '')}" for start, row in zip(starts, audit("marked.csv"))]
assert audit_with_log(events) == expected

# Each event lasts for years, and takes in the one before it and a period more at each end.
events = [("", "slowdown", starts[i], starts[-1 - i] + period) for i in reversed(range(count - 1))]
events.append(("", "logged", starts[0], starts[-1] + period))
depths = [min(i, len(rows) - 1 - i, count - 2) for i in range(len(rows))]
expected = [f"{row[0]},excluded,,slowdown,{count - depth}" for row, depth in zip(rows, depths)]
assert audit_with_log(events) == expected
