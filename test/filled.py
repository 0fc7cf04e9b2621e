#!/usr/bin/env python3
"""Runs the built program, $PROGRAM, on ten years of gaps, with the readings that fill them."""
import os
import subprocess
import sys
import time
from pathlib import Path

example = Path(__file__).resolve().parent.parent / "example"
simulate = [sys.executable, example / "simulate.py", "3650", "0.975"]
text = subprocess.run(simulate, stdout=subprocess.PIPE, text=True, check=True).stdout
header, *fetched = text.splitlines()
starts = [row.split(",", 1)[0] for row in fetched]


def audit(rows):
    """Returns the audit's rows. Comparing each gap with each reading would take minutes."""
    Path("readings.csv").write_text("\n".join([header, *rows]) + "\n")
    files = [example / "contract.json", "readings.csv"]
    command = [os.environ["PROGRAM"], *files, "--output", "audit"]
    began = time.monotonic()
    output = subprocess.run(command, stdout=subprocess.PIPE, text=True, check=True)
    assert time.monotonic() - began < 20
    return output.stdout.splitlines()[1:]


# Every period has a gap before its reading and another after it.
alone = audit(fetched)
gaps = [f"{start},,,,,,," for start in starts]
missing = [f"{start},excluded,,missing_value" for start in starts]
assert audit([*gaps, header, *fetched, header, *gaps]) == missing + alone + missing

# Gaps that tell of a slowdown leave nothing to use, and change no other reason.
orders = [f"{start},slowdown,,,,,," for start in starts]
slowed = [f"{start},excluded,,slowdown" for start in starts]
expected = [
    f"{start},excluded,,conflicting" if ",used," in row else row for start, row in zip(starts, alone)
]
assert audit([*orders, header, *fetched]) == slowed + expected
