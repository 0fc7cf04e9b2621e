#!/usr/bin/env python3
"""Runs the built program, $PROGRAM, on simulated turbines whose true performance is known."""
import json
import os
import subprocess
import sys
from pathlib import Path

example = Path(__file__).resolve().parent.parent / "example"


def simulate(days, share):
    with open("readings.csv", "w") as file:
        command = [sys.executable, example / "simulate.py", str(days), str(share)]
        subprocess.run(command, stdout=file, check=True)


def run(output):
    command = [os.environ["PROGRAM"], example / "contract.json", "readings.csv", "--output", output]
    return subprocess.run(command, stdout=subprocess.PIPE, text=True, check=True).stdout


def check(days, share, verdict):
    simulate(days, share)
    result = json.loads(run("json"))
    assert result["verdict"] == verdict, result
    assert result["used"] + sum(result["excluded"].values()) == days * 144, result
    assert result["used"] == sum(group["readings"] for group in result["groups"]), result
    if verdict != "inconclusive":
        assert abs(result["percent_of_promise"] - share * 100) < 0.1, result
    return result


check(7, 0.5, "inconclusive")
check(365, 0.971, "met")
check(365, 0.975, "met")

# Ten years, which is longer than any warranty test, is over half a million readings.
days = 10 * 365
result = check(days, 0.965, "missed")
audit = run("audit").splitlines()[1:]
assert len(audit) == days * 144
assert sum(",used," in line for line in audit) == result["used"]
assert run("summary").startswith("T07: missed\n")
