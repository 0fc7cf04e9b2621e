#!/usr/bin/env python3
"""Runs the built program, $PROGRAM, on simulated turbines whose true performance is known."""
import json

from harness import audit, run, simulate, ten_years


def check(days, share, verdict):
    """Returns the readings, and how many of them were used."""
    readings = simulate(days, share)
    result = json.loads(run("json", readings))
    assert result["verdict"] == verdict, result
    assert result["used"] + sum(result["excluded"].values()) == days * 144, result
    assert result["used"] == sum(group["readings"] for group in result["groups"]), result
    if verdict != "inconclusive":
        assert abs(result["percent_of_promise"] - share * 100) < 0.1, result
    return readings, result["used"]


check(7, 0.5, "inconclusive")
check(365, 0.971, "met")
check(365, 0.975, "met")

readings, used = check(ten_years, 0.965, "missed")
rows = audit(readings)
assert len(rows) == ten_years * 144
assert sum(",used," in row for row in rows) == used
assert run("summary", readings).startswith("T07: missed\n")
