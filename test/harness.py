"""Runs the simulator and the built program, $PROGRAM, for the scripts in this folder."""
import os
import subprocess
import sys
import time
from pathlib import Path

example = Path(__file__).resolve().parent.parent / "example"

# That's longer than any warranty test, and over half a million readings.
ten_years = 10 * 365


def output_of(command):
    return subprocess.run(command, stdout=subprocess.PIPE, text=True, check=True).stdout


def simulate(days, share):
    """Returns the readings of a turbine that gives this share of its promise."""
    return output_of([sys.executable, example / "simulate.py", str(days), str(share)])


def run(output, readings, log=None):
    """Returns what the program prints for the example's contract, and files with these texts."""
    Path("readings.csv").write_text(readings)
    arguments = [example / "contract.json", "readings.csv", "--output", output]
    if log is not None:
        Path("events.csv").write_text(log)
        arguments += ["--events", "events.csv"]

    # Comparing each reading with each gap or event would take minutes.
    began = time.monotonic()
    printed = output_of([os.environ["PROGRAM"], *arguments])
    assert time.monotonic() - began < 20
    return printed


def audit(readings, log=None):
    """Returns the audit's rows, without its header."""
    return run("audit", readings, log).splitlines()[1:]


def as_file(lines):
    return "\n".join(lines) + "\n"
