"""Prints made-up readings for the turbine in contract.json.

    python3 simulate.py DAYS SHARE

SHARE is how much of its promise the turbine gives when nothing disturbs it, such as 0.94.
"""
import json
import math
import random
import sys
from datetime import datetime, timedelta, timezone
from pathlib import Path

contract = json.loads(Path(__file__).with_name("contract.json").read_text())
curve = [(point["wind_speed"], point["power"]) for point in contract["power_curve"]]


def promised(speed):
    for (low, low_power), (high, high_power) in zip(curve, curve[1:]):
        if low <= speed <= high:
            return low_power + (high_power - low_power) * (speed - low) / (high - low)
    return 0


def air_density(temperature, humidity, pressure):
    """The vapor's pressure is by Magnus's formula, which isn't the one that the library uses."""
    vapor = humidity / 100 * 611.2 * math.exp(17.62 * temperature / (243.12 + temperature))
    return ((pressure * 100 - vapor) / 287.05 + vapor / 461.5) / (temperature + 273.15)


def row(start, share, rng):
    winter = math.cos(start.timetuple().tm_yday / 365 * math.tau)
    speed = rng.weibullvariate(9.2, 2.2)
    direction = rng.gauss(250, 70) % 360
    temperature = rng.gauss(9 - 7 * winter, 3)
    humidity = rng.uniform(60, 100)
    pressure = rng.gauss(1005, 8)
    density = air_density(temperature, humidity, pressure)
    power = promised(speed * (density / 1.225) ** (1 / 3)) * share * rng.gauss(1, 0.02)

    # Any of these losses would fail a sound turbine, if it were counted.
    status = rng.choices(["running", "slowdown", "stopped"], [88, 10, 2])[0]
    power *= {"running": 1, "slowdown": 0.3, "stopped": 0}[status]
    if abs(direction - 175) < 20 or abs((direction - 355 + 180) % 360 - 180) < 20:
        power *= 0.6
    if temperature < 1 and humidity > 85:
        power *= 0.4

    return (
        f"{start:%Y-%m-%dT%H:%M:%SZ},{status},{speed:.2f},{direction:.1f},{power:.1f},"
        f"{temperature:.1f},{humidity:.0f},{pressure:.1f}"
    )


def main(days, share):
    rng = random.Random(7)
    first = datetime(2026, 1, 1, tzinfo=timezone.utc)
    print("time,status,wind_speed,wind_direction,power,temperature,humidity,pressure")
    for period in range(days * 144):
        print(row(first + timedelta(minutes=10 * period), share, rng))


main(int(sys.argv[1]), float(sys.argv[2]))
