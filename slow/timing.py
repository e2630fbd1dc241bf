#!/usr/bin/env python3
"""Prints the times that README.md quotes. Run it as `slow/timing.py tmp/main`, after `stet build`."""
import json
import math
import random
import statistics
import subprocess
import sys
import time
from pathlib import Path

sys.dont_write_bytecode = True
sys.path.append(str(Path(__file__).parent.parent / "test"))
from scatter import scattered_layer, thumbnail
from taped import taped_grid


def scattered(count, priorities, multiply_share, largest, seed):
    rng = random.Random(seed)
    layers = [{
        **scattered_layer(rng, str(index), priorities, largest),
        "blend": "multiply" if rng.random() < multiply_share else "normal",
    } for index in range(count)]
    return json.dumps(thumbnail(layers)).encode()


def seconds(design):
    """Gives up after a minute, and then returns infinity."""
    start = time.monotonic()
    try:
        subprocess.run([sys.argv[1], "-", "--blend", "multiply"], input=design, check=True,
                       stdout=subprocess.DEVNULL, timeout=60)
    except subprocess.TimeoutExpired:
        return math.inf
    return time.monotonic() - start


def report(title, designs):
    times = [seconds(design) for design in designs]
    print(f"{title}: of {len(times)} designs, "
          f"the median took {statistics.median(times):.2f} s and the slowest {max(times):.2f} s", flush=True)


def measure(count, multiply_share, seeds):
    report(f"{count} layers, {multiply_share:.0%} multiply",
           (scattered(count, priorities, multiply_share, largest, seed)
            for priorities in (1, 3, 10) for largest in (60, 150, 400) for seed in range(seeds)))


if __name__ == "__main__":
    report("taped grids", (json.dumps(taped_grid(seed)).encode() for seed in range(500)))
    for share in (0, 0.3, 0.6, 0.9):
        measure(200, share, seeds=15)
    measure(10_000, 0, seeds=1)
    measure(10_000, 0.01, seeds=1)
