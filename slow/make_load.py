#!/usr/bin/env python3
"""Prints a table like one that an analyst inherits, for timing: make_load.py [COLUMNS [ROWS [full]]]"""
import math
import multiprocessing
import random
import sys

WIDTH = int(sys.argv[1]) if len(sys.argv) > 1 else 2000
ROWS = int(sys.argv[2]) if len(sys.argv) > 2 else 50_000
HAS_GAPS = sys.argv[3:] != ["full"]
FAMILIES = max(1, WIDTH // 10)
BATCH = 500
KINDS = {"decimal": 50, "float": 17, "count": 15, "flag": 12, "time": 4, "constant": 1, "text": 1}


def make_writer(rng):
    """Returns a function from a standard normal number to a cell."""
    kind = rng.choices(list(KINDS), KINDS.values())[0]
    if kind == "decimal":
        places = rng.choice([1, 2, 2, 3])
        scale = 10 ** rng.uniform(1, 4) / 10**places
        offset = rng.choice([0, 0, 3, 5]) * scale
        return lambda z: f"{offset + scale * z:.{places}f}"
    if kind == "float":
        scale, offset = 10 ** rng.uniform(-2, 3), rng.choice([0, 0, 4])
        return lambda z: repr(scale * (offset + z))
    if kind == "count":
        typical = 10 ** rng.uniform(0, 2.5)
        return lambda z: str(int(typical * math.exp(0.6 * z)))
    if kind == "flag":
        cut = rng.choice([0, 0.5, 1, 2, 3, 3.6])
        return lambda z: "1" if z > cut else "0"
    if kind == "time":
        unit = rng.choice([1, 1, 1000])
        return lambda z: str(int((1.7e9 + 3e6 * z) * unit))
    if kind == "constant":
        return lambda z: "7"
    return lambda z: "north" if z > 0 else "south"


def make_column(rng):
    noise = rng.choice([0.02, 0.1, 0.3, 0.6, 1.2])
    weight = rng.choice([1, 1, -1]) / math.hypot(1, noise)
    gaps = rng.choice([0, rng.uniform(0.02, 0.05), rng.uniform(0.2, 0.95)])
    run = range(0)
    if rng.random() < 0.15:
        start = int(rng.uniform(0, 1 - gaps) * ROWS)
        run, gaps = range(start, start + int(gaps * ROWS)), 0
    if not HAS_GAPS:
        run, gaps = range(0), 0
    return rng.randrange(FAMILIES), weight, noise, gaps, run, make_writer(rng)


COLUMNS = [make_column(random.Random(f"column {at}")) for at in range(WIDTH)]


def make_batch(start):
    rng = random.Random(start)
    lines = []
    for row in range(start, min(start + BATCH, ROWS)):
        signals = [rng.gauss(0, 1) for _ in range(FAMILIES)]
        cells = [
            "" if row in run or rng.random() < gaps
            else write(weight * (signals[family] + noise * rng.gauss(0, 1)))
            for family, weight, noise, gaps, run, write in COLUMNS
        ]
        lines.append(",".join(cells) + "\n")
    return "".join(lines)


if __name__ == "__main__":
    print(",".join(f"c{at}" for at in range(WIDTH)), flush=True)
    with multiprocessing.Pool() as pool:
        sys.stdout.writelines(pool.imap(make_batch, range(0, ROWS, BATCH)))
