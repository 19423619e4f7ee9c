#!/usr/bin/env python3
"""Checks that columns that start late or end early cost little more than spread-out ones.

It takes the number of columns, which is 600 by default. Half of them are rising meter readings.
"""
import csv
import os
import random
import subprocess
import sys
from itertools import accumulate
from statistics import correlation

WIDTH = int(sys.argv[1]) if len(sys.argv) > 1 else 600
ROWS = 50_000
MOST_TIMES_AS_LONG = 6

rng = random.Random(1)
meters = [
    list(accumulate(rng.choices(range(10), k=ROWS - 1), initial=rng.randrange(1000)))
    for _ in range(WIDTH // 2)
]
meter_lines = [",".join(map(str, row)) for row in zip(*meters)]
prices = [f"{rng.gauss(50, 10):.2f}" for _ in range(10_000)]


def seconds_for(rows):
    """Checks the scores with the other columns' values in just these rows, and times the run."""
    others = {row: rng.choices(prices, k=len(meters)) for row in rows}
    gaps = [""] * len(meters)
    with open("table.csv", "w") as file:
        print(*range(WIDTH), sep=",", file=file)
        for row, line in enumerate(meter_lines):
            print(line, ",".join(others.get(row, gaps)), sep=",", file=file)

    command = [os.environ["PROGRAM"], "table.csv"]
    pairs = csv.reader(subprocess.check_output([*command, "--print", "pairs"], text=True).split()[1:])
    mixed = [pair for pair in pairs if int(pair[0]) < len(meters) <= int(pair[1])]
    assert all(int(shared) == len(rows) for _, _, shared, _ in mixed)
    for meter, other, _, score in rng.sample(mixed, 30):
        xs = [meters[int(meter)][row] for row in rows]
        ys = [float(others[row][int(other) - len(meters)]) for row in rows]
        assert abs(float(score) - correlation(xs, ys)) <= 1e-9, (meter, other, score)

    # This is the time on all cores together, which other work on the machine hardly changes.
    _, status, usage = os.wait4(subprocess.Popen(command, stdout=subprocess.DEVNULL).pid, 0)
    assert status == 0
    print(f"{len(rows):,} rows from {rows[0]:,} to {rows[-1]:,}: {usage.ru_utime:.1f} s", flush=True)
    return usage.ru_utime


spread_out = seconds_for(range(0, ROWS, 50))
spans = [range(ROWS - 1000, ROWS)]

# The longest are summed as dense columns are, by subtracting their gaps.
for least, most in [(10, 100), (100, 1000), (1000, 3000), (9000, 10_000)]:
    length, margin = rng.randrange(least, most), rng.randrange(100)
    spans.append(rng.choice([range(margin, ROWS)[:length], range(ROWS - margin)[-length:]]))

times = [seconds_for(span) for span in spans]
assert max(times) <= MOST_TIMES_AS_LONG * spread_out
