#!/usr/bin/env python3
"""Checks that columns that start late or end early cost little more than spread-out ones.

It takes the number of columns, which is 600 by default. Half of them are rising meter readings.
"""
import random
import sys
from itertools import accumulate
from statistics import correlation

from harness import TABLE, check_pair, lines_of, measure, read_pairs, write_lines

WIDTH = int(sys.argv[1]) if len(sys.argv) > 1 else 600
ROWS = 50_000
MOST_TIMES_AS_LONG = 6

rng = random.Random(1)
meters = [
    list(accumulate(rng.choices(range(10), k=ROWS - 1), initial=rng.randrange(1000)))
    for _ in range(WIDTH // 2)
]
meter_lines = [",".join(map(str, row)) for row in zip(*meters)]
prices = [f"{rng.gauss(50, 10):.2f}" for _ in range(10_000)]


def write_beside_meters(others):
    gaps = [""] * len(meters)
    write_lines([",".join(map(str, range(WIDTH)))])
    lines = (f"{line},{','.join(others.get(row, gaps))}" for row, line in enumerate(meter_lines))
    write_lines(lines, mode="a")


def check_scores(others):
    """Checks the pairs of a meter with another column. Each column's name is its position."""
    pairs = read_pairs(lines_of(TABLE, "--print", "pairs")[1:])
    mixed = [pair for pair in pairs if int(pair.first) < len(meters) <= int(pair.second)]
    assert all(int(pair.shared) == len(others) for pair in mixed)
    for pair in rng.sample(mixed, 30):
        xs = [meters[int(pair.first)][row] for row in others]
        ys = [float(cells[int(pair.second) - len(meters)]) for cells in others.values()]
        check_pair(pair, len(others), correlation(xs, ys))


def seconds_for(rows):
    """Checks the scores with the other columns' values in just these rows, and times the run."""
    others = {row: rng.choices(prices, k=len(meters)) for row in rows}
    write_beside_meters(others)
    check_scores(others)
    seconds = measure(TABLE).work_seconds
    print(f"{len(rows):,} rows from {rows[0]:,} to {rows[-1]:,}: {seconds:.1f} s", flush=True)
    return seconds


spread_out = seconds_for(range(0, ROWS, 50))
spans = [range(ROWS - 1000, ROWS)]

# The longest are summed as dense columns are, by subtracting their gaps.
for least, most in [(10, 100), (100, 1000), (1000, 3000), (9000, 10_000)]:
    length, margin = rng.randrange(least, most), rng.randrange(100)
    spans.append(rng.choice([range(margin, ROWS)[:length], range(ROWS - margin)[-length:]]))

times = [seconds_for(span) for span in spans]
assert max(times) <= MOST_TIMES_AS_LONG * spread_out
