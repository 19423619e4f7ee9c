#!/usr/bin/env python3
"""Checks that a table of flags or ratings keeps its scores as it grows, at the same cost per row.

With the argument `full`, it goes up to 20 columns by 100 million rows, which is 4 GB.
"""
import csv
import os
import random
import subprocess
import sys
from itertools import combinations
from statistics import correlation

BLOCK_ROWS = 100_000


def check(symbols, width, heights):
    """The table is one block of rows over and over, so it has that block's scores."""
    rng = random.Random(1)
    columns = [rng.choices(symbols, k=BLOCK_ROWS) for _ in range(width)]
    block = "".join(",".join(map(str, row)) + "\n" for row in zip(*columns))
    expected = [correlation(xs, ys) for xs, ys in combinations(columns, 2)]
    with open("table.csv", "w") as file:
        print(",".join(f"c{at}" for at in range(width)), file=file)

    written, costs = 0, []
    for rows in heights:
        with open("table.csv", "a") as file:
            file.writelines([block] * ((rows - written) // BLOCK_ROWS))
        written = rows

        command = [os.environ["PROGRAM"], "table.csv", "--print", "pairs"]
        run = subprocess.Popen(command, stdout=subprocess.PIPE, text=True)
        pairs = list(csv.reader(run.stdout))[1:]
        _, status, usage = os.wait4(run.pid, 0)
        assert status == 0 and len(pairs) == len(expected)
        for (_, _, shared, score), exact in zip(pairs, expected):
            assert int(shared) == rows and abs(float(score) - exact) <= 1e-9, (rows, score, exact)

        seconds, peak = usage.ru_utime, 1024 * usage.ru_maxrss
        print(f"{symbols}, {rows:,} rows: {seconds:.1f} s of work, {peak / 1e6:.0f} MB", flush=True)
        costs.append((seconds / rows, peak / rows))
        assert costs[-1][0] <= 4 * costs[0][0] and costs[-1][1] <= 1.5 * costs[0][1]


if sys.argv[1:] == ["full"]:
    for symbols in ([0, 1], [1, 2, 3, 4, 5]):
        check(symbols, 20, [millions * 10**6 for millions in (12, 24, 48, 100)])
else:
    check([0, 1], 3, [12 * 10**6, 25 * 10**6])
