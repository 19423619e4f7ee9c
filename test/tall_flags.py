#!/usr/bin/env python3
"""Checks that a table of flags or ratings keeps its scores as it grows, at the same cost per row.

With the argument `full`, it goes up to 20 columns by 100 million rows, which is 4 GB.
"""
import random
import sys
from itertools import combinations
from statistics import correlation

from harness import TABLE, check_pair, measure, read_pairs, write_lines

BLOCK_ROWS = 100_000


def check(symbols, width, heights):
    """The table is one block of rows over and over, so it has that block's scores."""
    rng = random.Random(1)
    columns = [rng.choices(symbols, k=BLOCK_ROWS) for _ in range(width)]
    block = "\n".join(",".join(map(str, row)) for row in zip(*columns))
    expected = [correlation(xs, ys) for xs, ys in combinations(columns, 2)]
    write_lines([",".join(f"c{at}" for at in range(width))])

    written, costs = 0, []
    for rows in heights:
        write_lines([block] * ((rows - written) // BLOCK_ROWS), mode="a")
        written = rows

        run = measure(TABLE, "--print", "pairs")
        pairs = list(read_pairs(run.stdout.splitlines()[1:]))
        assert len(pairs) == len(expected)
        for pair, exact in zip(pairs, expected):
            check_pair(pair, rows, exact)

        seconds, peak = run.work_seconds, run.peak_bytes
        print(f"{symbols}, {rows:,} rows: {seconds:.1f} s of work, {peak / 1e6:.0f} MB", flush=True)
        costs.append((seconds / rows, peak / rows))
        assert costs[-1][0] <= 4 * costs[0][0] and costs[-1][1] <= 1.5 * costs[0][1]


if sys.argv[1:] == ["full"]:
    for symbols in ([0, 1], [1, 2, 3, 4, 5]):
        check(symbols, 20, [millions * 10**6 for millions in (12, 24, 48, 100)])
else:
    check([0, 1], 3, [12 * 10**6, 25 * 10**6])
