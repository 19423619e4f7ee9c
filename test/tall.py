#!/usr/bin/env python3
"""Checks rank scores on a table that's so tall that the sums of its ranks pass 64 bits."""
import csv
import math
import os
import subprocess
from collections import Counter
from itertools import compress
from operator import mul

ROWS = 3_300_000
rows = range(ROWS)
table = {
    "rising": list(rows),
    "falling": [None if row % 101 == 0 else -row * row for row in rows],
    "noisy": [None if row % 97 == 0 else row // 1000 + row * 7919 % 2003 for row in rows],
}
with open("table.csv", "w", newline="") as file:
    writer = csv.writer(file)
    writer.writerow(table)
    writer.writerows(zip(*table.values()))


def centered_ranks(values):
    """Twice each value's mean rank, less twice the mean of them all."""
    rank_of, before = {}, 0
    for value, count in sorted(Counter(values).items()):
        rank_of[value] = (before + 1) + (before + count) - (len(values) + 1)
        before += count
    return list(map(rank_of.get, values))


command = [os.environ["PROGRAM"], "table.csv", "--method", "spearman", "--print", "pairs"]
pairs = list(csv.reader(subprocess.check_output(command, encoding="utf-8").splitlines()[1:]))
assert len(pairs) == 3 and pairs[0][3] == "-1.000000000", pairs
for first, second, shared, score in pairs:
    kept = [x is not None and y is not None for x, y in zip(table[first], table[second])]
    xs, ys = (centered_ranks(list(compress(table[name], kept))) for name in (first, second))
    exact = sum(map(mul, xs, ys)) / math.sqrt(sum(map(mul, xs, xs)) * sum(map(mul, ys, ys)))
    assert int(shared) == len(xs) and abs(float(score) - exact) <= 1e-9, (first, second, score, exact)
