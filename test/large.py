#!/usr/bin/env python3
"""Runs the built program on a wide table and a tall one, and checks it by exact arithmetic."""
import csv
import math
import os
import random
import subprocess
import sys
from fractions import Fraction
from operator import mul

TOLERANCE = 1e-9
rng = random.Random(1)


def make_column(signal):
    """Whole numbers that follow a signal. Some columns are sparse, offset or have an outlier."""
    slope = rng.choice([-1, 1, 1, 3])
    noise = rng.choice([0, 300, 1000, 5000])
    offset = rng.choice([0, 0, 0, 1_700_000_000_000])
    gaps = rng.choice([0, 0.05, 0.05, 0.3, 0.6, 0.95])
    draw = rng.random
    cells = [None if draw() < gaps else offset + slope * x + int(noise * draw()) for x in signal]
    if draw() < 0.05:
        cells[rng.randrange(len(cells))] = 10**15
    return cells


def make_table(width, rows, families):
    signals = [[int(rng.gauss(0, 1000)) for _ in range(rows)] for _ in range(families)]
    table = {f"c{at}": make_column(rng.choice(signals)) for at in range(width - 1)}
    table["constant"] = [7] * rows
    save("table.csv", table)
    return table


def save(path, table):
    with open(path, "w", newline="") as file:
        writer = csv.writer(file)
        writer.writerow(table)
        writer.writerows(zip(*table.values()))


def pearson(xs, ys):
    def comoment(a, b):
        return len(a) * sum(map(mul, a, b)) - sum(a) * sum(b)

    top, bottom = comoment(xs, ys), comoment(xs, xs) * comoment(ys, ys)
    return math.copysign(math.sqrt(Fraction(top * top, bottom)), top) if bottom else None


def doubled_ranks(values):
    order = sorted(values)
    last = dict(zip(order, range(1, len(order) + 1)))
    first = dict(zip(reversed(order), range(len(order), 0, -1)))
    return [first[value] + last[value] for value in values]


def spearman(xs, ys):
    return pearson(doubled_ranks(xs), doubled_ranks(ys))


def both(xs, ys):
    by_value, by_rank = pearson(xs, ys), spearman(xs, ys)
    if by_value is None:
        return None
    return min(by_value, by_rank, key=abs) if by_value * by_rank > 0 else 0


def exact(method, x_cells, y_cells):
    """Returns the number of shared rows, and the correlation or None."""
    shared = [(x, y) for x, y in zip(x_cells, y_cells) if x is not None and y is not None]
    n = len(shared)
    if n < 10:
        return n, None
    return n, method(*zip(*shared))


def check_pair(method, table, first, second, shared, score):
    n, correlation = exact(method, table[first], table[second])
    case = (method.__name__, first, second, shared, score, n, correlation)
    assert int(shared) == n, case
    assert (score == "") == (correlation is None), case
    assert score == "" or abs(float(score) - correlation) <= TOLERANCE, case


def command(method, output, named=(), path="table.csv"):
    drops = [word for name in named for word in ("--drop", name)]
    return [os.environ["PROGRAM"], path, "--method", method.__name__, "--print", output, *drops]


def run(*args, **options):
    return subprocess.check_output(command(*args, **options), encoding="utf-8").splitlines()


def check_naming(method, table, pairs, named):
    """Checks --drop against the table without those columns, with fewer each time it's refused."""
    counts = {name: len(cells) - cells.count(None) for name, cells in table.items()}
    matches = {name: {} for name in table}
    for first, second, shared, score in csv.reader(pairs):
        if score and abs(float(score)) >= 0.9:
            matches[first][second] = matches[second][first] = [shared, score]

    while True:
        save("others.csv", {name: cells for name, cells in table.items() if name not in named})
        rows = csv.reader(run(method, "columns", path="others.csv")[1:])
        expected = {row[0]: row for row in rows}
        kept = [name for name, row in expected.items() if row[1] == "keep"]
        kept.sort(key=counts.get, reverse=True)
        for name in named:
            match = matches[name]
            close = [k for k in kept if k in match and 2 * int(match[k][0]) >= counts[name]]
            if close:
                leader = max(close, key=lambda k: abs(float(match[k][1])))
                expected[name] = [name, "drop", leader, *match[leader]]

        at_fault = named - expected.keys()
        if not at_fault:
            break
        refused = subprocess.run(command(method, "columns", named), capture_output=True, text=True)
        assert (refused.returncode, refused.stdout) == (2, "")
        assert {line.split('"')[1] for line in refused.stderr.splitlines()} == at_fault
        named = named - at_fault

    assert named
    assert list(csv.reader(run(method, "columns", named)[1:])) == [expected[name] for name in table]
    assert run(method, "pairs", named)[1:] == pairs


def check(method, width, rows, families, sampled_pairs):
    table = make_table(width, rows, families)

    pairs = run(method, "pairs")[1:]
    assert len(pairs) == width * (width - 1) // 2
    for pair in csv.reader(rng.sample(pairs, sampled_pairs)):
        check_pair(method, table, *pair)

    verdicts = list(csv.reader(run(method, "columns")[1:]))
    assert [row[0] for row in verdicts] == list(table)
    kept = {row[0] for row in verdicts if row[1] == "keep"}
    assert "constant" in kept and len(kept) < width
    for name, verdict, leader, shared, score in verdicts:
        if verdict != "keep":
            assert leader in kept and abs(float(score)) >= 0.9, name
            check_pair(method, table, name, leader, shared, score)

    report = run(method, "report")
    assert report[0].startswith(f"{rows:,} rows, {width:,} numeric columns")
    assert "Heat map" in report and f"Keep {len(kept):,} columns" in report

    leaders = {row[2] for row in verdicts if row[1] == "drop"}
    check_naming(method, table, pairs, leaders | {"constant"})


wide_rows = int(sys.argv[1]) if len(sys.argv) > 1 else 1000
check(pearson, width=2000, rows=wide_rows, families=150, sampled_pairs=3000)
check(pearson, width=7, rows=100 * wide_rows, families=1, sampled_pairs=21)
check(spearman, width=2000, rows=wide_rows, families=150, sampled_pairs=1000)
check(both, width=300, rows=wide_rows, families=20, sampled_pairs=1000)
