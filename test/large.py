#!/usr/bin/env python3
"""Checks all that the built program prints for wide tables and a long one, by exact arithmetic.

It takes the number of rows in the wide tables, which is 1,000 by default.
"""
import csv
import random
import sys

import plain
from harness import TABLE, Pair, check_pair, lines_of, read_pairs, run, write_table

THRESHOLD = 0.9
rng = random.Random(1)


def make_column(signal):
    """Whole numbers that follow a signal. Some columns are sparse, offset or have an outlier."""
    slope = rng.choice([-1, 1, 1, 3])
    noise = rng.choice([0, 300, 1000, 5000])
    offset = rng.choice([0, 0, 0, 1_700_000_000_000])
    gaps = rng.choice([0, 0.05, 0.05, 0.3, 0.6, 0.95])
    draw = rng.random
    cells = [None if draw() < gaps else offset + slope * x + int(noise * draw()) for x in signal]
    if draw() < 0.05:
        cells[rng.randrange(len(cells))] = 10**15
    return cells


def make_table(width, rows, families):
    signals = [[int(rng.gauss(0, 1000)) for _ in range(rows)] for _ in range(families)]
    table = {f"c{at}": make_column(rng.choice(signals)) for at in range(width - 1)}
    table["constant"] = [7] * rows
    return table


def arguments(method, output, named=(), path=TABLE):
    drops = [word for name in named for word in ("--drop", name)]
    return [path, "--method", method.__name__, "--print", output, *drops]


def pair_lines_of(method, named=()):
    return lines_of(*arguments(method, "pairs", named))[1:]


def verdicts_of(method, named=(), path=TABLE):
    return list(csv.reader(lines_of(*arguments(method, "columns", named, path))[1:]))


def check_score(method, table, pair):
    check_pair(pair, *plain.answer(method, table[pair.first], table[pair.second]))


def check_pairs(method, table, pair_lines, sample_size):
    """Every pair is listed, and a sample of them have the right scores."""
    assert len(pair_lines) == len(table) * (len(table) - 1) // 2
    for pair in read_pairs(rng.sample(pair_lines, sample_size)):
        check_score(method, table, pair)


def check_verdicts(method, table, verdicts):
    """Every column is listed, and each that's dropped closely follows a kept one."""
    assert [row[0] for row in verdicts] == list(table)
    kept = {row[0] for row in verdicts if row[1] == "keep"}
    assert "constant" in kept and len(kept) < len(table)
    for name, verdict, leader, shared, score in verdicts:
        if verdict != "keep":
            assert leader in kept and abs(float(score)) >= THRESHOLD, name
            check_score(method, table, Pair(name, leader, shared, score))


def check_report(method, table, verdicts):
    """The report has the table's size and a map, and keeps as many columns as the verdicts do."""
    rows, kept = len(table["constant"]), sum(row[1] == "keep" for row in verdicts)
    report = lines_of(*arguments(method, "report"))
    assert report[0].startswith(f"{rows:,} rows, {len(table):,} numeric columns")
    assert "Heat map" in report and f"Keep {kept:,} columns" in report


def strong_matches(table, pairs):
    """Returns the count and score of each pair that meets the threshold, by both of its names."""
    matches = {name: {} for name in table}
    for first, second, shared, score in pairs:
        if score and abs(float(score)) >= THRESHOLD:
            matches[first][second] = matches[second][first] = [shared, score]
    return matches


def verdicts_when_named(method, table, matches, named):
    """Works them out from the table without the named columns. Those with no leader get none."""
    counts = {name: len(cells) - cells.count(None) for name, cells in table.items()}
    write_table({name: cells for name, cells in table.items() if name not in named}, "others.csv")
    verdicts = {row[0]: row for row in verdicts_of(method, path="others.csv")}
    kept = [name for name, row in verdicts.items() if row[1] == "keep"]
    kept.sort(key=counts.get, reverse=True)
    for name in named:
        match = matches[name]
        close = [k for k in kept if k in match and 2 * int(match[k][0]) >= counts[name]]
        if close:
            leader = max(close, key=lambda k: abs(float(match[k][1])))
            verdicts[name] = [name, "drop", leader, *match[leader]]
    return verdicts


def check_naming(method, table, pair_lines, verdicts):
    """Gives --drop every leader and the constant column, and then fewer each time it's refused."""
    matches = strong_matches(table, read_pairs(pair_lines))
    named = {row[2] for row in verdicts if row[1] == "drop"} | {"constant"}
    while True:
        expected = verdicts_when_named(method, table, matches, named)
        at_fault = named - expected.keys()
        if not at_fault:
            break
        refused = run(*arguments(method, "columns", named))
        assert (refused.exit_code, refused.stdout) == (2, "")
        assert {line.split('"')[1] for line in refused.stderr.splitlines()} == at_fault
        named = named - at_fault

    assert named
    assert verdicts_of(method, named) == [expected[name] for name in table]
    assert pair_lines_of(method, named) == pair_lines


wide_rows = int(sys.argv[1]) if len(sys.argv) > 1 else 1000
for method, table_shape, sample_size in [
    (plain.pearson, dict(width=2000, rows=wide_rows, families=150), 3000),
    (plain.pearson, dict(width=7, rows=100 * wide_rows, families=1), 21),
    (plain.spearman, dict(width=2000, rows=wide_rows, families=150), 1000),
    (plain.both, dict(width=300, rows=wide_rows, families=20), 1000),
]:
    print(method.__name__, table_shape, flush=True)
    table = make_table(**table_shape)
    write_table(table)
    pair_lines, verdicts = pair_lines_of(method), verdicts_of(method)
    check_pairs(method, table, pair_lines, sample_size)
    check_verdicts(method, table, verdicts)
    check_report(method, table, verdicts)
    check_naming(method, table, pair_lines, verdicts)
