#!/usr/bin/env python3
"""Times the built program, $PROGRAM, on 2,000 columns by 50,000 rows, with one far-out row added."""
import random
from pathlib import Path
from tempfile import NamedTemporaryFile

from loads import write_load
from harness import measure, write_lines

MOST_TIMES_AS_LONG = 3
OR_SECONDS_LONGER = 2

with NamedTemporaryFile() as load:
    write_load(load.name, "2000", "50000")
    header, *lines = Path(load.name).read_text().splitlines()

totals = [0.0] * len(header.split(","))
for line in lines:
    for at, cell in enumerate(line.split(",")):
        if cell and not cell.isalpha():
            totals[at] += float(cell)


def seconds_for(rows):
    """Returns the best of three runs."""
    with NamedTemporaryFile() as file:
        write_lines([header, *rows], file.name)
        return min(measure(file.name).seconds for _ in range(3))


rng = random.Random(1)
plain = seconds_for(lines)
print(f"no far-out row: {plain:.2f} s")
for name, row, step, cell_for in [
    ("whole totals under half the columns", len(lines), 2, round),
    ("whole totals under every column", len(lines), 1, round),
    ("17-digit totals above half the columns", 0, 2, float),
    ("17-digit totals above every column", 0, 1, float),
    ("1e300 amid half the columns", len(lines) // 2, 2, lambda _: 1e300),
    ("-9999 amid a third of the columns", len(lines) // 3, 3, lambda _: -9999),
    ("any sizes amid half the columns", 777, 2, lambda _: int(10 ** rng.uniform(0, 12))),
]:
    cells = ["" if at % step else str(cell_for(total)) for at, total in enumerate(totals)]
    seconds = seconds_for([*lines[:row], ",".join(cells), *lines[row:]])
    print(f"{name}: {seconds:.2f} s")
    assert seconds <= max(MOST_TIMES_AS_LONG * plain, plain + OR_SECONDS_LONGER)
