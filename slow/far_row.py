#!/usr/bin/env python3
"""Times the built program, $PROGRAM, on 2,000 columns by 50,000 rows, with one far-out row added."""
import os
import random
import subprocess
import sys
import tempfile
import time
from pathlib import Path

MOST_TIMES_AS_LONG = 3
OR_SECONDS_LONGER = 2

make_load = [sys.executable, Path(__file__).with_name("make_load.py"), "2000", "50000"]
header, *lines = subprocess.check_output(make_load, text=True).splitlines(keepends=True)
totals = [0.0] * len(header.split(","))
for line in lines:
    for at, cell in enumerate(line[:-1].split(",")):
        if cell and not cell.isalpha():
            totals[at] += float(cell)


def seconds_for(rows):
    with tempfile.NamedTemporaryFile("w") as file:
        file.writelines([header, *rows])
        file.flush()
        times = []
        for _ in range(3):
            start = time.monotonic()
            subprocess.run([os.environ["PROGRAM"], file.name], stdout=subprocess.DEVNULL, check=True)
            times.append(time.monotonic() - start)
    return min(times)


rng = random.Random(1)
plain = seconds_for(lines)
print(f"no far-out row: {plain:.2f} s")
for name, row, step, cell_for in [
    ("whole totals under half the columns", len(lines), 2, round),
    ("whole totals under every column", len(lines), 1, round),
    ("17-digit totals above half the columns", 0, 2, float),
    ("17-digit totals above every column", 0, 1, float),
    ("1e300 amid half the columns", len(lines) // 2, 2, lambda _: 1e300),
    ("-9999 amid a third of the columns", len(lines) // 3, 3, lambda _: -9999),
    ("any sizes amid half the columns", 777, 2, lambda _: int(10 ** rng.uniform(0, 12))),
]:
    cells = ["" if at % step else str(cell_for(total)) for at, total in enumerate(totals)]
    seconds = seconds_for([*lines[:row], ",".join(cells) + "\n", *lines[row:]])
    print(f"{name}: {seconds:.2f} s")
    assert seconds <= max(MOST_TIMES_AS_LONG * plain, plain + OR_SECONDS_LONGER)
