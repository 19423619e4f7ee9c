#!/usr/bin/env python3
"""Checks the time and memory that the built program, $PROGRAM, takes by rank on four cores."""
import os
import subprocess
import sys
import tempfile
import time
from pathlib import Path

METHODS = ["spearman", "both"]
MOST_BYTES = 4e9


def measure(*shape):
    """Returns the seconds that each method takes on one of make_load.py's tables."""
    make_load = [sys.executable, Path(__file__).with_name("make_load.py"), *shape]
    times = []
    with tempfile.NamedTemporaryFile() as file:
        subprocess.run(make_load, stdout=file, check=True)
        for method in METHODS:
            start = time.monotonic()
            command = [os.environ["PROGRAM"], file.name, "--method", method]
            _, status, usage = os.wait4(subprocess.Popen(command, stdout=subprocess.DEVNULL).pid, 0)
            seconds, peak = time.monotonic() - start, 1024 * usage.ru_maxrss
            print(f"{' '.join(shape)}, {method}: {seconds:.1f} s, {peak / 1e6:.0f} MB", flush=True)
            assert status == 0 and peak <= MOST_BYTES
            times.append(seconds)
    return times


mixed = measure("2000", "10000")
assert max(mixed) <= 30
assert all(tall <= 6 * short for tall, short in zip(measure("2000", "50000"), mixed))
assert max(measure("2000", "50000", "full")) <= 15
measure("7", "5000000")
