#!/usr/bin/env python3
"""Checks the time and memory that the built program, $PROGRAM, takes by rank on four cores."""
from tempfile import NamedTemporaryFile

from loads import write_load
from harness import measure

METHODS = ["spearman", "both"]
MOST_BYTES = 4e9


def seconds_for(*shape):
    """Returns the seconds that each method takes on one of make_load.py's tables."""
    times = []
    with NamedTemporaryFile() as file:
        write_load(file.name, *shape)
        for method in METHODS:
            run = measure(file.name, "--method", method)
            seconds, peak = run.seconds, run.peak_bytes
            print(f"{' '.join(shape)}, {method}: {seconds:.1f} s, {peak / 1e6:.0f} MB", flush=True)
            assert peak <= MOST_BYTES
            times.append(seconds)
    return times


mixed = seconds_for("2000", "10000")
assert max(mixed) <= 30
assert all(tall <= 6 * short for tall, short in zip(seconds_for("2000", "50000"), mixed))
assert max(seconds_for("2000", "50000", "full")) <= 15
seconds_for("7", "5000000")
