"""For the scripts in test/ and slow/: writes tables, runs $PROGRAM and checks its pairs."""
import csv
import os
import subprocess
import time
from collections import namedtuple

PROGRAM = os.environ["PROGRAM"]
TABLE = "table.csv"
TOLERANCE = 1e-9

Outcome = namedtuple("Outcome", "exit_code stdout stderr")

# `work_seconds` is the time on all cores together, which other work on the machine hardly changes.
Measured = namedtuple("Measured", "stdout seconds work_seconds peak_bytes")

# The fields are text, as they were printed.
Pair = namedtuple("Pair", "first second shared score")


def write_table(columns, path=TABLE):
    """Takes each column's cells by its name, with None for a missing one."""
    with open(path, "w", newline="") as file:
        writer = csv.writer(file)
        writer.writerow(columns)
        writer.writerows(zip(*columns.values()))


def write_lines(lines, path=TABLE, mode="w"):
    """Takes rows that are text already, without their line endings."""
    with open(path, mode) as file:
        file.writelines(line + "\n" for line in lines)


def run(*arguments, input=None):
    """Runs the program, which may fail."""
    done = subprocess.run([PROGRAM, *arguments], input=input, capture_output=True)
    return Outcome(done.returncode, done.stdout.decode(), done.stderr.decode())


def measure(*arguments):
    """Runs the program, which has to succeed."""
    start = time.monotonic()
    with subprocess.Popen([PROGRAM, *arguments], stdout=subprocess.PIPE) as process:
        stdout = process.stdout.read()
        _, status, usage = os.wait4(process.pid, 0)
    seconds = time.monotonic() - start
    assert status == 0, (arguments, status)
    return Measured(stdout.decode(), seconds, usage.ru_utime, 1024 * usage.ru_maxrss)


def lines_of(*arguments):
    """Returns what a run prints."""
    return measure(*arguments).stdout.splitlines()


def read_pairs(lines):
    """Reads lines from below the header, one at a time, since there may be millions."""
    return map(Pair._make, csv.reader(lines))


def check_pair(pair, shared, correlation):
    """The count is exact, and the score is within the tolerance. None stands for no score."""
    case = (pair, shared, correlation)
    assert int(pair.shared) == shared, case
    assert (pair.score == "") == (correlation is None), case
    assert pair.score == "" or abs(float(pair.score) - correlation) <= TOLERANCE, case
