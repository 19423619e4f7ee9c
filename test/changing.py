#!/usr/bin/env python3
"""Stops the built program partway through a real file, changes the file, and lets it go on."""
import os
import signal
import subprocess
import sys
import time
from pathlib import Path

from harness import PROGRAM

ROWS = 100_000
NOTE = b"n" * 300  # This makes the file slow to read, but not to score.
TEXT = b"note,x,y\n" + (NOTE + b",1,1\n" + NOTE + b",2,2\n") * (ROWS // 2)
SCORED = (0, f"column,with,shared,score\nx,y,{ROWS},1.000000000\n", "")
COMMAND = [PROGRAM, "--print", "pairs"]
TABLE = Path("table.csv")

if not os.path.exists("/proc/self/io"):
    Path(os.environ["SKIP_FILE"]).write_text("can't see how much a process has read")
    sys.exit()


def start(arguments, stdin=None):
    pipe = subprocess.PIPE
    return subprocess.Popen(COMMAND + arguments, stdin=stdin, stdout=pipe, stderr=pipe, text=True)


def finish(process):
    stdout, stderr = process.communicate()
    return process.returncode, stdout, stderr


def redirected(mode, offset=0):
    with TABLE.open(mode, buffering=0) as file:
        file.seek(offset)
        return start([], file)


def stop_partway(process):
    """Lets it run in short bursts. Returns false if it got through the file in one of them."""
    while True:
        os.kill(process.pid, signal.SIGSTOP)
        state = os.waitid(os.P_PID, process.pid, os.WSTOPPED | os.WEXITED | os.WNOWAIT)
        if state.si_code != os.CLD_STOPPED:
            return False
        bytes_read = int(Path(f"/proc/{process.pid}/io").read_text().split()[1])
        if 500_000 < bytes_read < len(TEXT):
            return True
        os.kill(process.pid, signal.SIGCONT)
        time.sleep(0.001)


def run_while(launch, change):
    for _ in range(50):
        TABLE.unlink(missing_ok=True)  # Emptying it would wait for the disk.
        TABLE.write_bytes(b"\n" + TEXT)
        os.utime(TABLE, (1, 1))
        process = launch()
        if stop_partway(process):
            change()
            os.kill(process.pid, signal.SIGCONT)
            return finish(process)
        assert finish(process) == SCORED
    sys.exit("the program was never caught reading")


def write_at(offset, text):
    with TABLE.open("r+b") as file:
        file.seek(offset)
        file.write(text)


def add_and_keep_the_time():
    write_at(1 + len(TEXT), b"n,3,3\n")
    os.utime(TABLE, (1, 1))


def rename_another_over():
    Path("other.csv").write_bytes(b"x,y\n1,2\n2,1\n")
    os.rename("other.csv", TABLE)


CHANGES = {
    "overwritten": lambda: write_at(1, TEXT.replace(b"1,1", b"1,3")),
    "damaged": lambda: write_at(len(TEXT) - 1, b'"'),
    "cut short": lambda: os.truncate(TABLE, 100),
    "added to": add_and_keep_the_time,
}
RENAMES = {"renamed": lambda: TABLE.rename("moved.csv"), "renamed over": rename_another_over}

for way, name, launch in [
    ("named", TABLE, lambda: start([TABLE])),
    ("redirected", "standard input", lambda: redirected("rb")),
    ("open for writing too", "standard input", lambda: redirected("r+b")),
    ("partly read", "standard input", lambda: redirected("rb", offset=1)),
]:
    refused = (2, "", f'comove: "{name}": changed while it was read\n')
    for changes, expected in [(CHANGES, refused), (RENAMES, SCORED)]:
        for what, change in changes.items():
            result = run_while(launch, change)
            assert result == expected, (way, what, result)

# Writing to a named pipe changes its time, which is no reason to refuse it.
os.mkfifo("pipe")
process = start(["pipe"])
Path("pipe").write_bytes(TEXT)
assert finish(process) == SCORED
