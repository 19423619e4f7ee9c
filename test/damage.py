#!/usr/bin/env python3
"""Gives the built program a file that takes several rounds of pieces, whole and then damaged."""
from pathlib import Path

from harness import TABLE, run

ROWS = 400_000
PIECE = 1 << 18  # The size of a piece, for rows as short as these.
HEADER = b"n,note,square\n"

# Every third note spans lines that look like rows, so many pieces start from a wrong guess.
ROW_TEXTS = [
    b"%d,%s,%d\n" % (n, b'"a\n1,2,3\nb"' if n % 3 == 0 else b"plain", n * n) for n in range(ROWS)
]

DAMAGE = [
    (b"1,2\n", "a row has a different number of cells than the header, on line {}"),
    (
        b'1,a"b,2\n',
        "an unquoted cell contains a quote, on line {}"
        " (put the whole cell in quotes, and double any quote inside it)",
    ),
]


def outcome_of(text):
    """Runs it on a file and on a pipe, which have to agree."""
    Path(TABLE).write_bytes(text)
    options = ["--separator", "comma", "--print", "pairs"]
    on_file, on_pipe = run(*options, TABLE), run(*options, input=text)
    assert on_file == on_pipe, (on_file, on_pipe)
    return on_file


def row_at(offset):
    """Returns the row that has the byte at this offset from the header's end."""
    for row, text in enumerate(ROW_TEXTS):
        offset -= len(text)
        if offset < 0:
            return row


# The score was worked out in exact fractions.
whole = outcome_of(HEADER + b"".join(ROW_TEXTS))
assert whole == (0, f"column,with,shared,score\nn,square,{ROWS},0.968245685\n", ""), whole

# A round has 16 pieces. Later damage of another kind mustn't be the one that's reported.
cuts = [row_at(pieces * PIECE) + step for pieces in (1, 16, 33) for step in (0, 1)]
for row in [0, *cuts, ROWS]:
    before, after = HEADER + b"".join(ROW_TEXTS[:row]), b"".join(ROW_TEXTS[row:]) + b"1\r,2,3\n"
    line = before.count(b"\n") + 1
    for damage, message in DAMAGE:
        result = outcome_of(before + damage + after)
        assert result == (1, "", f"comove: {message.format(line)}\n"), (row, result)
