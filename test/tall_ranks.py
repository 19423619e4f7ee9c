#!/usr/bin/env python3
"""Checks rank scores on a table that's so tall that the sums of its ranks pass 64 bits."""
import plain
from harness import TABLE, check_pair, lines_of, read_pairs, write_table

ROWS = 3_300_000
rows = range(ROWS)
table = {
    "rising": list(rows),
    "falling": [None if row % 101 == 0 else -row * row for row in rows],
    "noisy": [None if row % 97 == 0 else row // 1000 + row * 7919 % 2003 for row in rows],
}
write_table(table)

pairs = list(read_pairs(lines_of(TABLE, "--method", "spearman", "--print", "pairs")[1:]))
assert len(pairs) == 3 and pairs[0].score == "-1.000000000", pairs
for pair in pairs:
    check_pair(pair, *plain.answer(plain.spearman, table[pair.first], table[pair.second]))
