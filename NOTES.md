# Notes

No question about the spec is open.

## Rules that must always hold
1. The number of rows that two columns share is exact, however tall the table is or late a column starts.
2. A score uses only the rows where both columns have values. By every method, it's within 0.000000001 of the plain calculation on the cells' nearest 64-bit floats, whatever the table's shape, and however large, small or far from zero those are. A far-out row, such as one of totals, is data like any other.
3. A rank score depends only on the order of the two columns' values in the rows that they share. Values tie only if they're read as the same number, and rows are never sampled.
4. A pair gets no score if it shares too few rows, or if either column is constant on those rows. Every other pair gets one, so every method scores just the same pairs, with the same shared row counts.
5. Every dropped column names a kept one that it closely follows by the chosen method's score: its strongest match among the kept columns that were considered before it and that meet the threshold and the coverage. A column that `--drop` names is considered after all of the others, so it stands for none of them, and they get just the verdicts that they'd get without it. Naming it changes no score and no shared row count. It's dropped, or else the run is refused and prints nothing on standard output.
6. No column goes missing: each one is kept, dropped, or named as not numeric.
7. A table is never scored, even in part, if it's damaged, if its file is seen to change while it's read, or if several separators fit it and `--separator` doesn't choose one. Damage is reported with its line number.

## Other rules
### Reading
- Empty lines, a byte-order mark and spaces around a cell's contents are ignored. A line of spaces is a row, and a space outside a cell's quotes is damage. Bytes that aren't UTF-8 are shown as U+FFFD.
- `inf`, a number too large for a 64-bit float, and a number with a comma or a unit in it count as text.
- A column name that's empty or repeated gets its position added, as in `price#7`.
- The first 20 rows, which decide whether a separator fits, include the header and leave out empty lines. A row that's damaged under a separator doesn't count for it, and a stray quote hides the rows after it. A ditto mark doesn't count against tabs.
- If no separator fits, the one that splits the header into the most cells is used. A first line that nothing splits is taken for a title if a later one is split, and the table is refused as damaged, however many would fit the lines below it.
- A file has changed if its size or modification time at the end of the reading isn't what it was at the opening, even if it only grew. That goes for a file that's redirected to standard input too. One that's only renamed, or has another renamed over it, is scored as it was when opened.
- A ditto mark is reported as a quote in an unquoted cell, on its own line. The end of the input counts as a line's end.

### Refusals
- Only the first of these is reported: a file that changed, a table that several separators fit, an empty or damaged table, `--drop` names that aren't those of numeric columns, and named columns that follow no kept one.
- A refusal of `--drop` has a line for each name at fault, whatever order they were given in. A column with no score, such as a constant one, follows no other, so naming it is always refused.
- `--drop` takes the next argument as its name, even one that starts with a dash. A name with control characters or direction marks can be given as the report shows it, or as `--print columns` does. If several columns are shown alike, it means the one that has exactly that name, and is refused if none has.

### The report
- A column with no score is kept, with a note that says why.
- Of kept columns that a dropped one follows equally strongly, it names the one that was considered first.
- Pairs of equal strength are listed with the most shared rows first, and then in the table's order.
- The heat map leaves out columns that have no score at all. Each line is labelled with its first column's whole name, and `+N` if it holds N more.

### Time and memory, on four cores
- One far-out row may make a table of 2,000 columns by 50,000 rows take about three times as long, or about 2 s longer if that's more.
- At that size, rising meter readings beside columns that have only the last 1,000 rows take at most about 5 s by `pearson`.
- By `pearson`, time and memory grow about in step with the rows, up to at least 100 million, for flags and for ratings from 1 to 5.
- `spearman` and `both` take at most about 30 s for slow/make_load.py's table of 2,000 columns by 10,000 rows, and not much more than five times as long for five times the rows. With no gaps and 50,000 rows they take at most about 15 s. All of those fit in 4 GB.
