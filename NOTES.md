# Notes

## Open questions about the spec
- **Which correlation?** Pearson's, unless `--method` asks for Spearman's or the weaker of the two. A column that falls as another rises follows it just as closely, so strength ignores the sign.
- **How few shared rows are too few, and how close is close?** Fewer than 10 rows, and a strength of 0.9 or more. Both are options.
- **Should a constant column be dropped?** It's useless, but every dropped column has to name one that it follows, and a constant one has no score. So it's kept, and pointed out.
- **Is a strong score on a sliver of a column enough to drop it?** No. The kept column has to have values in at least half of the rows where the dropped one does. That's an option too.

## Rules that must always hold
1. The number of rows that two columns share is exact, however tall the table is or late a column starts. Rule 2 holds for those tables too.
2. A score uses only the rows where both columns have values, and is within 0.000000001 of the plain calculation on the cells' nearest 64-bit floats, however large, small or far from zero those are. A far-out row, such as one of totals, is data like any other.
3. A pair gets no score if it shares too few rows, or if either column is constant on those rows. Every other pair gets one. So every method scores just the same pairs, with the same shared row counts.
4. Every dropped column names a kept one that it closely follows by the chosen method's score: its strongest match among the kept columns that were considered before it and that meet the threshold and the coverage. A column that `--drop` names is considered after all of the others.
5. No column goes missing: each one is kept, dropped, or named as not numeric.
6. A damaged table is refused with its line number, and is never scored in part.
7. A file that's seen to change while it's read gets no scores.
8. A rank score depends only on the order of the two columns' values in the rows that they share. Values tie only if they're read as the same number, and rows are never sampled. Rule 2's tolerance holds for it, and for the score of `both`.
9. A column that `--drop` names is dropped and stands for no other, or else the run is refused and prints nothing on standard output. The other columns get just the verdicts that they'd get if the named ones weren't in the table.
10. Naming a column changes no score and no shared row count.
11. A table that several separators fit is never scored unless `--separator` chooses one.

## Other rules
- Empty lines, a byte-order mark and spaces around a cell's contents are ignored. A line of spaces is a row, and a space outside a cell's quotes is damage. Bytes that aren't UTF-8 are shown as U+FFFD.
- The first 20 rows, which decide whether a separator fits, include the header and leave out empty lines. A row that's damaged under a separator doesn't count for it, and a stray quote hides the rows after it. The refusal of a table that several fit comes after that of a changed file, and ahead of damage and of `--drop`'s names.
- A ditto mark is refused with the message for a quote in an unquoted cell, and the end of the input counts as a line's end. Only when the separator is being guessed is it taken for an opening quote, so that it doesn't count against tabs.
- If no separator fits, the one that splits the header into the most cells is used. A first line that nothing splits is taken for a title if a later one is split, and the table is refused as damaged, however many would fit the lines below it.
- A file is refused if its size or modification time changes between its opening and the end of its reading, even if it only grows. That comes before any report of damage. Renaming isn't a change.
- Each cell is read to the nearest 64-bit float, so a column of consecutive 19-digit ids may be called constant.
- `inf`, a number too large for a 64-bit float, and a number with a comma or a unit in it count as text.
- A column name that's empty or repeated gets its position added, as in `price#7`.
- `--drop` takes the next argument as its name, even one that starts with a dash. A name with control characters or direction marks can be given as the report shows it, or as `--print columns` does. If several columns are shown alike, it means the one that has exactly that name, and is refused if none has.
- The owner has settled that it's right to refuse a `--drop` column that closely follows no kept one, whatever is being printed (rules 4 and 9). So a column with no score, such as a constant one, can never be named.
- A refusal has a line for each name at fault, whatever order they were given in. Names that aren't those of numeric columns are refused before any scoring, and so ahead of columns that follow no kept one.
- Of kept columns that a dropped one follows equally strongly, it names the one that was considered first.
- Pairs of equal strength are listed with the most shared rows first, and then in the table's order.
- The owner has settled that one far-out row may make a table of 2,000 columns by 50,000 rows take about three times as long, or about 2 s longer if that's more.
- At that size, rising meter readings beside columns that have only the last 1,000 rows take at most about 5 s by `pearson`, on four cores.
- By `pearson`, time and memory grow about in step with the rows, up to at least 100 million, for flags and for ratings from 1 to 5.
- On four cores, `spearman` and `both` take at most about 30 s for the mixed table of 2,000 columns by 10,000 rows, and not much more than five times as long for five times the rows. With no gaps and 50,000 rows they take at most about 15 s. All of those fit in 4 GB.
- The heat map leaves out columns that have no score at all. Each line is labelled with its first column's whole name, and `+N` if it holds N more.
