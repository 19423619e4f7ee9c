# comove

comove is for an analyst who has a wide table, and suspects that many of its columns say the same thing. It measures how closely each numeric column rises and falls with every other, using only the rows where both have values. Then it proposes which columns to drop, and names a kept column that stands for each one.

## Finding the columns to drop
Build the program, and give it a CSV file with a header row. Without a file, it reads standard input. This example uses the five rows of weather.csv, so it lowers the number of rows that a score needs.

    stet build -o tmp/comove
    tmp/comove weather.csv --min-shared 4 --top 2

```text
5 rows, 5 numeric columns, 5 of 10 pairs scored
A score needs 4 shared rows, on which neither column is constant.

Strongest pairs
    score  shared  column   with
   1.0000       4  celsius  fahrenheit
  -0.9893       4  celsius  heating

Heat map
     1
  1  \██   ·  fahrenheit
  2 ██ \-█ ·  celsius
  3   -█ \ ·  heating
  4  · · · \  wind
  · weak  ░░ 0.3+  ▒▒ 0.5+  ▓▓ 0.7+  ██ 0.9+  blank: no score
  A minus marks a negative score, and \ is a column with itself.

Drop 2 columns, at a strength of 0.9 or more
    score  shared  column      follows
   1.0000       4  fahrenheit  celsius
  -0.9893       4  heating     celsius

Keep 3 columns
  values  column   note
       5  celsius  stands for 2 others
       5  wind
       5  year     no score: constant

Not numeric: 1 column
  column  because
  town    row 1 has "Ayr, UK"
```

A *score* is a correlation, from -1 to 1, and its *strength* is its size without the sign. A pair gets no score if it shares too few rows, or if either column is constant on those rows. Columns are considered fullest first, and then from left to right. Each is kept unless it closely follows one that's already kept.

A cell is missing if it's empty or is `NA`, `NaN`, `-NaN`, `+NaN`, `null`, `N/A`, `#N/A`, `None`, `?`, `-` or `.`, in any case. A column that has any other text is listed as not numeric.

## Choosing a method
- **`pearson`**, the default, measures how near the values are to a straight line. It's much the quickest, but one row of totals can make unrelated columns look alike, and it can miss a skewed copy, such as a column's logarithm.
- **`spearman`** measures how well the two columns' orders agree, so it finds skewed copies and isn't misled by far-out rows. But two unrelated amounts that are zero in the same 80% of rows can score 0.98. Each pair is ranked on the rows that it shares, and equal values get the mean of their ranks. Columns in just the same or the opposite order score exactly 1 or -1.
- **`both`** takes whichever of those two scores has less strength, or 0 if their signs differ or either is 0. Choose it if dropping a column wrongly is worse than keeping a redundant one.

The chosen score is used everywhere. In shop.csv, a row of totals gives `visits` a score of 0.98 with `units` by Pearson's, so it would be dropped. By rank it's -0.05, so `both` keeps it.

    tmp/comove shop.csv --method both --print columns

```text
column,verdict,follows,shared,score
units,keep,,,
visits,keep,,,
sales,drop,units,13,0.999989439
month,not numeric,,,
```

## Naming a column to drop
If you can't use a column that's kept, name it with `--drop`, exactly as the report shows it. The others are then judged as if it weren't in the table, and one of them takes its place.

    tmp/comove weather.csv --min-shared 4 --drop celsius --print columns

```text
column,verdict,follows,shared,score
celsius,drop,fahrenheit,4,1.000000000
fahrenheit,keep,,,
heating,keep,,,
wind,keep,,,
year,keep,,,
town,not numeric,,,
```

The run is refused, whatever is being printed, if the name isn't a numeric column's or if that column closely follows no kept one. So `--drop wind` is refused here.

## Options
| Option | Default | Meaning |
|-|-|-|
| `--method NAME` | `pearson` | Score by value, by rank (`spearman`), or by the weaker of the two (`both`). |
| `--min-shared N` | 10 | Score a pair only if it shares N rows. |
| `--threshold X` | 0.9 | Drop a column whose score with a kept one is this strong, |
| `--coverage N` | 50 | if the kept one has values in N% of the rows where it does. |
| `--drop NAME` | | Drop this column, in favor of a kept one that it closely follows. It may be given several times. |
| `--top N` | 20 | List the N strongest pairs. |
| `--map-size N` | 32 | Draw the map in at most N lines. With more columns than that, neighbors share a line. 0 leaves it out. |
| `--print WHAT` | `report` | `pairs` prints every pair as CSV, to nine places, and `columns` prints every column's verdict. |
| `--separator NAME` | a guess | `comma`, `tab`, `semicolon` or `bar`. |

The program exits with 1 for an empty or damaged table. It exits with 2 for a wrong option, a table that several separators fit, a file that changes while it's read, or if it can't read or write.

## Limits
**Some tables need `--separator`.** A separator *fits* if it splits the header, and splits at least one other of the first 20 rows into as many cells. If several fit, as with `Sales, EUR;Cost, EUR` over `1.000,90;1.100,10`, the table is refused and they're named. If only a wrong one fits, it's used without warning, so a single column of `1,5` under `Height, m` is read as two.

**Quotes can join the rows of a tab-separated table.** An opening quote that's directly followed by a tab or a line's end is refused as damage, since it's likely to be a ditto mark. Any other starts a quoted cell, as in CSV. So a cell such as `"big` runs on to a later `6"`, and the rows between them are lost without warning.

**Don't change a file while it's read.** It's refused if its size or modification time changes. But the program can't notice a change that keeps both, one that a network disk hasn't reported yet, or one to a file that comes through a pipe. Nor can it tell that a file is only half written.

**Numbers are read to about 16 digits,** as 64-bit floats. Those that differ only after that, as 19-digit ids may, can count as equal.

**The table's numbers are held in memory,** and so is its text if it comes through a pipe. Time and memory also grow with the square of the number of numeric columns. By rank, a table of more than two billion rows may stop the program. These figures are for four cores with AVX-512, and `pearson` takes about twice as long with only AVX2.

| Table | `pearson` | `spearman` or `both` |
|-|-|-|
| 2,000 mixed columns by 10,000 rows | 0.45 s, 170 MB | 9 s, 360 MB |
| 2,000 mixed columns by 50,000 rows | 1.5 s, 455 MB | 45 s, 1.7 GB |
| 10,000 mixed columns by 500 rows | 2.4 s, 635 MB | 20 s, up to 1.3 GB |
| 20 columns of 1 to 5 by 100 million rows | 9 s, 2.3 GB | not measured |

**Some tables are slower.** Ranks are slowest for columns with both gaps and many distinct values, and such floats take about two minutes at 2,000 columns by 50,000 rows. `pearson` takes 7 to 23 s at that size if many columns vary far less on the rows that they share than on the others. That happens when a column has several far-out cells, changes its units partway down or rises steadily to eight digits, beside columns that are empty in those rows. It also happens when a column is 0 just where the others have values.

## What's proved and what's only tested
### Proved
These hold for every run that finishes. The rules about scores and verdicts are proved of the columns as they were read, and there a column is constant if the least and greatest values that were found in it are equal.
- The number of rows is exact by CSV's rules for quotes, if the file doesn't change, and each numeric column has that many cells.
- Each of the header's columns is kept, dropped or named as not numeric, and only once.
- Shared row counts are exact.
- A pair gets no score if it shares too few rows, or if either column is constant.
- Scores aren't mixed up between pairs, even in the list of the strongest, and a pair's score is the same either way around.
- A rank score comes from exact sums of the right ranks. A pair that shares enough rows, and has no constant column, gets one if and only if both columns vary on those rows.
- The score for `both` is the weaker of the other two, or 0 if their signs differ or either is 0.
- Every dropped column names a kept one with which it meets the threshold and the coverage. That's its strongest such match among the kept columns that were considered before it, and a column is kept only if it has none.
- `--drop` accepts any numeric column's exact name, takes no column that wasn't named, and changes no score. A named column is dropped and stands for no other, unless it closely follows no kept one, in which case the run is refused. Given the same scores, the others get the verdicts that they'd get without it.
- The sums of 16-bit numbers don't overflow. That relies on a limit on the numbers that are made from floats, which is checked on every run.

### Only tested
- **The scores' values are only tested.** Under every method, they're within 0.000000001 of a plain version that uses exact arithmetic, even for huge, tiny and nearly constant columns. The tests also check that every method scores the same pairs, that columns in the same order score exactly 1 by rank, and that leaving a column out doesn't change the others' verdicts.
- **Reading is only tested,** apart from the counts above. That covers the options, the header, choosing the separator, telling which columns are numeric, giving each cell its number and its row, and finding each column's least and greatest values.
- **Refusing a damaged, ambiguous or changing table is only tested.** So is matching a `--drop` name that has control characters or direction marks.
- **What's printed is only tested,** including which pairs are the strongest, and the heat map's order.
- **Time and memory are only tested.**

## Working on it
Run `stet prove --thorough` and then `stet test --thorough --scripts`, which needs Python. The scripts in slow/ check the largest tables, as in `PROGRAM=tmp/comove slow/full_size.sh`. NOTES.md has the rules that a change has to keep.

src/main.stet is the command, and its tests are in src/main.tests and src/command/. A table goes through these steps:
1. src/dataset.stet reads it into columns, on all cores.
2. src/pearson.stet scores pairs by value. src/centering.stet maps each column to whole numbers, src/outliers.stet sets aside a far-out cell, and src/bands.stet takes masked sums with SIMD, for tiles of pairs. If rounding may have spoiled a pair's sums, src/careful.stet redoes it.
3. src/spearman.stet scores pairs by rank, if the method needs that.
4. src/selection.stet decides which columns to keep, and src/report.stet or src/export.stet prints the answer.
