# comove

Finds the columns of a table that move together. It correlates every numeric column with every other, using only the rows where both have values. Then it prints the strongest pairs, a heat map with related columns side by side, and the columns to drop and to keep.

    stet build -o tmp/comove
    tmp/comove weather.csv --min-shared 4 --top 2

```text
5 rows, 5 numeric columns, 5 of 10 pairs scored
A score needs 4 shared rows, on which neither column is constant.

Strongest pairs
    score  shared  column   with
   1.0000       4  celsius  fahrenheit
  -0.9893       4  celsius  heating

Heat map
     1
  1  \██   ·  fahrenheit
  2 ██ \-█ ·  celsius
  3   -█ \ ·  heating
  4  · · · \  wind
  · weak  ░░ 0.3+  ▒▒ 0.5+  ▓▓ 0.7+  ██ 0.9+  blank: no score
  A minus marks a negative score, and \ is a column with itself.

Drop 2 columns, at a strength of 0.9 or more
    score  shared  column      follows
   1.0000       4  fahrenheit  celsius
  -0.9893       4  heating     celsius

Keep 3 columns
  values  column   note
       5  celsius  stands for 2 others
       5  wind
       5  year     no score: constant

Not numeric: 1 column
  column  because
  town    row 1 has "Ayr, UK"
```

## Using it
The input is a CSV file with a header row, or standard input. A cell is missing if it's empty or is `NA`, `NaN`, `-NaN`, `+NaN`, `null`, `N/A`, `#N/A`, `None`, `?`, `-` or `.`, in any case. A column that has any other text is listed as not numeric.

A *score* is Pearson's correlation, unless you choose another method, and its *strength* is its size without the sign. A pair gets no score if it shares too few rows, or if either column is constant on those rows.

Columns are considered fullest first, and then from left to right. Each is kept unless it closely follows one that's already kept.

| Option | Default | Meaning |
|-|-|-|
| `--method NAME` | `pearson` | Score by value, by rank (`spearman`), or by the weaker of the two (`both`). |
| `--min-shared N` | 10 | Score a pair only if it shares N rows. |
| `--threshold X` | 0.9 | Drop a column whose score with a kept one is this strong, |
| `--coverage N` | 50 | if the kept one has values in N% of the rows where it does. |
| `--drop NAME` | | Drop this column, in favor of a kept one that it closely follows. It may be given several times. |
| `--top N` | 20 | List the N strongest pairs. |
| `--map-size N` | 32 | Draw the map in at most N lines. With more columns than that, neighbors share a line. 0 leaves it out. |
| `--print WHAT` | `report` | `pairs` prints every pair as CSV, to nine places, and `columns` prints every column's verdict. |
| `--separator NAME` | a guess | `comma`, `tab`, `semicolon` or `bar`. |

It exits with 1 for an empty or damaged table, and with 2 for a wrong option, a table that several separators fit, a file that changes while it's read, or if it can't read or write.

A separator *fits* if it splits the header, and splits at least one other of the first 20 rows into as many cells. These tables need `--separator`:
- One that several fit, such as `Sales, EUR;Cost, EUR` over `1.000,90;1.100,10`, or a table of commas whose lines all end in `;;;`. It's refused, and those that fit are named.
- One that only a wrong separator fits, since that one is used without a word. A single column of `1,5` under `Height, m` is read as two.

In a tab-separated table, an opening quote that's directly followed by a tab or a line's end is damage, since it's likely to be a ditto mark. Any other opening quote starts a quoted cell, as in CSV. So if the table was written with no quoting, a cell such as `"big` can still join its row to a later one with `6"` in that column, and the rows between them are lost without warning.

A file has changed if its size or modification time at the end of the reading isn't what it was at the opening, whether it's named or redirected to standard input. One that's only renamed, or has another renamed over it, is scored as it was when opened. These can go unnoticed:
- A change that keeps both the size and the time. That can be one within a tick of the disk's clock after the last (a few milliseconds, or 2 s on FAT), one that puts the time back, a write through a memory mapping, or the rest of a single write that began before the opening.
- A change that a network disk hasn't reported yet.
- A half-written file whose writer is idle for the whole reading.
- Any change to a file that comes through a pipe, as in `cat FILE | comove`.

## Naming columns to drop
If you can't use a column that's kept, name it with `--drop`. It's considered after all of the others, so they're judged as if it weren't in the table. It's still scored, and is listed with the kept column that takes its place.

    tmp/comove weather.csv --min-shared 4 --drop celsius --print columns

```text
column,verdict,follows,shared,score
celsius,drop,fahrenheit,4,1.000000000
fahrenheit,keep,,,
heating,keep,,,
wind,keep,,,
year,keep,,,
town,not numeric,,,
```

Give one whole name each time, exactly as the report shows it, as in `--drop 'cost, net' --drop 'price#7'`.

It's a wrong option, whatever is being printed, if the name isn't a numeric column's, or if no kept column meets the threshold and the coverage with it. So `--drop wind` is refused here, since nothing could take its place.

## Choosing a method
- **`pearson`** measures how near the values are to a straight line. It's much the quickest, and suits a table with no far-out rows or skewed columns. One row of totals can make unrelated columns look alike, and incomes may score only 0.55 with their own logarithms.
- **`spearman`** measures how well the two columns' orders agree. Choose it to find skewed copies, or if there are far-out rows. But two unrelated amounts that are zero in the same 80% of rows can score 0.98. Each pair is ranked on just the rows that it shares, and equal values get the mean of their ranks. Columns in just the same or the opposite order score exactly 1 or -1, so `--threshold 1` finds them.
- **`both`** takes whichever of those two scores has less strength, or 0 if their signs differ or either is 0. Choose it if dropping a column wrongly is worse than keeping a redundant one, since a column is dropped only if both measures agree. It keeps skewed copies.

The chosen score is used everywhere, and every method scores the same pairs. In shop.csv, a row of totals gives `visits` a score of 0.98 with `units` by Pearson's, so it would be dropped. By rank it's -0.05.

    tmp/comove shop.csv --method both --print columns

```text
column,verdict,follows,shared,score
units,keep,,,
visits,keep,,,
sales,drop,units,13,0.999989439
month,not numeric,,,
```

## How it works
1. **Reading.** src/dataset.stet reads pieces of the file on all cores, and src/groups.stet parses eight rows' cells at once. Counts and short decimals are kept as their digits, in 1, 2 or 4 bytes.
2. **Centering.** src/centering.stet maps each column to whole numbers around zero. Most fit in 16 bits, which the processor multiplies exactly, and four times as fast as floats. If one cell is far from all the others in its column, as a total is, src/outliers.stet takes it out first.
3. **Sums.** src/bands.stet accumulates masked sums with SIMD, for tiles of 64 such columns or 32 wider ones, 2,048 rows at a time, on all cores. They start again every 524,288 rows, so that rounding doesn't pile up. src/sums.stet then adds each outlier to the pairs that share its row.
4. **Scores.** src/pearson.stet bounds each pair's error. If that could be too large, as when a column has several outliers in rows that the pair doesn't share, src/careful.stet redoes the pair in three passes, skipping each 64 rows in which it shares none.
5. **Ranks** take the place of steps 2 to 4 for `spearman`. src/levels.stet sorts each column once. For each pair, src/ranks.stet counts the shared rows at each distinct value, which gives their ranks, and src/rank_sums.stet adds up the products in whole numbers.

These are times for the whole report by `pearson`, on four cores of a shared Xeon with AVX-512. The tables are a mix of decimals, floats, counts, flags and gaps from `slow/make_load.py COLUMNS ROWS`, unless they say otherwise. The numbers are held in memory, and so is the text if it comes through a pipe. A column with an outlier is held twice. Time and memory also grow with the square of the number of numeric columns, even constant ones.

| Table | Time | Memory |
|-|-|-|
| 2,000 columns by 50,000 rows (600 MB) | 1.5 s, or 3.5 s with only AVX2 | 455 MB |
| The same, with a row of totals under every second column | 1.8 s, or 4.2 s with only AVX2 | 715 MB |
| The same, with a row of 1e15 or more in every column | 2.4 s | 1.4 GB |
| The same size, half rising meter readings and half with only the last 1,000 rows | 2.5 s | 520 MB |
| 2,000 columns by 10,000 rows | 0.45 s | 170 MB |
| The same size, all floats of 17 digits, 5% missing | 0.8 s | 335 MB |
| The same size, with so many outliers that half the pairs are redone | 5 s | 250 MB |
| 10,000 columns by 500 rows | 2.4 s | 635 MB |
| 7 columns by a million rows | 0.07 s | 30 MB |
| 20 columns of 0 or 1 by 24 million rows | 2 s | 600 MB |
| 20 columns of 1 to 5 by 100 million rows | 9 s | 2.3 GB |

A table is still slow if many of its pairs are redone and share many rows. That happens when a column varies far less on the shared rows than on the others. Each core then also holds up to 33 of those columns at 8 bytes a cell. At 2,000 columns by 50,000 rows:

| Half of the columns | The other half | Time |
|-|-|-|
| have two or more far-out cells, such as totals or -9999 | are empty in those rows | 16 to 23 s |
| change their units partway down, so that they're 1,000 times larger in half of the rows | are empty there | 13 s |
| are 0 in a fifth of the rows | have values in just those rows | 11 s |
| rise steadily to eight digits, counting their decimals | have only the last fifth of the rows | 7 s |

Ranks take longer, most of all for columns that have both gaps and many distinct values, since those are ranked again for each pair. They hold another 8 to 18 bytes for each cell, and use 32 bits, so a table of more than two billion rows may stop the program.

| Table | `spearman` | `both` | Memory |
|-|-|-|-|
| 2,000 columns by 10,000 rows | 8.5 s, or 11 s with only AVX2 | 9 s | 360 MB |
| 2,000 columns by 50,000 rows | 43 s | 45 s | 1.7 GB |
| The same, with no gaps | 6.5 s, or 8.5 s with only AVX2 | 7 s | 1.7 GB |
| 2,000 columns by 10,000 rows, all floats, 5% missing | 17 s | 20 s | 600 MB |
| The same, with 50,000 rows | 108 s | 115 s | 2.9 GB |
| 10,000 columns by 500 rows | 16 s | 20 s | 770 MB, or 1.3 GB for `both` |
| 7 columns by five million rows | 1.2 s | 1.3 s | 880 MB |

## What's proved and what's tested
**Proved,** for runs that finish. The rules about scores and verdicts are proved of the columns as they were read. These steps before and after them are only tested: reading the options and the header, telling which columns are numeric, giving each cell its right number or gap, and printing the answers.
- **Shared row counts are exact.** Each is the number of rows in which both columns have a value.
- **A pair gets no score if it shares too few rows,** or if either column is constant, which means that its least and greatest values are equal. Finding those two values is only tested. For Pearson's, so is noticing a column that's constant on just the shared rows.
- **Scores aren't mixed up between pairs,** and a pair's score is the same either way around. That a Pearson's score is the right number is only tested, with or without outliers.
- **A rank score comes from exact sums of the right ranks,** with no overflow. The ranks depend only on the order of the values in the rows that the pair shares, and only equal values tie. Unless the rule above denies it a score, a pair gets one if, and only if, both columns vary on those rows. The last step, which divides the sums and rounds, is only tested.
- **The score for `both` is the weaker of the other two,** or 0 if their signs differ or either is 0. So it's never stronger than either, and never has the opposite sign.
- **Every dropped column names a kept one,** with which it meets the threshold and the coverage. That's its strongest such match among the kept columns that were considered before it. A column is kept only if it has no such match. These hold under every method, by that method's scores.
- **A column that `--drop` names is dropped, and stands for no other.** Once the names are found, the run is refused if, and only if, a named column closely follows none of the kept ones.
- **`--drop` accepts any numeric column's exact name, and takes no column that wasn't named.** Matching a name whose odd characters the report replaces or leaves out is only tested, and so is choosing among columns that are shown alike.
- **Naming a column changes no score and no shared row count.** The other columns get the verdicts that they'd get if it weren't in the table, provided that their scores with each other would be the same. That they would is only tested.
- **Each of the header's columns is kept, dropped or named as not numeric,** and only once.
- **The number of rows is exact** by CSV's rules for quotes, however the file is cut up among the cores, and each numeric column has that many cells. That each cell comes from the right row is only tested. The proof assumes that the file doesn't change meanwhile, and refusing one that does is only tested.
- **The 16-bit sums don't overflow,** and nor does the count of shared rows. A number with too many digits is read another way, and doesn't wrap around. That the offsets and counts within a cell don't wrap is only tested.
- **Each of the strongest pairs comes with its own score and shared row count.** That they're the strongest is only tested.

**Checked on every run:** the 16-bit limbs that are made from floats are no larger than the proof about overflow needs. If one were, the program would stop.

**Only tested:**
- **Scores are within 0.000000001** of a plain version that uses exact arithmetic, by every method. That's for the cells as they're read, which is to the nearest 64-bit float, or about 16 digits. Numbers that differ only after that, as 19-digit ids may, can count as equal. The tests include huge, tiny, nearly constant and far-from-zero columns, with and without far-out rows.
- One far-out row doesn't have an ordinary table's pairs redone. `PROGRAM=tmp/comove slow/far_row.py` checks that 2,000 columns by 50,000 rows then take at most three times as long, or 2 s longer if that's more.
- Height alone doesn't have an ordinary table's pairs redone. test/tall_flags.py checks the scores, time and memory of 25 million rows of flags, and test/late_columns.py the scores and time of columns that start late or end early.
- The error bound that decides which pairs are redone. It's argued in src/pearson.stet, and tested on columns that are strained until the sums are no longer trusted.
- Every pair that shares enough rows, on which both columns vary, gets a score, so that every method scores the same pairs.
- Columns in the same or the opposite order score exactly 1 or -1 by rank.
- The rank methods' time and memory, which `PROGRAM=tmp/comove slow/by_rank.py` checks at full size.
- A damaged table is refused at its first damage. That's compared with a plain reader on every mix of up to five digits, commas or tabs, quotes and line endings, at every piece size, and on long random tables. Turning the damage's offset into a line number is proved.
- A table that several separators fit is refused, which is compared with a plain reader. The guess for any other is compared with naming the separator, on sound and damaged tables whose names and cells hold the other separators.
- The vectors read each cell as a plain reader does.
- Ordering and drawing the map.

`stet prove --list-claims` lists the claims, and the longer proofs are in src/proofs/. test/large.py checks the built program on 2,000 columns, with and without `--drop`, and `PROGRAM=tmp/comove slow/full_size.sh` does so with 10,000 rows. It also runs test/tall_flags.py on up to 100 million rows, and test/late_columns.py on 2,000 columns. test/tall_ranks.py checks ranks on 3.3 million rows, test/damage.py damages a large file around its cuts, and test/changing.py changes one while it's read. They all need Python.
