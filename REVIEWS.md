# Reviews

## 2027-01-06: independent review
### Bug, now fixed
**The guess at the separator went wrong when names and cells held another one.**

| Input (`/` ends a line) | Right answer | What it did |
|-|-|-|
| `Height, m;Weight, kg / 1,7;65,5 / 1,8;80,1 / 2,1;71,9` | two columns that aren't numeric | scored "Height" with "kg" at 0.8660, from halves of numbers |
| `Name, first;Height, cm;Weight, kg / Ann, B;170;65 / Bo, C;180;80` | two numeric columns | refused it as damaged on line 2 |
| `x,Q1; agree,y / 0.12,a;b,71 / 0.63,a;b,49 / 1,0.98,a;b,74` | refused on line 4 | accepted it, as two text columns |

### For the owner to decide
Each of these was tried, and is left as it was. NOTES.md asks the first two.
1. **A file that's overwritten during a run can get a score that was never true.** A pair that scored 1 before and -1 after was given -0.70, with exit code 0. Refusing any file that has changed would stop that, but would also refuse one that's being added to.
2. **Digits after about the 16th are lost.** The 20 whole numbers from 1700000000000000000 up count as constant. In steps of 100 they score 0.9917 with the row number, and not 1.
3. **One far-out row can make a run 40 times slower.** 2,000 columns by 50,000 rows took 0.7 s, and 31 s with a row of totals under half the columns, since so many pairs are then redone one by one.
4. **Constant columns cost as much memory as others.** 60,000 columns, of which 21 varied, took 52 s and 15 GB. That's far wider than the spec's 2,000.
5. **The heat map cuts names at 24 characters,** so names with a long common start all look the same there.

### Gaps in the claims
- The threshold, the coverage and "no score" were claimed of single steps, but not of the analysis that's printed. Now they are. That a dropped column names its *strongest* match is still claimed only of `select`.
- No claim says that the tiles' sums are the right ones. The plain version would add up x, x² and xy over the shared rows, a row at a time.

### Tried, with nothing found
- A million pairs from 2,000 generated tables, against exact arithmetic, with AVX-512 and with only AVX2. They had huge, tiny, nearly constant and sparse columns, outliers, and sizes at the edges of words, slabs and squares. Every count was exact, and no score was off by more than 0.00000000056.
- The strongest pairs, the verdicts and the map's order, against a model, on 400 tables.
- 12,000 short inputs of odd bytes, the ends of each option's range, and five minutes of generated tests.
- Pipes, links, a folder, a full disk, closed streams, the program's own output, and a file that's cut short, added to or renamed over while it's read.
- Cells of 200 MB, 200 million empty lines, and 20,000 columns.

## 2027-01-07: independent review, after `--method` and `--drop`
### Bugs, now closed
The first is fixed, as are the late columns and `-nan` below. The owner has accepted the second.

**1. The guess at the separator still cuts numbers in half, if they have a thousands mark or an exponent and the names hold commas.** It scores the halves, and proposes dropping a column that the table doesn't have, with exit code 0 and no warning.

Run `comove --min-shared 3 --print columns` on each of these. `/` ends a line, and `→` is a tab.

| Input | What it did |
|-|-|
| `Sales, EUR;Cost, EUR / 1.000,90;1.100,10 / 2.000,50;2.200,50 / 3.000,10;3.300,90` | `EUR,drop,Sales,3,1.000000000` |
| `Sales, EUR→Cost, EUR / 1,000.90→1,100.10 / 2,000.50→2,200.50 / 3,000.10→3,300.90` | the same |
| `Mass, g;Error, g / 1,5E-03;2,1E-04 / 2,5E-03;3,4E-04 / 3,5E-03;4,9E-04` | `g,drop,Mass,3,0.989743319` |

The right answer for each is two columns that aren't numeric, since NOTES.md says that a number with a comma in it counts as text. That's what the first gets with `--separator semicolon`, or with `1000,90` in place of `1.000,90` and so on. README.md does warn that a table may need `--separator`, but these are ordinary spreadsheet exports, and nobody would read `90;1.100` as a cell. With the default options, 12 such rows in which the cost is 1.1 times the sales gave "Umsatz" a score of -0.19 with "EUR".

**2. One far-out row can make a mostly empty table take nearly five times as long** (minor: it's 2 s). NOTES.md allows about three times, at 2,000 columns by 50,000 rows. The input is that size, and each cell is empty 98% of the time, or else a random digit from 1 to 5. The best of seven runs took 0.38 s. With a last row of `1e15` in every column it took 1.87 s, and with a row of the true totals, 1.18 s.

### For the owner to decide
The first two are gaps that README.md or NOTES.md names.
1. **A file that changes unnoticed still gets a score that was never true,** with exit code 0. A pair that scored 1 before an overwrite and -1 after got 0.06 through `cat FILE | comove`. A file that was cut inside its last cell (`4,40` for `4,4000`) scored -0.19, not 1.
2. **Columns with several far-out cells are slow.** 2,000 columns by 50,000 rows took 22 s, not 1 s, with ten rows in which half the columns have -9999 and the rest are empty.
3. **Tables with no far-out cell can be just as slow,** which neither page says. At that size it took 21 s when half the columns were rising meter readings and the rest had only the last 1,000 rows. It took 8 s when half were 0 in just the rows where the others had values.
4. **`-nan`, which C's printf writes, counts as text,** so one such cell has its whole column left out. The report does say so.

### Tried, with nothing found
- Ten million pairs from 7,769 generated tables, by all three methods, against exact arithmetic. They had up to two far-out cells in a column, from 1e-300 to the largest float, and tied, subnormal, nearly constant and sparse columns. Every count was exact, and no score was off by more than 0.0000000006.
- On those tables, the verdicts and refusals of `--drop` against a model, and against the table without the named columns.
- Samples of pairs from tables of up to 4,500 columns or 300,000 rows, with CSV inside quoted cells. Taking other columns out changed no score in its ninth place.
- 47 odd names, each given to `--drop` as the report shows it: dashes, quotes, control characters, direction marks, bytes that aren't UTF-8, and 5,000 letters. Only `a`, a space and a direction mark was refused as `a`, its space being unseen.
- Decimals of 1 to 23 digits, against the same floats written with an exponent.
- A file that's added to, cut short, overwritten, renamed over or removed while it's read, by name, by a link and as standard input. Also partly read input, a repeated header, a full disk, and the program's own output.
- The mixed table of 2,000 columns by 50,000 rows: 1 s by `pearson`, 39 s by `both`, and 3 s with every pair listed and a map of 2,000 lines.

## 2027-01-07: a further review of the same program
The last review's two bugs were still open then, and aren't repeated here.

### Bug, now fixed
**Past a certain number of rows, a plain table takes minutes where it took seconds, and eight times the memory.** These tables have no gaps and no far-out cells, and were run with the default options on four cores.

| Each cell | Columns | Rows | Time | Memory |
|-|-|-|-|-|
| 0 or 1, at random | 60 | 23 million | 5.7 s | 1.6 GB |
| | | 24 million | **212 s** | **12.1 GB** |
| 1 to 5, at random | 30 | 46 million | 5.4 s | 1.6 GB |
| | | 48 million | **136 s** | **13.1 GB** |
| 0 or 1, at random | 20 | 23 million | 1.8 s | 0.5 GB |
| | | 24 million | **23 s** | **4.4 GB** |

This makes the second one, which is 2.9 GB:

    python3 -c '
    import random
    random.seed(1)
    rows = "".join(",".join(random.choices("01", k=60)) + "\n" for _ in range(100_000))
    print(",".join(f"c{at}" for at in range(60)))
    for _ in range(240): print(rows, end="")' > tall.csv

With 4% more rows, it should take about 4% more time and memory. A log of clicks or ratings can be this long. README.md gives Pearson's no limit on rows, and its only example of pairs that are redone is columns with outliers. The strongest pair and its score were the same at both sizes.

### For the owner to decide
The first two tables are now refused, and README.md names the third as slow.
1. **Padding can win the guess, since an empty cell counts as a number.** `a,b / 0,0 / 1,1 / 2,4` and so on, with `;;;` or a tab at the end of each line, gives one text column called `a,b`, and keeps empty ones such as `#2`. The exit code is 0, but the report makes the mistake plain.
2. **Ditto marks in a tab-separated table lose rows without warning.** `site→a→b / Ayr→1→1 / "→2→9 / "→3→3 / Uig→4→4`, with `--min-shared 3`, scores 1.0 on 3 rows. With `Ayr` for each mark, it's 0.11 on 4. That's right by CSV's rules, which make one cell of all that's between the marks, but many programs write tab-separated files with no quoting.
3. **A change of units is one more way to be slow with no far-out cell.** 2,000 columns by 50,000 rows took about 20 s when half the columns were 1,000 times larger in the first half of the rows, and the other columns were empty there.

### Tried, with nothing found
- The whole report against a model, on 4,000 tables with four million pairs: the opening line, the strongest pairs, the verdicts, the notes on kept columns, and each cell and label of the heat map, with lines shared or not. The scores were checked against exact arithmetic. The tables used every method and separator, quoted numbers and mixed line endings, and about half ran with only AVX2.
- The mixed table of 2,000 columns by 10,000 rows gives the same pairs with only AVX2, by each method, and the same report with `STET_CORES` at 1, 3, 16 and 64.
- 600 tables of up to 60,000 rows whose columns change their size and decimal places partway down, around the limits of 1, 2 and 4 bytes, with rows of CSV inside quoted cells. The scores, the row of the first text and the line of the first damage were all right.
- A file of 4.8 GB, by name, through a pipe and with its last line damaged. Mixed tables of 100 columns, with up to ten million rows, or 2.2 million by rank. Heavy-tailed amounts with gaps, at 2,000 columns by 50,000 rows, which took under 4 s.
- Input from a terminal, a socket and a pipe that stalls for 70 s, pipes that don't block, and odd file names.
- 54 odd spellings of a number or a gap, UTF-16, gzip, lines that end in CR, and names that clash with `a#1`.

Two billion rows still haven't been tried.
