# Reviews

## 2027-01-06: independent review
### Bug, now fixed
**The guess at the separator went wrong when names and cells held another one.**

| Input (`/` ends a line) | Right answer | What it did |
|-|-|-|
| `Height, m;Weight, kg / 1,7;65,5 / 1,8;80,1 / 2,1;71,9` | two columns that aren't numeric | scored "Height" with "kg" at 0.8660, from halves of numbers |
| `Name, first;Height, cm;Weight, kg / Ann, B;170;65 / Bo, C;180;80` | two numeric columns | refused it as damaged on line 2 |
| `x,Q1; agree,y / 0.12,a;b,71 / 0.63,a;b,49 / 1,0.98,a;b,74` | refused on line 4 | accepted it, as two text columns |

### For the owner to decide
Each of these was tried, and is left as it was. NOTES.md asks the first two.
1. **A file that's overwritten during a run can get a score that was never true.** A pair that scored 1 before and -1 after was given -0.70, with exit code 0. Refusing any file that has changed would stop that, but would also refuse one that's being added to.
2. **Digits after about the 16th are lost.** The 20 whole numbers from 1700000000000000000 up count as constant. In steps of 100 they score 0.9917 with the row number, and not 1.
3. **One far-out row can make a run 40 times slower.** 2,000 columns by 50,000 rows took 0.7 s, and 31 s with a row of totals under half the columns, since so many pairs are then redone one by one.
4. **Constant columns cost as much memory as others.** 60,000 columns, of which 21 varied, took 52 s and 15 GB. That's far wider than the spec's 2,000.
5. **The heat map cuts names at 24 characters,** so names with a long common start all look the same there.

### Gaps in the claims
- The threshold, the coverage and "no score" were claimed of single steps, but not of the analysis that's printed. Now they are. That a dropped column names its *strongest* match is still claimed only of `select`.
- No claim says that the tiles' sums are the right ones. The plain version would add up x, x² and xy over the shared rows, a row at a time.

### Tried, with nothing found
- A million pairs from 2,000 generated tables, against exact arithmetic, with AVX-512 and with only AVX2. They had huge, tiny, nearly constant and sparse columns, outliers, and sizes at the edges of words, slabs and squares. Every count was exact, and no score was off by more than 0.00000000056.
- The strongest pairs, the verdicts and the map's order, against a model, on 400 tables.
- 12,000 short inputs of odd bytes, the ends of each option's range, and five minutes of generated tests.
- Pipes, links, a folder, a full disk, closed streams, the program's own output, and a file that's cut short, added to or renamed over while it's read.
- Cells of 200 MB, 200 million empty lines, and 20,000 columns.
