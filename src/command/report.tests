// The report for people to read.
import server/scenarios
import ../main { comove, prints, weather }

with scenarios

// The report on weather.csv with `--min-shared 4 --top 2`, around its dropped and kept columns.
fn weather_report(verdicts: Str) -> Text {
  """
    5 rows, 5 numeric columns, 5 of 10 pairs scored
    A score needs 4 shared rows, on which neither column is constant.

    Strongest pairs
        score  shared  column   with
       1.0000       4  celsius  fahrenheit
      -0.9893       4  celsius  heating

    Heat map
         1
      1  \\██   ·  fahrenheit
      2 ██ \\-█ ·  celsius
      3   -█ \\ ·  heating
      4  · · · \\  wind
      · weak  ░░ 0.3+  ▒▒ 0.5+  ▓▓ 0.7+  ██ 0.9+  blank: no score
      A minus marks a negative score, and \\ is a column with itself.

    {verdicts}
    Not numeric: 1 column
      column  because
      town    row 1 has "Ayr, UK"

    """
}

const usual_verdicts = """
  Drop 2 columns, at a strength of 0.9 or more
      score  shared  column      follows
     1.0000       4  fahrenheit  celsius
    -0.9893       4  heating     celsius

  Keep 3 columns
    values  column   note
         5  celsius  stands for 2 others
         5  wind
         5  year     no score: constant

  """

test "the report, from a file or standard input" {
  source = each("weather.csv", "-", "")
  expect comove("{source} --min-shared 4 --top 2", weather)
    == prints(weather_report(usual_verdicts))
}

test "Pearson's is the default method" {
  expect comove("weather.csv --method pearson --min-shared 4 --top 2")
    == prints(weather_report(usual_verdicts))
}

test "the report lists a named column like any other that's dropped" {
  verdicts = """
    Drop 1 column, at a strength of 0.9 or more
       score  shared  column   follows
      1.0000       4  celsius  fahrenheit

    Keep 4 columns
      values  column      note
           4  fahrenheit  stands for 1 other
           4  heating
           5  wind
           5  year        no score: constant

    """

  expect comove("weather.csv --min-shared 4 --top 2 --drop celsius")
    == prints(weather_report(verdicts))
}

test "the report by rank finds a skewed copy" {
  input = """
    income,age,log_income,place
    12,44,2.48,9
    15,23,2.71,10
    19,61,2.94,8
    24,35,3.18,7
    30,52,3.40,6
    41,29,3.71,4
    58,58,4.06,5
    95,31,4.55,3
    400,47,5.99,2
    9000,40,9.10,1
    """

  expected = """
    10 rows, 4 numeric columns, 6 of 6 pairs scored
    Scores are Spearman's rank correlations.

    Strongest pairs
        score  shared  column      with
       1.0000      10  income      log_income
      -0.9758      10  income      place
      -0.9758      10  log_income  place

    Heat map
         1
      1  \\-█-█ ·  place
      2 -█ \\██ ·  log_income
      3 -███ \\ ·  income
      4  · · · \\  age
      · weak  ░░ 0.3+  ▒▒ 0.5+  ▓▓ 0.7+  ██ 0.9+  blank: no score
      A minus marks a negative score, and \\ is a column with itself.

    Drop 2 columns, at a strength of 0.9 or more
        score  shared  column      follows
       1.0000      10  log_income  income
      -0.9758      10  place       income

    Keep 2 columns
      values  column  note
          10  income  stands for 2 others
          10  age

    """

  expect comove("--method spearman --top 3", input) == prints(expected)
}

test "the report says that it has the weaker of both measures" {
  input = """
    x,square,power,year
    1,1,1,2026
    2,4,10,2026
    3,9,100,2026
    4,16,1e3,2026
    5,25,1e4,2026
    6,36,1e5,2026
    7,49,1e6,2026
    8,64,1e7,2026
    9,81,1e8,2026
    10,100,1e9,2026
    """

  expected = """
    10 rows, 4 numeric columns, 3 of 6 pairs scored
    Each score is the weaker of Pearson's and Spearman's.
    A score needs 10 shared rows, on which neither column is constant.

    Strongest pairs
       score  shared  column  with
      0.9746      10  x       square
      0.6838      10  square  power

    Drop 1 column, at a strength of 0.9 or more
       score  shared  column  follows
      0.9746      10  square  x

    Keep 3 columns
      values  column  note
          10  x       stands for 1 other
          10  power
          10  year    no score: constant

    """

  expect comove("--method both --top 2 --map-size 0", input) == prints(expected)
}

test "the report keeps columns that are too little covered, or have no score" {
  input = "a,b,alone,few\n1,,,\n2,4,,\n3,6,,\n4,8,,\n,9,1,\n,,5,7\n,,2,\n"
  expected = """
    7 rows, 4 numeric columns, 1 of 6 pairs scored
    A score needs 3 shared rows, on which neither column is constant.

    Strongest pairs
       score  shared  column  with
      1.0000       3  a       b

    Keep 4 columns
      values  column  note
           4  a
           4  b
           3  alone   no score with any column
           1  few     no score: too few values

    """

  expect comove("--min-shared 3 --coverage 76 --map-size 0", input) == prints(expected)
}

test "a column with no score is kept, with the reason" {
  printed = comove("--min-shared 2", "a,b,c\n1,,\n2,,\n,3,\n,4,\n").stdout
  expect printed.contains("2  a       no score with any column\n")
  expect printed.contains("0  c       no score: too few values\n")
}

test "a table with no numeric columns has no pairs" {
  printed = comove("--separator tab", "a,b\n1,2\n")
  expect printed.exit_code == 0
  expect printed.stdout.starts_with("1 row, 0 numeric columns, 0 of 0 pairs scored\n")
}

test "a table can't send escapes to the terminal" {
  printed = comove("--min-shared 2", "a\u{1b},b\u{1b},c\u{1b}\n1,2,\u{1b}\n2,3,4\n")
  expect printed.exit_code == 0 and not printed.stdout.contains("\u{1b}")
}
