// Which columns are kept and dropped, when `--drop` names none.
import csv
import server/scenarios
import ../main { comove, prints }

with scenarios

table Heading | text: Str {
  empty       | ""
  plain       | "a"
  numbered    | "a#2"
  position    | "#1"
}

table Kind | cells: [Str; 3] {
  rising   | ["1", "2", "3"]
  peaked   | ["1", "9", "1"]
  constant | ["7", "7", "7"]
  empty    | ["", "", ""]
  text     | ["1", "2", "x"]
}

// The cells of the rows below a title in the report.
fn section_of(report: Str, title: Str) -> List<List<Text>> {
  lines = report.lines()
  at = lines.find_where(line => line.starts_with(title)) else return []
  rows = lines[at + 2..]
  rows[..rows.find_where(line => line.is_empty()) else rows.size].map(
    line => line.words().map(word => "{word}")
  )
}

test "each column is printed once, under a name of its own" (others: List<(Heading, Kind)>) {
  columns = [(Heading.plain, Kind.rising)] + others.first_items(12)
  var input = columns.map(column => column.0.text).join(",") + "\n"
  for row in 0..3 {
    input.add(columns.map(column => column.1.cells[row]).join(",") + "\n")
  }

  listed = csv.rows(comove("--min-shared 3 --print columns", input).stdout, ',')[1..]
  expect listed.size == columns.size and Set.of(listed.map(row => row[0])).size == columns.size
  expect listed.count(row => row[1] == "not numeric") == columns.count(column => column.1 is :text)

  report = comove("--min-shared 3", input).stdout
  for (title, at, verdict) in [
    ("Keep", 1, "keep"),
    ("Drop", 2, "drop"),
    ("Not numeric", 0, "not numeric"),
  ] {
    expect section_of(report, title).map(row => row[at])
      == listed.filter(row => row[1] == verdict).map(row => row[0])
  }
}

test "every column's verdict, as CSV" {
  expected = """
    column,verdict,follows,shared,score
    celsius,keep,,,
    fahrenheit,drop,celsius,4,1.000000000
    heating,keep,,,
    wind,keep,,,
    year,keep,,,
    town,not numeric,,,

    """

  expect comove("weather.csv --min-shared 4 --threshold 1 --print columns") == prints(expected)
}

test "the options decide what's dropped" {
  expect comove("weather.csv --min-shared 4 --threshold 0.99").stdout.contains("Keep 4 columns")
  overlap = "a,b\n1,\n2,2\n3,3\n4,4\n,5\n"  // They share three of b's four values.
  expect comove("--min-shared 3 --coverage 75", overlap).stdout.contains("Keep 1 column")
  expect comove("--min-shared 3 --coverage 76", overlap).stdout.contains("Keep 2 columns")
}

test "a dropped column follows its strongest match, and not its first" {
  input = """
    a,b,c
    10,9,9
    20,29,25
    30,23,26
    40,27,32
    50,28,37
    60,41,49
    70,95,85
    80,93,88
    90,60,72
    100,91,95
    """

  expected = """
    column,verdict,follows,shared,score
    a,keep,,,
    b,keep,,,
    c,drop,b,10,0.977909264

    """

  expect comove("--print columns", input) == prints(expected)
}

test "a threshold of 1 by rank finds the same and the opposite order" {
  input = """
    a,same,opposite,nearly,late,later
    1,1e-300,9,1,,
    2,1e-9,7,2,,
    3,2,,3,,
    4,,0,3,,
    5,3,-1,5,1,1
    6,1e9,-50,6,2,2
    7,1e300,-51,,3,30
    ,,,,0,9
    ,,,,9,0
    ,,,,,5
    """

  expected = """
    column,verdict,follows,shared,score
    a,keep,,,
    same,drop,a,6,1.000000000
    opposite,drop,a,6,-1.000000000
    nearly,keep,,,
    late,drop,a,3,1.000000000
    later,keep,,,

    """

  expect comove(
    "--method spearman --threshold 1 --coverage 60 --min-shared 3 --print columns",
    input,
  ) == prints(expected)
}

test "a row of totals doesn't get a column dropped by both measures" {
  input = """
    month,units,visits,sales
    jan,8,54,81
    feb,19,41,188
    mar,18,66,183
    apr,5,47,49
    may,12,70,121
    jun,30,52,297
    jul,20,38,204
    aug,16,61,158
    sep,21,58,212
    oct,17,44,169
    nov,3,63,33
    dec,22,49,219
    total,191,643,1914
    """

  expected = """
    column,verdict,follows,shared,score
    units,keep,,,
    visits,keep,,,
    sales,drop,units,13,0.999989439
    month,not numeric,,,

    """

  expect comove("--method both --print columns", input) == prints(expected)
}
