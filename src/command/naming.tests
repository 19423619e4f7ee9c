// Naming columns with `--drop`.
import csv
import server/scenarios { CommandResult }
import ../main { comove, each_output, prints, stops }
import ../method { Method }

with scenarios

const between = """
  middle,north,south
  4,3,1
  4,1,3
  6,2,4
  10,7,3
  10,4,6
  12,5,7
  16,10,6
  17,8,9
  17,6,10
  21,12,9
  22,9,12
  24,11,13
  """

const unknown = "no column has that name"
const no_leader = "it doesn't closely follow any column that's kept"

fn refused(reasons: [Str]) -> CommandResult {
  stops(2, reasons.map(reason => "can't drop {reason}"))
}

// What becomes of a named column, and of the others.

test "a named column's followers are judged without it" {
  expected = """
    column,verdict,follows,shared,score
    middle,drop,south,12,0.935700484
    north,keep,,,
    south,keep,,,

    """

  expect comove("--drop middle --print columns", between) == prints(expected)
}

test "a named column follows its strongest match, even one that's to its right" {
  input = """
    north,middle,south
    3,4,1
    1,4,3
    2,6,4
    7,10,3
    4,10,6
    5,12,7
    10,16,6
    8,17,9
    6,17,10
    12,21,9
    9,22,12
    11,24,13
    """

  expected = """
    column,verdict,follows,shared,score
    north,keep,,,
    middle,drop,south,12,0.935700484
    south,keep,,,

    """

  expect comove("--drop middle --print columns", input) == prints(expected)
}

test "a named column is dropped by the chosen method's score" {
  input = """
    income,band,age
    1,12,40
    2,11,25
    4,10,61
    8,9,33
    16,8,52
    32,7,29
    64,6,47
    128,5,58
    256,4,22
    512,3,36
    1024,2,64
    2048,1,31
    """

  expected = """
    column,verdict,follows,shared,score
    income,drop,band,12,-1.000000000
    band,keep,,,
    age,keep,,,

    """

  expect comove("--method spearman --drop income --print columns", input) == prints(expected)
}

test "a named column is still scored" {
  expected = """
    column,with,shared,score
    middle,north,12,0.907423579
    middle,south,12,0.935700484
    north,south,12,0.704287376

    """

  expect comove("--drop middle --print pairs", between) == prints(expected)
}

// How a name is written.

test "a name may have a comma or a position, and be given twice" {
  input = """
    "cost, net",price,price,stock
    12,24,36,5
    15,31,44,9
    11,22,31,2
    19,39,57,7
    23,46,,1
    17,35,49,8
    29,58,87,3
    25,51,74,9
    21,42,61,4
    31,63,93,2
    27,54,80,8
    35,71,103,6
    """

  expected = """
    column,verdict,follows,shared,score
    "cost, net",drop,price#3,11,0.999315788
    price#2,drop,price#3,11,0.998792365
    price#3,keep,,,
    stock,keep,,,

    """

  expect comove("--drop 'price#2' --drop 'cost, net' --drop 'price#2' --print columns", input)
    == prints(expected)
}

test "a name may start with a dash, or be only a position" {
  expect comove(
    "--min-shared 2 --print columns --drop -log_p --drop '#2'",
    input: "-log_p,,p\n1,1,2\n2,2,1\n",
  ).stdout.lines()[1..] == ["-log_p,drop,p,2,-1.000000000", "#2,drop,p,2,-1.000000000", "p,keep,,,"]
}

test "a name can be given as the report shows it, or as the table has it" {
  (heading, name) = each(
    ("net\ncost", "net\u{fffd}cost"),
    ("net\ncost", "net\ncost"),
    ("a\u{1b}[1m", "a\u{fffd}[1m"),
    ("cost\u{200f}", "cost"),          // The tables leave a direction mark out,
    ("cost\u{200f}", "cost\u{fffd}"),  // and the map replaces it.
  )

  input = "\"{heading}\",b\n1,1\n2,2\n"
  expect name == heading or comove("--min-shared 2", input).stdout.words().has(name)
  printed = comove("--min-shared 2 --print columns --drop '{name}'", input).stdout
  expect csv.rows(printed, ',')[1] == [heading, "drop", "b", "2", "1.000000000"]
}

test "a name that's shown for several columns means only one that has exactly it" {
  command = "--min-shared 2 --print columns --drop a\u{fffd}b"
  expect comove(command, input: "a\u{1}b,a\u{2}b\n1,1\n2,2\n")
    == refused(["\"a\u{fffd}b\": several columns are shown with that name"])
  printed = comove(command, input: "a\u{fffd}b,a\u{2}b\n1,1\n2,2\n").stdout
  expect csv.rows(printed, ',').map(row => row[1]) == ["verdict", "drop", "keep"]
}

// Refusals.

test "a name has to be a numeric column's, whatever is printed" {
  command = "weather.csv --min-shared 4 {each("", "--print columns", "--print pairs")}"
  for name in ["Celsius", "cel", "celsius,wind", "celsius#2", " celsius", ""] {
    expect comove("{command} --drop '{name}'") == refused(["\"{name}\": {unknown}"])
  }

  expect comove("{command} --drop celsius --drop town") == refused(["\"town\": it isn't numeric"])
}

test "a column that nothing can stand for isn't dropped, whatever is printed" {
  command = "weather.csv --method {each(Method.all).name} --print {each_output()}"
  for (name, options) in [
    ("wind", "--min-shared 4"),                    // It's too weak.
    ("year", "--min-shared 4 --threshold 0"),      // It's constant.
    ("celsius", "--min-shared 6"),                 // It shares too few rows.
    ("celsius", "--min-shared 4 --coverage 81"),   // Too little of it is covered.
    ("heating", "--min-shared 4 --drop celsius"),  // Its only match is named too.
  ] {
    expect comove("{command} {options} --drop {name}") == refused(["\"{name}\": {no_leader}"])
  }
}

test "a named column that follows no kept one is refused, even for its pairs" {
  input = "celsius,fahrenheit,wind\n0,32,3\n5,41,1\n10,50,4\n15,59,1\n20,68,3\n"
  expect comove("--min-shared 4 --print pairs --drop wind", input)
    == refused(["\"wind\": {no_leader}"])
}

test "a named column can't follow one that's dropped itself" {
  // Only middle is close to south, and it's dropped in favor of north.
  input = "north,middle,south\n1,2,1\n1,0,-1\n-1,0,1\n-1,-2,-1\n"
  expect comove("--min-shared 4 --threshold 0.7 --drop south", input)
    == refused(["\"south\": {no_leader}"])
}

test "each name at fault is given once, whatever their order" {
  expect comove("weather.csv {each("--drop x --drop town", "--drop town --drop x --drop town")}")
    == refused(["\"town\": it isn't numeric", "\"x\": {unknown}"])
  expect comove(
    "weather.csv {each("--drop wind --drop year", "--drop year --drop wind --drop year")}"
  ) == refused(["\"wind\": {no_leader}", "\"year\": {no_leader}"])
}

test "an empty or damaged table is refused ahead of a wrong name" {
  for input in ["", "a,b\n1,2\n\"3,4\n"] { expect comove("--drop z", input) == comove("", input) }
}

test "a refusal can't send a table's escapes to the terminal" {
  printed = comove("--drop a\u{fffd}", "a\u{1b},b\n1,1\n")
  expect printed == refused(["\"a\u{fffd}\": {no_leader}"])
}
