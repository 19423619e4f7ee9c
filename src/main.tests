// These tests run the real main on a simulated machine.
import random
import server/scenarios { CommandResult, run_command, start_command, write_file }
import ./plain_csv

pub const weather = """
  town,celsius,fahrenheit,heating,wind,year
  "Ayr, UK",0,32,9,3,2026
  Bath,5,41,7,1,2026
  Cork,10,NA,6,4,2026
  Derry,15,59,,1,2026
  Ely,20,68,1,3,2026
  """

// Runs a scene on a new machine, whose disk has weather.csv.
pub fn with_tool(scene: fn()) {
  scenarios.run(main, autostart: false, files: [("weather.csv", weather)], scene)
}

// Runs one command on such a machine.
pub fn comove(arguments: Str, input: Str = "") -> CommandResult {
  var result = CommandResult {}
  with_tool(() => { result = run_command(arguments, input) })
  result
}

pub fn prints(stdout: Str) -> CommandResult { CommandResult { stdout } }

// A run that prints nothing but these messages.
pub fn stops(exit_code: Int, messages: [Text]) -> CommandResult {
  CommandResult { exit_code, stderr: messages.map(message => "comove: {message}\n").join("") }
}

// The test that calls this runs once for each choice of `--print`.
pub fn each_output() -> Text { each(Output.all).name }

test "each failure has its exit code, and prints no report" with scenarios {
  with_tool(() => {
    expect run_command("") == CommandResult { exit_code: 1, stderr: "comove: the table is empty\n" }
    expect run_command("", input: "a,b\n1,2\n\"3,4\n")
      == CommandResult { exit_code: 1, stderr: "comove: a quote isn't closed, on line 3\n" }
    expect run_command("x")
      == CommandResult { exit_code: 2, stderr: "comove: \"x\": no such file or folder\n" }
    for option in ["--min-shared 1", "--threshold 1.5", "--threshold nan", "--coverage 101"] {
      expect run_command("weather.csv {option}").exit_code == 2
    }
  })
}

test "a reader that goes away ends the tool with 141" with scenarios {
  with_tool(() => {
    process = start_command("weather.csv")
    process.close_output()
    expect process.wait_for_exit(1m) == 141
  })
}

test "ids that differ only after 16 digits count as constant" with scenarios {
  input = """
    n,id
    0,1700000000000000000
    1,1700000000000000001
    2,1700000000000000002
    3,1700000000000000003
    4,1700000000000000004
    5,1700000000000000005
    6,1700000000000000006
    7,1700000000000000007
    8,1700000000000000008
    9,1700000000000000009
    """

  expected = """
    column,with,shared,score
    n,id,10,

    """

  with_tool(() => {
    expect run_command("--print pairs", input) == CommandResult { stdout: expected }
  })
}

test "an unknown method is a wrong option" with scenarios {
  with_tool(() => {
    printed = run_command("--method kendall", input: "a,b\n1,2\n2,1\n")
    expect printed.exit_code == 2 and printed.stdout == "" and printed.stderr.contains("spearman")
  })
}

const between = """
  middle,north,south
  4,3,1
  4,1,3
  6,2,4
  10,7,3
  10,4,6
  12,5,7
  16,10,6
  17,8,9
  17,6,10
  21,12,9
  22,9,12
  24,11,13
  """

test "a named column's followers are judged without it" with scenarios {
  expected = """
    column,verdict,follows,shared,score
    middle,drop,south,12,0.935700484
    north,keep,,,
    south,keep,,,

    """

  with_tool(() => {
    expect run_command("--drop middle --print columns", between)
      == CommandResult { stdout: expected }
  })
}

test "a named column follows its strongest match, even one that's to its right" with scenarios {
  input = """
    north,middle,south
    3,4,1
    1,4,3
    2,6,4
    7,10,3
    4,10,6
    5,12,7
    10,16,6
    8,17,9
    6,17,10
    12,21,9
    9,22,12
    11,24,13
    """

  expected = """
    column,verdict,follows,shared,score
    north,keep,,,
    middle,drop,south,12,0.935700484
    south,keep,,,

    """

  with_tool(() => {
    expect run_command("--drop middle --print columns", input) == CommandResult { stdout: expected }
  })
}

test "a name may have a comma or a position, and be given twice" with scenarios {
  input = """
    "cost, net",price,price,stock
    12,24,36,5
    15,31,44,9
    11,22,31,2
    19,39,57,7
    23,46,,1
    17,35,49,8
    29,58,87,3
    25,51,74,9
    21,42,61,4
    31,63,93,2
    27,54,80,8
    35,71,103,6
    """

  expected = """
    column,verdict,follows,shared,score
    "cost, net",drop,price#3,11,0.999315788
    price#2,drop,price#3,11,0.998792365
    price#3,keep,,,
    stock,keep,,,

    """

  with_tool(() => {
    expect run_command(
      "--drop 'price#2' --drop 'cost, net' --drop 'price#2' --print columns",
      input,
    ) == CommandResult { stdout: expected }
  })
}

test "a named column is dropped by the chosen method's score" with scenarios {
  input = """
    income,band,age
    1,12,40
    2,11,25
    4,10,61
    8,9,33
    16,8,52
    32,7,29
    64,6,47
    128,5,58
    256,4,22
    512,3,36
    1024,2,64
    2048,1,31
    """

  expected = """
    column,verdict,follows,shared,score
    income,drop,band,12,-1.000000000
    band,keep,,,
    age,keep,,,

    """

  with_tool(() => {
    expect run_command("--method spearman --drop income --print columns", input)
      == CommandResult { stdout: expected }
  })
}

test "a named column is still scored" with scenarios {
  expected = """
    column,with,shared,score
    middle,north,12,0.907423579
    middle,south,12,0.935700484
    north,south,12,0.704287376

    """

  with_tool(() => {
    expect run_command("--drop middle --print pairs", between) == CommandResult { stdout: expected }
  })
}

fn refused(reasons: [Str]) -> CommandResult {
  CommandResult {
    exit_code: 2,
    stderr: reasons.map(reason => "comove: can't drop {reason}\n").join(""),
  }
}

const unknown = "no column has that name"
const no_leader = "it doesn't closely follow any column that's kept"

test "a name has to be a numeric column's, whatever is printed" with scenarios {
  command = "weather.csv --min-shared 4 {each("", "--print columns", "--print pairs")}"
  with_tool(() => {
    for name in ["Celsius", "cel", "celsius,wind", "celsius#2", " celsius", ""] {
      expect run_command("{command} --drop '{name}'") == refused(["\"{name}\": {unknown}"])
    }

    expect run_command("{command} --drop celsius --drop town")
      == refused(["\"town\": it isn't numeric"])
  })
}

test "a column that nothing can stand for isn't dropped, whatever is printed" with scenarios {
  command = "weather.csv --method {each(Method.all).name} --print {each(Output.all).name}"
  with_tool(() => {
    for (name, options) in [
      ("wind", "--min-shared 4"),                    // It's too weak.
      ("year", "--min-shared 4 --threshold 0"),      // It's constant.
      ("celsius", "--min-shared 6"),                 // It shares too few rows.
      ("celsius", "--min-shared 4 --coverage 81"),   // Too little of it is covered.
      ("heating", "--min-shared 4 --drop celsius"),  // Its only match is named too.
    ] {
      expect run_command("{command} {options} --drop {name}")
        == refused(["\"{name}\": {no_leader}"])
    }
  })
}

test "a named column can't follow one that's dropped itself" with scenarios {
  with_tool(() => {
    // Only middle is close to south, and it's dropped in favor of north.
    input = "north,middle,south\n1,2,1\n1,0,-1\n-1,0,1\n-1,-2,-1\n"
    expect run_command("--min-shared 4 --threshold 0.7 --drop south", input)
      == refused(["\"south\": {no_leader}"])
  })
}

test "each name at fault is given once, whatever their order" with scenarios {
  with_tool(() => {
    expect run_command(
      "weather.csv {each("--drop x --drop town", "--drop town --drop x --drop town")}"
    ) == refused(["\"town\": it isn't numeric", "\"x\": {unknown}"])
    expect run_command(
      "weather.csv {each("--drop wind --drop year", "--drop year --drop wind --drop year")}"
    ) == refused(["\"wind\": {no_leader}", "\"year\": {no_leader}"])
  })
}

test "an empty or damaged table is refused ahead of a wrong name" with scenarios {
  with_tool(() => {
    for input in ["", "a,b\n1,2\n\"3,4\n"] {
      expect run_command("--drop z", input) == run_command("", input)
    }
  })
}

test "a name may start with a dash, or be only a position" with scenarios {
  with_tool(() => {
    expect run_command(
      "--min-shared 2 --print columns --drop -log_p --drop '#2'",
      input: "-log_p,,p\n1,1,2\n2,2,1\n",
    ).stdout.lines()[1..]
      == ["-log_p,drop,p,2,-1.000000000", "#2,drop,p,2,-1.000000000", "p,keep,,,"]
  })
}

test "a name can be given as the report shows it, or as the table has it" with scenarios {
  (heading, name) = each(
    ("net\ncost", "net\u{fffd}cost"),
    ("net\ncost", "net\ncost"),
    ("a\u{1b}[1m", "a\u{fffd}[1m"),
    ("cost\u{200f}", "cost"),          // The tables leave a direction mark out,
    ("cost\u{200f}", "cost\u{fffd}"),  // and the map replaces it.
  )

  input = "\"{heading}\",b\n1,1\n2,2\n"
  with_tool(() => {
    expect name == heading or run_command("--min-shared 2", input).stdout.words().has(name)
    printed = run_command("--min-shared 2 --print columns --drop '{name}'", input).stdout
    expect csv.rows(printed, ',')[1] == [heading, "drop", "b", "2", "1.000000000"]
  })
}

test "a name that's shown for several columns means only one that has exactly it" with scenarios {
  with_tool(() => {
    command = "--min-shared 2 --print columns --drop a\u{fffd}b"
    expect run_command(command, input: "a\u{1}b,a\u{2}b\n1,1\n2,2\n")
      == refused(["\"a\u{fffd}b\": several columns are shown with that name"])
    printed = run_command(command, input: "a\u{fffd}b,a\u{2}b\n1,1\n2,2\n").stdout
    expect csv.rows(printed, ',').map(row => row[1]) == ["verdict", "drop", "keep"]
  })
}

test "a refusal can't send a table's escapes to the terminal" with scenarios {
  with_tool(() => {
    printed = run_command("--drop a\u{fffd}", input: "a\u{1b},b\n1,1\n")
    expect printed == refused(["\"a\u{fffd}\": {no_leader}"])
  })
}

test "the help lists --drop" with scenarios {
  with_tool(() => { expect run_command("--help").stdout.contains("--drop NAME") })
}

const sales_in_euros = """
  Sales, EUR;Cost, EUR
  1.000,90;1.100,10
  2.000,50;2.200,50
  3.000,10;3.300,90
  """

fn asks_to_choose(separators: Str) -> CommandResult {
  CommandResult {
    exit_code: 2,
    stderr: "comove: several separators fit ({separators}), so choose one with --separator\n",
  }
}

test "a table that several separators fit is refused, and they're named" with scenarios {
  command = "--min-shared 3 --print {each(Output.all).name}"
  with_tool(() => {
    for (input, separators) in [
      (sales_in_euros, "comma, semicolon"),
      ("a,b;;;\n0,0;;;\n1,1;;;\n2,4;;;\n3,9;;;\n", "comma, semicolon"),
      ("Sales, EUR\tCost, EUR\n1,000.90\t1,100.10\n2,000.50\t2,200.50\n", "comma, tab"),
      ("a|b;c\td,e\n1|2;3\t4,5\n", "comma, tab, semicolon, bar"),
      ("a|b;c\n1|2\n3;4\n\"5\n", "semicolon, bar"),  // It's damaged either way.
    ] {
      expect run_command(command, input) == asks_to_choose(separators)
      expect run_command("{command} --drop z", input) == asks_to_choose(separators)
    }
  })
}

test "a table that several separators fit is read with the one that's chosen" with scenarios {
  expected = """
    column,verdict,follows,shared,score
    "Sales, EUR",not numeric,,,
    "Cost, EUR",not numeric,,,

    """
  with_tool(() => {
    expect run_command("--min-shared 3 --print columns --separator semicolon", sales_in_euros)
      == CommandResult { stdout: expected }
  })
}

test "a separator that splits only the header doesn't fit" with scenarios {
  input = "Height, cm;Weight, kg\n170;65\n180;80\n165;62\n175;70\n"
  expected = "column,with,shared,score\n\"Height, cm\",\"Weight, kg\",4,0.965398698\n"
  with_tool(() => {
    expect run_command("--min-shared 3 --print pairs", input) == CommandResult { stdout: expected }
  })
}

// The rows are of a few shapes, so that a separator may fit just one of them, early or late.
test "a table is read unasked only if no other separator fits it" (seed: u32) with scenarios {
  var rng = random.new(seed)
  cells = ["7", "0.5", "1.000", "NA", "Ayr", "7", "0.5", "\"p,q;\nr\""]
  with_tool(() => {
    for _ in 0..10 {
      shapes = List.filled_by(4, _ => {
        var row = copy cells[rng.below(cells.size)]
        for _ in 0..rng.below(5) {
          row.push(SeparatorName.all[rng.below(4)].byte)
          if rng.chance(0.8) { row.add(cells[rng.below(cells.size - 1)]) }
        }

        row
      })

      var rows = [copy shapes[0]] + List.filled([0, 3, 17, 18, 19][rng.below(5)], shapes[1])
      for _ in 0..rng.below(3) { rows.push(shapes[rng.below(shapes.size)]) }
      fitting = SeparatorName.all.filter(separator => plain_csv.fits(separator.byte, rows))
      input = ["", "\u{feff}", "\n"][rng.below(3)] + rows.join(["\n", "\r\n", "\n\n"][rng.below(3)])
      printed = run_command("--min-shared 2", input)
      if fitting.size > 1 {
        expect printed == asks_to_choose(fitting.map(separator => "{separator.name}").join(", "))
      } else if fitting is [only] {
        expect printed == run_command("--min-shared 2 --separator {only.name}", input)
      } else {
        expect printed.exit_code != 2
      }
    }
  })
}

test "a ditto mark in a tab-separated table is damage, on its own line" with scenarios {
  (options, input, line) = each(
    ("", "site\ta\tb\nAyr\t1\t1\n\"\t2\t9\n\"\t3\t3\nUig\t4\t4\n", 3),
    (
      "--separator tab",
      "a\tb\tsite\r\n1\t1\tAyr\r\n5\t2\tUig\r\n2\t9\t\"\r\n3\t3\t\"\r\n4\t4\tEly\r\n",
      4,
    ),
    ("", "a\t\"\t\"\n1\t2\n", 1),
    ("", "site\ta\tb\n\"Ayr\nquay\"\t1\t\"\nUig\t2\t\"\n", 3),

    // Commas split this header into more cells, but it's still read with tabs.
    ("", "a, b, c\td\n\n\"\t1\n\"\t2\n", 3),
  )

  stderr = "comove: an unquoted cell contains a quote, on line {line}"
    + " (put the whole cell in quotes, and double any quote inside it)\n"
  with_tool(() => {
    expect run_command("--min-shared 3 --print pairs {options}", input)
      == CommandResult { exit_code: 1, stderr }
  })
}

test "other quotes aren't taken for ditto marks" with scenarios {
  input = each(
    "site\ta\tb\n\"Ayr\tnorth\nquay\"\t1\t1\n\"\"\"\"\t2\t9\n\"\"\t3\t3\n\"Uig\"\t4\t4\n",
    "site\ta\tb\n\"Ayr\"\"\t\"\t1\t1\n\"\"\"\n\"\t2\t9\n\" \t\"\t3\t3\n\"\rUig\"\t4\t4\n",
    "site,a,b\n\"\tAyr\",1,1\n\"\nEly\",2,9\n\",\",3,3\nUig,4,4\n",
  )

  with_tool(() => {
    expect run_command("--min-shared 3 --print pairs", input)
      == CommandResult { stdout: "column,with,shared,score\na,b,4,0.113796486\n" }
  })
}

test "a nan with a sign is a missing cell, and no other marker takes one" with scenarios {
  (input, pairs) = each(
    ("a,b\n1,2\n2,-nan\n3,6\n4,8\n", "a,b,3,1.000000000\n"),
    (
      "a,b,c,d\n1,2,+NaN,1\n2,-nan,7,-NA\n3,6,4,3\n4,8,5,4\n5,9,\" -NAN \",5\n6,13,1,6\n",
      "a,b,5,0.985069270\na,c,4,-0.917346069\nb,c,3,-0.866025404\n",
    ),
  )

  with_tool(() => {
    expect run_command("--min-shared 3 --print pairs", input)
      == CommandResult { stdout: "column,with,shared,score\n{pairs}" }
  })
}

test "a table of nothing but line endings is empty" with scenarios {
  with_tool(() => {
    expect run_command("", input: "\n\r\n")
      == CommandResult { exit_code: 1, stderr: "comove: the table is empty\n" }
  })
}

test "a table with a title is damaged, even if several separators fit below it" with scenarios {
  input = "Export\nSales, EUR;Cost, EUR\n1,5;2,5\n2,5;3,5\n3,5;5,5\n"
  stderr = "comove: a row has a different number of cells than the header, on line 2\n"
  with_tool(() => {
    expect run_command("--min-shared 3", input) == CommandResult { exit_code: 1, stderr }
  })
}

test "a byte-order mark, empty lines, spaces and quotes don't change a table" with scenarios {
  input = "\u{feff}x||x\r\n\r\n 1 |2|?\r\n2|\"4\"|7\r\n\r\n3|#N/A|5\r\n4|9|6\r\n5|1e1|1"
  expected = """
    column,with,shared,score
    x#1,#2,4,0.992710864
    x#1,x#3,4,-0.834497179
    #2,x#3,3,-0.741935484

    """

  with_tool(() => {
    expect run_command("--min-shared 3 --print pairs", input) == CommandResult { stdout: expected }
  })
}

// Commas split every row. A semicolon splits the header, and the row at which `a` is `split_at`.
fn with_one_tag(split_at: Int) -> Text {
  var text = "a,b,note;tag\n"
  for a in 1..=21 {
    text.add("{a},{a * a % 23},{if a == split_at { "p;q" } else { "p" }}\n")
  }

  text
}

test "only the first 20 rows, counting the header, decide what fits" with scenarios {
  with_tool(() => {
    expect run_command("--print pairs", with_one_tag(19)) == asks_to_choose("comma, semicolon")
    expect run_command("--print pairs", with_one_tag(20))
      == CommandResult { stdout: "column,with,shared,score\na,b,21,0.117967559\n" }
  })
}

test "a named column that follows no kept one is refused, even for its pairs" with scenarios {
  input = "celsius,fahrenheit,wind\n0,32,3\n5,41,1\n10,50,4\n15,59,1\n20,68,3\n"
  with_tool(() => {
    expect run_command("--min-shared 4 --print pairs --drop wind", input)
      == refused(["\"wind\": {no_leader}"])
  })
}
