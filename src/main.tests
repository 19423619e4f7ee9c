// These tests run the real main on a simulated machine.
import random
import server/scenarios { CommandResult, run_command, start_command, write_file }
import ./plain_csv

pub const weather = """
  town,celsius,fahrenheit,heating,wind,year
  "Ayr, UK",0,32,9,3,2026
  Bath,5,41,7,1,2026
  Cork,10,NA,6,4,2026
  Derry,15,59,,1,2026
  Ely,20,68,1,3,2026
  """

// Runs a scene on a new machine, whose disk has weather.csv.
pub fn with_tool(scene: fn()) {
  scenarios.run(main, autostart: false, files: [("weather.csv", weather)], scene)
}

// Runs one command on such a machine.
pub fn comove(arguments: Str, input: Str = "") -> CommandResult {
  var result = CommandResult {}
  with_tool(() => { result = run_command(arguments, input) })
  result
}

pub fn prints(stdout: Str) -> CommandResult { CommandResult { stdout } }

// A run that prints nothing but these messages.
pub fn stops(exit_code: Int, messages: [Text]) -> CommandResult {
  CommandResult { exit_code, stderr: messages.map(message => "comove: {message}\n").join("") }
}

// The test that calls this runs once for each choice of `--print`.
pub fn each_output() -> Text { each(Output.all).name }

test "each failure has its exit code, and prints no report" with scenarios {
  with_tool(() => {
    expect run_command("") == CommandResult { exit_code: 1, stderr: "comove: the table is empty\n" }
    expect run_command("", input: "a,b\n1,2\n\"3,4\n")
      == CommandResult { exit_code: 1, stderr: "comove: a quote isn't closed, on line 3\n" }
    expect run_command("x")
      == CommandResult { exit_code: 2, stderr: "comove: \"x\": no such file or folder\n" }
    for option in ["--min-shared 1", "--threshold 1.5", "--threshold nan", "--coverage 101"] {
      expect run_command("weather.csv {option}").exit_code == 2
    }
  })
}

test "a reader that goes away ends the tool with 141" with scenarios {
  with_tool(() => {
    process = start_command("weather.csv")
    process.close_output()
    expect process.wait_for_exit(1m) == 141
  })
}

test "ids that differ only after 16 digits count as constant" with scenarios {
  input = """
    n,id
    0,1700000000000000000
    1,1700000000000000001
    2,1700000000000000002
    3,1700000000000000003
    4,1700000000000000004
    5,1700000000000000005
    6,1700000000000000006
    7,1700000000000000007
    8,1700000000000000008
    9,1700000000000000009
    """

  expected = """
    column,with,shared,score
    n,id,10,

    """

  with_tool(() => {
    expect run_command("--print pairs", input) == CommandResult { stdout: expected }
  })
}

test "an unknown method is a wrong option" with scenarios {
  with_tool(() => {
    printed = run_command("--method kendall", input: "a,b\n1,2\n2,1\n")
    expect printed.exit_code == 2 and printed.stdout == "" and printed.stderr.contains("spearman")
  })
}

test "the help lists --drop" with scenarios {
  with_tool(() => { expect run_command("--help").stdout.contains("--drop NAME") })
}

const sales_in_euros = """
  Sales, EUR;Cost, EUR
  1.000,90;1.100,10
  2.000,50;2.200,50
  3.000,10;3.300,90
  """

fn asks_to_choose(separators: Str) -> CommandResult {
  CommandResult {
    exit_code: 2,
    stderr: "comove: several separators fit ({separators}), so choose one with --separator\n",
  }
}

test "a table that several separators fit is refused, and they're named" with scenarios {
  command = "--min-shared 3 --print {each(Output.all).name}"
  with_tool(() => {
    for (input, separators) in [
      (sales_in_euros, "comma, semicolon"),
      ("a,b;;;\n0,0;;;\n1,1;;;\n2,4;;;\n3,9;;;\n", "comma, semicolon"),
      ("Sales, EUR\tCost, EUR\n1,000.90\t1,100.10\n2,000.50\t2,200.50\n", "comma, tab"),
      ("a|b;c\td,e\n1|2;3\t4,5\n", "comma, tab, semicolon, bar"),
      ("a|b;c\n1|2\n3;4\n\"5\n", "semicolon, bar"),  // It's damaged either way.
    ] {
      expect run_command(command, input) == asks_to_choose(separators)
      expect run_command("{command} --drop z", input) == asks_to_choose(separators)
    }
  })
}

test "a table that several separators fit is read with the one that's chosen" with scenarios {
  expected = """
    column,verdict,follows,shared,score
    "Sales, EUR",not numeric,,,
    "Cost, EUR",not numeric,,,

    """
  with_tool(() => {
    expect run_command("--min-shared 3 --print columns --separator semicolon", sales_in_euros)
      == CommandResult { stdout: expected }
  })
}

test "a separator that splits only the header doesn't fit" with scenarios {
  input = "Height, cm;Weight, kg\n170;65\n180;80\n165;62\n175;70\n"
  expected = "column,with,shared,score\n\"Height, cm\",\"Weight, kg\",4,0.965398698\n"
  with_tool(() => {
    expect run_command("--min-shared 3 --print pairs", input) == CommandResult { stdout: expected }
  })
}

// The rows are of a few shapes, so that a separator may fit just one of them, early or late.
test "a table is read unasked only if no other separator fits it" (seed: u32) with scenarios {
  var rng = random.new(seed)
  cells = ["7", "0.5", "1.000", "NA", "Ayr", "7", "0.5", "\"p,q;\nr\""]
  with_tool(() => {
    for _ in 0..10 {
      shapes = List.filled_by(4, _ => {
        var row = copy cells[rng.below(cells.size)]
        for _ in 0..rng.below(5) {
          row.push(SeparatorName.all[rng.below(4)].byte)
          if rng.chance(0.8) { row.add(cells[rng.below(cells.size - 1)]) }
        }

        row
      })

      var rows = [copy shapes[0]] + List.filled([0, 3, 17, 18, 19][rng.below(5)], shapes[1])
      for _ in 0..rng.below(3) { rows.push(shapes[rng.below(shapes.size)]) }
      fitting = SeparatorName.all.filter(separator => plain_csv.fits(separator.byte, rows))
      input = ["", "\u{feff}", "\n"][rng.below(3)] + rows.join(["\n", "\r\n", "\n\n"][rng.below(3)])
      printed = run_command("--min-shared 2", input)
      if fitting.size > 1 {
        expect printed == asks_to_choose(fitting.map(separator => "{separator.name}").join(", "))
      } else if fitting is [only] {
        expect printed == run_command("--min-shared 2 --separator {only.name}", input)
      } else {
        expect printed.exit_code != 2
      }
    }
  })
}

test "a ditto mark in a tab-separated table is damage, on its own line" with scenarios {
  (options, input, line) = each(
    ("", "site\ta\tb\nAyr\t1\t1\n\"\t2\t9\n\"\t3\t3\nUig\t4\t4\n", 3),
    (
      "--separator tab",
      "a\tb\tsite\r\n1\t1\tAyr\r\n5\t2\tUig\r\n2\t9\t\"\r\n3\t3\t\"\r\n4\t4\tEly\r\n",
      4,
    ),
    ("", "a\t\"\t\"\n1\t2\n", 1),
    ("", "site\ta\tb\n\"Ayr\nquay\"\t1\t\"\nUig\t2\t\"\n", 3),

    // Commas split this header into more cells, but it's still read with tabs.
    ("", "a, b, c\td\n\n\"\t1\n\"\t2\n", 3),
  )

  stderr = "comove: an unquoted cell contains a quote, on line {line}"
    + " (put the whole cell in quotes, and double any quote inside it)\n"
  with_tool(() => {
    expect run_command("--min-shared 3 --print pairs {options}", input)
      == CommandResult { exit_code: 1, stderr }
  })
}

test "other quotes aren't taken for ditto marks" with scenarios {
  input = each(
    "site\ta\tb\n\"Ayr\tnorth\nquay\"\t1\t1\n\"\"\"\"\t2\t9\n\"\"\t3\t3\n\"Uig\"\t4\t4\n",
    "site\ta\tb\n\"Ayr\"\"\t\"\t1\t1\n\"\"\"\n\"\t2\t9\n\" \t\"\t3\t3\n\"\rUig\"\t4\t4\n",
    "site,a,b\n\"\tAyr\",1,1\n\"\nEly\",2,9\n\",\",3,3\nUig,4,4\n",
  )

  with_tool(() => {
    expect run_command("--min-shared 3 --print pairs", input)
      == CommandResult { stdout: "column,with,shared,score\na,b,4,0.113796486\n" }
  })
}

test "a nan with a sign is a missing cell, and no other marker takes one" with scenarios {
  (input, pairs) = each(
    ("a,b\n1,2\n2,-nan\n3,6\n4,8\n", "a,b,3,1.000000000\n"),
    (
      "a,b,c,d\n1,2,+NaN,1\n2,-nan,7,-NA\n3,6,4,3\n4,8,5,4\n5,9,\" -NAN \",5\n6,13,1,6\n",
      "a,b,5,0.985069270\na,c,4,-0.917346069\nb,c,3,-0.866025404\n",
    ),
  )

  with_tool(() => {
    expect run_command("--min-shared 3 --print pairs", input)
      == CommandResult { stdout: "column,with,shared,score\n{pairs}" }
  })
}

test "a table of nothing but line endings is empty" with scenarios {
  with_tool(() => {
    expect run_command("", input: "\n\r\n")
      == CommandResult { exit_code: 1, stderr: "comove: the table is empty\n" }
  })
}

test "a table with a title is damaged, even if several separators fit below it" with scenarios {
  input = "Export\nSales, EUR;Cost, EUR\n1,5;2,5\n2,5;3,5\n3,5;5,5\n"
  stderr = "comove: a row has a different number of cells than the header, on line 2\n"
  with_tool(() => {
    expect run_command("--min-shared 3", input) == CommandResult { exit_code: 1, stderr }
  })
}

test "a byte-order mark, empty lines, spaces and quotes don't change a table" with scenarios {
  input = "\u{feff}x||x\r\n\r\n 1 |2|?\r\n2|\"4\"|7\r\n\r\n3|#N/A|5\r\n4|9|6\r\n5|1e1|1"
  expected = """
    column,with,shared,score
    x#1,#2,4,0.992710864
    x#1,x#3,4,-0.834497179
    #2,x#3,3,-0.741935484

    """

  with_tool(() => {
    expect run_command("--min-shared 3 --print pairs", input) == CommandResult { stdout: expected }
  })
}

// Commas split every row. A semicolon splits the header, and the row at which `a` is `split_at`.
fn with_one_tag(split_at: Int) -> Text {
  var text = "a,b,note;tag\n"
  for a in 1..=21 {
    text.add("{a},{a * a % 23},{if a == split_at { "p;q" } else { "p" }}\n")
  }

  text
}

test "only the first 20 rows, counting the header, decide what fits" with scenarios {
  with_tool(() => {
    expect run_command("--print pairs", with_one_tag(19)) == asks_to_choose("comma, semicolon")
    expect run_command("--print pairs", with_one_tag(20))
      == CommandResult { stdout: "column,with,shared,score\na,b,21,0.117967559\n" }
  })
}
