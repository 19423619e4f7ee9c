// Which separator a table is read with.
import random
import server/scenarios { CommandResult }
import ../main { comove, each_output, prints, stops }
import ../plain_csv

with scenarios

table SeparatorName | byte: u8 {
  comma             | ','
  tab               | '\t'
  semicolon         | ';'
  bar               | '|'
}

const sales_in_euros = """
  Sales, EUR;Cost, EUR
  1.000,90;1.100,10
  2.000,50;2.200,50
  3.000,10;3.300,90
  """

// Commas split every row. A semicolon splits the header, and the row at which `a` is `split_at`.
fn with_one_tag(split_at: Int) -> Text {
  var text = "a,b,note;tag\n"
  for a in 1..=21 {
    text.add("{a},{a * a % 23},{if a == split_at { "p;q" } else { "p" }}\n")
  }

  text
}

fn asks_to_choose(separators: Str) -> CommandResult {
  stops(2, ["several separators fit ({separators}), so choose one with --separator"])
}

test "a table that several separators fit is refused, and they're named" {
  command = "--min-shared 3 --print {each_output()}"
  for (input, separators) in [
    (sales_in_euros, "comma, semicolon"),
    ("a,b;;;\n0,0;;;\n1,1;;;\n2,4;;;\n3,9;;;\n", "comma, semicolon"),
    ("Sales, EUR\tCost, EUR\n1,000.90\t1,100.10\n2,000.50\t2,200.50\n", "comma, tab"),
    ("a|b;c\td,e\n1|2;3\t4,5\n", "comma, tab, semicolon, bar"),
    ("a|b;c\n1|2\n3;4\n\"5\n", "semicolon, bar"),  // It's damaged either way.
  ] {
    expect comove(command, input) == asks_to_choose(separators)
    expect comove("{command} --drop z", input) == asks_to_choose(separators)
  }
}

test "a table that several separators fit is read with the one that's chosen" {
  expected = """
    column,verdict,follows,shared,score
    "Sales, EUR",not numeric,,,
    "Cost, EUR",not numeric,,,

    """
  expect comove("--min-shared 3 --print columns --separator semicolon", sales_in_euros)
    == prints(expected)
}

test "a separator that splits only the header doesn't fit" {
  input = "Height, cm;Weight, kg\n170;65\n180;80\n165;62\n175;70\n"
  expected = "column,with,shared,score\n\"Height, cm\",\"Weight, kg\",4,0.965398698\n"
  expect comove("--min-shared 3 --print pairs", input) == prints(expected)
}

test "only the first 20 rows, counting the header, decide what fits" {
  expect comove("--print pairs", with_one_tag(19)) == asks_to_choose("comma, semicolon")
  expect comove("--print pairs", with_one_tag(20))
    == prints("column,with,shared,score\na,b,21,0.117967559\n")
}

test "a table with a title is damaged, even if several separators fit below it" {
  input = "Export\nSales, EUR;Cost, EUR\n1,5;2,5\n2,5;3,5\n3,5;5,5\n"
  damage = "a row has a different number of cells than the header, on line 2"
  expect comove("--min-shared 3", input) == stops(1, [damage])
}

// The rows are of a few shapes, so that a separator may fit just one of them, early or late.
test "a table is read unasked only if no other separator fits it" (seed: u32) {
  var rng = random.new(seed)
  cells = ["7", "0.5", "1.000", "NA", "Ayr", "7", "0.5", "\"p,q;\nr\""]
  for _ in 0..10 {
    shapes = List.filled_by(4, _ => {
      var row = copy cells[rng.below(cells.size)]
      for _ in 0..rng.below(5) {
        row.push(SeparatorName.all[rng.below(4)].byte)
        if rng.chance(0.8) { row.add(cells[rng.below(cells.size - 1)]) }
      }

      row
    })

    var rows = [copy shapes[0]] + List.filled([0, 3, 17, 18, 19][rng.below(5)], shapes[1])
    for _ in 0..rng.below(3) { rows.push(shapes[rng.below(shapes.size)]) }
    fitting = SeparatorName.all.filter(separator => plain_csv.fits(separator.byte, rows))
    input = ["", "\u{feff}", "\n"][rng.below(3)] + rows.join(["\n", "\r\n", "\n\n"][rng.below(3)])
    printed = comove("--min-shared 2", input)
    if fitting.size > 1 {
      expect printed == asks_to_choose(fitting.map(separator => "{separator.name}").join(", "))
    } else if fitting is [only] {
      expect printed == comove("--min-shared 2 --separator {only.name}", input)
    } else {
      expect printed.exit_code != 2
    }
  }
}
