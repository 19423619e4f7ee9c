import random
import ./plain_csv

fn parse_text(text: Str, separator: Separator? = none, piece_bytes: Size? = none) -> Dataset {
  parse(:bytes(copy text.bytes), separator, piece_bytes)
}

fn cells_of(dataset: Dataset, at: Size) -> List<F64?> {
  dataset.columns[at].values()[..dataset.rows]
    .map(value => if value.is_nan() { none } else { some(value) })
}

fn names_in(text: Str) -> List<Text> { parse_text(text).columns.map(column => column.name) }

// Returns none if the table isn't damaged.
fn refusal_of(text: Str, separator: Separator?, piece_bytes: Size? = none) -> csv.ParseError? {
  _ = parse_text(text, separator, piece_bytes) catch csv.ParseError(e) { return e }
  none
}

// The table is read or refused just as the plain reader does. The only marker that the tests here
// give it is NA.
fn expect_plain_table(with_commas: Str, separator: Separator, piece_bytes: Size) {
  text = with_commas.replace(",", "{Char(separator)}")
  expected = plain_csv.rows(text, separator) catch damage {
    expect refusal_of(text, separator, piece_bytes) == damage
    return
  }

  dataset = parse_text(text, separator, piece_bytes)
  expect dataset.rows == expected.size - 1
  for position, name in expected[0] {
    cells = expected[1..].map(row => row[position])
    if cells.find_where(cell => not ["", "NA"].has(cell) and cell.to_float() is none) is some(row) {
      expect dataset.skipped.has(Skipped { name, row: row + 1, cell: cells[row] })
    } else {
      at = dataset.columns.find_where(column => column.name == name) else panic("{name} is missing")
      expect cells_of(dataset, at) == cells.map(cell => cell.to_float())
    }
  }
}

table Note | written: Str {
  number   | "7"
  blank    | ""
  word     | "tea"
  quoted   | "\"a,\n\"\"b\"\"\""
}

data Row { x: i16?, note: Note, y: i16?, is_crlf: Bool, has_blank_line: Bool }

fn written(cell: i16?) -> Text {
  if cell is some(n) { "{F64(n) / 8.0}" } else { "" }
}

test "a table reads back, wherever it's cut into pieces" (rows: List<Row>, piece_bytes: u8) {
  var text = "x,note,y"
  for row in rows {
    ending = if row.is_crlf { "\r\n" } else { "\n" }
    text.add(ending.repeat(1 + Int(row.has_blank_line)))
    text.add("{written(row.x)},{row.note.written},{written(row.y)}")
  }

  dataset = parse_text(text + each("", "\n"), ',', 1 + Int(piece_bytes))
  expect dataset.rows == rows.size
  expect dataset.columns.size + dataset.skipped.size == 3
  expect cells_of(dataset, 0) == rows.map(row => row.x.map(n => F64(n) / 8.0))
  expect cells_of(dataset, dataset.columns.size - 1)
    == rows.map(row => row.y.map(n => F64(n) / 8.0))
  expect dataset.skipped.first()?.row
    == rows.find_where(row => row.note is :word | :quoted).map(at => at + 1)
}

test "rows of nothing but separators all fit" { expect parse_text("a,b\n,\n,\n,").rows == 3 }

test "the separator is guessed" {
  expect names_in("a,b\n1,2\n".replace(",", each(",", "\t", ";", "|"))) == ["a", "b"]
}

test "a sound table isn't refused for the commas in its names and its text" {
  text = "Name, first;Height, cm;Weight, kg\nAnn, B;170;65\nBo, C;180;80\n"
  expect names_in(text) == ["Height, cm", "Weight, kg"]
}

test "numbers with a decimal comma aren't cut in two and scored" {
  text = "Height, m;Weight, kg\n1,7;65,5\n1,8;80,1\n2,1;71,9\n"
  expect parse_text(text) fails separators.Ambiguous { fitting: [';', ','] }
  expect parse_text(text, ';').skipped.map(column => column.name) == ["Height, m", "Weight, kg"]
}

test "damage isn't hidden or moved by another separator" {
  (text, line) =
    each(("tags,x,y\n7\na;b;c,5,0.41\na;b,70,0.86\n", 2), ("Export\nx|y\n66|0.18\n38|0.39\n", 2))

  expect refusal_of(text, none) == csv.ParseError { line, kind: :wrong_cell_count }
}

test "damage isn't hidden by another separator that fits" {
  text = "x,Q1; agree,y\n0.12,a;b,71\n0.63,a;b,49\n1,0.98,a;b,74\n"
  expect parse_text(text) fails separators.Ambiguous { fitting: [';', ','] }
  expect refusal_of(text, ',') == csv.ParseError { line: 4, kind: :wrong_cell_count }
}

// Names and cells that hold the other separators.
const busy_names: List<Text> = ["x", "Height, cm", "Q1; agree", "a|b", "tab\tstop", "two\nlines"]

const busy_cells: List<Text> = [
  "12", "-0.25", "NA", "", "1,5", "Ayr, UK", "red;green", "r;g;b", "Drama|Crime", "a\tb",
  "5\" nail",
]

type Fault = sound | long_row | short_row | stray_quote | title

fn line_of(cells: [Text], separator: Separator) -> Text {
  var out = csv.Writer.for_programs(separator, line_ending: :lf)
  out.write_row(cells)
  out.take_text()
}

// Each table has the two numeric columns that a score needs, and some rows that aren't damaged.
test "unless several fit, a table is read as if its separator were named" (
  seed: u32,
  fault: Fault,
) {
  var rng = random.new(seed)
  separator: Separator = each(',', '\t', ';', '|')
  names = List.filled_by(1 + rng.below(2), _ => busy_names[rng.below(busy_names.size)])
  var cells = List.filled_by(rng.below(4), _ => busy_cells[rng.below(busy_cells.size)])
  cells.extend(["7", "0.5"])
  rng.shuffle(edit cells)

  var lines = List.filled(3 + rng.below(30), line_of(cells, separator))
  lines[0] = line_of(cells.map(_ => names[rng.below(names.size)]), separator)
  at = 1 + rng.below(lines.size)
  match fault {
    :sound => {}
    :long_row => lines.insert(at, line_of(cells + cells[..1], separator))
    :short_row => lines.insert(at, line_of(cells[1..], separator))
    :stray_quote => lines.insert(at, "5\"" + lines[1])
    :title => lines.insert(0, "Export\n")
  }

  text = ["", "\u{feff}", "\n"][rng.below(3)] + lines.join("")
  expect (refusal_of(text, separator) is none) == (fault is :sound)

  // A stray quote makes one row of all the rest.
  rows = if fault is :stray_quote { lines[..at] } else { lines[..] }
  if ",\t;|".bytes.count(other => plain_csv.fits(other, rows)) > 1 {
    expect parse_text(text) fails separators.Ambiguous { .. }
    return
  }

  expect refusal_of(text, none) == refusal_of(text, separator)
  if fault is :sound {
    expect names_in(text) == parse_text(text, separator).columns.map(column => column.name)
  }
}

test "a column with text in it is skipped" {
  expect parse_text("a,b\n1,2\n3,n.d.\n5,x\n").skipped
    == [Skipped { name: "b", row: 2, cell: "n.d." }]
}

test "names are made distinct" {
  expect names_in("\u{feff}a,,b,a") == ["a#1", "#2", "b", "a#4"]
  expect names_in("a,a,a#1") == ["a#1#1", "a#2", "a#1"]
}

test "the first damage is reported with its line" {
  (row, kind) = each(
    ("1", csv.ErrorKind.wrong_cell_count),
    ("1,2,3", :wrong_cell_count),
    (`1,"2`, :unclosed_quote),
    (`1,2"`, :bare_quote),
    (`"1"x,2`, :text_after_quote),
    ("1\r,2", :bare_cr),
  )

  text = "a,b\n\"x\ny\",1\n{row}\n5\n"
  expect refusal_of(text, ',', each(1, 1000)) == csv.ParseError { line: 4, kind }
}

expect parse_text("\n\n") fails NoHeader {}

test "the header may come after any number of blank lines, and be longer than the sample" {
  name = "n".repeat(each(1, 3 * sample_bytes))
  expect names_in("\r\n".repeat(each(0, sample_bytes)) + "{name},b\n1,2\n") == [name, "b"]
}

test "a row may be far longer than a piece" {
  dataset = parse_text("a,b\n1,2\n3,\"{"4,5\n".repeat(100)}\"\n6,7\n", ',', 5)
  expect cells_of(dataset, 0) == [1.0, 3.0, 6.0]
}

// A wrong guess would give the same columns, and they'd only take up to twice the memory.
test "the number of rows is guessed well, even if they get shorter" {
  text = "a,b\n" + "{"1".repeat(300)},2\n".repeat(3200) + "{"1".repeat(98)},2\n".repeat(9600)
  input = Source.bytes(copy text.bytes)
  header = read_header(input, ',')
  expect 12_800 <= expected_rows(input, header, header.end) <= 13_300
}

test "any damage is reported as the plain reader finds it" (seed: u32, piece_bytes: u8) {
  var rng = random.new(seed), text = "a,b,c\n"
  cells = ["1", "-2.5", "", "NA", "x", "\"3\"", "\"p,\nq\"", "0.12345678901234567"]
  for _ in 0..rng.below(30) {
    text.add(List.filled_by(3, _ => cells[rng.below(cells.size)]).join(","))
    text.add(["\n", "\n", "\r\n", "\n\n"][rng.below(4)])
  }

  for _ in 0..rng.below(3) {
    text.insert(6 + rng.below(text.size - 5), ["\"", ",", "\r", "\n", "7"][rng.below(5)])
  }

  expect_plain_table(text, ',', 1 + Int(piece_bytes))
}

test "every short table is read or refused as the plain reader does, wherever it's cut" {
  set_time_limit(120s)
  (header, first) = (each("a\n", "a,b\n"), each(0..5))
  separator: Separator = each(',', '\t')
  symbols = ["1", ",", "\"", "\n", "\r"]
  var bodies: List<Text> = [symbols[first]]
  for _ in 0..5 {
    for body in bodies {
      for piece_bytes in 1..=body.size { expect_plain_table(header + body, separator, piece_bytes) }
    }

    bodies = bodies.flat_map(body => symbols.map(symbol => body + symbol))
  }
}

// A quoted cell looks like more rows, which is what misleads the guess at where a piece starts.
const tricky_cells: List<Text> = [
  "1", "-2.5", "", "\"3\"", "0.12345678901234567", "\"4\n5,6,7\n8\"", "\"\"\"\n,,\n\"", "\"\n\"",
]

test "long tables are read or refused as the plain reader does" (seed: u32, piece_bytes: u8) {
  var rng = random.new(seed), text = "a,b,c\n"
  kinds = List.filled_by(3, _ => 1 + rng.below(tricky_cells.size))
  for row in 0..rng.below(200) {
    text.add(
      kinds
        .map(kind => if rng.chance(0.5) { "{row}" } else { tricky_cells[rng.below(kind)] })
        .join(",")
    )
    text.add(["\n", "\n", "\r\n", "\n\r\n"][rng.below(4)])
  }

  for _ in 0..rng.below(3) {
    text.insert(6 + rng.below(text.size - 5), ["\"", ",", "\r", "\n", "x"][rng.below(5)])
  }

  // The larger pieces have more than one block of rows.
  expect_plain_table(text, each(',', '\t'), (1 + Int(piece_bytes)) * [1, 50][rng.below(2)])
}

// The table is written with no quoting, so each line is a row.
test "ditto marks never cost a tab-separated table a row" (seed: u32, piece_bytes: u8) {
  var rng = random.new(seed)
  (width, rows) = (2 + rng.below(3), 1 + rng.below(200))
  cells = ["1", "-2.5", "", "Ayr, UK", "\"\"", "\"Uig\""]
  var lines =
    List.filled_by(1 + rows, _ => List.filled_by(width, _ => cells[rng.below(cells.size)]))
  position = rng.below(width)
  for _ in 0..rng.below(5) { lines[rng.below(lines.size)][position] = "\"" }

  ending = each("\n", "\r\n")
  text = lines.map(line => line.join("\t")).join(ending) + each("", ending)
  if refusal_of(text, '\t', 1 + Int(piece_bytes)) is some(refusal) {
    expect refusal.line - 1 == lines.find_where(line => line.has("\""))
  } else {
    expect parse_text(text, '\t', 1 + Int(piece_bytes)).rows == rows
  }
}
