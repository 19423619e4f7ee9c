// Skips blank lines, and returns whether a row follows. The program itself finds rows in
// pieces.stet.
pub fn find_row(edit cursor: Cursor) -> Bool {
  while cursor.skip_line_ending() {}
  cursor.at < cursor.input.size
}

fn first_number(text: Str) -> F64? {
  var cursor = Cursor.new(text, ',', 0)
  cursor.read_number()
}

fn rows_of(text: Str) -> List<List<Text>> {
  var cursor = Cursor.new(text, ',', 0), rows = List<List<Text>>()
  while find_row(edit cursor) {
    var row: List<Text> = [cursor.read_text()]
    while cursor.find_cell() { row.push(cursor.read_text()) }
    rows.push(row)
  }

  rows
}

test "numbers are read in their usual spellings" {
  cell = each("-12.5", " -12.50 ", `"-12.5"`, "-1.25e1", "-000000000000000000012.5")
  expect first_number(cell + each("", ",1", "\n", "\r\n")) == -12.5
}

test "markers are missing cells" {
  cell = each("", " ", `""`, "NA", "NaN", "NULL", "n/a", "#N/A", "None", "?", "-", ".")
  expect first_number("{cell},1") is some(number) and number.is_nan()
}

test "anything else isn't a number" {
  expect first_number(each("12 kg", "1.2.3", "2027-01-06", "--1", "-.", "inf", "1e999") + ",1")
    is none
}

test "a decimal is read exactly as the library reads it" (digits: u64, point: u8) {
  text = "{digits}"
  at = Int(point) % (text.size + 1)
  cell = "{each("", "-")}{text.first_bytes(at)}.{text.last_bytes(text.size - at)}"
  expect first_number("{cell},") == cell.to_float()
}

test "decimals at the limit of the quick path are exact" {
  cell =
    each("999999999999999999", "9999999999999999999", "9007199254740993", ".000000000000000001")
  expect first_number("{cell},") == cell.to_float()
}

table Piece | text: Str {
  digit     | "1"
  space     | " "
  comma     | ","
  quote     | `"`
  quoted    | ",\"a,\n\"\"b\","
  lf        | "\n"
  cr        | "\r"
}

test "rows are split, or refused, as the csv library does" (pieces: List<Piece>) {
  text = pieces.map(piece => piece.text).join("")
  expected = csv.rows(text, ',') catch refusal {
    _ = rows_of(text) catch damage {
      expect damage.kind == refusal.kind
      return
    }

    panic("damaged text was accepted")
  }

  expect rows_of(text) == expected.map(row => row.map(cell => "{cell.trim()}"))
}
