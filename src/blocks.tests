import random { Rng }
import ./groups { reach }

// The plain version, which reads a cell at a time and a row at a time.
fn plain_columns(text: [u8], width: Size) -> (List<Size>, List<List<F64?>>, List<TextCell?>) {
  var starts = List<Size>(), cursor = Cursor.new(text, ',', 0)
  var columns = List.filled(width, List<F64?>()), texts = List<TextCell?>.filled(width, none)
  while cells.find_row(edit cursor) {
    starts.push(cursor.at)
    for position in 0..width {
      var again = copy cursor
      if cursor.read_number() is some(number) {
        columns[position].push(if number.is_nan() { none } else { some(number) })
      } else if texts[position] is none {
        texts[position] = TextCell { row: starts.size - 1, text: again.read_text() }
      }

      expect cursor.find_cell() == (position < width - 1)
    }
  }

  (starts, columns, texts)
}

fn block_of(text: Str, width: Size, starts: [Size]) -> Block {
  padded = concat([text, [u8(0); reach]])
  Block.of(Table { text: padded, input_size: text.size, separator: ',', width }, starts)
}

fn expect_plain_block(text: Str, width: Size) {
  (starts, columns, texts) = plain_columns(text, width)
  if starts.is_empty() { return }
  block = block_of(text, width, starts)
  for position in 0..width {
    var all = Numbers.new(0)
    expect block.add_to(edit all, position) == texts[position]
    if texts[position] is none {
      expect all.to_floats().map(value => if value.is_nan() { none } else { some(value) })
        == columns[position]
    }
  }
}

const odd_numbers: List<Text> = [
  "",
  "",
  "NA",
  "nAn",
  "NULL",
  "n/a",
  "#N/A",
  "None",
  "?",
  "-",
  ".",
  " ",
  `""`,
  " NA",
  "-0",
  "5.",
  ".5",
  "-.5",
  "+7",
  "1e5",
  "-2.5E-7",
  " 12",
  "12 ",
  `"3.25"`,
  "2147483647",
  "-2147483648",
  "9007199254740993",
  "0.0000000000000000000001",
  ".0000000000000000000001",
  "999999999999999999",
  "1000000000000000000",
  "99999999999999999999999",
  "4503599627370496.5",
  "4503599627370497.5",
]

const words: List<Text> = [
  "x",
  "-.",
  "1.2.3",
  "1-2",
  "--1",
  "12345678-1",
  "12345678.1.",
  "nana",
  "na\u{0}",
  "inf",
  "1e999",
  "1/2",
  "3:4",
  "é",
  "n\u{f}a",
  "\"a,\n\"\"b\"\"\"",
  "1234567812345678123456x",
  "nonesuch",
]

fn any_decimal(most_digits: Int, edit rng: Rng) -> Text {
  var cell = "0".repeat(if rng.chance(0.1) { rng.below(most_digits) } else { 0 })
  for _ in 0..1 + rng.below(most_digits - cell.size) { cell.add_int(rng.below(10)) }
  if rng.chance(0.7) { cell.insert(rng.below(cell.size + 1), ".") }
  if rng.chance(0.3) { "-{cell}" } else { cell }
}

test "any cells are read as the plain version reads them" (seed: u32, rows: u8) {
  var rng = random.new(seed), text = ""
  styles = List.filled_by(1 + rng.below(6), _ => {
    ([1, 3, 5, 9, 17, 25][rng.below(6)], [0.0, 0.02, 0.5][rng.below(3)], rng.chance(0.2))
  })

  crlf = [0.0, 0.5, 1.0][rng.below(3)]
  for _ in 0..=Int(rows) % max_rows {
    line = styles.map(((most_digits, oddness, has_words)) => {
      if has_words and rng.chance(0.1) { return words[rng.below(words.size)] }
      if rng.chance(oddness) { return odd_numbers[rng.below(odd_numbers.size)] }
      any_decimal(most_digits, edit rng)
    })

    text.add(line.join(",") + (if rng.chance(crlf) { "\r\n" } else { "\n" }))
  }

  unended = text.trim_suffix("\n").trim_suffix("\r")
  expect_plain_block(if rng.chance(0.5) { text[..] } else { unended }, styles.size)
}

test "each odd cell is read as the plain version reads it" {
  cell = each(odd_numbers + words)
  expect_plain_block("{cell},{cell}" + each("", "\n", "\r\n"), 2)
}

test "a marker in any case is missing if it has no sign, or is nan with one" {
  marker = each("na", "nan", "null", "n/a", "#n/a", "none", "?", "-", ".")
  sign = each("", "-", "+", "--", "+-")
  is_missing = sign.is_empty() or (marker == "nan" and sign.size == 1)
  for capitals in 0..1 << marker.size {
    var cell = copy sign
    for at, letter in marker.bytes {
      cell.push_char(Char(if (capitals >> at) & 1 == 1 { letter.upper_ascii() } else { letter }))
    }

    // The vectors read the first, and leave the others to the cursor.
    for written in [copy cell, " {cell} ", "\"{cell}\""] {
      block = block_of("{written},{written}\r\n", 2, [0])
      for position in 0..2 {
        var all = Numbers.new(0)
        expect (block.add_to(edit all, position) is none) == is_missing
        expect all.to_floats().all(value => value.is_nan())
      }
    }
  }
}

// Reads one column, and compares it with the library's reading of each cell.
fn expect_library_numbers(cells: [Text]) {
  var text = "", starts = List<Size>(), all = Numbers.new(0)
  for cell in cells {
    starts.push(text.size)
    text.add("{cell},0\n")
  }

  found = block_of(text, 2, starts).add_to(edit all, 0)
  expect found?.row == cells.find_where(cell => cell.trim().to_float() is none)
  if found is none {
    expect all.to_floats().map(value => some(value)) == cells.map(cell => cell.trim().to_float())
  }
}

// The last two would pass for small numbers, if their digits wrapped at 2^63 or 2^64.
const long_digits: List<Text> = [
  "99999999999999999999999999",
  "12345678901234567890123456",
  "00000000000000000000000001",
  "92233720368547758090000000",
  "18446744073709551617000000",
]

test "a decimal of any length, with its point anywhere, is read as the library reads it" {
  (digits, sign) = (each(long_digits), each("", "-"))
  for length in 1..=digits.size {
    var cells: List<Text> = [sign + digits[..length]]
    for point in 0..=length {
      cells.push("{sign}{digits[..point]}.{digits[point..length]}")
    }

    expect_library_numbers(cells)
    for cell in cells { expect_library_numbers([cell]) }
  }
}

test "a stray byte anywhere in a cell is read as the library reads it" {
  cell = each("12345678901234567", "-1234567.89012345678")
  for at in 0..=cell.size {
    for byte in 0..128 {
      if u8(byte) is ',' | '"' | '\n' | '\r' { continue }  // These would end the cell.
      expect_library_numbers(["{cell[..at]}{Char(u8(byte))}{cell[at..]}"])
    }
  }
}

test "a printed float reads back" (values: List<F64>) {
  lines = values.first_items(max_rows).map(value => "{value.frexp().0},{value}\n")
  expect_plain_block(lines.join(""), 2)
}

// Reading them singly would give the same numbers, and the program would only be slow.
test "ordinary cells are read by the vectors" {
  text = each("7", "-12.5", "", "NA", "1700000000", "-0.00012345678901234567") + ","
  var groups = [Group.before([0; lanes])]
  _ = read_cells(edit groups, concat([text, [u8(0); reach]]), ',')
  expect groups[0].unread == 0
}

test "the first damage is in the first damaged row, whatever its column" {
  expect block_of("1,2\r\n3,4\r5\n6\"7,8\n", 2, [0, 5, 11]) fails Damage { at: 8, kind: :bare_cr }
}
