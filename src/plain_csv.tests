// The plain reader that tables are compared with. It takes a byte at a time, and calls none of the
// program's code.
import csv { ErrorKind, ParseError }

type State = cell_start | bare | quoted | after_quote

// Returns each row's cells, with the header first, or fails with the first damage. A row with the
// wrong number of cells is damaged where it starts, and an unclosed quote where it opens.
pub fn rows(text: Str, separator: u8 = ',') -> List<List<Text>> {
  var found = List<List<Text>>(), row = List<Text>(), cell = List<u8>(), state = State.cell_start
  var line = 1, row_line = 1, cell_line = 1
  for at in 0..=text.size {
    byte = text.get(at)
    if state is :quoted {
      inside = byte else damage(cell_line, :unclosed_quote)
      if inside == '"' { state = :after_quote } else { cell.push(inside) }
    } else if byte == '"' {
      if state is :bare { damage(line, :bare_quote) }
      if separator == '\t' and state is :cell_start {
        if text.bytes[at + 1..] is [] | ['\t' | '\n', ..] | ['\r', '\n', ..] {
          damage(line, :bare_quote)
        }
      }

      if state is :after_quote { cell.push('"') } else { cell_line = line }
      state = :quoted
    } else if byte == '\r' {
      if text.get(at + 1) != '\n' { damage(line, :bare_cr) }
    } else if byte is some(other) and other != separator and other != '\n' {
      if state is :after_quote { damage(line, :text_after_quote) }
      cell.push(other)
      state = :bare
    } else {
      is_last = byte != separator
      is_blank = is_last and row.is_empty() and state is :cell_start
      if not is_blank { row.push(cell.trim().utf8_lossy()) }
      if not is_blank and found.first() is some(header) and is_last != (row.size == header.size) {
        damage(row_line, :wrong_cell_count)
      }

      if is_last and not is_blank { found.push(replace(edit row, [])) }
      if is_last { row_line = line + 1 }
      (cell, state) = ([], :cell_start)
    }

    if byte == '\n' { line += 1 }
  }

  found
}

fn damage(line: Size, kind: ErrorKind) -> never { fail ParseError { line, kind } }

// Whether the separator splits the header, and another of the first 20 rows into as many cells.
pub fn fits(separator: u8, row_texts: [Text]) -> Bool {
  width = cell_count(row_texts[0], separator) else return false
  width > 1 and row_texts.first_items(20)[1..].any(row => cell_count(row, separator) == width)
}

// Returns none if the row is damaged.
fn cell_count(row: Str, separator: u8) -> Size? {
  some(rows(row, separator)[0].size) catch _ { none }
}

expect rows("a,b\r\n\n\"1,\n\"\"\", 2\n,") == [["a", "b"], ["1,\n\"", "2"], ["", ""]]
expect rows("a,b\n\n\"1\n\"\n") fails ParseError { line: 3, kind: :wrong_cell_count }
expect rows("a,b\n\"1\n\",\"\n\n") fails ParseError { line: 3, kind: :unclosed_quote }
