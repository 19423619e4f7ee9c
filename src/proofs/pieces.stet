// Why a piece has the rows that the plain version finds in the whole input.
part of pieces

spec fn is_mark(text: [u8], at: Int) -> Bool {
  0 <= at < text.size and (text[at] == '"' or text[at] == '\n')
}

// Whether no line begins after `row`, up to and including `at`.
spec fn is_one_line(text: [u8], first: Int, row: Int, at: Int) -> Bool {
  every other in row + 1..at + 1 { not begins_line(text, first, other) }
}

// What `find_rows` knows once it has looked at the bytes before `at`.
spec fn has_scanned(
  text: [u8],
  first: Int,
  at: Int,
  row: Int,
  is_quoted: Bool,
  rows: [Int],
) -> Bool {
  0 <= first <= row <= at <= text.size
    and begins_line(text, first, row)
    and is_one_line(text, first, row, at)
    and is_quoted == is_in_quotes(text, first, at)
    and rows == row_starts(text, first, row)
}

proof fn skips_others(
  text: [u8],
  first: Int,
  from: Int,
  to: Int,
  row: Int,
  is_quoted: Bool,
  rows: [Int],
) {
  require has_scanned(text, first, from, row, is_quoted, rows), from <= to <= text.size
  require every at in from..to { not is_mark(text, at) }
  claim has_scanned(text, first, to, row, is_quoted, rows)
}

proof fn adds_row(text: [u8], first: Int, row: Int, end: Int) {
  require begins_line(text, first, row),
    row < end <= text.size,
    is_one_line(text, first, row, end - 1)
  claim row_starts(text, first, end)
    == if is_blank(text, row) {
      row_starts(text, first, row)
    } else {
      row_starts(text, first, row) + [row]
    }

  claim if is_blank(text, row) {
    begins_line(text, first, row + if text[row] == '\r' { 2 } else { 1 })
  }
}

// Scanning a stretch of the input from the start of any line finds the same rows there.
proof fn same_rows(input: [u8], first: Int, text: [u8], offset: Int, start: Int, end: Int) {
  require 0 <= offset, appears_at(input, text, offset), 0 <= start <= end <= text.size
  require begins_line(input, first, offset + start)
  require begins_line(text, start, end) or offset + end == input.size
  claim row_starts(input, first, offset + end)
    == row_starts(input, first, offset + start)
      + row_starts(text, start, end).map(row => offset + row)
  claim begins_line(input, first, offset + end) == begins_line(text, start, end)

  prove every at in start..end + 1 {
    is_in_quotes(input, first, offset + at) == is_in_quotes(text, start, at)
  }

  prove every at in start..end + 1 {
    row_starts(input, first, offset + at)
      == row_starts(input, first, offset + start)
        + row_starts(text, start, at).map(row => offset + row)
  }
}
