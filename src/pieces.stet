// Cuts the input into pieces of whole rows, without reading their cells.
//
// A line ending ends a row if an even number of quotes come before it. That's so of any valid
// table, and in a damaged one it's so as far as the first damage.
part proofs/pieces

import masks
import ./groups
import ./source { Source }

// `text` was read from `offset` in the input, and may begin before the piece. It goes on past
// the piece as far as vectors may read, with zeros if need be. `rows`
// has the offset in `text` of each row that isn't blank. `start` and `end` are offsets in the
// input.
pub data Piece { text: List<u8>, offset: Size, rows: List<Size>, start: Size, end: Size }

// The text as far as the end of the last row.
pub fn Piece.input(self) -> [u8] { @text[..@end - @offset] }

// The plain version, which goes a byte at a time. It lists the rows that begin before `end`, in a
// table whose first line begins at `first`.
pub spec fn row_starts(input: [u8], first: Int, end: Int) -> [Int] {
  require 0 <= first, end <= input.size
  decreases end

  if end <= first { return [] }
  before = row_starts(input, first, end - 1)
  if begins_line(input, first, end - 1) and not is_blank(input, end - 1) {
    before + [end - 1]
  } else {
    before
  }
}

pub spec fn begins_line(input: [u8], first: Int, at: Int) -> Bool {
  0 <= first <= at <= input.size
    and (at == first or (input[at - 1] == '\n' and not is_in_quotes(input, first, at)))
}

spec fn is_in_quotes(input: [u8], first: Int, at: Int) -> Bool {
  require 0 <= first, at <= input.size
  decreases at

  at > first and is_in_quotes(input, first, at - 1) != (input[at - 1] == '"')
}

spec fn is_blank(input: [u8], at: Int) -> Bool {
  input.get(at) == '\n' or (input.get(at) == '\r' and input.get(at + 1) == '\n')
}

// The piece has the input's text. If it starts where a line does, then it has just the rows that
// the plain version finds there, and it ends where another line starts.
pub spec fn Piece.is_cut_from(self, input: [u8]) -> Bool {
  @offset <= @start <= @end <= input.size
    and (@start < @end or @rows.is_empty())
    and input[@offset..@end].is_prefix_of(@text)
    and every first in 0..=@start {
      if begins_line(input, first, @start) {
        row_starts(input, first, @end)
            == row_starts(input, first, @start) + @rows.map(row => @offset + row)
          and (@end == input.size or begins_line(input, first, @end))
      }
    }
}

// Returns the rows that begin from `start` up to `limit`. A row has to begin at `start`. `margin`
// is a guess at how far the last one reaches past `limit`.
pub fn starting_at(source: Source, start: Size, limit: Size, margin: Size) -> Piece {
  claim if succeeds { result.start == start }
  claim every input: List<u8> {
    if succeeds and source.holds(input) { result.is_cut_from(input) }
  }

  var reach = margin + 1
  loop {
    text = source.read(start, max(start, limit) + reach)
    if Piece.of(text, start, start, limit, source.size()) is some(piece) { return piece }
    reach *= 4
  }
}

// Returns the rows that begin from `from` up to `limit`, if the first line ending there isn't in
// quotes. That can't be known without all that comes before, so the caller has to check the piece's
// `start`. Returns none if the last row reaches more than `margin` past `limit`.
pub fn guess(source: Source, from: Size, limit: Size, margin: Size) -> Piece? {
  require 0 < from <= limit
  claim every input: List<u8> {
    if succeeds and source.holds(input) and result is some(piece) { piece.is_cut_from(input) }
  }

  text = source.read(from - 1, limit + margin)
  start = from + try text.find('\n')
  Piece.of(text, from - 1, start, limit, source.size())
}

// Returns none if the text ends in the middle of a row that the input has more of.
fn Piece.of(take text: List<u8>, offset: Size, start: Size, limit: Size, size: Size) -> Piece? {
  proved require offset <= start <= offset + text.size
  claim if result is some(piece) { piece.start == start }
  claim every input: List<u8> {
    if result is some(piece) and input.size == size and appears_at(input, old text, offset) {
      piece.is_cut_from(input)
    }
  }

  var rows = List<Size>()
  var end = offset + find_rows(text, start - offset, limit - offset, edit rows)
  spec whole_end = end - offset
  if end < min(limit, size) {
    if offset + text.size < size { return none }
    rows.push(end - offset)  // The input's last row has no line ending.
    end = size
  }

  prove if end > offset + whole_end and end == offset + text.size {
    rows == row_starts(text, start - offset, text.size)
  }

  prove every input: List<u8> {
    every first in 0..=start {
      if input.size == size
          and appears_at(input, text, offset)
          and begins_line(input, first, start) {
        row_starts(input, first, end)
            == row_starts(input, first, start) + rows.map(row => offset + row)
          and (end == size or begins_line(input, first, end))
      }
    }
  } by {
    same_rows(input, first, text, offset, start - offset, end - offset)
  }

  text.grow_to(max(text.size, end - offset + groups.reach), 0)
  Piece { text, offset, rows, start, end }
}

// Adds the whole rows that begin from `start` up to `limit`, and returns where the last one ends.
simd fn find_rows(text: [u8], start: Size, limit: Int, edit rows: List<Size>) -> Size {
  proved require start <= text.size, rows.is_empty()
  claim begins_line(text, start, result), rows == row_starts(text, start, result)
  claim result >= limit or is_one_line(text, start, result, text.size)

  var row = start, is_quoted = false
  if row >= limit { return row }
  for at in start..text.size by 64 {
    invariant has_scanned(text, start, min(at, text.size), row, is_quoted, rows)

    var marks = quotes_and_line_endings(text[at..])
    spec var from = at
    while marks != 0 {
      invariant at <= from <= min(at + 64, text.size)
      invariant has_scanned(text, start, from, row, is_quoted, rows)
      invariant every k in 0..64 {
        has_bit(marks, k) == (at + k >= from and is_mark(text, at + k))
      }

      found = at + masks.first_set_bit(marks)
      marks = masks.clear_first_set_bit(marks)
      proof skips_others(text, start, from, found, row, is_quoted, rows)
      spec from = found + 1
      if text[found] == '"' {
        is_quoted = not is_quoted
      } else if not is_quoted {
        proof adds_row(text, start, row, found + 1)
        if text[row..found] is not [] | ['\r'] { rows.push(row) }
        row = found + 1
        if row >= limit { return row }
      }
    }

    proof skips_others(text, start, from, min(at + 64, text.size), row, is_quoted, rows)
  }

  row
}

inline fn quotes_and_line_endings(text: [u8]) -> u64 {
  claim every k in 0..64 { has_bit(result, k) == is_mark(text, k) }

  var block = [u8(0); 64]
  if text.size >= 64 { block.copy_from(text[..64]) } else { block[..text.size].copy_from(text) }
  masks.bitmask_x64(k => (block[k] == '"') | (block[k] == '\n'))
}
