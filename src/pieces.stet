// Cuts the input into pieces of whole rows, without reading their cells.
//
// A line ending ends a row if an even number of quotes come before it. That's so of any valid
// table, and in a damaged one it's so as far as the first damage.
import masks
import ./groups
import ./source { Source }

// `text` was read from `offset` in the input, and may begin before the piece. It goes on past
// the piece as far as vectors may read, with zeros if need be. `rows`
// has the offset in `text` of each row that isn't blank. `start` and `end` are offsets in the
// input.
pub data Piece { text: List<u8>, offset: Size, rows: List<Size>, start: Size, end: Size }

// The text as far as the end of the last row.
pub fn Piece.input(self) -> [u8] { @text[..@end - @offset] }

// Returns the rows that begin from `start` up to `limit`. A row has to begin at `start`. `margin`
// is a guess at how far the last one reaches past `limit`.
pub fn starting_at(source: Source, start: Size, limit: Size, margin: Size) -> Piece {
  var reach = margin + 1
  loop {
    text = source.read(start, max(start, limit) + reach)
    if Piece.of(text, start, start, limit, source.size()) is some(piece) { return piece }
    reach *= 4
  }
}

// Returns the rows that begin from `from` up to `limit`, if the first line ending there isn't in
// quotes. That can't be known without all that comes before, so the caller has to check the piece's
// `start`. Returns none if the last row reaches more than `margin` past `limit`.
pub fn guess(source: Source, from: Size, limit: Size, margin: Size) -> Piece? {
  require 0 < from <= limit

  text = source.read(from - 1, limit + margin)
  start = from + try text.find('\n')
  Piece.of(text, from - 1, start, limit, source.size())
}

// Returns none if the text ends in the middle of a row that the input has more of.
fn Piece.of(take text: List<u8>, offset: Size, start: Size, limit: Size, size: Size) -> Piece? {
  var rows = List<Size>()
  var end = offset + find_rows(text, start - offset, limit - offset, edit rows)
  if end < min(limit, size) {
    if offset + text.size < size { return none }
    rows.push(end - offset)  // The input's last row has no line ending.
    end = size
  }

  text.grow_to(max(text.size, end - offset + groups.reach), 0)
  Piece { text, offset, rows, start, end }
}

// Adds the whole rows that begin from `start` up to `limit`, and returns where the last one ends.
simd fn find_rows(text: [u8], start: Size, limit: Int, edit rows: List<Size>) -> Size {
  var row = start, is_quoted = false
  if row >= limit { return row }
  for at in start..text.size by 64 {
    var marks = quotes_and_line_endings(text[at..])
    while marks != 0 {
      found = at + masks.first_set_bit(marks)
      marks = masks.clear_first_set_bit(marks)
      if text[found] == '"' {
        is_quoted = not is_quoted
      } else if not is_quoted {
        if text[row..found] is not [] | ['\r'] { rows.push(row) }
        row = found + 1
        if row >= limit { return row }
      }
    }
  }

  row
}

inline fn quotes_and_line_endings(text: [u8]) -> u64 {
  var block = [u8(0); 64]
  if text.size >= 64 { block.copy_from(text[..64]) } else { block[..text.size].copy_from(text) }
  masks.bitmask_x64(k => (block[k] == '"') | (block[k] == '\n'))
}
