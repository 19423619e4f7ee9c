// Chooses what's between a table's cells, by reading its first rows with each separator in turn.
//
// The csv library's guess doesn't suit, since it allows for short rows and doesn't say when a table
// can be read in several ways.
part separator_fallback

import csv { Separator }
import ./cells { Cursor, Damage }

// How many rows are looked at, including the header.
pub const sample_rows = 20

// If none fits, the earlier one wins a tie, since it's less likely to be part of a name or a cell.
const candidates: [Separator; 4] = ['\t', '|', ';', ',']

// Several separators fit the table.
pub data Ambiguous { fitting: List<Separator> }

// Returns the one separator that fits, and fails if several do. `starts` has the offset in `text`
// of each row.
pub fn guess(text: [u8], starts: [Size]) -> Separator {
  sample = starts.first_items(sample_rows)
  fitting = candidates.filter(separator => fits(text, sample, separator))
  match fitting {
    [only] => only
    [] => fallback(text, sample)
    else => fail Ambiguous { fitting }
  }
}

// A separator fits if it splits the header, and splits at least one other row into as many cells.
fn fits(text: [u8], starts: [Size], separator: Separator) -> Bool {
  header = starts.first() else return false
  width = split_width(text, header, separator) else return false
  starts[1..].any(row => split_width(text, row, separator) == width)
}

// Returns how many cells the separator splits a row into, or none if it doesn't split it.
fn split_width(text: [u8], start: Size, separator: Separator) -> Size? {
  width = try sum_over_cells(text, start, separator, _ => 1)
  if width > 1 { Size(width) } else { none }
}

// Returns none if the row is damaged when it's read with this separator.
fn sum_over_cells(text: [u8], start: Size, separator: Separator, count: fn([u8]) -> Int) -> Int? {
  var cursor = Cursor.allowing_dittos(text, separator, start), sum = 0
  loop {
    sum += count(cursor.read_bytes()) catch Damage(_) { return none }
    has_more = cursor.find_cell() catch Damage(_) { return none }
    if not has_more { return sum }
  }
}
