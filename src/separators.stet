// Guesses what's between a table's cells, by reading its first rows with each separator in turn.
//
// The csv library's guess doesn't suit, since it allows for short rows and doesn't say when a table
// can be read in several ways.
import csv { Separator }
import ./cells { Cursor, Damage }

// How many rows are looked at, including the header.
pub const sample_rows = 20

// The earlier one wins a tie, since it's less likely to be part of a name or a cell.
const candidates: [Separator; 4] = ['\t', '|', ';', ',']

// How well a separator suits some rows. `rows` counts those that are as wide as the header, and
// `numbers` the numbers in them. The greatest fit is the best, field by field.
data Fit { numbers: Int = 0, rows: Int = 0, width: Size }

Fit is Ordered

// Each of these splits the header, and some other row into as many cells.
pub data Ambiguous { fitting: List<Separator> }

// `starts` has the offset in `text` of each row. Fails if several separators fit the table.
//
// A line that nothing splits may be a title, so the guess goes by the best fit to the lines below
// it. The table is then refused as damaged, and isn't taken for one column.
pub fn guess(text: [u8], starts: [Size]) -> Separator {
  sample = starts.first_items(sample_rows)
  for header in 0..sample.size {
    fits = candidates.filter_map(separator => {
      (separator, try fit_of(text, sample[header..], separator))
    })

    fitting = fits.filter(((_, fit)) => fit.rows > 0).map(((separator, _)) => separator)
    if header == 0 and fitting.size > 1 { fail Ambiguous { fitting } }
    if fits.max_by(((_, fit)) => fit) is some((separator, _)) { return separator }
  }

  ','
}

// Returns none unless the separator splits the first row, which is the header.
fn fit_of(text: [u8], starts: [Size], separator: Separator) -> Fit? {
  header = try measure(text, starts[0], separator)
  if header.width == 1 { return none }
  var fit = Fit { width: header.width }
  for start in starts[1..] {
    if measure(text, start, separator) is some(row) and row.width == header.width {
      fit.numbers += row.numbers
      fit.rows += 1
    }
  }

  fit
}

data RowShape { width: Size = 0, numbers: Int = 0 }

// Returns none if the row is damaged when it's read with this separator. Ditto marks don't count
// against tabs, or the table might be refused for what another separator makes of it.
fn measure(text: [u8], start: Size, separator: Separator) -> RowShape? {
  var cursor = Cursor.allowing_dittos(text, separator, start), shape = RowShape {}
  loop {
    shape.width += 1
    shape.numbers += numbers_in(cursor.read_bytes()) catch Damage(_) { return none }
    has_more = cursor.find_cell() catch Damage(_) { return none }
    if not has_more { return shape }
  }
}

// A missing cell counts as a number. One with a decimal comma counts as two, so that cutting it in
// half never makes for a better fit.
fn numbers_in(cell: [u8]) -> Int {
  (before, after) = cell.cut(',')
  fraction = after else return Int(cells.number_in(cell) is not none)
  if before.to_int() is not none and fraction.parse_digits(10) is not none { 2 } else { 0 }
}
