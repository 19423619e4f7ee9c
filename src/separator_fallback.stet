// The leftover cases, in which no separator fits. Such a table is empty or damaged, or has only one
// column or only a header.
part of separators

fn fallback(text: [u8], starts: [Size]) -> Separator {
  header = starts.first() else return ','
  widest_split(text, header) else below_title(text, starts[1..]) else ','
}

// The separator that splits the header into the most cells, if any splits it.
fn widest_split(text: [u8], header: Size) -> Separator? {
  splits = candidates.filter_map(separator => (separator, try split_width(text, header, separator)))
  splits.max_by(((_, width)) => width)?.0
}

// A first line that nothing splits is taken for a title if a later one is split. Any separator that
// splits that line gets the table refused as damaged, so that it isn't taken for one column. The
// choice among them only decides which damage is reported.
fn below_title(text: [u8], starts: [Size]) -> Separator? {
  for header in 0..starts.size {
    ratings =
      candidates.filter_map(separator => (separator, try rate(text, starts[header..], separator)))
    if ratings.max_by(((_, rating)) => rating) is some((separator, _)) { return separator }
  }

  none
}

// How much the lines below a title look like a table, when they're read with some separator. `rows`
// counts those that are as wide as the first, and `numbers` the numbers in them. The greatest
// rating is the best, field by field.
data Rating { numbers: Int = 0, rows: Int = 0, width: Size }

Rating is Ordered

// Returns none unless the separator splits the first of the rows.
fn rate(text: [u8], starts: [Size], separator: Separator) -> Rating? {
  var rating = Rating { width: try split_width(text, starts[0], separator) }
  for row in starts[1..] {
    if split_width(text, row, separator) == rating.width
        and sum_over_cells(text, row, separator, numbers_in) is some(numbers) {
      rating.numbers += numbers
      rating.rows += 1
    }
  }

  rating
}

// A missing cell counts as a number. One with a decimal comma counts as two, which is as many as
// commas would make of it.
fn numbers_in(cell: [u8]) -> Int {
  (before, after) = cell.cut(',')
  fraction = after else return Int(cells.number_in(cell) is not none)
  if before.to_int() is not none and fraction.parse_digits(10) is not none { 2 } else { 0 }
}
