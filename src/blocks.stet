// Reads the cells of some rows a column at a time, with a cursor in each row. A column's cells look
// alike, so they suit vectors, and they come out in the order that they're stored in.
import csv { Separator }
import masks
import ./cells { Cursor, Damage }
import ./column { lanes }
import ./groups { Group, read_cells, to_decimals, to_floats }
import ./numbers { Numbers, Places }

// The cursors, and the line of the cache that each is in, all stay in the first-level cache.
pub const max_rows = 128

pub data TextCell { row: Size, text: Text }

// Where one column's cells are in its block, or the first of them that isn't a number.
type Run = decimals(Size, Places) | floats(Size) | text(Size)

pub type Block {
  pub readonly rows: Size,
  runs: List<Run> = [],
  digits: List<i32> = [],
  floats: List<F64> = [],
  texts: List<TextCell> = [],
}

// Adds a column's cells to `all`, or returns the first that isn't a number.
pub fn Block.add_to(self, edit all: Numbers, position: Size) -> TextCell? {
  claim if result is none { all.size == old all.size + @rows }

  match @runs[position] {
    :decimals(at, places) => all.add_decimals(@digits[at..at + @rows], places)
    :floats(at) => all.add_floats(@floats[at..at + @rows])
    :text(at) => return @texts[at]
  }

  none
}

// `text` is the input and then at least `groups.reach` more bytes, which may be anything but a
// separator or a line ending if the input's last row has none.
pub data Table { text: [u8], input_size: Size, separator: Separator, width: Size }

fn Table.cursor(self, at: Size) -> Cursor { Cursor.new(@text[..@input_size], @separator, at) }

// Reads the rows that begin at `starts`. Fails with their first damage.
pub fn Block.of(source: Table, starts: [Size]) -> Block {
  require 0 < starts.size <= max_rows
  claim if succeeds { result.rows == starts.size }

  read_columns(source, starts) catch Damage(_) {
    for start in starts { check_row(source, start) }
    panic("the damage is in one of the rows")
  }
}

fn check_row(source: Table, start: Size) {
  var cursor = source.cursor(start)
  for position in 0..source.width {
    cursor.skip_cell()
    end_cell(edit cursor, position == source.width - 1, start)
  }
}

inline fn end_cell(edit cursor: Cursor, is_last: Bool, row_start: Size) {
  if cursor.find_cell() == is_last { fail Damage { at: row_start, kind: :wrong_cell_count } }
}

// The cells of one column that had to be read one at a time, and weren't missing.
type Oddities { numbers: List<(Size, F64)> = [], text: TextCell? = none }

fn read_columns(source: Table, starts: [Size]) -> Block {
  claim if succeeds { result.rows == starts.size }

  var block = Block { rows: starts.size }, oddities = Oddities {}
  block.runs.reserve(source.width)
  block.digits.reserve(source.width * starts.size)
  block.floats.reserve(source.width * starts.size / 4)

  // Lanes that are left over repeat the last row.
  var groups = List.filled_by(starts.size.ceil_div(lanes), at => {
    var some_starts = [0; lanes]
    for k in 0..lanes {
      some_starts[k] = starts[min(at * lanes + k, starts.size - 1)]
    }

    Group.before(some_starts)
  })

  var digits = [i32(0); max_rows], floats = [0.0; max_rows]
  for position in 0..source.width {
    is_last = position == source.width - 1
    ender = if is_last { line_ender(source.text[starts[0]..]) } else { source.separator }
    extremes = read_cells(edit groups, source.text, ender)
    oddities.numbers.clear()
    if groups.any(group => group.unread != 0) {
      read_singly(edit groups, source, is_last, edit oddities)
    }

    if oddities.text.take() is some(cell) {
      block.runs.push(:text(block.texts.size))
      block.texts.push(cell)
    } else if oddities.numbers.is_empty()
        and extremes.common_places() is some(places)
        and to_decimals(groups, places, edit digits) {
      block.runs.push(:decimals(block.digits.size, places))
      block.digits.extend(digits[..block.rows])
    } else {
      to_floats(groups, edit floats)
      for (row, number) in oddities.numbers { floats[row] = number }
      block.runs.push(:floats(block.floats.size))
      block.floats.extend(floats[..block.rows])
    }
  }

  block
}

// Returns the byte that ends the first line. Any line that ends another way is read more slowly.
fn line_ender(text: [u8]) -> u8 {
  if text[..text.find_or_end('\n')].last() == '\r' { '\r' } else { '\n' }
}

fn read_singly(edit groups: [Group], source: Table, is_last: Bool, edit oddities: Oddities) {
  for index, edit group in groups {
    var unread = u64(group.unread)
    while unread != 0 {
      lane = masks.first_set_bit(unread)
      unread = masks.clear_first_set_bit(unread)
      (row, start) = (index * lanes + lane, group.starts[lane])
      var cursor = source.cursor(start)
      if oddities.text is not none {
        cursor.skip_cell()
      } else if cursor.read_number() is some(number) {
        if not number.is_nan() { oddities.numbers.push((row, number)) }
      } else {
        var again = source.cursor(start)
        oddities.text = TextCell { row, text: again.read_text() }
      }

      end_cell(edit cursor, is_last, start)
      group.ends[lane] = cursor.at - 1
    }
  }
}
