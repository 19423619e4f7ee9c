// Turns a CSV table into columns. It goes in rounds, so that little of the text is ever in memory:
// all cores read pieces of it, and then all cores add those pieces' numbers to the columns.
part proofs/dataset

import cores
import csv { Separator }
import parallel
import ./blocks { Block, TextCell }
import ./cells { Cursor, Damage }
import ./column { Column }
import ./numbers { Numbers }
import ./pieces { Piece, begins_line, row_starts }
import ./separators
import ./source { Source }

// How much of the text is looked at first, to guess its separator and the length of its rows.
const sample_bytes = 1 << 19

// A piece should stay in a core's cache, but have enough rows to be worth the work on each column.
const min_piece_bytes = 1 << 18
const rows_per_piece = 120

const pieces_per_round = 16

// How many places are looked at to guess the number of rows.
const sampled_spots = 64

const byte_order_mark: [u8; 3] = [0xef, 0xbb, 0xbf]

pub data Dataset { rows: Size, columns: List<Column>, skipped: List<Skipped> }

spec fn Dataset.has_each_of(self, names: [Text]) -> Bool {
  @columns.size + @skipped.size == names.size and every name: Text {
    @columns.count(column => column.name == name) + @skipped.count(column => column.name == name)
      == names.count(other => other == name)
  }
}

spec fn Dataset.has_rows_of(self, input: [u8], first: Size) -> Bool {
  @rows == row_starts(input, first, input.size).size
    and every column in @columns { column.rows == @rows }
}

// A column that isn't numeric, with the first cell that shows it. The header isn't counted as a
// row.
pub data Skipped { name: Text, row: Size, cell: Text }

pub data NoHeader {}

// If there's no `separator`, it's guessed, and if there's no `piece_bytes`, it's chosen to suit the
// rows. The guess may fail with `separators.Ambiguous`, and damaged input fails with a
// `csv.ParseError`.
pub fn parse(source: Source, separator: Separator? = none, piece_bytes: Size? = none) -> Dataset {
  // Each of the header's columns is either numeric or named as not being so, and only once.
  claim if succeeds {
    any read_header returned header { result.has_each_of(header.names) }
  }

  // However the input is cut up, each column has a cell for each row after the header, and no more.
  claim every input: List<u8> {
    if succeeds and source.holds(input) {
      any read_header returned header { result.has_rows_of(input, header.end) }
    }
  }

  claim never uses files except [files.read]

  read_table(source, separator else guess_separator(source), piece_bytes) catch Damage(damage) {
    fail csv.ParseError { line: line_at(source, damage.at), kind: damage.kind }
  }
}

fn line_at(source: Source, at: Size) -> Size {
  claim every input: List<u8> {
    if succeeds and source.holds(input) and at <= input.size {
      result == 1 + input[..at].count(byte => byte == '\n')
    }
  }

  var line = 1
  for start in 0..at by sample_bytes {
    invariant every input: List<u8> {
      if source.holds(input) and at <= input.size {
        line == 1 + input[..min(start, at)].count(byte => byte == '\n')
      }
    }

    line += source.read(start, min(start + sample_bytes, at)).count(byte => byte == '\n')
  }

  line
}

fn guess_separator(source: Source) -> Separator {
  piece = first_piece(source, separators.sample_rows)
  separators.guess(piece.input(), piece.rows)
}

// Returns a piece that has at least the first `count` rows, or all of them if there are fewer.
fn first_piece(source: Source, count: Size) -> Piece {
  claim every input: List<u8> {
    if succeeds and source.holds(input) { result.end <= input.size }
  }

  has_mark = source.read(0, byte_order_mark.size) == byte_order_mark
  start = if has_mark { byte_order_mark.size } else { 0 }
  var limit = start + sample_bytes
  loop {
    piece = pieces.starting_at(source, start, limit, sample_bytes / 8)
    if piece.rows.size >= count or piece.end == source.size() { return piece }
    limit = 2 * piece.end
  }
}

// `row_bytes` is a guess at the length of a row.
data Header { names: List<Text>, separator: Separator, end: Size, row_bytes: Size }

fn read_header(source: Source, separator: Separator) -> Header {
  claim every input: List<u8> {
    if succeeds and source.holds(input) { result.end <= input.size }
  }

  piece = first_piece(source, 1)
  if piece.rows.is_empty() { fail NoHeader {} }
  in_input(piece, () => header_of(piece, separator))
}

fn header_of(piece: Piece, separator: Separator) -> Header {
  claim if succeeds { result.end <= piece.end }

  var cursor = Cursor.new(piece.input(), separator, piece.rows[0])
  var names: List<Text> = [cursor.read_text()]
  while cursor.find_cell() { names.push(cursor.read_text()) }
  end = piece.offset + cursor.at
  rows = piece.rows.size - 1
  row_bytes = if rows > 0 { (piece.end - end) / rows } else { end - piece.start }
  Header { names: distinct_names(names), separator, end, row_bytes }
}

// Turns the offset of any damage in a piece's text into one in the whole input.
inline fn in_input<T: Owned>(piece: Piece, read_text: fn() -> T fails Damage) -> T {
  read_text() catch damage {
    fail Damage { at: piece.offset + damage.at, kind: damage.kind }
  }
}

// The cells of the rows from `start` up to `end` in the input.
data Part { start: Size, end: Size, blocks: List<Block> }

fn read_part(piece: Piece, header: Header) -> Part {
  claim if succeeds {
    result.start == piece.start
      and result.end == piece.end
      and result.blocks.sum(block => block.rows) == piece.rows.size
  }

  rows = blocks.Table {
    text: piece.text,
    input_size: piece.input().size,
    separator: header.separator,
    width: header.names.size,
  }

  var found = List<Block>()
  for at in 0..piece.rows.size by blocks.max_rows {
    starts = piece.rows[at..].first_items(blocks.max_rows)
    found.push(in_input(piece, () => Block.of(rows, starts)))
  }

  Part { start: piece.start, end: piece.end, blocks: found }
}

// Reads some pieces at once, each from a guess at where its first row is. If a guess was wrong or
// met damage, that piece is read again from where the last one ended.
fn read_round(source: Source, header: Header, start: Size, piece_bytes: Size) -> List<Part> {
  claim every input: List<u8> {
    if succeeds and source.holds(input) and begins_line(input, header.end, start) {
      has_rows(
        input,
        header.end,
        end_of(result, start),
        row_starts(input, header.end, start).size + rows_in(result),
      )
    }
  }

  margin = 2 * header.row_bytes + piece_bytes / 64
  count = min(pieces_per_round, (source.size() - start).ceil_div(piece_bytes))
  froms = List.filled_by(count, at => start + at * piece_bytes)
  guesses = cores.map(froms, from => {
    piece = try pieces.guess(source, from, from + piece_bytes, margin)
    some(read_part(piece, header)) catch Damage(_) { none }
  })

  prove every input: List<u8> {
    if source.holds(input) {
      every guess in guesses {
        if guess is some(part) { part.is_cut_from(input, header.end) }
      }
    }
  }

  var parts = List<Part>(), end = start
  for guess in take guesses {
    invariant end == end_of(parts, start)
    invariant every input: List<u8> {
      if source.holds(input) and begins_line(input, header.end, start) {
        has_rows(input, header.end, end, row_starts(input, header.end, start).size + rows_in(parts))
      }
    }

    limit = froms[parts.size] + piece_bytes
    part = match take guess {
      some(guessed) if guessed.start == end => guessed
      else => read_part(pieces.starting_at(source, end, limit, margin), header)
    }

    end = part.end
    parts.push(part)
  }

  parts
}

type Growing = numeric(Numbers) | text(TextCell)

fn read_table(source: Source, separator: Separator, piece_bytes: Size?) -> Dataset {
  claim if succeeds {
    any read_header returned header { result.has_each_of(header.names) }
  }

  claim every input: List<u8> {
    if succeeds and source.holds(input) {
      any read_header returned header { result.has_rows_of(input, header.end) }
    }
  }

  header = read_header(source, separator)
  step = piece_bytes else max(min_piece_bytes, rows_per_piece * header.row_bytes)
  var growing = List.filled(header.names.size, Growing.numeric(Numbers.new(0)))
  var at = header.end, rows = 0
  while at < source.size() {
    invariant every cells in growing { cells.has_rows(rows) }
    invariant every input: List<u8> {
      if source.holds(input) { has_rows(input, header.end, at, rows) }
    }

    parts = read_round(source, header, at, step)
    at = parts[parts.size - 1].end
    new_rows = parts.sum(part => part.blocks.sum(block => block.rows))
    if rows == 0 {
      expected = new_rows + expected_rows(source, header, at)
      growing.fill(:numeric(Numbers.new(expected)))
    }

    add_parts(edit growing, parts, proof_only(rows))
    rows += new_rows
  }

  finish(header.names, growing, rows)
}

// Guesses how many rows there are from `start` on, by counting the ends of cells in samples from
// all over, since rows can be longer in some parts of a table than in others. It errs a little on
// the high side, because a column that outgrows its room has to be moved.
fn expected_rows(source: Source, header: Header, start: Size) -> Size {
  left = source.size() - start
  stride = left / sampled_spots
  window = min(stride, 2 * header.row_bytes + 8192)
  if window == 0 { return 0 }
  var cells = 0
  for spot in 0..sampled_spots {
    from = start + spot * stride + (stride - window) / 2
    cells += count_cell_ends(source.read(from, from + window), header.separator)
  }

  Size(i128(left) * cells * 102 / 100 / (sampled_spots * window) / header.names.size)
}

simd fn count_cell_ends(text: [u8], separator: u8) -> Size {
  text.count(byte => (byte == separator) | (byte == '\n'))
}

fn add_parts(edit growing: [Growing], parts: [Part], rows: ProofOnly<Int>) {
  proved require every cells in growing { cells.has_rows(rows) }
  claim every cells in growing { cells.has_rows(rows + rows_in(parts)) }

  growing.parallel_each((position, edit cells) => cells.add(parts, position))
}

fn Growing.add(edit self, parts: [Part], position: Size) {
  claim if self is :numeric(all) {
    old self is :numeric(before) and all.size == before.size + rows_in(parts)
  }

  for at, part in parts {
    for done, block in part.blocks {
      invariant if self is :numeric(all) {
        old self is :numeric(before)
          and all.size
            == before.size + rows_in(parts[..at]) + part.blocks[..done].sum(other => other.rows)
      }

      :numeric(all) = edit self else return
      if block.add_to(edit all, position) is some(cell) {
        self = :text(TextCell { row: all.size + cell.row, text: cell.text })
      }
    }
  }
}

type Finished = numeric(Column) | text(Skipped)

fn Finished.of(name: Str, take cells: Growing) -> Finished {
  match take cells {
    :numeric(all) => :numeric(Column.of(name, all))
    :text(cell) => :text(Skipped { name, row: cell.row + 1, cell: cell.text })
  }
}

fn finish(names: [Text], take growing: List<Growing>, rows: Size) -> Dataset {
  require growing.size == names.size
  proved require every cells in growing { cells.has_rows(rows) }
  claim result.has_each_of(names)
  claim result.rows == rows, every column in result.columns { column.rows == rows }

  var finished = List<Finished?>.filled(names.size, none)
  parallel.each_index(names.size, position => {
    invariant every at in 0..position { finished[at] is some(done) and done.is_of(names[at], rows) }

    cells = replace(edit growing[position], :numeric(Numbers.new(0)))
    finished[position] = Finished.of(names[position], cells)
  })

  var dataset = Dataset { rows, columns: [], skipped: [] }
  for position, found in take finished {
    invariant dataset.has_each_of(names[..position])

    match take found else panic("every column was finished") {
      :numeric(column) => dataset.columns.push(column)
      :text(column) => dataset.skipped.push(column)
    }
  }

  dataset
}

// Adds its position to each name that's empty or repeated, so that a name always means one column.
fn distinct_names(headings: [Text]) -> List<Text> {
  claim result.size == headings.size

  var uses_of = Map<Text, Int>()
  for heading in headings { uses_of.increment(heading) }
  List.filled_by(headings.size, at => {
    if not headings[at].is_empty() and uses_of.get(headings[at]) == 1 { return headings[at] }
    var name = "{headings[at]}#{at + 1}"
    while uses_of.has(name) { name.add("#{at + 1}") }
    name
  })
}
