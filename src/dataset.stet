// Turns a CSV table into columns. Chunks of rows are read on all cores.
import csv { Separator }
import parallel
import csv/split
import ./cells { Cursor, Damage }
import ./column { Column }

// A chunk's numbers stay in the cache while they're sorted into columns.
const default_chunk_bytes = 1 << 19

const byte_order_mark: [u8; 3] = [0xef, 0xbb, 0xbf]

pub data Dataset { rows: Size, columns: List<Column>, skipped: List<Skipped> }

// A column that isn't numeric, with the first cell that shows it. The header isn't counted as a
// row.
pub data Skipped { name: Text, row: Size, cell: Text }

pub data NoHeader {}

// If there's no `separator`, it's guessed. Damaged input fails with a `csv.ParseError`.
pub fn parse(
  take input: List<u8>,
  separator: Separator? = none,
  chunk_bytes: Size = default_chunk_bytes,
) -> Dataset {
  (names, chunks) = read_chunks(input, separator else guess_separator(input), chunk_bytes) catch e {
    match e {
      NoHeader(none_found) => fail none_found
      Damage(damage) => fail csv.ParseError { line: line_at(input, damage.at), kind: damage.kind }
    }
  }

  _ = take input  // Frees the text before the columns take as much memory again.
  join_chunks(distinct_names(names), chunks)
}

fn line_at(input: [u8], at: Size) -> Size { 1 + input[..at].count(byte => byte == '\n') }

fn guess_separator(input: [u8]) -> Separator {
  sample = input.first_items(default_chunk_bytes)
  whole_lines = sample.size + input[sample.size..].find_or_end('\n')
  csv.guess_separator(input[..whole_lines].utf8_lossy())
}

fn read_chunks(input: [u8], separator: Separator, chunk_bytes: Size) -> (List<Text>, List<Chunk>) {
  start = if input.starts_with(byte_order_mark) { byte_order_mark.size } else { 0 }
  var header = Cursor.new(input, separator, start)
  if not header.find_row() { fail NoHeader {} }
  var names: List<Text> = [header.read_text()]
  while header.find_cell() { names.push(header.read_text()) }

  body = header.at
  var bounds: List<Int> = [body]
  for offset in split.split_offsets(input[body..], chunk_bytes) { bounds.push(body + offset) }
  bounds.push(input.size)
  chunks = parallel.filled_by(bounds.size - 1, at => {
    read_chunk(input[..bounds[at + 1]], bounds[at], separator, names.size)
  })

  (names, chunks)
}

// Some rows of the table. Each column's values are together, and start at a multiple of `stride`.
// `texts` has each column's first cell that isn't a number, by the column's position.
type Chunk { rows: Size = 0, stride: Size, values: List<F64>, texts: Map<Int, TextCell> = Map() }
data TextCell { row: Size, text: Text }

fn read_chunk(input: [u8], start: Size, separator: Separator, width: Size) -> Chunk {
  // Each row but the last takes a line ending, and at least a byte for each column.
  text = input[start..]
  stride = min(text.count(byte => byte == '\n'), text.size / width) + 1
  var chunk = Chunk { stride, values: List.filled(width * stride, 0.0) }
  var cursor = Cursor.new(input, separator, start)
  while cursor.find_row() {
    row_start = cursor.at
    for position in 0..width {
      cell_start = cursor.at
      if cursor.read_number() is some(number) {
        chunk.values[position * stride + chunk.rows] = number
      } else if not chunk.texts.has(position) {
        var cell = Cursor.new(input, separator, cell_start)
        chunk.texts[position] = TextCell { row: chunk.rows, text: cell.read_text() }
      }

      if cursor.find_cell() != (position < width - 1) {
        fail Damage { at: row_start, kind: :wrong_cell_count }
      }
    }

    chunk.rows += 1
  }

  chunk
}

fn join_chunks(names: [Text], chunks: [Chunk]) -> Dataset {
  var numeric = List<Int>(), skipped = List<Skipped>()
  for position, name in names {
    if first_text(chunks, position) is some(cell) {
      skipped.push(Skipped { name, row: cell.row + 1, cell: cell.text })
    } else {
      numeric.push(position)
    }
  }

  rows = chunks.sum(chunk => chunk.rows)
  columns = parallel.map(numeric, position => {
    var values = List<F64>()
    values.reserve(rows)
    for chunk in chunks {
      values.extend(chunk.values[position * chunk.stride..][..chunk.rows])
    }

    Column.new(names[position], values)
  })

  Dataset { rows, columns, skipped }
}

fn first_text(chunks: [Chunk], position: Int) -> TextCell? {
  var rows_before = 0
  for chunk in chunks {
    if chunk.texts.get(position) is some(cell) {
      return TextCell { row: rows_before + cell.row, text: cell.text }
    }

    rows_before += chunk.rows
  }

  none
}

// Adds its position to each name that's empty or repeated, so that a name always means one column.
fn distinct_names(headings: [Text]) -> List<Text> {
  var uses_of = Map<Text, Int>()
  for heading in headings { uses_of.increment(heading) }
  List.filled_by(headings.size, at => {
    if not headings[at].is_empty() and uses_of.get(headings[at]) == 1 { return headings[at] }
    var name = "{headings[at]}#{at + 1}"
    while uses_of.has(name) { name.add("#{at + 1}") }
    name
  })
}
