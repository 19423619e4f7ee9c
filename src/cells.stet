// Reads CSV one cell at a time. The csv library makes a Text of every cell, which would take longer
// than all the correlations do, so this reads numbers straight from the bytes.
import csv { ErrorKind, Separator }
import ./numbers { missing }

// What people and programs write for a missing value. Case doesn't matter.
pub const missing_markers: List<Text> = [
  "", "na", "nan", "-nan", "+nan", "null", "n/a", "#n/a", "none", "?", "-", ".",
]

// This many digits always fit in an Int.
const max_quick_digits = 18

// `at` is an offset in the input.
pub data Damage { at: Size, kind: ErrorKind }

pub type Cursor {
  pub readonly input: [u8],
  separator: Separator,
  pub readonly at: Size,
  refuses_dittos: Bool,
}
  claim every method {
    @input == old @input and if old @at <= @input.size { @at <= @input.size }
  }

pub fn Cursor.new(input: [u8], separator: Separator, at: Size) -> Cursor {
  Cursor { input, separator, at, refuses_dittos: separator == '\t' }
}

// This is for guessing the separator, and takes a ditto mark for an opening quote. If the marks
// counted against tabs there, another separator might be chosen, and the table would then be
// misread or refused for the wrong reason.
pub fn Cursor.allowing_dittos(input: [u8], separator: Separator, at: Size) -> Cursor {
  Cursor { input, separator, at, refuses_dittos: false }
}

fn Cursor.skip_line_ending(edit self) -> Bool {
  match @input[@at..] {
    ['\n', ..] => @at += 1
    ['\r', '\n', ..] => @at += 2
    else => return false
  }

  true
}

// Call this after each cell. It skips what ends the cell, and returns whether the row has another.
pub inline fn Cursor.find_cell(edit self) -> Bool {
  next = @input.get(@at) else return false
  if next == @separator {
    @at += 1
    return true
  }

  if @skip_line_ending() { return false }
  fail Damage { at: @at, kind: misplaced(next) }
}

table misplaced(byte: u8) -> ErrorKind {
  '\r' => :bare_cr
  '"'  => :bare_quote
  else => :text_after_quote
}

// Returns the cell without the quotes or spaces around it. A quote inside it is still doubled.
pub fn Cursor.read_bytes(edit self) -> [u8] {
  start = @at
  if @input.get(start) != '"' {
    while @input.get(@at) is some(byte) and not @ends_cell(byte) and byte != '"' { @at += 1 }
    return @input[start..@at].trim()
  }

  if @refuses_dittos and is_ditto(@input[start..]) { fail Damage { at: start, kind: :bare_quote } }
  while @input.get(@at) == '"' {
    length = @input[@at + 1..].find('"') else fail Damage { at: start, kind: :unclosed_quote }
    @at += length + 2
  }

  @input[start + 1..@at - 1].trim()
}

// Many programs write tab-separated tables with no quoting. There a quote that's alone in its cell
// is a ditto mark, and reading on to the next one would swallow the rows between them.
inline fn is_ditto(text: [u8]) -> Bool {
  text is ['"'] | ['"', '\t' | '\n', ..] | ['"', '\r', '\n', ..]
}

inline fn Cursor.ends_cell(self, byte: u8) -> Bool { byte == @separator or byte is '\n' | '\r' }

pub fn Cursor.skip_cell(edit self) { _ = @read_bytes() }

pub fn Cursor.read_text(edit self) -> Text { @read_bytes().utf8_lossy().replace(`""`, `"`) }

// Returns the cell's number, or `missing`, or none if it holds something else.
pub inline fn Cursor.read_number(edit self) -> F64? {
  @read_short_decimal() else number_in(@read_bytes())
}

pub fn number_in(cell: [u8]) -> F64? {
  if cell.to_float() is some(number) { return number }
  if missing_markers.any(marker => cell.equals_no_case_ascii(marker)) { missing } else { none }
}

// Reads a cell such as -12.345 in one pass. For any other, it returns none and doesn't move.
inline fn Cursor.read_short_decimal(edit self) -> F64? {
  is_negative = @input.get(@at) == '-'
  start = @at + Int(is_negative)
  var digits = 0
  point = add_digits(edit digits, @input, start, proof_only(0))
  has_point = @input.get(point) == '.'
  end = if has_point {
    add_digits(edit digits, @input, point + 1, proof_only(point - start))
  } else {
    point
  }

  places = end - point - Int(has_point)
  if not (1 <= point - start + places <= max_quick_digits) { return none }
  if not @ends_cell(try @input.get(end)) { return none }
  @at = end
  spec whole = with_digits(0, @input, start, point)
  size = from_exact(digits, places, proof_only(with_digits(whole, @input, end - places, end)))
  size * F64(1 - 2 * Int(is_negative))
}

inline fn from_exact(digits: Int, places: Int, exact: ProofOnly<Int>) -> F64 {
  proved require digits == exact  // They haven't wrapped.

  F64.from_decimal(digits, -places)
}

// `number`, with the digits from `start` up to `end` written after it.
spec fn with_digits(number: Int, input: [u8], start: Int, end: Int) -> Int {
  decreases end

  if end <= start or end <= 0 or end > input.size { return number }
  10 * with_digits(number, input, start, end - 1) + input[end - 1] - '0'
}

// Appends a run of digits to a number that has `had` of them, and returns where it ends. A run
// that's too long wraps, and the caller then discards the number.
inline fn add_digits(edit number: Int, input: [u8], start: Size, had: ProofOnly<Int>) -> Size {
  proved require had >= 0, had > max_quick_digits or 0 <= number < 10.power(had)
  claim result >= start
  claim if had + result - start <= max_quick_digits {
    number == with_digits(old number, input, start, result)
      and 0 <= number < 10.power(had + result - start)
  }

  var at = start
  while input.get(at) is some(byte) and byte.is_digit() {
    number = number *% 10 +% Int(byte - '0')
    at += 1
  }

  at
}
