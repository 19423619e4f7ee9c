// A list of numbers, any of which may be missing, in as few bytes as will hold them.
//
// Most columns are counts or short decimals. Those are kept as their digits, without the point, in
// 1, 2 or 4 bytes each. The number itself is the float that's nearest to the decimal.

// Numbers are read in words of this many rows, which is what one word of a mask covers.
pub const word_rows = 64

// A missing float is a NaN, which no number in a table can be.
pub const missing = F64.nan()

// A missing decimal is the least integer of its type, which no digits are allowed to be.
pub const no_digits = i32.min_value()

pub const max_digits = i32.max_value()

pub const max_places = 15
pub type Places = Int where 0 <= it <= max_places

pub const powers_of_ten: [F64; max_places + 1] = [
  1e0, 1e1, 1e2, 1e3, 1e4, 1e5, 1e6, 1e7, 1e8, 1e9, 1e10, 1e11, 1e12, 1e13, 1e14, 1e15,
]

type Store = bytes(List<i8>) | shorts(List<i16>) | longs(List<i32>) | floats(List<F64>)

pub type Numbers {
  store: Store = :bytes([]),
  pub readonly size: Size = 0,
  pub readonly places: Places = 0,  // How many of each decimal's digits come after the point.
  largest: F64 = 0.0,               // The magnitude of the largest digits.
  expected_size: Size,
}

// Room for `expected_size` numbers is set aside once it's known how wide they are.
pub fn Numbers.new(expected_size: Size) -> Numbers { Numbers { expected_size } }

pub fn Numbers.are_decimals(self) -> Bool { @store is not :floats(_) }

pub inline fn to_float(digits: i32, places: Places) -> F64 {
  // Both are exact, so their quotient is the float that's nearest to the decimal.
  if digits == no_digits { missing } else { F64(digits) / powers_of_ten[places] }
}

// Words are read in order, so this and `floats_at` also fetch the one that's 2 KB further on.
pub inline fn Numbers.digits_at(self, at: Size) -> [i32; word_rows] {
  var digits = [no_digits; word_rows]
  match @store {
    :bytes(all) => {
      all.prefetch(at + 2048)
      word = all[at..at + word_rows]
      for k in 0..word_rows { digits[k] = widened(i32(word[k]), i32(i8.min_value())) }
    }
    :shorts(all) => {
      for line in 0..2 { all.prefetch(at + 1024 + 32 * line) }
      word = all[at..at + word_rows]
      for k in 0..word_rows { digits[k] = widened(i32(word[k]), i32(i16.min_value())) }
    }
    :longs(all) => {
      for line in 0..4 { all.prefetch(at + 512 + 16 * line) }
      digits.copy_from(all[at..at + word_rows])
    }
    :floats(_) => panic("only decimals have digits")
  }

  digits
}

inline fn widened(digits: i32, least: i32) -> i32 {
  if digits == least { no_digits } else { digits }
}

pub inline fn Numbers.floats_at(self, at: Size) -> [F64; word_rows] {
  var values = [missing; word_rows]
  if @store is :floats(all) {
    for line in 0..8 { all.prefetch(at + 256 + 8 * line) }
    values.copy_from(all[at..at + word_rows])
  } else {
    digits = @digits_at(at)
    for k in 0..word_rows { values[k] = to_float(digits[k], @places) }
  }

  values
}

// Calls `use` with all the numbers as floats. Decimals are converted into `kept`, unless an earlier
// call has done that.
pub inline fn Numbers.with_floats<R: Owned>(self, edit kept: List<F64>, use: fn([F64]) -> R) -> R {
  if @store is :floats(all) { return use(all) }
  if kept.is_empty() { kept = @to_floats() }
  use(kept)
}

pub simd fn Numbers.to_floats(self) -> List<F64> {
  if @store is :floats(all) { return all }
  digits = @all_digits()
  places = @places
  digits.map(cell => to_float(cell, places))
}

simd fn Numbers.all_digits(self) -> List<i32> {
  match @store {
    :bytes(all) => all.map(cell => widened(i32(cell), i32(i8.min_value())))
    :shorts(all) => all.map(cell => widened(i32(cell), i32(i16.min_value())))
    :longs(all) => all
    :floats(_) => panic("only decimals have digits")
  }
}

// Each of `values` is finite or `missing`.
pub fn Numbers.add_floats(edit self, values: [F64]) {
  if @are_decimals() { @become_floats() }
  if edit @store is :floats(all) { all.extend(values) }
  @size += values.size
}

fn Numbers.become_floats(edit self) {
  var all = with_room<F64>(@expected_size)
  all.extend(@to_floats())
  @store = :floats(all)
}

// Adds decimals whose last `places` digits come after the point.
pub simd fn Numbers.add_decimals(edit self, digits: [i32], places: Places) {
  var largest: u32 = 0
  for cell in digits {
    largest = max(largest, if cell == no_digits { 0 } else { cell.abs() })
  }

  if @are_decimals() { @make_room_for(F64(largest), places) }
  if places < @places and largest > 0 and @are_decimals() {
    @push_decimals(shifted(digits, @places - places), @places)
  } else {
    @push_decimals(digits, places)
  }

  @size += digits.size
}

// The narrow types hold all the digits, so `max` changes only the missing ones.
inline fn Numbers.push_decimals(edit self, digits: [i32], places: Places) {
  match edit @store {
    :bytes(all) => for cell in digits { all.push(i8(max(cell, i32(i8.min_value())))) }
    :shorts(all) => for cell in digits { all.push(i16(max(cell, i32(i16.min_value())))) }
    :longs(all) => all.extend(digits)
    :floats(all) => for cell in digits { all.push(to_float(cell, places)) }
  }
}

fn shifted(digits: [i32], places: Places) -> List<i32> {
  factor = 10.pow(places)
  digits.map(cell => if cell == no_digits { no_digits } else { i32(Int(cell) * factor) })
}

// Adds places or widens the store, if these digits need it.
inline fn Numbers.make_room_for(edit self, largest: F64, places: Places) {
  common = max(places, @places)
  @largest =
    max(@largest * powers_of_ten[common - @places], largest * powers_of_ten[common - places])
  if @size == 0 or common > @places or @largest > @store.limit() { @rebuild(common) }
}

fn Store.limit(self) -> F64 {
  match self {
    :bytes(_) => F64(i8.max_value())
    :shorts(_) => F64(i16.max_value())
    :longs(_) => F64(max_digits)
    :floats(_) => F64.infinity()
  }
}

fn Numbers.rebuild(edit self, places: Places) {
  if @largest > F64(max_digits) { return @become_floats() }
  digits = shifted(@all_digits(), places - @places)
  @places = places
  @store = if @largest <= F64(i8.max_value()) {
    :bytes(with_room<i8>(@expected_size))
  } else if @largest <= F64(i16.max_value()) {
    :shorts(with_room<i16>(@expected_size))
  } else {
    :longs(with_room<i32>(@expected_size))
  }

  @push_decimals(digits, places)
}

fn with_room<T>(size: Size) -> List<T> {
  var list = List<T>()
  list.reserve(size.round_up(word_rows))
  list
}

// Pads the numbers with missing ones to a whole number of words, so that no loop needs a tail. If
// they were added as floats but are all short decimals, they're kept as those.
pub fn Numbers.finish(edit self) {
  @add_decimals([no_digits; word_rows][..@size.round_up(word_rows) - @size], @places)
  if @store is :floats(all) and as_decimals(all) is some(decimals) { self = decimals }
}

fn as_decimals(values: [F64]) -> Numbers? {
  var decimals = Numbers.new(values.size), digits = List<i32>(), places: Places = 0
  for word in values.chunks(word_rows) {
    while not find_digits(word, places, edit digits) { places = try Places.of(places + 1) }
    decimals.add_decimals(digits, places)
    if not decimals.are_decimals() { return none }
  }

  decimals
}

// Returns whether each of the values is a decimal with this many places.
fn find_digits(values: [F64], places: Places, edit digits: List<i32>) -> Bool {
  digits.clear()
  for value in values {
    if value.is_nan() {
      digits.push(no_digits)
      continue
    }

    whole =
      (value * powers_of_ten[places]).round().to_int(-Int(max_digits), max_digits) else return false
    if to_float(i32(whole), places) != value { return false }
    digits.push(i32(whole))
  }

  true
}
