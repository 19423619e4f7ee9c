// A list of numbers, any of which may be missing, in as few bytes as will hold them.
//
// Most columns are counts or short decimals. Those are kept as their digits, without the point, in
// 1, 2 or 4 bytes each. The number itself is the float that's nearest to the decimal.

// Numbers are read in words of this many rows, which is what one word of a mask covers.
pub const word_rows = 64

// A missing float is a NaN, which no number in a table can be.
pub const missing = F64.nan()

// A missing decimal is the least integer of its type, which no digits are allowed to be.
pub const no_digits = i32.min_value()

pub const max_digits = i32.max_value()

pub const max_places = 15
pub type Places = Int where 0 <= it <= max_places

pub const powers_of_ten: [F64; max_places + 1] = [
  1e0, 1e1, 1e2, 1e3, 1e4, 1e5, 1e6, 1e7, 1e8, 1e9, 1e10, 1e11, 1e12, 1e13, 1e14, 1e15,
]

const whole_powers: [Size; max_places + 1] = [
  1, 10, 100, 1000, 10_000, 100_000, 1_000_000, 10_000_000, 100_000_000, 1_000_000_000,
  10_000_000_000, 100_000_000_000, 1_000_000_000_000, 10_000_000_000_000, 100_000_000_000_000,
  1_000_000_000_000_000,
]

type Store = bytes(List<i8>) | shorts(List<i16>) | longs(List<i32>) | floats(List<F64>)

pub type Numbers {
  store: Store = :bytes([]),
  pub readonly size: Size = 0,
  pub readonly places: Places = 0,  // How many of each decimal's digits come after the point.
  largest: Size = 0,                // The magnitude of the largest digits.
  expected_size: Size,
}
  claim @size == @store.present().size
  claim @store.holds(@largest)

// Whether each number is there, or is missing.
pub spec fn Numbers.present(self) -> [Bool] {
  claim result.size == @size

  @store.present()
}

// Each decimal's digits, or `no_digits`.
pub spec fn Numbers.digits(self) -> [i32] {
  claim result.size == @size

  match @store {
    :bytes(all) => all.map(cell => if cell == i8.min_value() { no_digits } else { i32(cell) })
    :shorts(all) => all.map(cell => if cell == i16.min_value() { no_digits } else { i32(cell) })
    :longs(all) => all
    :floats(all) => all.map(_ => no_digits)
  }
}

// Each number as a float, or `missing`.
pub spec fn Numbers.floats(self) -> [F64] {
  claim result.size == @size, present_floats(result) == @present()

  if @store is :floats(all) { all } else { @digits().map(cell => to_float(cell, @places)) }
}

spec fn Store.present(self) -> [Bool] {
  match self {
    :bytes(all) => all.map(cell => cell != i8.min_value())
    :shorts(all) => all.map(cell => cell != i16.min_value())
    :longs(all) => present_digits(all)
    :floats(all) => present_floats(all)
  }
}

pub spec fn present_digits(digits: [i32]) -> [Bool] { digits.map(cell => cell != no_digits) }

pub spec fn present_floats(values: [F64]) -> [Bool] { values.map(value => not value.is_nan()) }

// No digits are larger than `largest`, and digits of that size can't be taken for missing ones.
spec fn Store.holds(self, largest: Int) -> Bool {
  match self {
    :bytes(all) => largest <= i8.max_value()
      and every cell in all { cell == i8.min_value() or -largest <= cell <= largest }
    :shorts(all) => largest <= i16.max_value()
      and every cell in all { cell == i16.min_value() or -largest <= cell <= largest }
    :longs(all) => largest <= max_digits and are_within(all, largest)
    :floats(_) => true
  }
}

spec fn are_within(digits: [i32], largest: Int) -> Bool {
  every cell in digits { cell == no_digits or -largest <= cell <= largest }
}

// Room for `expected_size` numbers is set aside once it's known how wide they are.
pub fn Numbers.new(expected_size: Size) -> Numbers {
  claim result.size == 0

  Numbers { expected_size }
}

pub fn Numbers.are_decimals(self) -> Bool { @store is not :floats(_) }

pub inline fn to_float(digits: i32, places: Places) -> F64 {
  claim result.is_nan() == (digits == no_digits)

  // Both are exact, so their quotient is the float that's nearest to the decimal.
  if digits == no_digits { missing } else { F64(digits) / powers_of_ten[places] }
}

// Words are read in order, so this and `floats_at` also fetch the one that's 2 KB further on.
pub inline fn Numbers.digits_at(self, at: Size) -> [i32; word_rows] {
  claim at + word_rows <= @size
  claim every k in 0..word_rows { (result[k] != no_digits) == @present()[at + k] }
  claim every k in 0..word_rows { result[k] == @digits()[at + k] }

  var digits = [no_digits; word_rows]
  match @store {
    :bytes(all) => {
      all.prefetch(at + 2048)
      word = all[at..at + word_rows]
      for k in 0..word_rows { digits[k] = widened(i32(word[k]), i32(i8.min_value())) }
    }
    :shorts(all) => {
      for line in 0..2 { all.prefetch(at + 1024 + 32 * line) }
      word = all[at..at + word_rows]
      for k in 0..word_rows { digits[k] = widened(i32(word[k]), i32(i16.min_value())) }
    }
    :longs(all) => {
      for line in 0..4 { all.prefetch(at + 512 + 16 * line) }
      digits.copy_from(all[at..at + word_rows])
    }
    :floats(_) => panic("only decimals have digits")
  }

  digits
}

inline fn widened(digits: i32, least: i32) -> i32 {
  if digits == least { no_digits } else { digits }
}

pub inline fn Numbers.floats_at(self, at: Size) -> [F64; word_rows] {
  claim at + word_rows <= @size
  claim every k in 0..word_rows { result[k].is_nan() != @present()[at + k] }

  var values = [missing; word_rows]
  if @store is :floats(all) {
    for line in 0..8 { all.prefetch(at + 256 + 8 * line) }
    values.copy_from(all[at..at + word_rows])
  } else {
    digits = @digits_at(at)
    for k in 0..word_rows { values[k] = to_float(digits[k], @places) }
  }

  values
}

// Calls `use` with all the numbers as floats. Decimals are converted into `kept`, unless an earlier
// call has done that.
pub inline fn Numbers.with_floats<R: Owned>(self, edit kept: List<F64>, use: fn([F64]) -> R) -> R {
  if @store is :floats(all) { return use(all) }
  if kept.is_empty() { kept = @to_floats() }
  use(kept)
}

pub simd fn Numbers.to_floats(self) -> List<F64> {
  claim present_floats(result) == @present(), identical(result, @floats())

  if @store is :floats(all) { return all }
  digits = @all_digits()
  places = @places
  digits.map(cell => to_float(cell, places))
}

simd fn Numbers.all_digits(self) -> List<i32> {
  claim present_digits(result) == @present(), are_within(result, @largest), result == @digits()

  match @store {
    :bytes(all) => all.map(cell => widened(i32(cell), i32(i8.min_value())))
    :shorts(all) => all.map(cell => widened(i32(cell), i32(i16.min_value())))
    :longs(all) => all
    :floats(_) => panic("only decimals have digits")
  }
}

// Each of `values` is finite or `missing`.
pub fn Numbers.add_floats(edit self, values: [F64]) {
  claim @present() == (old self).present() + present_floats(values)

  if @are_decimals() { @become_floats() }
  if edit @store is :floats(all) { all.extend(values) }
  @size += values.size
}

fn Numbers.become_floats(edit self) {
  claim @present() == (old self).present(), not @are_decimals()

  var all = with_room<F64>(@expected_size)
  all.extend(@to_floats())
  @store = :floats(all)
}

// Adds decimals whose last `places` digits come after the point.
pub simd fn Numbers.add_decimals(edit self, digits: [i32], places: Places) {
  claim @present() == (old self).present() + present_digits(digits)

  largest = largest_of(digits)
  if @are_decimals() { @make_room_for(largest, places) }
  if places < @places and largest > 0 and @are_decimals() {
    @store.push_decimals(shifted(digits, @places - places), @places, proof_only(@largest))
  } else {
    @store.push_decimals(digits, places, proof_only(@largest))
  }

  @size += digits.size
}

inline fn largest_of(digits: [i32]) -> u32 {
  claim are_within(digits, result)

  var largest: u32 = 0
  for cell in digits {
    largest = max(largest, if cell == no_digits { 0 } else { cell.abs() })
  }

  largest
}

// The narrow types hold all the digits, so `max` changes only the missing ones.
inline fn Store.push_decimals(edit self, digits: [i32], places: Places, largest: ProofOnly<Size>) {
  proved require @holds(largest), self is :floats(_) or are_within(digits, largest)
  claim @present() == (old self).present() + present_digits(digits), @holds(largest)
  claim @limit() == (old self).limit()

  match edit self {
    :bytes(all) => for cell in digits { all.push(i8(max(cell, i32(i8.min_value())))) }
    :shorts(all) => for cell in digits { all.push(i16(max(cell, i32(i16.min_value())))) }
    :longs(all) => all.extend(digits)
    :floats(all) => for cell in digits { all.push(to_float(cell, places)) }
  }
}

fn shifted(digits: [i32], places: Places) -> List<i32> {
  claim present_digits(result) == present_digits(digits)
  claim every largest: Size {
    if are_within(digits, largest) { are_within(result, largest * whole_powers[places]) }
  }

  factor = whole_powers[places]
  digits.map(cell => if cell == no_digits { no_digits } else { i32(Int(cell) * factor) })
}

// Adds places or widens the store, if these digits need it.
inline fn Numbers.make_room_for(edit self, largest: u32, places: Places) {
  proved require @are_decimals()
  claim @present() == (old self).present()
  claim if @are_decimals() {
    places <= @places and largest * whole_powers[@places - places] <= @largest
  }

  common = max(places, @places)
  kept = i128(@largest) * whole_powers[common - @places]
  needed = max(kept, i128(largest) * whole_powers[common - places])
  if needed > max_digits {
    @become_floats()
  } else if @size == 0 or common > @places or needed > @store.limit() {
    @rebuild(common, Size(needed))
  } else {
    @largest = Size(needed)
  }
}

fn Store.limit(self) -> Int {
  match self {
    :bytes(_) => i8.max_value()
    :shorts(_) => i16.max_value()
    :longs(_) => max_digits
    :floats(_) => Int.max_value()
  }
}

fn Numbers.rebuild(edit self, places: Places, largest: Size) {
  proved require @places <= places, largest <= max_digits
  proved require @largest * whole_powers[places - @places] <= largest
  claim @present() == (old self).present(), @places == places, @largest == largest

  digits = shifted(@all_digits(), places - @places)
  (@places, @largest) = (places, largest)
  @store = if largest <= i8.max_value() {
    :bytes(with_room<i8>(@expected_size))
  } else if largest <= i16.max_value() {
    :shorts(with_room<i16>(@expected_size))
  } else {
    :longs(with_room<i32>(@expected_size))
  }

  @store.push_decimals(digits, places, proof_only(largest))
}

fn with_room<T>(size: Size) -> List<T> {
  var list = List<T>()
  list.reserve(size.round_up(word_rows))
  list
}

// Pads the numbers with missing ones to a whole number of words, so that no loop needs a tail. If
// they were added as floats but are all short decimals, they're kept as those.
pub fn Numbers.finish(edit self) {
  claim @size == (old @size).round_up(word_rows)
  claim every row, is_there in @present() {
    is_there == (row < old @size and (old self).present()[row])
  }

  @add_decimals([no_digits; word_rows][..@size.round_up(word_rows) - @size], @places)
  if @store is :floats(all) and as_decimals(all) is some(decimals) { self = decimals }
}

fn as_decimals(values: [F64]) -> Numbers? {
  claim if result is some(decimals) { decimals.present() == present_floats(values) }

  var decimals = Numbers.new(values.size), digits = List<i32>(), places: Places = 0
  for at in 0..values.size by word_rows {
    word = values[at..min(at + word_rows, values.size)]
    while not find_digits(word, places, edit digits) { places = try Places.of(places + 1) }
    decimals.add_decimals(digits, places)
    if not decimals.are_decimals() { return none }
  }

  decimals
}

// Returns whether each of the values is a decimal with this many places.
fn find_digits(values: [F64], places: Places, edit digits: List<i32>) -> Bool {
  claim if result { present_digits(digits) == present_floats(values) }

  digits.clear()
  for value in values {
    if value.is_nan() {
      digits.push(no_digits)
      continue
    }

    whole =
      (value * powers_of_ten[places]).round().to_int(-Int(max_digits), max_digits) else return false
    if to_float(i32(whole), places) != value { return false }
    digits.push(i32(whole))
  }

  true
}
