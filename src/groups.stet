// Reads plain decimals such as -12.345 from eight rows at once, one in each lane of a vector. A
// lane takes eight bytes of its cell at a time, as one word.
//
// Vector code has no cheap test for overflow, so the arithmetic here wraps. The bit tricks need
// that. Offsets and counts are far too small to wrap, and it's proved that a cell is marked as
// flawed before its digits could.
import masks
import ./cells { missing_markers }
import ./column { lanes }
import ./numbers { Places, max_digits, missing, no_digits, powers_of_ten }

// A cell and the byte that ends it are read here only if they fit in this many words.
const max_words = 3

// How far past the start of a cell the text has to go.
pub const reach = 8 * max_words + 2

type Words = [u64; lanes]
type Bytes = [u8; 8 * lanes]

const zeros: Words = [0; lanes]

// The digits of a missing cell.
const gap = Int.min_value()

const whole_powers: [u64; 16] = arrays_of(power => u64(10.pow(power)))

// Digits that are at least `room[n]` can't take n more without passing 10^18.
const room: [u64; 16] = arrays_of(power => u64(10.pow(18 - power)))

fn arrays_of(item: fn(Int) -> u64) -> [u64; 16] {
  var all = [u64(0); 16]
  for at in 0..16 { all[at] = item(at) }
  all
}

// One cell from each of eight rows.
pub type Group {
  pub readonly starts: [Int; lanes] = [0; lanes],
  pub ends: [Int; lanes],  // The offset of the byte that ends the cell, once it's been found.
  heads: Words = zeros,    // The cell's first word.
  words: Words = zeros,    // Its latest word after that.
  digits: [Int; lanes] = [0; lanes],
  places: Words = zeros,
  flaws: Words = zeros,  // A point counts as one. Anything else that isn't a digit counts for more.
  pub unread: u8 = 0,    // A bit for each cell that's neither a plain decimal nor missing.
}

// Returns a group that's about to read the first cells of the rows that begin at `starts`.
pub fn Group.before(starts: [Int; lanes]) -> Group {
  var ends = starts
  for edit end in ends { end -= 1 }
  Group { ends }
}

inline fn as_bytes(words: Words) -> Bytes {
  var bytes = [u8(0); 8 * lanes]
  for k in 0..lanes { bytes.store_le64(8 * k, words[k]) }
  bytes
}

inline fn map_bytes(words: Words, change: fn(u8) -> u8) -> Words {
  var bytes = as_bytes(words), changed = zeros
  for k in 0..8 * lanes { bytes[k] = change(bytes[k]) }
  for k in 0..lanes { changed[k] = bytes.load_le64(8 * k) }
  changed
}

// Sets the lowest bit of each byte that passes the test, and clears all other bits.
inline fn mark(words: Words, is_marked: fn(u8) -> Bool) -> Words {
  claim every k in 0..lanes { is_marks(result[k]) }

  map_bytes(words, byte => if is_marked(byte) { 1 } else { 0 })
}

spec fn is_marks(word: u64) -> Bool { word & 0xfefe_fefe_fefe_fefe == 0 }

// A word has at most eight bytes before its first ender, and at least one if any of them is odd.
proof fn count_is_small(enders: u64, others: u64) {
  require is_marks(enders)

  spec inside = (enders -% 1) & ~enders
  claim others & inside == 0 or inside.count_ones() >= 8
}

// More than a word can add to a cell's digits, whatever its bytes are.
const most_per_word = 3_000_000_000

// How large a cell's digits can be before word number `index` is read.
spec fn most_before(index: Int) -> Int {
  if index == 1 { most_per_word } else { most_per_word * 100_000_001 }
}

// Each byte of a word is a digit from 0 to 9, and the lowest byte is the most significant.
inline fn eight_digits(words: Words) -> [Int; lanes] {
  claim every k in 0..lanes { 0 <= result[k] <= most_per_word }

  var bytes = as_bytes(words)
  var twos = [i16(0); 4 * lanes], fours = [i32(0); 2 * lanes], wholes = [0; lanes]
  for k in 0..4 * lanes { twos[k] = i16(bytes[2 * k]) * 10 + i16(bytes[2 * k + 1]) }
  for k in 0..2 * lanes { fours[k] = i32(twos[2 * k]) * 100 + i32(twos[2 * k + 1]) }
  for k in 0..2 * lanes { bytes.store_le32(4 * k, u32.wrap(fours[k])) }
  for k in 0..lanes {
    halves = bytes.load_le64(8 * k)
    wholes[k] = Int((halves & 0xffff_ffff) * 10_000 + (halves >> 32))
  }

  wholes
}

inline fn is_negative(head: u64) -> Bool { head & 0xff == '-' }

// Reads the next cell of each row, if it's a plain decimal or is missing. `ender` is the byte that
// should end it, and a CR has to have an LF after it.
pub simd fn read_cells(edit groups: [Group], text: [u8], ender: u8) -> Extremes {
  _ = read_words(edit groups, text, ender, 0)
    and read_words(edit groups, text, ender, 1)
    and read_words(edit groups, text, ender, 2)
  var extremes = Extremes {}, unread: u8 = 0
  for edit group in groups {
    group.settle(edit extremes)
    unread |= group.unread
  }

  if unread != 0 {
    for edit group in groups { group.read_markers() }
  }

  if ender == '\r' {
    for edit group in groups {
      for k in 0..lanes { group.unread |= u8(text[group.ends[k] + 1] != '\n') << k }
    }
  }

  extremes
}

// Reads word number `index` of each cell, and returns whether any that may be a plain decimal goes
// on. All the words are fetched first, since a vector can't be loaded quickly from fresh stores.
inline fn read_words(edit groups: [Group], text: [u8], ender: u8, index: Int) -> Bool {
  proved require 0 <= index < max_words,
    index == 0 or every group in groups { group.is_ready_for(index) }
  claim index == max_words - 1 or every group in groups { group.is_ready_for(index + 1) }

  for edit group in groups {
    for k in 0..lanes {
      if index == 0 {
        group.heads[k] = text.load_le64(group.ends[k] +% 1)
      } else {
        group.words[k] = text.load_le64(group.ends[k])
      }
    }
  }

  var goes_on: u8 = 0
  for edit group in groups { goes_on |= group.read_word(ender, index) }
  goes_on != 0
}

spec fn Group.is_ready_for(self, index: Int) -> Bool {
  every k in 0..lanes { 0 <= @digits[k] <= most_before(index) }
}

// Whether `after` is `before` with up to eight more digits, in exact arithmetic.
spec fn has_more_digits(after: Int, before: Int) -> Bool {
  any count in 0..9 { 0 <= after - before * whole_powers[count] <= most_per_word }
}

// A cell that has ended is left as it is, since its next word begins with `ender`.
inline fn Group.read_word(edit self, ender: u8, index: Int) -> u8 {
  proved require 0 <= index < max_words, index == 0 or @is_ready_for(index)
  claim index == max_words - 1 or @is_ready_for(index + 1)

  // A cell's digits don't wrap, unless it's marked as flawed.
  claim every k in 0..lanes {
    if index > 0 and @flaws[k] <= 1 { has_more_digits(@digits[k], (old @digits)[k]) }
  }

  var words = if index == 0 { copy @heads } else { copy @words }, starts = @ends
  if index == 0 {
    for k in 0..lanes { starts[k] = starts[k] +% 1 }
    (@starts, @digits, @places, @flaws) = (starts, [0; lanes], zeros, zeros)
    for k in 0..lanes {  // A minus sign is read as a leading zero.
      words[k] = if is_negative(words[k]) { words[k] ^ ('-' ^ '0') } else { words[k] }
    }
  }

  enders = mark(words, byte => byte == ender)
  points = mark(words, byte => byte == '.')
  var values = map_bytes(words, byte => byte ^ '0')
  others = mark(values, value => value > 9)
  var flaws = @flaws, places = @places, lengths = zeros, counts = zeros
  for k in 0..lanes {
    invariant every j in 0..lanes { counts[j] & 15 <= 8 }

    inside = (enders[k] -% 1) & ~enders[k]
    bits = u64(inside.count_ones())
    odd = others[k] & inside
    flaws[k] = flaws[k] +% u64(odd.count_ones()) +% u64((odd & ~points[k]).count_ones())

    // Moves the digits that are before the point over it, and then all of them to the word's end.
    through_point = if odd == 0 { 0 } else { (odd <<% 8) -% 1 }
    closed = ((values[k] <<% 8) & through_point) | (values[k] & ~through_point)
    values[k] = (closed & inside) <<% Int((64 -% bits) & 63)

    after_point = u64((inside & ~through_point).count_ones()) >> 3
    places[k] = places[k] +% (if flaws[k] == 0 { 0 } else { after_point })
    lengths[k] = bits >> 3
    counts[k] = if odd == 0 { lengths[k] } else { lengths[k] -% 1 }
    prove counts[k] & 15 <= 8 by { count_is_small(enders[k], others[k]) }
  }

  var digits = eight_digits(values)
  if index > 0 {
    for k in 0..lanes {
      invariant every j in k..lanes { 0 <= digits[j] <= most_per_word }
      invariant index > 1 or every j in 0..k { 0 <= digits[j] <= most_before(2) }

      (so_far, count) = (u64.wrap(@digits[k]), Int(counts[k] & 15))
      digits[k] = with_more_digits(so_far, count, digits[k])
      if index == max_words - 1 {
        flaws[k] = if (so_far >= room[count]) | (lengths[k] == 8) { 2 } else { flaws[k] }
      }
    }
  }

  for k in 0..lanes { starts[k] = starts[k] +% Int.wrap(lengths[k]) }
  (@ends, @digits, @places, @flaws) = (starts, digits, places, flaws)
  lane_mask(k => (lengths[k] == 8) & (flaws[k] <= 1))
}

inline fn with_more_digits(so_far: u64, count: Int, more: Int) -> Int {
  proved require 0 <= count <= 8, 0 <= more <= most_per_word
  claim if so_far < room[count] { has_more_digits(result, so_far) }
  claim if so_far <= most_before(1) { so_far < room[count] and 0 <= result <= most_before(2) }

  more +% Int.wrap(so_far *% whole_powers[count])
}

inline fn lane_mask(is_set: fn(Int) -> Bool) -> u8 {
  var mask: u64 = 0
  for k in 0..lanes {
    mask |= if is_set(k) { u64(1) << k } else { 0 }
  }

  u8.wrap(mask)
}

// The most places and the largest digits that each lane has seen.
pub type Extremes { places: Words = zeros, digits: [Int; lanes] = [0; lanes] }

// Call this once the words are read. A cell that's unread counts as missing from here on.
inline fn Group.settle(edit self, edit extremes: Extremes) {
  var digits = @digits, places = @places, is_known = zeros
  for k in 0..lanes {
    length = u64.wrap(@ends[k] -% @starts[k])
    not_digits = if is_negative(@heads[k]) { @flaws[k] +% 1 } else { @flaws[k] }
    is_number = (@flaws[k] <= 1) & (length > not_digits)
    is_known[k] = if is_number | (length == 0) { 1 } else { 0 }
    places[k] = if is_number { places[k] } else { 0 }
    extremes.places[k] = max(extremes.places[k], places[k])
    extremes.digits[k] = max(extremes.digits[k], if is_number { digits[k] } else { 0 })
    signed = if is_negative(@heads[k]) { 0 -% digits[k] } else { digits[k] }
    digits[k] = if is_number { signed } else { gap }
  }

  (@digits, @places) = (digits, places)
  @unread = lane_mask(k => is_known[k] == 0)
}

// A short cell as one word, with its length in the top byte.
fn key_of(cell: Str) -> u64 {
  var key = u64(cell.size) << 56
  for at, byte in cell.bytes { key |= u64(byte) << (8 * at) }
  key
}

const marker_keys: List<u64> = missing_markers.map(marker => key_of(marker))

// Counts the cells that say they're missing, such as NA, as read.
inline fn Group.read_markers(edit self) {
  var keys = map_bytes(@heads, byte => if byte -% 'A' < 26 { byte | 0x20 } else { byte })
  for k in 0..lanes {
    length = min(u64.wrap(@ends[k] -% @starts[k]), 7)
    keys[k] = (keys[k] & ((u64(1) <<% Int((length & 7) * 8)) -% 1)) | (length <<% 56)
  }

  for key in marker_keys { @unread &= lane_mask(k => keys[k] != key) }
}

// Returns the places to write all the cells with, unless it's plain that they won't fit in an i32.
pub inline fn Extremes.common_places(self) -> Places? {
  var places: u64 = 0, digits = 0
  for k in 0..lanes { places = max(places, @places[k]) }
  for k in 0..lanes { digits = max(digits, @digits[k]) }
  if digits > max_digits { none } else { Places.of(Int.wrap(places)) }
}

// Writes each cell's digits with `places` places, and returns whether they all fit.
pub simd fn to_decimals(groups: [Group], places: Places, edit out: [i32]) -> Bool {
  var too_large: u8 = 0
  for index, group in groups {
    var scaled = [0.0; lanes]
    for k in 0..lanes {
      factor = powers_of_ten[Int((u64(places) -% group.places[k]) & 15)]
      scaled[k] = F64(group.digits[k]) * factor
    }

    too_large |= lane_mask(k => (group.digits[k] != gap) & (scaled[k].abs() > F64(max_digits)))

    // A gap is far below any digits, so it's clamped to `no_digits`.
    edit cells = out[index * lanes..][..lanes]
    for k in 0..lanes {
      cells[k] = i32(scaled[k].to_int_clamped(no_digits, max_digits))
    }
  }

  too_large == 0
}

// A cell has at most 22 places, and every power of ten up to that is a float.
const ones: [F64; 8] = [1e0, 1e1, 1e2, 1e3, 1e4, 1e5, 1e6, 1e7]
const eights: [F64; 8] = [1e0, 1e8, 1e16, 1e24, 1e32, 1e40, 1e48, 1e56]
const inverse_ones: [F64; 8] = [1e0, 1e-1, 1e-2, 1e-3, 1e-4, 1e-5, 1e-6, 1e-7]
const inverse_eights: [F64; 8] = [1e0, 1e-8, 1e-16, 1e-24, 1e-32, 1e-40, 1e-48, 1e-56]

// Far more than the relative error of a correction below, which is a few times 2^-53.
const leeway = 1e-12

// Writes the float that's nearest to each cell.
pub fn to_floats(groups: [Group], edit out: [F64]) {
  var close_calls = List<Size>()
  estimate_floats(groups, edit out, edit close_calls)
  for at in close_calls {
    (group, lane) = (groups[at / lanes], at % lanes)
    out[at] = F64.from_decimal(group.digits[lane], -Int(group.places[lane]))
  }
}

// Estimates the quotient of the digits and the power of ten, and corrects that by the remainder.
// That gives the nearest float, unless a cell is almost exactly halfway between two.
simd fn estimate_floats(groups: [Group], edit out: [F64], edit close_calls: List<Size>) {
  for index, group in groups {
    var values = [0.0; lanes], rivals = [0.0; lanes]
    for k in 0..lanes {
      (upper, lower) = (F64(group.digits[k] & ~0xffff_ffff), F64(group.digits[k] & 0xffff_ffff))
      rounded = upper + lower
      lost = lower - (rounded - upper)
      (few, many) = (Int(group.places[k] & 7), Int((group.places[k] >> 3) & 7))
      inverse = inverse_ones[few] * inverse_eights[many]
      estimate = rounded * inverse
      correction = ((-estimate).mul_add(ones[few] * eights[many], rounded) + lost) * inverse
      values[k] = correction.mul_add(1.0 + leeway, estimate)
      rivals[k] = correction.mul_add(1.0 - leeway, estimate)
    }

    edit cells = out[index * lanes..][..lanes]
    for k in 0..lanes {
      cells[k] = if group.digits[k] == gap { missing } else { values[k] }
    }

    var unsure = u64(lane_mask(k => values[k] != rivals[k]))
    while unsure != 0 {
      close_calls.push(index * lanes + masks.first_set_bit(unsure))
      unsure = masks.clear_first_set_bit(unsure)
    }
  }
}
