// The sums are taken over a slab of rows at a time, so that a tile of them stays in a core's cache.
// This gets one column's part of a slab ready for all the tiles that will read it.
import masks
import ./centering { split, sum_of_lanes }
import ./column { lanes, vector_at }
import ./loudness {
  Loudness, add_unchecked, is_within, norm_from_largest, squares_grow, sum_of_squares,
  word_is_covered,
}
import ./members { Member }
import ./numbers { word_rows }
import ./pair_sums { Moments }

pub const slab_rows = 2048

// A row of a slab. The one past its end is all zeros, and pads a list of rows to an even length.
pub type Row = u16 where it <= slab_rows

// One limb of a column's numbers.
pub type Strand = [i16; slab_rows]
pub type Floats = [F64; slab_rows]

pub type Slab {
  // The column's whole numbers, row by row. Only one of these has an item.
  pub readonly shorts: List<Strand>,
  pub readonly floats: List<Floats>,

  // The moments of this slab, and of its stretch so far. Each stretch starts with a new Slab.
  pub readonly moments: Moments = Moments {},
  pub readonly stretch_totals: Moments = Moments {},

  // The rows with values or, if the column isn't sparse and has fewer gaps, those with gaps.
  pub readonly visits: List<Row> = [],
  pub readonly visits_gaps: Bool = false,

  // The rows where a rare column's number isn't 0.
  pub readonly nonzero: List<Row> = [],

  // The numbers in a sparse column's visits, or a rare one's nonzero rows.
  pub readonly factors: List<F64> = [],

  // The limbs of the factors, or of a dense and wide column's numbers.
  pub readonly limbs: List<Strand>,

  pub readonly loudness: Loudness,
}
  claim every strand in @shorts { @loudness.covers(strand) }
  claim every strand in @limbs { is_within(strand, @loudness.largest) }
  claim not @shorts.is_empty() or 8 * @loudness.largest <= @loudness.norm

pub fn Slab.new(member: Member) -> Slab {
  is_short = member.centering.is_short()
  limbs = if is_short and member.is_dense() { 0 } else { member.centering.limbs }
  Slab {
    shorts: List.filled(Int(is_short), [0; slab_rows]),
    floats: List.filled(Int(not is_short), [0.0; slab_rows]),
    limbs: List.filled(limbs, [0; slab_rows]),
    loudness: member.centering.loudness,
  }
}

// A dense column's limbs.
pub fn Slab.strands(self) -> [Strand] {
  claim every strand in result { @loudness.covers(strand) }

  prove every strand in @limbs {
    if @shorts.is_empty() { @loudness.covers(strand) }
  } by {
    norm_from_largest(@loudness, strand)
  }

  if @shorts.is_empty() { @limbs } else { @shorts }
}

pub fn Slab.load(edit self, member: Member, start: Size, height: Size) {
  require height <= slab_rows, start % word_rows == 0, height % word_rows == 0
  require @loudness == member.centering.loudness

  @moments = if member.centering.is_short() {
    load_shorts(edit @shorts[0], member, start, height)
  } else {
    load_floats(edit @floats[0], member, start, height)
  }

  @stretch_totals.add(@moments)
  if member.has_gaps() {
    mask = member.column.mask[start / word_rows..][..height / word_rows]
    is_mostly_full = 2 * mask.sum(word => word.count_ones()) > height
    @visits_gaps = is_mostly_full and member.density is not :sparse
    list_rows(mask, @visits_gaps, edit @visits)
  }

  match member.density {
    :dense => if @floats.first() is some(floats) {
      split_all(floats[..height], @loudness.largest, edit @limbs)
    }
    :sparse => {
      gather(@shorts, @floats, @visits, edit @factors)
      split_all(@factors, @loudness.largest, edit @limbs)
    }
    :rare => {
      list_rows(nonzero_mask(@shorts[0][..height]), false, edit @nonzero)
      gather(@shorts, @floats, @nonzero, edit @factors)
      split_all(@factors, @loudness.largest, edit @limbs)
    }
  }
}

simd fn load_shorts(edit strand: Strand, member: Member, start: Size, height: Size) -> Moments {
  proved require member.centering.is_short(), start % word_rows == 0
  proved require member.centering.loudness.covers(strand)
  claim member.centering.loudness.covers(strand)

  var sums = [i32(0); 16], squares = [0.0; 16]
  for at in 0..height by word_rows {
    invariant at % word_rows == 0, member.centering.loudness.covers(strand)
    invariant is_within(sums, 2048 * at)  // A lane takes one row in 16, of up to 32,768.

    shorts = member.centering.shorts_at(member.tiled(), start + at)
    prove sum_of_squares(shorts) <= i32.max_value() by {
      word_is_covered(member.centering.loudness, shorts, 0)
    }

    strand[at..at + word_rows].copy_from(shorts)
    var word = [i32(0); 16], wide = [0.0; 16]
    for half in 0..2 {
      invariant is_within(sums, 2048 * at + 65_536 * half)

      for k in 0..16 {
        invariant every j in 0..16 { 0 <= word[j] <= sum_of_squares(shorts[..32 * half + 2 * k]) }

        (a, b) = (i32(shorts[32 * half + 2 * k]), i32(shorts[32 * half + 2 * k + 1]))
        proof squares_grow(shorts, 32 * half + 2 * k)
        sums[k] = add_unchecked(sums[k], a + b)
        word[k] = add_unchecked(word[k], add_unchecked(a * a, b * b))
      }
    }

    for k in 0..16 { wide[k] = F64(word[k]) }
    for k in 0..16 { squares[k] += wide[k] }
  }

  var moments = Moments {}
  for k in 0..16 { moments.sum += F64(sums[k]) }
  for k in 0..16 { moments.squares += squares[k] }
  moments
}

simd fn load_floats(edit floats: Floats, member: Member, start: Size, height: Size) -> Moments {
  var sums = [0.0; lanes], squares = [0.0; lanes]
  for at in 0..height by word_rows {
    word = member.centering.floats_at(member.tiled(), start + at)
    floats[at..at + word_rows].copy_from(word)
    for part in 0..word_rows / lanes {
      values = vector_at(word, part * lanes)
      for k in 0..lanes {
        sums[k] += values[k]
        squares[k] = values[k].mul_add(values[k], squares[k])
      }
    }
  }

  Moments { sum: sum_of_lanes(sums), squares: sum_of_lanes(squares) }
}

simd fn nonzero_mask(shorts: [i16]) -> List<u64> {
  List.filled_by(shorts.size / word_rows, at => {
    word = shorts[at * word_rows..][..word_rows]
    masks.bitmask_x64(k => word[k] != 0)
  })
}

// Lists the rows whose bits are set, or those whose bits are clear.
simd fn list_rows(mask: [u64], of_clear_bits: Bool, edit found: List<Row>) {
  var rows = [Row(slab_rows); slab_rows + 1], count = 0
  for at, word in mask {
    var bits = if of_clear_bits { ~word } else { word }
    while bits != 0 {
      rows[count] = Row(u16(at * word_rows + masks.first_set_bit(bits)))
      count += 1
      bits = masks.clear_first_set_bit(bits)
    }
  }

  found.clear()
  found.extend(rows[..count.round_up(2)])
}

// The factors are padded with zeros to a whole number of words.
fn gather(shorts: [Strand], floats: [Floats], rows: [Row], edit factors: List<F64>) {
  factors.clear()
  factors.grow_to(rows.size.round_up(word_rows), 0.0)
  real_rows = if rows.last() == slab_rows { rows[..rows.size - 1] } else { rows }
  if shorts.first() is some(strand) {
    for at, row in real_rows { factors[at] = F64(strand[row]) }
  } else {
    for at, row in real_rows { factors[at] = floats[0][row] }
  }
}

// Limbs come from floats, whose rounding a proof can't follow, so their size is checked.
simd fn split_all(all: [F64], largest: Int, edit limbs: [Strand]) {
  proved require every strand in limbs { is_within(strand, largest) }
  claim every strand in limbs { is_within(strand, largest) }

  for at in 0..all.size by word_rows {
    var word = [0.0; word_rows]
    word.copy_from(all[at..at + word_rows])
    split(word, limbs.size, (limb, shorts) => {
      if largest_of(shorts) > largest { panic("a limb is no larger than its column's loudness") }
      limbs[limb][at..at + word_rows].copy_from(shorts)
    })
  }
}

inline fn largest_of(shorts: [i16; word_rows]) -> u16 {
  claim is_within(shorts, result)

  var largest: u16 = 0
  for short in shorts { largest = max(largest, short.abs()) }
  largest
}
