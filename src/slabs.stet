// The sums are taken over a slab of rows at a time, so that a tile of them stays in a core's cache.
// This gets one column's part of a slab ready for all the tiles that will read it.
import masks
import ./centering { Centering, split, sum_of_lanes }
import ./column { Column, lanes, vector_at }
import ./numbers { word_rows }

pub const slab_rows = 2048

// A row of a slab. The one past its end is all zeros, and pads a list of rows to an even length.
pub type Row = u16 where it <= slab_rows

// One limb of a column's numbers.
pub type Strand = [i16; slab_rows]
pub type Floats = [F64; slab_rows]

pub data Moments { sum: F64 = 0.0, squares: F64 = 0.0 }

// A column that varies, and how its sums are to be taken.
//
// A *dense* column's products are taken over every row, with 0 for a missing cell. A *sparse* one's
// are taken over just the rows where it has values, along with the sums that it masks.
pub data Member { column: read Column, centering: Centering, is_sparse: Bool }
  where not is_sparse or column.count < column.rows

pub fn Member.of(column: Column) -> Member {
  // Either way, the sums that it masks visit some rows. Taking the products over every row costs
  // about as much as visiting a fifth of them, and taking them on the way makes a visit a little
  // slower.
  var dense_visits = 0
  for words in column.mask.chunks(slab_rows / word_rows) {
    count = words.sum(word => word.count_ones())
    dense_visits += min(count, words.size * word_rows - count)
  }

  is_cheaper = column.count + column.count / 8 < dense_visits + column.rows / 5
  is_sparse = is_cheaper and column.count < column.rows
  Member { column, centering: Centering.of(column), is_sparse }
}

// Whether the sums that this column masks differ from the other columns' totals.
pub fn Member.has_gaps(self) -> Bool { @column.count < @column.rows }

pub type Slab {
  // The column's whole numbers, row by row. Only one of these has an item.
  pub readonly shorts: List<Strand>,
  pub readonly floats: List<Floats>,

  pub readonly moments: Moments = Moments {},  // Of this slab.
  pub readonly totals: Moments = Moments {},   // Of all the slabs so far.

  // The rows with values or, if the column is dense and it has fewer gaps, those with gaps.
  pub readonly visits: List<Row> = [],
  pub readonly visits_gaps: Bool = false,

  // A sparse column's numbers in the rows that it visits.
  pub readonly factors: List<F64> = [],

  // The limbs of a sparse column's factors, or of a dense and wide one's numbers.
  pub readonly limbs: List<Strand>,
}

pub fn Slab.new(member: Member) -> Slab {
  is_short = member.centering.is_short()
  limbs = if is_short and not member.is_sparse { 0 } else { member.centering.limbs }
  Slab {
    shorts: List.filled(Int(is_short), [0; slab_rows]),
    floats: List.filled(Int(not is_short), [0.0; slab_rows]),
    limbs: List.filled(limbs, [0; slab_rows]),
  }
}

// A dense column's limbs.
pub fn Slab.strands(self) -> [Strand] {
  if @shorts.is_empty() { @limbs } else { @shorts }
}

// `start` and `height` are whole numbers of words.
pub fn Slab.load(edit self, member: Member, start: Size, height: Size) {
  require height <= slab_rows

  @moments = if member.centering.is_short() {
    load_shorts(edit @shorts[0], member, start, height)
  } else {
    load_floats(edit @floats[0], member, start, height)
  }

  @totals = Moments { sum: @totals.sum + @moments.sum, squares: @totals.squares + @moments.squares }
  if member.has_gaps() {
    @list_visits(member.column.mask[start / word_rows..][..height / word_rows], member.is_sparse)
  }

  if member.is_sparse {
    @gather_factors()
    split_all(@factors, edit @limbs)
  } else if not member.centering.is_short() {
    split_all(@floats[0][..height], edit @limbs)
  }
}

// Nothing wraps: a word's squares add up to at most its norm squared, and so does any part of them.
simd fn load_shorts(edit strand: Strand, member: Member, start: Size, height: Size) -> Moments {
  var sums = [i32(0); 16], squares = [0.0; 16]
  for at in 0..height by word_rows {
    shorts = member.centering.shorts_at(member.column, start + at)
    strand[at..at + word_rows].copy_from(shorts)
    var word = [i32(0); 16], wide = [0.0; 16]
    for half in 0..2 {
      for k in 0..16 {
        (a, b) = (i32(shorts[32 * half + 2 * k]), i32(shorts[32 * half + 2 * k + 1]))
        sums[k] = sums[k] +% (a + b)
        word[k] = word[k] +% (a * a +% b * b)
      }
    }

    for k in 0..16 { wide[k] = F64(word[k]) }
    for k in 0..16 { squares[k] += wide[k] }
  }

  var moments = Moments {}
  for k in 0..16 { moments.sum += F64(sums[k]) }
  for k in 0..16 { moments.squares += squares[k] }
  moments
}

simd fn load_floats(edit floats: Floats, member: Member, start: Size, height: Size) -> Moments {
  var sums = [0.0; lanes], squares = [0.0; lanes]
  for at in 0..height by word_rows {
    word = member.centering.floats_at(member.column, start + at)
    floats[at..at + word_rows].copy_from(word)
    for part in 0..word_rows / lanes {
      values = vector_at(word, part * lanes)
      for k in 0..lanes {
        sums[k] += values[k]
        squares[k] = values[k].mul_add(values[k], squares[k])
      }
    }
  }

  Moments { sum: sum_of_lanes(sums), squares: sum_of_lanes(squares) }
}

simd fn Slab.list_visits(edit self, mask: [u64], is_sparse: Bool) {
  @visits_gaps = not is_sparse and 2 * mask.sum(word => word.count_ones()) > mask.size * word_rows
  var rows = [Row(slab_rows); slab_rows + 1], count = 0
  for at, word in mask {
    var bits = if @visits_gaps { ~word } else { word }
    while bits != 0 {
      rows[count] = Row(u16(at * word_rows + masks.first_set_bit(bits)))
      count += 1
      bits = masks.clear_first_set_bit(bits)
    }
  }

  @visits.clear()
  @visits.extend(rows[..count.round_up(2)])
}

// The factors are padded with zeros to a whole number of words.
fn Slab.gather_factors(edit self) {
  @factors.clear()
  @factors.grow_to(@visits.size.round_up(word_rows), 0.0)
  visits = if @visits.last() == slab_rows { @visits[..@visits.size - 1] } else { @visits[..] }
  if @shorts.first() is some(shorts) {
    for at, row in visits { @factors[at] = F64(shorts[row]) }
  } else {
    for at, row in visits { @factors[at] = @floats[0][row] }
  }
}

simd fn split_all(all: [F64], edit limbs: [Strand]) {
  for at in 0..all.size by word_rows {
    var word = [0.0; word_rows]
    word.copy_from(all[at..at + word_rows])
    split(word, limbs.size, (limb, shorts) => limbs[limb][at..at + word_rows].copy_from(shorts))
  }
}
