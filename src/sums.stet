// Takes the sums for every pair in a square of the matrix, on all cores.
import parallel
import ./bands { Band, Span, stretch_rows, takes_products }
import ./centering { max_exact }
import ./column { rows_in_both, shared_rows }
import ./members { Member, Outlier }
import ./slabs { Moments, Slab, slab_rows }

// Members have to be sorted by this key. A tile's runs are as short as its loudest column needs, so
// columns that are about as loud go together.
pub fn tile_order(member: Member) -> (Bool, Bool, Int) {
  (not member.centering.is_short(), not member.is_dense(), member.centering.loudness.largest)
}

pub type Sums {
  pub readonly members: [Member],
  bands: List<Band>,
  band_of: List<Size>,
  totals: List<Moments>,
}

// Pairs each of the first `count` members with each of the rest or, if there are no more, with each
// other.
pub fn Sums.of(members: [Member], count: Size) -> Sums {
  require 0 < count <= members.size
  claim identical(result.members, members)

  var sums = Sums.of_stretch(members, count, 0)
  for first in stretch_rows..members[0].column.numbers.size by stretch_rows {
    next = Sums.of_stretch(members, count, first)
    for at, edit band in sums.bands { band.merge(next.bands[at]) }
    for at, edit total in sums.totals { total.add(next.totals[at]) }
  }

  sums
}

// The sums over the stretch of rows that starts at `first`.
fn Sums.of_stretch(members: [Member], count: Size, first: Size) -> Sums {
  require 0 < count <= members.size
  claim identical(result.members, members)

  (xs, ys) = (Span { start: 0, end: count }, Span { start: count, end: members.size })
  var all = if count == members.size {
    bands_of(members, xs, xs)
  } else {
    bands_of(members, xs, ys) + bands_of(members, ys, xs)
  }

  var slabs = parallel.map(members, member => Slab.new(member))
  end = min(first + stretch_rows, members[0].column.numbers.size)
  for start in first..end by slab_rows {
    height = min(slab_rows, end - start)
    slabs.parallel_each((at, edit slab) => slab.load(members[at], start, height))
    all.parallel_each((_, edit band) => band.add(members, slabs, height))
  }

  var band_of = List<Size>()
  for at, band in all { band_of.grow_to(band.columns.end, at) }
  Sums { members, bands: all, band_of, totals: slabs.map(slab => slab.stretch_totals) }
}

fn bands_of(members: [Member], columns: Span, others: Span) -> List<Band> {
  var spans = List<Span>(), start = columns.start
  while start < columns.end {
    width = bands.width_for(members[start])
    next = members[start..columns.end].first_items(width)
    end = start + (next.find_where(member => bands.width_for(member) != width) else next.size)
    spans.push(Span { start, end })
    start = end
  }

  parallel.map(spans, span => Band.new(members, span, others))
}

// One column's moments over the rows that it shares with another. They were worked out from
// `source_count` numbers whose squares add up to `source_squares`, which sets their rounding error.
// Each number is within `blur` of the value that it stands for.
pub data Side {
  moments: Moments,
  source_count: Size,
  source_squares: F64,
  blur: F64,
  is_exact: Bool,
}

inline fn Sums.side(self, x: Size, y: Size, shared: Size) -> Side {
  moments = @bands[@band_of[x]].masked(x, y) else @totals[x]

  // No sum of a column's whole numbers, or of their squares, is larger than its total of squares.
  // That's small enough for all short columns and some wide ones, but for none made from floats.
  (blur, is_exact) = (@members[x].centering.blur, @totals[x].squares < max_exact)

  // The moments may be x's totals less its sums over y's gaps, so all of x counts toward their
  // error. Only the shared rows count if the sums are exact, since subtracting then loses nothing,
  // or if y is sparse, since its sums are taken over just its own rows.
  (source_count, source_squares) = if is_exact or @members[y].density is :sparse {
    (shared, moments.squares)
  } else {
    (@members[x].column.count, @totals[x].squares)
  }

  Side { moments, source_count, source_squares, blur, is_exact }
}

inline fn Side.add(edit self, outlier: Outlier) {
  (number, shrink) = (outlier.number, outlier.shrink)
  @moments.sum = @moments.sum * shrink + number
  @moments.squares = @moments.squares * shrink * shrink + number * number
  @source_squares = @source_squares * shrink * shrink + number * number
  @blur *= shrink
  @is_exact = false
}

pub data PairSums { shared: Size, x: Side, y: Side, products: F64 }

// The sums with 0 for each outlier.
inline fn Sums.tiled_pair(self, x: Size, y: Size) -> PairSums {
  shared = shared_rows(@members[x].column, @members[y].column)
  (taker, other) = if takes_products(@members, x, y) { (x, y) } else { (y, x) }
  PairSums {
    shared,
    x: @side(x, y, shared),
    y: @side(y, x, shared),
    products: @bands[@band_of[taker]].products(taker, other),
  }
}

// Adds each column's outlier to the tiles' sums, if the pair shares its row.
pub inline fn Sums.pair(self, x: Size, y: Size) -> PairSums {
  claim result.shared == rows_in_both(@members[x].column, @members[y].column)

  (first, second) = (@members[x], @members[y])
  var pair = @tiled_pair(x, y)
  x_outlier = first.outlier_shared_with(second)
  if x_outlier is some(far) {
    pair.x.add(far)
    pair.products = pair.products * far.shrink + far.number * second.number_at(far.row)
  }

  if second.outlier_shared_with(first) is some(far) {
    beside = match x_outlier {
      some(own) if own.row == far.row => own.number
      some(own) => own.shrink * first.number_at(far.row)
      none => first.number_at(far.row)
    }

    pair.y.add(far)
    pair.products = pair.products * far.shrink + far.number * beside
  }

  pair
}
