// Takes the sums for every pair in a square of the matrix, on all cores.
import parallel
import ./bands { Band, Span, takes_products }
import ./column { rows_in_both, shared_rows }
import ./slabs { Member, Moments, Slab, slab_rows }

// Members have to be in this order. A tile's runs are as short as its loudest column needs, so
// columns that are about as loud go together.
pub fn rank(member: Member) -> (Bool, Bool, Int) {
  (not member.centering.is_short(), not member.is_dense(), member.centering.loudness.largest)
}

pub type Sums {
  pub readonly members: [Member],
  bands: List<Band>,
  band_of: List<Size>,
  totals: List<Moments>,
}

// Pairs each of the first `count` members with each of the rest or, if there are no more, with each
// other.
pub fn Sums.of(members: [Member], count: Size) -> Sums {
  require 0 < count <= members.size
  claim identical(result.members, members)

  (xs, ys) = (Span { start: 0, end: count }, Span { start: count, end: members.size })
  var all = if count == members.size {
    bands_of(members, xs, xs)
  } else {
    bands_of(members, xs, ys) + bands_of(members, ys, xs)
  }

  var slabs = parallel.map(members, member => Slab.new(member))
  rows = members[0].column.numbers.size
  for start in 0..rows by slab_rows {
    height = min(slab_rows, rows - start)
    slabs.parallel_each((at, edit slab) => slab.load(members[at], start, height))
    all.parallel_each((_, edit band) => band.add(members, slabs, height))
  }

  var band_of = List<Size>()
  for at, band in all { band_of.grow_to(band.columns.end, at) }
  Sums { members, bands: all, band_of, totals: slabs.map(slab => slab.totals) }
}

fn bands_of(members: [Member], columns: Span, others: Span) -> List<Band> {
  var spans = List<Span>(), start = columns.start
  while start < columns.end {
    width = bands.width_for(members[start])
    next = members[start..columns.end].first_items(width)
    end = start + (next.find_where(member => bands.width_for(member) != width) else next.size)
    spans.push(Span { start, end })
    start = end
  }

  parallel.map(spans, span => Band.new(members, span, others))
}

// One column's moments over the rows that it shares with another. They were worked out from
// `source_count` numbers whose squares add up to `source_squares`, which sets their rounding error.
pub data Side { moments: Moments, source_count: Size, source_squares: F64 }

inline fn Sums.side(self, x: Size, y: Size, shared: Size) -> Side {
  moments = @bands[@band_of[x]].masked(x, y) else @totals[x]

  // A short column's sums are exact, and a sparse column subtracts nothing.
  if @members[x].centering.is_short() or @members[y].density is :sparse {
    Side { moments, source_count: shared, source_squares: moments.squares }
  } else {
    Side { moments, source_count: @members[x].column.count, source_squares: @totals[x].squares }
  }
}

pub data PairSums { shared: Size, x: Side, y: Side, products: F64 }

pub inline fn Sums.pair(self, x: Size, y: Size) -> PairSums {
  claim result.shared == rows_in_both(@members[x].column, @members[y].column)

  shared = shared_rows(@members[x].column, @members[y].column)
  (taker, other) = if takes_products(@members, x, y) { (x, y) } else { (y, x) }
  PairSums {
    shared,
    x: @side(x, y, shared),
    y: @side(y, x, shared),
    products: @bands[@band_of[taker]].products(taker, other),
  }
}
