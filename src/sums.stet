// Takes the sums for every pair in a square of the matrix, on all cores.
import parallel
import ./bands { Band, Span, stretch_rows, takes_products }
import ./centering { max_exact }
import ./column { rows_in_both, shared_rows }
import ./members { Member }
import ./outliers
import ./pair_sums { Moments, PairSums, Side }
import ./slabs { Slab, slab_rows }

// Members have to be sorted by this key. A tile's runs are as short as its loudest column needs, so
// columns that are about as loud go together.
pub fn tile_order(member: Member) -> (Bool, Bool, Int) {
  (not member.centering.is_short(), not member.is_dense(), member.centering.loudness.largest)
}

pub type Sums {
  pub readonly members: [Member],
  bands: List<Band>,
  band_of: List<Size>,
  totals: List<Moments>,
}

// Pairs each of the first `count` members with each of the rest or, if there are no more, with each
// other.
pub fn Sums.of(members: [Member], count: Size) -> Sums {
  require 0 < count <= members.size
  claim identical(result.members, members)

  var sums = Sums.of_stretch(members, count, 0)
  for first in stretch_rows..members[0].column.numbers.size by stretch_rows {
    next = Sums.of_stretch(members, count, first)
    for at, edit band in sums.bands { band.merge(next.bands[at]) }
    for at, edit total in sums.totals { total.add(next.totals[at]) }
  }

  sums
}

// The sums over the stretch of rows that starts at `first`.
fn Sums.of_stretch(members: [Member], count: Size, first: Size) -> Sums {
  require 0 < count <= members.size
  claim identical(result.members, members)

  (xs, ys) = (Span { start: 0, end: count }, Span { start: count, end: members.size })
  var all = if count == members.size {
    bands_of(members, xs, xs)
  } else {
    bands_of(members, xs, ys) + bands_of(members, ys, xs)
  }

  var slabs = parallel.map(members, member => Slab.new(member))
  end = min(first + stretch_rows, members[0].column.numbers.size)
  for start in first..end by slab_rows {
    height = min(slab_rows, end - start)
    slabs.parallel_each((at, edit slab) => slab.load(members[at], start, height))
    all.parallel_each((_, edit band) => band.add(members, slabs, height))
  }

  var band_of = List<Size>()
  for at, band in all { band_of.grow_to(band.columns.end, at) }
  Sums { members, bands: all, band_of, totals: slabs.map(slab => slab.stretch_totals) }
}

fn bands_of(members: [Member], columns: Span, others: Span) -> List<Band> {
  var spans = List<Span>(), start = columns.start
  while start < columns.end {
    width = bands.width_for(members[start])
    next = members[start..columns.end].first_items(width)
    end = start + (next.find_where(member => bands.width_for(member) != width) else next.size)
    spans.push(Span { start, end })
    start = end
  }

  parallel.map(spans, span => Band.new(members, span, others))
}

inline fn Sums.side(self, x: Size, y: Size, shared: Size) -> Side {
  moments = @bands[@band_of[x]].masked(x, y) else @totals[x]

  // No sum of a column's whole numbers, or of their squares, is larger than its total of squares.
  // That's small enough for all short columns and some wide ones, but for none made from floats.
  (blur, is_exact) = (@members[x].centering.blur, @totals[x].squares < max_exact)

  // The moments may be x's totals less its sums over y's gaps, so all of x counts toward their
  // error. Only the shared rows count if the sums are exact, since subtracting then loses nothing,
  // or if y is sparse, since its sums are taken over just its own rows.
  (source_count, source_squares) = if is_exact or @members[y].density is :sparse {
    (shared, moments.squares)
  } else {
    (@members[x].column.count, @totals[x].squares)
  }

  Side { moments, source_count, source_squares, blur, is_exact }
}

// The sums with 0 for each outlier.
inline fn Sums.tiled_pair(self, x: Size, y: Size) -> PairSums {
  shared = shared_rows(@members[x].column, @members[y].column)
  (taker, other) = if takes_products(@members, x, y) { (x, y) } else { (y, x) }
  PairSums {
    shared,
    x: @side(x, y, shared),
    y: @side(y, x, shared),
    products: @bands[@band_of[taker]].products(taker, other),
  }
}

pub inline fn Sums.pair(self, x: Size, y: Size) -> PairSums {
  claim result.shared == rows_in_both(@members[x].column, @members[y].column)

  outliers.put_back(@tiled_pair(x, y), @members[x], @members[y])
}
