// The sums that one band of columns takes with the others, a slab at a time.
//
// A pair needs the sums of x, y, x², y² and xy over the rows that it shares. With missing cells set
// to 0, the sum of xy needs no mask, so it's a matrix product. The sums of x and x² are masked by
// y. Those visit only the rows where y has a value or, if it has fewer gaps than values, only its
// gaps, which are then subtracted from x's totals. A sparse y takes its products on the way.
import ./centering { limb_base }
import ./loudness { Loudness, is_within, louder_covers, quietest }
import ./members { Density, Member }
import ./pair_sums { Moments }
import ./short_tiles
import ./slabs { Floats, Row, Slab, Strand, slab_rows }
import ./wide_tiles

// Sums start again from zero after each stretch of this many rows, and the stretches' sums are then
// added up, so that rounding errors don't pile up in a tall table.
pub const stretch_rows = 256 * slab_rows

// The members from `start` up to `end`.
pub data Span { start: Size, end: Size }

// Where the sums with one other column start in a band's totals, if it takes them.
data Slots { products: u32?, masked: u32? }

inline fn Slots.takes_products_as(self, other: Member, density: Density) -> Bool {
  @products is not none and other.density == density
}

// The columns are all short or all wide, and are few enough for a tile.
pub type Band {
  pub readonly columns: Span,
  others: Span,
  width: Size,
  slots: List<Slots>,
  totals: List<F64>,
}

pub fn width_for(member: Member) -> Size {
  if member.centering.is_short() { short_tiles.width } else { wide_tiles.width }
}

// Whether the band of member x takes its products with member y, or leaves them to y's band. If
// both are dense that's the earlier one's job, so short members have to come before wide ones.
pub fn takes_products(members: [Member], x: Size, y: Size) -> Bool {
  if members[x].is_dense() == members[y].is_dense() { x < y } else { members[x].is_dense() }
}

pub fn Band.new(members: [Member], columns: Span, others: Span) -> Band {
  width = width_for(members[columns.start])

  // If any of the columns takes some products, the first of its kind does.
  firsts = [false, true].filter_map(is_dense => {
    members[columns.start..columns.end].find_where(member => member.is_dense() == is_dense)
  })

  var slots = List<Slots>(), size = 0
  for other in others.start..others.end {
    var found = Slots { products: none, masked: none }
    if members[other].has_gaps() {
      found.masked = u32(size)
      size += 2 * width
    }

    if firsts.any(first => takes_products(members, columns.start + first, other)) {
      found.products = u32(size)
      size += width
    }

    slots.push(found)
  }

  Band { columns, others, width, slots, totals: List.filled(size, 0.0) }
}

pub fn Band.products(self, x: Size, y: Size) -> F64 {
  at = @slots[y - @others.start].products else panic("the band takes these products")
  @totals[at + x - @columns.start]
}

// Returns the moments of x over the rows where y has values, or none if that's all of them.
pub fn Band.masked(self, x: Size, y: Size) -> Moments? {
  at = (try @slots[y - @others.start].masked) + x - @columns.start
  Moments { sum: @totals[at], squares: @totals[at + @width] }
}

// Adds the sums that the same band took over other rows.
pub fn Band.merge(edit self, other: Band) {
  require other.totals.size == @totals.size

  for at, edit total in @totals { total += other.totals[at] }
}

pub fn Band.add(edit self, members: [Member], slabs: [Slab], height: Size) {
  if members[@columns.start].centering.is_short() {
    @add_short(members, slabs, height)
  } else {
    @add_wide(members, slabs, height)
  }
}

// The dense columns that the band takes products with, apart from any that's all zeros in this
// slab.
fn Band.dense_others(self, members: [Member], slabs: [Slab]) -> List<Size> {
  var found = List<Size>()
  for at, slots in @slots {
    other = @others.start + at
    if slots.products is not none
        and members[other].is_dense()
        and slabs[other].moments.squares > 0.0 {
      found.push(other)
    }
  }

  found
}

inline fn Band.add_products<n>(edit self, other: Size, products: [F64; n], limb: Int) {
  at = @slots[other - @others.start].products else panic("the band takes these products")
  edit totals = @totals[at..at + n]
  worth = F64(limb_base.pow(limb))
  for k in 0..n { totals[k] = products[k].mul_add(worth, totals[k]) }
}

// The sums and squares of each of the band's columns, over a whole slab or the rows that are
// visited.
data Masked<n> { sums: [F64; n], squares: [F64; n] }

inline fn Band.whole_slab<n>(self, slabs: [Slab]) -> Masked<n> {
  var whole = Masked<n> { sums: [0.0; n], squares: [0.0; n] }
  for k, slab in slabs[@columns.start..@columns.end] {
    (whole.sums[k], whole.squares[k]) = (slab.moments.sum, slab.moments.squares)
  }

  whole
}

inline fn Band.add_masked<n>(edit self, at: u32, slab: Slab, whole: Masked<n>, visited: Masked<n>) {
  edit totals = @totals[at..at + 2 * n]
  if slab.visits_gaps {
    for k in 0..n { totals[k] += whole.sums[k] - visited.sums[k] }
    for k in 0..n { totals[n + k] += whole.squares[k] - visited.squares[k] }
  } else {
    for k in 0..n { totals[k] += visited.sums[k] }
    for k in 0..n { totals[n + k] += visited.squares[k] }
  }
}

// Fetches the totals that this visit will add to, and the start of what the next one will read.
inline fn Band.prefetch<n>(self, at: u32, slabs: [Slab], other: Size) {
  for line in 0..3 * n / 8 { @totals.prefetch(Int(at) + 8 * line) }
  next = slabs.get(other + 1) else return
  for line in 0..4 { next.visits.prefetch(32 * line) }
  if n == wide_tiles.width {
    for line in 0..4 { next.factors.prefetch(8 * line) }
  } else {
    for strand in next.limbs {
      for line in 0..2 { strand.prefetch(32 * line) }
    }
  }
}

fn Band.add_short(edit self, members: [Member], slabs: [Slab], height: Size) {
  var columns = List<read Strand>(), loudest = quietest
  own = slabs[@columns.start..@columns.end]
  for slab in own {
    columns.push(slab.shorts[0])
    loudest = loudest.max(slab.loudness)
  }

  prove every k, strand in columns { loudest.covers(strand) } by {
    louder_covers(own[k].loudness, loudest, strand)
  }

  tile = short_tiles.Tile.new(columns, height, loudest)
  @visit_short(tile, members, slabs)
  @multiply_short(tile, members, slabs)
}

simd fn Band.visit_short(edit self, tile: short_tiles.Tile, members: [Member], slabs: [Slab]) {
  whole = @whole_slab<short_tiles.width>(slabs)
  for other in @others.start..@others.end {
    (slots, member, slab) = (@slots[other - @others.start], members[other], slabs[other])
    largest = slab.loudness.largest
    if slots.takes_products_as(member, :rare) {
      _ = @visit_short_with<1>(tile, other, slab.nonzero, slab.limbs, largest)
    }

    at = slots.masked else continue
    @prefetch<short_tiles.width>(at, slabs, other)
    limbs = if slots.takes_products_as(member, :sparse) { slab.limbs.size } else { 0 }
    visited = match limbs {
      0 => @visit_short_with<0>(tile, other, slab.visits, [], 0)
      1 => @visit_short_with<1>(tile, other, slab.visits, slab.limbs, largest)
      2 => @visit_short_with<2>(tile, other, slab.visits, slab.limbs, largest)
      3 => @visit_short_with<3>(tile, other, slab.visits, slab.limbs, largest)
      else => @visit_short_with<4>(tile, other, slab.visits, slab.limbs, largest)
    }

    @add_masked(at, slab, whole, visited)
  }
}

// Visits some rows, and adds the products with `n` of the other column's limbs.
inline fn Band.visit_short_with<n>(
  edit self,
  tile: short_tiles.Tile,
  other: Size,
  rows: [Row],
  limbs: [Strand],
  largest: Int,
) -> Masked<short_tiles.width> {
  proved require every strand in limbs { is_within(strand, largest) }

  zeros = [0.0; short_tiles.width]
  var sums = zeros, squares = zeros, products = [zeros; n]
  tile.visit<n>(edit sums, edit squares, edit products, rows, limbs, largest)
  for limb in 0..n { @add_products(other, products[limb], limb) }
  Masked { sums, squares }
}

simd fn Band.multiply_short(edit self, tile: short_tiles.Tile, members: [Member], slabs: [Slab]) {
  var limbs = List<Limb>()
  for other in @dense_others(members, slabs) {
    for place, strand in slabs[other].strands() {
      limbs.push(Limb { strand, loudness: slabs[other].loudness, other, place })
    }
  }

  size = short_tiles.strip_size
  for start in 0..limbs.size by size {
    (strands, loudest) = strip_at(limbs, start)
    var products = [[0.0; short_tiles.width]; short_tiles.strip_size]
    tile.add_products(edit products, strands, loudest, strip_at(limbs, start + size).0)
    for at, limb in limbs[start..].first_items(size) {
      @add_products(limb.other, products[at], limb.place)
    }
  }
}

// The limb at `place` of the member at `other`.
type Limb { strand: read Strand, loudness: Loudness, other: Size, place: Int }
  claim @loudness.covers(@strand)

// Returns the strands from `start` on, and the loudest's loudness. The last strand is repeated to
// fill out the strip.
inline fn strip_at(limbs: [Limb], start: Size) -> (List<read Strand>, Loudness) {
  claim every strand in result.0 { result.1.covers(strand) }

  var strands = List<read Strand>(), loudest = quietest
  for at in start..start + short_tiles.strip_size {
    limb = limbs[min(at, limbs.size - 1)]
    strands.push(limb.strand)
    loudest = loudest.max(limb.loudness)
  }

  (strands, loudest)
}

fn Band.add_wide(edit self, members: [Member], slabs: [Slab], height: Size) {
  var columns = List<read Floats>()
  for slab in slabs[@columns.start..@columns.end] { columns.push(slab.floats[0]) }
  tile = wide_tiles.Tile.new(columns, height)
  @visit_wide(tile, members, slabs)
  @multiply_wide(tile, members, slabs)
}

simd fn Band.visit_wide(edit self, tile: wide_tiles.Tile, members: [Member], slabs: [Slab]) {
  whole = @whole_slab<wide_tiles.width>(slabs)
  for other in @others.start..@others.end {
    (slots, member, slab) = (@slots[other - @others.start], members[other], slabs[other])
    if slots.takes_products_as(member, :rare) {
      _ = @visit_wide_with<1>(tile, other, slab.nonzero, slab.factors)
    }

    at = slots.masked else continue
    @prefetch<wide_tiles.width>(at, slabs, other)
    visited = if slots.takes_products_as(member, :sparse) {
      @visit_wide_with<1>(tile, other, slab.visits, slab.factors)
    } else {
      @visit_wide_with<0>(tile, other, slab.visits, [])
    }

    @add_masked(at, slab, whole, visited)
  }
}

// Visits some rows and, if `n` is 1, adds the products with the other column's factors.
inline fn Band.visit_wide_with<n>(
  edit self,
  tile: wide_tiles.Tile,
  other: Size,
  rows: [Row],
  factors: [F64],
) -> Masked<wide_tiles.width> {
  zeros = [0.0; wide_tiles.width]
  var sums = zeros, squares = zeros, products = [zeros; n]
  tile.visit<n>(edit sums, edit squares, edit products, rows, factors)
  for only in 0..n { @add_products(other, products[only], 0) }
  Masked { sums, squares }
}

simd fn Band.multiply_wide(edit self, tile: wide_tiles.Tile, members: [Member], slabs: [Slab]) {
  for strip in @dense_others(members, slabs).chunks(wide_tiles.strip_size) {
    // The last strip is filled out with a column whose products aren't used.
    var others = List<read Floats>()
    for at in 0..wide_tiles.strip_size {
      others.push(slabs[strip[min(at, strip.size - 1)]].floats[0])
    }

    var products = [[0.0; wide_tiles.width]; wide_tiles.strip_size]
    tile.add_products(edit products, others)
    for at, other in strip { @add_products(other, products[at], 0) }
  }
}

// Bounds the rounding error of any one sum over `rows` rows, as a share of the sum of its terms'
// magnitudes. A term is rounded at most once for each term of its run, and a few times more within
// its slab. Then each slab of its stretch adds up to four limbs, whose magnitudes can add up to a
// little over three times their number's. Last, it's rounded once for each other stretch.
pub fn relative_error(rows: Size) -> F64 {
  slabs = min(rows, stretch_rows).ceil_div(slab_rows)
  F64(wide_tiles.run + 16 + 13 * slabs + rows / stretch_rows) * F64.epsilon() / 2.0
}
