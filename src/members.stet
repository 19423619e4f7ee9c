// What's decided once about a whole column, before any of its sums are taken: how it's centered,
// whether it has an outlier, and which rows its products are taken over.
import ./centering { Centering }
import ./column { Column }
import ./numbers { word_rows }
import ./outliers { Outlier, tiled_of }
import ./slabs { slab_rows }

// Which rows a column's products are taken over.
// - `dense`: all of them, with 0 for a missing cell.
// - `sparse`: those where it has values, along with the sums that it masks.
// - `rare`: those where its number isn't 0, as with a flag that's seldom set.
pub type Density = dense | sparse | rare

// A column that varies, and how its sums are to be taken.
pub type Member {
  pub readonly column: read Column,
  pub readonly outlier: Frozen<Outlier>?,
  pub readonly centering: Centering,
  pub readonly density: Density,
}
  where density is not :sparse or column.count < column.rows,
    density is not :rare or centering.is_short()
  claim @centering.suits(tiled_of(@column, @outlier))

// The column that the tiles read, and that the centering is for.
pub inline fn Member.tiled(self) -> read Column { tiled_of(@column, @outlier) }

// Chooses the density that's the least work, counted in visits to a row. Taking products over every
// row costs about as much as visiting a fifth of them, and taking them on the way makes a visit a
// little slower.
pub fn Member.of(column: Column) -> Member {
  claim identical(result.column, column)

  (centering, outlier) = outliers.take_out_and_center(column)
  var masking = 0
  for words in column.mask.chunks(slab_rows / word_rows) {
    count = words.sum(word => word.count_ones())
    masking += min(count, words.size * word_rows - count)
  }

  var density = Density.dense, least = masking + column.rows / 5
  if centering.is_short() and masking + with_products(centering.most_nonzero) < least {
    (density, least) = (:rare, masking + with_products(centering.most_nonzero))
  }

  if column.count < column.rows and with_products(column.count) < least { density = :sparse }
  Member { column, outlier, centering, density }
}

fn with_products(visits: Size) -> Int { visits + visits / 8 }

pub fn Member.is_dense(self) -> Bool { @density is :dense }

// Whether the sums that this column masks differ from the other columns' totals.
pub fn Member.has_gaps(self) -> Bool { @column.count < @column.rows }
