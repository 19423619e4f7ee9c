import ./numbers { missing }

pub fn with_density(column: Column, density: Density) -> Member {
  Member { ..Member.of(column), density }
}

fn density_of(rows: Size, value_in: fn(Int) -> F64) -> Density {
  column = Column.new("x", List.filled_by(rows, row => value_in(row)))
  Member.of(column).density
}

test "a column has the density that's the least work" {
  expect density_of(1000, row => if row % 3 == 0 { F64(row) } else { missing }) is :sparse
  expect density_of(1000, row => if row % 3 != 0 { F64(row) } else { missing }) is :dense
  expect density_of(5, row => F64(row)) is :dense
  expect density_of(1000, row => if row % 50 == 0 { 1.0 } else { 0.0 }) is :rare

  // As a dense column it has nothing to visit, since each slab is full or empty.
  expect density_of(3 * slab_rows, row => if row < slab_rows { F64(row) } else { missing })
    is :dense
}
