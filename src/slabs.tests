import ./numbers { missing }

fn is_sparse_with(rows: Size, has_value: fn(Int) -> Bool) -> Bool {
  column =
    Column.new("x", List.filled_by(rows, row => if has_value(row) { F64(row) } else { missing }))
  Member.of(column).is_sparse
}

test "a column is sparse if that's less work" {
  expect is_sparse_with(1000, row => row % 3 == 0)
  expect not is_sparse_with(1000, row => row % 3 != 0)
  expect not is_sparse_with(5, _ => true)

  // As a dense column it has nothing to visit, since each slab is full or empty.
  expect not is_sparse_with(3 * slab_rows, row => row < slab_rows)
}

test "a dense column visits its gaps, and a sparse one its values" {
  column =
    Column.new("x", List.filled_by(64, row => if row == 5 { missing } else { F64(row % 2) * 4.0 }))
  is_sparse = each(false, true)
  member = Member { ..Member.of(column), is_sparse }
  var slab = Slab.new(member)
  slab.load(member, 0, 64)
  expect slab.moments == Moments { sum: -2.0, squares: 252.0 }
  expect slab.visits_gaps != is_sparse
  if is_sparse {
    expect slab.visits[4..6] == [4, 6] and slab.visits[63] == slab_rows
    expect slab.factors[61..] == [-2.0, 2.0, 0.0] and slab.limbs[0][61..64] == [-2, 2, 0]
  } else {
    expect slab.visits == [5, slab_rows]
  }
}
