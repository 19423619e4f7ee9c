import ./column { Column }
import ./numbers { missing }

test "a rare column lists the rows where it's set" {
  column = Column.new("x", List.filled_by(64, row => if row % 30 == 1 { 1.0 } else { 0.0 }))
  member = Member.of(column)
  var slab = Slab.new(member)
  slab.load(member, 0, 64)
  expect slab.nonzero == [1, 31, 61, slab_rows] and slab.factors[..4] == [1.0, 1.0, 1.0, 0.0]
}

test "a dense column visits its gaps, and a sparse one its values" {
  column =
    Column.new("x", List.filled_by(64, row => if row == 5 { missing } else { F64(row % 2) * 4.0 }))
  is_sparse = each(false, true)
  member = members.with_density(column, if is_sparse { :sparse } else { :dense })
  var slab = Slab.new(member)
  slab.load(member, 0, 64)
  expect slab.moments == Moments { sum: -2.0, squares: 252.0 }
  expect slab.visits_gaps != is_sparse
  if is_sparse {
    expect slab.visits[4..6] == [4, 6] and slab.visits[63] == slab_rows
    expect slab.factors[61..] == [-2.0, 2.0, 0.0] and slab.limbs[0][61..64] == [-2, 2, 0]
  } else {
    expect slab.visits == [5, slab_rows]
  }
}
