import ./column { Column }
import ./numbers { missing, word_rows }
import ./samples { members_of }

fn whole_numbers(member: Member) -> List<Int?> {
  var all = List<Int?>()
  for at in 0..member.column.numbers.size by word_rows {
    for k, number in member.centering.floats_at(member.tiled(), at) {
      all.push(
        if (member.column.mask[at / word_rows] >> k) & 1 == 1 { number.to_int() } else { none }
      )
    }
  }

  all
}

// Each sum is within the error that's claimed for it, and those that are called exact are.
fn expect_direct_sums(members: [Member], count: Size) {
  sums = Sums.of(members, count)
  all = members.map(member => whole_numbers(member))
  error = bands.relative_error(members[0].column.rows)
  for x in 0..count {
    for y in (if count == members.size { x + 1 } else { count })..members.size {
      var expected = [i128(0); 5], shared = 0
      for row, x_cell in all[x] {
        (some(dx), some(dy)) = (x_cell, all[y][row]) else continue
        for at, (a, b) in [(dx, 1), (dx, dx), (dy, 1), (dy, dy), (dx, dy)] {
          expected[at] += i128(a) * b
        }

        shared += 1
      }

      pair = sums.tiled_pair(x, y)
      expect pair.shared == shared
      for at, (side, member) in [(pair.x, members[x]), (pair.y, members[y])] {
        expect side.is_exact or not member.centering.is_short()
        slack = if side.is_exact { 0.0 } else { 2.0 * error }
        magnitudes = (side.source_squares * F64(side.source_count)).sqrt()
        expect (side.moments.sum - F64(expected[2 * at])).abs() <= slack * magnitudes
        expect (side.moments.squares - F64(expected[2 * at + 1])).abs()
          <= slack * side.source_squares
      }

      expect (pair.products - F64(expected[4])).abs()
        <= error * (F64(expected[1]) * F64(expected[3])).sqrt()
    }
  }
}

test "the sums are those over the shared rows" (seed: u32, rows: u8, count: u8) {
  columns = samples.awkward_columns(seed, 9, rows)
  members = members_of(columns)
  if not members.is_empty() { expect_direct_sums(members, 1 + Int(count) % members.size) }
}

test "sums carry across slabs" {
  columns = samples.awkward_columns(1, 24, each(slab_rows, slab_rows + 1, 2 * slab_rows + 70))
  members = members_of(columns)
  expect_direct_sums(members, members.size)
}

test "sums carry across stretches" {
  rows = stretch_rows + 70

  // They're short and wide, with no gaps, a few or many.
  columns = [(1.0, 1), (1.0, 10), (0.3, 1), (0.3, 9)].map(((unit, period)) => {
    Column.new("c", List.filled_by(rows, row => {
      is_gap = period > 1 and (row % period == 0) == (period == 9)
      if is_gap { missing } else { unit * F64(row * period % 1009) }
    }))
  })

  members = members_of(columns)
  expect_direct_sums(members, each(2, 4))
}

test "sums carry across the edges of bands" {
  columns = samples.awkward_columns(2, 400, 12)
  members = members_of(columns)
  expect members.count(member => member.centering.is_short()) > bands.width_for(members[0])
  expect_direct_sums(members, each(50, 150, members.size))
}
