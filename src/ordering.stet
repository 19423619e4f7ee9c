// Puts related columns next to each other, by average-linkage clustering. The two groups that are
// most alike are joined end to end, again and again, until one is left.
import parallel
import ./matrix { Matrix }

fn strength(scores: Matrix, a: Size, b: Size) -> Int {
  (scores.score(a, b) else 0).abs()  // With no score, nothing says that they're related.
}

// A group goes by the number of its lowest column. `likeness[a][b]`, for b below a, is the mean
// strength between the members of the two. `remaining` has the groups that are left, in order.
type Groups { members: List<List<Size>>, likeness: List<List<F32>>, remaining: List<Size> }

fn Groups.new(scores: Matrix) -> Groups {
  Groups {
    members: List.filled_by(scores.size, column => List.filled(1, Size(column))),
    likeness: parallel.filled_by(
      scores.size,
      a => List.filled_by(a, b => F32(strength(scores, a, b))),
    ),
    remaining: List.filled_by(scores.size, column => Size(column)),
  }
}

fn Groups.likeness_of(self, a: Size, b: Size) -> F32 { @likeness[max(a, b)][min(a, b)] }

// Returns the other group that's most like this one. `favorite` wins a tie.
fn Groups.nearest(self, group: Size, favorite: Size) -> Size {
  var nearest = favorite, best = @likeness_of(group, favorite)
  for other in @remaining {
    if other != group and @likeness_of(group, other) > best {
      (nearest, best) = (other, @likeness_of(group, other))
    }
  }

  nearest
}

fn Groups.merge(edit self, low: Size, high: Size, scores: Matrix) {
  (low_weight, high_weight) = (F64(@members[low].size), F64(@members[high].size))
  @remaining.retain(group => group != high)
  for other in @remaining {
    if other == low { continue }

    // In F64s, so that rounding can't lift a mean above both of its parts and reorder the chain.
    total = low_weight * @likeness_of(low, other) + high_weight * @likeness_of(high, other)
    @likeness[max(low, other)][min(low, other)] = F32(total / (low_weight + high_weight))
  }

  joining = replace(edit @members[high], [])
  join_closest_ends(edit @members[low], joining, scores)
}

// Turns either run around if that puts a stronger pair side by side.
fn join_closest_ends(edit left: List<Size>, take right: List<Size>, scores: Matrix) {
  var best = -1, turns_left = false, turns_right = false
  for i, left_end in [left[left.size - 1], left[0]] {
    for j, right_end in [right[0], right[right.size - 1]] {
      seam = strength(scores, left_end, right_end)
      if seam > best { (best, turns_left, turns_right) = (seam, i == 1, j == 1) }
    }
  }

  if turns_left { left.reverse() }
  if turns_right { right.reverse() }
  left.append(right)
}

// Returns every column once. Following a chain of nearest neighbors finds each merge without a
// search of all the pairs, so the whole takes time in proportion to the matrix's size.
pub fn related_adjacent(scores: Matrix) -> List<Size> {
  if scores.size == 0 { return [] }
  var groups = Groups.new(scores), chain = List<Size>()
  while groups.remaining.size > 1 {
    if chain.size < 2 { chain = [0, groups.nearest(0, groups.remaining[1])] }
    (previous, last) = (chain[chain.size - 2], chain[chain.size - 1])
    next = groups.nearest(last, previous)
    if next == previous {
      chain.truncate(chain.size - 2)
      groups.merge(min(previous, last), max(previous, last), scores)
    } else {
      chain.push(next)
    }
  }

  groups.members[0]
}
