// Puts related columns next to each other, by average-linkage clustering. The two groups that are
// most alike are joined end to end, again and again, until one is left.
import ./matrix { Matrix }

fn strength(scores: Matrix, a: Size, b: Size) -> Int {
  (scores.score(a, b) else 0).abs()  // With no score, nothing says that they're related.
}

// Below any likeness. It's a group's likeness to itself, and to one that has been merged away.
const unlike = F32(-1)

// A group goes by the number of its lowest column. `likeness[b]` is the mean strength between its
// members and those of group b, as of the first `merges_seen` merges. It's empty until it's needed.
type Group { members: List<Size>, likeness: List<F32> = [], merges_seen: Size = 0 }

data Merge { low: Size, high: Size, low_weight: F64, high_weight: F64 }

// In F64s, so that rounding can't lift a mean above both of its parts and reorder the chain.
inline fn Merge.mean(self, of_low: F32, of_high: F32) -> F32 {
  F32((@low_weight * of_low + @high_weight * of_high) / (@low_weight + @high_weight))
}

// A merge changes every group's likenesses, but each catches up only when it's looked at. That way
// it does many at once, while they're in the cache.
type Groups { all: List<Group>, merges: List<Merge> = [] }

fn Groups.catch_up(edit self, at: Size, scores: Matrix) {
  edit group = @all[at]
  if group.likeness.is_empty() {
    group.likeness = scores.strengths(at)
    group.likeness[at] = unlike
  }

  edit row = group.likeness[..]
  for merge in @merges[group.merges_seen..] {
    (row[merge.low], row[merge.high]) = (merge.mean(row[merge.low], row[merge.high]), unlike)
  }

  group.merges_seen = @merges.size
}

// Returns the other group that's most like this one. `favorite` wins a tie, and then the lowest.
fn Groups.nearest(edit self, group: Size, favorite: Size?, scores: Matrix) -> Size {
  @catch_up(group, scores)
  row = @all[group].likeness
  best = first_greatest(row)
  if favorite is some(other) and row[other] == row[best] { other } else { best }
}

simd fn first_greatest(row: [F32]) -> Size {
  var bests = [unlike; 32], best = unlike, at = 0
  while at + 32 <= row.size {
    for k in 0..32 { bests[k] = larger(bests[k], row[at + k]) }
    at += 32
  }

  for likeness in row[at..] { best = larger(best, likeness) }
  for k in 0..32 { best = larger(best, bests[k]) }
  for other in 0..row.size {
    if row[other] == best { return other }
  }

  panic("the greatest is in the row")
}

inline fn larger(a: F32, b: F32) -> F32 {
  if a > b { a } else { b }
}

fn Groups.merge(edit self, low: Size, high: Size, scores: Matrix) {
  @catch_up(low, scores)
  @catch_up(high, scores)
  joining = replace(edit @all[high], Group { members: [] })
  edit group = @all[low]
  merge = Merge {
    low,
    high,
    low_weight: F64(group.members.size),
    high_weight: F64(joining.members.size),
  }

  merge.average(edit group.likeness, joining.likeness)
  (group.likeness[low], group.likeness[high]) = (unlike, unlike)
  group.merges_seen += 1
  join_closest_ends(edit group.members, joining.members, scores)
  @merges.push(merge)
}

simd fn Merge.average(self, edit lows: [F32], highs: [F32]) {
  require lows.size == highs.size

  for at in 0..lows.size { lows[at] = @mean(lows[at], highs[at]) }
}

// Turns either run around if that puts a stronger pair side by side.
fn join_closest_ends(edit left: List<Size>, take right: List<Size>, scores: Matrix) {
  var best = -1, turns_left = false, turns_right = false
  for i, left_end in [left[left.size - 1], left[0]] {
    for j, right_end in [right[0], right[right.size - 1]] {
      seam = strength(scores, left_end, right_end)
      if seam > best { (best, turns_left, turns_right) = (seam, i == 1, j == 1) }
    }
  }

  if turns_left { left.reverse() }
  if turns_right { right.reverse() }
  left.append(right)
}

// Returns every column once. Following a chain of nearest neighbors finds each merge without a
// search of all the pairs, so the whole takes time in proportion to the matrix's size.
pub fn related_adjacent(scores: Matrix) -> List<Size> {
  if scores.size == 0 { return [] }
  singles = List.filled_by(scores.size, column => Group { members: [column] })
  var groups = Groups { all: singles }, chain = List<Size>()
  while groups.merges.size < scores.size - 1 {
    if chain.size < 2 { chain = [0, groups.nearest(0, none, scores)] }
    (previous, last) = (chain[chain.size - 2], chain[chain.size - 1])
    next = groups.nearest(last, previous, scores)
    if next == previous {
      chain.truncate(chain.size - 2)
      groups.merge(min(previous, last), max(previous, last), scores)
    } else {
      chain.push(next)
    }
  }

  groups.all[0].members
}
