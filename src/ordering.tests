import random

type Family = u8 where it < 5

test "every column appears once, even among ties and gaps" (seed: u32, size: u8) {
  var rng = random.new(seed)
  count = Int(size) % 30
  levels = List.filled_by(count * count, _ => rng.below(4) - 1)
  scores = Matrix.new(count, (x, y) => {
    level = levels[x * count + y]
    if level == 2 { none } else { level * 700_000_001 }
  })

  expect related_adjacent(scores).sorted() == List.filled_by(count, at => Size(at))
}

test "each family of columns ends up in one run" (families: List<Family>) {
  scores = Matrix.new(families.size, (x, y) => {
    noise = (x * 7919 + y * 104_729) % 300 * 1_000_000
    sign = 1 - (x + y) % 2 * 2
    sign * (noise + if families[x] == families[y] { 600_000_000 } else { 0 })
  })

  var runs = related_adjacent(scores).map(at => families[at])
  runs.dedup()
  expect runs.size == Set.of(families).size
}

test "columns that fade into each other are put in line" {
  places = [3, 7, 0, 5, 1, 6, 2, 4]
  scores = Matrix.new(places.size, (x, y) => {
    1_000_000_000 - 100_000_000 * (places[x] - places[y]).abs()
  })

  line = related_adjacent(scores).map(at => places[at])
  expect line.is_sorted() or line.reversed().is_sorted()
}

// The plain version, which keeps each likeness once and looks at one group at a time.
fn plain_order(scores: Matrix) -> List<Size> {
  var members = List.filled_by(scores.size, column => List.filled(1, Size(column)))
  var likeness =
    List.filled_by(scores.size, a => List.filled_by(a, b => F32(strength(scores, a, b))))
  var remaining = List.filled_by(scores.size, column => Size(column)), chain = List<Size>()
  while remaining.size > 1 {
    if chain.size < 2 {
      chain = [0, plain_nearest(likeness, remaining, 0, remaining[1])]
    }

    (previous, last) = (chain[chain.size - 2], chain[chain.size - 1])
    next = plain_nearest(likeness, remaining, last, previous)
    if next != previous {
      chain.push(next)
      continue
    }

    chain.truncate(chain.size - 2)
    (low, high) = (min(previous, last), max(previous, last))
    (low_weight, high_weight) = (F64(members[low].size), F64(members[high].size))
    remaining.retain(group => group != high)
    for other in remaining.filter(group => group != low) {
      total =
        low_weight * between(likeness, low, other) + high_weight * between(likeness, high, other)
      likeness[max(low, other)][min(low, other)] = F32(total / (low_weight + high_weight))
    }

    joining = replace(edit members[high], [])
    join_closest_ends(edit members[low], joining, scores)
  }

  members[0]
}

fn between(likeness: [List<F32>], a: Size, b: Size) -> F32 { likeness[max(a, b)][min(a, b)] }

fn plain_nearest(likeness: [List<F32>], remaining: [Size], group: Size, favorite: Size) -> Size {
  var nearest = favorite
  for other in remaining {
    if other != group and between(likeness, group, other) > between(likeness, group, nearest) {
      nearest = other
    }
  }

  nearest
}

test "the order is the plain version's, even among ties" (seed: u32, size: u8) {
  var rng = random.new(seed)
  count = 1 + Int(size) % 80
  levels = [2, 5, 1_000_000_000][rng.below(3)]
  cells = List.filled_by(count * count, _ => rng.below(levels) * (1_000_000_000 / levels))
  scores = Matrix.new(count, (x, y) => cells[x * count + y])
  expect related_adjacent(scores) == plain_order(scores)
}
