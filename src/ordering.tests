import random

type Family = u8 where it < 5

test "every column appears once, even among ties and gaps" (seed: u32, size: u8) {
  var rng = random.new(seed)
  count = Int(size) % 30
  levels = List.filled_by(count * count, _ => rng.below(4) - 1)
  scores = Matrix.new(count, (edit square) => square.fill((x, y) => {
    level = levels[x * count + y]
    if level == 2 { none } else { level * 700_000_001 }
  }))

  expect related_adjacent(scores).sorted() == List.filled_by(count, at => Size(at))
}

test "each family of columns ends up in one run" (families: List<Family>) {
  scores = Matrix.new(families.size, (edit square) => square.fill((x, y) => {
    noise = (x * 7919 + y * 104_729) % 300 * 1_000_000
    sign = 1 - (x + y) % 2 * 2
    sign * (noise + if families[x] == families[y] { 600_000_000 } else { 0 })
  }))

  var runs = related_adjacent(scores).map(at => families[at])
  runs.dedup()
  expect runs.size == Set.of(families).size
}

test "columns that fade into each other are put in line" {
  places = [3, 7, 0, 5, 1, 6, 2, 4]
  scores = Matrix.new(places.size, (edit square) => square.fill((x, y) => {
    1_000_000_000 - 100_000_000 * (places[x] - places[y]).abs()
  }))

  line = related_adjacent(scores).map(at => places[at])
  expect line.is_sorted() or line.reversed().is_sorted()
}
