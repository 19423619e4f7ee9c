test "the squares are exact on both sides of the vectors' limit, and past 64 bits" {
  shared = each(max_vector_rows, max_vector_rows + 1, 4_000_000, Int(i32.max_value()))
  (low, high) = (shared / 2, shared - shared / 2)
  var counts = List.filled(40, i32(0))
  (counts[3], counts[20]) = (i32(low), i32(high))
  squares = into_ranks(edit counts, shared)
  expect counts[3] == -high and counts[20] == low
  expect squares == i128(low) * high * shared
}
