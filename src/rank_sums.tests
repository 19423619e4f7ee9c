test "a sum of products may pass 64 bits" {
  largest = i32.max_value()
  expect products_of([largest; 7], [-largest; 7], largest) == -7 * i128(largest) * largest
}
