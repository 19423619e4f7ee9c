import ./numbers { missing }

test "ranks are among just the shared rows, whether the other column is sparse or not" {
  x = Column.new("x", [5.0, 1.0, 5.0, missing, 9.0, 3.0, 7.0])
  sparse = Column.new("sparse", [0.0, missing, 0.0, missing, 0.0, missing, missing])
  dense = Column.new("dense", [0.0, missing, 0.0, 0.0, 0.0, 0.0, 0.0])
  ranked = Ranked.of(x)
  expect ranked.by_row[..7] == [0, -5, 0, 0, 5, -3, 3] and ranked.own.squares == 68

  among_sparse = ranked.among(Ranked.of(sparse), 3)
  expect [0, 2, 4].map(row => among_sparse.by_level[ranked.levels[row]]) == [-1, -1, 2]
  expect among_sparse.squares == 6

  among_dense = ranked.among(Ranked.of(dense), 5)
  expect [0, 2, 4, 5, 6].map(row => among_dense.by_level[ranked.levels[row]]) == [-1, -1, 4, -4, 2]
  expect among_dense.squares == 38
}
