test cell {
  none           => "  "
  0              => " ·"
  -299_999_999   => " ·"
  300_000_000    => "░░"
  -500_000_000   => "-▒"
  899_999_999    => "▓▓"
  -1_000_000_000 => "-█"
}

expect ruler(11) == " 1       5        10"

// The even columns are alike, and the odd ones are opposites. The last has no scores.
fn sample_map(max_lines: Size) -> Text {
  columns = ["a", "b", "c", "d", "e"].map(name => Column.new(name, []))
  scores = Matrix.new(5, (x, y) => match (x, y) {
    (4, _) => none
    (2, 0) => 950_000_000
    (3, 1) => -800_000_000
    (3, 2) => 400_000_000
    else => 0
  })

  draw(columns, scores, max_lines)
}

test "related columns are drawn side by side" {
  expect sample_map(9).lines()[2..6]
    == [`  1  \██ · ·  a`, `  2 ██ \░░ ·  c`, `  3  ·░░ \-▓  d`, `  4  · ·-▓ \  b`]
}

test "a small map shows the strongest pair in each cell" {
  expect sample_map(2).lines()[2..4] == ["  1 ██░░  a +1", "  2 ░░▓▓  d +1"]
}

expect sample_map(0) == ""
