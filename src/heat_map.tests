test cell {
  none           => "  "
  0              => " ·"
  -299_999_999   => " ·"
  300_000_000    => "░░"
  -500_000_000   => "-▒"
  899_999_999    => "▓▓"
  -1_000_000_000 => "-█"
}

expect ruler(11) == " 1       5        10"

// The even columns are alike, and the odd ones are opposites. The last has no scores.
fn sample_map(max_lines: Size) -> Text {
  columns = ["a", "b", "c", "d", "e"].map(name => Column.new(name, []))
  scores = Matrix.new(5, (x, y) => match (x, y) {
    (4, _) => none
    (2, 0) => 950_000_000
    (3, 1) => -800_000_000
    (3, 2) => 400_000_000
    else => 0
  })

  draw(columns, scores, max_lines)
}

test "related columns are drawn side by side" {
  expect sample_map(9).lines()[2..6]
    == [`  1  \██ · ·  a`, `  2 ██ \░░ ·  c`, `  3  ·░░ \-▓  d`, `  4  · ·-▓ \  b`]
}

test "a small map shows the strongest pair in each cell" {
  expect sample_map(2).lines()[2..4] == ["  1 ██░░  a +1", "  2 ░░▓▓  d +1"]
}

expect sample_map(0) == ""

test "each line has its first column's whole name" (stem: Text, length: u8) {
  columns = List.filled_by(6, at => Column.new("{stem}{"é".repeat(length)}{at}", []))
  scores = Matrix.new(6, (_, _) => 0)
  per_line = each(1, 2, 6)
  lines = draw(columns, scores, 6 / per_line).lines()[2..]
  order = ordering.related_adjacent(scores)
  for at in 0..6 / per_line {
    name = printf.replace_control_chars(columns[order[at * per_line]].name)
    expect lines[at].ends_with(if per_line == 1 { "  {name}" } else { "  {name} +{per_line - 1}" })
  }
}
