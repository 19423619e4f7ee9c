fn guess_of(lines: [Text]) -> Separator {
  var text = "", starts = List<Size>()
  for line in lines {
    starts.push(text.size)
    text.add("{line}\n")
  }

  guess(text, starts)
}

test "one row as wide as the header is enough to fit" {
  expect guess_of(["x,a;b,y", "1,2,3", "1,2,3", "p;q"]) fails Ambiguous { fitting: [';', ','] }
}

test "the one that fits is used, even if another finds more cells or more numbers" {
  expect guess_of(["a,b,c;d", "p;q"]) == ';'
  expect guess_of(["x,y,a;b", "1,2,3;4;5;6;7"]) == ','
}

// No separator fits in the rest of these.

test "the header's widest split is used, and the rarer separator wins a tie" {
  expect guess_of(["a,b,c;d"]) == ','
  expect guess_of(["a,b;c"]) == ';'
}

test "a table that nothing splits is read with commas" {
  expect guess_of([]) == ','
  expect guess_of(["x", "1", "2"]) == ','
}

test "below a title, the reading with the most numbers wins, even if another has no damage" {
  expect guess_of(["Export", "x,a;b,y", "1,p;q,2", "1,1,p;q,2"]) == ','
}

test "below a title, missing cells count as numbers" {
  expect guess_of(["Export", "x,y,a;b", ",NA,p;q"]) == ','
}

test "below a title, numbers count only in rows that are as wide as the first" {
  expect guess_of(["Export", "x,y,a;b", "1,2,3;4;5;6;7"]) == ','
}

test "below a title with no numbers, the most rows win, and then the rarer separator" {
  expect guess_of(["Export", "a,b,c;d", "p;q"]) == ';'
  expect guess_of(["Export", "a,b;c", "p,q;r"]) == ';'
}
