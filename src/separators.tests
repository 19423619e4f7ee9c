fn guess_of(lines: [Text]) -> Separator {
  var text = "", starts = List<Size>()
  for line in lines {
    starts.push(text.size)
    text.add("{line}\n")
  }

  guess(text, starts)
}

test "one row as wide as the header is enough to fit" {
  expect guess_of(["x,a;b,y", "1,2,3", "1,2,3", "p;q"]) fails Ambiguous { fitting: [';', ','] }
}

test "below a title, the reading with the most numbers wins, even if another has no damage" {
  expect guess_of(["Export", "x,a;b,y", "1,p;q,2", "1,1,p;q,2"]) == ','
}

test "numbers count only in rows that are as wide as the header" {
  expect guess_of(["x,y,a;b", "1,2,3;4;5;6;7"]) == ','
}

test "missing cells count as numbers" { expect guess_of(["Export", "x,y,a;b", ",NA,p;q"]) == ',' }

test "with no numbers, the most rows win, then the most cells, and then the rarer separator" {
  expect guess_of(["a,b,c;d", "p;q"]) == ';'
  expect guess_of(["a,b,c;d"]) == ','
  expect guess_of(["Export", "a,b;c", "p,q;r"]) == ';'
}

expect guess_of([]) == ','
expect guess_of(["x", "1", "2"]) == ','
