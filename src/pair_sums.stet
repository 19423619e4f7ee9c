// The sums over the rows that a pair shares, which are all that Pearson's correlation needs.

pub data Moments { sum: F64 = 0.0, squares: F64 = 0.0 }

pub fn Moments.add(edit self, other: Moments) {
  @sum += other.sum
  @squares += other.squares
}

// One column's moments over the rows that it shares with another. They were worked out from
// `source_count` numbers whose squares add up to `source_squares`, which sets their rounding error.
// Each number is within `blur` of the value that it stands for.
pub data Side {
  moments: Moments,
  source_count: Size,
  source_squares: F64,
  blur: F64,
  is_exact: Bool,
}

pub data PairSums { shared: Size, x: Side, y: Side, products: F64 }
