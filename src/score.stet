// A score is a correlation in billionths. Whole numbers make ties and thresholds exact: a column
// and its copy score exactly `perfect`, where floats would often fall just short.

pub const perfect = 1_000_000_000

pub type Score = Int where -perfect <= it <= perfect

// How far a correlation may be off before it's rounded. Rounding adds up to half a billionth, so a
// score is within one billionth of the truth.
pub const max_error = 4e-10

pub fn from_correlation(correlation: F64) -> Score {
  (correlation * F64(perfect)).round().to_int(-perfect, perfect)
    else panic("a correlation is from -1 to 1")
}

pub fn to_correlation(score: Score) -> F64 { F64(score) / F64(perfect) }

pub fn text(score: Score, places: Int) -> Text {
  require 0 <= places <= 9

  to_correlation(score).to_fixed(places)
}

test from_correlation {
  0.9999999999999998  => 1_000_000_000
  -1.0000000000000002 => -1_000_000_000
  0.25                => 250_000_000
}

expect text(-123_456_789, 4) == "-0.1235"
expect text(123_456_789, 9) == "0.123456789"
