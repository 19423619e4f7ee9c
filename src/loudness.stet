// How large a column's 16-bit numbers get, which decides how many of their products fit in an i32.
import ./numbers { word_rows }

// `norm` bounds the square root of the numbers' squares over any one word.
pub data Loudness { largest: Int, norm: Int } where 0 < largest <= i16.max_value(), 0 < norm

pub const quietest = Loudness { largest: 1, norm: 1 }

pub spec fn Loudness.is_at_most(self, other: Loudness) -> Bool {
  @largest <= other.largest and @norm <= other.norm
}

// The least loudness that covers all that either does.
pub inline fn Loudness.max(self, other: Loudness) -> Loudness {
  Loudness { largest: max(@largest, other.largest), norm: max(@norm, other.norm) }
}

pub spec fn Loudness.covers(self, numbers: [Int]) -> Bool {
  is_within(numbers, @largest) and every word in 0..numbers.size / word_rows {
    sum_of_squares(numbers[word_rows * word..word_rows * word + word_rows]) <= @norm * @norm
  }
}

pub spec fn is_within(numbers: [Int], largest: Int) -> Bool {
  every number in numbers { -largest <= number <= largest }
}

pub spec fn sum_of_squares(numbers: [Int]) -> Int { numbers.sum(number => number * number) }

// Vector code has no cheap test for overflow, so each caller proves that there's none.
pub inline fn add_unchecked(a: i32, b: i32) -> i32 {
  proved require i32.min_value() <= a + b <= i32.max_value()
  claim result == a + b

  a +% b
}

// Numbers that are no larger than this have a norm of at most eight times as much.
pub proof fn norm_from_largest(loudness: Loudness, numbers: [Int]) {
  require is_within(numbers, loudness.largest), 8 * loudness.largest <= loudness.norm
  claim loudness.covers(numbers)

  most = loudness.largest * loudness.largest
  prove every number in numbers { number * number <= most }
  prove 64 * most <= loudness.norm * loudness.norm
  prove every word in 0..numbers.size / word_rows {
    sum_of_squares(numbers[word_rows * word..word_rows * word + word_rows]) <= 64 * most
  }
}

pub proof fn word_is_covered(loudness: Loudness, numbers: [Int], at: Int) {
  require loudness.covers(numbers), 0 <= at, at % word_rows == 0, at + word_rows <= numbers.size
  claim loudness.covers(numbers[at..at + word_rows])
  claim sum_of_squares(numbers[at..at + word_rows]) <= loudness.norm * loudness.norm

  word = numbers[at..at + word_rows]
  prove at == word_rows * (at / word_rows)
  prove sum_of_squares(word) <= loudness.norm * loudness.norm
}

// Two more numbers add their squares, and no part has more than the whole.
pub proof fn squares_grow(numbers: [Int], at: Int) {
  require 0 <= at, at + 2 <= numbers.size
  claim sum_of_squares(numbers[..at + 2])
    == sum_of_squares(numbers[..at]) + numbers[at] * numbers[at] + numbers[at + 1] * numbers[at + 1]
  claim 0 <= sum_of_squares(numbers[..at]),
    sum_of_squares(numbers[..at + 2]) <= sum_of_squares(numbers)
}

pub proof fn louder_covers(quiet: Loudness, loud: Loudness, numbers: [Int]) {
  require quiet.covers(numbers), quiet.is_at_most(loud)
  claim loud.covers(numbers)
}
