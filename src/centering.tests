import ./numbers { missing }
import ./plain
import ./samples

fn whole_numbers(column: Column, centering: Centering) -> List<F64> {
  var all = List<F64>()
  for at in 0..column.numbers.size by word_rows { all.extend(centering.floats_at(column, at)) }
  all
}

test "limbs add up to the numbers, and are no louder than is said" (seed: u32, rows: u8) {
  for column in samples.awkward_columns(seed, 8, rows) {
    if column.low >= column.high { continue }
    centering = Centering.of(column)
    for at in 0..column.numbers.size by word_rows {
      var rest = centering.floats_at(column, at)
      split(centering.floats_at(column, at), centering.limbs, (limb, shorts) => {
        expect shorts.all(short => Int(short).abs() <= centering.loudness.largest)
        expect shorts.sum(short => Int(short).pow(2)) <= centering.loudness.norm.pow(2)
        expect not centering.is_short() or shorts == centering.shorts_at(column, at)
        for k, short in shorts { rest[k] -= F64(short) * F64(limb_base).powi(limb) }
      })

      expect rest.all(number => number == 0.0)
    }
  }
}

test "the whole numbers move with the values" (seed: u32, rows: u8) {
  for column in samples.awkward_columns(seed, 4, rows) {
    if column.low >= column.high { continue }
    answer = plain.correlate(column.values(), whole_numbers(column, Centering.of(column)))
    expect answer.correlation is some(r) and r > 1.0 - 1e-15
  }
}

fn limbs_for(values: [F64]) -> Int { Centering.of(Column.new("x", values)).limbs }

test "a column has as few limbs as will do" {
  expect limbs_for([1013.25, missing, 998.5]) == 1
  expect limbs_for([-32_767.0, 32_767.0]) == 1
  expect limbs_for([-32_767.0, 32_767.0, -32_767.0, 32_767.0]) == 2
  expect limbs_for([1.70e9, 1.73e9]) == 2
  expect limbs_for([0.1, 0.30000000000000004]) == 3
  expect limbs_for([20_000_000.01, 20_000_000.02]) == 3  // Their floats are far from the decimals.
  expect limbs_for(List.filled_by(1000, row => 1.0 / F64(row + 1))) == 4
}

// How far a whole number is from the value that it stands for. What a step rounds off is added
// back.
fn distance(centering: Centering, column: Column, value: F64, whole: F64) -> F64 {
  match centering.mapping {
    :digits(mean) => value.mul_add(powers_of_ten[column.numbers.places], -(whole + F64(mean))).abs()
    :floats(zoom) => {
      scaled = value * zoom.scale
      moved = scaled - zoom.mean
      of_mean = moved - scaled
      lost = (scaled - (moved - of_mean)) - (zoom.mean + of_mean)
      (moved.mul_add(zoom.factor, -whole) + lost * zoom.factor).abs()
    }
  }
}

test "each whole number is within the blur of its value" (seed: u32, rows: u8) {
  for column in samples.awkward_columns(seed, 8, rows) {
    if column.low >= column.high { continue }
    centering = Centering.of(column)
    wholes = whole_numbers(column, centering)
    for row, value in column.values() {
      expect value.is_nan() or distance(centering, column, value, wholes[row]) <= centering.blur
    }
  }
}
