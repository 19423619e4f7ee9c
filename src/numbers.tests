fn cells_of(values: [F64]) -> List<F64?> {
  values.map(value => if value.is_nan() { none } else { some(value) })
}

fn finished(values: [F64]) -> Numbers {
  var numbers = Numbers.new(0)
  numbers.add_floats(values)
  numbers.finish()
  numbers
}

type Finite = F64 where it.is_finite()
type FewPlaces = Int where 0 <= it <= 3
type Digits = i32 where it != no_digits

type Addition =
  | bytes(List<i8?>, FewPlaces)
  | shorts(List<i16?>, FewPlaces)
  | longs(List<Digits?>, Places)
  | floats(List<Finite?>)

fn add_both(edit numbers: Numbers, edit model: List<F64?>, digits: [i32?], places: Places) {
  numbers.add_decimals(digits.map(cell => cell else no_digits), places)
  model.extend(digits.map(cell => cell.map(n => F64.from_decimal(Int(n), -places))))
}

test "numbers read back as the nearest floats, however they're kept" (additions: List<Addition>) {
  var numbers = Numbers.new(10), model = List<F64?>()
  for addition in additions {
    match addition {
      :bytes(cells, places) =>
        add_both(edit numbers, edit model, cells.map(cell => cell.map(n => i32(n))), places)
      :shorts(cells, places) =>
        add_both(edit numbers, edit model, cells.map(cell => cell.map(n => i32(n))), places)
      :longs(cells, places) =>
        add_both(edit numbers, edit model, cells.map(cell => cell.map(n => i32(n))), places)
      :floats(cells) => {
        numbers.add_floats(cells.map(cell => cell else missing))
        model.extend(cells.map(cell => cell.map(value => F64(value))))
      }
    }

    expect cells_of(numbers.to_floats()) == model
  }

  numbers.finish()
  model.grow_to(model.size.round_up(word_rows), none)
  expect numbers.size == model.size
  for at in 0..model.size by word_rows {
    expect cells_of(numbers.floats_at(at)) == model[at..at + word_rows]
  }
}

test "the least number of each width isn't taken for a missing one" {
  value = each(-127.0, -128.0, -32_767.0, -32_768.0, -2_147_483_647.0, -2_147_483_648.0)
  expect cells_of(finished([value, missing]).to_floats()[..2]) == [value, none]
}

test "floats that are short decimals are kept as their digits" {
  expect finished([0.5, missing, -12.7]).store is :bytes(_)
  expect finished([0.5, 1e-4]).store is :shorts(_)
  expect finished([1.7e9]).store is :longs(_)
  expect not finished([0.1, 0.30000000000000004]).are_decimals()
  expect not finished([1.7e9, 0.5]).are_decimals()
}
