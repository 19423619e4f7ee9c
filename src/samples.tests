// Generates columns for tests, favoring the kinds that break naive sums.
import random { Rng }
import ./column { Column }
import ./members { Member }
import ./numbers { missing }
import ./sums { tile_order }

// These are for tests' generated parameters.
pub type Cell = F64 where it.is_finite()
pub type SmallMinShared = Int where 2 <= it <= 12

type Shape =
  | ordinary
  | constant
  | rare_ones
  | far_from_zero
  | last_bits
  | huge
  | tiny
  | outliers
  | two_levels
  | any_size
  | cents
  | counts
  | loud
  | full_range
  | timestamps
  | long_decimals

fn value_of(shape: Shape, signal: F64, is_early: Bool, edit rng: Rng) -> F64 {
  match shape {
    :ordinary => signal
    :constant => 0.1
    :rare_ones => if signal > 1.5 { 1.0 } else { 0.0 }
    :far_from_zero => 1.7e12 + signal
    :last_bits => if signal > 0.0 { 0.3 } else { 0.30000000000000004 }
    :huge => signal.tanh() * F64.max_value()
    :tiny => signal * 1e-322
    :outliers => if rng.chance(0.02) { 10.0.powi(rng.below(12)) } else { signal }
    :two_levels => if is_early { 1e9 + signal } else { signal }
    :any_size => signal * 10.0.powi(rng.below(600) - 300)
    :cents => (signal * 300.0 + 5000.0).round() / 100.0
    :counts => (signal.tanh() * 10.0).exp().round()
    :loud => if signal > 0.0 { 5700.0 } else { -5700.0 }
    :full_range => if rng.chance(0.01) { 32_000.0 * signal.tanh().round() } else { signal.round() }
    :timestamps => (1.7e9 + signal * 1e6).round()
    :long_decimals => (2e9 + signal * 10.0.powi(rng.below(2) * 5)).round() / 1000.0
  }
}

// The columns follow one hidden signal, each to its own degree, and have gaps of every density.
pub fn awkward_columns(seed: Int, count: Size, rows: Size) -> List<Column> {
  var rng = random.new(seed)
  signals = List.filled_by(rows, _ => rng.normal())
  List.filled_by(count, at => {
    shape = if rng.chance(0.2) { Shape.ordinary } else { Shape.all[rng.below(Shape.all.size)] }
    sign = if rng.chance(0.5) { 1.0 } else { -1.0 }
    noise = [0.0, 0.1, 1.0, 5.0][rng.below(4)]
    gaps = [0.0, 0.0, 0.05, 0.05, 0.3, 0.5, 0.7, 0.95, 1.0][rng.below(9)]
    starts_late = rng.chance(0.2)
    values = List.filled_by(rows, row => {
      is_early = row < rows / 3
      if rng.chance(gaps) or (starts_late and is_early) { return missing }
      value_of(shape, sign * signals[row] + noise * rng.normal(), is_early, edit rng)
    })

    Column.new("c{at}", values)
  })
}

const ordinary_shapes: List<Shape> = [
  :ordinary,
  :constant,
  :rare_ones,
  :far_from_zero,
  :cents,
  :timestamps,
]

// Columns like those of a real table, none of whose pairs should need a second look.
pub fn ordinary_columns(seed: Int, count: Size, rows: Size) -> List<Column> {
  var rng = random.new(seed)
  signals = List.filled_by(rows, _ => rng.normal())
  List.filled_by(count, at => {
    shape = ordinary_shapes[rng.below(ordinary_shapes.size)]
    gaps = [0.0, 0.05, 0.3, 0.8][rng.below(4)]
    Column.new("c{at}", signals.map(signal => {
      if rng.chance(gaps) { return missing }
      value_of(shape, signal + rng.normal(), false, edit rng)
    }))
  })
}

// Inserts a row in which each cell is missing, or is anything from far off to as far as floats go.
pub fn with_far_row(seed: Int, columns: [Column], at: Size) -> List<Column> {
  var rng = random.new(seed)
  columns.map(column => {
    size = if column.count == 0 { 1.0 } else { max(column.low.abs(), column.high.abs()) }
    times = (20.0 + rng.float()) * 10.0.powi(rng.below([3, 12, 307][rng.below(3)]))
    far = min(size * times, F64.max_value())
    var values = copy column.values()[..column.rows]
    values.insert(at, [missing, missing, far, -far, far.round(), -far.round()][rng.below(6)])
    Column.new(column.name, values)
  })
}

pub fn two_columns(rows: [(Cell?, Cell?)]) -> List<Column> {
  [
    Column.new("x", rows.map(row => row.0 else missing)),
    Column.new("y", rows.map(row => row.1 else missing)),
  ]
}

// The columns that vary, in the order that `Sums.of` needs.
pub fn members_of(columns: [Column]) -> List<Member> {
  var members = List<Member>()
  for column in columns {
    if column.low < column.high { members.push(Member.of(column)) }
  }

  members.sorted_by(member => tile_order(member))
}
