// Reduces a column to the order of its values, which is all that ranks depend on.
import ./column { Column }

// A row's level is 1 if it has the column's least value, 2 if it has the next, and so on. Equal
// values share a level, and a missing cell's is 0.
pub data Levels { of_row: List<u32>, highest: u32 }

// Whether the levels are in just the same order as the values.
pub spec fn have_order_of(levels: [u32], values: [F64]) -> Bool {
  levels.size == values.size
    and (every row, level in levels { (level == 0) == values[row].is_nan() })
    and every a, low in levels {
      every b, high in levels {
        if low != 0 and high != 0 { (low < high) == (values[a] < values[b]) }
      }
    }
}

data Cell { value: F64, row: Size }

pub fn Levels.of(column: Column) -> Levels {
  claim have_order_of(result.of_row, column.numbers.floats())
  claim every level in result.of_row { level <= result.highest }

  values = column.values()
  cells = sorted_cells(values)
  var of_row = List.filled(values.size, u32(0)), highest: u32 = 0
  for at, cell in cells {
    invariant every row, level in of_row {
      level <= highest and (level == 0 or not values[row].is_nan())
    }

    invariant at == 0 or of_row[cells[at - 1].row] == highest
    invariant every i in 0..at { of_row[cells[i].row] != 0 }
    invariant every i in 0..at {
      every j in 0..at {
        (of_row[cells[i].row] < of_row[cells[j].row]) == (cells[i].value < cells[j].value)
      }
    }

    if at == 0 or cells[at - 1].value < cell.value { highest += 1 }
    of_row[cell.row] = highest
  }

  Levels { of_row, highest }
}

fn sorted_cells(values: [F64]) -> List<Cell> {
  claim every cell in result { cell.row < values.size and cell.value == values[cell.row] }
  claim every row, value in values {
    value.is_nan() or any cell in result { cell.row == row }
  }

  claim every j in 0..result.size {
    every i in 0..j { result[i].value <= result[j].value }
  }

  var cells = List<Cell>()
  for row, value in values {
    if not value.is_nan() { cells.push(Cell { value, row }) }
  }

  cells.sort_by(cell => cell.value)
  cells
}
