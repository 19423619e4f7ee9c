// Reduces a column to the order of its values, which is all that ranks depend on.
import ./column { Column }

// A row's level is 1 if it has the column's least value, 2 if it has the next, and so on. Equal
// values share a level, and a missing cell's is 0.
pub data Levels { of_row: List<u32>, highest: u32 }

data Cell { value: F64, row: Size }

pub fn Levels.of(column: Column) -> Levels {
  values = column.values()
  var cells = List<Cell>()
  for row, value in values {
    if not value.is_nan() { cells.push(Cell { value, row }) }
  }

  cells.sort_by(cell => cell.value)
  var of_row = List.filled(values.size, u32(0)), highest: u32 = 0
  for at, cell in cells {
    if at == 0 or cells[at - 1].value < cell.value { highest += 1 }
    of_row[cell.row] = highest
  }

  Levels { of_row, highest }
}
