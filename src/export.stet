// The results as CSV, for other programs to read.
import csv
import io
import ./analysis { Analysis }
import ./column { shared_rows }
import ./score { Score }

fn score_cell(found: Score?) -> Text {
  if found is some(value) { score.text(value, 9) } else { "" }
}

// Writes a row for every pair of numeric columns, in the table's order.
pub fn write_pairs(analysis: Analysis, add: fn([u8]) fails io.Error) {
  columns = analysis.dataset.columns
  var out = csv.Writer.for_programs(',', line_ending: :lf)
  out.write_row(["column", "with", "shared", "score"])
  add(out.take_text())
  for first, column in columns {
    for second in first + 1..columns.size {
      out.write_cell(column.name)
      out.write_cell(columns[second].name)
      out.write_cell("{shared_rows(column, columns[second])}")
      out.write_cell(score_cell(analysis.scores.score(first, second)))
      out.end_row()
    }

    add(out.take_text())
  }
}

// Writes a row for every column, with the numeric ones first.
pub fn write_columns(analysis: Analysis, add: fn([u8]) fails io.Error) {
  columns = analysis.dataset.columns
  var out = csv.Writer.for_programs(',', line_ending: :lf)
  out.write_row(["column", "verdict", "follows", "shared", "score"])
  for at, column in columns {
    match analysis.verdicts[at] {
      :keep => out.write_row([column.name, "keep", "", "", ""])
      :drop(leader) => {
        follows = columns[leader.column].name
        out.write_row([column.name, "drop", follows, "{leader.shared}", score_cell(leader.score)])
      }
    }
  }

  for column in analysis.dataset.skipped { out.write_row([column.name, "not numeric", "", "", ""]) }
  add(out.take_text())
}
