// The report for people to read.
import printf
import unicode
import ./column { Column }
import ./correlate { MinShared }
import ./dataset { Dataset, Skipped }
import ./matrix { Matrix }
import ./pairs { Pair }
import ./score

const score_places = 4

// How much of a text cell is shown, in terminal columns.
const sample_width = 30

pub data Layout { top: Size }

pub fn text(dataset: Dataset, scores: Matrix, min_shared: MinShared, layout: Layout) -> Text {
  columns = dataset.columns
  ranking = pairs.rank(columns, scores, layout.top)
  sections = [
    summary(dataset, ranking.scored, min_shared),
    strongest_pairs(columns, ranking.strongest),
    skipped_columns(dataset.skipped),
  ]

  sections.filter(section => not section.is_empty()).join("\n")
}

fn counted(count: Int, noun: Str) -> Text {
  "{count.with_commas()} {noun}{if count == 1 { "" } else { "s" }}"
}

fn summary(dataset: Dataset, scored: Size, min_shared: MinShared) -> Text {
  width = dataset.columns.size
  all_pairs = width * (width - 1) / 2
  var lines = "{counted(dataset.rows, "row")}, {counted(width, "numeric column")}, "
  lines.add("{scored.with_commas()} of {counted(all_pairs, "pair")} scored\n")
  if scored < all_pairs {
    lines.add("A score needs {min_shared} shared rows, on which neither column is constant.\n")
  }

  lines
}

// A section with no rows is left out.
fn section(title: Str, headings: [(Str, unicode.Align)], take rows: List<List<Text>>) -> Text {
  if rows.is_empty() { return "" }
  rows.insert(0, headings.map(heading => "{heading.0}"))
  body = unicode.format_table(rows, headings.map(heading => heading.1))
  "{title}\n" + body.lines().map(line => "  {line}\n").join("")
}

fn strongest_pairs(columns: [Column], strongest: [Pair]) -> Text {
  var rows = List<List<Text>>()
  for pair in strongest {
    (first, second) = (columns[pair.first].name, columns[pair.second].name)
    rows.push([score.text(pair.score, score_places), pair.shared.with_commas(), first, second])
  }

  section(
    "Strongest pairs",
    [("score", :right), ("shared", :right), ("column", :left), ("with", :left)],
    rows,
  )
}

fn skipped_columns(skipped: [Skipped]) -> Text {
  var rows = List<List<Text>>()
  for column in skipped {
    sample = unicode.truncate(printf.replace_control_chars(column.cell), sample_width)
    rows.push([column.name, "row {column.row.with_commas()} has \"{sample}\""])
  }

  section(
    "Not numeric: {counted(rows.size, "column")}",
    [("column", :left), ("because", :left)],
    rows,
  )
}
