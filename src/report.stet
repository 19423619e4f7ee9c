// The report for people to read.
import printf
import unicode
import ./analysis { Analysis }
import ./column { Column }
import ./dataset { Dataset, Skipped }
import ./eligibility { MinShared }
import ./heat_map
import ./method { Method }
import ./pairs { Pair }
import ./score

const score_places = 4

// How much of a text cell is shown, in terminal columns.
const sample_width = 30

pub data Layout { top: Size, map_size: Size }

pub fn text(analysis: Analysis, layout: Layout) -> Text {
  dataset = analysis.dataset
  strongest = pairs.strongest(dataset.columns, analysis.scores, layout.top)
  sections = [
    summary(dataset, strongest.scored, analysis.method, analysis.min_shared),
    strongest_pairs(dataset.columns, strongest.pairs),
    heat_map.draw(dataset.columns, analysis.scores, layout.map_size),
    dropped_columns(analysis),
    kept_columns(analysis),
    skipped_columns(dataset.skipped),
  ]

  sections.filter(section => not section.is_empty()).join("\n")
}

fn counted(count: Int, noun: Str) -> Text {
  "{count.with_commas()} {noun}{if count == 1 { "" } else { "s" }}"
}

table method_line(method: Method) -> Str {
  :pearson  => ""
  :spearman => "Scores are Spearman's rank correlations.\n"
  :both     => "Each score is the weaker of Pearson's and Spearman's.\n"
}

fn summary(dataset: Dataset, scored: Size, method: Method, min_shared: MinShared) -> Text {
  width = dataset.columns.size
  all_pairs = width * (width - 1) / 2
  var lines = "{counted(dataset.rows, "row")}, {counted(width, "numeric column")}, "
  lines.add("{scored.with_commas()} of {counted(all_pairs, "pair")} scored\n")
  lines.add(method_line(method))
  if scored < all_pairs {
    lines.add("A score needs {min_shared} shared rows, on which neither column is constant.\n")
  }

  lines
}

// A section with no rows is left out.
fn section(title: Str, headings: [(Str, unicode.Align)], take rows: List<List<Text>>) -> Text {
  if rows.is_empty() { return "" }
  rows.insert(0, headings.map(heading => "{heading.0}"))
  body = unicode.format_table(rows, headings.map(heading => heading.1))
  "{title}\n" + body.lines().map(line => "  {line}\n").join("")
}

fn strongest_pairs(columns: [Column], strongest: [Pair]) -> Text {
  var rows = List<List<Text>>()
  for pair in strongest {
    (first, second) = (columns[pair.first].name, columns[pair.second].name)
    rows.push([score.text(pair.score, score_places), pair.shared.with_commas(), first, second])
  }

  section(
    "Strongest pairs",
    [("score", :right), ("shared", :right), ("column", :left), ("with", :left)],
    rows,
  )
}

fn dropped_columns(analysis: Analysis) -> Text {
  columns = analysis.dataset.columns
  var rows = List<List<Text>>()
  for at, verdict in analysis.verdicts {
    :drop(leader) = verdict else continue
    (dropped, kept) = (columns[at].name, columns[leader.column].name)
    rows.push([score.text(leader.score, score_places), leader.shared.with_commas(), dropped, kept])
  }

  threshold = score.to_correlation(analysis.closeness.threshold)
  section(
    "Drop {counted(rows.size, "column")}, at a strength of {threshold} or more",
    [("score", :right), ("shared", :right), ("column", :left), ("follows", :left)],
    rows,
  )
}

fn kept_columns(analysis: Analysis) -> Text {
  var followers = List.filled(analysis.verdicts.size, 0)
  for verdict in analysis.verdicts {
    if verdict is :drop(leader) { followers[leader.column] += 1 }
  }

  var rows = List<List<Text>>()
  for at, column in analysis.dataset.columns {
    if analysis.verdicts[at] is :keep {
      rows.push([column.count.with_commas(), column.name, kept_note(analysis, at, followers[at])])
    }
  }

  section(
    "Keep {counted(rows.size, "column")}",
    [("values", :right), ("column", :left), ("note", :left)],
    rows,
  )
}

fn kept_note(analysis: Analysis, at: Size, followers: Size) -> Text {
  column = analysis.dataset.columns[at]
  if followers > 0 { return "stands for {counted(followers, "other")}" }
  if column.count < analysis.min_shared { return "no score: too few values" }
  if column.is_constant() { return "no score: constant" }
  if analysis.scores.has_any_score(at) { "" } else { "no score with any column" }
}

fn skipped_columns(skipped: [Skipped]) -> Text {
  var rows = List<List<Text>>()
  for column in skipped {
    sample = unicode.truncate(printf.replace_control_chars(column.cell), sample_width)
    rows.push([column.name, "row {column.row.with_commas()} has \"{sample}\""])
  }

  section(
    "Not numeric: {counted(rows.size, "column")}",
    [("column", :left), ("because", :left)],
    rows,
  )
}
