// comove [FILE]
//
// The command line and the output. The input is read through source.stet.
import cli
import cores
import csv
import io
import system
import ./analysis { Analysis }
import ./dataset { NoHeader }
import ./eligibility { MinShared }
import ./export
import ./method { Method }
import ./naming { CannotDrop }
import ./report
import ./score
import ./selection { Closeness, Percent }
import ./separators { Ambiguous }
import ./source { Changed }

type Strength = F64 where 0.0 <= it <= 1.0, "must be from 0 to 1"

type Output = report | pairs | columns

table SeparatorName | byte: csv.Separator {
  comma             | ','
  tab               | '\t'
  semicolon         | ';'
  bar               | '|'
}

// Finds the columns of a CSV table that move together, and proposes which to drop.
data Options {
  file: cli.FileOrDash?,       // a table with a header row (default: standard input)
  separator: SeparatorName?,   // what's between cells, if several fit or the guess is wrong
  method: Method = :pearson,   // score by value, by rank, or by the weaker of the two
  min_shared: MinShared = 10,  // score a pair only if it shares N rows
  threshold: Strength = 0.9,   // drop a column whose score with a kept one is this strong
  coverage: Percent = 50,      // and only if they share N% of the dropped one's values
  drop: List<cli.AnyText>,     // drop this column, in favor of a kept one that it closely follows
  print: Output = :report,     // the report, or every pair or column as CSV
  top: Size = 20,              // list the N strongest pairs
  map_size: Size = 32,         // draw the heat map in at most N lines
}

Options is cli.Cli {
  file as "FILE",
  separator as "--separator",
  method as "--method",
  drop as "--drop NAME",
  print as "--print"
}

fn run(options: Options) {
  parsed =
    source.with_input(options.file?.path(), input => dataset.parse(input, options.separator?.byte))
  threshold = score.from_correlation(options.threshold)
  closeness = Closeness { threshold, coverage: options.coverage }
  named = naming.positions(parsed, options.drop.map(name => name.text()))
  analysis = Analysis.new(parsed, options.method, options.min_shared, closeness, named)
  layout = report.Layout { top: options.top, map_size: options.map_size }
  io.with_stdout(add => match options.print {
    :report => add(report.text(analysis, layout))
    :pairs => export.write_pairs(analysis, add)
    :columns => export.write_columns(analysis, add)
  })
}

fn stop(exit_code: u8, message: Str) -> u8 {
  io.report(exit_code, "comove: {system.unquoted_line(message)}")
}

fn refuse(failure: CannotDrop) -> u8 {
  for refusal in failure.refusals {
    _ = stop(2, "can't drop \"{refusal.name}\": {refusal.problem.message}")
  }

  2
}

fn ask_for_separator(failure: Ambiguous) -> u8 {
  fitting = SeparatorName.all.filter(separator => failure.fitting.has(separator.byte))
  names = fitting.map(separator => "{separator.name}").join(", ")
  stop(2, "several separators fit ({names}), so choose one with --separator")
}

fn main() -> u8 {
  cores.use_huge_pages()
  options = cli.read<Options>("comove") catch e { return cli.report(e) }
  run(options) catch failure {
    return match failure {
      NoHeader(_) => stop(1, "the table is empty")
      csv.ParseError(e) => stop(1, "{e}")
      Ambiguous(e) => ask_for_separator(e)
      Changed(file) => stop(2, "\"{file.name}\": changed while it was read")
      CannotDrop(e) => refuse(e)
      io.Error(e) => stop(2, "{e}")
    }
  }

  0
}
