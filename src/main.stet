// comove [FILE]
//
// The command line, input and output. No other module uses a port.
import cli
import csv
import io
import system
import ./correlate { MinShared }
import ./dataset { NoHeader }
import ./report

table SeparatorName | byte: csv.Separator {
  comma             | ','
  tab               | '\t'
  semicolon         | ';'
  bar               | '|'
}

// Finds the columns of a CSV table that move together, and proposes which to drop.
data Options {
  file: cli.FileOrDash?,       // a table with a header row (default: standard input)
  separator: SeparatorName?,   // what's between cells, if the guess is wrong
  min_shared: MinShared = 10,  // score a pair only if it shares N rows
  top: Size = 20,              // list the N strongest pairs
}

Options is cli.Cli { file as "FILE", separator as "--separator" }

fn run(options: Options) {
  input = io.reader_or_stdin(options.file?.path()).read_all()
  parsed = dataset.parse(input, options.separator?.byte)
  scores = correlate.all_pairs(parsed.columns, options.min_shared)
  layout = report.Layout { top: options.top }
  io.with_stdout(add => add(report.text(parsed, scores, options.min_shared, layout)))
}

fn stop(exit_code: u8, message: Str) -> u8 {
  io.report(exit_code, "comove: {system.unquoted_line(message)}")
}

fn main() -> u8 {
  options = cli.read<Options>("comove") catch e { return cli.report(e) }
  run(options) catch failure {
    return match failure {
      NoHeader(_) => stop(1, "the table is empty")
      csv.ParseError(e) => stop(1, "{e}")
      io.Error(e) => stop(2, "{e}")
    }
  }

  0
}
