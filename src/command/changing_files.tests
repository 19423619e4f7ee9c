// A file that changes while it's read.
import sim
import tasks
import server/scenarios { CommandResult, run_command, write_file }
import ../main { stops, with_tool }

with scenarios

// The tool's file operations are counted from 1. The first two open the file and take the first
// look at it. The next three read what the separator is guessed from, and look again for a
// byte-order mark. Then one reads the header, and the rest read the rows and take the last look.
const opening_operations = 2
const header_operation = opening_operations + 4

// Runs the tool on t.csv, and calls `change` just before one of its file operations. Returns none
// if the tool didn't make that many.
fn run_while(operation: Int, change: concurrent fn(), options: Str = "") -> CommandResult? {
  (printed, changed) = sim.pause_at_file_operation(
    operation,
    1m,
    () => run_command("t.csv --min-shared 2 --print pairs {options}"),
    _ => {
      _ = tasks.sleep(1s)
      change()
    },
  )

  if changed is none { none } else { printed }
}

fn refused_as_changed() -> CommandResult { stops(2, ["\"t.csv\": changed while it was read"]) }

type Change = overwritten | damaged | touched | cut_short | emptied | added_to | half_a_row

fn Change.of(self, text: Str) -> Text {
  match self {
    :overwritten => text.replace(",1", ",9")
    :damaged => text.replace("2", "\"")
    :touched => text
    :cut_short => text[..text.size / 2]
    :emptied => ""
    :added_to => "{text}4,0\n"
    :half_a_row => "{text}4"
  }
}

test "a file that's overwritten during a run is refused, even ahead of a wrong name" {
  options = each("", "--drop z")
  with_tool(() => {
    write_file("t.csv", "x,y\n1,1\n2,2\n")
    expect run_while(header_operation, () => write_file("t.csv", "x,y\n1,2\n2,1\n"), options)
      == refused_as_changed()
  })
}

test "any change at any point of the reading is refused, whatever else is wrong" {
  before = each("x,y\n1,1\n2,2\n", "x,y\n1,1\n2\n", "\n", "")
  after = each(Change.all).of(before)
  with_tool(() => {
    write_file("t.csv", after)
    undisturbed = run_command("t.csv --min-shared 2 --print pairs")
    var operation = 1
    loop {
      write_file("t.csv", before)
      printed = run_while(operation, () => write_file("t.csv", after)) else break
      expect printed
        == if operation <= opening_operations { undisturbed } else { refused_as_changed() }
      operation += 1
    }

    expect operation > opening_operations + 1
  })
}
