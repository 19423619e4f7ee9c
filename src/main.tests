// These tests run the real main on a simulated machine. This file has the helpers that do that, and
// the tests of options and exit codes. Each other subject has a file in command/.
import server/scenarios { CommandResult, run_command, start_command }

with scenarios

pub const weather = """
  town,celsius,fahrenheit,heating,wind,year
  "Ayr, UK",0,32,9,3,2026
  Bath,5,41,7,1,2026
  Cork,10,NA,6,4,2026
  Derry,15,59,,1,2026
  Ely,20,68,1,3,2026
  """

// Runs a scene on a new machine, whose disk has weather.csv.
pub fn with_tool(scene: fn()) {
  scenarios.run(main, autostart: false, files: [("weather.csv", weather)], scene)
}

// Runs one command on such a machine.
pub fn comove(arguments: Str, input: Str = "") -> CommandResult {
  var result = CommandResult {}
  with_tool(() => { result = run_command(arguments, input) })
  result
}

pub fn prints(stdout: Str) -> CommandResult { CommandResult { stdout } }

// A run that prints nothing but these messages.
pub fn stops(exit_code: Int, messages: [Text]) -> CommandResult {
  CommandResult { exit_code, stderr: messages.map(message => "comove: {message}\n").join("") }
}

// The test that calls this runs once for each choice of `--print`.
pub fn each_output() -> Text { each(Output.all).name }

test "the help lists --drop" { expect comove("--help").stdout.contains("--drop NAME") }

test "an unknown method is a wrong option" {
  printed = comove("--method kendall", "a,b\n1,2\n2,1\n")
  expect printed.exit_code == 2 and printed.stdout == "" and printed.stderr.contains("spearman")
}

test "each failure has its exit code, and prints no report" {
  expect comove("") == stops(1, ["the table is empty"])
  expect comove("", "a,b\n1,2\n\"3,4\n") == stops(1, ["a quote isn't closed, on line 3"])
  expect comove("x") == stops(2, ["\"x\": no such file or folder"])
  for option in ["--min-shared 1", "--threshold 1.5", "--threshold nan", "--coverage 101"] {
    expect comove("weather.csv {option}").exit_code == 2
  }
}

test "a reader that goes away ends the tool with 141" {
  with_tool(() => {
    process = start_command("weather.csv")
    process.close_output()
    expect process.wait_for_exit(1m) == 141
  })
}
