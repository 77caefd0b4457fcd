// The tests of the command line, and the helpers that run the real main on a simulated machine. The
// other tests of the whole command are in command/, with a file for each subject.
import shlex
import server/scenarios { CommandResult, run_command, start_command }
import ./samples { two_boxes, two_pallets }

with scenarios

// Runs the command on a new machine that has just these files.
pub fn run_with_files(arguments: Str, files: [(Str, [u8])]) -> CommandResult {
  var ran = CommandResult {}
  scenarios.run(main, autostart: false, files: files, () => { ran = run_command(arguments) })
  ran
}

// Runs the command on files that are called stock, recalls and order. `later` has the name and the
// text of each further stock file.
pub fn run_on(
  stock: [u8],
  later: [(Text, Text)] = [],
  recalls: [u8] = [],
  order: Str? = none,
  ship_to: Str? = none,
) -> CommandResult {
  var arguments: List<Text> = ["stock"]
  var files: List<(Str, [u8])> = [("stock", stock), ("recalls", recalls)]
  for (name, text) in later {
    arguments.push(name)
    files.push((name, text))
  }

  arguments.extend(["-r", "recalls"])
  if order is some(text) {
    arguments.extend(["-o", "order"])
    files.push(("order", text))
  }

  if ship_to is some(agency) { arguments.push("--ship-to={agency}") }
  run_with_files(shlex.join(arguments), files)
}

pub fn refused(exit_code: u8, message: Str) -> CommandResult {
  CommandResult { exit_code, stderr: "{message}\n" }
}

test "every file of recalls counts" {
  files: List<(Str, [u8])> = [
    ("stock", two_pallets),
    ("recalls", "beans lot B\nlot Z"),
    ("empty", ""),
  ]
  expect run_with_files(each("stock -r recalls -r empty", "stock -r empty -r recalls"), files)
    == run_with_files("stock -r recalls", files)
}

test "an order can be in several files, but a product can't be in two" {
  files: List<(Str, [u8])> = [
    ("stock", two_pallets),
    ("recalls", ""),
    ("corn", "1 corn"),
    ("beans", "2 beans"),
    ("both", "1 corn\n2 beans"),
  ]

  expect run_with_files("stock -r recalls -o corn -o beans", files)
    == run_with_files("stock -r recalls -o both", files)
  expect run_with_files("stock -r recalls -o corn -o both", files)
    == refused(1, "both:1:3: an earlier line already orders 1 corn\n  1 corn\n    ^")
}

test "a wrong command line is refused" {
  files: List<(Str, [u8])> = [
    ("stock", two_pallets),
    ("moves", two_boxes),
    ("recalls", "beans lot B"),
  ]
  expect run_with_files("x -r recalls", files) == refused(2, "picksheet: x: no such file or folder")
  expect run_with_files("stock moves ./moves -r recalls", files)
    == refused(2, "picksheet: ./moves: this file is named twice")
  expect run_with_files("stock", files).exit_code == 2
  expect run_with_files("-r recalls", files).exit_code == 2
  expect run_with_files("--help", files).stdout.contains("usage")
}

test "a reader that goes away ends the tool with 141" {
  files: List<(Str, [u8])> = [("stock", two_pallets), ("recalls", "beans lot B")]
  scenarios.run(main, autostart: false, files: files, () => {
    process = start_command("stock -r recalls")
    process.close_output()
    expect process.wait_for_exit(1m) == 141
  })
}
