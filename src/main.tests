// These tests run the real main on a simulated machine.
import shlex
import server/scenarios { CommandResult, run_command, start_command, write_file }
import ./samples { two_boxes, two_pallets }

// Runs the command on a new machine that has just these files.
pub fn run_with_files(arguments: Str, files: [(Str, [u8])]) -> CommandResult {
  var ran = CommandResult {}
  scenarios.run(main, autostart: false, files: files, () => { ran = run_command(arguments) })
  ran
}

// Runs the command on files that are called stock, recalls and order. `later` has the name and the
// text of each further stock file.
pub fn run_on(
  stock: [u8],
  later: [(Text, Text)] = [],
  recalls: [u8] = [],
  order: Str? = none,
  ship_to: Str? = none,
) -> CommandResult {
  var arguments: List<Text> = ["stock"]
  var files: List<(Str, [u8])> = [("stock", stock), ("recalls", recalls)]
  for (name, text) in later {
    arguments.push(name)
    files.push((name, text))
  }

  arguments.extend(["-r", "recalls"])
  if order is some(text) {
    arguments.extend(["-o", "order"])
    files.push(("order", text))
  }

  if ship_to is some(agency) { arguments.push("--ship-to={agency}") }
  run_with_files(shlex.join(arguments), files)
}

fn with_files(scene: fn()) {
  scenarios.run(
    main,
    autostart: false,
    files: [
      ("pallets", two_pallets),
      ("moves", two_boxes),
      ("recalls", "beans lot B\nlot Z"),
      ("empty", ""),
    ],
    scene,
  )
}

test "every file of recalls counts" with scenarios {
  with_files(() => {
    expect run_command(each("pallets -r recalls -r empty", "pallets -r empty -r recalls"))
      == run_command("pallets -r recalls")
  })
}

test "an order can be in several files, but a product can't be in two" with scenarios {
  with_files(() => {
    write_file("corn", "1 corn")
    write_file("beans", "2 beans")
    write_file("both", "1 corn\n2 beans")
    expect run_command("pallets -r empty -o corn -o beans")
      == run_command("pallets -r empty -o both")
    expect run_command("pallets -r empty -o corn -o both")
      == refused(1, "both:1:3: an earlier line already orders 1 corn\n  1 corn\n    ^")
  })
}

pub fn refused(exit_code: u8, message: Str) -> CommandResult {
  CommandResult { exit_code, stderr: "{message}\n" }
}

test "a wrong command line is refused" with scenarios {
  with_files(() => {
    expect run_command("x -r recalls") == refused(2, "picksheet: x: no such file or folder")
    expect run_command("pallets moves ./moves -r recalls")
      == refused(2, "picksheet: ./moves: this file is named twice")
    expect run_command("pallets").exit_code == 2
    expect run_command("-r recalls").exit_code == 2
    expect run_command("--help").stdout.contains("usage")
  })
}

test "a reader that goes away ends the tool with 141" with scenarios {
  with_files(() => {
    process = start_command("pallets -r recalls")
    process.close_output()
    expect process.wait_for_exit(1m) == 141
  })
}
