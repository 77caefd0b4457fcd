// These tests run the real main on a simulated machine.
import shlex
import server/scenarios { CommandResult, run_command, start_command, write_file }
import ./command/refused_files { refused_as_empty }
import ./samples { two_boxes, two_pallets }

// Runs the command on a new machine that has just these files.
pub fn run_with_files(arguments: Str, files: [(Str, [u8])]) -> CommandResult {
  var ran = CommandResult {}
  scenarios.run(main, autostart: false, files: files, () => { ran = run_command(arguments) })
  ran
}

// Runs the command on files that are called stock, recalls and order. `later` has the name and the
// text of each further stock file.
pub fn run_on(
  stock: [u8],
  later: [(Text, Text)] = [],
  recalls: [u8] = [],
  order: Str? = none,
  ship_to: Str? = none,
) -> CommandResult {
  var arguments: List<Text> = ["stock"]
  var files: List<(Str, [u8])> = [("stock", stock), ("recalls", recalls)]
  for (name, text) in later {
    arguments.push(name)
    files.push((name, text))
  }

  arguments.extend(["-r", "recalls"])
  if order is some(text) {
    arguments.extend(["-o", "order"])
    files.push(("order", text))
  }

  if ship_to is some(agency) { arguments.push("--ship-to={agency}") }
  run_with_files(shlex.join(arguments), files)
}

fn with_files(scene: fn()) {
  scenarios.run(
    main,
    autostart: false,
    files: [
      ("pallets", two_pallets),
      ("moves", two_boxes),
      ("recalls", "beans lot B\nlot Z"),
      ("empty", ""),
    ],
    scene,
  )
}

test "every file of recalls counts" with scenarios {
  with_files(() => {
    expect run_command(each("pallets -r recalls -r empty", "pallets -r empty -r recalls"))
      == run_command("pallets -r recalls")
  })
}

test "an order can be in several files, but a product can't be in two" with scenarios {
  with_files(() => {
    write_file("corn", "1 corn")
    write_file("beans", "2 beans")
    write_file("both", "1 corn\n2 beans")
    expect run_command("pallets -r empty -o corn -o beans")
      == run_command("pallets -r empty -o both")
    expect run_command("pallets -r empty -o corn -o both")
      == refused(1, "both:1:3: an earlier line already orders 1 corn\n  1 corn\n    ^")
  })
}

pub fn refused(exit_code: u8, message: Str) -> CommandResult {
  CommandResult { exit_code, stderr: "{message}\n" }
}

test "a mistake in any file means that no sheet is printed" with scenarios {
  with_files(() => {
    write_file("bad", "box M1\nmove all from P9 to M1\n")
    expect run_command("pallets bad -r recalls") == refused(
      1,
      "bad:2:15: no container is labeled P9 before this line\n  move all from P9 to M1\n                ^",
    )
    write_file("bad", "beans\n")
    expect run_command("pallets -r recalls -o bad")
      == refused(1, "bad:1:1: expected a count, but found `beans`\n  beans\n  ^")
    write_file("bad", "beans lot\n")
    expect run_command("pallets -r bad") == refused(
      1,
      "bad:1:10: expected a lot code, but found the end of the line\n  beans lot\n           ^",
    )
  })
}

test "a true line that's refused after a wrong guess says how to mend the guess" with scenarios {
  stock = "pallet P1 \{ 1 case of 24 beans lot A, 1 pack of 6 beans lot A }\nbox M1\n"
  move = "move 2 beans lot A from P1 to M1\n"
  ship = "ship 1 pack of 6 beans lot A from P1 to Hope"
  with_files(() => {
    write_file("r", "lot A\n")
    write_file("s", "{stock}{move}{ship}\n")
    expect run_command("s -r r") == refused(
      1,
      "s:4:6: this needs 1 pack of 6 beans lot A, but by now pallet P1 has 0"
        + " (it holds 1 case of 24 beans lot A, 4 beans lot A)."
        + " If a different package was opened earlier, an `open` line at that point will say so"
        + "\n  {ship}\n       ^",
    )

    write_file("s", "{stock}open 1 case of 24 beans lot A on P1\n{move}{ship}\n")
    expect run_command("s -r r").stdout.contains("  [ ] call hope: 6 shipped\n")
  })
}

test "a mistake in a later file of recalls isn't passed over" with scenarios {
  with_files(() => {
    write_file("bad", "lot\n")
    expect run_command("pallets -r recalls -r bad")
      == refused(1, "bad:1:4: expected a lot code, but found the end of the line\n  lot\n     ^")
  })
}

test "a bullet isn't taken for the product of a recall" with scenarios {
  line =
    each("- lot A", "* lot A", "• lot A", "1. lot A", "-beans lot A", "- beans lot A", "=> lot A")
  advice = "remove the bullet, or put the name in quotes if it's a product"
  with_files(() => {
    write_file("s", "pallet P1 \{ 10 beans lot A, 10 beans lot B }\n")
    write_file("o", "10 beans\n")
    write_file("r", "corn lot C\n{line}\n")
    expect run_command("s -r r -o o") == refused(1, "r:2:1: {advice}\n  {line}\n  ^")
    write_file("r", "{line}\n")
    expect run_command("s -r r -o o --ship-to Hope") == refused(1, "r:1:1: {advice}\n  {line}\n  ^")
  })
}

test "a lot code isn't cut short at a `#`, in a stock file or in a recall" with scenarios {
  advice = "put a name with `#` in quotes, or a space on each side of a comment's `#`"
  with_files(() => {
    write_file("s", "pallet P1 \{\n  10 beans lot B #1\n  10 beans lot B #2\n}\n")
    write_file("r", "beans lot \"B #1\"\n")
    write_file("o", "5 beans\n")
    expect run_command("s -r r -o o")
      == refused(1, "s:2:18: {advice}\n    10 beans lot B #1\n                   ^")

    write_file("s", "pallet P1 \{\n  10 beans lot \"B #1\"\n  10 beans lot \"B #2\"\n}\n")
    expect run_command("s -r r -o o").stdout.contains("  [ ] 5 beans lot \"B #2\"\n")

    write_file("r", "#2 notice\nbeans lot B #1\n")
    expect run_command("s -r r -o o")
      == refused(1, "r:2:13: {advice}\n  beans lot B #1\n              ^")
  })
}

test "counts and totals may have commas, as on the sheets, and a total may be 0" with scenarios {
  sheets = """
    PICK SHEET

    From pallet P1
      [ ] 1,008 beans lot A
            pull 42 cases of 24 beans lot A
      [ ] 1,700 rice lot R
            pull 1700 loose

    Product  Ordered  Picked
    beans      1,008   1,008
    rice       2,000   1,700  SHORT by 300 (no more in stock)


    RECALL SHEET

    No lots are recalled.

    """

  with_files(() => {
    write_file(
      "s",
      """
        pallet P1 \{
          45 cases of 24 beans lot A = 1,080
          1 corn lot 7,200 rice lot R
          1,500 rice lot R
        } = 2,781
        box M \{} = 0
        """,
    )
    write_file("o", "1,008 beans\n2,000 rice\n")
    expect run_command("s -r empty -o o") == CommandResult { exit_code: 4, stdout: sheets }

    line = "pallet P1 \{ 45 cases of 24 beans lot A = 10,80 }"
    write_file("s", line)
    expect run_command("s -r empty -o o") == refused(
      1,
      "s:1:42: a comma in a number goes between groups of three digits, as in 1,080,"
        + " and one after a number needs a space\n  {line}\n  {" ".repeat(41)}^",
    )
  })
}

test "files are UTF-8, and may come from Windows" with scenarios {
  with_files(() => {
    write_file("windows", "\u{feff}beans lot B\r\nlot Z\r\n")
    expect run_command("pallets -r windows") == run_command("pallets -r recalls")
    write_file("latin", concat(["\u{feff}lot A\né", [0xf1], "o lot B"]))
    expect run_command("pallets -r latin")
      == refused(1, "latin:2:2: this isn't UTF-8 text\n  é\u{fffd}o lot B\n   ^")
  })
}

test "a wrong command line is refused" with scenarios {
  with_files(() => {
    expect run_command("x -r recalls") == refused(2, "picksheet: x: no such file or folder")
    expect run_command("pallets moves ./moves -r recalls")
      == refused(2, "picksheet: ./moves: this file is named twice")
    expect run_command("pallets").exit_code == 2
    expect run_command("-r recalls").exit_code == 2
    expect run_command("--help").stdout.contains("usage")
  })
}

test "a reader that goes away ends the tool with 141" with scenarios {
  with_files(() => {
    process = start_command("pallets -r recalls")
    process.close_output()
    expect process.wait_for_exit(1m) == 141
  })
}

test "a damaged file gives sheets or a located mistake, and never a crash" (
  position: u16,
  new_byte: u8?,
) with scenarios {
  more = "open 1 case of 12 beans lot C in P2 # a note\ntake M2 from P2\nmove all from M1 to \"M2\""
  var stock = copy "{two_pallets} = 24\n{two_boxes}\n{more}".bytes
  index = Int(position) % stock.size
  if new_byte is some(byte) { stock[index] = byte } else { stock.truncate(index) }
  with_files(() => {
    write_file("stock", stock)
    write_file("order", "1000 beans")
    ran = run_command("stock -r recalls -o order")
    if stock.is_empty() {
      expect ran == refused_as_empty("stock")
    } else if ran.exit_code == 1 {
      expect ran.stdout == "" and ran.stderr.starts_with("stock:") and ran.stderr.ends_with("^\n")
    } else {
      expect ran.exit_code == if ran.stdout.contains("SHORT") { 4 } else { 0 }
      expect ran.stderr == "" and ran.stdout.contains("RECALL SHEET")
    }
  })
}
