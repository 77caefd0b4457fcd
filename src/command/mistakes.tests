// A file that's malformed or contradicts itself gives a located mistake and no sheet, and works
// once it's mended.
import server/scenarios { CommandResult }
import ../main { refused, run_on, run_with_files }
import ../samples { two_boxes, two_pallets }
import ./refused_files { refused_as_empty }

with scenarios

test "a mistake in any file means that no sheet is printed" {
  recalls = "beans lot B\nlot Z"
  expect run_on(two_pallets, later: [("bad", "box M1\nmove all from P9 to M1\n")], recalls: recalls)
    == refused(
      1,
      "bad:2:15: no container is labeled P9 before this line\n  move all from P9 to M1\n                ^",
    )
  expect run_on(two_pallets, recalls: recalls, order: "beans\n")
    == refused(1, "order:1:1: expected a count, but found `beans`\n  beans\n  ^")
  expect run_on(two_pallets, recalls: "beans lot\n") == refused(
    1,
    "recalls:1:10: expected a lot code, but found the end of the line\n  beans lot\n           ^",
  )
}

test "a mistake in a later file of recalls isn't passed over" {
  files: List<(Str, [u8])> = [
    ("stock", two_pallets),
    ("recalls", "beans lot B\nlot Z"),
    ("bad", "lot\n"),
  ]
  expect run_with_files("stock -r recalls -r bad", files)
    == refused(1, "bad:1:4: expected a lot code, but found the end of the line\n  lot\n     ^")
}

test "a line that begins with an unknown word gets a list of all the statements" {
  expect run_on("pallet P1 \{ 99 beans lot A }\nhold P1\n") == refused(
    1,
    "stock:2:1: expected `move`, `open`, `put`, `take`, `ship`, `discard`, `reserve`, `release`"
      + " or a container such as `pallet P1`, but found `hold`\n  hold P1\n  ^",
  )
}

test "a true line that's refused after a wrong guess says how to mend the guess" {
  stock = "pallet P1 \{ 1 case of 24 beans lot A, 1 pack of 6 beans lot A }\nbox M1\n"
  move = "move 2 beans lot A from P1 to M1\n"
  ship = "ship 1 pack of 6 beans lot A from P1 to Hope"
  expect run_on("{stock}{move}{ship}\n", recalls: "lot A\n") == refused(
    1,
    "stock:4:6: this needs 1 pack of 6 beans lot A, but by now pallet P1 has 0"
      + " (it holds 1 case of 24 beans lot A, 4 beans lot A)."
      + " If a different package was opened earlier, an `open` line at that point will say so"
      + "\n  {ship}\n       ^",
  )

  mended = "{stock}open 1 case of 24 beans lot A on P1\n{move}{ship}\n"
  sheets = """
    PICK SHEET
    Carry out the recall sheet first.

    Nothing is ordered.


    RECALL SHEET

    beans lot A: set aside 24 units
      [ ] 22 from pallet P1
            22 loose
      [ ] 2 from box M1
            2 loose
      [ ] call hope: 6 shipped
      Arrived 30 = 24 here + 6 shipped + 0 discarded
      Trail:
        stock:1  24  arrived with pallet P1
        stock:1   6  arrived with pallet P1
        stock:4   2  moved from pallet P1 to box M1
        stock:5   6  shipped from pallet P1 to hope

    """

  expect run_on(mended, recalls: "lot A\n", order: "") == CommandResult { stdout: sheets }
}

test "a bullet isn't taken for the product of a recall" {
  line =
    each("- lot A", "* lot A", "• lot A", "1. lot A", "-beans lot A", "- beans lot A", "=> lot A")
  advice = "remove the bullet, or put the name in quotes if it's a product"
  stock = "pallet P1 \{ 10 beans lot A, 10 beans lot B }\n"
  expect run_on(stock, recalls: "corn lot C\n{line}\n", order: "10 beans\n")
    == refused(1, "recalls:2:1: {advice}\n  {line}\n  ^")
  expect run_on(stock, recalls: "{line}\n", order: "10 beans\n", ship_to: "Hope")
    == refused(1, "recalls:1:1: {advice}\n  {line}\n  ^")
}

test "a lot code isn't cut short at a `#`, in a stock file or in a recall" {
  advice = "put a name with `#` in quotes, or a space on each side of a comment's `#`"
  unquoted = "pallet P1 \{\n  10 beans lot B #1\n  10 beans lot B #2\n}\n"
  expect run_on(unquoted, recalls: "beans lot \"B #1\"\n", order: "5 beans\n")
    == refused(1, "stock:2:18: {advice}\n    10 beans lot B #1\n                   ^")

  quoted = "pallet P1 \{\n  10 beans lot \"B #1\"\n  10 beans lot \"B #2\"\n}\n"
  expect run_on(quoted, recalls: "beans lot \"B #1\"\n", order: "5 beans\n").stdout
    .contains("  [ ] 5 beans lot \"B #2\"\n")
  expect run_on(quoted, recalls: "#2 notice\nbeans lot B #1\n", order: "5 beans\n")
    == refused(1, "recalls:2:13: {advice}\n  beans lot B #1\n              ^")
}

test "counts and totals may have commas, as on the sheets, and a total may be 0" {
  stock = """
    pallet P1 \{
      45 cases of 24 beans lot A = 1,080
      1 corn lot 7,200 rice lot R
      1,500 rice lot R
    } = 2,781
    box M \{} = 0
    """

  sheets = """
    PICK SHEET

    From pallet P1
      [ ] 1,008 beans lot A
            pull 42 cases of 24 beans lot A
      [ ] 1,700 rice lot R
            pull 1700 loose

    Product  Ordered  Picked
    beans      1,008   1,008
    rice       2,000   1,700  SHORT by 300 (no more in stock)


    RECALL SHEET

    No lots are recalled.

    """

  order = "1,008 beans\n2,000 rice\n"
  expect run_on(stock, order: order) == CommandResult { exit_code: 4, stdout: sheets }

  line = "pallet P1 \{ 45 cases of 24 beans lot A = 10,80 }"
  expect run_on(line, order: order) == refused(
    1,
    "stock:1:42: a comma in a number goes between groups of three digits, as in 1,080,"
      + " and one after a number needs a space\n  {line}\n  {" ".repeat(41)}^",
  )
}

test "files are UTF-8, and may come from Windows" {
  expect run_on(two_pallets, recalls: "\u{feff}beans lot B\r\nlot Z\r\n")
    == run_on(two_pallets, recalls: "beans lot B\nlot Z")
  expect run_on(two_pallets, recalls: concat(["\u{feff}lot A\né", [0xf1], "o lot B"]))
    == refused(1, "recalls:2:2: this isn't UTF-8 text\n  é\u{fffd}o lot B\n   ^")
}

test "a damaged file gives sheets or a located mistake, and never a crash" (
  position: u16,
  new_byte: u8?,
) {
  more = "open 1 case of 12 beans lot C in P2 # a note\ntake M2 from P2\nmove all from M1 to \"M2\""
  var stock = copy "{two_pallets} = 24\n{two_boxes}\n{more}".bytes
  index = Int(position) % stock.size
  if new_byte is some(byte) { stock[index] = byte } else { stock.truncate(index) }
  ran = run_on(stock, recalls: "beans lot B\nlot Z", order: "1000 beans")
  if stock.is_empty() {
    expect ran == refused_as_empty("stock")
  } else if ran.exit_code == 1 {
    expect ran.stdout == "" and ran.stderr.starts_with("stock:") and ran.stderr.ends_with("^\n")
  } else {
    expect ran.exit_code == if ran.stdout.contains("SHORT") { 4 } else { 0 }
    expect ran.stderr == "" and ran.stdout.contains("RECALL SHEET")
  }
}
