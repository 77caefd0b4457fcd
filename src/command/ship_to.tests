// --ship-to: the stock file that it prints, and the agencies that it accepts.
import server/scenarios { CommandResult }
import ../main { run_on, run_with_files }
import ../samples { two_pallets }

with scenarios

test "--ship-to prints a stock file, and a later recall finds what it shipped" {
  stock = """
    pallet P1 \{
      52 cases of 24 beans lot A
      crate "C 1" \{ 2 cases of \{ 6 beans lot B, 6 corn lot C } }
    }
    ship 50 cases of 24 beans lot A from P1 to Zion
    discard 3 beans lot A from P1
    """

  monday = """
    # Units shipped before this: 1200
    ship 1 case of 24 beans lot A from P1 to "st mary"
    ship 6 beans lot A from P1 to "st mary"
    open 1 case of \{ 6 beans lot B, 6 corn lot C } in "C 1"
    ship 5 corn lot C from "C 1" to "st mary"

    """

  sheet = """
    RECALL SHEET

    beans lot A: set aside 15 units
      [ ] 15 from pallet P1
            15 loose
      [ ] call zion: 1,200 shipped
      [ ] call "st mary": 30 shipped
      Arrived 1,248 = 15 here + 1,230 shipped + 3 discarded
      Trail:
        stock:2  1,248  arrived with pallet P1
        stock:5  1,200  shipped from pallet P1 to zion
        stock:6      3  discarded from pallet P1
        mon:2       24  shipped from pallet P1 to "st mary"
        mon:3        6  shipped from pallet P1 to "st mary"

    corn lot C: set aside 7 units
      [ ] 7 from crate "C 1", on pallet P1
            6 in 1 case of \{ 6 beans lot B, 6 corn lot C }
            1 loose
      [ ] call "st mary": 5 shipped
      Arrived 12 = 7 here + 5 shipped + 0 discarded
      Trail:
        stock:3  12  arrived with crate "C 1"
        mon:5     5  shipped from crate "C 1" to "st mary"

    """

  expect run_on(
    stock,
    recalls: "beans lot B\n",
    order: "30 beans\n5 corn\n1 rice\n",
    ship_to: "St Mary",
  ) == CommandResult { exit_code: 4, stdout: monday }
  expect run_on(stock, later: [("mon", monday)], recalls: "beans lot A\ncorn lot C\n")
    == CommandResult { stdout: sheet }
}

test "the same order can be recorded week after week, until nothing is left" {
  stock = """
    pallet P \{ 3 cases of 1500 beans lot A, 1000 corn lot C }
    ship 1000 corn lot C from P to Zion
    """

  var saved = List<(Text, Text)>()
  for week in 0..6 {
    before = "# Units shipped before this: {1000 + 1500 * min(week, 3)}\n"
    ran = run_on(stock, later: saved, order: "1500 beans", ship_to: "Hope")
    expect ran
      == if week < 3 {
        CommandResult { stdout: "{before}ship 1 case of 1500 beans lot A from P to hope\n" }
      } else {
        CommandResult { exit_code: 4, stdout: before }
      }

    saved.push(("week{week}", ran.stdout))
  }
}

test "a repeated order isn't refused as a copy after an earlier shipment is struck out" {
  stock = "pallet P \{ 99 beans lot A }"

  // This was printed after 10 units had gone in another file, which turned out to be wrong.
  record = "# Units shipped before this: 10\nship 5 beans lot A from P to hope\n"
  var saved: List<(Text, Text)> = [
    ("week1", "ship 5 beans lot A from P to Zion"),
    ("week2", record),
  ]
  ran = run_on(stock, later: saved, order: "5 beans", ship_to: "Hope")
  expect ran == CommandResult { stdout: "{record}# This is not a copy.\n" }

  saved.push(("week3", ran.stdout))
  expect run_on(stock, later: saved).exit_code == 0
}

test "an order that ships nothing may be a copy, so it gets no extra comment" {
  record = "# Units shipped before this: 0\n"
  expect run_on(
    "pallet P1 \{ 99 beans lot A }\n",
    later: [("mon", record)],
    order: "5 rice\n",
    ship_to: "Hope",
  ) == CommandResult { exit_code: 4, stdout: record }
}

test "--ship-to needs an order, and can't be repeated" {
  (options, problem) = each(
    ("--ship-to Hope", "--ship-to needs --order"),
    ("-o empty --ship-to Hope --ship-to Hope", "--ship-to was given twice"),
  )

  ran = run_with_files("stock -r empty {options}", [("stock", two_pallets), ("empty", "")])
  expect ran.exit_code == 2 and ran.stdout == "" and ran.stderr.contains(problem)
}

test "an agency is printed as a product is" {
  (given, printed) = each(
    ("HOPE", "hope"),
    ("  St   Mary ", "\"st mary\""),
    ("Boxes", "\"boxes\""),
    ("lot", "\"lot\""),
    ("Pantry #2", "\"pantry #2\""),
    ("JOSE\u{301}'s", "josé's"),
    ("-north", "-north"),
  )

  expect run_on(two_pallets, order: "1 corn", ship_to: given).stdout
    .ends_with("\nship 1 corn lot A from P1 to {printed}\n")
}

test "an agency that no stock file could name is refused" {
  agency =
    each("", " ", "\"Hope\"", "Hope\" # ", "Hope\ndiscard pallet P2", "Hope\r", "a\tb", "a\u{200b}")
  ran = run_on(two_pallets, order: "1 corn", ship_to: agency)
  expect ran.exit_code == 2 and ran.stdout == "" and ran.stderr.contains("--ship-to needs a name")
}
