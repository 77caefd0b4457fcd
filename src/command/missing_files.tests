// The warning that a saved order counts more earlier shipments than the files before it have.
import server/scenarios { CommandResult }
import ../main { run_on }
import ../model_recalls { Notices, recalls_file }

with scenarios

test "the recall sheet warns of an order's file that was left out, even with no recalls" {
  sheets = """
    PICK SHEET

    From pallet P1
      [ ] 2 beans lot A
            pull 2 loose

    Product  Ordered  Picked
    beans          2       2


    RECALL SHEET
    CHECK: is a stock file missing? tue counts 10 shipped before it, but the earlier files have 0.

    No lots are recalled.

    """

  stock = "pallet P1 \{ 10 beans lot A, 10 beans lot B }\n"
  tuesday = "# Units shipped before this: 10\nship 10 beans lot B from P1 to grace\n"
  expect run_on(stock, later: [("tue", tuesday)], order: "2 beans\n")
    == CommandResult { stdout: sheets }
  expect run_on(stock, later: [("tue", tuesday)], order: "2 beans\n", ship_to: "Hope")
    == CommandResult {
      stdout: "# Units shipped before this: 10\nship 2 beans lot A from P1 to hope\n",
    }
}

test "only the first file that counts too many is named, and discards don't count" {
  stock = """
    pallet P1 \{ 2,300 beans lot A, 10 beans lot B }
    discard 1,200 beans lot A from P1
    ship 3 beans lot B from P1 to Zion
    """

  sheet = """
    RECALL SHEET
    CHECK: is a stock file missing? tue counts 1,003 shipped before it, but the earlier files have 3.

    beans lot A: set aside 1,100 units
      [ ] 1,100 from pallet P1
            1,100 loose
      Arrived 2,300 = 1,100 here + 0 shipped + 1,200 discarded
      Trail:
        stock:1  2,300  arrived with pallet P1
        stock:2  1,200  discarded from pallet P1

    """

  later: List<(Text, Text)> = [
    ("tue", "# Units shipped before this: 1003\r\nship 4 beans lot B from P1 to grace\r\n"),
    ("wed", "# Units shipped before this: 1007\nship 1 beans lot B from P1 to grace\n"),
  ]

  expect run_on(stock, later, recalls: "beans lot A\n") == CommandResult { stdout: sheet }
}

test "there's no warning for more units than a file counts, or for a count on a later line" {
  sheet = """
    RECALL SHEET

    7up lot U: set aside 4 units
      [ ] 4 from pallet P1
            4 loose
      [ ] call hope: 1 shipped
      Arrived 5 = 4 here + 1 shipped + 0 discarded
      Trail:
        stock:1  5  arrived with pallet P1
        mon:2    1  shipped from pallet P1 to hope

    409 lot N: set aside 2 units
      [ ] 2 from pallet P1
            2 loose
      [ ] call grace: 2 shipped
      [ ] call hope: 1 shipped
      Arrived 5 = 2 here + 3 shipped + 0 discarded
      Trail:
        stock:1  5  arrived with pallet P1
        tue:2    2  shipped from pallet P1 to grace
        wed:2    1  shipped from pallet P1 to hope

    """

  stock = "pallet P1 \{ 5 7up lot U, 5 \"409\" lot N }\n"
  later: List<(Text, Text)> = [
    ("mon", "# Units shipped before this: 0\nship 1 7up lot U from P1 to hope\n"),
    ("tue", "# Units shipped before this: 0\nship 2 \"409\" lot N from P1 to grace\n"),
    ("wed", "# Units shipped before this: 3\nship 1 \"409\" lot N from P1 to hope\n"),
    ("thu", "# A note\n# Units shipped before this: 99\n"),
    ("fri", "\n"),
  ]

  expect run_on(stock, later, recalls: "7up lot U\n\"409\" lot N\n")
    == CommandResult { stdout: sheet }
}

test "a count is still read after it's been edited, and other comments aren't counts" {
  (first_line, counted) = each(
    ("# Units shipped before this: 1200", "1,200"),
    ("\u{feff}# Units shipped before this: 1200 \t\r\n", "1,200"),
    ("  #  UNITS shipped before this:  1,200\n", "1,200"),
    ("# Units shipped before this: 007\n", "7"),
    ("# Units shipped before this: 9223372036854775808\n", "9,223,372,036,854,775,808"),
    ("# Units shipped before this: 000\n", ""),
    ("# Units shipped before this:\n# 5", ""),
    ("# Units shipped before this: ,\n", ""),
    ("# Units shipped before this: -5\n", ""),
    ("# Units shipped before this: 5 or so\n", ""),
    ("# Units ordered before this: 5\n", ""),
    ("\n# Units shipped before this: 5\n", ""),
  )

  warning = "CHECK: is a stock file missing? stock counts {counted} shipped before it,"
    + " but the earlier files have 0.\n"
  expect run_on(first_line) == CommandResult {
    stdout: "RECALL SHEET\n{if counted == "" { "" } else { warning }}\nNo lots are recalled.\n",
  }
}

test "a comment that isn't a count doesn't hide the count in a later file" {
  later: List<(Text, Text)> = [
    ("mon", "# Units shipped before this: 5 or so\n"),
    ("tue", "  #  UNITS shipped before this:  1,200\n"),
  ]

  sheet = """
    RECALL SHEET
    CHECK: is a stock file missing? tue counts 1,200 shipped before it, but the earlier files have 0.

    No lots are recalled.

    """

  expect run_on("pallet P1 \{ 99 beans lot A }\n", later) == CommandResult { stdout: sheet }
}

// How a day's beans left. Only `ordered` is saved by --ship-to.
type Exit = ordered | by_hand | in_a_box | thrown_away
type Units = Int where 1 <= it <= 2000
data Outing { exit: Exit, units: Units, is_named: Bool }
type Outings = List<Outing> where it.size <= 6

const plenty_of_beans = "pallet P \{ 20,000 beans lot A }"

// `earlier` has the stock files of all the days before.
fn file_for(outing: Outing, day: Int, earlier: [(Text, Text)]) -> Text {
  beans = "{outing.units} beans lot A"
  match outing.exit {
    :ordered =>
      run_on(plenty_of_beans, earlier, order: "{outing.units} beans", ship_to: "Hope").stdout
    :by_hand => "ship {beans} from P to Zion # day {day}"
    :in_a_box => "crate {day} \{ box M{day} \{ 1 case of {beans} } }\nship crate {day} to Zion"
    :thrown_away => "discard {beans} from P # day {day}"
  }
}

test "whichever files are left out, the first saved order that misses a shipment is named" (
  outings: Outings,
  notices: Notices,
) {
  var all = List<(Text, Text)>(), named = List<(Text, Text)>()
  var shipped = 0, found = 0, warning = ""
  for day, outing in outings {
    all.push(("day{day}", file_for(outing, day, all)))
    if outing.is_named and outing.exit is :ordered and found < shipped and warning == "" {
      warning = "CHECK: is a stock file missing? day{day} counts {shipped.with_commas()} shipped"
        + " before it, but the earlier files have {found.with_commas()}.\n"
    }

    if outing.is_named { named.push(all[day]) }
    if outing.exit is :thrown_away { continue }
    shipped += outing.units
    if outing.is_named { found += outing.units }
  }

  // The warning is all that the counts change.
  uncounted = named.map(((name, text)) => (name, text.replace("# Units", "# {name}:")))
  recalls = recalls_file(notices)
  options: List<(Str?, Str?)> = [(none, none), ("5 beans", none), ("5 beans", "Grace")]
  for (order, ship_to) in options {
    plain = run_on(plenty_of_beans, uncounted, recalls, order, ship_to)
    expect plain.stderr == ""
    expect run_on(plenty_of_beans, named, recalls, order, ship_to) == CommandResult {
      ..plain,
      stdout: plain.stdout.replace("RECALL SHEET\n", "RECALL SHEET\n{warning}"),
    }
  }
}
