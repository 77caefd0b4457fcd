// Stock files that are refused as a whole, because they're empty, copied or named twice.
import server/scenarios { CommandResult }
import ../main { refused, run_on, run_with_files }
import ../samples { two_pallets }

with scenarios

fn refused_as_copy(name: Str, original: Str) -> CommandResult {
  refused(
    2,
    "picksheet: {name}: this is an exact copy of {original}."
      + " If both are meant, add a comment to one of them",
  )
}

pub fn refused_as_empty(name: Str) -> CommandResult {
  refused(
    2,
    "picksheet: {name}: this stock file is empty, and `>` may have emptied it."
      + " If it's meant to record nothing, add a comment to it",
  )
}

test "an order's file that `>` has emptied doesn't let its goods be shipped again" {
  stock = "pallet P1 \{ 10 beans lot A, 10 beans lot B }\n"
  order = "10 beans\n"
  options = each("-o order --ship-to Grace", "-o order", "")
  expect run_with_files("stock monday.txt -r recalls {options}", [
    ("stock", stock),
    ("monday.txt", ""),
    ("recalls", ""),
    ("order", order),
  ]) == refused_as_empty("monday.txt")
  expect run_on(stock, later: [("monday.txt", "# nothing went")], order: order)
    == run_on(stock, order: order)
}

test "a stray copy of a file of moves isn't applied again" {
  stock = "pallet P1 \{ 20 beans lot A }\nbox M1\n"
  moves = "move 5 beans lot A from P1 to M1\n"
  expect run_on(stock, later: [("moves.txt", moves), ("old.txt", moves)], recalls: "beans lot A\n")
    == refused_as_copy("old.txt", "moves.txt")
}

test "a comment tells two days' moves apart, and files of only comments may be alike" {
  sheet = """
    RECALL SHEET

    beans lot A: set aside 20 units
      [ ] 10 from pallet P1
            10 loose
      [ ] 10 from box M1
            10 loose
      Trail:
        stock:1  20  arrived with pallet P1
        mon:1     5  moved from pallet P1 to box M1
        tue:2     5  moved from pallet P1 to box M1

    """

  stock = "pallet P1 \{ 20 beans lot A }  # one truck\nbox M1 #\n"
  later: List<(Text, Text)> = [
    ("mon", "move 5 beans lot A from P1 to M1\n"),
    ("tue", "  #2 shift\nmove 5 beans lot A from P1 to M1\n"),
    ("wed", "# closed\n"),
    ("thu", "# closed\n"),
  ]

  expect run_on(stock, later, recalls: "beans lot A\n") == CommandResult { stdout: sheet }
}

test "one file can't be named twice even if it's blank, but recalls may be copies" {
  files: List<(Str, [u8])> = [
    ("stock", two_pallets),
    ("blank", "\n"),
    ("closed", "# closed\n"),
    ("empty", ""),
    ("recalls", "beans lot B\nlot Z"),
    ("again", "beans lot B\nlot Z"),
  ]

  expect run_with_files("stock blank blank -r recalls", files)
    == refused(2, "picksheet: blank: this file is named twice")
  expect run_with_files("stock closed ./closed -r recalls", files)
    == refused(2, "picksheet: ./closed: this file is named twice")
  expect run_with_files("stock empty empty -r recalls", files) == refused_as_empty("empty")
  expect run_with_files("stock -r recalls -r again", files)
    == run_with_files("stock -r recalls", files)
}

// What a day's file may hold, and how many beans it moves. No two have the same bytes.
table Day   | text: Str                                  | moved: Int {
  plain     | "move 1 beans lot A from P to M\n"         | 1
  unended   | "move 1 beans lot A from P to M"           | 1
  windows   | "move 1 beans lot A from P to M\r\n"       | 1
  with_bom  | "\u{feff}move 1 beans lot A from P to M\n" | 1
  commented | "# late\nmove 1 beans lot A from P to M\n" | 1
  new_box   | "box N\nmove 2 beans lot A from P to M\n"  | 2
  empty     | ""                                         | 0
  closed    | "\u{feff} \t\r\n  #2 shift\n\n# closed"    | 0
}

type Days = List<Day> where it.size <= 6

test "each stock file is applied once, unless it's empty, or is a copy that does something" (
  days: Days,
) {
  var later = List<(Text, Text)>()
  for at, day in days { later.push(("day{at}", day.text)) }

  ran = run_on("pallet P \{ 99 beans lot A }\nbox M \{ 1 beans lot A }", later, recalls: "lot A")
  for at, day in days {
    if day is :empty {
      expect ran == refused_as_empty("day{at}")
      return
    }

    if day.moved > 0 and days[..at].find(day) is some(first) {
      expect ran == refused_as_copy("day{at}", "day{first}")
      return
    }
  }

  expect ran.exit_code == 0
  expect ran.stdout.contains("[ ] {1 + days.sum(day => day.moved)} from box M\n")
}
