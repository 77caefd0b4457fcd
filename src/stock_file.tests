import ./goods { Count }
import ./samples

// Applies the files in turn, and returns a line for each holding, or else the mistake.
fn outcome(files: [Str]) -> Text {
  var warehouse = Warehouse()
  for index, text in files {
    name = "f{index + 1}"
    apply(edit warehouse, name, text) catch e { return e.show(name, text).lines()[0] }
  }

  warehouse.stock.holdings()
    .map(held => "{warehouse.location(held.container)}: {held.units} {notation.lot_text(held.lot)}")
    .join("\n")
}

test "pallets hold goods and labeled containers" {
  text = """
    # Monday
    pallet P1 \{
      10 cases of 4 packs of 6 beans lot A
      2 cases of \{ 1 beans lot A, 3 beans lot B }

      crate c1 \{ box "m 1" \{ 5 corn lot A } }
    } = 253
    box M2
    """

  expect outcome([text]) == """
    pallet P1: 242 beans lot A
    pallet P1: 6 beans lot B
    box "M 1", in crate C1, on pallet P1: 5 corn lot A
    """
}

test "descriptions that are malformed or contradict each other are refused" {
  expect outcome(["\npallet P1", "box p1"]) == "f2:1:5: pallet P1 already has this label, at f1:2"
  expect outcome(["pallet P1 \{ 5 corn lot A } = 6"])
    == "f1:1:30: the total is given as 6, but the counts come to 5"
  expect outcome(["pallet P1 \{\n5 corn lot A\npallet P2 \{\n}"])
    == "f1:1:11: this `\{` is never closed"
  expect outcome(["pallet \{}"]) == "f1:1:8: expected a label, but found `\{`"
  expect outcome(["pallet P1 \{ case of 6 corn lot A }"])
    == "f1:1:13: expected a count before this, or a label after"
  expect outcome(["pallet P1 \{ 1 case \{ box M1 } }"])
    == "f1:1:22: expected a count, but found `box`"
  expect outcome(["pallet P1 }"]) == "f1:1:11: expected the end of the line, but found `}`"
}

test "several containers aren't counted as one that has an odd label" {
  expect outcome(["pallets P1-P4 \{ 40 cases of 24 beans lot A }"])
    == "f1:1:1: expected a count before `pallets`, or `pallet` and the label of just one"
  expect outcome(["pallet P1 \{ cases 12 \{ 6 beans lot A } }"])
    == "f1:1:13: expected a count before `cases`, or `case` and the label of just one"
}

// A labeled container's goods are counted once, so the file has to have said that there's one.
test "a container is accepted just if the sheets would call it what the file does" {
  kind = each(Kind.all)
  word = each(kind.name, kind.plural)
  label = each("M1", "12", "X12", "M1-M4", "\"1 TO 4\"")
  (before, after, place) = each(("", "", ""), ("crate C \{\n", "\n}", ", in crate C"))
  written = each("{word}", word.upper_ascii())
  result = outcome(["\n{before}{written} {label} \{ 6 beans lot A }{after}"])
  if word == kind.name {
    expect result == "{word} {label}{place}: 6 beans lot A"
  } else {
    expect result.starts_with("f1:{2 + before.count("\n")}:1: expected a count before")
  }
}

test "a stated total is checked wherever it stands, whether it's too high or too low" {
  stated = each(5, 6, 7)
  (before, after) = each(
    ("box A \{ 9 corn lot A }\nbox B \{ 6 corn lot A } = ", ""),
    ("box A \{ 9 corn lot A,\nbox B \{ 6 corn lot A } = ", " }"),
    ("box A \{\nbox B \{ 1 corn lot A, box C \{ 5 corn lot A } } = ", " }"),
    ("box A \{\n2 packs of 3 corn lot A = ", " }"),
    ("box A \{ 9 cases \{\n2 packs of 3 corn lot A = ", " } }"),
    ("box A \{ 9 packs of 3 corn lot A, box B }\nmove 2 packs of 3 corn lot A = ", " from A to B"),
  )

  result = outcome(["{before}{stated}{after}"])
  if stated == 6 {
    expect result == outcome([before.trim_suffix("= ") + after]) and result.starts_with("box ")
  } else {
    column = before.lines()[1].size + 1
    expect result == "f1:2:{column}: the total is given as {stated}, but the counts come to 6"
  }
}

test "a number is read as the sheets print it, in every place that has one" (count: Count) {
  n = count.with_commas()
  expect outcome([
    "box A \{ {n} packs of 1 corn lot A = {n}, box B } = {n}",
    "open {n} packs of 1 corn lot A in A\nmove {n} corn lot A = {n} from A to B",
  ]) == "box B, in box A: {count} corn lot A"
  expect outcome(["box A \{ 1 case of {n} corn lot A }"]) == "box A: {count} corn lot A"
  expect samples.order_of("{n} corn").get("corn") == count
}

test "commas anywhere else in a number are refused, and never change what's read" {
  digits = "1234567"[..each(1..=7)]
  var written = "1"
  for digit in digits[1..].chars { written.add("{each("", ",")}{digit}") }

  number = digits.to_int() else panic("these are digits")
  (before, after) = each(
    ("box A \{ ", " corn lot A }"),
    ("box A \{ {digits} corn lot A = ", ", box B }"),
    ("box A \{ {digits} corn lot A } = ", ""),
  )

  result = outcome([before + written + after])
  if written == digits or written == number.with_commas() {
    expect result == "box A: {number} corn lot A"
  } else {
    expect result.starts_with("f1:1:{before.size + 1}: a comma in a number")
  }
}

test "a comma after a total needs a space before a count, but ends a lot code or a label" {
  total = each("6,5", "6,500x", "6,500.0", "6,000,5")
  expect outcome(["box A \{ 6 corn lot A = {total} rice lot R }"])
    .starts_with("f1:1:24: a comma in a number")
  expect outcome([
    "box A \{ 6 corn lot 7 = 6, 500 rice lot 8,1,000 oats lot 9,box 1,200 peas lot 2 }",
  ]) == "box A: 6 corn lot 7\nbox A: 500 rice lot 8\nbox A: 1000 oats lot 9\nbox A: 200 peas lot 2"
}

test "a total of 0 is accepted just if it's true" {
  expect outcome([each("box M \{} = 0", "box M = 0", "crate C \{ box M \{} = 0 } = 0")]) == ""
  expect outcome(["box M \{ 5 corn lot A } = 0"])
    == "f1:1:26: the total is given as 0, but the counts come to 5"
  expect outcome(["box M \{} = 1"]) == "f1:1:12: the total is given as 1, but the counts come to 0"
}

test "a line has one statement, and a word in quotes is never a keyword" {
  expect outcome(["box A box B"]) == "f1:1:7: expected the end of the line, but found `box`"
  expect outcome(["box A\nbox B\nput A \"in\" B"])
    == "f1:3:7: expected `in` or `on`, but found `\"in\"`"
}

test "the stock as a whole has to be countable" {
  expect outcome(["box A \{ 9223372036854775807 corn lot A }", "box B \{ 1 corn lot B }"])
    .starts_with("f2:1:9: this makes more than")
}

test "labeled containers can't nest deeper than the parser goes" {
  var text = ""
  for index in 0..1002 { text.add("box B{index} \{\n") }
  expect outcome([text]) == "f1:1002:1: this is nested more than 1000 deep"
}

const delivery = """
  pallet P1 \{ 10 cases of 4 packs of 6 beans lot A, 2 cases of \{ 3 beans lot B, 3 corn lot A } }
  box M1
  box M2
  """

test "units, packs and cases are moved, and moved again" {
  repacking = """
    move 2 cases of 4 packs of 6 beans lot A from P1 to M1
    move 1 pack of 6 beans lot A from P1 to M1
    move 1 case of \{ 3 corn lot A, 3 beans lot B } from P1 to M1
    move 7 beans lot A from M1 to M2
    move 1 beans lot B from M1 to M2
    box M3 \{ 1 beans lot A }
    move all from M2 to M3
    """

  expect outcome([delivery, repacking]) == """
    pallet P1: 186 beans lot A
    pallet P1: 3 beans lot B
    pallet P1: 3 corn lot A
    box M1: 47 beans lot A
    box M1: 2 beans lot B
    box M1: 3 corn lot A
    box M3: 8 beans lot A
    box M3: 1 beans lot B
    """
}

test "an `open` line says which package the units came from" {
  pallet = "pallet P1 \{ 1 case of 24 beans lot A, 1 pack of 6 beans lot A }\nbox M1"
  moves = "move 1 beans lot A from P1 to M1\nmove 1 pack of 6 beans lot A from P1 to M1"
  expect outcome([pallet, moves]).starts_with("f2:2:6: this needs 1 pack of 6 beans lot A")
  expect outcome([pallet, "open 1 case of 24 beans lot A on P1", moves])
    == "pallet P1: 23 beans lot A\nbox M1: 7 beans lot A"
}

fn after_delivery(lines: Str) -> Text { outcome([delivery, lines]) }

const open_hint =
  ". If a different package was opened earlier, an `open` line at that point will say so"

test "repacking that contradicts the stock is refused" {
  expect after_delivery("move 4 corn lot A from P1 to M1\nmove 3 corn lot A from P1 to M2")
    == "f2:2:6: this needs 3 corn lot A, but by now pallet P1 has 2 (it holds 2 corn lot A)"
  expect after_delivery("move 1 case of 24 beans lot A from P1 to M1")
    == "f2:1:6: this needs 1 case of 24 beans lot A, but by now pallet P1 has 0"
      + " (it holds 10 cases of 4 packs of 6 beans lot A){open_hint}"
  expect after_delivery("open 1 pack of 6 beans lot A in M1")
    == "f2:1:6: this needs 1 pack of 6 beans lot A, but by now box M1 has 0{open_hint}"
  expect after_delivery("open 1 corn lot A in P1") == "f2:1:6: only a package can be opened"
  expect after_delivery("move all from P1 to p1")
    == "f2:1:21: this moves goods from pallet P1 to itself"
  expect after_delivery("move all from P1 to M3\nbox M3")
    == "f2:1:21: no container is labeled M3 before this line"
  expect after_delivery("move 1 corn lot A to M1") == "f2:1:19: expected `from`, but found `to`"
  expect after_delivery("mvoe all from P1 to M1").starts_with("f2:1:1: expected `move`, ")
}

const boxed = "pallet P1 \{ box M1 \{ 5 corn lot A } }\npallet P2\ncrate C1"

test "a labeled container is moved with all that it holds" {
  expect outcome([boxed, "put M1 in C1\nput C1 on P2"])
    == "box M1, in crate C1, on pallet P2: 5 corn lot A"
  expect outcome([boxed, "take M1 from P1"]) == "box M1: 5 corn lot A"
}

test "moving everything takes the labeled containers that are there now" {
  expect outcome([boxed, "move all from P1 to P2"]) == "box M1, on pallet P2: 5 corn lot A"
  expect outcome([boxed, "put M1 in C1\nmove all from P1 to P2"])
    == "box M1, in crate C1: 5 corn lot A"
  expect outcome([boxed, "put M1 in C1\nmove all from C1 to P2"])
    == "box M1, on pallet P2: 5 corn lot A"
  expect outcome([boxed, "move all from P1 to M1"]) == "box M1, on pallet P1: 5 corn lot A"
}

test "a container can't be inside itself, or leave a place where it isn't" {
  expect outcome([boxed, "put M1 in M1"]) == "f2:1:11: this would put box M1 inside itself"
  expect outcome([boxed, "put C1 in M1\nput P1 in C1"])
    == "f2:2:11: this would put pallet P1 inside itself"
  expect outcome([boxed, "take M1 from P2"])
    == "f2:1:14: pallet P2 doesn't hold box M1, on pallet P1"
}

test "units and sealed packages are shipped or discarded" {
  lines = """
    ship 30 beans lot A from P1 to "Hope Pantry"
    DISCARD 2 packs of 6 beans lot A = 12 from P1
    Ship 1 case of \{ 3 corn lot A, 3 beans lot B } from P1 to Hope
    discard 3 corn lot A from P1
    """

  expect after_delivery(lines) == "pallet P1: 198 beans lot A\npallet P1: 3 beans lot B"
}

test "goods that leave have the mistakes of a move" {
  goods = each(
    "241 beans lot A from P1",
    "1 case of 24 beans lot A from P1",
    "1 beans lot A from M1",
    "1 beans lot A from M3",
    "0 beans lot A from P1",
    "2 packs of 6 beans lot A = 13 from P1",
    "1 beans lot A in P1",
  )

  refusal = after_delivery("move    {goods} to M2")
  expect refusal.starts_with("f2:1:")
  expect after_delivery(each("ship    {goods} to Hope", "discard {goods}")) == refusal
}

test "what's shipped needs an agency, and what's discarded has none" {
  goods = "1 corn lot A from P1"
  expect after_delivery("ship {goods}") == "f2:1:26: expected `to`, but found the end of the file"
  expect after_delivery("ship {goods} to box") == "f2:1:30: expected an agency, but found `box`"
  expect after_delivery("ship {goods} to St Mary")
    == "f2:1:33: expected the end of the line, but found `Mary`"
  expect after_delivery("discard {goods} to Hope")
    == "f2:1:30: expected the end of the line, but found `to`"
}

test "a package that was opened for a shipment is no longer sealed" {
  text = """
    pallet P1 \{ 2 cases of 6 beans lot A }
    ship 1 beans lot A from P1 to Hope
    discard 2 cases of 6 beans lot A from P1
    """

  expect outcome([text])
    == "f1:3:9: this needs 2 cases of 6 beans lot A, but by now pallet P1 has 1"
      + " (it holds 1 case of 6 beans lot A, 5 beans lot A){open_hint}"
}

test "every line that lacks sealed packages points to `open`, and none that lacks units does" {
  held = each("", "5 beans lot A", "1 pack of 6 beans lot A", "1 case of 1 pack of 6 beans lot A")
  (goods, is_sealed) = each(
    ("7 beans lot A", false),
    ("2 packs of 6 beans lot A", true),
    ("2 cases of 1 pack of 6 beans lot A", true),
    ("1 bag of \{ 1 beans lot A, 1 corn lot A }", true),
  )

  line = each(
    "move {goods} from P to M",
    "ship {goods} from P to Hope",
    "discard {goods} from P",
    "open {goods} on P",
  )

  refusal = outcome(["pallet P \{ {held} }\nbox M", line])
  expect refusal.starts_with("f2:1:") and refusal.ends_with(open_hint) == is_sealed
}

const nested = """
  pallet P1 \{ 1 corn lot A, crate C1 \{ 2 corn lot A, box M1 \{ 4 corn lot A } } }
  box M2 \{ 8 corn lot A }
  """

test "a labeled container leaves with all that's inside it by then" {
  leave = each("ship crate C1 to Hope", "discard CRATE c1")
  expect outcome([nested, leave]) == "pallet P1: 1 corn lot A\nbox M2: 8 corn lot A"
  expect outcome([nested, "put M2 in M1", leave]) == "pallet P1: 1 corn lot A"
  expect outcome([nested, "take M1 from P1", leave])
    == "pallet P1: 1 corn lot A\nbox M1: 4 corn lot A\nbox M2: 8 corn lot A"
}

test "a container that leaves has to be called by its kind" {
  kind = each("box", "crates")
  expect outcome([nested, "discard {kind} C1"])
    == "f2:1:9: this says `{kind}`, but the label is on crate C1"
  expect outcome([nested, "ship box M9 to Hope"])
    == "f2:1:10: no container is labeled M9 before this line"
}

test "no line can name a container that has left, or one that was inside it" {
  (leave, how) =
    each(("ship crate C1 to Hope", "shipped to hope"), ("discard crate C1", "discarded"))
  (kind, label) = each(("crate", "C1"), ("box", "M1"))
  (before, after) = each(
    ("move 1 corn lot A from ", " to M2"),
    ("move 1 corn lot A from M2 to ", ""),
    ("move all from ", " to M2"),
    ("move all from M2 to ", ""),
    ("open 1 pack of 1 corn lot A in ", ""),
    ("put ", " in M2"),
    ("put M2 in ", ""),
    ("take ", " from P1"),
    ("take M2 from ", ""),
    ("ship 1 corn lot A from ", " to Zion"),
    ("discard 1 corn lot A from ", ""),
    ("ship {kind} ", " to Zion"),
    ("discard tray ", ""),
    ("reserve ", ""),
    ("release ", ""),
  )

  departure = "{kind} {label} was {how} at f2:1"
  expect outcome([nested, leave, before + label + after]) == "f3:1:{before.size + 1}: {departure}"
  expect outcome([nested, leave, "tray {label}"])
    == "f3:1:6: {departure}, and its label can't be used again"
}

test "a container that has left doesn't leave again with the one that it stood in" {
  expect outcome([nested, "discard box M1\nship pallet P1 to Hope\nput M1 in M2"])
    == "f2:3:5: box M1 was discarded at f2:1"
}

test "a crate on a pallet that was shipped can't be filled" {
  text = """
    pallet P1 \{ 5 beans lot A, crate C1 \{ 2 corn lot C } }
    box M1
    ship pallet P1 to Hope
    put M1 in C1
    """

  expect outcome([text]) == "f1:4:11: crate C1 was shipped to hope at f1:3"
}

const promised = "pallet P1 \{ 5 beans lot A, box M1 \{ 3 beans lot A } }"

test "a label is reserved and released in turn, whatever it's inside" {
  lines = "reserve P1\nRESERVE m1\nrelease M1\nreserve \"M1\"\nRelease P1\nrelease M1"
  expect outcome([promised, lines]) == outcome([promised])
}

test "a label can't be reserved while its own `reserve` stands" {
  expect outcome(["{promised}\nreserve M1\nreserve M1"])
    == "f1:3:9: box M1 is already reserved, at f1:2"
  expect outcome([promised, "reserve M1\nreserve P1\nrelease P1", "reserve M1"])
    == "f3:1:9: box M1 is already reserved, at f2:1"
}

test "a label can't be released unless its own `reserve` stands" {
  before = each("", "reserve P1", "reserve M1\nrelease M1")
  expect outcome([promised, before, "release M1"])
    == "f3:1:9: box M1 has no `reserve` of its own to release"
}

test "`reserve` and `release` name one container, which has to be here" {
  word = each("reserve", "release")
  expect outcome([promised, "{word} M2\nbox M2"])
    == "f2:1:9: no container is labeled M2 before this line"
  expect outcome([promised, word]) == "f2:1:8: expected a label, but found the end of the file"
  expect outcome(["{promised}\nreserve M1\nship box M1 to Hope\n{word} M1"])
    == "f1:4:9: box M1 was shipped to hope at f1:3"
}

test "every other line still works on a reserved container" {
  lines = """
    move 1 pack of 6 beans lot A from P1 to M1
    open 1 pack of 6 beans lot A in M1
    move 1 beans lot A from M1 to M2
    ship 1 beans lot A from M1 to Hope
    discard 1 beans lot A from M1
    put M1 on P1
    take M1 from P1
    move all from M2 to M1
    discard box M2
    ship pallet P1 to Hope
    """

  expect outcome([delivery, "reserve P1\nreserve M1\nreserve M2", lines]) == "box M1: 4 beans lot A"
}
