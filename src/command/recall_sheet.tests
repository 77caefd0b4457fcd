// The recall sheet: where a lot is, who got some of it, and its trail.
import server/scenarios { CommandResult }
import ../main { run_on }
import ../samples { two_boxes, two_pallets }

with scenarios

test "the recall sheet says where a lot is, how it's packed and how it got there" {
  sheet = """
    RECALL SHEET

    beans lot B: set aside 6 units
      [ ] 3 from pallet P1
            3 in 1 case of \{ 3 beans lot B, 3 corn lot A }
      [ ] 2 from box M1
            2 loose
      [ ] 1 from box M2, on pallet P2
            1 loose
      Trail:
        stock:3  6  arrived with pallet P1
        moves:3  3  moved from pallet P1 to box M1
        moves:5  1  moved from box M1 to box M2

    Recalled, but not in stock:
      lot Z of any product

    """

  expect run_on(two_pallets, later: [("moves", two_boxes)], recalls: "beans lot B\nlot Z")
    == CommandResult { stdout: sheet }
  expect run_on(two_pallets, recalls: "").stdout == "RECALL SHEET\n\nNo lots are recalled.\n"
}

test "both sheets say where a container stands, all the way out" {
  stock = "pallet P \{ crate C \{ box M \{ 1 beans lot A, 1 corn lot A } } }"
  sheets = run_on(stock, recalls: "beans lot A", order: "1 corn").stdout
  expect sheets.contains("\nFrom box M, in crate C, on pallet P\n")
  expect sheets.contains("[ ] 1 from box M, in crate C, on pallet P\n")
  expect sheets.contains("[ ] corn lot A at box M, in crate C, on pallet P (like beans lot A)\n")
}

test "the recall sheet says whom to call, and accounts for all that arrived" {
  stock = """
    pallet P1 \{ 60 cases of 4 packs of 6 beans lot A, 5 beans lot B }
    ship 30 beans lot A from P1 to "Zion Pantry"
    discard 2 packs of 6 beans lot A from P1
    ship 45 cases of 4 packs of 6 beans lot A from P1 to Hope
    SHIP 1 beans lot A from P1 to "ZION PANTRY"
    ship 2 beans lot B from P1 to Hope
    """

  sheets = """
    PICK SHEET
    Carry out the recall sheet first.

    From pallet P1
      CAUTION: don't pick beans lot A, which is recalled
      [ ] 3 beans lot B
            pull 3 loose

    Product  Ordered  Picked
    beans          5       3  SHORT by 2 (317 recalled)


    RECALL SHEET

    beans lot A: set aside 317 units
      [ ] 317 from pallet P1
            312 in 13 cases of 4 packs of 6 beans lot A
            5 loose
      [ ] call "zion pantry": 31 shipped
      [ ] call hope: 1,080 shipped
      Arrived 1,440 = 317 here + 1,111 shipped + 12 discarded
      Trail:
        stock:1  1,440  arrived with pallet P1
        stock:2     30  shipped from pallet P1 to "zion pantry"
        stock:3     12  discarded from pallet P1
        stock:4  1,080  shipped from pallet P1 to hope
        stock:5      1  shipped from pallet P1 to "zion pantry"

    """

  expect run_on(stock, recalls: "beans lot A\n", order: "5 beans\n")
    == CommandResult { exit_code: 4, stdout: sheets }
}

test "every count of what has left has commas" {
  stock = "box M \{ 6000 beans lot B }\ndiscard 3000 beans lot B from M"
  monday = "ship 2000 beans lot B from M to \"Bags\""
  expect run_on(stock, later: [("mon", monday)], recalls: "beans lot B").stdout.contains(
    "  [ ] call \"bags\": 2,000 shipped\n"
      + "  Arrived 6,000 = 1,000 here + 2,000 shipped + 3,000 discarded\n"
  )
}

test "a lot that has wholly left is traced through the containers that it left in" {
  stock = """
    pallet P1 \{ 10 beans lot A, 4 beans lot B, 3 rice lot A }
    bag 7
    box M1
    box M2
    move 3 rice lot A from P1 to M2
    move 6 beans lot A from P1 to M1
    move 4 beans lot A from P1 to 7
    put 7 in M1
    put M1 on P1
    discard box M2
    ship box M1 to Hope
    """

  sheets = """
    PICK SHEET

    From pallet P1
      [ ] 4 beans lot B
            pull 4 loose

    Product  Ordered  Picked
    beans          6       4  SHORT by 2 (no more in stock)


    RECALL SHEET

    beans lot A: none left here
      [ ] call hope: 10 shipped
      Arrived 10 = 0 here + 10 shipped + 0 discarded
      Trail:
        stock:1   10  arrived with pallet P1
        stock:6    6  moved from pallet P1 to box M1
        stock:7    4  moved from pallet P1 to bag 7
        stock:11   4  shipped from bag 7 to hope
        stock:11   6  shipped from box M1 to hope

    rice lot A: none left here
      Arrived 3 = 0 here + 0 shipped + 3 discarded
      Trail:
        stock:1   3  arrived with pallet P1
        stock:5   3  moved from pallet P1 to box M2
        stock:10  3  discarded from box M2

    Recalled, but not in stock:
      corn lot X

    """

  expect run_on(stock, recalls: "lot A\ncorn lot X\n", order: "6 beans\n")
    == CommandResult { exit_code: 4, stdout: sheets }
}

test "lots that have wholly left come last, by product and then code" {
  stock = """
    box M \{ 1 éclairs lot A, 1 "rice cakes" lot A, 1 rice lot "A 2", 1 rice lot A, 1 oats lot Z }
    box N \{ 1 tea lot A, 1 corn lot A }
    discard box M
    """

  sheet = run_on(stock, recalls: "lot A\nlot Z\nlot \"A 2\"").stdout
  expect sheet.lines().filter(line => line.contains(" lot ")) == [
    "tea lot A: set aside 1 unit",
    "corn lot A: set aside 1 unit",
    "oats lot Z: none left here",
    "rice lot A: none left here",
    "rice lot \"A 2\": none left here",
    "\"rice cakes\" lot A: none left here",
    "éclairs lot A: none left here",
  ]
}
