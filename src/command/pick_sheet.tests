// The pick sheet: its steps, its cautions, and how it fits in with the recall sheet.
import server/scenarios { CommandResult }
import ../main { run_on }
import ../model_recalls { unpadded }
import ../samples { two_boxes, two_pallets }

with scenarios

test "the pick sheet comes first, and a short order has its own exit code" {
  sheet = """
    PICK SHEET
    Carry out the recall sheet first.

    From pallet P1
      CAUTION: don't pick beans lot B, which is recalled
      [ ] 234 beans lot A
            pull 9 cases of 4 packs of 6 beans lot A
            pull 3 packs of 6 beans lot A
      [ ] 2 corn lot A
            open 1 case of \{ 3 beans lot B, 3 corn lot A } (unless opened for the recall)
            pull 2 loose

    From pallet P2
      CAUTION: don't pick beans lot B, which is recalled (in box M2)
      [ ] 24 beans lot C
            pull 2 cases of 12 beans lot C

    From box M1
      CAUTION: don't pick beans lot B, which is recalled
      [ ] 6 beans lot A
            pull 1 pack of 6 beans lot A

    Product  Ordered  Picked
    corn           2       2
    beans      1,000     264  SHORT by 736 (6 recalled)
    rice           1       0  SHORT by 1 (not in stock)
    """

  later: List<(Text, Text)> = [("moves", two_boxes)]
  recalls = "beans lot B\nlot Z"
  recall_sheet = run_on(two_pallets, later, recalls).stdout
  expect run_on(two_pallets, later, recalls, order: "2 corn\n1000 beans\n1 rice\n")
    == CommandResult { exit_code: 4, stdout: "{sheet}\n\n\n{recall_sheet}" }

  expect run_on(two_pallets, later, recalls, order: "6 corn").exit_code == 0
  expect run_on(two_pallets, order: "7 corn").stdout.contains("SHORT by 1 (no more in stock)")
  expect run_on(two_pallets, order: "").stdout.contains("Nothing is ordered.")
}

test "large counts are printed in full on both sheets" {
  stock = "pallet P \{ 2000 cases of \{ 1000 beans lot B, 1000 corn lot C } }"
  expect unpadded(run_on(stock, recalls: "beans lot B", order: "1234567 corn").stdout)[4..14] == [
    "[ ] 1,234,567 corn lot C",
    "open 1235 cases of \{ 1000 beans lot B, 1000 corn lot C } (unless opened for the recall)",
    "pull 1234567 loose",
    "Product Ordered Picked",
    "corn 1,234,567 1,234,567",
    "RECALL SHEET",
    "beans lot B: set aside 2,000,000 units",
    "[ ] 2,000,000 from pallet P",
    "2,000,000 in 2000 cases of \{ 1000 beans lot B, 1000 corn lot C }",
    "Trail:",
  ]
}

test "every package to open is printed, a case before the pack that's in it" {
  entry = """
      [ ] 31 beans lot A
            open 1 case of 4 packs of 6 beans lot A
            open 1 pack of 6 beans lot A
            pull 1 case of 4 packs of 6 beans lot A
            pull 1 pack of 6 beans lot A
            pull 1 loose
    """

  expect run_on(two_pallets, order: "31 beans").stdout.contains("From pallet P1\n{entry}\n\n")
}

test "there's a caution for each recalled lot in a container that's picked from" {
  heading = """
    From pallet P1
      CAUTION: don't pick beans lot B, which is recalled
      CAUTION: don't pick corn lot A, which is recalled
      [ ] 1 beans lot A
    """

  recalls = "corn lot A\nbeans lot B\nbeans lot C"
  expect run_on(two_pallets, recalls: recalls, order: "1 beans").stdout.contains(heading)
}

test "a picker is cautioned about the containers inside the one that's picked from" {
  stock = """
    pallet P1 \{
      3 beans lot A
      2 corn lot X
      crate C1 \{
        4 beans lot A
        box M1 \{ 5 beans lot X }
      }
      box M2 \{ 1 corn lot X }
    }
    """

  sheets = """
    PICK SHEET
    Carry out the recall sheet first.

    From pallet P1
      CAUTION: don't pick corn lot X, which is recalled
      CAUTION: don't pick beans lot X, which is recalled (in box M1)
      CAUTION: don't pick corn lot X, which is recalled (in box M2)
      [ ] 3 beans lot A
            pull 3 loose

    From crate C1, on pallet P1
      CAUTION: don't pick beans lot X, which is recalled (in box M1)
      [ ] 3 beans lot A
            pull 3 loose

    Product  Ordered  Picked
    beans          6       6


    RECALL SHEET

    corn lot X: set aside 3 units
      [ ] 2 from pallet P1
            2 loose
      [ ] 1 from box M2, on pallet P1
            1 loose
      Trail:
        stock:3  2  arrived with pallet P1
        stock:8  1  arrived with box M2

    beans lot X: set aside 5 units
      [ ] 5 from box M1, in crate C1, on pallet P1
            5 loose
      Trail:
        stock:6  5  arrived with box M1

    """

  expect run_on(stock, recalls: "lot X\n", order: "6 beans\n") == CommandResult { stdout: sheets }
}

test "cautions go in the order described, wherever each container has been put since" {
  stock = """
    box "M 1" \{ 1 corn lot X, 1 case of 2 beans lot X, 1 corn lot X }
    pallet P \{ 1 beans lot X }
    pallet OUTER \{
      1 oats lot X
      crate C \{ 1 beans lot A, 1 rice lot X, box GONE \{ 1 peas lot X } }
    }
    put P in C
    put "M 1" on P
    put GONE on OUTER
    """

  heading = """
    From crate C, on pallet OUTER
      CAUTION: don't pick rice lot X, which is recalled
      CAUTION: don't pick corn lot X, which is recalled (in box "M 1")
      CAUTION: don't pick beans lot X, which is recalled (in box "M 1")
      CAUTION: don't pick beans lot X, which is recalled (on pallet P)
      [ ] 1 beans lot A
    """

  expect run_on(stock, recalls: "lot X", order: "1 beans").stdout.contains(heading)
}

test "a case that the recall opens is marked, and a clean pack that's in it isn't" {
  stock = "pallet P1 \{ 2 cases of \{ 2 packs of 6 beans lot A, 1 bag of 3 corn lot B } }\n"
  sheets = """
    PICK SHEET
    Carry out the recall sheet first.

    From pallet P1
      CAUTION: don't pick corn lot B, which is recalled
      [ ] 8 beans lot A
            open 1 case of \{ 1 bag of 3 corn lot B, 2 packs of 6 beans lot A } (unless opened for the recall)
            open 1 pack of 6 beans lot A
            pull 1 pack of 6 beans lot A
            pull 2 loose

    Product  Ordered  Picked
    beans          8       8


    RECALL SHEET

    corn lot B: set aside 6 units
      [ ] 6 from pallet P1
            6 in 2 cases of \{ 1 bag of 3 corn lot B, 2 packs of 6 beans lot A }
      Trail:
        stock:1  6  arrived with pallet P1

    """

  expect run_on(stock, recalls: "corn lot B\n", order: "8 beans\n")
    == CommandResult { stdout: sheets }
}

test "each package on the way to a recalled unit is marked, however deep it is" {
  tray = "tray of \{ 1 bag of 1 beans lot B, 1 pack of 2 corn lot C }"
  stock = "pallet P \{ 1 carton of 1 case of 1 {tray} }"
  expect unpadded(run_on(stock, recalls: "beans lot B", order: "1 corn").stdout)[4..10] == [
    "[ ] 1 corn lot C",
    "open 1 carton of 1 case of 1 {tray} (unless opened for the recall)",
    "open 1 case of 1 {tray} (unless opened for the recall)",
    "open 1 {tray} (unless opened for the recall)",
    "open 1 pack of 2 corn lot C",
    "pull 1 loose",
  ]
}

test "the recall sheet is to go first just if it finds something, even with no picks" {
  expect run_on(two_pallets, recalls: "beans lot B\nlot Z", order: "").stdout
    .starts_with("PICK SHEET\nCarry out the recall sheet first.\n\nNothing is ordered.\n")
  expect run_on(two_pallets, recalls: "lot Z\ncorn lot B", order: "").stdout
    .starts_with("PICK SHEET\n\nNothing is ordered.\n")
}
