// What `reserve` and `release` do to the picks, the shortages and the recall sheet.
import server/scenarios { CommandResult }
import ../main { run_on }

with scenarios

const promised_pallet = """
  pallet P1 \{ 2 cases of 24 beans lot A, crate C1 \{ bag G1 \{ 5 beans lot A, 5 corn lot C } } }
  pallet P2 \{ 2 cases of 24 beans lot B, 3 corn lot C }
  reserve P1
  """

const no_recalls = "\n\nRECALL SHEET\n\nNo lots are recalled.\n"

test "an order is filled from the stock that isn't reserved" {
  sheet = """
    PICK SHEET

    From pallet P2
      [ ] 30 beans lot B
            open 1 case of 24 beans lot B
            pull 1 case of 24 beans lot B
            pull 6 loose
      [ ] 3 corn lot C
            pull 3 loose

    Product  Ordered  Picked
    beans         30      30
    corn           3       3

    """

  expect run_on(promised_pallet, order: "30 beans\n3 corn\n")
    == CommandResult { stdout: sheet + no_recalls }
}

test "--ship-to leaves reserved stock alone, even if the order is short" {
  record = """
    # Units shipped before this: 0
    open 1 case of 24 beans lot B on P2
    ship 1 case of 24 beans lot B from P2 to hope
    ship 6 beans lot B from P2 to hope
    ship 3 corn lot C from P2 to hope

    """

  expect run_on(promised_pallet, order: "30 beans\n4 corn\n", ship_to: "Hope")
    == CommandResult { exit_code: 4, stdout: record }
}

test "a reserved box doesn't hide recalled goods or their lookalikes" {
  stock = "pallet P1 \{ 5 beans lot A, box M1 \{ 3 beans lot B, 2 corn lot B } }\nreserve M1"
  sheets = """
    PICK SHEET
    Carry out the recall sheet first.

    From pallet P1
      CAUTION: don't pick beans lot B, which is recalled (in box M1)
      [ ] 5 beans lot A
            pull 5 loose

    Product  Ordered  Picked
    beans          5       5


    RECALL SHEET

    beans lot B: set aside 3 units
      [ ] 3 from box M1, on pallet P1
            3 loose
      Trail:
        stock:1  3  arrived with box M1

    CHECK: these count as clean, but resemble recalled lots:
      [ ] corn lot B at box M1, on pallet P1 (like beans lot B)

    """

  expect run_on(stock, recalls: "beans lot B", order: "5 beans") == CommandResult { stdout: sheets }
}

test "a shortage gives the reserved units, after any recalled ones" {
  stock = """
    pallet P1 \{ 6 beans lot A, 10 beans lot B, 2 rice lot R }
    pallet P2 \{ 50 cases of 24 corn lot C }
    box M1
    move 4 beans lot B from P1 to M1
    reserve M1
    RESERVE p2
    """

  sheets = """
    PICK SHEET
    Carry out the recall sheet first.

    From pallet P1
      CAUTION: don't pick beans lot A, which is recalled
      [ ] 6 beans lot B
            pull 6 loose
      [ ] 2 rice lot R
            pull 2 loose

    Product  Ordered  Picked
    beans         10       6  SHORT by 4 (6 recalled, 4 reserved)
    corn           5       0  SHORT by 5 (1,200 reserved)
    rice           3       2  SHORT by 1 (no more in stock)


    RECALL SHEET

    beans lot A: set aside 6 units
      [ ] 6 from pallet P1
            6 loose
      Trail:
        stock:1  6  arrived with pallet P1

    """

  expect run_on(stock, recalls: "beans lot A\n", order: "10 beans\n5 corn\n3 rice\n")
    == CommandResult { exit_code: 4, stdout: sheets }
}

test "a unit that's both recalled and reserved is counted once, as recalled" {
  (clean, reason) = each(("", "3 recalled"), (", 2 beans lot A", "3 recalled, 2 reserved"))
  stock = "box M1 \{ 3 beans lot B{clean} }\nreserve M1"
  expect run_on(stock, recalls: "beans lot B", order: "9 beans").stdout
    .contains("  SHORT by 9 ({reason})\n")
}

test "what's taken out of a reserved pallet is free, and what's put in is reserved" {
  stock = """
    pallet P1 \{ 20 beans lot A, box M1 \{ 1 beans lot A }, box M3 \{ 4 beans lot A } }
    box M2 \{ 2 beans lot A }
    box M4
    reserve P1
    reserve M3
    take M1 from P1
    take M3 from P1
    put M2 on P1
    move 8 beans lot A from P1 to M4
    """

  sheet = """
    PICK SHEET

    From box M1
      [ ] 1 beans lot A
            pull 1 loose

    From box M4
      [ ] 8 beans lot A
            pull 8 loose

    Product  Ordered  Picked
    beans         27       9  SHORT by 18 (18 reserved)

    """

  expect run_on(stock, order: "27 beans\n")
    == CommandResult { exit_code: 4, stdout: sheet + no_recalls }
}

test "`move all` frees a reserved box's goods, and leaves the box reserved" {
  stock = """
    pallet P1 \{ 4 beans lot A, crate C1 \{ box M1 }, bag G1 \{ 2 corn lot C } }
    box M2 \{ 5 beans lot B }
    reserve M2
    move all from M2 to P1
    move all from P1 to M1
    move 1 beans lot B from M1 to M2
    """

  sheets = """
    PICK SHEET
    Carry out the recall sheet first.

    From box M1, in crate C1, on pallet P1
      CAUTION: don't pick corn lot C, which is recalled (in bag G1)
      [ ] 4 beans lot A
            pull 4 loose
      [ ] 4 beans lot B
            pull 4 loose

    Product  Ordered  Picked
    beans          9       8  SHORT by 1 (1 reserved)


    RECALL SHEET

    corn lot C: set aside 2 units
      [ ] 2 from bag G1, in box M1, in crate C1, on pallet P1
            2 loose
      Trail:
        stock:1  2  arrived with bag G1

    """

  expect run_on(stock, recalls: "corn lot C\n", order: "9 beans\n")
    == CommandResult { exit_code: 4, stdout: sheets }
}

test "a box stays reserved when its pallet is released, until it's shipped" {
  stock = """
    pallet P1 \{ 5 beans lot A, box M1 \{ 3 beans lot A } }
    box M2 \{ 2 beans lot A }
    reserve P1
    reserve M1
    reserve M2
    """

  sheet = """
    PICK SHEET

    From pallet P1
      [ ] 5 beans lot A
            pull 5 loose

    Product  Ordered  Picked
    beans          6       5  SHORT by 1 (3 reserved)

    """

  expect run_on(stock, later: [("mon", "release P1\nship box M2 to Hope\n")], order: "6 beans\n")
    == CommandResult { exit_code: 4, stdout: sheet + no_recalls }
}
