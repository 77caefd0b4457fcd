// The CHECK that both sheets give a clean lot whose code resembles a recalled one.
import server/scenarios { CommandResult }
import ../main { run_on, run_with_files }
import ../samples { two_pallets }

with scenarios

test "a lot that resembles a recalled one is usable, but both sheets flag it" {
  sheets = run_on(two_pallets, recalls: "beans lot A", order: "1 corn").stdout
  expect sheets.contains(
    "  [ ] 1 corn lot A\n        CHECK first: this resembles beans lot A, which is recalled\n"
  )
  expect sheets.ends_with(
    "CHECK: these count as clean, but resemble recalled lots:\n"
      + "  [ ] corn lot A at pallet P1 (like beans lot A)\n"
  )
}

test "another product's recall doesn't hide the one that a lot most resembles" {
  warnings = """
      [ ] 5 beans lot 42
            CHECK first: this resembles corn lot 42, which is recalled
            CHECK first: this resembles beans lot 0042, which is recalled
    """

  stock = "pallet P1 \{ 10 beans lot 42 }"
  sheets = run_on(stock, recalls: "corn lot 42\nbeans lot 0042", order: "5 beans").stdout
  expect sheets.contains(warnings)
  expect sheets.contains("[ ] beans lot 42 at pallet P1 (like corn lot 42, beans lot 0042)\n")
}

test "a flag names each similar recall once, whichever files they're in" {
  files: List<(Str, [u8])> = [
    ("stock", "pallet P1 \{ 2 beans lot B-07, 2 beans lot 24-10-05 }\n"),
    ("recalls", "beans lot B-7\nbeans lot 24-1-05\n"),
    ("more", "lot BO7\nbeans lot B-7\n"),
  ]

  sheet = """
    RECALL SHEET

    CHECK: these count as clean, but resemble recalled lots:
      [ ] beans lot B-07 at pallet P1 (like lot BO7 of any product, beans lot B-7)

    Recalled, but not in stock:
      beans lot B-7
      beans lot 24-1-05
      lot BO7 of any product

    """

  expect run_with_files("stock -r recalls -r more", files) == CommandResult { stdout: sheet }
}

test "both sheets flag a lot whose code has several slips" {
  stock = """
    pallet P1 \{
      2 beans lot B-O7, 2 beans lot C-7, 2 beans lot 24-O1-05, 2 beans lot D-0I0
      2 beans lot E-1-01, 2 beans lot L07, 2 beans lot B-70, 2 beans lot D-100
    }
    """

  sheets = """
    PICK SHEET

    From pallet P1
      [ ] 1 beans lot B-O7
            CHECK first: this resembles beans lot B-7, which is recalled
            pull 1 loose

    Product  Ordered  Picked
    beans          1       1


    RECALL SHEET

    CHECK: these count as clean, but resemble recalled lots:
      [ ] beans lot B-O7 at pallet P1 (like beans lot B-7)
      [ ] beans lot C-7 at pallet P1 (like beans lot C-OO7)
      [ ] beans lot 24-O1-05 at pallet P1 (like beans lot 24-1-5)
      [ ] beans lot D-0I0 at pallet P1 (like beans lot D-10)
      [ ] beans lot E-1-01 at pallet P1 (like beans lot E-0101)
      [ ] beans lot L07 at pallet P1 (like beans lot L7)

    Recalled, but not in stock:
      beans lot B-7
      beans lot C-OO7
      beans lot 24-1-5
      beans lot D-10
      beans lot E-0101
      beans lot L7

    """

  codes = ["B-7", "C-OO7", "24-1-5", "D-10", "E-0101", "L7"]
  recalls = codes.map(code => "beans lot {code}\n").join("")
  expect run_on(stock, recalls: recalls, order: "1 beans\n") == CommandResult { stdout: sheets }
}

test "the CHECK list ends with the lookalikes that were shipped" {
  stock = """
    box M1 \{ 5 beans lot B101, 2 beans lot B-1O1, 1 beans lot B-0101 }
    ship 1 beans lot B101 from M1 to Zion
    ship 1 beans lot B101 from M1 to Hope
    ship 2 beans lot B-1O1 from M1 to Hope
    discard 1 beans lot B-0101 from M1
    ship 1 beans lot B101 from M1 to Zion
    """

  sheets = """
    RECALL SHEET

    CHECK: these count as clean, but resemble recalled lots:
      [ ] beans lot B101 at box M1 (like beans lot B-101)
      [ ] beans lot B-1O1 shipped to hope (like beans lot B-101)
      [ ] beans lot B101 shipped to zion (like beans lot B-101)
      [ ] beans lot B101 shipped to hope (like beans lot B-101)

    Recalled, but not in stock:
      beans lot B-101

    """

  expect run_on(stock, recalls: "beans lot B-101\n") == CommandResult { stdout: sheets }
}

test "a lookalike that has wholly left is flagged just if some was shipped" {
  stock = "box M \{ 1 corn lot B }"
  expect run_on(stock, later: [("mon", "ship box M to Hope")], recalls: "beans lot B").stdout
    .contains("resemble recalled lots:\n  [ ] corn lot B shipped to hope (like beans lot B)\n\n")
  expect not run_on(stock, later: [("mon", "discard box M")], recalls: "beans lot B").stdout
    .contains("CHECK")
}
