import unicode
import ./samples { beans, corn, other_beans, warehouse_of }

test "a recall names one product's lot, or that code of every product, in any case" {
  expect [beans, other_beans, corn].map(lot => parse("Beans LOT a").cover(lot))
    == [true, false, false]
  expect [beans, other_beans, corn].map(lot => parse("# notice 7\n\nlot a\n").cover(lot))
    == [true, false, true]
  expect not parse("").cover(beans)
}

test "a line that can't be read is refused, and not skipped" {
  expect parse("beans A") fails syntax.Mistake { at: 6, .. }
  expect parse("beans lot A, B") fails syntax.Mistake { at: 11, .. }
  expect parse("beans lot A 1") fails syntax.Mistake { at: 12, .. }
}

test "no mark or numbering before a recall leaves its lot clean" (drawn: List<Char>) {
  // `#` would make the line a comment, and quotes would say that the mark is a product.
  mark =
    drawn.filter(c => not unicode.is_letter(c) and c is not ('#' | '"')).map(c => "{c}").join("")
  line = each("{mark} lot A", "{mark} beans lot A", "{mark}\tlot A")
  recalls = parse(line) catch _ { return }
  expect recalls.cover(beans)
}

// What a product's name may be made of.
table Sign     | text: Str  | is_letter: Bool | is_digit: Bool {
  latin        | "x"        | true            | false
  accented     | "E\u{301}" | true            | false
  cyrillic     | "щ"        | true            | false
  han          | "米"       | true            | false
  digit        | "7"        | false           | true
  arabic_digit | "٣"        | false           | true
  dash         | "-"        | false           | false
  long_dash    | "–"        | false           | false
  star         | "*"        | false           | false
  dot          | "."        | false           | false
  bracket      | ")"        | false           | false
  bullet       | "•"        | false           | false
  circled_one  | "①"        | false           | false
}

type Signs = List<Sign> where 1 <= it.size <= 4

test "a recalled product needs quotes unless it starts with a letter or digit, and has a letter" (
  signs: Signs,
) {
  name = signs.map(sign => sign.text).join("")
  lot = warehouse_of("box M \{ 1 {name} lot A }").stock.holdings()[0].lot
  expect parse("\"{name}\" lot A").cover(lot)

  line = "lot B\n  {name} lot A"
  if (signs[0].is_letter or signs[0].is_digit) and signs.any(sign => sign.is_letter) {
    expect parse(line).cover(lot)
  } else {
    expect parse(line) fails syntax.Mistake { at: 8, .. }
  }
}

test "a recall follows its units through several boxes" {
  warehouse = warehouse_of("""
    pallet P1 \{ 2 cases of \{ 6 beans lot A, 6 beans lot B } }
    box M1
    box M2
    move 1 case of \{ 6 beans lot A, 6 beans lot B } from P1 to M1
    move 2 beans lot A from M1 to M2
    """)

  recalls = parse("beans lot A\nlot A\ncorn lot A\nlot Z")
  found = locate(warehouse.stock, recalls)
  expect found.map(held => "{held.container}:{held.units}") == ["0:6", "1:4", "2:2"]
  expect recalls.unmatched(found.map(held => held.lot)).map(recall => recall.text())
    == ["corn lot A", "lot Z of any product"]
}

fn resembles(stocked: Str, recalled: Str) -> Bool {
  lots = warehouse_of("box M \{ 1 {stocked} }").stock.holdings().map(held => held.lot)
  not parse(recalled).lookalikes(lots).is_empty()
}

test "near misses are noticed" {
  expect resembles(
    "beans lot B-101",
    each("beans lot B101", "lot b-lOI", "bean lot B-101", "lot B-101."),
  )
  expect resembles("beans lot 0042", "beans lot 42")
  expect not resembles("beans lot B-101", each("beans lot B-101", "beans lot B-102", "lot B-11"))
}

test "zeros before a number in the middle of a code don't hide a near miss" {
  expect resembles("beans lot B-007", "beans lot B-7")
}

type Zeros = Int where 0 <= it <= 3

test "a number in a code is flagged however it's padded, and another number isn't" (
  number: u8,
  other: u8,
  stamped_zeros: Zeros,
  noticed_zeros: Zeros,
) {
  (before, after) =
    each(("", ""), ("B", ""), ("B-", "X"), ("L", ""), ("O", ""), ("24-", "-05"), ("A 10/", ""))
  stocked = "beans lot \"{before}{"0".repeat(stamped_zeros)}{number}{after}\""
  for noticed in [number, other] {
    recalled = "beans lot \"{before}{"0".repeat(noticed_zeros)}{noticed}{after}\""
    expect resembles(stocked, recalled) == (noticed == number and recalled != stocked)
  }
}

test "a code is flagged wherever it's punctuated, even if that puts a zero first in a number" {
  code = "B10200"
  at = each(0..=code.size)
  punctuated = "lot {code[..at]}-{code[at..]}"
  expect resembles("beans lot {code}", punctuated)
  expect resembles("beans {punctuated}", "lot {code}")
}

test "slips that are flagged alone are flagged together, whichever code is recalled" {
  (one, other) = each(
    ("B-O7", "B-7"),
    ("B-7", "B-OO7"),
    ("24-O1-05", "24-1-5"),
    ("B-0I0", "B-10"),
    ("B-1-01", "B-0101"),
    ("L07", "L7"),
    ("LO7", "L7"),
    ("107", "L7"),
    ("240105", "24-1-5"),
    ("B-7-00", "B-70"),
    ("B-7-0-05", "B-70-5"),
    ("B-1-01", "B-010-1"),
  )

  expect resembles("beans lot {one}", "beans lot {other}")
  expect resembles("beans lot {other}", "beans lot {one}")
}

test "a zero at the end of a number, or inside it, makes another number" {
  (one, other) = each(
    ("B-70", "B-7"),
    ("B-7O", "B-7"),
    ("B-70", "B-7."),
    ("B-7O", "B-700"),
    ("B-70-1", "B-7-1"),
    ("B-70A", "B-7-A"),
    ("B-1O1", "B-11"),
    ("107", "17"),
    ("24-10-05", "24-1-05"),
  )

  expect not resembles("beans lot {one}", "beans lot {other}")
  expect not resembles("beans lot {other}", "beans lot {one}")
}
