import unicode
import ./samples { beans, corn, other_beans, warehouse_of }

test "a recall names one product's lot, or that code of every product, in any case" {
  expect [beans, other_beans, corn].map(lot => parse("Beans LOT a").cover(lot))
    == [true, false, false]
  expect [beans, other_beans, corn].map(lot => parse("# notice 7\n\nlot a\n").cover(lot))
    == [true, false, true]
  expect not parse("").cover(beans)
}

test "a line that can't be read is refused, and not skipped" {
  expect parse("beans A") fails syntax.Mistake { at: 6, .. }
  expect parse("beans lot A, B") fails syntax.Mistake { at: 11, .. }
  expect parse("beans lot A 1") fails syntax.Mistake { at: 12, .. }
}

test "no mark or numbering before a recall leaves its lot clean" (drawn: List<Char>) {
  // `#` would make the line a comment, and quotes would say that the mark is a product.
  mark =
    drawn.filter(c => not unicode.is_letter(c) and c is not ('#' | '"')).map(c => "{c}").join("")
  line = each("{mark} lot A", "{mark} beans lot A", "{mark}\tlot A")
  recalls = parse(line) catch _ { return }
  expect recalls.cover(beans)
}

// What a product's name may be made of.
table Sign     | text: Str  | is_letter: Bool | is_digit: Bool {
  latin        | "x"        | true            | false
  accented     | "E\u{301}" | true            | false
  cyrillic     | "щ"        | true            | false
  han          | "米"       | true            | false
  digit        | "7"        | false           | true
  arabic_digit | "٣"        | false           | true
  dash         | "-"        | false           | false
  long_dash    | "–"        | false           | false
  star         | "*"        | false           | false
  dot          | "."        | false           | false
  bracket      | ")"        | false           | false
  bullet       | "•"        | false           | false
  circled_one  | "①"        | false           | false
}

type Signs = List<Sign> where 1 <= it.size <= 4

test "a recalled product needs quotes unless it starts with a letter or digit, and has a letter" (
  signs: Signs,
) {
  name = signs.map(sign => sign.text).join("")
  lot = warehouse_of("box M \{ 1 {name} lot A }").stock.holdings()[0].lot
  expect parse("\"{name}\" lot A").cover(lot)

  line = "lot B\n  {name} lot A"
  if (signs[0].is_letter or signs[0].is_digit) and signs.any(sign => sign.is_letter) {
    expect parse(line).cover(lot)
  } else {
    expect parse(line) fails syntax.Mistake { at: 8, .. }
  }
}

test "a recall follows its units through several boxes" {
  warehouse = warehouse_of("""
    pallet P1 \{ 2 cases of \{ 6 beans lot A, 6 beans lot B } }
    box M1
    box M2
    move 1 case of \{ 6 beans lot A, 6 beans lot B } from P1 to M1
    move 2 beans lot A from M1 to M2
    """)

  recalls = parse("beans lot A\nlot A\ncorn lot A\nlot Z")
  found = locate(warehouse.stock, recalls)
  expect found.map(held => "{held.container}:{held.units}") == ["0:6", "1:4", "2:2"]
  expect recalls.unmatched(found.map(held => held.lot)).map(recall => recall.text())
    == ["corn lot A", "lot Z of any product"]
}
