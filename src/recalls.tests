import unicode
import ./samples { beans, corn, other_beans, warehouse_of }

test "a recall names one product's lot, or that code of every product, in any case" {
  expect [beans, other_beans, corn].map(lot => parse("Beans LOT a").cover(lot))
    == [true, false, false]
  expect [beans, other_beans, corn].map(lot => parse("# notice 7\n\nlot a\n").cover(lot))
    == [true, false, true]
  expect not parse("").cover(beans)
}

test "a line that can't be read is refused, and not skipped" {
  expect parse("beans A") fails syntax.Mistake { at: 6, .. }
  expect parse("beans lot A, B") fails syntax.Mistake { at: 11, .. }
  expect parse("beans lot A 1") fails syntax.Mistake { at: 12, .. }
}

test "no mark or numbering before a recall leaves its lot clean" (drawn: List<Char>) {
  // `#` would make the line a comment, and quotes would say that the mark is a product.
  mark =
    drawn.filter(c => not unicode.is_letter(c) and c is not ('#' | '"')).map(c => "{c}").join("")
  line = each("{mark} lot A", "{mark} beans lot A", "{mark}\tlot A")
  recalls = parse(line) catch _ { return }
  expect recalls.cover(beans)
}

// What a product's name may be made of.
table Sign     | text: Str  | is_letter: Bool | is_digit: Bool {
  latin        | "x"        | true            | false
  accented     | "E\u{301}" | true            | false
  cyrillic     | "щ"        | true            | false
  han          | "米"       | true            | false
  digit        | "7"        | false           | true
  arabic_digit | "٣"        | false           | true
  dash         | "-"        | false           | false
  long_dash    | "–"        | false           | false
  star         | "*"        | false           | false
  dot          | "."        | false           | false
  bracket      | ")"        | false           | false
  bullet       | "•"        | false           | false
  circled_one  | "①"        | false           | false
}

type Signs = List<Sign> where 1 <= it.size <= 4

test "a recalled product needs quotes unless it starts with a letter or digit, and has a letter" (
  signs: Signs,
) {
  name = signs.map(sign => sign.text).join("")
  lot = warehouse_of("box M \{ 1 {name} lot A }").stock.holdings()[0].lot
  expect parse("\"{name}\" lot A").cover(lot)

  line = "lot B\n  {name} lot A"
  if (signs[0].is_letter or signs[0].is_digit) and signs.any(sign => sign.is_letter) {
    expect parse(line).cover(lot)
  } else {
    expect parse(line) fails syntax.Mistake { at: 8, .. }
  }
}

test "a recall follows its units through several boxes" {
  warehouse = warehouse_of("""
    pallet P1 \{ 2 cases of \{ 6 beans lot A, 6 beans lot B } }
    box M1
    box M2
    move 1 case of \{ 6 beans lot A, 6 beans lot B } from P1 to M1
    move 2 beans lot A from M1 to M2
    """)

  recalls = parse("beans lot A\nlot A\ncorn lot A\nlot Z")
  found = locate(warehouse.stock, recalls)
  expect found.map(held => "{held.container}:{held.units}") == ["0:6", "1:4", "2:2"]
  expect recalls.unmatched(found.map(held => held.lot)).map(recall => recall.text())
    == ["corn lot A", "lot Z of any product"]
}

fn resembles(stocked: Str, recalled: Str) -> Bool {
  lots = warehouse_of("box M \{ 1 {stocked} }").stock.holdings().map(held => held.lot)
  not parse(recalled).lookalikes(lots).is_empty()
}

test "near misses are noticed" {
  expect resembles(
    "beans lot B-101",
    each("beans lot B101", "lot b-lOI", "bean lot B-101", "lot B-101."),
  )
  expect resembles("beans lot 0042", "beans lot 42")
  expect not resembles("beans lot B-101", each("beans lot B-101", "beans lot B-102", "lot B-11"))
}

test "zeros before a number in the middle of a code don't hide a near miss" {
  expect resembles("beans lot B-007", "beans lot B-7")
}

type Zeros = Int where 0 <= it <= 3

test "a number in a code is flagged however it's padded, and another number isn't" (
  number: u8,
  other: u8,
  stamped_zeros: Zeros,
  noticed_zeros: Zeros,
) {
  (before, after) =
    each(("", ""), ("B", ""), ("B-", "X"), ("L", ""), ("O", ""), ("24-", "-05"), ("A 10/", ""))
  stocked = "beans lot \"{before}{"0".repeat(stamped_zeros)}{number}{after}\""
  for noticed in [number, other] {
    recalled = "beans lot \"{before}{"0".repeat(noticed_zeros)}{noticed}{after}\""
    expect resembles(stocked, recalled) == (noticed == number and recalled != stocked)
  }
}

test "a code is flagged wherever it's punctuated, even if that puts a zero first in a number" {
  code = "B10200"
  at = each(0..=code.size)
  punctuated = "lot {code[..at]}-{code[at..]}"
  expect resembles("beans lot {code}", punctuated)
  expect resembles("beans {punctuated}", "lot {code}")
}

test "slips that are flagged alone are flagged together, whichever code is recalled" {
  (one, other) = each(
    ("B-O7", "B-7"),
    ("B-7", "B-OO7"),
    ("24-O1-05", "24-1-5"),
    ("B-0I0", "B-10"),
    ("B-1-01", "B-0101"),
    ("L07", "L7"),
    ("LO7", "L7"),
    ("107", "L7"),
    ("240105", "24-1-5"),
    ("B-7-00", "B-70"),
    ("B-7-0-05", "B-70-5"),
    ("B-1-01", "B-010-1"),
  )

  expect resembles("beans lot {one}", "beans lot {other}")
  expect resembles("beans lot {other}", "beans lot {one}")
}

test "a zero at the end of a number, or inside it, makes another number" {
  (one, other) = each(
    ("B-70", "B-7"),
    ("B-7O", "B-7"),
    ("B-70", "B-7."),
    ("B-7O", "B-700"),
    ("B-70-1", "B-7-1"),
    ("B-70A", "B-7-A"),
    ("B-1O1", "B-11"),
    ("107", "17"),
    ("24-10-05", "24-1-05"),
  )

  expect not resembles("beans lot {one}", "beans lot {other}")
  expect not resembles("beans lot {other}", "beans lot {one}")
}

// How one part of a code was typed. Each bit of `swaps` stands for one character.
data Typing { zeros: Zeros, swaps: u8 }
type Number = Int where 1 <= it <= 1100
type Letter = b | i | l | o
type Part = number(Number) | letter(Letter)

// The careful typist leaves it plain where each number begins, and the careless one may not.
data Typed { part: Part, careful: Typing, careless: Typing, is_run_on: Bool }
type TypedCode = List<Typed> where 1 <= it.size <= 4

fn typed(part: Part, typing: Typing) -> Text {
  meant = match part {
    :number(number) => "{"0".repeat(typing.zeros)}{number}"
    :letter(letter) => letter.name.upper_ascii()
  }

  var text = ""
  for at, c in meant.char_list() {
    text.push_char(match c {
      _ if (typing.swaps >> at) % 2 == 0 => c
      '0' => 'O'
      '1' => if at % 2 == 0 { 'I' } else { 'L' }
      'O' => '0'
      'I' | 'L' => '1'
      else => c
    })
  }

  text
}

test "two typings of one code are flagged, with any mix of slips" (code: TypedCode) {
  careful = code.map(each_one => typed(each_one.part, each_one.careful)).join("-")
  careless = code
    .map(
      each_one => typed(each_one.part, each_one.careless)
        + if each_one.is_run_on { "" } else { " " }
    )
    .join("")
  expect resembles("beans lot {careful}", "corn lot \"{careless}\"")
  expect resembles("beans lot \"{careless}\"", "corn lot {careful}")
}

// Every code that has up to four zeros, ones, their lookalikes and dashes in this frame.
fn codes_between(before: Str, after: Str) -> List<Text> {
  var middles: List<Text> = [""]
  for _ in 0..4 {
    middles = [""] + middles.flat_map(middle => "0O1L-".char_list().map(c => "{middle}{c}"))
  }

  middles.map(middle => "{before}{middle}{after}")
}

// For each of the codes, those whose recall would flag it.
fn likeness(codes: [Text]) -> Map<Text, Set<Text>> {
  recalls = Recalls { listed: Set.of(codes.map(code => Recall { product: "corn", code })) }
  flagged = recalls.lookalikes(codes.map(code => Lot { product: "beans", code }))
  Map.of(flagged.keys(), lot => (lot.code, Set.of(flagged[lot].map(recall => recall.code))))
}

const frames = [("", ""), ("B", ""), ("7", ""), ("7", "7"), ("7", "B")]

test "typing O for 0, or L for 1, never hides a lookalike, and either code may be the recalled one" {
  (before, after) = each(frames)
  like = likeness(codes_between(before, after))
  for code, similar in like {
    expect similar.all(other => like[other].has(code))
    for at, byte in code.bytes {
      if byte is not ('0' | '1') { continue }
      mistyped = "{code[..at]}{if byte == '0' { "O" } else { "L" }}{code[at + 1..]}"
      expect like[mistyped].has_all(similar)
    }
  }
}

// A code as it reads at a glance, with no punctuation and no zeros at its start.
fn glanced_at(code: Str) -> Text {
  digits = code.replace("O", "0").replace("L", "1").replace("-", "")
  digits[digits.skip(0, "0")..]
}

// A code with each run of digits written as a number, or left out if it's 0.
fn renumbered(code: Str) -> Text {
  code.bytes
    .chunks_by(byte => byte.is_digit())
    .map(run => run[run.skip(0, "0")..].utf8_lossy())
    .join("")
}

test "codes that read the same are flagged, whether their numbers are padded as typed or not at all" {
  (before, after) = each(frames)
  codes = codes_between(before, after)
  like = likeness(codes)
  is_renumbered = each(false, true)
  for _, same in codes.group_by(
    code => glanced_at(if is_renumbered { renumbered(code) } else { code })
  ) {
    group = Set.of(same)
    expect same.all(code => like[code].has_all(group))
  }
}

test "the recalls that a code reads the same as are named before those that are padded differently" {
  lot = Lot { product: "beans", code: "B-07" }
  expect parse("lot B-7\nlot BO7\nlot B-007\nlot B07")
      .lookalikes([lot])[lot]
      .map(recall => recall.code)
    == ["BO7", "B07", "B-7", "B-007"]
}
