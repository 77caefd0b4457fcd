// Most of these go through `Recalls.lookalikes`, so that they also check how it narrows its search.
import ./goods { Lot }
import ./recalls { Recall, Recalls, parse }
import ./samples { warehouse_of }

// The ways in which the gaps match, where two codes differ.
fn ways_to_match(one: Str, other: Str) -> List<Text> {
  var ways = List<Text>()
  for at, gap in gaps(one) {
    other_gap = gaps(other)[at]
    if gap.text == other_gap.text { continue }
    if gap.has_same_zeros(other_gap) { ways.push("same zeros") }
    if gap.may_differ_by_padding(other_gap) { ways.push("padding") }
    if gap.runs_together(other_gap) or other_gap.runs_together(gap) { ways.push("run together") }
  }

  ways
}

test "each way for gaps to match has a pair of codes that needs it" {
  expect ways_to_match("1-005", "10-05") == ["same zeros"]
  expect ways_to_match("B-07", "B-7") == ["padding"]
  expect ways_to_match("2401", "24-1") == ["run together"]
  expect ways_to_match("107", "L7") == ["run together"]
}

// The other examples in the module's comments.
test are_alike {
  "B-1O1", "B-101"     => true
  "B101", "B-101"      => true
  "L07", "L7"          => true
  "24-I", "2401"       => true
  "7O05", "7O5"        => true
  "7-O05", "7O-5"      => true
  "B-7-00", "B-70"     => true
  "B-70", "B-7"        => false
  "B-7O", "B-7"        => false
  "B-7-01", "B-70-001" => false
  "17", "107"          => false
  "B-7-A", "B-70A"     => false
}

fn resembles(stocked: Str, recalled: Str) -> Bool {
  lots = warehouse_of("box M \{ 1 {stocked} }").stock.holdings().map(held => held.lot)
  not parse(recalled).lookalikes(lots).is_empty()
}

test "near misses are noticed" {
  expect resembles(
    "beans lot B-101",
    each("beans lot B101", "lot b-lOI", "bean lot B-101", "lot B-101."),
  )
  expect resembles("beans lot 0042", "beans lot 42")
  expect not resembles("beans lot B-101", each("beans lot B-101", "beans lot B-102", "lot B-11"))
}

test "zeros before a number in the middle of a code don't hide a near miss" {
  expect resembles("beans lot B-007", "beans lot B-7")
}

type Zeros = Int where 0 <= it <= 3

test "a number in a code is flagged however it's padded, and another number isn't" (
  number: u8,
  other: u8,
  stamped_zeros: Zeros,
  noticed_zeros: Zeros,
) {
  (before, after) =
    each(("", ""), ("B", ""), ("B-", "X"), ("L", ""), ("O", ""), ("24-", "-05"), ("A 10/", ""))
  stocked = "beans lot \"{before}{"0".repeat(stamped_zeros)}{number}{after}\""
  for noticed in [number, other] {
    recalled = "beans lot \"{before}{"0".repeat(noticed_zeros)}{noticed}{after}\""
    expect resembles(stocked, recalled) == (noticed == number and recalled != stocked)
  }
}

test "a code is flagged wherever it's punctuated, even if that puts a zero first in a number" {
  code = "B10200"
  at = each(0..=code.size)
  punctuated = "lot {code[..at]}-{code[at..]}"
  expect resembles("beans lot {code}", punctuated)
  expect resembles("beans {punctuated}", "lot {code}")
}

test "slips that are flagged alone are flagged together, whichever code is recalled" {
  (one, other) = each(
    ("B-O7", "B-7"),
    ("B-7", "B-OO7"),
    ("24-O1-05", "24-1-5"),
    ("B-0I0", "B-10"),
    ("B-1-01", "B-0101"),
    ("L07", "L7"),
    ("LO7", "L7"),
    ("107", "L7"),
    ("240105", "24-1-5"),
    ("B-7-00", "B-70"),
    ("B-7-0-05", "B-70-5"),
    ("B-1-01", "B-010-1"),
  )

  expect resembles("beans lot {one}", "beans lot {other}")
  expect resembles("beans lot {other}", "beans lot {one}")
}

test "a zero at the end of a number, or inside it, makes another number" {
  (one, other) = each(
    ("B-70", "B-7"),
    ("B-7O", "B-7"),
    ("B-70", "B-7."),
    ("B-7O", "B-700"),
    ("B-70-1", "B-7-1"),
    ("B-70A", "B-7-A"),
    ("B-1O1", "B-11"),
    ("107", "17"),
    ("24-10-05", "24-1-05"),
  )

  expect not resembles("beans lot {one}", "beans lot {other}")
  expect not resembles("beans lot {other}", "beans lot {one}")
}

// How one part of a code was typed. Each bit of `swaps` stands for one character.
data Typing { zeros: Zeros, swaps: u8 }
type Number = Int where 1 <= it <= 1100
type Letter = b | i | l | o
type Part = number(Number) | letter(Letter)

// The careful typist leaves it plain where each number begins, and the careless one may not.
data Typed { part: Part, careful: Typing, careless: Typing, is_run_on: Bool }
type TypedCode = List<Typed> where 1 <= it.size <= 4

fn typed(part: Part, typing: Typing) -> Text {
  meant = match part {
    :number(number) => "{"0".repeat(typing.zeros)}{number}"
    :letter(letter) => letter.name.upper_ascii()
  }

  var text = ""
  for at, c in meant.char_list() {
    text.push_char(match c {
      _ if (typing.swaps >> at) % 2 == 0 => c
      '0' => 'O'
      '1' => if at % 2 == 0 { 'I' } else { 'L' }
      'O' => '0'
      'I' | 'L' => '1'
      else => c
    })
  }

  text
}

test "two typings of one code are flagged, with any mix of slips" (code: TypedCode) {
  careful = code.map(each_one => typed(each_one.part, each_one.careful)).join("-")
  careless = code
    .map(
      each_one => typed(each_one.part, each_one.careless)
        + if each_one.is_run_on { "" } else { " " }
    )
    .join("")
  expect resembles("beans lot {careful}", "corn lot \"{careless}\"")
  expect resembles("beans lot \"{careless}\"", "corn lot {careful}")
}

// Every code that has up to four zeros, ones, their lookalikes and dashes in this frame.
fn codes_between(before: Str, after: Str) -> List<Text> {
  var middles: List<Text> = [""]
  for _ in 0..4 {
    middles = [""] + middles.flat_map(middle => "0O1L-".char_list().map(c => "{middle}{c}"))
  }

  middles.map(middle => "{before}{middle}{after}")
}

// For each of the codes, those whose recall would flag it.
fn likeness(codes: [Text]) -> Map<Text, Set<Text>> {
  all_recalled = Recalls { listed: Set.of(codes.map(code => Recall { product: "corn", code })) }
  flagged = all_recalled.lookalikes(codes.map(code => Lot { product: "beans", code }))
  Map.of(flagged.keys(), lot => (lot.code, Set.of(flagged[lot].map(recall => recall.code))))
}

const frames = [("", ""), ("B", ""), ("7", ""), ("7", "7"), ("7", "B")]

test "typing O for 0, or L for 1, never hides a lookalike, and either code may be the recalled one" {
  (before, after) = each(frames)
  like = likeness(codes_between(before, after))
  for code, similar in like {
    expect similar.all(other => like[other].has(code))
    for at, byte in code.bytes {
      if byte is not ('0' | '1') { continue }
      mistyped = "{code[..at]}{if byte == '0' { "O" } else { "L" }}{code[at + 1..]}"
      expect like[mistyped].has_all(similar)
    }
  }
}

// A code as it reads at a glance, with no punctuation and no zeros at its start.
fn glanced_at(code: Str) -> Text {
  digits = code.replace("O", "0").replace("L", "1").replace("-", "")
  digits[digits.skip(0, "0")..]
}

// A code with each run of digits written as a number, or left out if it's 0.
fn renumbered(code: Str) -> Text {
  code.bytes
    .chunks_by(byte => byte.is_digit())
    .map(run => run[run.skip(0, "0")..].utf8_lossy())
    .join("")
}

test "codes that read the same are flagged, whether their numbers are padded as typed or not at all" {
  (before, after) = each(frames)
  codes = codes_between(before, after)
  like = likeness(codes)
  is_renumbered = each(false, true)
  for _, same in codes.group_by(
    code => glanced_at(if is_renumbered { renumbered(code) } else { code })
  ) {
    group = Set.of(same)
    expect same.all(code => like[code].has_all(group))
  }
}

test "the recalls that a code reads the same as are named before those that are padded differently" {
  lot = Lot { product: "beans", code: "B-07" }
  expect parse("lot B-7\nlot BO7\nlot B-007\nlot B07")
      .lookalikes([lot])[lot]
      .map(recall => recall.code)
    == ["BO7", "B07", "B-7", "B-007"]
}
