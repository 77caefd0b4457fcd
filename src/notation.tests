import ./samples { beans, cases, corn, loose, packs }

fn parsed(text: Str) -> Stack {
  var reader = Reader(text)
  stack = read_stack(edit reader)
  reader.need_line_end()
  stack
}

fn refusal(text: Str) -> Text {
  _ = parsed(text) catch e { return e.show("f", text).lines()[0] }
  "accepted"
}

test "packages nest with `of` or with braces" {
  expected = cases(40, [packs(4, [loose(6, beans)])])
  expect parsed("40 cases of 4 packs of 6 beans lot A = 960") == expected
  expect parsed("40 CASE \{\n 4 pack \{ 6 Beans LOT a } = 24\n}") == expected
}

test "a mixed package is the same however it's listed" {
  expected = cases(1, [loose(6, beans), loose(2, corn)])
  expect parsed("1 case of \{ 2 corn lot A, 6 beans lot A }") == expected
  expect parsed("1 case \{ 1 beans lot A, 2 corn lot A, 5 beans lot A, }") == expected
}

test "an accent can be typed either way" {
  expect parsed("1 jalapen\u{303}os lot A") == parsed("1 JALAPEÑOS lot A")
}

test "what's written reads back the same" {
  text = each(
    "2 boxes of \{ 6 \"black beans\" lot \"L 1#2\", 1 pack of 2 jalapeños lot 7 }",
    "1 case of 3 \"bags\" lot LOT",
    "3 \"lot\" lot 1",
  )

  expect stack_text(parsed(text)) == text
}

test "each kind of package keeps its name" {
  (one, several) = each(
    ("pallet", "pallets"),
    ("box", "boxes"),
    ("case", "cases"),
    ("pack", "packs"),
    ("bag", "bags"),
    ("carton", "cartons"),
    ("crate", "crates"),
    ("tray", "trays"),
  )

  text = "2 {several} of 1 {one} of 3 \"{one}\" lot A"
  expect stack_text(parsed(text)) == text
}

// A worker or a later file has only the printed name to tell one lot from another.
test "any name that's accepted is written so that it reads back the same" (name: Text) {
  for text in ["1 \"{name}\" lot A", "1 beans lot \"{name}\""] {
    stack = parsed(text) catch _ { continue }
    expect parsed(stack_text(stack)) == stack
  }
}

test "a name with punctuation of the notation in it is quoted" {
  mark = each("\{", "}", ",", "=", "#", " ")
  text = "1 \"a{mark}b\" lot \"A{mark}B\""
  expect stack_text(parsed(text)) == text
}

test "malformed goods are refused" {
  expect refusal("0 beans lot A") == "f:1:1: a count has to be at least 1"
  expect refusal("-1 beans lot A") == "f:1:1: expected a count, but found `-1`"
  expect refusal("2.5 beans lot A") == "f:1:1: expected a count, but found `2.5`"
  expect refusal("0,000 beans lot A") == "f:1:1: a count has to be at least 1"
  expect refusal("1, 200 beans lot A") == "f:1:2: expected a product, but found `,`"
  expect refusal("6 lot A") == "f:1:3: expected a product, but found `lot`"
  expect refusal("6 cases beans lot A") == "f:1:9: expected `of` or `\{`, but found `beans`"
  expect refusal("4 sleeves of 6 beans lot A")
    == "f:1:11: expected `lot` (a product of several words goes in quotes), but found `of`"
  expect refusal("6 beans lot") == "f:1:12: expected a lot code, but found the end of the file"
  expect refusal("6 beans lot B–1")
    == "f:1:13: a lot code can only have ASCII letters, digits and punctuation"
  expect refusal("2 cases \{}") == "f:1:9: a package with no label can't be empty"
  expect refusal("2 cases \{\n6 beans lot A\n") == "f:1:9: this `\{` is never closed"
  expect refusal("2 cases \{ 6 beans lot A 1 }")
    == "f:1:25: expected `,`, `}` or the end of the line, but found `1`"
}

test "a stated total has to be right" {
  expect refusal("4 cases of 6 beans lot A = 25")
    == "f:1:28: the total is given as 25, but the counts come to 24"
}

test "what's too large or too deep to count is refused" {
  text = each(
    "9223372036854775808 beans lot A",
    "9,223,372,036,854,775,808 beans lot A",
    "4294967296 cases of 2147483648 beans lot A",
    "1 case \{ 9223372036854775807 beans lot A, 1 beans lot A }",
  )

  expect refusal(text).starts_with("f:1:1: this makes more than 9,223,372,036,854,775,807 units")
  expect refusal("1 case of ".repeat(1000) + "1 beans lot A") == "accepted"
  expect refusal("1 case of ".repeat(1001) + "1 beans lot A")
    == "f:1:10011: this is nested more than 1000 deep"
}

test "an agency can be named by itself just if a file can name it, and reads back the same" (
  name: Text,
) {
  if name.has('"') {
    expect agency_named(name) is none
    return
  }

  in_file = parsed("1 \"{name}\" lot A") catch _ {
    expect agency_named(name) is none
    return
  }

  agency = agency_named(name) else panic("a file holds this name")
  expect parsed("1 {agency_text(agency)} lot A") == in_file
}
