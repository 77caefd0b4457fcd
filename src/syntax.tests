fn tokens_of(text: Str) -> List<Text> {
  var reader = Reader(text), tokens = List<Text>()
  while reader.next.form is not :file_end { tokens.push(reader.advance().text) }
  tokens
}

fn first_mistake(text: Str) -> Text {
  _ = tokens_of(text) catch e { return e.show("f", text) }
  "no mistake"
}

test "text is split into words, quoted names and punctuation" {
  expect tokens_of("2 case\{6 \" black  beans\",x}=12 # a note\r\nB-1.5")
    == ["2", "case", "\{", "6", "black beans", ",", "x", "}", "=", "12", "\n", "B-1.5"]
}

test "a mistake gives its line and column, and marks the place" {
  expect first_mistake("one\r\n\t豆 \"open\r\nthree")
    == "f:2:4: this quote isn't closed on its line\n   豆 \"open\n      ^"
}

test "what could hide or change a name is refused" {
  expect first_mistake("B\u{200b}1").starts_with("f:1:2: remove the unprintable character U+200B")
  expect first_mistake("\"B\u{a0}1\"").starts_with("f:1:3: remove the unprintable character U+00A0")
  expect first_mistake("lot B#1").starts_with("f:1:6: put a name with `#` in quotes")
  expect first_mistake("# recalls\rlot B").starts_with("f:1:10: lines have to end with LF or CR LF")
  expect first_mistake("\" \"").starts_with("f:1:1: a name can't be blank")
}

test "an invisible letter is refused, and so is any line break that a comment could hide" {
  expect first_mistake("B\u{3164}1").starts_with("f:1:2: remove the unprintable character U+3164")
  line_break = each("\u{b}", "\u{c}", "\u{85}", "\u{2028}", "\u{2029}")
  expect first_mistake("# recalls{line_break}lot B")
    .starts_with("f:1:10: lines have to end with LF")
}

// Whatever a `#` hides is lost without a word, so it has to be plain that it's a comment.
test "text is dropped just after a `#` that starts its line or stands apart" {
  earlier = each("", "x\n", "x # note\r\n")
  lead = each("", " \t", "B", "B ", "B\t", "B\r", "\"B\"", "\"B\" ", "\{", "} ", "5,", "= ")
  rest = each("", " ", " 1", "\tnote #2", "1", "note", "# note", "\"1\"", "}", "é")
  ending = each("", "\ny", "\r\ny")
  text = "{earlier}{lead}#{rest}{ending}"
  stands_apart = lead != "B" and (rest == "" or rest.starts_with(" ") or rest.starts_with("\t"))
  if lead.is_blank() or stands_apart {
    expect tokens_of(text) == tokens_of("{earlier}{lead}{ending}")
  } else {
    expect first_mistake(text)
      .starts_with("f:{earlier.count("\n") + 1}:{lead.size + 1}: put a name with `#` in quotes")
  }
}

test "any text is split or refused, without a panic" (text: Text) { _ = first_mistake(text) }
