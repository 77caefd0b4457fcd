// The words and punctuation that all the input files share, and mistakes that point into a file.
import scan
import unicode

// `at` is an offset in bytes.
pub data Mistake { at: Size, message: Text }

pub fn mistake(at: Size, message: Str) -> Mistake { Mistake { at, message } }

// Shows a mistake as FILE:LINE:COLUMN and the message, above the line with a mark under the place.
pub fn Mistake.show(self, file_name: Str, text: Str) -> Text {
  before = text[..@at]
  start = if before.find_last('\n') is some(newline) { newline + 1 } else { 0 }
  line = text[start..].cut('\n').0.trim_suffix("\r")
  lead = text[start..@at]
  heading = "{file_name}:{before.count("\n") + 1}:{lead.char_count() + 1}: {@message}"
  "{heading}\n  {visible(line)}\n  {" ".repeat(unicode.display_width(visible(lead)))}^"
}

fn visible(text: Str) -> Text {
  var shown = ""
  for c in text.chars {
    shown.push_char(if c == '\t' { ' ' } else if is_visible(c) { c } else { '\u{fffd}' })
  }

  shown
}

// A character that can't be seen could make a recall differ from the lot that it seems to name.
fn is_visible(c: Char) -> Bool {
  unicode.is_printable(c) and not unicode.is_default_ignorable(c)
}

// Some editors begin a file with a byte-order mark.
pub fn without_bom(bytes: [u8]) -> [u8] { bytes.strip_prefix("\u{feff}") else bytes }

pub fn decode(file: [u8]) -> Text {
  bytes = without_bom(file)
  if bytes.utf8() is some(text) { return text }
  var at: Size = 0
  while bytes.decode_char(at) is some((_, size)) { at += size }
  fail mistake(at, "this isn't UTF-8 text")
}

const blanks = ascii_set(" \t\r")
const spacing = ascii_set(" \t\r\n")
const word_ends = ascii_set(" \t\r\n\{},=\"#")
const quote_ends = ascii_set("\"\r\n")

// Says whether a name can be written without quotes.
pub fn is_one_word(name: Str) -> Bool { name.find_in(word_ends) is none }

// `text` is a word, a piece of punctuation, or what's between quotes. At the end of a line it's
// "\n", and at the end of the file it's empty.
pub data Token { form: Form, text: Text, at: Size }
pub type Form = word | quoted | punctuation | line_end | file_end

pub fn Token.is_word(self, word: Str) -> Bool {
  @form is :word and @text.equals_no_case_ascii(word)
}

// Holds one token of lookahead, which is `next`.
pub type Reader { scanner: scan.Scanner, pub readonly next: Token }

pub fn Reader.new(text: Str) -> Reader {
  var scanner = scan.new(text)
  next = scan_token(edit scanner)
  Reader { scanner, next }
}

pub fn Reader.advance(edit self) -> Token { replace(edit @next, scan_token(edit @scanner)) }

// Makes the next word go on past each comma that has a digit straight after it, as in `1,080`. Only
// the parser knows that the word is a number, and not a lot code or a label that ends at the comma.
pub fn Reader.join_digit_groups(edit self) {
  while @scanner.rest.bytes is [',', '0'..='9', ..] {
    _ = @scanner.eat(",")
    @next.text.add(",{scan_token(edit @scanner).text}")
  }
}

// Passes the next token if it's this keyword, in any case, or this punctuation.
pub fn Reader.eat(edit self, text: Str) -> Bool {
  if @next.form is not (:word | :punctuation) or not @next.text.equals_no_case_ascii(text) {
    return false
  }

  _ = @advance()
  true
}

pub fn Reader.need(edit self, text: Str) {
  if not @eat(text) { fail @expected("`{text}`") }
}

// Reads a word, or any words in quotes.
pub fn Reader.name(edit self, what: Str) -> Token {
  if @next.form is not (:word | :quoted) { fail @expected(what) }
  @advance()
}

// Skips blank lines and comments, and returns false at the end of the file.
pub fn Reader.find_line(edit self) -> Bool {
  while @next.form is :line_end { _ = @advance() }
  @next.form is not :file_end
}

pub fn Reader.is_at_line_end(self) -> Bool { @next.form is :line_end | :file_end }

pub fn Reader.need_line_end(self) {
  if not @is_at_line_end() { fail @expected("the end of the line") }
}

pub fn Reader.expected(self, what: Str) -> Mistake {
  found = match @next.form {
    :word | :punctuation => "`{@next.text}`"
    :quoted => "`\"{@next.text}\"`"
    :line_end => "the end of the line"
    :file_end => "the end of the file"
  }

  mistake(@next.at, "expected {what}, but found {found}")
}

// Says whether a file has only comments and blank lines.
pub fn says_nothing(text: Str) -> Bool {
  var reader = Reader(text)
  not reader.find_line()
}

fn scan_token(edit scanner: scan.Scanner) -> Token {
  starts_line = scanner.offset() == 0 or scanner.text[scanner.offset() - 1] == '\n'
  scanner.skip_while(blanks)
  at = scanner.offset()
  if scanner.eat("#") {
    // If any `#` began a comment, lots B #1 and B #2 would both be read as lot B.
    if not starts_line and scanner.peek_byte() is some(byte) and not spacing.has(byte) {
      fail stray_hash(at)
    }

    skip_comment(edit scanner)
  }

  if scanner.is_at_end() { return Token { form: :file_end, text: "", at } }
  if scanner.eat("\n") { return Token { form: :line_end, text: "\n", at } }
  if scanner.eat("\{") or scanner.eat("}") or scanner.eat(",") or scanner.eat("=") {
    return Token { form: :punctuation, text: scanner.text_since(at), at }
  }

  if scanner.eat("\"") {
    quoted = scanner.eat_until_one_of(quote_ends)
    if not scanner.eat("\"") { fail mistake(at, "this quote isn't closed on its line") }
    check_visible(quoted, at + 1)
    if quoted.is_blank() { fail mistake(at, "a name can't be blank") }
    return Token { form: :quoted, text: quoted.words().list().join(" "), at }
  }

  word = scanner.eat_until_one_of(word_ends)
  check_visible(word, at)

  // If this began a comment, lots B#1 and B#2 would both be read as lot B.
  if scanner.peek_byte() == '#' { fail stray_hash(scanner.offset()) }

  Token { form: :word, text: word, at }
}

fn stray_hash(at: Size) -> Mistake {
  mistake(at, "put a name with `#` in quotes, or a space on each side of a comment's `#`")
}

fn skip_comment(edit scanner: scan.Scanner) {
  start = scanner.offset()
  comment = scanner.eat_until('\n').trim_end()

  // An editor may show a new line here, and a recall on that line mustn't pass for a comment.
  for (offset, c) in unicode.char_indices(comment) {
    if c is '\r' | '\u{b}' | '\u{c}' | '\u{85}' | '\u{2028}' | '\u{2029}' {
      fail mistake(start + offset, "lines have to end with LF or CR LF")
    }
  }
}

fn check_visible(text: Str, at: Size) {
  for (offset, c) in unicode.char_indices(text) {
    if not is_visible(c) {
      fail mistake(at + offset, "remove the unprintable character U+{Int(c).hex(4).upper_ascii()}")
    }
  }
}
