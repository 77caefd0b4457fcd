// Reads and writes goods, as in `40 cases of 4 packs of 6 beans lot B-101`. The sheets write goods
// as a stock file does, so that they can be copied into one. A file of recalls is stricter, since
// it refuses bullets: there the sheets' `409 lot N` has to be `"409" lot N`.
//
// Names are folded to one case as they're read, and are compared exactly from then on.
import unicode
import ./goods { Count, Goods, Kind, Lot, Stack, total_units }
import ./packing
import ./syntax { Reader, Token, is_one_word, mistake }

// The parser recurses, so this keeps it within the stack.
pub const max_nesting = 1000

pub fn kind_named(token: Token) -> Kind? {
  Kind.all.first_where(kind => token.is_word(kind.name) or token.is_word(kind.plural))
}

pub fn read_count(edit reader: Reader) -> Count {
  number = next_number(edit reader)
  count = Count.of(number) else fail mistake(reader.next.at, "a count has to be at least 1")
  _ = reader.advance()
  count
}

// Returns the number that comes next, without passing it. It may have commas, as in `1,080`.
fn next_number(edit reader: Reader) -> Int {
  if reader.next.form is not :word or not is_digits(reader.next.text) {
    fail reader.expected("a count")
  }

  reader.join_digit_groups()
  token = reader.next
  groups = token.text.split(',').list()
  if groups.size > 1 and not are_thousands(groups) {
    fail mistake(
      token.at,
      "a comma in a number goes between groups of three digits, as in 1,080,"
        + " and one after a number needs a space",
    )
  }

  groups.join("").to_int() else fail too_many(token.at)
}

fn are_thousands(groups: [Str]) -> Bool {
  groups[0].size <= 3 and groups[1..].all(group => group.size == 3 and is_digits(group))
}

fn is_digits(text: [u8]) -> Bool { text.all(byte => byte.is_digit()) }

pub fn too_many(at: Size) -> syntax.Mistake {
  mistake(at, "this makes more than {Int.max_value().with_commas()} units, which can't be counted")
}

pub fn too_deep(at: Size) -> syntax.Mistake {
  mistake(at, "this is nested more than {max_nesting} deep")
}

pub fn read_product(edit reader: Reader) -> Text { read_name(edit reader, "a product") }

pub fn read_agency(edit reader: Reader) -> Text { read_name(edit reader, "an agency") }

// Reads a name that's given by itself, as if it were in quotes. Returns none if no file could hold
// it.
pub fn agency_named(name: [u8]) -> Text? {
  if name.has('"') { return none }
  text = "\"{try name.utf8()}\""
  var reader = Reader(text) catch _ { return none }
  read_agency(edit reader) catch _ { return none }
}

fn read_name(edit reader: Reader, what: Str) -> Text {
  if reader.next.is_word("lot") or kind_named(reader.next) is not none {
    fail reader.expected(what)
  }

  unicode.name_key(reader.name(what).text)
}

// Reads `lot CODE`.
pub fn read_lot_code(edit reader: Reader) -> Text {
  if not reader.eat("lot") {
    fail reader.expected("`lot` (a product of several words goes in quotes)")
  }

  read_code(edit reader, "a lot code")
}

// Codes are ASCII, so that a look-alike letter or dash that was pasted in can't make two of one.
pub fn read_code(edit reader: Reader, what: Str) -> Text {
  token = reader.name(what)
  if not token.text.is_ascii() {
    fail mistake(token.at, "{what} can only have ASCII letters, digits and punctuation")
  }

  token.text.upper_ascii()
}

// Reads a stack, and the `= TOTAL` that may follow it.
pub fn read_stack(edit reader: Reader, depth: Int = 0) -> Stack {
  at = reader.next.at
  stack = read_counted(edit reader, depth)
  check_stated_total(edit reader, total_units([stack]) else fail too_many(at))
  stack
}

pub fn check_stated_total(edit reader: Reader, actual: Int) {
  if not reader.eat("=") { return }
  at = reader.next.at
  stated = next_number(edit reader)
  _ = reader.advance()
  if stated != actual {
    fail mistake(at, "the total is given as {stated}, but the counts come to {actual}")
  }
}

// Reads the rest of a list whose `{` is at `opened_at`. Commas or new lines separate its entries.
pub fn read_list<E>(edit reader: Reader, opened_at: Size, read_entry: fn(edit Reader) fails E) {
  loop {
    if not reader.find_line() { fail mistake(opened_at, "this `\{` is never closed") }
    if reader.eat("}") { return }
    read_entry(edit reader)
    if reader.eat("}") { return }
    if not reader.eat(",") and not reader.is_at_line_end() {
      fail reader.expected("`,`, `}` or the end of the line")
    }
  }
}

fn read_counted(edit reader: Reader, depth: Int) -> Stack {
  at = reader.next.at
  if depth > max_nesting { fail too_deep(at) }
  count = read_count(edit reader)
  if kind_named(reader.next) is some(kind) {
    _ = reader.advance()
    inner = read_inside(edit reader, depth + 1)
    if total_units(inner) is none { fail too_many(at) }
    return Stack { count, goods: :package(kind, in_standard_order(inner)) }
  }

  product = read_product(edit reader)
  Stack { count, goods: :unit(Lot { product, code: read_lot_code(edit reader) }) }
}

fn read_inside(edit reader: Reader, depth: Int) -> List<Stack> {
  has_of = reader.eat("of")
  opened_at = reader.next.at
  if not reader.eat("\{") {
    if not has_of { fail reader.expected("`of` or `\{`") }
    return [read_counted(edit reader, depth)]
  }

  var inner = List<Stack>()
  read_list(edit reader, opened_at, (edit entry) => inner.push(read_stack(edit entry, depth)))
  if inner.is_empty() {
    fail mistake(opened_at, "a package with no label can't be empty")
  }

  inner
}

// Packages with the same contents have to be equal, however those were listed.
fn in_standard_order(take stacks: List<Stack>) -> List<Stack> {
  claim every lot: Lot {
    goods.units_among(result, lot) == goods.units_among(old stacks, lot)
  }

  if stacks.size == 1 { return stacks }
  var merged = List<Stack>()
  packing.add_all(edit merged, stacks)
  merged.sort_by(stack => stack_text(Stack { count: 1, goods: stack.goods }))
  merged
}

pub fn stack_text(stack: Stack) -> Text {
  match stack.goods {
    :unit(lot) => "{stack.count} {lot_text(lot)}"
    :package(kind, inner) => {
      packages = "{stack.count} {if stack.count == 1 { kind.name } else { kind.plural }}"
      if inner is [only] { return "{packages} of {stack_text(only)}" }
      "{packages} of \{ {inner.map(each => stack_text(each)).join(", ")} }"
    }
  }
}

pub fn lot_text(lot: Lot) -> Text { "{product_text(lot.product)} lot {code_text(lot.code)}" }

pub fn product_text(product: Str) -> Text { name_text(product) }

pub fn agency_text(agency: Str) -> Text { name_text(agency) }

fn name_text(name: Str) -> Text {
  is_lot_or_kind = name == "lot" or Kind.all.any(kind => name == kind.name or name == kind.plural)
  if is_lot_or_kind { "\"{name}\"" } else { quoted_unless_one_word(name) }
}

// Writes a lot code or a label.
pub fn code_text(code: Str) -> Text { quoted_unless_one_word(code) }

fn quoted_unless_one_word(text: Str) -> Text {
  if is_one_word(text) { text } else { "\"{text}\"" }
}
