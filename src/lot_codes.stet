// Which lot codes could be typings of one another.
//
// No slip adds or drops a letter or digit other than a zero, so those marks have to agree. What's
// left is to compare the zeros and punctuation in each gap between them.

// A code without its punctuation and leading zeros, and with the letters that look like digits as
// those digits.
pub fn outline(code: [u8]) -> List<u8> {
  var kept = List<u8>()
  for byte in code {
    if is_mark(byte) or (is_zero(byte) and not kept.is_empty()) { kept.push(read_as(byte)) }
  }

  kept
}

// Codes can only be alike if these are equal.
pub fn marks(code: [u8]) -> List<u8> {
  code.filter_map(byte => if is_mark(byte) { read_as(byte) } else { none })
}

pub fn are_alike(one: [u8], other: [u8]) -> Bool {
  if marks(one) != marks(other) { return false }
  other_gaps = gaps(other)
  for at, gap in gaps(one) {
    if not gap.matches(other_gaps[at]) { return false }
  }

  true
}

fn read_as(byte: u8) -> u8 {
  match byte {
    'O' => '0'
    'I' | 'L' => '1'
    else => byte
  }
}

fn is_zero(byte: u8) -> Bool { read_as(byte) == '0' }

fn is_mark(byte: u8) -> Bool { (byte.is_digit() or byte.is_letter()) and not is_zero(byte) }

// What lies between two marks, or at either end of a code. Of its `zeros`, which include each O,
// from `fewest` to `most` aren't padding. That depends on whether an O, I or L is really a letter,
// and on which punctuation was meant.
type Gap { zeros: Int, fewest: Int, most: Int, is_punctuated: Bool, may_start_number: Bool }

fn gaps(code: [u8]) -> List<Gap> {
  var found = List<Gap>(), start: Size = 0, follows_digit = false
  for at, byte in code {
    if not is_mark(byte) { continue }
    found.push(Gap(code[start..at], follows_digit, precedes_digit: read_as(byte).is_digit()))
    start = at + 1
    follows_digit = byte.is_digit()
  }

  found + [Gap(code[start..], follows_digit, precedes_digit: false)]
}

fn Gap.new(text: [u8], follows_digit: Bool, precedes_digit: Bool) -> Gap {
  zeros = text.count(byte => is_zero(byte))
  last_punctuation = text.find_last_where(byte => not is_zero(byte))
  sure_padding = if last_punctuation is some(at) {
    text[at..].count(byte => byte == '0')
  } else {
    0
  }

  // The number before the gap goes on at least as far as the first punctuation or O. That O stays
  // even if it's a letter, but the zeros after it may be padding.
  number_end = if follows_digit { text.skip(0, "0") } else { 0 }
  fewest = if follows_digit and text.get(number_end) == 'O' { number_end + 1 } else { number_end }
  may_end_number = not follows_digit or number_end < text.size
  Gap {
    zeros,
    fewest,
    most: zeros - sure_padding,
    is_punctuated: last_punctuation is not none,
    may_start_number: may_end_number and (precedes_digit or fewest < zeros),
  }
}

fn Gap.matches(self, other: Gap) -> Bool {
  @zeros == other.zeros
    or max(@fewest, other.fewest) <= min(@most, other.most)
    or @runs_together(other)
    or other.runs_together(self)
}

// Says whether this could be the other gap with a padded number run into what's before it, as in
// 2401 for 24-1, or 107 for L7.
fn Gap.runs_together(self, other: Gap) -> Bool {
  not @is_punctuated and other.may_start_number and @zeros >= other.fewest
}
