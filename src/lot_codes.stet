// Which lot codes could be typings of one another. These slips are allowed for, in any mix:
// - O is typed for 0, or I or L for 1, as in B-1O1 for B-101.
// - Punctuation or a space is added, dropped or moved, as in B101 for B-101.
// - A number is padded with zeros, as in B-07 for B-7.
//
// No slip adds or drops a letter or digit other than 0 or O, so we call those a code's anchors, and
// they have to agree. What's left is to compare the zeros and punctuation in the gaps around them.
// B-070 has the anchors B and 7, and the gaps "", "-0" and "0".

pub fn are_alike(one: [u8], other: [u8]) -> Bool {
  if anchors(one) != anchors(other) { return false }
  other_gaps = gaps(other)
  for at, gap in gaps(one) {
    if not gap.matches(other_gaps[at]) { return false }
  }

  true
}

// Codes can only be alike if these are equal.
pub fn anchors(code: [u8]) -> List<u8> {
  code.filter_map(byte => if is_anchor(byte) { read_as(byte) } else { none })
}

fn is_anchor(byte: u8) -> Bool { (byte.is_digit() or byte.is_letter()) and not is_zero(byte) }

fn is_zero(byte: u8) -> Bool { read_as(byte) == '0' }

// Undoes the slip of typing a letter for the digit that it looks like.
fn read_as(byte: u8) -> u8 {
  match byte {
    'O' => '0'
    'I' | 'L' => '1'
    else => byte
  }
}

// The zeros and punctuation between two anchors, or at either end of a code.
type Gap {
  text: [u8],
  follows_digit: Bool,   // An I or L doesn't count, since it may be a letter, as in L07 for L7.
  precedes_digit: Bool,  // An I or L counts, since it may be a 1, as in 24-I for 2401.
}

fn gaps(code: [u8]) -> List<Gap> {
  var found = List<Gap>(), start: Size = 0, follows_digit = false
  for at, byte in code {
    if not is_anchor(byte) { continue }
    precedes_digit = read_as(byte).is_digit()
    found.push(Gap { text: code[start..at], follows_digit, precedes_digit })
    start = at + 1
    follows_digit = byte.is_digit()
  }

  found.push(Gap { text: code[start..], follows_digit, precedes_digit: false })
  found
}

fn Gap.matches(self, other: Gap) -> Bool {
  @has_same_zeros(other)
    or @may_differ_by_padding(other)
    or @runs_together(other)
    or other.runs_together(self)
}

// Allows for punctuation that has moved among the zeros, as in 1-005 for 10-05.
fn Gap.has_same_zeros(self, other: Gap) -> Bool { @zeros() == other.zeros() }

// Allows for padding, as in B-07 for B-7. A zero that isn't padding is significant, and the gaps
// match if they could have equally many of those.
fn Gap.may_differ_by_padding(self, other: Gap) -> Bool {
  max(@fewest_significant(), other.fewest_significant())
    <= min(@most_significant(), other.most_significant())
}

// Allows for a number of the other code that's padded here, and also run into the one before it, as
// in 2401 for 24-1, or 107 for L7. Its padding then looks significant.
fn Gap.runs_together(self, other: Gap) -> Bool {
  @text.all(byte => is_zero(byte))
    and other.may_start_number()
    and @zeros() >= other.fewest_significant()
}

// Each O counts too.
fn Gap.zeros(self) -> Int { @text.count(byte => is_zero(byte)) }

// The zeros that carry on the number before the gap can't be padding, so neither B-70 nor B-7O is
// like B-7. They end at any punctuation, or with the first O. That O stays even if it's a letter,
// but then a padded number may follow it, as in 7O05 for 7O5.
fn Gap.fewest_significant(self) -> Int {
  if not @follows_digit { return 0 }
  digits = @text.skip(0, "0")
  if @text.get(digits) == 'O' { digits + 1 } else { digits }
}

// Each 0 after the last punctuation is padding, so B-7-01 isn't like B-70-001. An O there may be a
// letter, as in 7-O05 for 7O-5.
fn Gap.most_significant(self) -> Int {
  last_punctuation = @text.find_last_where(byte => not is_zero(byte)) else return @zeros()
  @zeros() - @text[last_punctuation..].count(byte => byte == '0')
}

// A number may start in 24-1, L7 or 7O5, but not between the digits of 17 or 107. It may be all
// zeros, as in B-7-00, but there's none after the 7 of B-7-A.
fn Gap.may_start_number(self) -> Bool {
  is_inside_number = @follows_digit and @text.all(byte => byte == '0')
  not is_inside_number and (@precedes_digit or @fewest_significant() < @zeros())
}

// How a code reads at a glance, with no punctuation, no zeros at its very start, and digits for the
// letters that look like them. B-07 reads as BO7 does, but not as B-7. This only orders the recalls
// in a CHECK, and has no say in which codes are alike.
pub fn at_a_glance(code: [u8]) -> List<u8> {
  var kept = List<u8>()
  for byte in code {
    if is_anchor(byte) or (is_zero(byte) and not kept.is_empty()) { kept.push(read_as(byte)) }
  }

  kept
}
