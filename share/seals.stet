// Seal numbers, and what someone can find on a pouch.

// However a seal is typed, `parse` gives it one spelling, so that it can't be fitted again in
// another. This type also has to allow `other_spelling`.
pub type Seal = Text where is_standard(it), "That isn't a seal number."

pub type Reading = intact(Seal) | unsealed | missing

pub fn Reading.seal(self) -> Seal? {
  if self is :intact(seal) { seal } else { none }
}

const max_size = 20

// A digit is required so that a word such as "none" isn't taken for a seal.
fn is_standard(text: Str) -> Bool {
  text.size <= max_size
    and text.bytes.all(byte => byte is '0'..='9' | 'A'..='Z')
    and text.bytes.any(byte => byte.is_digit())
    and not has_leading_zero(text)
}

fn has_leading_zero(text: Str) -> Bool { text.size > 1 and text[0] == '0' and text[1].is_digit() }

// Reads a number as someone typed it. Case, spaces, hyphens and leading zeros don't count.
pub fn parse(typed: Str) -> Seal? {
  compact = typed.trim().replace(" ", "").replace("-", "").upper_ascii()
  var rest: Str = compact
  while has_spare_zero(rest) { rest = try rest.strip_prefix("0") }
  Seal.of(rest)
}

// A zero at the start only counts if it's the one digit.
fn has_spare_zero(text: Str) -> Bool {
  text.size > 0 and text[0] == '0' and text.bytes[1..].any(byte => byte.is_digit())
}

// The first release kept a zero before a letter, and its entries can't be edited. So the log may
// have the seal K100 as 0K100. This turns either of those into the other.
pub fn other_spelling(seal: Seal) -> Seal? {
  if has_spare_zero(seal) { Seal.of(try seal.strip_prefix("0")) } else { Seal.of("0{seal}") }
}
