// Seal numbers, and what someone can find on a pouch.
part seal_proofs

// However a seal is typed, `parse` gives it one spelling, so that it can't be fitted again in
// another. This type also allows the first release's 0K100, as src/spellings.stet explains.
pub type Seal = Text where is_standard(it), "That isn't a seal number."

pub type Reading = intact(Seal) | unsealed | missing

pub fn Reading.seal(self) -> Seal? {
  if self is :intact(seal) { seal } else { none }
}

const max_size = 20

// A digit is required so that a word such as "none" isn't taken for a seal.
fn is_standard(text: Str) -> Bool {
  text.size <= max_size
    and text.bytes.all(byte => byte is '0'..='9' | 'A'..='Z')
    and text.bytes.any(byte => byte.is_digit())
    and not has_leading_zero(text)
}

fn has_leading_zero(text: Str) -> Bool { text.size > 1 and text[0] == '0' and text[1].is_digit() }

// Reads a number as someone typed it. Case, spaces, hyphens and leading zeros don't count.
pub fn parse(typed: Str) -> Seal? {
  claim if result is some(seal) { seal == number_in(typed) }

  // A tab or a line break is only ignored at either end.
  claim if typed.bytes.all(byte => byte == ' ' or not byte.is_space()) {
    (result is not none) == is_seal_number(number_in(typed))
  }

  compact = compacted(typed)
  var rest: Str = compact
  while has_spare_zero(rest) {
    invariant unpadded(rest) == unpadded(compact)
    invariant if has_no_spaces(rest) { has_no_spaces(compact) }

    rest = try rest.strip_prefix("0")
  }

  Seal.of(rest)
}

fn compacted(typed: Str) -> Text {
  claim if has_no_spaces(result) {
    result == typed.filter(counts).map(byte => byte.upper_ascii())
  }

  claim if typed.bytes.all(byte => byte == ' ' or not byte.is_space()) { has_no_spaces(result) }

  trimmed = typed.trim()
  kept = trimmed.replace(" ", "").replace("-", "")
  proof removal_filters(trimmed, ' ')
  proof removal_filters(trimmed.filter(byte => byte != ' '), '-')
  proof trim_keeps_what_counts(typed)
  prove kept == trimmed.filter(byte => byte != ' ').filter(byte => byte != '-')
  proof filters_join(trimmed)
  prove if has_no_spaces(kept) { kept == typed.filter(counts) } by {
    filter_all(kept.bytes, counts)
  }

  upper = kept.upper_ascii()
  prove has_no_spaces(upper) == has_no_spaces(kept)
  upper
}

// A zero at the start only counts if it's the one digit.
pub fn has_spare_zero(text: Str) -> Bool {
  text.size > 0 and text[0] == '0' and text.bytes[1..].any(byte => byte.is_digit())
}

// What's left of a typed number once case, spaces, hyphens and zeros at the start are set aside.
pub spec fn number_in(typed: [u8]) -> [u8] {
  unpadded(typed.filter(counts).map(byte => byte.upper_ascii()))
}

spec fn counts(byte: u8) -> Bool { byte != '-' and not byte.is_space() }

spec fn has_no_spaces(text: [u8]) -> Bool {
  every byte in text { not byte.is_space() }
}

spec fn unpadded(number: [u8]) -> [u8] {
  if number.first() == '0' and number[1..].any(byte => byte is '0'..='9') {
    unpadded(number[1..])
  } else {
    number
  }
}

spec fn is_seal_number(number: [u8]) -> Bool {
  1 <= number.size <= 20
    and number.all(byte => byte is '0'..='9' | 'A'..='Z')
    and number.any(byte => byte is '0'..='9')
}
