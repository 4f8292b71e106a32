// That each seal has one spelling, and the lemmas that the claims on `parse` need.
part of seals

// No way of typing a seal turns it into another.
pub proof fn typing_makes_no_new_seal(start: Str, end: Str) {
  spec typed = start.bytes + end.bytes
  claim number_in(start.bytes + [' '] + end.bytes) == number_in(typed)
  claim number_in(start.bytes + ['-'] + end.bytes) == number_in(typed)
  claim if start.bytes.any(byte => byte.is_digit()) {
    number_in(['0'] + start.bytes) == number_in(start)
  }

  claim number_in(start.bytes.map(byte => byte.lower_ascii())) == number_in(start)

  case_is_ignored(start)
}

pub proof fn reads_as_itself(seal: Seal) {
  claim number_in(seal) == if has_spare_zero(seal) { seal.bytes[1..] } else { seal.bytes }

  prove seal.bytes.map(byte => byte.upper_ascii()) == seal.bytes
}

proof fn case_is_ignored(text: [u8]) {
  claim text.map(byte => byte.lower_ascii()).filter(counts).map(byte => byte.upper_ascii())
    == text.filter(counts).map(byte => byte.upper_ascii())
}

proof fn trim_keeps_what_counts(text: [u8]) {
  claim text.trim().filter(counts) == text.filter(counts)

  // What's cut from each end is only spaces.
  start = spaces_from(text, 0)
  end = spaces_back(text, start, text.size)
  filter_none(text[..start], counts)
  filter_none(text[end..], counts)
}

proof fn filters_join(text: [u8]) {
  claim text.filter(byte => byte != ' ').filter(byte => byte != '-').filter(counts)
    == text.filter(counts)
}

proof fn removal_filters(text: [u8], removed: u8) {
  claim text.replace([removed], []) == text.filter(byte => byte != removed)
}
