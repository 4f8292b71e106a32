test "every way of typing a number gives the same seal" {
  expect parse(each("417A", "417a", " 41 7A ", "00 41-7a", "0-0417A")) == "417A"
}

test "only the zeros that pad a number are dropped" {
  expect parse("000") == "0"
  expect parse("010200") == "10200"
  expect parse("k-007") == "K007"
}

test "a zero before a letter doesn't count either, unless it's the only digit" {
  expect parse(each("K100", "0K100", "00-k100")) == "K100"
  expect parse("00A") == "0A"
}

test "what can't be a seal number is refused" {
  expect parse(each("", " - ", "none", "12.5", "12#", "１２３", "é1")) is none
  expect parse("1".repeat(20)) is not none
  expect parse("1".repeat(21)) is none
}

test "a seal can't be saved in a second spelling" {
  expect Seal.of(each("0417A", "417a", "417 A", "417-A")) is none
}

test "padding a number doesn't make it another seal" (number: u32, zeros: u8) {
  expect parse("{"0".repeat(zeros)}{number}") == "{number}"
}

// One character of a seal, and how it's typed.
type Character = Int where 0 <= it < 36
type Gap = nothing | space | hyphen
data Keystroke { character: Character, is_lower_case: Bool, gap: Gap }
type Keystrokes = List<Keystroke> where it.size <= 18
type FirstCharacter = Int where 1 <= it < 36

test "a seal of letters and digits reads back, however it's typed" (
  first: FirstCharacter,
  middle: Keystrokes,
  zeros: u8,
) {
  alphabet = "0123456789ABCDEFGHIJKLMNOPQRSTUVWXYZ"
  var printed = "{Char(alphabet[first])}"
  var typed = "\t{"0".repeat(zeros)}{printed}"
  for keystroke in middle {
    character = alphabet[keystroke.character]
    printed.push(character)
    typed.push(if keystroke.is_lower_case { character.lower_ascii() } else { character })
    typed.add(match keystroke.gap {
      :nothing => ""
      :space => " "
      :hyphen => "-"
    })
  }

  expect parse("{typed}7\r\n") == "{printed}7"
}
