// The numbers in a name, as a guest would type them.
import unicode

// The circled numbers for which Unicode gives no plain spelling. Each row is a run of characters.
table circled_value(code: Int) -> Int? {
  0x24eb..=0x24f4   => code - 0x24eb + 11
  0x24f5..=0x24fe   => code - 0x24f5 + 1
  0x24ff            => 0
  0x2776..=0x2793   => (code - 0x2776) % 10 + 1
  0x3248..=0x324f   => (code - 0x3248 + 1) * 10
  0x1f10b..=0x1f10c => 0
  else              => none
}

const fraction_slash = "\u{2044}"

// Returns how a character is typed with plain digits, or none if it has no digit. A fraction has
// none.
fn plain_spelling(char: Char) -> Text? {
  match unicode.category(char) {
    :decimal_number => "{try unicode.digit_value(char)}"
    :other_number | :other_symbol => {
      if circled_value(Int(char)) is some(value) { return "{value}" }
      spelling = unicode.nfkc("{char}")
      has_digit = spelling.bytes.any(byte => byte.is_digit())
      if has_digit and not spelling.contains(fraction_slash) { spelling } else { none }
    }
    else => none
  }
}

// Spells every digit as one of 0 to 9, whether it's raised, lowered, circled or in another script.
pub fn with_plain_digits(text: Str) -> Text {
  if text.is_ascii() { return text }
  var plain = ""
  for char in text.chars {
    if plain_spelling(char) is some(spelling) { plain.add(spelling) } else { plain.push_char(char) }
  }

  plain
}

// Leaves out each comma that has one to three digits before it and exactly three after it.
pub fn without_thousands_commas(text: [u8]) -> List<u8> {
  if not text.has(',') { return text }
  runs = text.chunks_by(byte => byte.is_digit()).list()
  var joined = List<u8>()
  for at, run in runs {
    is_in_number = run == "," and at > 0 and runs[at - 1].size <= 3 and runs.get(at + 1)?.size == 3
    if not is_in_number { joined.extend(run) }
  }

  joined
}
