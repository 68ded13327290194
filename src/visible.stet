// What a person sees of a name. A character that's invisible by itself can still change how its
// neighbors are drawn, as the tags that turn a black flag into that of Wales do.
import unicode

const blank_braille = "\u{2800}"
const black_flag: Char = '\u{1f3f4}'
const end_of_tags: Char = '\u{e007f}'
const tatweel: Char = '\u{640}'  // the stroke that lengthens an Arabic word
const non_joiner: Char = '\u{200c}'
const joiner: Char = '\u{200d}'
const as_text: Char = '\u{fe0e}'
const as_picture: Char = '\u{fe0f}'

const pictographs: List<Int> =
  unicode.property_ranges("Extended_Pictographic") else panic("Unicode has it")

// In the scripts of India, these sit between the consonants of a cluster.
const viramas: List<Int> = unicode.property_ranges("Grapheme_Link") else panic("Unicode has it")

fn is_among(char: Char, ranges: [Int]) -> Bool {
  ranges.chunks(2).any(range => range is [first, last] and first <= Int(char) <= last)
}

fn is_invisible(char: Char) -> Bool {
  unicode.is_default_ignorable(char) or unicode.category(char) is :format
}

fn is_tag(char: Char) -> Bool { char is '\u{e0020}'..='\u{e007f}' }

pub fn with_single_spaces(text: Str) -> Text { unicode.words(text).list().join(" ") }

// Leaves out whatever changes nothing in what's drawn, and makes each run of blanks one space.
pub fn form(name: Str) -> Text {
  // The others aren't drawn at all, as with an accent that has no letter to carry it.
  drawn = unicode.graphemes(name).filter(one => unicode.display_width(one) > 0 or one.is_blank())
  var visible = ""
  for at, grapheme in drawn {
    if grapheme.chars.any(char => is_invisible(char)) {
      visible.add(grapheme_form(grapheme, next: drawn.get(at + 1)?.chars.first()))
    } else {
      visible.add(grapheme)
    }
  }

  with_single_spaces(visible.replace(blank_braille, " "))
}

// Leaves out what's left of a form's joiners and selectors, which a guest can't be asked to type.
pub fn without_joiners(text: Str) -> Text {
  if text.is_ascii() { return text }
  var kept = ""
  for char in text.chars {
    if is_tag(char) or not is_invisible(char) { kept.push_char(char) }
  }

  kept
}

// `next` is the first character of the grapheme that follows.
fn grapheme_form(grapheme: Str, next: Char?) -> Text {
  chars = grapheme.char_list()
  var kept = ""
  for at, char in chars {
    if not is_invisible(char) or at > 0 and changes_neighbors(chars, at, next) {
      kept.push_char(char)
    }

    if char == black_flag {
      for tag in region_tags(chars[at + 1..]) { kept.push_char(tag) }
    }
  }

  // A change of width can be seen, as when this selector turns a narrow ❤ into a wide picture. It
  // stands for whatever made the change.
  if not kept.is_empty() and unicode.display_width(kept) != unicode.display_width(grapheme) {
    kept.push_char(as_picture)
  }

  kept
}

// Returns the tags after a black flag, if they spell a code of the kind that a region has.
fn region_tags(after: [Char]) -> [Char] {
  tags = after[Int(after.first() == as_picture)..].first_items(8)
  size = tags.find(end_of_tags) else return []
  is_code = size >= 3
    and tags[..size].all(tag => tag is '\u{e0030}'..='\u{e0039}' | '\u{e0061}'..='\u{e007a}')
  if is_code { tags[..size + 1] } else { [] }
}

// Whether the invisible character at this place in a grapheme changes those beside it. Where that
// depends on the font, it's taken to, so that no entry is lost.
fn changes_neighbors(chars: [Char], at: Size, next: Char?) -> Bool {
  (char, before) = (chars[at], chars[at - 1])
  if char == joiner or char == non_joiner { return changes_joining(chars, at, next) }
  if char == as_text {
    return is_among(before, pictographs) and unicode.char_width(before) == 2
  }

  picks_a_form =
    char is '\u{180b}'..='\u{180f}' | '\u{fe00}'..='\u{fe0d}' | '\u{e0100}'..='\u{e01ef}'
  picks_a_form
    and unicode.is_letter(before)
    and unicode.script(before) is :han | :mongolian | :myanmar
}

fn changes_joining(chars: [Char], at: Size, next: Char?) -> Bool {
  (char, before, after) = (chars[at], chars[at - 1], chars.get(at + 1))
  if char == joiner and after is some(joined) {
    if is_among(joined, pictographs) or is_among(joined, viramas) { return true }
  }

  if before == joiner or before == non_joiner { return false }
  if is_among(before, viramas) {
    return char == joiner or next is some(letter) and unicode.is_letter(letter)
  }

  // Two of these letters make a country's flag, unless something parts them.
  if at == 1 and is_flag_letter(before) { return next is some(letter) and is_flag_letter(letter) }

  // Cursive letters join if both can. A joiner stands in for one that's missing.
  reaches_on = is_cursive(chars[0]) and not never_joins_next(chars[0])
  reaches_back = next is some(letter) and is_cursive(letter)
  if char == joiner { reaches_on != reaches_back } else { reaches_on and reaches_back }
}

fn is_flag_letter(char: Char) -> Bool { char is '\u{1f1e6}'..='\u{1f1ff}' }

fn is_cursive(char: Char) -> Bool {
  if char == tatweel { return true }
  unicode.is_letter(char)
    and unicode.script(char) is :arabic | :syriac | :nko | :mandaic | :mongolian | :adlam
}

// These are the Arabic letters such as alef, dal, reh and waw, and those made from them.
table never_joins_next(char: Char) -> Bool {
  '\u{621}'..='\u{625}' or '\u{627}' or '\u{629}' or '\u{62f}'..='\u{632}' or '\u{648}' => true
  '\u{671}'..='\u{677}' or '\u{688}'..='\u{699}' or '\u{6c0}' or '\u{6c3}'..='\u{6cb}' => true
  '\u{6cd}' or '\u{6cf}' or '\u{6d2}'..='\u{6d3}' or '\u{6d5}' => true
  else => false
}
