// Reads the list that a host brings, which has an entry on each line.
import unicode
import ./catalog { Catalog, Entry, TooFewEntries }
import ./visible

pub type ListError = too_short | control_character(line: Int)

ListError is Shown {
  fn text(self) -> LogLine {
    match self {
      :too_short => "the list needs at least two different entries, each on its own line"
      :control_character(line) => "line {line} of the list has a control character"
    }
  }
}

fn is_line_break(char: Char) -> Bool {
  char is '\n' | '\r' | '\u{b}' | '\u{c}' | '\u{85}' | '\u{2028}' | '\u{2029}'
}

pub fn parse(text: Str) -> Catalog {
  var entries = List<Entry>()
  plain = text.trim_prefix("\u{feff}").replace("\r\n", "\n")
  for index, line in unicode.split_where(plain, is_line_break) {
    name = visible.with_single_spaces(line)

    // These would all be drawn as the same mark.
    if name.chars.any(char => char is '\u{0}'..='\u{1f}' | '\u{7f}'..='\u{9f}') {
      fail ListError.control_character(index + 1)
    }

    entries.push(Entry { name })
  }

  Catalog.new(entries) catch TooFewEntries(_) { fail ListError.too_short }
}
