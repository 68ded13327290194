fn names(list: Str) -> List<Text> { parse(list).entries.map(entry => entry.name) }

test "blank lines, spare blanks and a byte-order mark are dropped" {
  expect names("\u{feff}fig\r\n\r\n \u{200b} \n  ice \t cream \r\n") == ["fig", "ice cream"]
}

test "a line may end in a bare carriage return" {
  expect names("tea\ncoffee\rcocoa\n") == ["cocoa", "coffee", "tea"]
  expect names("tea\rcoffee\r") == ["coffee", "tea"]
}

// These are all of Unicode's line breaks.
const line_breaks = ["\n", "\r\n", "\r", "\u{b}", "\u{c}", "\u{85}", "\u{2028}", "\u{2029}"]

test "each line is an entry, and counts as one line, however it ends" (picks: [u8; 4]) {
  lines = List.filled_by(4, at => "entry {at}")
  list = List.filled_by(4, at => "{lines[at]}{line_breaks[picks[at] % 8]}").join("")
  expect names(list) == lines
  expect names("{list}\x07") fails :control_character(5)
}

test "a list that offers no choice is refused" {
  expect names(each("", "\n\n", "fig", "fig\nFig\n")) fails :too_short
}

test "a control character is refused" {
  expect names("fig\n\npe\x1b[2Jar") fails :control_character(3)
  control = each('\u{0}', '\u{1b}', '\u{7f}', '\u{80}', '\u{9f}', '\u{1f}')
  expect names("fig\npe{control}ar") fails :control_character(2)
}
