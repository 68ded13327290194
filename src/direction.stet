// Keeps a name in its place, and in its own direction, on a terminal that reorders right-to-left
// text. Everything that a host or a guest wrote has to be drawn through this module.
//
// Unicode's isolates do the job, but term_ui leaves them out of what it draws. So the view has an
// invisible stand-in for each, and `Isolating` swaps those on their way to the terminal. Like the
// marks themselves, a stand-in needs a cell before it to carry it. So each function here draws a
// name together with what comes before it.
import screen_io { ScreenIo }
import unicode
import extra/term_ui as ui
import extra/tui { Run, Style }

// The stand-ins are tag characters that no flag uses. The left-to-right marks around the isolate
// keep names apart on a terminal that's too old to know isolates.
table Mark      | stand_in: Str | sent: Str {
  left_to_right | "\u{e003e}"   | "\u{200e}\u{2066}"
  right_to_left | "\u{e003c}"   | "\u{200e}\u{2067}"
  end           | "\u{e003d}"   | "\u{2069}\u{200e}"
}

// term_ui keeps this many marks on a character, and drops the rest.
const max_marks = 15

// These are the blocks that Unicode keeps for such scripts. Their digits can be reordered too.
fn is_right_to_left(char: Char) -> Bool {
  char is '\u{590}'..='\u{8ff}' | '\u{fb1d}'..='\u{fdff}' | '\u{fe70}'..='\u{fefc}'
    | '\u{10800}'..='\u{10fff}' | '\u{1e800}'..='\u{1efff}'
}

// Returns the direction of the name's first letter, or none if nothing in it would be reordered.
fn opening_mark(name: Str) -> Mark? {
  if not name.chars.any(char => is_right_to_left(char)) { return none }
  first = name.chars.first_where(char => unicode.is_letter(char))
  if first is some(letter) and is_right_to_left(letter) { :right_to_left } else { :left_to_right }
}

// Puts a tag that means nothing in place of any stand-in that the text happens to have. If it
// begins with a stray accent, a zero-width space keeps that off the space before it.
fn inert(text: Str) -> Text {
  is_stray = text.chars.first() is some(char) and unicode.char_width(char) == 0
  var plain = if is_stray { "\u{200b}{text}" } else { Text(text) }
  for mark in Mark.all { plain = plain.replace(mark.stand_in, "\u{e0020}") }
  plain
}

// Returns the text up to its last character that can carry the closing mark, with room for that.
fn trimmed(text: Str) -> Text {
  graphemes = unicode.graphemes(text).list()
  last = graphemes.find_last_where(grapheme => {
    takes_marks = unicode.grapheme_count("{grapheme}{Mark.end.stand_in}") == 1
    takes_marks and unicode.display_width(grapheme) > 0 and grapheme != " "
  }) else return ""

  var kept = graphemes[..last].join("")
  for char in graphemes[last].char_list().first_items(max_marks) { kept.push_char(char) }
  kept
}

fn isolated(text: Str, opening: Mark) -> Text {
  inside = trimmed(inert(text))
  if inside.is_empty() { return "" }
  "{opening.stand_in}{inside}{Mark.end.stand_in}"
}

// Returns `lead` and then the name, to be drawn on one row. The lead's last space carries the mark.
pub fn after(lead: Str, name: Str) -> Text {
  require lead.ends_with(" ")

  opening = opening_mark(name) else return "{lead}{inert(name)}"
  "{lead}{isolated(name, opening)}"
}

// Fills the rest of a row with the bullet, a space and the name, which wraps below its own start.
pub fn bulleted(bullet: Run, name: Str, style: Style) {
  if opening_mark(name) is some(opening) {
    ui.label(bullet.text, bullet.style)
    indented_rows(name, opening, style, :left)
  } else {
    ui.label("{bullet.text} ", bullet.style)
    ui.text(inert(name), style, width: :fill)
  }
}

// Draws a name that wraps, with each row in the middle of the width, to within a column.
pub fn centered(name: Str, style: Style) {
  if opening_mark(name) is some(opening) {
    indented_rows(name, opening, style, :center)
  } else {
    ui.text(inert(name), style, align: :center)
  }
}

// A terminal reorders each row by itself, so each is isolated, in the whole name's direction, after
// a space of its own.
fn indented_rows(name: Str, opening: Mark, style: Style, align: ui.Align) {
  ui.with_size(height: :fit, (columns, _) => {
    rows = tui.wrap([Run { text: name }], max(columns - 1, 1))
    lines = rows.map(runs => " {isolated(runs.map(run => run.text).join(""), opening)}")
    ui.text(lines.join("\n"), style, align)
  })
}

fn with_marks(drawn: Str) -> Text {
  var sent = Text(drawn)
  for mark in Mark.all { sent = sent.replace(mark.stand_in, mark.sent) }
  sent
}

// Passes everything on to the terminal, with the marks in place of their stand-ins.
pub data Isolating {}

pub Isolating is ScreenIo {
  fn draw(self, text: Str) -> ScreenIo.draw { ScreenIo.draw(with_marks(text)) }
  fn write(self, text: Str) { ScreenIo.write(with_marks(text)) }
  forward size, palette, is_full_screen, hold, release, read, wait_for_resize, suspend
}
