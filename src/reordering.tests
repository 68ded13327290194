// What the real main sends for right-to-left names, as a terminal that reorders them would show it.
import sockets { FakeSignals }
import system { FakeDisk, FakeEnv, FakeLog, FakeStdin, FakeStdout }
import unicode
import unix { FakeTerminal }
import ./guest { Window, down, escape, page_down, right }
import ./main
import ./reordering_model { Direction, reordered, rows_drawn }

with Env = FakeEnv.new(),
  Fs, Disk = FakeDisk.new(),
  Log = FakeLog.new(),
  Signals = FakeSignals.new(),
  Stdin = FakeStdin { input: [], stays_open: true },
  Stdout, Console = FakeStdout.new(),
  Terminal = FakeTerminal.new()

// The screens have no letter of these, and no space is among them, so that it's plain from a row
// where each name is.
table Piece   | text: Str {
  hebrew      | "אבג"
  arabic      | "قط"
  greek       | "αβγ"
  digits      | "98"
  east_digits | "٩٨"
  question    | "?"
  long        | "שלום?λόγος?עולם"
  direction   | "\u{200f}\u{202e}\u{2067}"
  tags        | "\u{e003c}\u{e003d}\u{e003e}"
  points      | "\u{5d1}\u{5b0}\u{5b1}\u{5b2}\u{5b3}\u{5b4}\u{5b5}\u{5b6}\u{5b7}\u{5b8}\u{5b9}\u{5bb}\u{5bc}\u{5bd}\u{5bf}\u{5c1}"
}

// A search's cursor goes with its text, to where the next letter will appear.
fn is_in_name(char: Char) -> Bool {
  char is '…' | '▏' or Piece.all.any(piece => piece.text.chars.has(char))
}

// Returns the row with each name reordered by itself, in its own cells.
fn with_names_in_place(row: Str, direction: Direction) -> Text {
  visible = row.char_list().filter(char => unicode.char_width(char) > 0)
  visible.chunks_by(is_in_name)
    .list()
    .map(run => {
      text = run.map(char => "{char}").join("")
      if is_in_name(run[0]) { reordered(text, direction) } else { text }
    })
    .join("")
}

// Searches, plays a game, denies its card, and shows another. Returns the rows of every screen.
fn rows_of_an_evening(names: [Text], window: Window) -> Set<Text> {
  run_as_written()
  Env.arguments = ["list.txt"]
  Fs.files["list.txt"] = copy names.join("\n").bytes
  (Terminal.columns, Terminal.rows) = window.size()

  // The → is for a game in which no card fits, since Enter would leave that.
  game = "1".repeat(12)
  to_ending = [right, "\r", escape, escape]
  keys = [page_down, names[0][..], escape, "\r", page_down, game[..]][..]
    + to_ending
    + ["\t", game[..]]
    + to_ending
    + [right, down, page_down, "\r", "\x11"]
  for at, key in keys { Stdin.after(1s * (at + 1), key) }
  expect main.main() == 0
  rows_drawn(Stdout.out.utf8() else panic("it's text"), window.columns, window.rows)
}

test "reordering leaves each name in its place and in its own direction, on every screen" (
  lists: [List<Piece>; 4],
  direction: Direction,
  window: Window,
) {
  first = if direction is :left_to_right { "α" } else { "א" }
  names = List.filled_by(each(4, 60), at => {
    rest = lists[at % 4].first_items(8).map(piece => piece.text).join("")
    "{first}{"ג".repeat(at / 12)}{"β".repeat(at / 4 % 3)}{rest}"
  })

  rows = rows_of_an_evening(names + ["9", "99", "٩"], window)
  expect rows.any(row => row.contains("►"))
  for row in rows {
    expected = with_names_in_place(row, direction)
    expect reordered(row, :left_to_right) == expected and reordered(row, none) == expected
  }
}

test "a list with no right-to-left text is drawn with no marks of direction" {
  rows = rows_of_an_evening(["αβγ", "98?", "a\u{200f}b", "a{Piece.tags.text}"], Window {
    columns: 80,
    rows: 24,
  })

  expect not rows.any(
    row => row.chars.any(char => char is '\u{200e}'..='\u{200f}' | '\u{2066}'..='\u{2069}')
  )
}
