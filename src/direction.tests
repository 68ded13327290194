import ./guest { Guest, Window, down, page_down, page_up, right, up }
import ./host_list

// Changes Hebrew letters to Greek ones that sort the same way, and leaves out the stand-ins.
fn in_greek(text: Str) -> Text {
  var greek = text.replace("א", "α").replace("ב", "β").replace("ג", "γ")
  for mark in Mark.all { greek = greek.replace(mark.stand_in, "") }
  greek
}

type WordCount = Int where 1 <= it <= 30

test "right-to-left names are laid out and scrolled just like any others" (
  lengths: [WordCount; 3],
  window: Window,
  seed: Int,
) {
  names = List.filled_by(each(3, 40), at => "א{at}{" בגאב".repeat(lengths[at % 3] - 1)}")
  list = names.join("\n")
  var hebrew = Guest.new(host_list.parse(list), seed, window.size())
  var greek = Guest.new(host_list.parse(in_greek(list)), seed, window.size())
  scrolling = [down, page_down, page_down, up, page_up]
  for keys in ["", "\r", "\r1\r1", "\r1", "\r1", "\r1", "\r1", right] {
    for key in [keys][..] + scrolling {
      hebrew.press(key)
      greek.press(key)

      // On a card, the space before a name can move it by a column.
      if hebrew.screen.contains("╭ No. ") { continue }
      expect in_greek(hebrew.screen) == greek.screen
    }
  }
}

test "a right-to-left name can be read whole on its card" (window: Window) {
  words = List.filled_by(200, at => "א{at + 500}")
  var guest = Guest.in_first_round(host_list.parse("{words.join(" ")}\nTea"), size: window.size())
  var seen = ""
  _ = guest.play(:honest, (edit asked, _) => {
    asked.press("א\r")
    1 + (asked.plates().find_where(plate => plate.contains("1 match")) else panic("it's listed"))
  })

  guest.press("\r")
  guest.scroll(down, now => seen.add(now.screen))
  expect words.all(word => seen.contains(word))
}

fn sent(name: Str) -> Text {
  label = after(" ", name)
  var frame = tui.Frame.new((tui.display_width(label), 1))
  frame.put(0, 0, label, Style {})
  with_marks(frame.text())
}

fn is_isolated(name: Str) -> Bool {
  sent(name).starts_with(" \u{200e}\u{2067}א") and sent(name).ends_with("\u{2069}\u{200e}")
}

test "an isolate is closed, whatever its name ends with" (ending: Text) {
  last = each("", "\u{2028}", "\u{301}".repeat(20), "🏴\u{e0067}\u{e0062}\u{e007f}")
  expect is_isolated("א{ending}{last}")
}

// The planes that are left out have only ideographs, private characters or none.
test "no one character keeps an isolate from being closed" {
  (first, end) = each((0, 0x2_0000), (0xe_0000, 0xe_1000))
  for code in first..end {
    if Char.of(u32(code)) is some(char) { expect is_isolated("א{char}") }
  }
}

test "a stray accent doesn't land on the space before a name" {
  expect sent("\u{301}tea") == " tea"
}
