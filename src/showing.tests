// The → key, with which she shows her own card and reads the ledger for it.
import ./catalog { Catalog }
import ./creatures { creatures }
import ./guest {
  Guest, Window, backspace, coffee_and_tea, down, escape, flag, left, numbers, page_down, page_up,
  paste, right, up,
}
import ./host_list

// Plays until a card is drawn or none fits, whatever the screen has room for.
fn at_ending(take catalog: Catalog, seed: Int = 0, size: (Int, Int) = (80, 24)) -> Guest {
  var guest = Guest.in_first_round(catalog, seed, size)
  while guest.screen.contains("Open the drawer") { guest.press("\r1") }
  if guest.screen.contains("I have it.") { guest.press("\r") }
  guest
}

test "the ledger for a card that she denied counts the denial" {
  var guest = Guest.in_first_round(coffee_and_tea())
  guest.open_all(["Tea", "Tea"])
  guest.press("\r\t")
  guest.open_all(["Coffee", "Coffee"])
  guest.press("\r\r{right}tea\r")
  expect guest.screen.contains("So you say it was") and guest.card() == "Tea"
  expect guest.ledger() == [
    "You lied in rounds 3 and 4. You denied your own card.",
    "Round 1",
    "Round 2",
    "You denied Tea, but it was yours. A lie!",
    "Round 3 A lie!",
    "Round 4 One too many!",
  ]
  expect guest.color_of("One too many!") is :red
}

test "she can show a card when none fits, and go back" {
  var guest = Guest.new(coffee_and_tea())
  guest.press("\t\r")
  guest.open_all(["", "", ""])
  ending = copy guest.screen
  expect ending.contains("No card fits") and guest.hints().contains("→")
  guest.press(right)
  expect guest.marked() == "Coffee"
  for key in [left, "\t", right] { guest.expect_ignored(key) }

  guest.press("{down}{down}\r")
  expect guest.card() == "Tea"
  expect guest.ledger() == [
    "You lied in rounds 1, 2 and 3.",
    "Round 1 A lie!",
    "Round 2 A lie!",
    "Round 3 One too many!",
  ]
  for key in [left, "\t", right, "c", up] { guest.expect_ignored(key) }

  guest.press(escape)
  expect guest.marked() == "Tea"
  guest.press(escape)
  expect guest.screen == ending
  guest.press(left)
  expect guest.screen.contains("Round 3 ·")
}

test "the mark follows her search" (seed: Int) {
  var guest = Guest.in_first_round(creatures(), seed)
  _ = guest.answer_all("Otter")
  guest.press("\r")
  card = copy guest.screen
  guest.press("{right}moth")
  expect guest.drawers() == [["Mammoth", "Moth"]] and guest.marked() == "Moth"
  guest.press(backspace)
  expect guest.marked() == "Mammoth"
  guest.press("zz")
  expect not guest.hints().contains("Enter")
  guest.expect_ignored("\r")
  guest.press(escape)
  expect guest.drawers()[0].sorted() == creatures().entries.map(entry => entry.name)
  expect guest.marked() == "Aardvark"
  guest.press(escape)
  expect guest.screen == card
}

test "digits are searched for, and showing the drawn card doesn't deny it" {
  var guest = Guest.in_first_round(numbers(1000))
  _ = guest.play(:honest, (edit asked, _) => {
    asked.press("314\r")
    asked.find("314")
  })

  guest.press("\r{right}314\r")
  expect guest.screen.contains("So you say it was") and guest.card() == "314"
  expect guest.ledger()[0] == "You never lied. How disappointing."
  expect not guest.screen.contains("denied")
  guest.press("\r")
  expect guest.screen.contains("Choose one of these") and guest.query() == ""
}

test "plain digits find raised, lowered and circled ones, and the exact spelling is marked" {
  var guest = at_ending(host_list.parse("x²\nx₂\nx2\nAlien³\nRoom ④"))
  (typed, matches, name) = each(
    ("x2", "3 matches", "x2"),
    ("x²", "3 matches", "x²"),
    ("alien3", "1 match", "Alien³"),
    ("room 4", "1 match", "Room ④"),
  )
  guest.press("{right}{typed}")
  expect guest.screen.contains("5 cards") and guest.plates() == ["Catalog · {matches}"]
  expect guest.screen.contains("► {name} ")
}

test "each of the Six Nations' flags is a card, and pasting one marks it" {
  flags: List<Text> = [flag("gbeng"), flag("gbsct"), flag("gbwls"), "🇮🇪", "🇫🇷", "🇮🇹"]
  count = each(6, 3)
  var guest = at_ending(host_list.parse(flags[..count].join("\n")))
  guest.press("{right}{paste(flag("gbwls"))}")
  expect guest.screen.contains("{count} cards") and guest.marked() == flag("gbwls")
  expect guest.plates() == ["Catalog · 1 match"]
}

test "a / that she types first isn't searched for, but a second or a pasted one is" {
  var guest = at_ending(host_list.parse("/bin\n/home/usr\n/usr\n/usr/bin"))
  guest.press("{right}/usr")
  expect guest.query() == "usr" and guest.plates() == ["Catalog · 3 matches"]
  expect guest.marked() == "/home/usr"
  for keys in ["//usr", paste("/usr")] {
    guest.press(escape)
    guest.press(keys)
    expect guest.marked() == "/usr"
  }
}

test "Esc goes from a shown card to the search that found it" {
  var guest = at_ending(creatures())
  guest.press("{right}ot{down}")
  list = copy guest.screen
  guest.press("\r")
  expect guest.card() == "Mammoth"
  guest.press(escape)
  expect guest.screen == list
}

test "showing a card changes nothing that follows" (pick: u8, answers: [u8; 4], seed: Int) {
  var shower = at_ending(creatures(), seed), other = at_ending(creatures(), seed)
  shower.press("{right}{creatures().entries[pick % 100].name}\r{escape.repeat(3)}")
  for key in ["", "\t"] + answers.map(answer => "{answer % 4 + 1}") {
    shower.press(key)
    other.press(key)
    expect shower.app.scene == other.app.scene and shower.screen == other.screen
  }
}

type Motion = line_down | line_up | next_page | previous_page | home | end

test "the mark moves by an entry or a page, stops at the ends and stays in view" (
  motions: List<Motion>,
  window: Window,
) {
  var guest = at_ending(numbers(700), size: window.size()), number = 1
  guest.press(right)
  in_view = guest.drawers()[0].size
  for motion in motions {
    (key, distance) = match motion {
      :line_down => (down, 1)
      :line_up => (up, -1)
      :next_page => (page_down, in_view - 1)
      :previous_page => (page_up, 1 - in_view)
      :home => ("\x1b[H", 0)
      :end => ("\x1b[F", 0)
    }

    guest.press(key)
    number = (number + distance).clamp(1, 700)
    expect guest.marked() == "{number}"
  }

  guest.scroll(page_down, seen => _ = seen.marked())
  expect guest.marked() == "700"
}

type WordCount = Int where 1 <= it <= 40

test "the mark reaches every entry of a list that wraps, and a page skips none unseen" (
  lengths: [WordCount; 5],
  window: Window,
) {
  names = List.filled_by(20, entry => "e{entry}{" word".repeat(lengths[entry % 5] - 1)}")
  starts = List.filled_by(20, entry => "e{entry}")
  var guest = at_ending(host_list.parse(names.join("\n")), size: window.size())
  guest.press(right)
  for (key, expected) in [(down, starts), (up, starts.reversed())] {
    var marked = List<Text>()
    guest.scroll(key, seen => marked.push(seen.marked()))
    expect marked == expected
  }

  for (key, last) in [(page_down, "e19"), (page_up, "e0")] {
    expect guest.rummage(key)[0].filter(word => word != "word") == starts.sorted()
    expect guest.marked() == last
  }
}

test "every creature can be marked and read whole, on any terminal" (window: Window) {
  var guest = at_ending(creatures(), size: window.size()), marked = List<Text>()
  guest.press(right)
  guest.scroll(down, seen => marked.push(seen.marked()))
  expect marked == creatures().entries.map(entry => entry.name)
}

test "the mark stays in view when the terminal changes size" (before: Window, after: Window) {
  var guest = at_ending(creatures(), size: before.size())
  guest.press("{right}{page_down}{page_down}{up}")
  name = guest.marked()
  expect name != "Aardvark"
  guest.resize(after.size())
  expect guest.marked() == name
}
