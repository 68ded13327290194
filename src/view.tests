import ./creatures { creatures }
import ./guest { Guest, backspace, ctrl_n, down, escape, left, numbers, page_down, paste, right }
import ./host_list
import ./lying { RoundNumber, lies_in }

fn creature_names() -> List<Text> { creatures().entries.map(entry => entry.name) }

test "the first screen shows every creature" {
  expect Guest.new(creatures()).drawers().map(words => words.sorted()) == [creature_names()]
}

test "each round shows every creature once" (answers: [Drawer; 5], seed: Int) {
  var guest = Guest.new(creatures(), seed)
  guest.press("\t\r")
  for answer in answers {
    expect guest.plates() == ["1", "2", "3", "4"]
    expect guest.drawers().map(words => words.size) == [25, 25, 25, 25]
    expect guest.words_shown() == creature_names()
    guest.press("{answer.number}")
  }
}

test "a guest who lies twice at the harder setting is read" (
  pick: u8,
  lies: [RoundNumber; 2],
  seed: Int,
) {
  name = creature_names()[pick % 100]
  var guest = Guest.new(creatures(), seed)
  guest.press("\t\r")
  rounds = guest.answer_all(name, lies_in(lies))
  expect rounds <= 8 and guest.screen.contains("I have it.") and not guest.screen.contains(name)
  guest.press("\r")
  expect guest.screen.contains(" {name} ") and not guest.screen.contains("Round")
  guest.press("\r")
  ledger = guest.screen.lines().filter(line => line.contains("You opened"))
  expect ledger.size == rounds
  for at, line in ledger {
    expect line.contains("Round {at + 1} ")
      and line.contains("A lie!") == lies.any(lie => lie == at + 1)
  }
}

test "the ledger says which drawer she opened, and which she should have" {
  var guest = Guest.in_first_round(creatures(), seed: 7)
  truth = guest.find("Otter")
  _ = guest.answer_all("Otter", lies_in([1]))
  guest.press("\r\r")
  expect guest.screen.contains("Has a favorite rock.")
    and guest.screen.contains("You lied in round 1.")
  expect guest.screen.contains("You opened {truth % 4 + 1}, but it was in {truth}. A lie!")

  // The next game starts afresh.
  guest.press("\r\r")
  _ = guest.answer_all("Yeti")
  expect guest.screen.contains("I have it.")
  guest.press("\r\r")
  expect guest.screen.contains("Yeti") and guest.screen.contains("You never lied.")
}

test "the example in README.md goes as it says" (seed: Int) {
  var guest = Guest.in_first_round(host_list.parse("Tea\nCoffee\nCocoa\nLemonade\nCider\n"), seed)
  _ = guest.answer_all("Cocoa", lies_in([1]))
  guest.press("\r\r")
  expect guest.screen.contains("╭ No. 2 ─") and guest.card() == "Cocoa"
  expect guest.ledger()[..3] == ["You lied in round 1.", "Round 1 A lie!", "Round 2"]
}

test "when no card fits, the Catalog says so, and Enter starts over" {
  var guest = Guest.in_first_round(host_list.parse("tea\ncoffee"))
  guest.open_all(["", ""])
  expect guest.screen.contains("you lied more than once")
  guest.press("\r")
  expect guest.screen.contains("Choose one")
}

test "Tab switches the allowance, but not during a game" {
  var guest = Guest.new(creatures())
  expect guest.screen.contains("(•) once  ( ) twice")
  guest.press("\t")
  expect guest.screen.contains("( ) once  (•) twice")
  guest.press("\r\t")
  expect guest.screen.contains("you may lie twice")
}

type WayOut = give_up | see_it_through | stump_it

test "the allowance carries over to the next game" {
  (keys, setting) = each(("", "once"), ("\t", "twice"), ("\t\t", "once"))
  var guest = Guest.new(host_list.parse("tea\ncoffee"))
  guest.press("{keys}\r")
  match each(WayOut.all) {
    :give_up => guest.press("1{ctrl_n}")
    :see_it_through => {
      _ = guest.answer_all("tea")
      guest.press("\r\r\r")
    }
    :stump_it => {
      while guest.empty_drawer() is some(empty) { guest.press("{empty}") }
      expect guest.screen.contains("you lied more than {setting}")
      guest.press("\r")
    }
  }

  expect guest.screen.contains("(•) {setting}")
  guest.press("\r")
  expect guest.screen.contains("Round 1 · you may lie {setting} in all")
}

test "Ctrl-N gives up a game" {
  var guest = Guest.new(creatures())
  guest.press("\r12{ctrl_n}\r")
  expect guest.screen.contains("Round 1 ·")
}

test "scrolling reaches every entry of a long list, in just one drawer" {
  var guest = Guest.in_first_round(numbers(601)), seen = List.filled(4, Set<Text>())
  key = each(down, page_down)
  for _ in 0..12 {
    for at, words in guest.drawers() { seen[at].extend(words) }
    guest.press(key)
  }

  expect seen.flat_map(words => words.keys()).sorted()
    == List.filled_by(601, at => "{at + 1}").sorted()
}

test "long names can be read to their ends if their drawers have room" {
  start = "The Curious Incident of the Dog in the"
  var guest = Guest.in_first_round(host_list.parse("{start} Morning\n{start} Evening"))
  expect guest.find("Morning") != guest.find("Evening")
}

test "typing searches the catalog, and Esc shows all of it again" {
  var guest = Guest.new(creatures())
  guest.press(each("ot", "/OT", "otx{backspace}", paste("ot\n")))
  expect guest.drawers() == [["Axolotl", "Mammoth", "Moth", "Otter", "Parrot", "Sloth"]]
  expect guest.screen.contains("6 matches")
  guest.press(escape)
  expect guest.drawers()[0].size == 100
}

test "a search leaves an entry in its drawer, and opening that clears the search" (seed: Int) {
  var guest = Guest.in_first_round(creatures(), seed)
  drawer = guest.find("Quokka")
  guest.press("quo")
  expect guest.find("Quokka") == drawer and guest.drawers().sum(words => words.size) == 1
  guest.press("{drawer}")
  expect guest.screen.contains("Round 2 ·") and guest.drawers().sum(words => words.size) == 100
}

test "in a list with digits, they're typed until Enter" {
  var guest = Guest.new(numbers(601))
  guest.press("\r/14{backspace}{backspace}432")
  expect guest.screen.contains("Round 1 ·") and guest.words_shown() == ["432"]
  guest.press("\r{guest.find("432")}")
  expect guest.screen.contains("Round 2 ·")
}

test "one name with any drawer's number is enough for digits to be typed" {
  name = "Apollo {each(1..=4)}"
  var guest = Guest.in_first_round(host_list.parse("Gemini\n{name}"))
  expect guest.screen.contains("Enter, then 1-4 open") and guest.screen.contains("0-9 search")
  guest.press(name)
  expect guest.screen.contains("Round 1 ·") and guest.screen.contains("Search: {name}")
  expect guest.screen.contains("Enter, then 1-4 open") and guest.screen.contains("Esc show all")
}

test "a search after scrolling starts from the top" {
  var guest = Guest.new(numbers(2000))  // The matches don't all fit, either.
  guest.press("{page_down}{page_down}/1")
  expect guest.drawers()[0][..3] == ["1", "10", "11"]
}

test "each drawer goes back to its top after a search or an answer" {
  keys = each("/1", "1", "\r1")
  var scrolled = Guest.new(numbers(2000)), still = Guest.new(numbers(2000))
  for key in ["\r", page_down, keys] { scrolled.press(key) }
  for key in ["\r", keys] { still.press(key) }
  expect scrolled.screen == still.screen
}

test "searching has no effect on the game" (answers: [Drawer; 6], pick: u8, seed: Int) {
  var silent = Guest.new(creatures(), seed), searcher = Guest.new(creatures(), seed)
  name = creature_names()[pick % 100]
  silent.press("\r")
  searcher.press("{name}\r")
  for answer in answers {
    silent.press("{answer.number}")
    searcher.press("{name}{answer.number}")
    expect searcher.app.scene == silent.app.scene
  }
}

test "an answer that's taken back isn't counted" (slip: Drawer, seed: Int) {
  var guest = Guest.in_first_round(creatures(), seed)
  first_round = copy guest.screen
  guest.press("{slip.number}{slip.number}{left}{left}{left}")
  expect guest.screen == first_round
  _ = guest.answer_all("Wombat", lies_in([2]))
  guest.press("\r\r")
  expect guest.screen.contains("Wombat") and guest.screen.contains("You lied in round 2.")
}

test "every round is shuffled afresh, even after the same answers" {
  var guest = Guest.new(creatures())
  guest.press("\t\r")
  for _ in 0..5 {
    guest.press("1")
    first_time = guest.drawers().sorted()
    guest.press("{left}1")
    expect guest.drawers().sorted() != first_time
  }
}

test "the last answer can be taken back until the card is drawn" {
  var guest = Guest.in_first_round(creatures())
  rounds = guest.answer_all("Wombat")
  guest.press(left)
  expect guest.screen.contains("Round {rounds} ·")
  guest.press("{guest.find("Wombat")}\r{left}")
  expect guest.screen.contains("You were thinking of")

  // Nor does it reach back into a game that has been left.
  guest.press("{ctrl_n}{left}\r{left}")
  expect guest.screen.contains("Round 1 ·")
}

fn has_eye(screen: Str) -> Bool { screen.chars.any(char => char is '█' | '▀' | '▄') }

test "the eye opens by itself" {
  var guest = Guest.in_first_round(creatures())
  _ = guest.answer_all("Owl")
  shut = copy guest.screen
  for _ in 0..9 {
    guest.session.advance(110ms)
    guest.press("")
  }

  expect guest.screen.count("█") > shut.count("█")
}

test "the eye is left out if there's no room for it, and the words and keys stay" {
  var guest = Guest.in_first_round(creatures())
  _ = guest.answer_all("Owl")
  expect has_eye(guest.screen.cut_text("I have it.").0)
  guest.resize((80, 11))
  expect not has_eye(guest.screen) and guest.screen.contains("I have it.")
  expect guest.screen.contains("Tell the room") and guest.hints().contains("Enter draw the card")
  guest.press("\r")
  expect guest.card() == "Owl"
}

test "the Catalog says something new in each of the first four rounds" (seed: Int) {
  var guest = Guest.new(creatures(), seed)
  guest.press("\t\r")
  for musing in [
    "Or don't. I shall know.",
    "I have moved things about.",
    "Keep a straight face.",
    "A shape, in the fog…",
  ] {
    expect guest.screen.contains(musing)
    guest.press("{guest.find("Otter")}")
  }
}

test "a guest is accused only once she has lied" (seed: Int) {
  var guest = Guest.new(host_list.parse("tea\ncoffee"), seed)
  guest.press("\t\r")
  guest.press("{guest.find("tea")}")
  expect guest.screen.contains("I can almost read the card.")
  guest.press("{guest.find("coffee")}")
  expect guest.screen.contains("Your lying has only delayed me.")
}

type Keystroke =
  | digit(Drawer)
  | open(Drawer)
  | enter
  | tab
  | back
  | show_mine
  | escape
  | scroll
  | erase
  | restart
  | typed(Char)

test "no keys break a screen of any size" (keys: List<Keystroke>, columns: u8, rows: u8) {
  size = (Int(columns), Int(rows) / 4)
  var guest = Guest.new(host_list.parse("tea\n烏龍茶 2\na very long drink indeed"), size: size)
  for key in keys {
    guest.press(match key {
      :digit(drawer) => "{drawer.number}"
      :open(drawer) => "\r{drawer.number}"
      :enter => "\r"
      :tab => "\t"
      :back => left
      :show_mine => right
      :escape => escape
      :scroll => page_down
      :erase => backspace
      :restart => ctrl_n
      :typed(char) => "{char}"
    })
  }
}

test "on a large terminal the page is centered, and the rest is blank" {
  lines = Guest.in_first_round(creatures(), size: (200, 50)).screen.lines().map(line => Text(line))
  expect lines.find_where(line => not line.is_blank()) == 7
  expect lines.find_last_where(line => not line.is_blank()) == 42
  written = lines.filter(line => not line.is_blank())
  expect written.map(line => line.bytes.skip(0, " ")).min() == 40
  expect written.map(line => line.trim_end().char_count()).max() == 160
}

fn invitation(guest: Guest) -> Text { guest.screen.lines().last_items(2)[0].trim() }

test "the line above the hints says what she can type, on each screen that has a search" {
  digits = "Type letters or digits to search. I promise not to look."
  letters = "Type a few letters to search. I promise not to look."
  (list, choice, at_first, after_enter) = each(
    ("Apollo 13\nGemini", "Gemini", digits, "Now press the drawer's number."),
    ("Coffee\nTea", "Tea", letters, letters),
  )
  var guest = Guest.new(host_list.parse(list))
  expect invitation(guest) == at_first
  guest.press("\r")
  expect invitation(guest) == at_first
  guest.press("\r")
  expect invitation(guest) == after_enter
  _ = guest.play(:honest, (edit asked, _) => asked.search_for(choice))
  guest.press("\r{right}")
  expect guest.screen.contains("Show me yours") and invitation(guest) == at_first
}
