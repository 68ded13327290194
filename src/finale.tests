import random
import ./creatures { creatures }
import ./guest {
  Guest, Memory, Window, coffee_and_tea, down, fewest_rows, numbers, page_down, page_up, right, up,
}
import ./host_list
import ./lying { Lie, Plan, lies_in }

// Plays at the harder setting, as far as "I have it."
fn play_harder(edit guest: Guest, word: Str, plan: Plan) -> List<Memory> {
  guest.press("\t\r")
  guest.play(plan, (edit asked, _) => asked.search_for(word))
}

// Returns the ledger that she expects, from her memory alone.
fn true_ledger(memories: [Memory]) -> List<Text> {
  List.filled_by(memories.size, at => {
    Memory { holder, opened } = memories[at]
    var marks = ["[ ]", "[ ]", "[ ]", "[ ]"]
    marks[opened - 1] = "[✗]"
    marks[holder - 1] = "[●]"
    outcome = if holder == opened { "and there it was." } else { "but it was in {holder}. A lie!" }
    "Round {at + 1} {marks.join("")} You opened {opened}, {outcome}"
  })
}

fn true_verdict(memories: [Memory]) -> Text {
  numbers = List.filled_by(memories.size, at => at + 1)
  lies = numbers.filter(number => memories[number - 1].holder != memories[number - 1].opened)
  if lies.is_empty() { return "You never lied." }
  "You lied in round{if lies.size > 1 { "s" } else { "" }} {lies.map(lie => "{lie}").join(" and ")}."
}

// Scrolls until the screen stops, and returns those of `phrases` that never came into view.
fn never_seen(edit guest: Guest, key: Str, phrases: [Text]) -> List<Text> {
  var screens = List<Text>()
  guest.scroll(key, seen => screens.push(seen.prose()))
  phrases.filter(phrase => not screens.any(screen => screen.contains(phrase)))
}

test "the ledger is just as the guest remembers it" (pick: u8, lies: [Lie; 2], seed: Int) {
  var guest = Guest.new(creatures(), seed)
  name = copy guest.app.catalog.entries[pick % 100].name
  memories = play_harder(edit guest, name, :lies(lies[..each(0..=2)]))
  guest.press("\r\r")
  ledger = guest.screen.lines().filter(line => line.contains("You opened"))
  expect ledger.map(line => line.words().list().join(" ")) == true_ledger(memories)
  expect guest.screen.contains(true_verdict(memories))
  expect guest.screen.contains("After {memories.size} rounds")
}

test "only an accusation is red" {
  lies = [Lie { round: 1, shift: 1 }, Lie { round: 3, shift: 3 }]
  var guest = Guest.new(creatures())
  memories = play_harder(edit guest, "Otter", :lies(lies[..each(0..=2)]))
  guest.press("\r\r")
  has_lied = memories.any(memory => memory.opened != memory.holder)
  expect (guest.color_of(true_verdict(memories)) is :red) == has_lied
  expect guest.color_of("and there it was.") is not :red
  if has_lied { expect guest.color_of("A lie!") is :red }
}

test "a lie that's off the screen can be reached by scrolling" {
  var guest = Guest.new(creatures(), size: (80, 16))
  plan = Plan.lies([Lie { round: 1, shift: 1 }, Lie { round: 6, shift: 2 }])
  memories = play_harder(edit guest, "Otter", plan)
  guest.press("\r\r")
  top = copy guest.screen
  expect top.contains("Round 1 ") and not top.contains("Round 6 ")

  (forward, back) = each((down, up), (page_down, page_up))
  expect never_seen(edit guest, forward, true_ledger(memories)) == []
  expect not guest.screen.contains("Round 1 ") and guest.screen.contains("rounds 1 and 6.")
  expect never_seen(edit guest, back, true_ledger(memories)) == [] and guest.screen == top
}

test "every round can be reached on any terminal" (window: Window, lies: [Lie; 2], seed: Int) {
  var guest = Guest.new(creatures(), seed, window.size())
  memories = play_harder(edit guest, "Otter", :lies(lies))
  guest.press("\r\r")
  key = each(down, page_down)
  expect never_seen(edit guest, key, true_ledger(memories) + [true_verdict(memories)]) == []
}

// She looks through every drawer in every round, lies twice, and reads the card and the ledger.
fn expect_playable(columns: Int, rows: Int, seed: Int) {
  var guest = Guest.new(creatures(), seed, (columns, rows))
  names = guest.app.catalog.entries.map(entry => entry.name)
  expect guest.rummage(page_down) == [names]

  guest.press("\t\r")
  memories = guest.play(lies_in([1, 2]), (edit asked, _) => {
    drawers = asked.rummage(page_down)
    expect drawers.flat_map(words => words).sorted() == names

    // The count of matches mustn't push a drawer's number off its plate.
    asked.press("e")
    expect asked.plates().map(plate => Text(plate.cut(' ').0)) == ["1", "2", "3", "4"]

    1 + (drawers.find_where(words => words.has("Otter")) else panic("they're all there"))
  })

  guest.press("\r")
  expect never_seen(edit guest, down, ["Otter"]) == []
  guest.press("\r")
  expect never_seen(edit guest, down, true_ledger(memories) + [true_verdict(memories)]) == []
}

fn says_too_small(columns: Int, rows: Int) -> Bool {
  Guest.new(creatures(), size: (columns, rows)).prose().contains("Too small")
}

test "the smallest terminals that are promised are accepted" {
  (columns, rows) = each((80, 11), (40, 14), (24, 20))
  expect not says_too_small(columns, rows)
}

test "the shortest terminal that it accepts, at each width, has room for a whole game" {
  columns = each(12..=81)
  for rows in 1..=40 {
    if not says_too_small(columns, rows) { return expect_playable(columns, rows, columns) }
  }
}

test "any terminal has room for a whole game, or says that it's too small" (
  width: u8,
  height: u8,
  seed: Int,
) {
  (columns, rows) = (12 + Int(width) / 2, 1 + Int(height) / 6)
  if not says_too_small(columns, rows) { expect_playable(columns, rows, seed) }
}

test "the card has the entry's place in the catalog, its name and its note" {
  (number, name, note) = each(
    (1, "Aardvark", "Always first in line, and knows it."),
    (2, "Alpaca", "Hums when it is thinking."),
    (100, "Zebra", "Scans as a tin of peaches."),
  )
  var guest = Guest.new(creatures())
  _ = play_harder(edit guest, name, :honest)

  // It's drawn alone, and then again above the ledger.
  for _ in 0..2 {
    guest.press("\r")
    expect ["╭ No. {number} ─", " {name} ", note].all(text => guest.screen.contains(text))
  }
}

test "a host's entries are numbered as they're shown, and not as they were listed" {
  (number, name) = each((1, "Cider"), (2, "Cocoa"), (3, "Tea"))
  var guest = Guest.new(host_list.parse("Tea\n\nCider\ntea\nCocoa"))
  _ = play_harder(edit guest, name, :honest)
  guest.press("\r")
  expect guest.screen.contains("╭ No. {number} ─") and guest.screen.contains(" {name} ")
}

// Two entries that differ only in their last word.
fn long_twins(start: [Text]) -> Catalog {
  host_list.parse("{start.join(" ")} Morning\n{start.join(" ")} Evening")
}

test "a long name can be read to its end, and leaves room for the ledger" {
  (word_count, size) = each((20, (80, 14)), (20, (40, 16)), (150, (80, 24)), (150, (40, 16)))
  start = List.filled_by(word_count, at => "word{at}x")
  var guest = Guest.new(long_twins(start), size: size)
  memories = play_harder(edit guest, "Morning", lies_in([2]))
  guest.press("\r")
  (forward, back) = each((down, up), (page_down, page_up))
  expect never_seen(edit guest, forward, start + ["Morning"]) == []
  expect never_seen(edit guest, back, start + ["Morning"]) == []
  guest.press("\r")
  expect never_seen(edit guest, down, true_ledger(memories) + [true_verdict(memories)]) == []
}

test "a page of a tall card is more than a row" {
  var guest = Guest.new(long_twins(List.filled_by(150, at => "word{at}x")))
  _ = play_harder(edit guest, "Morning", :honest)
  guest.press("\r")
  expect not guest.screen.contains("Morning")
  guest.press(page_down)
  expect guest.screen.contains("Morning")
}

// Returns how each line ends, for this item. She opens the second entry's drawer twice, denies it,
// and then opens the first one's twice.
fn endings_after_denial(list: Str, item: Size) -> List<Text> {
  var rng = random.new(0)
  var game = Game.new(2, 1, edit rng)
  for claimed in [1, 0] {
    while game.stage is :asking(deal) { game.open(deal.drawer_of[claimed], edit rng) }
    if claimed == 1 { game.try_again(edit rng) }
  }

  ledger_lines(host_list.parse(list), game, item).map(line => {
    text = line.map(run => run.text).join("")
    if text.starts_with("Round") {
      "{text[..7]} {text.words().list().last_items(2).join(" ")}"
    } else {
      text
    }
  })
}

test "a denial has its line among the rounds, and counts against the allowance" {
  expect endings_after_denial("Coffee\nTea", 0) == [
    "Round 1 A lie!",
    "Round 2 A lie!",
    "You denied Tea, and rightly.",
    "Round 3 it was.",
    "Round 4 it was.",
  ]
  expect endings_after_denial("Coffee\nTea", 1) == [
    "Round 1 it was.",
    "Round 2 it was.",
    "You denied Tea, but it was yours. A lie!",
    "Round 3 A lie!",
    "Round 4 too many!",
  ]
}

test "a long name is cut short in a denial, and the rest of the line is kept" {
  expect endings_after_denial("Coffee\n{"茶".repeat(40)}", 1)[2]
    == "You denied {"茶".repeat(11)}…, but it was yours. A lie!"
}

// She lies in every round and denies every card, which makes for the longest summary. Then she
// shows her own.
fn expect_room_to_argue(take catalog: Catalog, choice: Str, size: (Int, Int), seed: Int) {
  var guest = Guest.new(catalog, seed, size), memories = List<Memory>(), denials = List<Text>()
  guest.press("\t\r")
  for times in ["twice", "three times", "four times"] {
    memories += guest.play(:always_lies, memories.size, (edit asked, round) => {
      heading = "Round {round} · you may lie {times} in all"
      expect times == "twice" or asked.prose().contains(heading)
      asked.search_for(choice)
    })

    has_card = guest.screen.contains("I have it.")
    if has_card {
      guest.press("\r")
      card = guest.card()
      guest.press("\r")
      expect guest.card() == card
        and never_seen(edit guest, down, ["Round {memories.size} ["]) == []
      if times != "four times" { denials.push("You denied {card}, and rightly.") }
    } else {
      expect guest.prose().contains("you lied more than {times}.")
    }

    expect guest.prose().contains("→ show mine") and guest.prose().ends_with("^Q quit")
    expect guest.screen.contains("Tab") == (times != "four times")
    guest.press("\t")
  }

  guest.press("{right}{choice}")
  expect guest.marked() == choice and guest.prose().ends_with("^Q quit")
  guest.press("\r")
  expect guest.screen.contains("So you say it was") and guest.card() == choice
  expect guest.screen.contains("You lied in rounds 1,")

  var lines = true_ledger(memories)
  lines[4] = lines[4].replace("A lie!", "One too many!")
  expect never_seen(edit guest, down, lines + denials) == []

  // A summary that's taller than its place is read a row at a time.
  var words = Set<Text>()
  guest.scroll(up, seen => words.extend(seen.prose().words().map(word => Text(word))))
  for number in 1..memories.size - 1 { expect words.has("{number},") }
}

test "the shortest terminal of each width has room to deny cards and show her own" {
  columns = each(24, 25, 31, 39, 40, 42, 43, 55, 67, 68, 79, 80)
  expect_room_to_argue(creatures(), "Otter", (columns, fewest_rows(columns)), columns)
}

test "the smallest terminals have room for the long games of a long list" {
  expect_room_to_argue(numbers(5000), "5000", each((80, 11), (40, 14), (24, 20)), 0)
}

test "when no card fits, any terminal that's accepted has room to say so and to offer the keys" {
  size = (each(24, 39, 40, 79, 80), each(11..=24))
  if says_too_small(size.0, size.1) { return }
  var guest = Guest.new(coffee_and_tea(), size: size)
  guest.press("\t\r")
  guest.open_all(["", "", ""])
  guest.press("\t")
  guest.open_all([""])
  expect guest.prose().ends_with(
    "No card fits your answers. Whatever you chose, you lied more than three times. "
      + "Enter play again Tab try again → show mine ← back ^Q quit"
  )
}
