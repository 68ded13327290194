import random
import ./creatures { creatures }
import ./guest { Guest, Memory, Window, down, page_down, page_up, up }
import ./host_list
import ./ledger_model { true_ledger, true_verdict }
import ./lying { Lie, Plan, lies_in }

// Plays at the harder setting, as far as "I have it."
fn play_harder(edit guest: Guest, word: Str, plan: Plan) -> List<Memory> {
  guest.press("\t\r")
  guest.play(plan, (edit asked, _) => asked.search_for(word))
}

test "the ledger is just as the guest remembers it" (pick: u8, lies: [Lie; 2], seed: Int) {
  var guest = Guest.new(creatures(), seed)
  name = copy guest.app.catalog.entries[pick % 100].name
  memories = play_harder(edit guest, name, :lies(lies[..each(0..=2)]))
  guest.press("\r\r")
  ledger = guest.screen.lines().filter(line => line.contains("You opened"))
  expect ledger.map(line => line.words().list().join(" ")) == true_ledger(memories)
  expect guest.screen.contains(true_verdict(memories))
  expect guest.screen.contains("After {memories.size} rounds")
}

test "only an accusation is red" {
  lies = [Lie { round: 1, shift: 1 }, Lie { round: 3, shift: 3 }]
  var guest = Guest.new(creatures())
  memories = play_harder(edit guest, "Otter", :lies(lies[..each(0..=2)]))
  guest.press("\r\r")
  has_lied = memories.any(memory => memory.opened != memory.holder)
  expect (guest.color_of(true_verdict(memories)) is :red) == has_lied
  expect guest.color_of("and there it was.") is not :red
  if has_lied { expect guest.color_of("A lie!") is :red }
}

test "a lie that's off the screen can be reached by scrolling" {
  var guest = Guest.new(creatures(), size: (80, 16))
  plan = Plan.lies([Lie { round: 1, shift: 1 }, Lie { round: 6, shift: 2 }])
  memories = play_harder(edit guest, "Otter", plan)
  guest.press("\r\r")
  top = copy guest.screen
  expect top.contains("Round 1 ") and not top.contains("Round 6 ")

  (forward, back) = each((down, up), (page_down, page_up))
  expect guest.never_seen(forward, true_ledger(memories)) == []
  expect not guest.screen.contains("Round 1 ") and guest.screen.contains("rounds 1 and 6.")
  expect guest.never_seen(back, true_ledger(memories)) == [] and guest.screen == top
}

test "every round can be reached on any terminal" (window: Window, lies: [Lie; 2], seed: Int) {
  var guest = Guest.new(creatures(), seed, window.size())
  memories = play_harder(edit guest, "Otter", :lies(lies))
  guest.press("\r\r")
  key = each(down, page_down)
  expect guest.never_seen(key, true_ledger(memories) + [true_verdict(memories)]) == []
}

test "the card has the entry's place in the catalog, its name and its note" {
  (number, name, note) = each(
    (1, "Aardvark", "Always first in line, and knows it."),
    (2, "Alpaca", "Hums when it is thinking."),
    (100, "Zebra", "Scans as a tin of peaches."),
  )
  var guest = Guest.new(creatures())
  _ = play_harder(edit guest, name, :honest)

  // It's drawn alone, and then again above the ledger.
  for _ in 0..2 {
    guest.press("\r")
    expect ["╭ No. {number} ─", " {name} ", note].all(text => guest.screen.contains(text))
  }
}

test "a host's entries are numbered as they're shown, and not as they were listed" {
  (number, name) = each((1, "Cider"), (2, "Cocoa"), (3, "Tea"))
  var guest = Guest.new(host_list.parse("Tea\n\nCider\ntea\nCocoa"))
  _ = play_harder(edit guest, name, :honest)
  guest.press("\r")
  expect guest.screen.contains("╭ No. {number} ─") and guest.screen.contains(" {name} ")
}

// Two entries that differ only in their last word.
fn long_twins(start: [Text]) -> Catalog {
  host_list.parse("{start.join(" ")} Morning\n{start.join(" ")} Evening")
}

test "a long name can be read to its end, and leaves room for the ledger" {
  (word_count, size) = each((20, (80, 14)), (20, (40, 16)), (150, (80, 24)), (150, (40, 16)))
  start = List.filled_by(word_count, at => "word{at}x")
  var guest = Guest.new(long_twins(start), size: size)
  memories = play_harder(edit guest, "Morning", lies_in([2]))
  guest.press("\r")
  (forward, back) = each((down, up), (page_down, page_up))
  expect guest.never_seen(forward, start + ["Morning"]) == []
  expect guest.never_seen(back, start + ["Morning"]) == []
  guest.press("\r")
  expect guest.never_seen(down, true_ledger(memories) + [true_verdict(memories)]) == []
}

test "a page of a tall card is more than a row" {
  var guest = Guest.new(long_twins(List.filled_by(150, at => "word{at}x")))
  _ = play_harder(edit guest, "Morning", :honest)
  guest.press("\r")
  expect not guest.screen.contains("Morning")
  guest.press(page_down)
  expect guest.screen.contains("Morning")
}

// Returns how each line ends, for this item. She opens the second entry's drawer twice, denies it,
// and then opens the first one's twice.
fn endings_after_denial(list: Str, item: Size) -> List<Text> {
  var rng = random.new(0)
  var game = Game.new(2, 1, edit rng)
  for claimed in [1, 0] {
    while game.stage is :asking(deal) { game.open(deal.drawer_of[claimed], edit rng) }
    if claimed == 1 { game.try_again(edit rng) }
  }

  ledger_lines(host_list.parse(list), game, item).map(line => {
    text = line.map(run => run.text).join("")
    if text.starts_with("Round") {
      "{text[..7]} {text.words().list().last_items(2).join(" ")}"
    } else {
      text
    }
  })
}

test "a denial has its line among the rounds, and counts against the allowance" {
  expect endings_after_denial("Coffee\nTea", 0) == [
    "Round 1 A lie!",
    "Round 2 A lie!",
    "You denied Tea, and rightly.",
    "Round 3 it was.",
    "Round 4 it was.",
  ]
  expect endings_after_denial("Coffee\nTea", 1) == [
    "Round 1 it was.",
    "Round 2 it was.",
    "You denied Tea, but it was yours. A lie!",
    "Round 3 A lie!",
    "Round 4 too many!",
  ]
}

test "a long name is cut short in a denial, and the rest of the line is kept" {
  expect endings_after_denial("Coffee\n{"茶".repeat(40)}", 1)[2]
    == "You denied {"茶".repeat(11)}…, but it was yours. A lie!"
}
