// A terminal either has room for all of a game, or says that it's too small.
import ./catalog { Catalog }
import ./creatures { creatures }
import ./guest { Guest, Memory, coffee_and_tea, down, numbers, page_down, right, up }
import ./host_list
import ./ledger_model { true_ledger, true_verdict }
import ./lying { lies_in }

// The fewest rows that are promised to be enough for a terminal this wide.
fn fewest_rows(columns: Int) -> Int {
  if columns < 40 { 20 } else if columns < 80 { 14 } else { 11 }
}

// She looks through every drawer in every round, lies twice, and reads the card and the ledger.
fn expect_playable(columns: Int, rows: Int, seed: Int) {
  var guest = Guest.new(creatures(), seed, (columns, rows))
  names = guest.app.catalog.entries.map(entry => entry.name)
  expect guest.rummage(page_down) == [names]

  guest.press("\t\r")
  memories = guest.play(lies_in([1, 2]), (edit asked, _) => {
    drawers = asked.rummage(page_down)
    expect drawers.flat_map(words => words).sorted() == names

    // The count of matches mustn't push a drawer's number off its plate.
    asked.press("e")
    expect asked.plates().map(plate => Text(plate.cut(' ').0)) == ["1", "2", "3", "4"]

    1 + (drawers.find_where(words => words.has("Otter")) else panic("they're all there"))
  })

  guest.press("\r")
  expect guest.never_seen(down, ["Otter"]) == []
  guest.press("\r")
  expect guest.never_seen(down, true_ledger(memories) + [true_verdict(memories)]) == []
}

fn says_too_small(columns: Int, rows: Int) -> Bool {
  Guest.new(creatures(), size: (columns, rows)).prose().contains("Too small")
}

test "the smallest terminals that are promised are accepted" {
  (columns, rows) = each((80, 11), (40, 14), (24, 20))
  expect not says_too_small(columns, rows)
}

test "the shortest terminal that it accepts, at each width, has room for a whole game" {
  columns = each(12..=81)
  for rows in 1..=40 {
    if not says_too_small(columns, rows) { return expect_playable(columns, rows, columns) }
  }
}

test "any terminal has room for a whole game, or says that it's too small" (
  width: u8,
  height: u8,
  seed: Int,
) {
  (columns, rows) = (12 + Int(width) / 2, 1 + Int(height) / 6)
  if not says_too_small(columns, rows) { expect_playable(columns, rows, seed) }
}

test "a terminal with no room for the drawers says so, and the game waits" {
  var guest = Guest.in_first_round(creatures())
  first_round = copy guest.screen
  guest.resize((80, 10))
  expect guest.screen.contains("Too small")

  guest.press("1")
  guest.resize((80, 24))
  expect guest.screen == first_round
}

// The hints wrap on a narrow terminal, as does an accusation, and they mustn't crowd out the names.
test "on the shortest terminal of each width, it says what a digit will do and how to answer" {
  columns = each(24..=81)
  var guest =
    Guest.in_first_round(host_list.parse("a1\na2\na3"), size: (columns, fewest_rows(columns)))
  while guest.screen.contains("Open the drawer") {
    for (keys, hint) in [
      ("", "Enter, then 1-4 open 0-9 search"),
      ("\r", "1-4 open a drawer"),
      ("/", "Enter, then 1-4 open 0-9 search"),
      ("a", "Enter, then 1-4 open 0-9 search"),
      ("\r", "1-4 open a drawer"),
    ] {
      guest.press(keys)
      prose = guest.prose()
      expect prose.contains(hint) and prose.count("1-4") == 1 and prose.ends_with("^Q quit")
      expect guest.words_shown() == ["a1", "a2", "a3"]
    }

    guest.open_all([""])
  }
}

// She lies in every round and denies every card, which makes for the longest summary. Then she
// shows her own.
fn expect_room_to_argue(take catalog: Catalog, choice: Str, size: (Int, Int), seed: Int) {
  var guest = Guest.new(catalog, seed, size), memories = List<Memory>(), denials = List<Text>()
  guest.press("\t\r")
  for times in ["twice", "three times", "four times"] {
    memories += guest.play(:always_lies, memories.size, (edit asked, round) => {
      heading = "Round {round} · you may lie {times} in all"
      expect times == "twice" or asked.prose().contains(heading)
      asked.search_for(choice)
    })

    has_card = guest.screen.contains("I have it.")
    if has_card {
      guest.press("\r")
      card = guest.card()
      guest.press("\r")
      expect guest.card() == card and guest.never_seen(down, ["Round {memories.size} ["]) == []
      if times != "four times" { denials.push("You denied {card}, and rightly.") }
    } else {
      expect guest.prose().contains("you lied more than {times}.")
    }

    expect guest.prose().contains("→ show mine") and guest.prose().ends_with("^Q quit")
    expect guest.screen.contains("Tab") == (times != "four times")
    guest.press("\t")
  }

  guest.press("{right}{choice}")
  expect guest.marked() == choice and guest.prose().ends_with("^Q quit")
  guest.press("\r")
  expect guest.screen.contains("So you say it was") and guest.card() == choice
  expect guest.screen.contains("You lied in rounds 1,")

  var lines = true_ledger(memories)
  lines[4] = lines[4].replace("A lie!", "One too many!")
  expect guest.never_seen(down, lines + denials) == []

  // A summary that's taller than its place is read a row at a time.
  var words = Set<Text>()
  guest.scroll(up, seen => words.extend(seen.prose().words().map(word => Text(word))))
  for number in 1..memories.size - 1 { expect words.has("{number},") }
}

test "the shortest terminal of each width has room to deny cards and show her own" {
  columns = each(24, 25, 31, 39, 40, 42, 43, 55, 67, 68, 79, 80)
  expect_room_to_argue(creatures(), "Otter", (columns, fewest_rows(columns)), columns)
}

test "the smallest terminals have room for the long games of a long list" {
  expect_room_to_argue(numbers(5000), "5000", each((80, 11), (40, 14), (24, 20)), 0)
}

test "when no card fits, any terminal that's accepted has room to say so and to offer the keys" {
  size = (each(24, 39, 40, 79, 80), each(11..=24))
  if says_too_small(size.0, size.1) { return }
  var guest = Guest.new(coffee_and_tea(), size: size)
  guest.press("\t\r")
  guest.open_all(["", "", ""])
  guest.press("\t")
  guest.open_all([""])
  expect guest.prose().ends_with(
    "No card fits your answers. Whatever you chose, you lied more than three times. "
      + "Enter play again Tab try again → show mine ← back ^Q quit"
  )
}
