// Tab, which denies the card and makes the Catalog try again.
import ./creatures { creatures }
import ./guest { Guest, coffee_and_tea, left }
import ./lying { lies_in }

fn after_opening(names: [Str]) -> Guest {
  var guest = Guest.in_first_round(coffee_and_tea())
  guest.open_all(names)
  guest
}

test "a guest who lied once too often is read at the second try" (seed: Int) {
  var guest = Guest.in_first_round(creatures(), seed)
  rounds = guest.answer_all("Otter", lies_in([1, 2]))
  if not guest.screen.contains("No card fits") {
    guest.press("\r")
    expect guest.card() != "Otter"
  }

  guest.press("\t")
  expect guest.screen.contains("Round {rounds + 1} · you may lie twice in all")
  expect guest.words_shown() == creatures().entries.map(entry => entry.name)
  _ = guest.answer_all("Otter", played: rounds)
  expect guest.screen.contains("I have it.")
  guest.press("\r\r")
  expect guest.card() == "Otter" and guest.ledger()[0] == "You lied in rounds 1 and 2."

  guest.press("\r")
  expect guest.screen.contains("(•) once")
  guest.press("\r")
  expect guest.screen.contains("Round 1 · you may lie once in all")
}

test "a guest who denies her own card is shown it again, twice at most" {
  var guest = after_opening(["Tea", "Tea"])
  guest.press("\r\t")
  expect guest.screen.contains("Round 3 ·")
  guest.open_all(["Tea"])
  guest.press("\r\r")
  expect guest.card() == "Tea"
  expect guest.ledger() == [
    "You denied your own card.",
    "Round 1",
    "Round 2",
    "You denied Tea, but it was yours. A lie!",
    "Round 3",
  ]
  expect guest.color_of("You denied your own") is :red and guest.color_of("You denied Tea") is :red

  guest.press("\t")
  expect guest.screen.contains("Round 4 · you may lie three times in all")
  guest.open_all(["Tea"])
  for _ in 0..2 {
    guest.press("\r")
    expect guest.card() == "Tea"
      and not guest.hints().contains("Tab")
      and guest.hints().contains("→")
    guest.expect_ignored("\t")
  }
}

test "a guest who denies another card is right to" {
  var guest = after_opening(["Tea", "Tea"])
  guest.press("\r\t")
  guest.open_all(["Coffee", "Coffee"])
  guest.press("\r\r")
  expect guest.card() == "Coffee"
  expect guest.ledger() == [
    "You lied in rounds 1 and 2.",
    "Round 1 A lie!",
    "Round 2 A lie!",
    "You denied Tea, and rightly.",
    "Round 3",
    "Round 4",
  ]
  expect guest.color_of("You denied Tea") is not :red
}

test "Tab denies nothing if no card fits" {
  var guest = after_opening(["", ""])
  expect guest.screen.contains("No card fits") and guest.hints().contains("Tab try again")
  guest.press("\t")
  guest.open_all(["Tea"])
  guest.press("\r\r")
  expect guest.card() == "Tea"
  expect guest.ledger()
    == ["You lied in rounds 1 and 2.", "Round 1 A lie!", "Round 2 A lie!", "Round 3"]
}

test "at the harder setting, two retries allow four lies" {
  var guest = Guest.new(coffee_and_tea())
  guest.press("\t\r")
  guest.open_all(["", "", ""])
  for times in ["three times", "four times"] {
    guest.press("\t")
    expect guest.screen.contains("you may lie {times} in all")
    guest.open_all([""])
    expect guest.screen.contains("you lied more than {times}.")
  }

  guest.expect_ignored("\t")
  guest.press("\r")
  expect guest.screen.contains("(•) twice")
}

test "Tab waits until the card is drawn" {
  var guest = after_opening(["Tea", "Tea"])
  expect guest.screen.contains("I have it.") and not guest.hints().contains("Tab")
  guest.expect_ignored("\t")
}

test "← takes back the new answers, and then the Tab" {
  var guest = after_opening(["Tea", "Tea"])
  guest.press("\r")
  card = copy guest.screen
  guest.press("\t")
  third_round = copy guest.screen
  guest.open_all(["Coffee"])
  expect guest.screen.contains("Round 4 ·")
  guest.press(left)
  expect guest.screen.contains("Round 3 ·") and guest.screen == third_round
  guest.press(left)
  expect guest.card() == "Tea" and guest.screen == card
  guest.expect_ignored(left)
  guest.press("\r")
  expect guest.ledger() == ["You never lied. How disappointing.", "Round 1", "Round 2"]
}

test "← returns to whichever screen she pressed Tab on, and gives back the try" {
  (name, keys) = each(("Tea", "\r"), ("Tea", "\r\r"), ("", ""))
  var guest = after_opening([name, name])
  guest.press(keys)
  ending = copy guest.screen
  for _ in 0..3 {
    guest.press("\t")
    expect guest.screen.contains("Round 3 · you may lie twice in all")
    guest.press(left)
    expect guest.screen == ending
  }
}
