import ./lying { Lie, Plan }

type ItemCount = Int where 2 <= it <= 150

// Plays as a guest does, by looking in the drawers. Returns the game and the rounds she lied in.
fn play(
  count: Size,
  allowance: Allowance,
  choice: Size,
  plan: Plan,
  seed: Int,
) -> (Game, List<Int>) {
  var rng = random.new(seed), lied_in = List<Int>()
  var game = Game.new(count, allowance, edit rng)
  while game.stage is :asking(deal) {
    [truth] = Drawer.all.filter(drawer => deal.contents(drawer).has(choice))
      else panic("her choice isn't in exactly one drawer")
    opened = Drawer.all[plan.answer(game.rounds().size + 1, truth.number) - 1]
    if opened != truth { lied_in.push(game.rounds().size) }
    game.open(opened, edit rng)
  }

  (game, lied_in)
}

// Returns the most rounds that any answers can take. The dealer treats alike all items that have
// as many lies to spare, so games with the same tally are tried once.
fn longest_game(game: Game, edit known: Map<List<Int>, Int>) -> Int {
  if game.stage is not :asking(_) { return 0 }
  tally = [0, 1, 2].map(spare => Int(game.spare_lies.count(each => each == spare)))
  if known.get(tally) is some(rounds) { return rounds }

  var longest = 0, rng = random.new(1)
  for drawer in Drawer.all {
    var next = copy game
    next.open(drawer, edit rng)
    longest = max(longest, 1 + longest_game(next, edit known))
  }

  known[tally] = longest
  longest
}

fn most_rounds(count: Size, allowance: Allowance) -> Int {
  var rng = random.new(0), known = Map<List<Int>, Int>()
  longest_game(Game.new(count, allowance, edit rng), edit known)
}

test "a fair guest's choice is named, and her lies are found" (
  count: ItemCount,
  allowance: Allowance,
  pick: u16,
  lies: [Lie; 2],
  seed: Int,
) {
  choice = Int(pick) % count
  (game, lied_in) = play(count, allowance, choice, :lies(lies[..each(0..=allowance)]), seed)
  expect game.stage == :named(choice)
  for at, round in game.rounds() { expect round.is_lie(choice) == lied_in.has(at) }
  expect game.lies(choice) == lied_in.map(at => at + 1)
}

// No method can do better on any of these.
test most_rounds {
  2, 1    => 3
  2, 2    => 5
  64, 1   => 5
  100, 1  => 6
  100, 2  => 8
  1000, 1 => 8
}

test "a guest who opens only empty drawers stumps it" (allowance: Allowance, seed: Int) {
  var rng = random.new(seed)
  var game = Game.new(2, allowance, edit rng)
  while game.stage is :asking(deal) {
    empty = Drawer.all.first_where(drawer => deal.contents(drawer).is_empty())
      else panic("two items can't fill four drawers")
    game.open(empty, edit rng)
  }

  expect game.stage is :stumped and game.rounds().size == allowance + 1
}

test "an answer after the end changes nothing" {
  (finished, _) = play(10, 1, 3, :honest, 0)
  var game = copy finished, rng = random.new(0)
  game.open(each(Drawer.all), edit rng)
  expect game == finished
}

// She denies every card, even her own, for as long as she may. Her lies are counted as she goes.
test "whenever her lies are within the raised allowance, her choice is named" (
  count: ItemCount,
  allowance: Allowance,
  pick: u16,
  lies: [Lie; 5],
  seed: Int,
) {
  choice = Int(pick) % count
  plan = Plan.lies(lies[..each(0..=5)])
  var rng = random.new(seed), told = 0, round = 0
  var game = Game.new(count, allowance, edit rng)
  for retry in 0..=2 {
    expect game.stage is :asking(_) and game.allowance == allowance + retry
    while game.stage is :asking(deal) {
      truth = deal.drawer_of[choice]
      opened = Drawer.all[plan.answer(round % 8 + 1, truth.number) - 1]
      if opened != truth { told += 1 }
      game.open(opened, edit rng)
      round += 1
    }

    expect (game.stage == :named(choice)) == (told <= allowance + retry)
    expect game.can_try_again() == (retry < 2)
    if game.stage == :named(choice) { told += 1 }
    game.try_again(edit rng)
  }

  expect game.stage is not :asking(_) and game.allowance == allowance + 2
}

test "a retry before the end changes nothing" {
  var rng = random.new(0)
  fresh = Game.new(10, 1, edit rng)
  var game = copy fresh
  game.try_again(edit rng)
  expect game == fresh
}
