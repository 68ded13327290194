// The mind reading. All that it ever learns about the guest is which drawers she opens, and
// which cards she denies.
import random { Rng }
import ./dealer { SpareLies }
import ./drawers { Deal, Drawer }

// The allowance that's set before a game.
pub type Allowance = Int where 1 <= it <= 2

// Each time that the Catalog tries again, it allows one more lie.
pub const max_retries = 2
pub type RaisedAllowance = Int where 1 <= it <= 2 + max_retries

pub data Round { deal: Frozen<Deal>, opened: Drawer }

// Returns whether this answer was a lie, if the guest chose `item`.
pub fn Round.is_lie(self, item: Size) -> Bool {
  require item < @deal.drawer_of.size
  claim result == not @deal.contents(@opened).has(item)

  @deal.drawer_of[item] != @opened
}

// Something that the guest did. A retry denies the card that was drawn, if there was one.
pub type Move = answer(Round) | retry(denied: Size?)

pub fn Move.round(self) -> Round? {
  if self is :answer(round) { round } else { none }
}

// Returns whether this move was a lie, if the guest chose `item`.
pub fn Move.is_lie(self, item: Size) -> Bool {
  claim result == is_untrue(self, item)

  match self {
    :answer(round) => round.is_lie(item)
    :retry(denied) => denied == item
  }
}

pub type Stage =
  | asking(Frozen<Deal>)
  | named(Size)
  | stumped  // Every item would require too many lies.

pub fn Stage.card(self) -> Size? {
  claim every item: Size { (result == item) == (self == :named(item)) }

  if self is :named(item) { item } else { none }
}

// A guest who chose `item` lies by opening a drawer that doesn't hold it, or by denying it.
pub spec fn is_untrue(move: Move, item: Int) -> Bool {
  match move {
    :answer(round) => round.deal.drawer_of.get(item) != round.opened
    :retry(denied) => denied is some(card) and card == item
  }
}

// How many lies the guest has told, if she chose `item`.
pub spec fn lies_told(moves: [Move], item: Int) -> Int {
  moves.count(move => is_untrue(move, item))
}

pub spec fn retries(moves: [Move]) -> Int { moves.count(move => move is :retry(_)) }

pub type Game {
  pub readonly allowance: RaisedAllowance,
  pub readonly moves: List<Move>,
  pub readonly spare_lies: List<SpareLies>,  // for each item
  pub readonly stage: Stage,
}
  claim every move in @moves {
    if move is :answer(round) { round.deal.drawer_of.size == @spare_lies.size }
  }
  claim every item, spare in @spare_lies { spare == @allowance - lies_told(@moves, item) }
  claim follows_from(@stage, @spare_lies)
  claim retries(@moves) <= 2 and 1 <= @allowance - retries(@moves) <= 2
  claim if @spare_lies.size >= 2 { has_runner_up(@spare_lies) }

// One more lie would leave at least two items possible, so a retry always has something to ask.
spec fn has_runner_up(spare_lies: [Int]) -> Bool {
  any a in 0..spare_lies.size {
    any b in 0..a { spare_lies[a] >= -1 and spare_lies[b] >= -1 }
  }
}

// The game goes on for as long as two items are possible, and no longer.
pub spec fn follows_from(stage: Stage, spare_lies: [Int]) -> Bool {
  match stage {
    :asking(deal) => dealer.splits(deal, spare_lies) and dealer.is_even(deal)
    :named(choice) => choice < spare_lies.size
      and every item, spare in spare_lies { (spare >= 0) == (item == choice) }
    :stumped => every spare in spare_lies { spare < 0 }
  }
}

// How many more lies it would take to rule out each item, in all.
pub spec fn chances(spare_lies: [Int]) -> Int { spare_lies.sum(spare => max(spare + 1, 0)) }

fn next_stage(spare_lies: [SpareLies], edit rng: Rng) -> Stage {
  claim follows_from(result, spare_lies)

  first = spare_lies.find_where(spare => spare >= 0) else return :stumped
  if spare_lies.find_last_where(spare => spare >= 0) == first { return :named(first) }
  :asking(Frozen.of(dealer.deal(spare_lies, edit rng)))
}

pub fn Game.new(item_count: Size, allowance: Allowance, edit rng: Rng) -> Game {
  claim result.spare_lies.size == item_count and result.allowance == allowance
  claim result.moves.is_empty()

  spare_lies = List.filled(item_count, SpareLies(allowance))
  stage = next_stage(spare_lies, edit rng)
  Game { allowance, moves: [], spare_lies, stage }
}

// Takes the guest's answer. It's ignored if the game is over.
pub fn Game.open(edit self, opened: Drawer, edit rng: Rng) {
  claim @allowance == old @allowance and @spare_lies.size == (old @spare_lies).size
  claim if old @stage is :asking(deal) {
    @moves == old @moves + [Move.answer(Round { deal, opened })]
  } else {
    self == old self
  }

  // Each answer uses up a chance, and there are only two retries, so no game goes on for ever.
  claim if old @stage is :asking(_) { 0 <= chances(@spare_lies) < chances(old @spare_lies) }

  :asking(deal) = @stage else return
  round = Round { deal, opened }
  for item in 0..@spare_lies.size {
    if round.is_lie(item) { @spare_lies[item] -= 1 }
  }

  prove every item, spare in @spare_lies {
    spare == (old @spare_lies)[item] - if deal.drawer_of[item] == opened { 0 } else { 1 }
  }

  prove any item, spare in old @spare_lies { spare >= 0 and @spare_lies[item] < spare }
  prove chances(@spare_lies) < chances(old @spare_lies)

  @moves.push(:answer(round))
  @stage = next_stage(@spare_lies, edit rng)
}

pub fn Game.rounds(self) -> List<Round> { @moves.filter_map(move => move.round()) }

pub fn Game.retry_count(self) -> Size { @moves.count(move => move is :retry(_)) }

pub fn Game.can_try_again(self) -> Bool {
  @stage is not :asking(_) and @retry_count() < max_retries
}

// Allows one more lie, and denies the item that was named, if any. It's ignored unless the game is
// over and has a retry left.
pub fn Game.try_again(edit self, edit rng: Rng) {
  claim @spare_lies.size == (old @spare_lies).size
  claim if old @stage is not :asking(_) and retries(old @moves) < 2 {
    @allowance == old @allowance + 1
      and @moves == old @moves + [Move.retry((old @stage).card())]
      and (@stage is :asking(_) or @spare_lies.size < 2)
  } else {
    self == old self
  }

  if not @can_try_again() { return }

  // If the denied item is hers, the denial uses up the extra lie. So no item ever has more to spare
  // than it began with, which the dealer relies on.
  denied = @stage.card()
  for item in 0..@spare_lies.size {
    if denied != item { @spare_lies[item] += 1 }
  }

  @allowance += 1
  @moves.push(:retry(denied))
  @stage = next_stage(@spare_lies, edit rng)
}

// Returns the rounds in which the guest lied, counting from 1, if she chose `item`.
pub fn Game.lies(self, item: Size) -> List<Int> {
  require item < @spare_lies.size
  claim every at, round in @rounds() { result.has(at + 1) == round.is_lie(item) }
  claim every number in result { 1 <= number <= @rounds().size }
  claim result.size + @moves.count_of(:retry(item)) == lies_told(@moves, item)
  claim if @stage == :named(item) { result.size <= @allowance }

  rounds = @rounds()
  var numbers = List<Int>()
  for at, round in rounds {
    invariant numbers.size == false_answers(rounds[..at], item)

    if round.is_lie(item) { numbers.push(at + 1) }
  }

  proof lies_are_answers_or_denials(@moves, item)
  numbers
}

spec fn false_answers(rounds: [Round], item: Int) -> Int {
  rounds.count(round => round.deal.drawer_of.get(item) != round.opened)
}

proof fn lies_are_answers_or_denials(moves: [Move], item: Size) {
  claim lies_told(moves, item)
    == false_answers(moves.filter_map(move => move.round()), item) + moves.count_of(:retry(item))

  if not moves.is_empty() { lies_are_answers_or_denials(moves[..moves.size - 1], item) }
}

pub fn Game.has_denied(self, item: Size) -> Bool {
  claim result == any move in @moves { move is :retry(_) and is_untrue(move, item) }

  @moves.has(:retry(item))
}

// Returns whether this move was the first lie beyond the allowance as it now stands, if the guest
// chose `item`.
pub fn Game.is_one_too_many(self, at: Size, item: Size) -> Bool {
  require at < @moves.size and item < @spare_lies.size
  claim result
    == (is_untrue(@moves[at], item) and lies_told(@moves[..at + 1], item) == @allowance + 1)

  // It's never said of a guest who kept to her allowance.
  claim if result { lies_told(@moves, item) > @allowance }

  @moves[at].is_lie(item) and @moves[..at].count(move => move.is_lie(item)) == @allowance
}

// Returns whether the guest must have lied by now, whatever she chose.
pub fn Game.has_caught_a_lie(self) -> Bool {
  claim result == every item in 0..@spare_lies.size { lies_told(@moves, item) > 0 }

  @spare_lies.all(spare => spare < @allowance)
}

// A guest who keeps to the allowance as it now stands, false denials and all, is never told of
// another item, or that nothing fits.
pub proof fn fair_guest_is_read_correctly(game: Game, choice: Size) {
  require choice < game.spare_lies.size
  require lies_told(game.moves, choice) <= game.allowance

  claim game.stage is :asking(_) or game.stage == :named(choice)
}
