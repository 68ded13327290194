// The mind reading. All that it ever learns about the guest is which drawers she opens.
import random { Rng }
import ./dealer { SpareLies }
import ./drawers { Deal, Drawer }

pub type Allowance = Int where 1 <= it <= 2

pub data Round { deal: Frozen<Deal>, opened: Drawer }

// Returns whether this answer was a lie, if the guest chose `item`.
pub fn Round.is_lie(self, item: Size) -> Bool {
  require item < @deal.drawer_of.size
  claim result == not @deal.contents(@opened).has(item)

  @deal.drawer_of[item] != @opened
}

pub type Stage =
  | asking(Frozen<Deal>)
  | named(Size)
  | stumped  // Every item would require too many lies.

// How many lies the guest has told, if she chose `item`.
pub spec fn lies_told(rounds: [Round], item: Int) -> Int {
  rounds.count(round => round.deal.drawer_of.get(item) != round.opened)
}

pub type Game {
  pub readonly allowance: Allowance,
  pub readonly rounds: List<Round>,
  pub readonly spare_lies: List<SpareLies>,  // for each item
  pub readonly stage: Stage,
}
  claim every round in @rounds { round.deal.drawer_of.size == @spare_lies.size }
  claim every item, spare in @spare_lies { spare == @allowance - lies_told(@rounds, item) }
  claim follows_from(@stage, @spare_lies)

// The game goes on for as long as two items are possible, and no longer.
pub spec fn follows_from(stage: Stage, spare_lies: [Int]) -> Bool {
  match stage {
    :asking(deal) => dealer.splits(deal, spare_lies) and dealer.is_even(deal)
    :named(choice) => choice < spare_lies.size
      and every item, spare in spare_lies { (spare >= 0) == (item == choice) }
    :stumped => every spare in spare_lies { spare < 0 }
  }
}

// How many more lies it would take to rule out each item, in all.
pub spec fn chances(spare_lies: [Int]) -> Int { spare_lies.sum(spare => max(spare + 1, 0)) }

fn next_stage(spare_lies: [SpareLies], edit rng: Rng) -> Stage {
  claim follows_from(result, spare_lies)

  first = spare_lies.find_where(spare => spare >= 0) else return :stumped
  if spare_lies.find_last_where(spare => spare >= 0) == first { return :named(first) }
  :asking(Frozen.of(dealer.deal(spare_lies, edit rng)))
}

pub fn Game.new(item_count: Size, allowance: Allowance, edit rng: Rng) -> Game {
  claim result.spare_lies.size == item_count and result.allowance == allowance
  claim result.rounds.is_empty()

  spare_lies = List.filled(item_count, SpareLies(allowance))
  stage = next_stage(spare_lies, edit rng)
  Game { allowance, rounds: [], spare_lies, stage }
}

// Takes the guest's answer. It's ignored if the game is over.
pub fn Game.open(edit self, opened: Drawer, edit rng: Rng) {
  claim @allowance == old @allowance and @spare_lies.size == (old @spare_lies).size
  claim if old @stage is :asking(deal) {
    @rounds == old @rounds + [Round { deal, opened }]
  } else {
    self == old self
  }

  // Each answer uses up a chance, so no game goes on for ever.
  claim if old @stage is :asking(_) { 0 <= chances(@spare_lies) < chances(old @spare_lies) }

  :asking(deal) = @stage else return
  round = Round { deal, opened }
  for item in 0..@spare_lies.size {
    if round.is_lie(item) { @spare_lies[item] -= 1 }
  }

  @rounds.push(round)
  @stage = next_stage(@spare_lies, edit rng)
}

// Returns the rounds in which the guest lied, counting from 1, if she chose `item`.
pub fn Game.lies(self, item: Size) -> List<Int> {
  require item < @spare_lies.size
  claim every at, round in @rounds { result.has(at + 1) == round.is_lie(item) }
  claim every number in result { 1 <= number <= @rounds.size }
  claim result.size == lies_told(@rounds, item)
  claim if @stage == :named(item) { result.size <= @allowance }

  var numbers = List<Int>()
  for at, round in @rounds {
    if round.is_lie(item) { numbers.push(at + 1) }
  }

  numbers
}

// Returns whether the guest must have lied by now, whatever she chose.
pub fn Game.has_caught_a_lie(self) -> Bool {
  claim result == every item in 0..@spare_lies.size { lies_told(@rounds, item) > 0 }

  @spare_lies.all(spare => spare < @allowance)
}

// A guest who keeps to her allowance is never told of another item, or that nothing fits.
pub proof fn fair_guest_is_read_correctly(game: Game, choice: Size) {
  require choice < game.spare_lies.size
  require lies_told(game.rounds, choice) <= game.allowance

  claim game.stage is :asking(_) or game.stage == :named(choice)
}
