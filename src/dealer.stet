// Fills the drawers so that any answer reveals about as much as any other.
//
// This is Berlekamp's method for Ulam's game of questions and lies. An item's *stories* are the
// runs of answers that a guest who chose it could still give. The game is over when the stories of
// just one item are left, so each round shares them out among the drawers as evenly as it can.
import random { Rng }
import ./drawers { Deal, Drawer }

// How many more lies a guest who chose an item could tell. It's negative once that's ruled out.
pub type SpareLies = Int where Int.min_value() < it <= 2

const drawer_count = 4

// The longest list that Stet allows needs no more rounds than this, so the counts can't overflow.
const max_rounds = 31
const max_stories = 4279  // for one item, with two lies to spare in that many rounds

type Rounds = Int where 0 <= it <= max_rounds
type Stories = Int where 0 <= it <= max_stories

// A drawer that's being filled. `weight` is the sum of its items' stakes.
data Pile { room: Int, size: Int = 0, weight: Int = 0 }

// Counts the ways to answer so many rounds with exactly so many lies.
fn stories_with(lies: SpareLies, rounds: Rounds) -> Stories {
  wrong_drawers = drawer_count - 1
  match lies {
    0 => 1
    1 => rounds * wrong_drawers
    2 => rounds * (rounds - 1) / 2 * wrong_drawers * wrong_drawers
    else => 0
  }
}

// Counts the ways to answer so many rounds with at most so many lies.
fn stories_within(spare: SpareLies, rounds: Rounds) -> Stories {
  var stories = 0
  for lies in 0..=spare { stories += stories_with(lies, rounds) }
  stories
}

// Returns how many rounds after this one it takes, at best, to give each story its own answers.
fn rounds_after_this(spare_lies: [SpareLies]) -> Rounds {
  var later = 0
  while spare_lies.sum(spare => stories_within(spare, later + 1)) > drawer_count.pow(later + 1) {
    invariant 0 <= later < max_rounds
    decreases max_rounds - later

    later += 1
  }

  later
}

// Returns the items with the most lies to spare first, and equals in a random order.
fn likeliest_first(spare_lies: [SpareLies], edit rng: Rng) -> List<Size> {
  claim is_permutation(result, range_list(0, spare_lies.size))
  claim every item in result { item < spare_lies.size }
  claim every a in 0..result.size {
    every b in 0..a {
      result[b] != result[a] and spare_lies[result[b]] >= spare_lies[result[a]]
    }
  }

  var items = List.filled_by(spare_lies.size, item => Size(item))
  rng.shuffle(edit items)
  items.sort_by(item => -spare_lies[item])
  items
}

// Puts each stake in turn on the lightest pile that has room, and returns where each one went. The
// piles end up the same size, give or take one.
fn share_out(stakes: [Stories]) -> List<Size> {
  claim result.size == stakes.size and every place in result { place < drawer_count }
  claim if stakes.size >= 2 { result[0] != result[1] }
  claim every pile in 0..drawer_count { result.count_of(pile) == (stakes.size + 3 - pile) / 4 }

  var piles = List.filled_by(drawer_count, at => Pile { room: (stakes.size + 3 - at) / 4 })
  var places = List<Size>()
  for at, stake in stakes {
    invariant piles.size == drawer_count and every place, pile in piles {
      pile.size == places.count_of(place)
        and pile.size <= pile.room
        and pile.room == (stakes.size + 3 - place) / 4
        and 0 <= pile.weight <= at * max_stories
    }

    invariant piles[0].size + piles[1].size + piles[2].size + piles[3].size == at

    invariant if at < 2 {
      every other in at..drawer_count {
        piles[other] == Pile { room: (stakes.size + 3 - other) / 4 }
      }
    }

    place = piles.find_min_by(pile => (pile.size == pile.room, pile.weight, pile.size))
      else panic("there are always piles")
    piles[place].size += 1
    piles[place].weight += stake
    places.push(place)
  }

  places
}

pub spec fn has_rivals(spare_lies: [Int]) -> Bool {
  any a in 0..spare_lies.size {
    any b in 0..a { spare_lies[a] >= 0 and spare_lies[b] >= 0 }
  }
}

// Whichever drawer is opened, it counts as a lie against some item that's still possible.
pub spec fn splits(filled: Deal, spare_lies: [Int]) -> Bool {
  filled.drawer_of.size == spare_lies.size and any a in 0..spare_lies.size {
    any b in 0..spare_lies.size {
      spare_lies[a] >= 0 and spare_lies[b] >= 0 and filled.drawer_of[a] != filled.drawer_of[b]
    }
  }
}

// The drawers hold equally many items, give or take one.
pub spec fn is_even(filled: Deal) -> Bool {
  every drawer: Drawer {
    filled.drawer_of.size / 4
      <= filled.drawer_of.count_of(drawer)
      <= (filled.drawer_of.size + 3) / 4
  }
}

// Which pile ends up in a drawer, once they've all been moved on by `turn`.
spec fn pile_in(drawer: Drawer, turn: Int) -> Int {
  (Int(drawer) + drawer_count - turn) % drawer_count
}

pub fn deal(spare_lies: [SpareLies], edit rng: Rng) -> Deal {
  claim result.drawer_of.size == spare_lies.size
  claim if has_rivals(spare_lies) { splits(result, spare_lies) }
  claim is_even(result)

  // An item's stake is the stories that it loses if another drawer is opened, which are those that
  // need every lie that it has to spare.
  later = rounds_after_this(spare_lies)
  items = likeliest_first(spare_lies, edit rng)
  places = share_out(items.map(item => stories_with(spare_lies[item], later)))

  // Without this turn, an honest guest would keep finding her choice in the first drawer.
  turn = rng.below(drawer_count)
  var drawer_of = List.filled(spare_lies.size, Drawer.first)
  for at, item in items {
    invariant if at >= 1 {
      Int(drawer_of[items[0]]) == (places[0] + turn) % drawer_count
    }

    invariant if at >= 2 {
      Int(drawer_of[items[1]]) == (places[1] + turn) % drawer_count
    }

    invariant every waiting in at..items.size { drawer_of[items[waiting]] is :first }
    invariant every drawer: Drawer {
      drawer_of.count_of(drawer)
        == places[..at].count_of(pile_in(drawer, turn))
          + if drawer is :first { items.size - at } else { 0 }
    }

    drawer_of[item] = Drawer.all[(places[at] + turn) % drawer_count]
  }

  prove if has_rivals(spare_lies) {
    spare_lies[items[0]] >= 0
      and spare_lies[items[1]] >= 0
      and drawer_of[items[0]] != drawer_of[items[1]]
  }

  Deal { drawer_of }
}
