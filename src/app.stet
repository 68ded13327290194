// An evening of games: what has been chosen so far, and which scene is showing.
import random { Rng }
import ./catalog { Catalog }
import ./drawers { Deal, Drawer }
import ./game { Allowance, Game }
import ./search { Search }

pub type Scene = choosing | playing(Frozen<Game>)

// How much has been given away, once a game has named an item. The host sets the pace.
pub type Reveal = nothing_yet | card | lies

pub type App {
  pub readonly catalog: Frozen<Catalog>,
  pub readonly allowance: Allowance = 1,
  pub readonly scene: Scene = :choosing,
  pub readonly revealed: Reveal = :nothing_yet,
  pub search: Search = Search.new(),
  rng: Rng,
}
  // A game is about the whole catalog, and allows the lies that the guest was offered.
  claim if @scene is :playing(game) {
    game.spare_lies.size == @catalog.entries.size and game.allowance == @allowance
  }

pub fn App.new(take catalog: Catalog, seed: i128) -> App {
  App { catalog: Frozen.of(catalog), rng: random.new(seed) }
}

pub fn App.switch_allowance(edit self) {
  if @scene is :choosing { @allowance = 3 - @allowance }
}

pub fn App.begin(edit self) {
  @scene = :playing(Frozen.of(Game.new(@catalog.entries.size, @allowance, edit @rng)))
  @revealed = :nothing_yet
  @search = Search.new()
}

pub fn App.open(edit self, drawer: Drawer) {
  :playing(game) = @scene else return
  var next = copy game.value
  next.open(drawer, edit @rng)
  @scene = :playing(Frozen.of(next))

  // The next person to look at the screen mustn't see what she searched for.
  @search = Search.new()
}

pub fn App.start_over(edit self) {
  @scene = :choosing
  @search = Search.new()
}

pub fn App.reveal_more(edit self) {
  match @revealed {
    :nothing_yet => @revealed = :card
    :card => @revealed = :lies
    :lies => @start_over()
  }
}

// Returns what to show of a drawer.
pub fn App.listing(self, deal: Deal, drawer: Drawer) -> List<Size> {
  claim every item in result { deal.contents(drawer).has(item) }
  claim if @search.query.is_empty() { result == deal.contents(drawer) }

  @catalog.search(deal.contents(drawer), @search.query)
}

// Digits go on opening drawers during a search, unless she may need them to spell a name.
pub fn App.is_typing_digits(self) -> Bool { @search.is_typing and @catalog.has_drawer_numbers }
