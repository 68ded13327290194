// An evening of games: what has been chosen so far, and which scene is showing.
import random { Rng }
import ./catalog { Catalog }
import ./drawers { Deal, Drawer }
import ./game { Allowance, Game }
import ./search { Search }

pub type Scene = choosing | playing(Frozen<Game>)

// How much has been given away, once a game has named an item. The host sets the pace.
pub type Reveal = nothing_yet | card | lies

pub type App {
  pub readonly catalog: Frozen<Catalog>,
  pub readonly allowance: Allowance = 1,
  pub readonly scene: Scene = :choosing,
  pub readonly revealed: Reveal = :nothing_yet,
  pub search: Search = Search.new(),
  earlier: List<Frozen<Game>> = [],  // the game before each of its answers
  rng: Rng,
}
  // A game is about the whole catalog, and allows the lies that the guest was offered.
  claim match @scene {
    :choosing => @earlier.is_empty()
    :playing(game) => is_set_up(game, @catalog.entries.size, @allowance)
  }
  claim every game in @earlier { is_set_up(game, @catalog.entries.size, @allowance) }

spec fn is_set_up(game: Game, item_count: Int, allowance: Int) -> Bool {
  game.spare_lies.size == item_count and game.allowance == allowance
}

pub fn App.new(take catalog: Catalog, seed: i128) -> App {
  App { catalog: Frozen.of(catalog), rng: random.new(seed) }
}

pub fn App.switch_allowance(edit self) {
  if @scene is :choosing { @allowance = 3 - @allowance }
}

pub fn App.begin(edit self) {
  @scene = :playing(Frozen.of(Game.new(@catalog.entries.size, @allowance, edit @rng)))
  @earlier.clear()
  @revealed = :nothing_yet
  @search = Search.new()
}

pub fn App.open(edit self, drawer: Drawer) {
  :playing(game) = @scene else return
  if game.stage is not :asking(_) { return }
  @earlier.push(game)
  var next = copy game.value
  next.open(drawer, edit @rng)
  @scene = :playing(Frozen.of(next))

  // The next person to look at the screen mustn't see what she searched for.
  @search = Search.new()
}

// A slip of the finger needn't cost a lie, so long as the card hasn't been drawn.
pub fn App.can_take_back(self) -> Bool { not @earlier.is_empty() and @revealed is :nothing_yet }

// Brings back the last round, with its drawers as they were.
pub fn App.take_back(edit self) {
  if @can_take_back() and @earlier.pop() is some(game) {
    @scene = :playing(game)
    @search = Search.new()
  }
}

pub fn App.start_over(edit self) {
  @earlier.clear()
  @scene = :choosing
  @search = Search.new()
}

pub fn App.reveal_more(edit self) {
  match @revealed {
    :nothing_yet => @revealed = :card
    :card => @revealed = :lies
    :lies => @start_over()
  }
}

// Returns what to show of a drawer.
pub fn App.listing(self, deal: Deal, drawer: Drawer) -> List<Size> {
  claim every item in result { deal.contents(drawer).has(item) }
  claim if @search.query.is_empty() { result == deal.contents(drawer) }

  @catalog.search(deal.contents(drawer), @search.query)
}

// Digits go on opening drawers during a search, unless she may need them to spell a name.
pub fn App.is_typing_digits(self) -> Bool { @search.is_typing and @catalog.has_drawer_numbers }
