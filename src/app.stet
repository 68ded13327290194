// An evening of games: what has been chosen so far, and which scene is showing.
import random { Rng }
import ./catalog { Catalog }
import ./drawers { Drawer }
import ./game { Allowance, Game }

pub type Scene = choosing | playing(Frozen<Game>)

pub type App {
  pub readonly catalog: Frozen<Catalog>,
  pub readonly allowance: Allowance = 1,
  pub readonly scene: Scene = :choosing,
  rng: Rng,
}
  // A game is about the whole catalog, and allows the lies that the guest was offered.
  claim if @scene is :playing(game) {
    game.spare_lies.size == @catalog.entries.size and game.allowance == @allowance
  }

pub fn App.new(take catalog: Catalog, seed: i128) -> App {
  App { catalog: Frozen.of(catalog), rng: random.new(seed) }
}

pub fn App.switch_allowance(edit self) {
  if @scene is :choosing { @allowance = 3 - @allowance }
}

pub fn App.begin(edit self) {
  @scene = :playing(Frozen.of(Game.new(@catalog.entries.size, @allowance, edit @rng)))
}

pub fn App.open(edit self, drawer: Drawer) {
  :playing(game) = @scene else return
  var next = copy game.value
  next.open(drawer, edit @rng)
  @scene = :playing(Frozen.of(next))
}

pub fn App.start_over(edit self) { @scene = :choosing }
