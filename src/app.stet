// An evening of games: what has been chosen so far, and which scene is showing.
import random { Rng }
import extra/tui { Event }
import ./catalog { Catalog }
import ./drawers { Deal, Drawer }
import ./game { Allowance, Game, Round, retries }
import ./picker { Picker }
import ./search { Search }
import ./shorten { Shortener }

pub type Scene = choosing | playing(Frozen<Game>)

// How much has been given away, once a game has named an item. The host sets the pace.
pub type Reveal = nothing_yet | card | lies

// The game and the screen just before one of her moves.
data Snapshot { game: Frozen<Game>, revealed: Reveal }

pub type App {
  pub readonly catalog: Frozen<Catalog>,
  pub readonly shortener: Frozen<Shortener>,
  pub readonly allowance: Allowance = 1,
  pub readonly scene: Scene = :choosing,
  pub readonly revealed: Reveal = :nothing_yet,
  pub search: Search = Search.new(),
  pub picker: Picker? = none,    // covers the ending while she shows her own card
  earlier: List<Snapshot> = [],  // one for each of the game's moves
  rng: Rng,
}
  // A game is about the whole catalog, and allows the lies that the guest was offered, and one more
  // for each retry.
  claim match @scene {
    :choosing => @earlier.is_empty()
    :playing(game) => is_set_up(game, @catalog.entries.size, @allowance)
  }
  claim every before in @earlier { is_set_up(before.game, @catalog.entries.size, @allowance) }
  claim if @scene is :playing(game) { led_to(@earlier, game) }
  claim identical(@shortener.catalog, @catalog)

spec fn is_set_up(game: Game, item_count: Int, allowance: Int) -> Bool {
  game.spare_lies.size == item_count and game.allowance == allowance + retries(game.moves)
}

// Each earlier game has the moves before one of this game's, and the drawers or the ending that she
// was replying to.
spec fn led_to(earlier: [Snapshot], game: Game) -> Bool {
  earlier.size == game.moves.size and every at, before in earlier {
    before.game.moves == game.moves[..at] and match game.moves[at] {
      :answer(round) => before.game.stage == :asking(round.deal) and before.revealed is :nothing_yet
      :retry(denied) => before.game.stage is not :asking(_) and before.game.stage.card() == denied
    }
  }
}

pub fn App.new(take catalog: Catalog, seed: i128) -> App {
  claim result.scene is :choosing and result.allowance == 1

  frozen = Frozen.of(catalog)
  App { catalog: frozen, shortener: Frozen.of(Shortener.new(frozen)), rng: random.new(seed) }
}

pub fn App.switch_allowance(edit self) {
  claim (@allowance != old @allowance) == (@scene is :choosing)
  claim @scene == old @scene

  if @scene is :choosing { @allowance = 3 - @allowance }
}

pub fn App.begin(edit self) {
  claim @scene is :playing(game) and game.moves.is_empty() and game.stage is :asking(_)
  claim @allowance == old @allowance and @revealed is :nothing_yet and @search == Search.new()
  claim @picker is none
  claim terminates
  claim never panics

  @scene = :playing(Frozen.of(Game.new(@catalog.entries.size, @allowance, edit @rng)))
  @earlier.clear()
  @revealed = :nothing_yet
  @picker = none
  @search = Search.new()
}

pub fn App.open(edit self, drawer: Drawer) {
  // What goes on record is the drawer that she opened, among those that she was being asked about.
  claim if old @scene is :playing(before) and before.stage is :asking(deal) {
    @scene is :playing(after)
      and after.moves == before.moves + [:answer(Round { deal, opened: drawer })]
      and @search == Search.new()
  } else {
    @scene == old @scene
  }

  claim @allowance == old @allowance and @revealed == old @revealed

  // A panic would undo her answer, and leave her in the same round for ever.
  claim terminates
  claim never panics

  :playing(game) = @scene else return
  if game.stage is not :asking(_) { return }
  @earlier.push(Snapshot { game, revealed: :nothing_yet })
  var next = copy game.value
  next.open(drawer, edit @rng)
  @scene = :playing(Frozen.of(next))

  // The next person to look at the screen mustn't see what she searched for.
  @search = Search.new()
}

// Whether the screen says how the game ended, with a card or with none.
pub fn App.is_showing_ending(self) -> Bool {
  @picker is none and @scene is :playing(game) and match game.stage {
    :asking(_) => false
    :named(_) => @revealed is not :nothing_yet
    :stumped => true
  }
}

pub fn App.can_try_again(self) -> Bool {
  @is_showing_ending() and @scene is :playing(game) and game.can_try_again()
}

// Denies the card that was drawn, if any, and goes on with the rounds.
pub fn App.try_again(edit self) {
  claim if old @scene is :playing(before)
      and (before.stage is :stumped
        or before.stage is :named(_) and old @revealed is not :nothing_yet)
      and old @picker is none
      and retries(before.moves) < 2 {
    @scene is :playing(after)
      and after.moves == before.moves + [:retry(before.stage.card())]
      and after.allowance == before.allowance + 1
      and after.stage is :asking(_)
      and @revealed is :nothing_yet
      and @search == Search.new()
  } else {
    identical(self, old self)
  }

  claim @allowance == old @allowance
  claim terminates
  claim never panics

  :playing(game) = @scene else return
  if not @can_try_again() { return }
  @earlier.push(Snapshot { game, revealed: @revealed })
  var next = copy game.value
  next.try_again(edit @rng)
  @scene = :playing(Frozen.of(next))
  @revealed = :nothing_yet
  @search = Search.new()
}

// Lists the catalog, so that she can show her own card.
pub fn App.open_picker(edit self) {
  claim identical(self, App { ..old self, picker: @picker })

  if @is_showing_ending() { @picker = Picker.new(@catalog) }
}

// Goes back to the ending that the list covered.
pub fn App.close_picker(edit self) {
  claim identical(self, App { ..old self, picker: none })

  @picker = none
}

// A slip of the finger needn't cost a lie, so long as the card hasn't been drawn. During a search,
// she may only mean to correct that.
pub fn App.can_take_back(self) -> Bool {
  not @earlier.is_empty()
    and @revealed is :nothing_yet
    and @search.query.is_empty()
    and @picker is none
}

// Brings back the last round with its drawers as they were, or the ending that she asked it to try
// again from.
pub fn App.take_back(edit self) {
  claim if old @scene is :playing(before)
      and before.moves.last() is some(last)
      and old @revealed is :nothing_yet
      and old @picker is none
      and (old @search).query.is_empty() {
    @scene is :playing(after)
      and after.moves == before.moves[..before.moves.size - 1]
      and match last {
        :answer(round) => after.stage == :asking(round.deal) and @revealed is :nothing_yet
        :retry(denied) => after.stage is not :asking(_) and after.stage.card() == denied
      }
      and @search == Search.new()
  } else {
    identical(self, old self)
  }

  claim @allowance == old @allowance

  if @can_take_back() and @earlier.pop() is some(before) {
    @scene = :playing(before.game)
    @revealed = before.revealed
    @search = Search.new()
  }
}

pub fn App.start_over(edit self) {
  claim @scene is :choosing and @allowance == old @allowance and not @search.is_active()
  claim @picker is none

  @earlier.clear()
  @scene = :choosing
  @picker = none
  @search = Search.new()
}

pub fn App.reveal_more(edit self) {
  // The card and the lies are about the same game.
  claim if old @revealed is :lies { @scene is :choosing } else { @scene == old @scene }
  claim @allowance == old @allowance

  match @revealed {
    :nothing_yet => @revealed = :card
    :card => @revealed = :lies
    :lies => @start_over()
  }
}

// Returns what to show of a drawer.
pub fn App.listing(self, deal: Deal, drawer: Drawer) -> List<Size> {
  claim every item in result { deal.contents(drawer).has(item) }
  claim if @search.query.is_empty() { result == deal.contents(drawer) }
  claim result == @catalog.search(deal.contents(drawer), @search.query)
  claim every item in deal.contents(drawer) {
    if @catalog.entries.get(item) is some(entry) and entry.name == @search.query {
      result.has(item)
    }
  }

  @catalog.search(deal.contents(drawer), @search.query)
}

// Takes a key in a round, as an answer or for the search. Returns false if it's neither.
pub fn App.handle(edit self, event: Event) -> Bool {
  // Until she presses Enter, no character of a name touches the game, or acts as Enter.
  claim if old @search.mode is not :finished
      and event is :key(:char(char), _)
      and @catalog.needs_typing(char) {
    identical(self, App { ..old self, search: @search }) and @search.mode is not :finished
  }

  if not @search.takes_digits(@catalog)
      and event is :key(:char(key), :plain)
      and Drawer.of_key(key) is some(drawer) {
    @open(drawer)
    return true
  }

  @search.handle(event)
}

// All that can be done to an App, apart from searching and picking.
pub type Step =
  | switch_allowance
  | begin
  | open(Drawer)
  | try_again
  | open_picker
  | close_picker
  | take_back
  | start_over
  | reveal_more

fn App.after(take self, step: Step) -> App {
  match step {
    :switch_allowance => @switch_allowance()
    :begin => @begin()
    :open(drawer) => @open(drawer)
    :try_again => @try_again()
    :open_picker => @open_picker()
    :close_picker => @close_picker()
    :take_back => @take_back()
    :start_over => @start_over()
    :reveal_more => @reveal_more()
  }

  self
}

// Had she searched for something else, each step would leave the same game, drawers and name. This
// is here to be proved, and nothing calls it.
pub fn search_is_never_read(app: App, other_search: Search, step: Step) -> ProofOnly<Bool> {
  // Taking back asks whether there is a search, and never what it is.
  require step is not :take_back or other_search.query.is_empty() == app.search.query.is_empty()
  claim result

  one = app.after(step)
  other = App { ..app, search: other_search }.after(step)
  proof_only(identical(one, App { ..other, search: one.search }))
}

// Taking back a retry leaves the game and the screen as they were when she asked for it. Like the
// one above, this is only here to be proved.
pub fn retry_can_be_taken_back(app: App) -> ProofOnly<Bool> {
  require app.can_try_again()
  claim result

  back = app.after(:try_again).after(:take_back)
  proof_only(identical(back, App { ..app, search: back.search, rng: back.rng }))
}
