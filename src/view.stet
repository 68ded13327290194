// What the screen shows, and what each key does.
import extra/term_ui as ui
import extra/tui { Run, Style }
import ./app { App, Reveal }
import ./cabinet { Front }
import ./catalog { Catalog }
import ./direction
import ./drawers { Deal, Drawer }
import ./eye
import ./finale
import ./game { Allowance, Game, RaisedAllowance }
import ./look { Hint }
import ./picker { Picker }
import ./search { Search }

const search_hint = Hint { key: "/", action: "search" }
const scroll_hint = Hint { key: "↑↓", action: "scroll" }

// This runs again after every key or timer, so the state changes only inside a handler.
pub fn show(edit app: App) {
  if ui.is_pressed(:char('q'), mods: :ctrl) { ui.quit() }

  // The game waits while it can't be seen, since an answer would be a guess.
  ui.with_size((columns, rows) => {
    if look.has_room(columns, rows) {
      scene(edit app)
    } else {
      ui.text("Too small. Make the terminal larger, or press ^Q to quit.")
    }
  })
}

fn scene(edit app: App) {
  if ui.is_pressed(:char('n'), mods: :ctrl) { app.start_over() }
  if ui.is_pressed(:left) { app.take_back() }
  if app.can_try_again() and ui.is_pressed(:tab) { app.try_again() }
  if app.is_showing_ending() and ui.is_pressed(:right) { app.open_picker() }

  match copy app.scene {
    :choosing => choosing(edit app)
    :playing(game) if app.picker is not none => showing_her_card(edit app, game)
    :playing(game) => match game.stage {
      :asking(deal) => asking(edit app, game, deal)
      :named(item) => revealing(edit app, game, item)
      :stumped => stumped(edit app, game)
    }
  }
}

table times(lies: RaisedAllowance) -> Str {
  1 => "once"
  2 => "twice"
  3 => "three times"
  4 => "four times"
}

fn choosing(edit app: App) {
  hints = [
    Hint { key: "Enter", action: "I have one" },
    Hint { key: "Tab", action: "once or twice" },
  ] + search_hints(app.search, [search_hint, scroll_hint])
  catalog_page(app.catalog, hints, () => {
    ui.column(padding: (1, 0), () => {
      ui.text("Choose one of these, and tell nobody.", style: look.strong)
      ui.text("I shall ask which drawer it is in, several times over.")
      allowance_switch(app.allowance)
    })

    items = app.catalog.search(app.catalog.all_items(), app.search.query)
    cabinet.show(app.catalog, [catalog_front("catalog", app.search, items)])
    search_line(app.search, app.catalog)
  })

  if ui.is_pressed(:tab) { app.switch_allowance() }
  if ui.is_pressed(:enter) { app.begin() }
  ui.on_event(event => app.search.handle(event))
}

// A screen that lists the whole catalog.
fn catalog_page(catalog: Catalog, hints: [Hint], body: fn()) {
  look.page("{catalog.entries.size.with_commas()} cards", hints, () => body())
}

// The one drawer of such a screen. Each `screen` scrolls by itself.
fn catalog_front(screen: Str, search: Search, take items: List<Size>) -> Front {
  Front {
    id: "{screen} {search.query}",
    label: with_matches("Catalog", search, items.size),
    style: look.brass,
    items,
  }
}

fn allowance_switch(allowance: Allowance) {
  var runs: List<Run> = [Run { text: "You may lie to me" }]
  for lies in 1..=2 {
    is_set = lies == allowance
    runs.push(Run {
      text: "  {if is_set { "(•)" } else { "( )" }} {times(lies)}",
      style: if is_set { look.brass } else { look.muted },
    })
  }

  ui.styled_text(runs)
}

// What the Catalog mutters as it works. It accuses her only when it's sure.
fn patter(game: Game) -> Str {
  possible = game.spare_lies.count(spare => spare >= 0)
  if game.has_caught_a_lie() {
    return if possible == 2 {
      "Your lying has only delayed me."
    } else {
      "You have lied to me. I felt it."
    }
  }

  musings = [
    "Or don't. I shall know.",
    "I have moved things about.",
    "Keep a straight face.",
    "A shape, in the fog…",
  ]
  if possible == 2 {
    "I can almost read the card."
  } else {
    musings[game.rounds().size % musings.size]
  }
}

fn asking(edit app: App, game: Game, deal: Deal) {
  round = game.rounds().size + 1
  hints = typing_hints(app) + take_back_hints(app) + [Hint { key: "^N", action: "new game" }]
  status = "Round {round} · you may lie {times(game.allowance)} in all"
  look.page(status, hints, is_news: game.retry_count() > 0, () => {
    ui.column(padding: (1, 0), () => {
      ui.styled_text([
        Run { text: "Open the drawer that holds your choice.  ", style: look.strong },
        Run { text: patter(game), style: Style { italic: true } },
      ])
    })

    fronts = Drawer.all.map(drawer => {
      items = app.listing(deal, drawer)
      Front {
        id: "round {round} drawer {drawer.number} {app.search.query}",
        label: with_matches("{drawer.number}", app.search, items.size),
        style: Style { ..look.drawer_style(drawer), dim: items.is_empty() },
        items,
      }
    })

    cabinet.show(app.catalog, fronts, app.shortener)
    search_line(app.search, app.catalog)
  })

  if ui.is_pressed(:enter) { app.search.finish() }
  ui.on_event(event => app.handle(event))
}

// How to open a drawer, and how to search.
fn typing_hints(app: App) -> List<Hint> {
  if app.search.takes_digits(app.catalog) {
    [Hint { key: "Enter, then 1-4", action: "open" }, Hint { key: "0-9", action: "search" }]
      + search_hints(app.search, [scroll_hint])
  } else {
    [Hint { key: "1-4", action: "open a drawer" }]
      + search_hints(app.search, [search_hint, scroll_hint])
  }
}

// During a search, the way out of it takes the place of the `usual` hints.
fn search_hints(search: Search, take usual: List<Hint>) -> List<Hint> {
  if search.is_active() { [Hint { key: "Esc", action: "show all" }] } else { usual }
}

fn take_back_hints(app: App) -> List<Hint> {
  if app.can_take_back() { [Hint { key: "←", action: "back" }] } else { [] }
}

// The ways to argue with an ending.
fn dispute_hints(app: App, game: Game) -> List<Hint> {
  retry = Hint {
    key: "Tab",
    action: if game.stage is :stumped { "try again" } else { "not my card" },
  }

  if not app.is_showing_ending() { return [] }
  own_card = Hint { key: "→", action: "show mine" }
  if app.can_try_again() { [retry, own_card] } else { [own_card] }
}

fn with_matches(label: Str, search: Search, count: Size) -> Text {
  if search.query.is_empty() { return label }
  "{label} · {count.with_noun("match", "matches")}"
}

fn search_line(search: Search, catalog: Catalog) {
  if search.is_active() {
    cursor = if search.mode is :typing { "▏" } else { "" }
    ui.label(direction.after(" Search: ", "{search.query}{cursor}"))
  } else {
    ui.label(" {prompt(search, catalog)}", style: look.muted)
  }
}

fn prompt(search: Search, catalog: Catalog) -> Str {
  if search.takes_digits(catalog) {
    return "Type letters or digits to search. I promise not to look."
  }

  if catalog.has_drawer_numbers { return "Now press the drawer's number." }
  "Type a few letters to search. I promise not to look."
}

// A screen that comes after the last round.
fn ending_page(game: Game, hints: [Hint], body: fn()) {
  look.page("After {game.rounds().size} rounds", hints, () => body())
}

table next_step(revealed: Reveal) -> Str {
  :nothing_yet => "draw the card"
  :card        => "and did I lie?"
  :lies        => "play again"
}

fn revealing(edit app: App, game: Game, item: Size) {
  entry = app.catalog.entries[item]
  hints = [Hint { key: "Enter", action: next_step(app.revealed) }]
    + dispute_hints(app, game)
    + take_back_hints(app)
  ending_page(game, hints, () => match app.revealed {
    :nothing_yet => look.middle(() => {
      eye.staring()
      ui.text("I have it.", style: look.brass, align: :center)
      ui.text("Tell the room what you chose, if you dare.", align: :center)
    })
    :card => look.middle(() => {
      ui.text("You were thinking of", align: :center)
      finale.whole_card(entry, item)
    })
    :lies => finale.card_and_ledger(app.catalog, game, item)
  })

  if ui.is_pressed(:enter) { app.reveal_more() }
}

fn stumped(edit app: App, game: Game) {
  hints =
    [Hint { key: "Enter", action: "play again" }] + dispute_hints(app, game) + take_back_hints(app)
  ending_page(game, hints, () => look.middle(() => {
    eye.narrowed()
    ui.text("No card fits your answers.", style: look.brass, align: :center)
    ui.text("Whatever you chose, you lied more than {times(game.allowance)}.", align: :center)
  }))

  if ui.is_pressed(:enter) { app.start_over() }
}

// She picks her card from the catalog, and reads the ledger for it. The game is only read.
fn showing_her_card(edit app: App, game: Game) {
  edit picker = app.picker else return
  if picker.shown is some(item) {
    her_ledger(picker.catalog, game, item)
    if ui.is_pressed(:escape) { picker.return_to_list() }
    if ui.is_pressed(:enter) { app.start_over() }
  } else {
    picking(edit picker)
    if ui.is_pressed(:enter) { picker.show_marked() }
    if not picker.search.is_active() and ui.is_pressed(:escape) { return app.close_picker() }
    ui.on_event(event => picker.handle(event))
  }
}

fn her_ledger(catalog: Catalog, game: Game, item: Size) {
  hints = [Hint { key: "Enter", action: "play again" }, Hint { key: "Esc", action: "back" }]
  ending_page(game, hints, () => {
    ui.text("So you say it was", align: :center)
    finale.card_and_ledger(catalog, game, item)
  })
}

fn picking(edit picker: Picker) {
  catalog = copy picker.catalog
  hints = mark_hints(picker)
    + search_hints(picker.search, [search_hint, Hint { key: "Esc", action: "back" }])
  catalog_page(catalog, hints, () => {
    ui.label(" Show me yours, then.", style: look.strong)
    front = catalog_front("picker", picker.search, picker.listed.value)
    cabinet.show_marked(catalog, front, picker.mark, distance => picker.move_mark(distance))
    search_line(picker.search, catalog)
  })
}

fn mark_hints(picker: Picker) -> List<Hint> {
  if picker.listed.is_empty() { return [] }
  [Hint { key: "Enter", action: "this one" }, Hint { key: "↑↓", action: "move" }]
}
