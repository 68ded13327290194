// What the screen shows, and what each key does.
import extra/term_ui as ui
import extra/tui { Run, Style }
import ./app { App }
import ./cabinet { Front }
import ./drawers { Deal, Drawer }
import ./game { Allowance, Game }
import ./look { Hint }

// This runs again after every key or timer, so the state changes only inside a handler.
pub fn show(edit app: App) {
  if ui.is_pressed(:char('q'), mods: :ctrl) { ui.quit() }
  if ui.is_pressed(:char('n'), mods: :ctrl) { app.start_over() }

  match copy app.scene {
    :choosing => choosing(edit app)
    :playing(game) => match game.stage {
      :asking(deal) => asking(edit app, game, deal)
      :named(item) => ending(edit app, "You chose {app.catalog.entries[item].name}.")
      :stumped => ending(edit app, "Nothing fits. You lied more than {times(game.allowance)}!")
    }
  }
}

table times(lies: Allowance) -> Str {
  1 => "once"
  2 => "twice"
}

fn choosing(edit app: App) {
  hints = [Hint { key: "Enter", action: "I have one" }, Hint { key: "Tab", action: "lies" }]
  look.page("{app.catalog.entries.size.with_commas()} cards", hints, () => {
    ui.column(padding: (1, 0), () => {
      ui.text("Choose one of these, and tell nobody.", style: look.strong)
      ui.text("I shall ask which drawer it is in, several times over.")
      allowance_switch(app.allowance)
    })

    items = app.catalog.all_items()
    cabinet.show(app.catalog, [Front { id: "all", label: "Catalog", style: look.brass, items }])
  })

  if ui.is_pressed(:tab) { app.switch_allowance() }
  if ui.is_pressed(:enter) { app.begin() }
}

fn allowance_switch(allowance: Allowance) {
  var runs: List<Run> = [Run { text: "You may lie to me" }]
  for lies in 1..=2 {
    is_set = lies == allowance
    runs.push(Run {
      text: "  {if is_set { "(•)" } else { "( )" }} {times(lies)}",
      style: if is_set { look.brass } else { look.muted },
    })
  }

  ui.styled_text(runs)
}

fn asking(edit app: App, game: Game, deal: Deal) {
  round = game.rounds.size + 1
  hints = [Hint { key: "1-4", action: "open a drawer" }, Hint { key: "^N", action: "new game" }]
  look.page("Round {round} · you may lie {times(game.allowance)} in all", hints, () => {
    ui.column(padding: (1, 0), () => {
      ui.text("Open the drawer that holds your choice.", style: look.strong)
    })

    fronts = Drawer.all.map(drawer => Front {
      id: "round {round} drawer {drawer.number}",
      label: "{drawer.number}",
      style: look.drawer_style(drawer),
      items: deal.contents(drawer),
    })

    cabinet.show(app.catalog, fronts)
  })

  for drawer in Drawer.all {
    if ui.is_pressed(:char(drawer.key)) { app.open(drawer) }
  }
}

fn ending(edit app: App, message: Str) {
  look.page("", [Hint { key: "Enter", action: "play again" }], () => {
    ui.spacer()
    ui.text(message, style: look.strong, align: :center)
    ui.spacer()
  })

  if ui.is_pressed(:enter) { app.start_over() }
}
