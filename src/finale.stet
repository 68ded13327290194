// The end of a game: the guest's card, and then her lies.
import extra/term_ui as ui
import extra/tui { Run, Style }
import ./cabinet
import ./catalog { Entry }
import ./drawers { Drawer }
import ./game { Game, Round }
import ./look

const accusing = Style { color: :red, bold: true }
const card_width = 50
const ledger_width = 62

fn centered(width: Size, height: ui.Length, children: fn()) {
  ui.with_size(height: height, (columns, _) => {
    ui.column(height: height, padding: (max(columns - width, 0) / 2, 0), () => children())
  })
}

// The card by itself. It scrolls if it's too tall, since two names may differ only at their ends.
pub fn whole_card(entry: Entry, item: Size) {
  cabinet.scroll_with_arrows(["card"])
  centered(card_width, :fit, () => {
    ui.scroll("card", takes_focus: false, height: :fit, () => card(entry, item))
  })
}

// The card above the ledger. She has read it by now, so it's cut short at half of the page.
pub fn card_and_ledger(entry: Entry, game: Game, item: Size) {
  ui.with_size((_, rows) => {
    centered(card_width, :at_most(rows.ceil_div(2)), () => card(entry, item))
    ui.label("")
    ledger(game, item)
  })
}

fn card(entry: Entry, item: Size) {
  ui.panel("No. {item + 1}", padding: (1, 0), border_style: look.brass, () => {
    ui.label("")
    ui.text(entry.name, style: look.brass, align: :center)
    if not entry.note.is_empty() {
      ui.text(entry.note, style: Style { italic: true }, align: :center)
    }

    ui.label("◯", style: look.muted, align: :center)  // the hole for the drawer's rod
  })
}

// Sums up the lies, which are given by their rounds' numbers.
fn verdict(lies: [Int]) -> Text {
  match lies {
    [] => "You never lied. How disappointing."
    [round] => "You lied in round {round}."
    [first, second] => "You lied in rounds {first} and {second}."
    else => panic("an item that needs three lies is never named")
  }
}

// Goes through the rounds, and shows which drawer she opened and which one held her choice.
fn ledger(game: Game, item: Size) {
  lies = game.lies(item)
  ui.text(
    verdict(lies),
    style: if lies.is_empty() { look.strong } else { accusing },
    align: :center,
  )
  ui.label("")
  cabinet.scroll_with_arrows(["ledger"])
  centered(ledger_width, :fill, () => {
    ui.scroll_list("ledger", game.rounds().size, takes_focus: false, at => {
      ui.styled_text(ledger_line(at + 1, game.rounds()[at], item))
    })
  })
}

fn ledger_line(number: Int, round: Round, item: Size) -> List<Run> {
  // There's the round's number, a mark for each drawer, and then a sentence.
  claim result.size == 6 and every at, drawer in Drawer.all {
    result[1 + at].text
      == if round.deal.contents(drawer).has(item) {
        "[●]"
      } else if drawer == round.opened {
        "[✗]"
      } else {
        "[ ]"
      }
  }

  claim (result[5].style == accusing) == not round.deal.contents(round.opened).has(item)

  holder = round.deal.drawer_of[item]
  var runs: List<Run> = [Run { text: "Round {number}".pad_end(9) }]
  for drawer in Drawer.all {
    runs.push(
      if drawer == holder {
        Run { text: "[●]", style: look.drawer_style(drawer) }
      } else if drawer == round.opened {
        Run { text: "[✗]", style: accusing }
      } else {
        Run { text: "[ ]", style: look.muted }
      }
    )
  }

  opened = "  You opened {round.opened.number}"
  runs.push(
    if round.is_lie(item) {
      Run { text: "{opened}, but it was in {holder.number}. A lie!", style: accusing }
    } else {
      Run { text: "{opened}, and there it was.", style: look.muted }
    }
  )
  runs
}

test verdict {
  []     => "You never lied. How disappointing."
  [4]    => "You lied in round 4."
  [1, 8] => "You lied in rounds 1 and 8."
}
