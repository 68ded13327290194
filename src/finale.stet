// The end of a game: the guest's card, and then her lies.
import extra/term_ui as ui
import extra/tui { Run, Style }
import ./catalog { Catalog, Entry }
import ./direction
import ./drawers { Drawer }
import ./game { Game, Round, is_untrue, lies_told }
import ./look
import ./scrolling

const accusing = Style { color: :red, bold: true }
const card_width = 50
const ledger_width = 62  // unless a line needs more
const denied_name_width = 24

fn centered(width: Size, height: ui.Length, children: fn()) {
  ui.with_size(height: height, (columns, _) => {
    ui.column(height: height, padding: (max(columns - width, 0) / 2, 0), () => children())
  })
}

// The card by itself. It scrolls if it's too tall, since two names may differ only at their ends.
pub fn whole_card(entry: Entry, item: Size) {
  scrolling.with_arrows(["card"])
  centered(card_width, :fit, () => {
    ui.scroll("card", takes_focus: false, height: :fit, () => card(entry, item))
  })
}

// The card above the ledger. She has read it by now, so it's cut short at half of the page.
pub fn card_and_ledger(catalog: Catalog, game: Game, item: Size) {
  ui.with_size((_, rows) => {
    centered(card_width, :at_most(rows.ceil_div(2)), () => card(catalog.entries[item], item))
    ledger(catalog, game, item)
  })
}

fn card(entry: Entry, item: Size) {
  ui.panel("No. {item + 1}", padding: (1, 0), border_style: look.brass, () => {
    ui.label("")
    direction.centered(entry.name, look.brass)
    if not entry.note.is_empty() {
      ui.text(entry.note, style: Style { italic: true }, align: :center)
    }

    ui.label("◯", style: look.muted, align: :center)  // the hole for the drawer's rod
  })
}

// Sums up the lies, which are given by their rounds' numbers.
fn verdict(lies: [Int], has_denied_hers: Bool) -> Text {
  var sentences = List<Text>()
  if lies.last() is some(last) {
    others = lies[..lies.size - 1].map(round => "{round}").join(", ")
    rounds = if others.is_empty() { "round {last}" } else { "rounds {others} and {last}" }
    sentences.push("You lied in {rounds}.")
  }

  if has_denied_hers { sentences.push("You denied your own card.") }
  if sentences.is_empty() { "You never lied. How disappointing." } else { sentences.join(" ") }
}

// Goes through the whole game, and shows each lie that she told if `item` was her choice.
fn ledger(catalog: Catalog, game: Game, item: Size) {
  lies = game.lies(item)
  summary = Run {
    text: verdict(lies, game.has_denied(item)),
    style: if lies.is_empty() and not game.has_denied(item) { look.strong } else { accusing },
  }

  lines = ledger_lines(catalog, game, item)
  width: Size = max(ledger_width, 2 + (lines.map(line => tui.row_width(line)).max() else 0))
  scrolling.with_arrows(["ledger"])
  ui.with_size((columns, rows) => {
    // The summary stays put if that leaves room for any one line, beside a scrollbar. Otherwise it
    // scrolls with them.
    tallest = lines.map(line => tui.wrap(line, max(columns - 1, 1)).size).max() else 0
    is_roomy = tui.wrap([summary], columns).size + 2 + tallest <= rows
    if is_roomy {
      ui.column(padding: (0, 1), () => ui.styled_text([summary], align: :center))
    }

    scrolled = if is_roomy { lines } else { [[summary]] + lines }
    centered(width, :fill, () => {
      ui.scroll_list(
        "ledger",
        scrolled.size,
        takes_focus: false,
        at => ui.styled_text(scrolled[at]),
      )
    })
  })
}

fn ledger_lines(catalog: Catalog, game: Game, item: Size) -> List<List<Run>> {
  claim result.count(line => accuses(line)) == lies_told(game.moves, item)

  var lines = List<List<Run>>()
  for at in 0..game.moves.size {
    if ledger_line(catalog, game, at, item) is some(line) { lines.push(line) }
  }

  lines
}

spec fn accuses(line: [Run]) -> Bool {
  line.last() is some(sentence) and sentence.style == accusing
}

// A retry that denied nothing has no line.
fn ledger_line(catalog: Catalog, game: Game, at: Size, item: Size) -> List<Run>? {
  claim (result is none) == (game.moves[at] is :retry(none))
  claim (result is some(line) and accuses(line)) == is_untrue(game.moves[at], item)

  accusation = if game.is_one_too_many(at, item) { "One too many!" } else { "A lie!" }
  match game.moves[at] {
    :answer(round) => {
      number = 1 + game.moves[..at].count(move => move is :answer(_))
      round_line(number, round, item, accusation)
    }
    :retry(some(denied)) => [denial_line(catalog.entries[denied], denied == item, accusation)]
    :retry(none) => none
  }
}

fn denial_line(denied: Entry, is_hers: Bool, accusation: Str) -> Run {
  start = direction.after("You denied ", tui.truncate(denied.name, denied_name_width))
  if is_hers {
    Run { text: "{start}, but it was yours. {accusation}", style: accusing }
  } else {
    Run { text: "{start}, and rightly.", style: look.muted }
  }
}

// Shows which drawer she opened, and which one held her choice.
fn round_line(number: Int, round: Round, item: Size, accusation: Str) -> List<Run> {
  // There's the round's number, a mark for each drawer, and then a sentence.
  claim result.size == 6 and every at, drawer in Drawer.all {
    result[1 + at].text
      == if round.deal.contents(drawer).has(item) {
        "[●]"
      } else if drawer == round.opened {
        "[✗]"
      } else {
        "[ ]"
      }
  }

  claim (result[5].style == accusing) == not round.deal.contents(round.opened).has(item)

  holder = round.deal.drawer_of[item]
  var runs: List<Run> = [Run { text: "Round {number}".pad_end(9) }]
  for drawer in Drawer.all {
    runs.push(
      if drawer == holder {
        Run { text: "[●]", style: look.drawer_style(drawer) }
      } else if drawer == round.opened {
        Run { text: "[✗]", style: accusing }
      } else {
        Run { text: "[ ]", style: look.muted }
      }
    )
  }

  opened = "  You opened {round.opened.number}"
  runs.push(
    if round.is_lie(item) {
      Run { text: "{opened}, but it was in {holder.number}. {accusation}", style: accusing }
    } else {
      Run { text: "{opened}, and there it was.", style: look.muted }
    }
  )
  runs
}

test verdict {
  [], false        => "You never lied. How disappointing."
  [4], false       => "You lied in round 4."
  [1, 8], false    => "You lied in rounds 1 and 8."
  [1, 2, 5], false => "You lied in rounds 1, 2 and 5."
  [], true         => "You denied your own card."
  [3, 4], true     => "You lied in rounds 3 and 4. You denied your own card."
}
