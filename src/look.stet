// The colors and the page furniture that every screen shares.
import extra/term_ui as ui
import extra/tui { Run, Style }
import ./drawers { Drawer }

pub const brass = Style { color: :yellow, bold: true }
pub const muted = Style { dim: true }
pub const strong = Style { bold: true }

// On a larger terminal, the page is centered.
const max_columns = 120
const max_rows = 36

// Whether each drawer gets a row of names, and the ledger a whole round. A narrow terminal needs
// more rows, since its sentences wrap.
pub fn has_room(columns: Size, rows: Size) -> Bool {
  match columns {
    0..=23 => false
    24..=39 => rows >= 20
    40..=79 => rows >= 14
    else => rows >= 11
  }
}

pub table drawer_style(drawer: Drawer) -> Style {
  :first  => Style { color: :cyan }
  :second => Style { color: :green }
  :third  => Style { color: :magenta }
  :fourth => Style { color: :yellow }
}

// A key, and what it does on this screen.
pub data Hint { key: Text, action: Text }

// A screen, with the title and `status` above it and the hints below. A narrow terminal cuts the
// status short, unless it `is_news`.
pub fn page(status: Str, hints: [Hint], is_news: Bool = false, body: fn()) {
  ui.with_size((columns, rows) => {
    margins: (Size, Size) = (max(columns - max_columns, 0) / 2, max(rows - max_rows, 0) / 2)
    ui.column(height: :fill, padding: margins, () => {
      heading(status, is_news, columns - 2)
      ui.column(height: :fill, () => body())
      hint_line(hints)
    })
  })
}

// This always takes two rows. News takes the title's place if it has to, and then the rule's.
fn heading(status: Str, is_news: Bool, room: Int) {
  title = "THE CATALOG READS MINDS"
  needed = if is_news { tui.display_width(status) } else { 0 }
  if is_news and title.size + 2 + needed > room {
    ui.column(padding: (1, 0), () => ui.text(status))
  } else {
    ui.row(gap: 2, padding: (1, 0), () => {
      ui.label(title, style: brass)
      ui.label(status, align: :right, width: :fill)
    })
  }

  if needed <= room { ui.separator() }
}

// Puts the children halfway down the page.
pub fn middle(children: fn()) {
  ui.spacer()
  ui.column(gap: 1, () => children())
  ui.spacer()
}

fn hint_line(hints: [Hint]) {
  var runs = List<Run>()
  for hint in hints + [Hint { key: "^Q", action: "quit" }] {
    runs.push(Run { text: " {hint.key}", style: strong })
    runs.push(Run { text: " {hint.action} ", style: muted })
  }

  ui.styled_text(runs)
}
