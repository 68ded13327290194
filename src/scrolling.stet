// Scrolls lists by their names, since none of them takes the focus.
import extra/term_ui as ui

// A list that's alone on the screen needs only this, since it takes PgUp and PgDn by itself.
pub fn with_arrows(lists: [Text]) {
  for list in lists { track_scrollbar(list) }
  if ui.is_pressed(:down) { scroll_all(lists, 1) }
  if ui.is_pressed(:up) { scroll_all(lists, -1) }
}

// Has PgUp and PgDn move all these lists by the same number of rows.
pub fn with_page_keys(lists: [Text], rows: Int) {
  if ui.is_pressed(:page_down) { scroll_all(lists, rows) }
  if ui.is_pressed(:page_up) { scroll_all(lists, -rows) }
}

// Asking this redraws a list when other items come into view, so that its scrollbar keeps up.
pub fn track_scrollbar(list: Str) { _ = ui.visible_items(list) }

fn scroll_all(lists: [Text], rows: Int) {
  for list in lists { ui.scroll_by(list, rows) }
}
