// What the guest has typed to find her choice. It only narrows what's drawn.
import unicode
import extra/tui { Event }
import ./catalog { Catalog }

// A search is `finished` from when she presses Enter until she types again.
pub type Mode = idle | typing | finished

pub type Search { pub readonly query: Text = "", pub readonly mode: Mode = :idle }

pub fn Search.new() -> Search { Search {} }

pub fn Search.is_active(self) -> Bool { @mode is :typing or not @query.is_empty() }

// If she may need the drawers' numbers to spell a name, they open drawers only after Enter.
pub fn Search.takes_digits(self, catalog: Catalog) -> Bool {
  catalog.has_drawer_numbers and @mode is not :finished
}

// Keeps the query, and leaves the next digit for opening a drawer.
pub fn Search.finish(edit self) { @mode = :finished }

// Some terminals send Ctrl-H for Backspace.
fn is_backspace(event: Event) -> Bool {
  event is :key(:backspace, :plain) | :key(:char('h'), :ctrl)
}

// Returns false if the event means nothing to a search.
pub fn Search.handle(edit self, event: Event) -> Bool {
  // A stray key doesn't start a search, but it does undo Enter.
  if not @is_active() and (is_backspace(event) or event is :key(:char(' '), :plain)) {
    @mode = :idle
    return true
  }

  match event {
    :key(:char('/'), :plain) if @mode is not :typing => @query.clear()
    :key(:char(char), :plain) => @query.push_char(char)
    :paste(text) => @query.add(unicode.trim(text))
    _ if is_backspace(event) => _ = @query.pop()
    :key(:escape, :plain) => {
      self = Search {}
      return true
    }
    else => return false
  }

  @mode = :typing
  true
}
