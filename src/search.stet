// What the guest has typed to find her choice. It only narrows what's drawn.
import unicode
import extra/tui { Event }

pub type Search { pub readonly query: Text = "", pub readonly is_typing: Bool = false }

pub fn Search.new() -> Search { Search {} }

pub fn Search.is_active(self) -> Bool { @is_typing or not @query.is_empty() }

// Keeps the query, and leaves the next digit for opening a drawer.
pub fn Search.stop_typing(edit self) { @is_typing = false }

// Returns false if the event means nothing to a search.
pub fn Search.handle(edit self, event: Event) -> Bool {
  match event {
    // A slash starts a search, so that a query can begin with a drawer's number.
    :key(:char('/'), :plain) if not @is_typing => @query.clear()
    :key(:char(' '), :plain) if not @is_active() => return false
    :key(:char(char), :plain) => @query.push_char(char)
    :paste(text) => @query.add(unicode.trim(text))
    :key(:backspace, :plain) if @is_active() => _ = @query.pop()
    :key(:escape, :plain) => {
      self = Search {}
      return true
    }
    else => return false
  }

  @is_typing = true
  true
}
