// Shortens a name to fit a column, but never so that a guest could take it for another.
import unicode
import ./catalog { Catalog, Excerpt }

// Returns the item's name as it's shown in a column of this width. It's whole, and so too wide, if
// no excerpt tells it from the other names.
pub fn name_within(catalog: Catalog, item: Size, width: Size) -> Text {
  claim if unicode.display_width(catalog.entries[item].name) <= width {
    result == catalog.entries[item].name
  }

  name = catalog.entries[item].name
  if unicode.display_width(name) <= width { return name }

  beginning = Excerpt { start: unicode.truncate(name, width - 1, "") }
  rivals = catalog.lookalikes(beginning)
  if rivals == [item] { return text_of(beginning) }

  start = unicode.truncate(name, (width - 1) / 2, "")
  room = width - 1 - unicode.display_width(start)
  var excerpts: List<Excerpt> = [Excerpt { start, end: unicode.truncate_start(name, room, "") }]

  // Some end alike as well, as the books of a series do if each gives its author.
  if rivals is some(items) {
    others = items.filter(other => other != item)
    if others.map(other => shared_size(name, catalog.entries[other].name)).max() is some(shared) {
      fork = unicode.grapheme_start(name, shared)
      word = name[..fork].find_last(' ') else fork
      for from in [word, fork] {
        excerpts.push(Excerpt { start, middle: unicode.truncate(name[from..], room - 1, "") })
      }
    }
  }

  telling = excerpts.first_where(excerpt => catalog.lookalikes(excerpt) == [item]) else return name
  text_of(telling)
}

fn text_of(excerpt: Excerpt) -> Text {
  middle = if excerpt.middle.is_empty() { "" } else { "{excerpt.middle}…" }
  "{excerpt.start}…{middle}{excerpt.end}"
}

// Returns how many bytes the two have in common at their start.
fn shared_size(one: [u8], other: [u8]) -> Size {
  var size = 0
  while size < one.size and other.get(size) == one[size] { size += 1 }
  size
}
