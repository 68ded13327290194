// Shortens a name to fit a column, but never so that a guest could take it for another. It tries a
// few excerpts in turn, and keeps the first that could be no other entry.
import unicode
import ./catalog { Catalog }
import ./name_keys { search_key }

// A name of this width fits any column, so it's never shortened. A claim in cabinet.stet ties this
// to the drawers' sizes.
pub const narrowest_column = 17

// The most names with a … that one excerpt is compared with, to save time on a huge list. The
// others have no limit, though that can be slow, since one would change how titles read.
const max_compared = 1000

// What's left of a shortened name. Only the start is always there.
data Excerpt { start: Text, middle: Text = "", end: Text = "" }

// Items in the order of their search keys, and again with each key read backward.
data Index { by_start: List<Size>, by_end: List<Size> }

pub type Shortener {
  pub readonly catalog: Frozen<Catalog>,
  with_ellipsis: Index,  // the items that a guest might see with a …
  plain: Index,          // the rest, or nothing if there's no such item to be taken for one
}

pub fn Shortener.new(catalog: Frozen<Catalog>) -> Shortener {
  claim identical(result.catalog, catalog)

  items = catalog.all_items()
  with_ellipsis = items.filter(item => may_show_ellipsis(catalog.entries[item].name))
  plain = items.filter(item => {
    not with_ellipsis.is_empty() and not may_show_ellipsis(catalog.entries[item].name)
  })

  Shortener {
    with_ellipsis: Index.new(with_ellipsis, catalog.search_keys),
    plain: Index.new(plain, catalog.search_keys),
    catalog,
  }
}

// It may be shortened, or it has a … of its own.
fn may_show_ellipsis(name: Str) -> Bool {
  unicode.display_width(name) > narrowest_column or name.contains("…")
}

// Returns the item's name as it's shown in a column of this width. It's whole, and so too wide, if
// no excerpt tells it from the other names.
pub fn Shortener.name_within(self, item: Size, width: Size) -> Text {
  claim if unicode.display_width(@catalog.entries[item].name) <= width {
    result == @catalog.entries[item].name
  }

  name = @catalog.entries[item].name
  if unicode.display_width(name) <= width { return name }

  beginning = Excerpt { start: unicode.truncate(name, width - 1, "") }
  rivals = @lookalikes(beginning)
  if rivals == [item] { return beginning.text() }

  start = unicode.truncate(name, (width - 1) / 2, "")
  room = width - 1 - unicode.display_width(start)
  var excerpts: List<Excerpt> = [Excerpt { start, end: unicode.truncate_start(name, room, "") }]

  // Some end alike as well, as the books of a series do if each gives its author.
  if rivals is some(items) {
    others = items.filter(other => other != item)
    if others.map(other => shared_size(name, @catalog.entries[other].name)).max() is some(shared) {
      fork = unicode.grapheme_start(name, shared)
      word = name[..fork].find_last(' ') else fork
      for from in [word, fork] {
        excerpts.push(Excerpt { start, middle: unicode.truncate(name[from..], room - 1, "") })
      }
    }
  }

  telling = excerpts.first_where(excerpt => @lookalikes(excerpt) == [item]) else return name
  telling.text()
}

fn Excerpt.text(self) -> Text {
  middle = if @middle.is_empty() { "" } else { "{@middle}…" }
  "{@start}…{middle}{@end}"
}

// Returns how many bytes the two have in common at their start.
fn shared_size(one: [u8], other: [u8]) -> Size {
  var size = 0
  while size < one.size and other.get(size) == one[size] { size += 1 }
  size
}

// Returns the items that a guest could take this excerpt for, ignoring case and accents. It's none
// if too many names with a … begin like it, and too many end like it, to look through them.
fn Shortener.lookalikes(self, excerpt: Excerpt) -> List<Size>? {
  // The bars keep a space beside a cut, which a key would drop.
  wanted = Excerpt {
    start: search_key("{excerpt.start}|").trim_suffix("|"),
    middle: search_key("|{excerpt.middle}|").trim_prefix("|").trim_suffix("|"),
    end: search_key("|{excerpt.end}").trim_prefix("|"),
  }

  keys = @catalog.search_keys
  with_ellipsis = @with_ellipsis.candidates(wanted, keys)
  if with_ellipsis.size > max_compared { return none }
  plain = @plain.candidates(wanted, keys)
  with_ellipsis.filter(item => wanted.fits(keys[item]))
    + plain.filter(item => wanted.fits(keys[item]))
}

// A space before a … looks just like the end of a name.
fn Excerpt.fits(self, key: Str) -> Bool {
  (key.contains(@middle) or key.ends_with(@middle.trim_end()))
    and (key.starts_with(@start) or key == @start.trim_end())
    and key.ends_with(@end)
}

fn Index.new(items: [Size], keys: [Text]) -> Index {
  Index {
    by_start: items.sorted_by(item => keys[item][..]),
    by_end: items.sorted_by(item => keys[item].bytes.reversed()),
  }
}

// Returns the items that begin like the excerpt, or those that end like it if they're fewer.
fn Index.candidates(self, wanted: Excerpt, keys: [Text]) -> [Size] {
  // "The Last Knight …" could be "The Last Knight", so each key is read as if a space followed it.
  // That keeps the keys in order, since a name has no character that sorts before a space.
  size = wanted.start.size
  same_start = equal_range(@by_start, copy wanted.start.bytes, item => {
    copy concat([keys[item].bytes.first_items(size), " "]).first_items(size)
  })

  same_end = equal_range(@by_end, wanted.end.bytes.reversed(), item => {
    keys[item].bytes.last_items(wanted.end.size).reversed()
  })

  if same_start.size <= same_end.size { same_start } else { same_end }
}

// Returns the items whose `part` is `wanted`. They have to be in the order of their parts.
fn equal_range(items: [Size], take wanted: List<u8>, part: fn(Size) -> List<u8>) -> [Size] {
  rest = items[items.partition_point(item => part(item) < wanted)..]
  rest[..rest.partition_point(item => part(item) == wanted)]
}
