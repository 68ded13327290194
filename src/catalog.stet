// The items that a guest chooses among, in the order that they're shown.
import unicode
import ./drawers { Drawer }
import ./name_keys { entry_key, loosened, search_key, sort_key }

// `note` is a line for the item's card. A host's entries have none.
pub data Entry { name: Text, note: Text = "" }

pub type Catalog {
  pub readonly entries: List<Entry>,
  pub readonly widest_name: Size,         // in columns
  pub readonly has_drawer_numbers: Bool,  // whether a name contains the key that opens a drawer
  search_keys: List<Text>,
  long: Index,   // the items that may be shortened
  short: Index,  // the rest, or nothing if there's no long item to be taken for one
} where entries.size >= 2 and search_keys.size == entries.size
  claim every item, entry in @entries { @search_keys[item] == search_key(entry.name) }
  // The same again, with the step between spelled out, which keeps the proofs of searching quick.
  claim every item, entry in @entries { @search_keys[item] == loosened(entry_key(entry.name)) }
  claim every entry in @entries { unicode.display_width(entry.name) <= @widest_name }
  claim @has_drawer_numbers or every entry in @entries {
    every char in entry.name.chars { Drawer.of_key(char) is none }
  }
  claim @has_drawer_numbers or every key in @search_keys {
    every char in key.chars { Drawer.of_key(char) is none }
  }

// What's left of a shortened name. Only the start is always there.
pub data Excerpt { start: Text, middle: Text = "", end: Text = "" }

// Items in the order of their search keys, and again with each key read backward.
data Index { by_start: List<Size>, by_end: List<Size> }

// A name of this width fits any column, so it's never shortened.
const short_width = 17

// The most long names that one excerpt is compared with, so that a huge list is quick to draw.
const max_compared = 1000

pub data TooFewEntries {}

// Whether a guest might see this name with a … in it.
fn is_long(name: Str) -> Bool {
  unicode.display_width(name) > short_width or name.contains("…")
}

// Whether she may need this character for some name, as it's listed or as a search reads it.
pub spec fn Catalog.needs_typing(self, char: Char) -> Bool {
  @entries.any(entry => entry.name.chars.has(char) or search_key(entry.name).chars.has(char))
}

fn has_drawer_key(text: Str) -> Bool { text.chars.any(char => Drawer.of_key(char) is not none) }

// Working out keys takes most of the time that a huge list needs, so it's done once for each entry.
type Keyed { entry: Entry, searched_as: Text }
  claim @searched_as == search_key(@entry.name)
  claim @searched_as == loosened(entry_key(@entry.name))

// Keeps only the first of any entries that read the same, since a guest couldn't tell which of them
// was hers.
pub fn Catalog.new(take listed: List<Entry>) -> Catalog {
  var kept = List<Keyed>(), seen = Set<Text>()
  for entry in take listed {
    spelling = entry_key(entry.name)
    if not spelling.is_empty() and seen.add(spelling) {
      kept.push(Keyed { entry, searched_as: loosened(spelling) })
    }
  }

  if kept.size < 2 { fail TooFewEntries {} }
  kept.sort_by(keyed => sort_key(keyed.searched_as))
  var entries = List<Entry>(), search_keys = List<Text>()
  for keyed in take kept {
    Keyed { entry, searched_as } = take keyed
    entries.push(entry)
    search_keys.push(searched_as)
  }

  widest_name = entries.map(entry => unicode.display_width(entry.name)).max()
    else panic("there are two entries")

  // A digit such as ３ or ³ is found by typing 3.
  has_drawer_numbers =
    entries.any(entry => has_drawer_key(entry.name)) or search_keys.any(key => has_drawer_key(key))

  items = List.filled_by(entries.size, item => Size(item))
  long = items.filter(item => is_long(entries[item].name))
  short = items.filter(item => not long.is_empty() and not is_long(entries[item].name))
  Catalog {
    long: Index.new(long, search_keys),
    short: Index.new(short, search_keys),
    entries,
    widest_name,
    has_drawer_numbers,
    search_keys,
  }
}

// Returns those of `items` whose names contain `query`, ignoring case and accents.
pub fn Catalog.search(self, items: [Size], query: Str) -> List<Size> {
  claim every item in result { items.has(item) }
  claim if query.is_empty() { result == items }
  claim if not query.is_empty() {
    result == items.filter(item => search_key(@entries[item].name).contains(search_key(query)))
  }

  // A search for a name never hides it, however it's spelled.
  claim every item in items {
    if @entries.get(item) is some(entry) and entry_key(entry.name) == entry_key(query) {
      result.has(item)
    }
  }

  if query.is_empty() { return items }
  wanted = search_key(query)
  items.filter(item => @search_keys[item].contains(wanted))
}

// Returns where among `items` the name is that `query` spells in full. Like a search, it overlooks
// accents, but not if another entry has just the ones that she typed.
pub fn Catalog.find_spelled(self, items: [Size], query: Str) -> Size? {
  require every item in items { item < @entries.size }
  claim if result is some(at) {
    at < items.size and search_key(@entries[items[at]].name) == search_key(query)
  }

  claim every item in items {
    if search_key(@entries[item].name) == search_key(query) { result is not none }
  }

  claim every item in items {
    if entry_key(@entries[item].name) == entry_key(query) {
      result is some(at) and entry_key(@entries[items[at]].name) == entry_key(query)
    }
  }

  wanted = search_key(query)
  spelling = entry_key(query)
  exact = items.find_where(item => {
    @search_keys[item] == wanted and entry_key(@entries[item].name) == spelling
  })

  exact else items.find_where(item => @search_keys[item] == wanted)
}

// Returns the items that a guest could take this excerpt for, ignoring case and accents. It's none
// if too many long names begin like it, and too many end like it, to look through them.
pub fn Catalog.lookalikes(self, excerpt: Excerpt) -> List<Size>? {
  // The bars keep a space beside a cut, which a key would drop.
  wanted = Excerpt {
    start: search_key("{excerpt.start}|").trim_suffix("|"),
    middle: search_key("|{excerpt.middle}|").trim_prefix("|").trim_suffix("|"),
    end: search_key("|{excerpt.end}").trim_prefix("|"),
  }

  long = @long.candidates(wanted, @search_keys)
  if long.size > max_compared { return none }
  short = @short.candidates(wanted, @search_keys)
  long.filter(item => wanted.fits(@search_keys[item]))
    + short.filter(item => wanted.fits(@search_keys[item]))
}

// A space before a … looks just like the end of a name.
fn Excerpt.fits(self, key: Str) -> Bool {
  (key.contains(@middle) or key.ends_with(@middle.trim_end()))
    and (key.starts_with(@start) or key == @start.trim_end())
    and key.ends_with(@end)
}

fn Index.new(items: [Size], keys: [Text]) -> Index {
  Index {
    by_start: items.sorted_by(item => keys[item][..]),
    by_end: items.sorted_by(item => keys[item].bytes.reversed()),
  }
}

// Returns the items that begin like the excerpt, or those that end like it if they're fewer.
fn Index.candidates(self, wanted: Excerpt, keys: [Text]) -> [Size] {
  size = wanted.start.size
  same_start = equal_range(@by_start, copy wanted.start.bytes, item => {
    copy concat([keys[item].bytes.first_items(size), " "]).first_items(size)
  })

  same_end = equal_range(@by_end, wanted.end.bytes.reversed(), item => {
    keys[item].bytes.last_items(wanted.end.size).reversed()
  })

  if same_start.size <= same_end.size { same_start } else { same_end }
}

// Returns the items whose `part` is `wanted`. They have to be in the order of their parts.
fn equal_range(items: [Size], take wanted: List<u8>, part: fn(Size) -> List<u8>) -> [Size] {
  rest = items[items.partition_point(item => part(item) < wanted)..]
  rest[..rest.partition_point(item => part(item) == wanted)]
}

pub fn Catalog.all_items(self) -> List<Size> {
  claim result == range_list(0, @entries.size)

  List.filled_by(@entries.size, item => Size(item))
}
