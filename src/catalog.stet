// The items that a guest chooses among, in the order that they're shown, and the search for one.
import unicode
import ./drawers { Drawer }
import ./name_keys { entry_key, loosened, search_key, sort_key }

// `note` is a line for the item's card. A host's entries have none.
pub data Entry { name: Text, note: Text = "" }

pub type Catalog {
  pub readonly entries: List<Entry>,
  pub readonly widest_name: Size,         // in columns
  pub readonly has_drawer_numbers: Bool,  // whether a name contains the key that opens a drawer
  pub readonly search_keys: List<Text>,
} where entries.size >= 2 and search_keys.size == entries.size
  claim every item, entry in @entries { @search_keys[item] == search_key(entry.name) }
  // The same again, with the step between spelled out, which keeps the proofs of searching quick.
  claim every item, entry in @entries { @search_keys[item] == loosened(entry_key(entry.name)) }
  claim every entry in @entries { unicode.display_width(entry.name) <= @widest_name }
  claim @has_drawer_numbers or every entry in @entries {
    every char in entry.name.chars { Drawer.of_key(char) is none }
  }
  claim @has_drawer_numbers or every key in @search_keys {
    every char in key.chars { Drawer.of_key(char) is none }
  }

pub data TooFewEntries {}

// Whether she may need this character for some name, as it's listed or as a search reads it.
pub spec fn Catalog.needs_typing(self, char: Char) -> Bool {
  @entries.any(entry => entry.name.chars.has(char) or search_key(entry.name).chars.has(char))
}

fn has_drawer_key(text: Str) -> Bool { text.chars.any(char => Drawer.of_key(char) is not none) }

// Working out keys takes most of the time that a huge list needs, so it's done once for each entry.
type Keyed { entry: Entry, searched_as: Text }
  claim @searched_as == search_key(@entry.name)
  claim @searched_as == loosened(entry_key(@entry.name))

// Keeps only the first of any entries that read the same, since a guest couldn't tell which of them
// was hers.
pub fn Catalog.new(take listed: List<Entry>) -> Catalog {
  var kept = List<Keyed>(), seen = Set<Text>()
  for entry in take listed {
    spelling = entry_key(entry.name)
    if not spelling.is_empty() and seen.add(spelling) {
      kept.push(Keyed { entry, searched_as: loosened(spelling) })
    }
  }

  if kept.size < 2 { fail TooFewEntries {} }
  kept.sort_by(keyed => sort_key(keyed.searched_as))
  var entries = List<Entry>(), search_keys = List<Text>()
  for keyed in take kept {
    Keyed { entry, searched_as } = take keyed
    entries.push(entry)
    search_keys.push(searched_as)
  }

  widest_name = entries.map(entry => unicode.display_width(entry.name)).max()
    else panic("there are two entries")

  // A digit such as ３ or ³ is found by typing 3.
  has_drawer_numbers =
    entries.any(entry => has_drawer_key(entry.name)) or search_keys.any(key => has_drawer_key(key))

  Catalog { entries, widest_name, has_drawer_numbers, search_keys }
}

// Returns those of `items` whose names contain `query`, ignoring case and accents.
pub fn Catalog.search(self, items: [Size], query: Str) -> List<Size> {
  claim every item in result { items.has(item) }
  claim if query.is_empty() { result == items }
  claim if not query.is_empty() {
    result == items.filter(item => search_key(@entries[item].name).contains(search_key(query)))
  }

  // A search for a name never hides it, however it's spelled.
  claim every item in items {
    if @entries.get(item) is some(entry) and entry_key(entry.name) == entry_key(query) {
      result.has(item)
    }
  }

  if query.is_empty() { return items }
  wanted = search_key(query)
  items.filter(item => @search_keys[item].contains(wanted))
}

// Returns where among `items` the name is that `query` spells in full. Like a search, it overlooks
// accents, but not if another entry has just the ones that she typed.
pub fn Catalog.find_spelled(self, items: [Size], query: Str) -> Size? {
  require every item in items { item < @entries.size }
  claim if result is some(at) {
    at < items.size and search_key(@entries[items[at]].name) == search_key(query)
  }

  claim every item in items {
    if search_key(@entries[item].name) == search_key(query) { result is not none }
  }

  claim every item in items {
    if entry_key(@entries[item].name) == entry_key(query) {
      result is some(at) and entry_key(@entries[items[at]].name) == entry_key(query)
    }
  }

  wanted = search_key(query)
  spelling = entry_key(query)
  exact = items.find_where(item => {
    @search_keys[item] == wanted and entry_key(@entries[item].name) == spelling
  })

  exact else items.find_where(item => @search_keys[item] == wanted)
}

pub fn Catalog.all_items(self) -> List<Size> {
  claim result == range_list(0, @entries.size)

  List.filled_by(@entries.size, item => Size(item))
}
