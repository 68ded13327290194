// The list from which a guest shows her own card. It knows nothing of the game, and has a search of
// its own.
import extra/tui { Event }
import ./catalog { Catalog }
import ./search { Search }

pub type Picker {
  pub readonly catalog: Frozen<Catalog>,
  pub readonly search: Search = Search.new(),
  pub readonly listed: Frozen<List<Size>>,  // the items that match the search
  pub readonly mark: Size = 0,              // a position in `listed`
  pub readonly shown: Size? = none,         // the item whose ledger is showing in place of the list
}
  claim every item in @listed.value { item < @catalog.entries.size }
  claim @mark < @listed.size or @listed.is_empty()
  claim if @shown is some(item) { @listed.get(@mark) == item }

pub fn Picker.new(catalog: Frozen<Catalog>) -> Picker {
  claim result.listed.value == range_list(0, catalog.entries.size)
  claim result.mark == 0 and result.shown is none and not result.search.is_active()

  Picker { catalog, listed: Frozen.of(catalog.all_items()) }
}

// Moves the mark down by so many entries, or up if that's negative. It stops at the ends.
pub fn Picker.move_mark(edit self, distance: Int) {
  if @shown is none and not @listed.is_empty() {
    @mark = (@mark + distance).clamp(0, @listed.size - 1)
  }
}

// Shows the marked card, if there is one.
pub fn Picker.show_marked(edit self) {
  claim identical(self, Picker { ..old self, shown: @listed.get(@mark) })

  @shown = @listed.get(@mark)
}

pub fn Picker.return_to_list(edit self) {
  claim identical(self, Picker { ..old self, shown: none })

  @shown = none
}

// Takes a key for the search. Returns false if it means nothing to that.
pub fn Picker.handle(edit self, event: Event) -> Bool {
  claim if @search.query == (old @search).query {
    @listed == old @listed and @mark == old @mark
  } else {
    @listed.value == @catalog.search(@catalog.all_items(), @search.query)
      and @mark == (@catalog.find_spelled(@listed.value, @search.query) else 0)
  }

  if @shown is not none { return false }
  before = copy @search.query
  is_taken = @search.handle(event)
  if @search.query != before {
    listed = @catalog.search(@catalog.all_items(), @search.query)
    @mark = @catalog.find_spelled(listed, @search.query) else 0
    @listed = Frozen.of(listed)
  }

  is_taken
}
