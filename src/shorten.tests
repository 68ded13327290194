import text_search
import extra/tui
import ./host_list

fn shortener_for(list: Str) -> Shortener { Shortener.new(Frozen.of(host_list.parse(list))) }

// Returns how each of these names is shown, in a list of them all.
fn shown(names: [Str], width: Size = 17) -> List<Text> {
  shortener = shortener_for("Tea\n{names.join("\n")}")
  names.map(name => {
    item =
      shortener.catalog.entries.find_where(entry => entry.name == name) else panic("it's listed")
    shortener.name_within(item, width)
  })
}

test "a name that's too wide keeps its beginning" {
  titles = ["The African Queen", "A Clockwork Orange", "One Flew Over the Cuckoo's Nest"]
  expect shown(titles) == ["The African Queen", "A Clockwork Oran…", "One Flew Over th…"]
  expect shown(titles, 27)
    == ["The African Queen", "A Clockwork Orange", "One Flew Over the Cuckoo's…"]
}

test "no character is split" {
  expect shown(["千と千尋の神隠しと不思議の町"], each(17, 18)) == ["千と千尋の神隠し…"]
  (character, count) = each(("e\u{301}", 15), ("👨‍👩‍👧", 7), ("🇯🇵", 7), ("❤️", 7))
  expect shown(["x{character.repeat(20)}"]) == ["x{character.repeat(count)}…"]
}

test "names that begin alike keep their ends, unless the column has room to tell them apart" {
  titles = ["Harry Potter and the Goblet of Fire", "HARRY POTTER AND THE CHAMBER OF SECRETS"]
  expect shown(titles) == ["Harry Po… of Fire", "HARRY PO… SECRETS"]
  expect shown(titles, 27) == ["Harry Potter and the Goble…", "HARRY POTTER AND THE CHAMB…"]
}

test "a title keeps its end if its beginning could be a short name" {
  title = "Close Encounters of the Third Kind"
  other = each("Close Encounters", "Close Encounters…", "CLOSE ENCOUNTERS!")
  expect shown([title, other]) == ["Close En…ird Kind", other]
  expect shown([title, "Close Encounter"]) == ["Close Encounters…", "Close Encounter"]
}

test "a space before the … doesn't tell a title from a name that ends there" {
  expect shown(["The Last Knight Rides Again", "The Last Knight"])
    == ["The Last…es Again", "The Last Knight"]
}

test "short names that merely begin like a title don't change it, however many they are" {
  titles = ["The Complete Works, Volume 1, Revised", "The Complete Works, Volume 11, Revised"]
  others = List.filled_by(1500, at => "The Company {at}")
  expect shown(titles[..] + others.map(name => name[..]))[..2] == shown(titles)
}

test "names that also end alike keep the place where they differ" {
  expect shown(["The Complete Works, Volume 1, Revised", "The Complete Works, Volume 11, Revised"])
    == ["The Comp… 1, Rev…", "The Comp… 11, Re…"]
  expect shown([
    "Donaudampfschifffahrtskapitän a. D., Wien",
    "Donaudampfschifffahrtsmatrose a. D., Wien",
  ]) == ["Donaudam…kapitän…", "Donaudam…matrose…"]
}

test "a name that no excerpt tells from the others is left whole" {
  titles = ["1 Episode 1", "1 Episode 2", "2 Episode 1", "2 Episode 2"].map(episode => {
    "The Simpsons, Season {episode}"
  })

  expect shown(titles.map(title => title[..])) == titles
}

table Piece | text: Str {
  phrase    | "the long tale"
  word      | " of "
  one       | "1"
  two       | "2"
  wide      | "茶"
  accent    | "e\u{301}"
  family    | "👨‍👩‍👧"
}

fn spelled(pieces: [Piece]) -> Text { pieces.map(piece => piece.text).join("") }

type Width = Int where 17 <= it <= 27

// Whether a guest who chose this name could believe that the label shows it. She can't tell a gap
// before the … from the end of her name.
fn could_be(label: Str, name: Str) -> Bool {
  parts = label.split_text("…").list()
  if label == "{name} …" { return true }
  name.starts_with(parts[0])
    and name.ends_with(parts[parts.size - 1])
    and parts.all(part => name.contains(part))
}

test "a shortened name fits its column, and could be no other name" (
  lists: [List<Piece>; 8],
  width: Width,
) {
  (start, end) = (each("x", "Once upon a time, "), each("", ", a novel by X"))
  names = lists.map(pieces => "{start}{spelled(pieces)}{end}")
  shortener = shortener_for("Tea\n{names.join("\n")}")
  for item, entry in shortener.catalog.entries {
    label = shortener.name_within(item, width)
    if label == entry.name { continue }
    expect tui.display_width(label) <= width < tui.display_width(entry.name)
    expect tui.display_width(label.cut_text("…").0) >= 7
    expect shortener.catalog.entries.filter(other => could_be(label, other.name)) == [entry]

    characters = unicode.graphemes(entry.name).list()
    expect unicode.graphemes(label).all(character => character == "…" or characters.has(character))
  }
}

fn as_listed(name: Str) -> Text { name.words().list().join(" ") }

// The other name is the title with some run of its characters left out, so it may have any length.
test "a title reads differently beside another name just if it could be taken for that" (
  pieces: List<Piece>,
  width: Width,
) {
  title = as_listed("x{spelled(pieces.first_items(5))} and the long tale of its end")
  characters = unicode.graphemes(title).list()
  alone = shown([title], width)[0]
  for cut in 1..characters.size {
    for kept in 0..min(12, characters.size - cut) {
      other = as_listed((characters[..cut] + characters.last_items(kept)).join(""))
      if other == title { continue }
      label = shown([title, other], width)[0]
      expect not could_be(label, other)
      expect label == alone or could_be(text_search.fold(alone), text_search.fold(other))
    }
  }
}

fn lookalike_names(shortener: Shortener, excerpt: Excerpt) -> List<Text> {
  items = shortener.lookalikes(excerpt) else panic("the list is small")
  items.map(item => shortener.catalog.entries[item].name).sorted()
}

test "an excerpt could be any name that has its parts, in any case and with any accents" {
  (flies, rings, lords) =
    ("THE LÖRD OF THE FLIES", "The Lord of the Rings", "The Lords of the Rings")
  shortener = shortener_for("{flies}\n{rings}\n{lords}\nThe Lord\nThe Lord…")
  expect lookalike_names(shortener, Excerpt { start: "The Lord" })
    == [flies, "The Lord", rings, lords, "The Lord…"]
  expect lookalike_names(shortener, Excerpt { start: "The Lord " }) == [flies, "The Lord", rings]
  expect lookalike_names(shortener, Excerpt { start: "The Lord", end: "Rings" }) == [rings, lords]
  expect lookalike_names(shortener, Excerpt { start: "The Lord", middle: " Fl" }) == [flies]
  expect lookalike_names(shortener, Excerpt { start: "The Lord", middle: " Flies " }) == [flies]
  expect lookalike_names(shortener, Excerpt { start: "The Lord", middle: " li" }).is_empty()
}

// With so few scraps, names often begin or end alike. The numbers aren't listed in their bytes'
// order.
table Scrap | text: Str {
  two       | "2"
  ten       | "10"
  letter    | "a"
  wide      | "茶"
}

fn joined(scraps: [Scrap]) -> Text { scraps.map(scrap => scrap.text).join("") }

test "an excerpt's lookalikes are those that a look at every name finds" (
  halves: [(List<Scrap>, List<Scrap>); 12],
  parts: [List<Scrap>; 3],
) {
  dashes = "-".repeat(each(1, 18))
  names = halves.map(((first, last)) => "{joined(first)}{dashes}{joined(last)}")
    + ["One Flew Over the Cuckoo's Nest"]
  shortener = shortener_for(names.join("\n"))
  [start, middle, end] =
    parts.map(part => joined(part.first_items(2))) else panic("there are three")
  expect lookalike_names(shortener, Excerpt { start, middle, end })
    == Set.of(names)
      .keys()
      .filter(name => name.starts_with(start) and name.contains(middle) and name.ends_with(end))
      .sorted()
}

test "an excerpt isn't compared with over a thousand long names" {
  count = each(1000, 1001)
  shortener = shortener_for(List.filled_by(count, at => "The long beginning {at}").join("\n"))
  expect (shortener.lookalikes(Excerpt { start: "The long" }) is none) == (count == 1001)
  expect lookalike_names(shortener, Excerpt { start: "The long", end: " 7" })
    == ["The long beginning 7"]
}
