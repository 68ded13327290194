import text_search
import extra/tui
import ./host_list

// Returns how each of these names is shown, in a list of them all.
fn shown(names: [Str], width: Size = 17) -> List<Text> {
  catalog = host_list.parse("Tea\n{names.join("\n")}")
  names.map(name => {
    item = catalog.entries.find_where(entry => entry.name == name) else panic("it's listed")
    name_within(catalog, item, width)
  })
}

test "a name that's too wide keeps its beginning" {
  titles = ["The African Queen", "A Clockwork Orange", "One Flew Over the Cuckoo's Nest"]
  expect shown(titles) == ["The African Queen", "A Clockwork Oran…", "One Flew Over th…"]
  expect shown(titles, 27)
    == ["The African Queen", "A Clockwork Orange", "One Flew Over the Cuckoo's…"]
}

test "no character is split" {
  expect shown(["千と千尋の神隠しと不思議の町"], each(17, 18)) == ["千と千尋の神隠し…"]
  (character, count) = each(("e\u{301}", 15), ("👨‍👩‍👧", 7), ("🇯🇵", 7), ("❤️", 7))
  expect shown(["x{character.repeat(20)}"]) == ["x{character.repeat(count)}…"]
}

test "names that begin alike keep their ends, unless the column has room to tell them apart" {
  titles = ["Harry Potter and the Goblet of Fire", "HARRY POTTER AND THE CHAMBER OF SECRETS"]
  expect shown(titles) == ["Harry Po… of Fire", "HARRY PO… SECRETS"]
  expect shown(titles, 27) == ["Harry Potter and the Goble…", "HARRY POTTER AND THE CHAMB…"]
}

test "a title keeps its end if its beginning could be a short name" {
  title = "Close Encounters of the Third Kind"
  other = each("Close Encounters", "Close Encounters…", "CLOSE ENCOUNTERS!")
  expect shown([title, other]) == ["Close En…ird Kind", other]
  expect shown([title, "Close Encounter"]) == ["Close Encounters…", "Close Encounter"]
}

test "a space before the … doesn't tell a title from a name that ends there" {
  expect shown(["The Last Knight Rides Again", "The Last Knight"])
    == ["The Last…es Again", "The Last Knight"]
}

test "short names that merely begin like a title don't change it, however many they are" {
  titles = ["The Complete Works, Volume 1, Revised", "The Complete Works, Volume 11, Revised"]
  others = List.filled_by(1500, at => "The Company {at}")
  expect shown(titles[..] + others.map(name => name[..]))[..2] == shown(titles)
}

test "names that also end alike keep the place where they differ" {
  expect shown(["The Complete Works, Volume 1, Revised", "The Complete Works, Volume 11, Revised"])
    == ["The Comp… 1, Rev…", "The Comp… 11, Re…"]
  expect shown([
    "Donaudampfschifffahrtskapitän a. D., Wien",
    "Donaudampfschifffahrtsmatrose a. D., Wien",
  ]) == ["Donaudam…kapitän…", "Donaudam…matrose…"]
}

test "a name that no excerpt tells from the others is left whole" {
  titles = ["1 Episode 1", "1 Episode 2", "2 Episode 1", "2 Episode 2"].map(episode => {
    "The Simpsons, Season {episode}"
  })

  expect shown(titles.map(title => title[..])) == titles
}

table Piece | text: Str {
  phrase    | "the long tale"
  word      | " of "
  one       | "1"
  two       | "2"
  wide      | "茶"
  accent    | "e\u{301}"
  family    | "👨‍👩‍👧"
}

fn spelled(pieces: [Piece]) -> Text { pieces.map(piece => piece.text).join("") }

type Width = Int where 17 <= it <= 27

// Whether a guest who chose this name could believe that the label shows it. She can't tell a gap
// before the … from the end of her name.
fn could_be(label: Str, name: Str) -> Bool {
  parts = label.split_text("…").list()
  if label == "{name} …" { return true }
  name.starts_with(parts[0])
    and name.ends_with(parts[parts.size - 1])
    and parts.all(part => name.contains(part))
}

test "a shortened name fits its column, and could be no other name" (
  lists: [List<Piece>; 8],
  width: Width,
) {
  (start, end) = (each("x", "Once upon a time, "), each("", ", a novel by X"))
  names = lists.map(pieces => "{start}{spelled(pieces)}{end}")
  catalog = host_list.parse("Tea\n{names.join("\n")}")
  for item, entry in catalog.entries {
    label = name_within(catalog, item, width)
    if label == entry.name { continue }
    expect tui.display_width(label) <= width < tui.display_width(entry.name)
    expect tui.display_width(label.cut_text("…").0) >= 7
    expect catalog.entries.filter(other => could_be(label, other.name)) == [entry]

    characters = unicode.graphemes(entry.name).list()
    expect unicode.graphemes(label).all(character => character == "…" or characters.has(character))
  }
}

fn as_listed(name: Str) -> Text { name.words().list().join(" ") }

// The other name is the title with some run of its characters left out, so it may have any length.
test "a title reads differently beside another name just if it could be taken for that" (
  pieces: List<Piece>,
  width: Width,
) {
  title = as_listed("x{spelled(pieces.first_items(5))} and the long tale of its end")
  characters = unicode.graphemes(title).list()
  alone = shown([title], width)[0]
  for cut in 1..characters.size {
    for kept in 0..min(12, characters.size - cut) {
      other = as_listed((characters[..cut] + characters.last_items(kept)).join(""))
      if other == title { continue }
      label = shown([title, other], width)[0]
      expect not could_be(label, other)
      expect label == alone or could_be(text_search.fold(alone), text_search.fold(other))
    }
  }
}
