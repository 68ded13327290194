// Rounds with long titles, as a guest sees them.
import unicode
import ./catalog { Catalog }
import ./creatures { creatures }
import ./guest { Guest, escape, page_down, right }
import ./host_list
import ./lying { lies_in }

const queen = "The African Queen"
const orange = "A Clockwork Orange"
const nest = "One Flew Over the Cuckoo's Nest"

// The first so many creatures, and then these titles.
fn creatures_and(count: Size, titles: [Str]) -> List<Text> {
  creatures().entries[..count].map(entry => entry.name) + titles.map(title => Text(title))
}

fn mixed_list() -> List<Text> { creatures_and(45, [queen, orange, nest]) }

fn listing(names: [Text]) -> Catalog { host_list.parse(names.join("\n")) }

// Returns what each drawer shows in two columns of this width, row by row. It checks that they're
// straight, with a gap between them.
fn cells_of(guest: Guest, width: Int = 17) -> List<List<Text>> {
  guest.drawer_lines().map(lines => lines.flat_map(line => {
    left = unicode.truncate(line, width, "")
    var cells: List<Text> = [left.trim()]
    if line[left.size..].strip_prefix(" ") is some(rest) { cells.push(rest) }
    expect cells.map(cell => unicode.pad_end(cell, width)).join(" ").trim() == line
    expect cells.all(cell => unicode.display_width(cell) <= width and cell == cell.trim())
    cells
  }))
}

fn all_of(drawers: [List<Text>]) -> List<Text> { drawers.flat_map(cells => cells).sorted() }

fn number_with(drawers: [List<Text>], text: Str) -> Int {
  expect all_of(drawers).count(cell => cell == text) == 1
  1 + (drawers.find_where(cells => cells.has(text)) else panic("it was just counted"))
}

test "long titles are shortened, so that the drawers have two columns" (seed: Int) {
  guest = Guest.in_first_round(listing(mixed_list()), seed)
  expect all_of(cells_of(guest))
    == creatures_and(45, [queen, "A Clockwork Oran…", "One Flew Over th…"]).sorted()
  expect guest.drawer_lines().all(lines => lines.size == 6) and not guest.screen.contains("┃")
  expect cells_of(guest).all(cells => cells.size == 12)
}

test "a search for what's left out brings up the whole title" (seed: Int) {
  var guest = Guest.in_first_round(listing(mixed_list()), seed)
  before = copy guest.screen
  drawer = number_with(cells_of(guest), "One Flew Over th…")
  guest.press("nest")
  expect all_of(guest.drawer_lines()) == [nest]
    and number_with(guest.drawer_lines(), nest) == drawer
  expect guest.screen.contains("{drawer} · 1 match ")
  guest.press(escape)
  expect guest.screen == before
}

test "any part of a title finds it, whole or shortened" (from: u8, size: u8) {
  start = from % nest.size
  var guest = Guest.in_first_round(listing(mixed_list()))
  drawer = number_with(cells_of(guest), "One Flew Over th…")
  guest.press(nest[start..].first_bytes(1 + Int(size)))
  expect guest.drawer_lines()[drawer - 1].any(line => line.contains("One Flew Over th"))
}

test "the opening screen, the card and the list that → opens have the whole title" (seed: Int) {
  var guest = Guest.new(listing(mixed_list()), seed)
  expect guest.rummage(page_down)[0].has("Nest")
  guest.press("\r")
  _ = guest.play(lies_in([2]), (edit asked, round) => {
    expect asked.screen.contains("Round {round} ·")
    number_with(cells_of(asked), "One Flew Over th…")
  })

  guest.press("\r")
  expect guest.card() == nest
  guest.press("\r")
  expect guest.card() == nest and guest.ledger().has("You lied in round 2.")
  guest.press("{right}one")
  expect guest.screen.contains("► {nest}")
}

test "a wider terminal shows more of a title, and a taller one all of it" (seed: Int) {
  var guest = Guest.in_first_round(listing(mixed_list()), seed, (120, 24))
  cut = "One Flew Over the Cuckoo's…"
  wide = cells_of(guest, 27)
  expect all_of(wide) == creatures_and(45, [queen, orange, cut]).sorted()

  guest.resize((80, 40))
  expect guest.drawer_lines().map(lines => lines.sorted())
    == wide.map(cells => cells.map(cell => cell.replace(cut, nest)).sorted())
}

test "a narrow terminal has one column, and shortens nothing" {
  var guest = Guest.in_first_round(listing(mixed_list()), size: (each(60, 79), 24))
  var seen = Set<Text>()
  expect guest.screen.contains("┃")
  guest.scroll(page_down, now => seen.extend(all_of(now.drawer_lines())))
  lines = seen.keys().map(line => Text(line.trim_prefix("• ")))
  expect creatures_and(45, [queen, orange]).all(name => lines.has(name))
  expect lines.any(line => line.ends_with("Nest")) and not lines.any(line => line.contains("…"))
}

test "a title in wide letters leaves the columns and the edges straight" (seed: Int) {
  names = creatures_and(44, [queen, orange, nest, "千と千尋の神隠しと不思議の町"])
  guest = Guest.in_first_round(listing(names), seed)
  expect all_of(cells_of(guest)).has("千と千尋の神隠し…")
  for line in guest.screen.lines().filter(line => line.starts_with("│")) {
    expect line.split_text("│").map(part => unicode.display_width(part)) == [0, 38, 0, 38, 0]
  }
}

test "two columns scroll if they have to" {
  names = List.filled_by(400, at => "{at + 1} is the number of this long title")
  var guest = Guest.in_first_round(listing(names)), seen = Set<Text>()
  expect cells_of(guest).map(cells => cells.size) == [14, 14, 16, 16] and guest.screen.contains("┃")
  guest.scroll(page_down, now => seen.extend(all_of(cells_of(now))))
  expect seen.keys().sorted() == names.map(name => "{name[..16]}…").sorted()
}

test "the titles of a series don't read the same" (seed: Int) {
  series = ["Goblet of Fire", "Chamber of Secrets", "Prisoner of Azkaban"].map(title => {
    "Harry Potter and the {title}"
  })

  guest = Guest.in_first_round(listing(creatures_and(45, []) + series), seed)
  expect all_of(cells_of(guest))
    == creatures_and(45, ["Harry Po… of Fire", "Harry Po… Secrets", "Harry Po… Azkaban"]).sorted()
}

test "a shortened sequel doesn't pass for the original" (seed: Int) {
  originals: List<Str> = ["The Addams Family", "Independence Day"]
  sequels = ["The Addams Family 2", "Independence Day: Resurgence"]
  guest = Guest.in_first_round(listing(creatures_and(44, originals + sequels)), seed)
  expect all_of(cells_of(guest))
    == creatures_and(44, originals + ["The Adda…Family 2", "Independ…surgence"]).sorted()
}

test "a sequel keeps its beginning if the original isn't listed" {
  guest = Guest.in_first_round(listing(creatures_and(47, ["The Addams Family 2"])))
  expect all_of(cells_of(guest)) == creatures_and(47, ["The Addams Famil…"]).sorted()
}

test "a title that can't be shortened wraps within its column" {
  episodes = ["1 Episode 1", "1 Episode 2", "2 Episode 1", "2 Episode 2"]
  titles = episodes.map(episode => "The Simpsons, Season {episode}")
  guest = Guest.in_first_round(listing(creatures_and(56, []) + titles), size: (80, 36))

  // Each column is read from top to bottom.
  var columns = List<Text>()
  for lines in guest.drawer_lines() {
    halves = lines.map(line => unicode.pad_end(line, 35).char_list())
    for from in [0, 18] {
      columns.push(
        halves.map(chars => chars[from..from + 17].map(char => "{char}").join("")).join(" ")
      )
    }
  }

  reading = columns.join("|").words().list().join(" ")
  expect titles.all(title => reading.count("• {title}") == 1) and not reading.contains("…")
}

test "a name that fits its drawer's column is whole, on a terminal of any width" (seed: Int) {
  columns = each(80, 81, 82, 83, 119, 120, 121, 200)
  titles = List.filled_by(14, at => "{Char(u8(65 + at))}{"m".repeat(15 + at)}")
  guest = Guest.in_first_round(listing(creatures_and(34, []) + titles), seed, (columns, 24))

  // On a terminal of an odd width, two drawers are wider than the others.
  edges = guest.screen.lines().first_where(line => line.contains("│")) else panic("it has drawers")
  insides = edges.split_text("│").map(part => unicode.display_width(part))
  var found = 0
  for at, words in guest.drawers() {
    width = (insides[1 + 2 * (at % 2)] - 3) / 2
    for title in titles {
      if words.has(if title.size <= width { title } else { "{title[..width - 1]}…" }) { found += 1 }
    }
  }

  expect found == titles.size
}

test "a drawer that was scrolled shows all its names once it has room" {
  var guest = Guest.in_first_round(listing(mixed_list()), size: (80, 16))
  guest.press(page_down)
  guest.resize((80, 40))
  expect all_of(guest.drawer_lines()) == mixed_list().sorted()
}
