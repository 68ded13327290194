import ./creatures { creatures }
import ./drawers { Drawer }
import ./guest { Guest, Window, down, page_down, page_up, up }
import ./host_list

type EntryCount = Int where 2 <= it <= 40
type WordCount = Int where 1 <= it <= 16

// A list in which no word is used twice, so that any word on the screen tells whose it is.
fn distinct_words(count: Int, lengths: [WordCount]) -> Catalog {
  names = List.filled_by(count, entry => {
    List.filled_by(lengths[entry % lengths.size], word => "e{entry}w{word}").join(" ")
  })

  host_list.parse(names.join("\n"))
}

fn words_of(catalog: Catalog, items: [Size]) -> List<Text> {
  items.flat_map(item => catalog.entries[item].name.words().map(word => Text(word))).sorted()
}

// Scrolls through the catalog and then the first round's drawers, down and back up.
fn expect_all_within_reach(catalog: Catalog, window: Window, forward: Str, back: Str) {
  var guest = Guest.new(catalog, size: window.size())
  everything = words_of(catalog, catalog.all_items())
  expect guest.rummage(forward) == [everything]

  guest.press("\r")
  :playing(game) = copy guest.app.scene else panic("Enter starts a game")
  :asking(deal) = game.stage else panic("there are two entries")
  top = copy guest.screen
  seen = guest.rummage(forward)

  // A round on a wide terminal may leave out all but the first word of a name.
  for drawer in Drawer.all {
    words = words_of(catalog, deal.contents(drawer))
    if window.columns < 80 { expect seen[Int(drawer)] == words }
    expect seen[Int(drawer)].all(word => words.has(word) or word.contains("…"))
    expect words.all(word => seen[Int(drawer)].has(word) or not word.ends_with("w0"))
  }

  expect guest.rummage(back) == seen and guest.screen == top
}

test "every entry of a list that wraps can be seen, in just one drawer" {
  (forward, back) = each((down, up), (page_down, page_up))
  catalog = distinct_words(41, [12, 1, 7])
  expect_all_within_reach(catalog, Window { columns: each(79, 80), rows: 24 }, forward, back)
}

test "an entry that's taller than its drawer can be seen by scrolling" {
  (forward, back) = each((down, up), (page_down, page_up))
  catalog = distinct_words(6, [16, 1])
  expect_all_within_reach(catalog, Window { columns: 40, rows: 16 }, forward, back)
}

test "the entries of any list can be seen by scrolling, on any terminal" (
  count: EntryCount,
  lengths: [WordCount; 3],
  window: Window,
) {
  expect_all_within_reach(distinct_words(count, lengths), window, page_down, page_up)
}

// The two begin alike, so they can be told apart only if neither loses its last letter.
test "a name is whole whether it just fits its drawer or just doesn't" {
  letters = "m".repeat(each(28..40))
  var guest = Guest.in_first_round(host_list.parse("{letters}X\n{letters}Y"))
  shown = guest.drawers().map(words => words.join("")).filter(name => not name.is_empty())
  expect shown.sorted() == ["{letters}X", "{letters}Y"]
}

test "a bullet shows where each wrapped name begins" {
  var guest = Guest.in_first_round(distinct_words(8, [9]))
  expect guest.screen.count("•") == 8
  for entry in 0..8 { expect guest.screen.contains("• e{entry}w0 ") }
}

test "an arrow moves all the drawers by a row, and a page by all but one of their rows" {
  var guest = Guest.in_first_round(distinct_words(600, [1]), size: (80, 23))
  top = guest.drawers()
  (rows, columns) = (7, 5)
  expect top.all(names => names.size == rows * columns)
  (forward, back, distance) = each((down, up, 1), (page_down, page_up, rows - 1))

  guest.press(forward)
  moved = guest.drawers()
  for at, names in moved { expect names[0] == top[at][distance * columns] }
  guest.press("{forward}{back}")
  expect guest.drawers() == moved
}

test "the mouse's wheel scrolls only the drawer under it, by three rows" {
  var guest = Guest.in_first_round(creatures(), size: (80, 16))
  var stepped = Guest.in_first_round(creatures(), size: (80, 16))
  top = guest.drawers()
  guest.press("\x1b[<65;10;6M")  // a notch down, at column 10 and row 6
  stepped.press(down.repeat(3))
  expect guest.drawers()[0] == stepped.drawers()[0] and guest.drawers()[0] != top[0]
  expect guest.drawers()[1..] == top[1..] and guest.screen.contains("Round 1 ·")
}

test "a page is just as long when names wrap or are shortened" {
  size = (each(79, 80), 23)
  var paged = Guest.new(distinct_words(80, [12]), size: size)
  var stepped = Guest.new(distinct_words(80, [12]), size: size)
  paged.press("\r")
  paged.press(page_down)
  stepped.press("\r")
  for _ in 0..6 { stepped.press(down) }
  expect paged.drawers() == stepped.drawers()
}

fn expect_pages_match_arrows(lengths: [WordCount], window: Window, seed: Int, keys: Str) {
  catalog = distinct_words(120, lengths)
  size = window.size()
  var paged = Guest.new(catalog, seed, size), stepped = Guest.new(catalog, seed, size)
  paged.press(keys)
  stepped.press(keys)

  lines = paged.screen.lines().map(line => line.trim())
  height = lines.count(line => line.starts_with("│")) / lines.count(line => line.starts_with("╭"))
  for (page, step) in [(page_down, down), (page_down, down), (page_up, up)] {
    paged.press(page)
    for _ in 0..max(height - 1, 1) { stepped.press(step) }

    // After a step within an entry, the library draws the scrollbar a frame late.
    paged.press("")
    stepped.press("")
    expect paged.screen == stepped.screen
  }
}

// The search leaves some drawers much fuller than others.
test "a page is all but one row of the shortest drawer, whatever the drawers hold" (
  lengths: [WordCount; 3],
  window: Window,
  seed: Int,
) {
  expect_pages_match_arrows(lengths, window, seed, each("", "\r", "\r/e11"))
}

test "a page may end partway through an entry" {
  expect_pages_match_arrows([3, 10, 5], Window { columns: 40, rows: 30 }, 11, "\r")
}

test "names in wide letters all fit, and line up" {
  names = List.filled_by(40, at => "x{"茶".repeat(at % 4)}{at}")
  var guest = Guest.in_first_round(host_list.parse(names.join("\n")))
  expect guest.rummage(down).flat_map(words => words).sorted() == names.sorted()

  // Each of the four drawers has two columns, and they're stacked in pairs.
  var starts = Set<Int>()
  for line in guest.screen.lines().filter(line => line.starts_with("│")) {
    for at, byte in line.bytes {
      if byte == 'x' { _ = starts.add(unicode.display_width(line[..at])) }
    }
  }

  expect starts.size == 4
}

// Returns the lines of a drawer that lists the whole catalog, beside an empty one.
fn drawer_lines(catalog: Catalog, size: (Int, Int), may_shorten: Bool) -> List<Text> {
  full = Front { id: "full", label: "1", style: Style {}, items: catalog.all_items() }
  fronts = [full, Front { ..full, id: "empty", items: [] }]
  shortener = if may_shorten { some(Frozen.of(Shortener.new(Frozen.of(catalog)))) } else { none }
  var session = ui.Session.new(size)
  frame = session.render((edit provider) => with ui.View = edit provider {
    show(catalog, fronts, shortener)
  })

  frame.text().lines().filter_map(line => line.split_text("│").get(1).map(inside => Text(inside)))
}

type NameWidth = Int where 3 <= it <= 70
type DrawerRows = Int where 1 <= it <= 14
type WideColumns = Int where 40 <= it <= 60

test "a drawer changes only if it has one column and scrolls, and then it has two" (
  widths: [NameWidth; 3],
  word_size: WordCount,
  half: WideColumns,
  height: DrawerRows,
) {
  count = each(2, 3, 5, 9, 20)
  filler = "{"m".repeat(word_size)} ".repeat(40)
  names = List.filled_by(count, at => "X{at.zero_pad(2)}{filler[..widths[at % 3] - 3]}")
  catalog = host_list.parse(names.join("\n"))
  whole = drawer_lines(catalog, (2 * half, height + 2), may_shorten: false)
  shown = drawer_lines(catalog, (2 * half, height + 2), may_shorten: true)

  column = (half - 5) / 2
  if catalog.widest_name <= column or not whole.any(line => line.contains("┃")) {
    expect shown == whole
    return
  }

  labels = catalog.entries.map(entry => {
    if entry.name.size <= column { entry.name } else { "{entry.name[..column - 1]}…" }
  })

  rows = (count + 1) / 2
  expect shown.any(line => line.contains("┃")) == (rows > height)
  for row in 0..min(rows, height) {
    (left, right) = if rows <= height { (row, rows + row) } else { (2 * row, 2 * row + 1) }
    expected = "{unicode.pad_end(labels[left], column)} {labels.get(right) else ""}"
    expect shown[row].trim_suffix("┃").trim() == expected.trim()
  }
}
