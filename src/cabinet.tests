import ./drawers { Drawer }
import ./guest { Guest, Window, down, page_down, page_up, up }

type EntryCount = Int where 2 <= it <= 40
type WordCount = Int where 1 <= it <= 16

// A list in which no word is used twice, so that any word on the screen tells whose it is.
fn distinct_words(count: Int, lengths: [WordCount]) -> Catalog {
  names = List.filled_by(count, entry => {
    List.filled_by(lengths[entry % lengths.size], word => "e{entry}w{word}").join(" ")
  })

  Catalog.from_list(names.join("\n"))
}

fn words_of(catalog: Catalog, items: [Size]) -> List<Text> {
  items.flat_map(item => catalog.entries[item].name.words().map(word => Text(word))).sorted()
}

// Scrolls through the catalog and then the first round's drawers, down and back up.
fn expect_all_within_reach(catalog: Catalog, window: Window, forward: Str, back: Str) {
  var guest = Guest.new(catalog, size: (window.columns, window.rows))
  everything = words_of(catalog, catalog.all_items())
  expect guest.rummage(forward) == [everything]

  guest.press("\r")
  :playing(game) = copy guest.app.scene else panic("Enter starts a game")
  :asking(deal) = game.stage else panic("there are two entries")
  top = copy guest.screen
  seen = guest.rummage(forward)
  expect seen.flat_map(words => words).sorted() == everything
  expect seen == Drawer.all.map(drawer => words_of(catalog, deal.contents(drawer)))
  expect guest.rummage(back) == seen and guest.screen == top
}

test "every entry of a list that wraps can be seen whole, in just one drawer" {
  (forward, back) = each((down, up), (page_down, page_up))
  catalog = distinct_words(41, [12, 1, 7])
  expect_all_within_reach(catalog, Window { columns: 80, rows: 24 }, forward, back)
}

test "so can an entry that's taller than its drawer" {
  (forward, back) = each((down, up), (page_down, page_up))
  catalog = distinct_words(6, [16, 1])
  expect_all_within_reach(catalog, Window { columns: 40, rows: 16 }, forward, back)
}

test "so can the entries of any list, on any terminal" (
  count: EntryCount,
  lengths: [WordCount; 3],
  window: Window,
) {
  expect_all_within_reach(distinct_words(count, lengths), window, page_down, page_up)
}

// The two begin alike, so they can be told apart only if neither loses its last letter.
test "a name is whole whether it just fits its drawer or just doesn't" {
  letters = "m".repeat(each(28..40))
  var guest = Guest.new(Catalog.from_list("{letters}X\n{letters}Y"))
  guest.press("\r")
  shown = guest.drawers().map(words => words.join("")).filter(name => not name.is_empty())
  expect shown.sorted() == ["{letters}X", "{letters}Y"]
}

test "a bullet shows where each wrapped name begins" {
  var guest = Guest.new(distinct_words(8, [9]))
  guest.press("\r")
  expect guest.screen.count("•") == 8
  for entry in 0..8 { expect guest.screen.contains("• e{entry}w0 ") }
}

test "an arrow moves all the drawers by a row, and a page by all but one of their rows" {
  var guest = Guest.new(distinct_words(600, [1]), size: (80, 23))
  guest.press("\r")
  top = guest.drawers()
  (rows, columns) = (7, 5)
  expect top.all(names => names.size == rows * columns)
  (forward, back, distance) = each((down, up, 1), (page_down, page_up, rows - 1))

  guest.press(forward)
  moved = guest.drawers()
  for at, names in moved { expect names[0] == top[at][distance * columns] }
  guest.press("{forward}{back}")
  expect guest.drawers() == moved
}

test "a page is just as long when names wrap" {
  var paged = Guest.new(distinct_words(80, [12]), size: (80, 23))
  var stepped = Guest.new(distinct_words(80, [12]), size: (80, 23))
  paged.press("\r")
  paged.press(page_down)
  stepped.press("\r")
  for _ in 0..6 { stepped.press(down) }
  expect paged.drawers() == stepped.drawers()
}

fn expect_pages_match_arrows(lengths: [WordCount], window: Window, seed: Int, keys: Str) {
  catalog = distinct_words(120, lengths)
  size: (Int, Int) = (window.columns, window.rows)
  var paged = Guest.new(catalog, seed, size), stepped = Guest.new(catalog, seed, size)
  paged.press(keys)
  stepped.press(keys)

  lines = paged.screen.lines().map(line => line.trim())
  height = lines.count(line => line.starts_with("│")) / lines.count(line => line.starts_with("╭"))
  for (page, step) in [(page_down, down), (page_down, down), (page_up, up)] {
    paged.press(page)
    for _ in 0..max(height - 1, 1) { stepped.press(step) }

    // After a step within an entry, the library draws the scrollbar a frame late.
    paged.press("")
    stepped.press("")
    expect paged.screen == stepped.screen
  }
}

// The search leaves some drawers much fuller than others.
test "a page is all but one row of the shortest drawer, whatever the drawers hold" (
  lengths: [WordCount; 3],
  window: Window,
  seed: Int,
) {
  expect_pages_match_arrows(lengths, window, seed, each("", "\r", "\r/e11"))
}

test "a page may end partway through an entry" {
  expect_pages_match_arrows([3, 10, 5], Window { columns: 40, rows: 30 }, 11, "\r")
}

test "names in wide letters all fit, and line up" {
  names = List.filled_by(40, at => "x{"茶".repeat(at % 4)}{at}")
  var guest = Guest.new(Catalog.from_list(names.join("\n")))
  guest.press("\r")
  expect guest.rummage(down).flat_map(words => words).sorted() == names.sorted()

  // Each of the four drawers has two columns, and they're stacked in pairs.
  var starts = Set<Int>()
  for line in guest.screen.lines().filter(line => line.starts_with("│")) {
    for at, byte in line.bytes {
      if byte == 'x' { _ = starts.add(unicode.display_width(line[..at])) }
    }
  }

  expect starts.size == 4
}
