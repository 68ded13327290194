// A guest for tests, who knows only what the screen shows her.
import extra/term_ui as ui
import extra/tui
import ./app { App }
import ./catalog { Catalog }
import ./host_list
import ./lying { Plan }
import ./view

pub const up = "\x1b[A"
pub const down = "\x1b[B"
pub const left = "\x1b[D"
pub const right = "\x1b[C"
pub const page_up = "\x1b[5~"
pub const page_down = "\x1b[6~"
pub const escape = "\x1b"
pub const backspace = "\x7f"
pub const ctrl_h = "\x08"
pub const ctrl_n = "\x0e"

pub fn paste(text: Str) -> Text { "\x1b[200~{text}\x1b[201~" }

// The terminals on which everything has to be within reach.
pub data Window { columns: Columns, rows: Rows }
pub type Columns = Int where 40 <= it <= 130
pub type Rows = Int where 16 <= it <= 40

pub fn Window.size(self) -> (Int, Int) { (@columns, @rows) }

pub fn numbers(count: Int) -> Catalog {
  host_list.parse(List.filled_by(count, at => "{at + 1}").join("\n"))
}

// The flag of a region, such as "gbwls" for Wales.
pub fn flag(code: Str) -> Text {
  tags = code.bytes.map(byte => "{Char.of(0xe_0000 + u32(byte)) else panic("it's a tag")}")
  "🏴{tags.join("")}\u{e007f}"
}

// Two drawers are empty in each of its rounds.
pub fn coffee_and_tea() -> Catalog { host_list.parse("Coffee\nTea") }

pub type Guest { pub app: App, pub session: ui.Session, pub screen: Text = "" }

pub fn Guest.new(take catalog: Catalog, seed: Int = 0, size: (Int, Int) = (80, 24)) -> Guest {
  var guest = Guest { app: App.new(catalog, seed), session: ui.Session.new(size) }
  guest.press("")
  guest
}

pub fn Guest.in_first_round(
  take catalog: Catalog,
  seed: Int = 0,
  size: (Int, Int) = (80, 24),
) -> Guest {
  var guest = Guest.new(catalog, seed, size)
  guest.press("\r")
  guest
}

pub fn Guest.press(edit self, keys: Str) {
  @session.send_keys(keys, uses_alt: false)
  @screen = @frame().text()
}

pub fn Guest.resize(edit self, size: (Int, Int)) {
  @session.resize(size)
  @press("")
}

fn Guest.frame(edit self) -> tui.Frame {
  @session.render((edit provider) => with ui.View = edit provider { view.show(edit @app) })
}

pub fn Guest.color_of(edit self, text: Str) -> tui.Color {
  runs = @frame().runs().flat_map(row => row)
  runs.first_where(run => run.text.contains(text))?.style.color else panic("it isn't shown")
}

// The screen's words in one line, so that it doesn't matter where they wrap.
pub fn Guest.prose(self) -> Text { @screen.replace("┃", " ").words().list().join(" ") }

// Returns each drawer's lines that have writing, without the edges, the margin or the scrollbar.
pub fn Guest.drawer_lines(self) -> List<List<Text>> {
  var drawers = List<List<Text>>(), first_of_row = 0
  for line in @screen.lines() {
    if line.contains("╭") {
      first_of_row = drawers.size
      drawers.grow_by(line.count("╭"), [])
    }

    // Between the left and the right drawer there are two borders, with nothing between them.
    for at, inside in line.split_text("│").list() {
      if at % 2 == 0 or first_of_row + at / 2 >= drawers.size { continue }
      writing = inside.trim_prefix(" ").trim_suffix("┃").trim_end()
      if not writing.is_empty() { drawers[first_of_row + at / 2].push(writing) }
    }
  }

  drawers
}

// Returns the words that can be seen in each drawer. A bullet or a mark isn't one.
pub fn Guest.drawers(self) -> List<List<Text>> {
  @drawer_lines().map(lines => {
    words = lines.flat_map(line => line.words().map(word => Text(word)))
    words.filter(word => word.bytes[0].is_letter() or word.bytes[0].is_digit())
  })
}

// Returns the words of all the drawers together, sorted.
pub fn Guest.words_shown(self) -> List<Text> { @drawers().flat_map(words => words).sorted() }

// Returns the number of the first drawer that shows nothing.
pub fn Guest.empty_drawer(self) -> Int? { 1 + try @drawers().find_where(words => words.is_empty()) }

// Returns what's written on each drawer's plate, in the same order.
pub fn Guest.plates(self) -> List<Text> {
  tops = @screen.lines().flat_map(line => line.split_text("╭").list()[1..].map(top => Text(top)))
  tops.map(top => Text(top.replace("─", "").trim_suffix("╮").trim()))
}

// Returns her search as the screen shows it, without the cursor.
pub fn Guest.query(self) -> Text {
  line = @screen.lines().first_where(line => line.starts_with(" Search: ")) else return ""
  line.trim_prefix(" Search: ").trim_suffix("▏")
}

// Presses a key until the screen stops changing, and calls `look` on each screen on the way.
pub fn Guest.scroll(edit self, key: Str, look: fn(Guest)) {
  loop {
    look(self)
    before = copy @screen
    @press(key)
    if @screen == before { return }
  }
}

// Scrolls until the screen stops, and returns those of `phrases` that never came into view.
pub fn Guest.never_seen(edit self, key: Str, phrases: [Text]) -> List<Text> {
  var screens = List<Text>()
  @scroll(key, seen => screens.push(seen.prose()))
  phrases.filter(phrase => not screens.any(screen => screen.contains(phrase)))
}

// Returns all the words that she sees in each drawer as she scrolls to the end, sorted.
pub fn Guest.rummage(edit self, key: Str) -> List<List<Text>> {
  var seen = List.filled(@drawers().size, Set<Text>())
  @scroll(key, guest => {
    for at, words in guest.drawers() { seen[at].extend(words) }
  })

  seen.map(words => words.keys().sorted())
}

// Returns the number on the drawer that she sees this name in.
pub fn Guest.find(self, name: Str) -> Int {
  drawers = @drawers()
  expect drawers.sum(words => words.count(word => word == name)) == 1
  at = drawers.find_where(words => words.has(name)) else panic("it was just counted")
  @plates()[at].cut(' ').0.to_int() else panic("the drawer has no number")
}

// Returns the number of the drawer that holds this word, which she searches and scrolls for. After
// that, a digit opens a drawer whatever the list.
pub fn Guest.search_for(edit self, word: Str) -> Int {
  @press("/{word}\r")
  1 + (@rummage(down).find_where(words => words.has(word)) else panic("it's lost"))
}

// What she remembers of a round: the drawer that she saw her choice in, and the one she opened.
pub data Memory { holder: Int, opened: Int }

// Answers until the questions stop, after the rounds that were `played` already. `find` is given
// each round's number, and returns the drawer that holds her choice.
pub fn Guest.play(
  edit self,
  plan: Plan,
  played: Int = 0,
  find: fn(edit Guest, Int) -> Int,
) -> List<Memory> {
  var memories = List<Memory>()
  while @screen.contains("Open the drawer") {
    round = played + memories.size + 1
    holder = find(edit self, round)
    opened = plan.answer(round, holder)
    @press("{opened}")
    memories.push(Memory { holder, opened })
  }

  memories
}

// Plays for a name that's in plain view. Returns how many rounds there were, counting those that
// were `played` already.
pub fn Guest.answer_all(edit self, name: Str, plan: Plan = :honest, played: Int = 0) -> Int {
  memories = @play(plan, played, (edit guest, round) => {
    expect guest.screen.contains("Round {round} ·")
    guest.find(name)
  })

  played + memories.size
}

// Opens the drawer that holds each of these in turn, or an empty one for "".
pub fn Guest.open_all(edit self, names: [Str]) {
  for name in names {
    drawer = if name.is_empty() { @empty_drawer() else panic("none is empty") } else { @find(name) }
    @press("{drawer}")
  }
}

// Returns the name on the card, which is its first line of writing.
pub fn Guest.card(self) -> Text {
  lines = @screen.cut_text("╭ No. ").1?.lines() else panic("there's no card: {@screen}")
  inside = lines[1..].map(line => Text(line.replace("│", "").trim()))
  inside.first_where(line => not line.is_empty()) else panic("the card is blank")
}

// Returns the lines below the card. Of a round's, it keeps just the number and any accusation.
pub fn Guest.ledger(self) -> List<Text> {
  lines = @screen.lines().map(line => line.trim())
  lines.filter(line => line.starts_with("You ") or line.starts_with("Round ")).map(line => {
    (start, some(sentences)) = line.cut_text(" [") else return Text(line)
    Text("{start.trim()} {sentences.cut('.').1?.trim() else ""}".trim())
  })
}

// Returns the first word after the mark, of which there has to be just one.
pub fn Guest.marked(self) -> Text {
  expect @screen.count("►") == 1
  word = @screen.cut_text("►").1?.words().first() else panic("nothing follows the mark")
  word.trim_suffix("│").trim_suffix("┃")
}

pub fn Guest.hints(self) -> Text { @screen.lines().last() else panic("the screen is blank") }

pub fn Guest.expect_ignored(edit self, keys: Str) {
  (app, screen) = (copy @app, copy @screen)
  @press(keys)
  expect @screen == screen and @app.scene == app.scene
}
