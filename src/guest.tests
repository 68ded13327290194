// A guest for tests, who knows only what the screen shows her.
import extra/term_ui as ui
import ./app { App }
import ./catalog { Catalog }
import ./view

pub type Guest { pub app: App, pub session: ui.Session, pub screen: Text = "" }

pub fn Guest.new(take catalog: Catalog, seed: Int = 0, size: (Int, Int) = (80, 24)) -> Guest {
  var guest = Guest { app: App.new(catalog, seed), session: ui.Session.new(size) }
  guest.press("")
  guest
}

pub fn Guest.press(edit self, keys: Str) {
  @session.send_keys(keys, uses_alt: false)
  frame = @session.render((edit provider) => with ui.View = edit provider { view.show(edit @app) })
  @screen = frame.text()
}

// Returns the words that can be seen in each drawer, going by the borders.
pub fn Guest.drawers(self) -> List<List<Text>> {
  var drawers = List<List<Text>>(), first_of_row = 0
  for line in @screen.lines() {
    if line.contains("╭") {
      first_of_row = drawers.size
      drawers.grow_by(line.count("╭"), [])
    }

    // Between the left and the right drawer there are two borders, with nothing between them.
    for at, cell in line.split_text("│").list() {
      if at % 2 == 0 or first_of_row + at / 2 >= drawers.size { continue }
      for word in cell.words() {
        if word.bytes[0].is_letter() or word.bytes[0].is_digit() {
          drawers[first_of_row + at / 2].push(word)
        }
      }
    }
  }

  drawers
}

// Returns the number of the drawer that she sees this name in.
pub fn Guest.find(self, name: Str) -> Int {
  drawers = @drawers()
  expect drawers.sum(words => words.count(word => word == name)) == 1
  1 + (drawers.find_where(words => words.has(name)) else panic("it was just counted"))
}

// Answers until the questions stop, and lies in these rounds. Returns how many rounds there were.
pub fn Guest.answer_all(edit self, name: Str, lie_in: [Int] = []) -> Int {
  var rounds = 0
  while @screen.contains("Round {rounds + 1} ·") {
    rounds += 1
    truth = @find(name)
    @press("{if lie_in.has(rounds) { truth % 4 + 1 } else { truth }}")
  }

  rounds
}
