// Whole evenings on the screen, beside a plain model that's written from the spec. The model knows
// only the keys that were pressed, and what the drawers were seen to hold.
import ./guest { Guest, ctrl_h, down, left }

const drinks = ["ale", "cider", "cocoa", "gin", "mead", "milk", "port", "rum", "tea"]

type Move =
  | answer(Drawer)
  | answer_for(DrinkIndex)  // opens the drawer that holds this drink, if the list has it
  | digit(Drawer)           // presses its number, whatever that may do
  | letter(DrinkIndex)      // types its first letter
  | erase(is_ctrl_h: Bool)
  | escape
  | enter
  | tab
  | back
  | restart
  | browse(DrinkIndex)  // searches and scrolls, and then shows everything again

type DrinkIndex = Int where 0 <= it < 9
type DrinkCount = Int where 2 <= it <= 9

data Answer { drawers: List<List<Text>>, opened: Drawer }

data Model {
  names: List<Text>,
  has_digits: Bool = false,
  allowance: Int = 1,
  is_playing: Bool = false,
  answers: List<Answer> = [],
  enters_since_end: Int = 0,
  drawers: List<List<Text>> = [],  // as they were last seen with no search
  query: Text = "",
  is_after_enter: Bool = false,
}

fn Model.lies(self, name: Str) -> List<Int> {
  rounds = List.filled_by(@answers.size, at => at + 1)
  rounds.filter(round => {
    answer = @answers[round - 1]
    not answer.drawers[Int(answer.opened)].has(name)
  })
}

fn Model.possible(self) -> List<Text> { @names.filter(name => @lies(name).size <= @allowance) }
fn Model.is_asking(self) -> Bool { @is_playing and @possible().size > 1 }
fn Model.digit_answers(self) -> Bool { @is_asking() and (@is_after_enter or not @has_digits) }

fn Model.can_go_back(self) -> Bool {
  not @answers.is_empty() and @enters_since_end == 0 and @query.is_empty()
}

fn Model.leave_game(edit self) {
  self = Model { names: @names, has_digits: @has_digits, allowance: @allowance }
}

// There's nothing to search once the questions have stopped.
fn Model.search_for(edit self, take query: Text) {
  @query = if @is_playing and not @is_asking() { "" } else { query }
  @is_after_enter = false
}

fn Model.enter(edit self) {
  if not @is_playing {
    @is_playing = true
    @search_for("")
  } else if @possible().is_empty() or @enters_since_end == 2 {
    @leave_game()
  } else if @is_asking() {
    @is_after_enter = true
  } else {
    @enters_since_end += 1
  }
}

fn make(move: Move, edit player: Guest, edit model: Model) {
  match move {
    :answer(opened) => {
      if model.is_asking() and model.has_digits { make(:enter, edit player, edit model) }
      make(:digit(opened), edit player, edit model)
    }
    :answer_for(drink) => if model.is_asking() and drink < model.names.size {
      make(:escape, edit player, edit model)
      make(:answer(Drawer.all[player.find(model.names[drink]) - 1]), edit player, edit model)
    }
    :digit(opened) => {
      player.press("{opened.number}")
      if model.digit_answers() {
        model.answers.push(Answer { drawers: model.drawers, opened })
        model.search_for("")
      } else {
        model.search_for("{model.query}{opened.number}")
      }
    }
    :letter(drink) => {
      player.press(drinks[drink][..1])
      model.search_for(model.query + drinks[drink][..1])
    }
    :erase(is_ctrl_h) => {
      player.press(if is_ctrl_h { ctrl_h } else { "\x7f" })
      model.search_for(model.query[..max(model.query.size - 1, 0)])
    }
    :escape => {
      player.press("\x1b")
      model.search_for("")
    }
    :enter => {
      player.press("\r")
      model.enter()
    }
    :tab => {
      player.press("\t")
      if not model.is_playing {
        model.allowance = if model.allowance == 1 { 2 } else { 1 }
      }
    }
    :back => {
      player.press(left)
      if model.can_go_back() and model.answers.pop() is some(undone) {
        expect player.drawers() == undone.drawers
        model.search_for("")
      }
    }
    :restart => {
      player.press("\x0e")
      model.leave_game()
    }
    :browse(drink) => {
      make(:escape, edit player, edit model)
      before = player.drawers()
      player.press("{drinks[drink]}{down}\x1b")
      expect player.drawers() == before
    }
  }

  if model.query.is_empty() { model.drawers = player.drawers() }
}

fn expect_agreement(player: Guest, model: Model) {
  screen = player.screen
  times = if model.allowance == 1 { "once" } else { "twice" }
  expect screen.contains("← back") == model.can_go_back()
  expect player.app.search.query == model.query

  // There's room for 71 characters, of which the cursor takes one until Enter.
  is_cut = model.query.size > if model.is_after_enter { 71 } else { 70 }
  expect player.query() == if is_cut { "{model.query[..70]}…" } else { model.query }
  if not model.is_playing {
    expect screen.contains(" {model.names.size} cards") and screen.contains("(•) {times}")
    return
  }

  match model.possible() {
    [] => expect screen.contains("No card fits") and screen.contains("more than {times}.")
    [choice] => {
      named = model.names.filter(name => screen.contains(" {name} "))
      expect named == if model.enters_since_end == 0 { [] } else { [choice] }
      accused = List.filled_by(model.answers.size, at => at + 1).filter(round => {
        screen.lines().any(line => line.contains("Round {round} ") and line.contains("A lie!"))
      })

      expect accused == if model.enters_since_end == 2 { model.lies(choice) } else { [] }
      expect screen.contains("After {model.answers.size} rounds")
    }
    else => {
      expect screen.contains("Round {model.answers.size + 1} · you may lie {times} in all")
      expect model.drawers.flat_map(words => words).sorted() == model.names
      expect player.drawers()
        == model.drawers.map(names => names.filter(name => name.contains(model.query)))
      expect screen.contains("1-4 open a drawer") == model.digit_answers()
      expect screen.contains("Enter, then 1-4 open  0-9 search") != model.digit_answers()
      is_accused = screen.contains("You have lied") or screen.contains("Your lying")
      expect is_accused == model.names.all(name => not model.lies(name).is_empty())
    }
  }
}

fn play_evening(count: DrinkCount, moves: [Move], seed: Int) {
  has_digits = each(false, true)
  names = List.filled_by(count, at => if has_digits { "{drinks[at]}{at + 1}" } else { drinks[at] })
  var model = Model { names, has_digits }
  var player = Guest.new(Catalog.from_list(model.names.join("\n")), seed)
  for move in moves {
    make(move, edit player, edit model)
    expect_agreement(player, model)
  }
}

test "any evening goes as the model says" (count: DrinkCount, moves: List<Move>, seed: Int) {
  play_evening(count, [Move.enter] + moves, seed)
}

// Moves at random seldom finish a game, so here most of them are answers.
test "so does one in which games are played out" (
  count: DrinkCount,
  is_harder: Bool,
  answers: [Drawer; 8],
  after: [Move; 3],
  seed: Int,
) {
  start: List<Move> = if is_harder { [:tab, :enter] } else { [:enter] }
  game = answers.map(drawer => Move.answer(drawer))
  ending = List.filled(4, Move.enter)
  play_evening(count, start + game + after + game + ending + game + ending, seed)
}

test "a search may be longer than the screen" {
  play_evening(2, [Move.enter] + List.filled(each(70..=72), Move.letter(0)) + [Move.enter], 0)
}

test "the answer that stumped it can be taken back" (seed: Int) {
  var model = Model { names: ["ale", "cider"] }
  var player = Guest.new(Catalog.from_list("ale\ncider"), seed)
  make(:enter, edit player, edit model)
  while player.drawers().find_where(words => words.is_empty()) is some(empty) {
    make(:answer(Drawer.all[empty]), edit player, edit model)
  }

  expect player.screen.contains("No card fits")
  make(:back, edit player, edit model)
  expect_agreement(player, model)
  expect player.screen.contains("Round 2 ·")
}

test "the drawers differ from one game to the next" {
  var player = Guest.new(Catalog.from_list(drinks.join("\n"))), seen = Set<List<List<Text>>>()
  for _ in 0..3 {
    player.press("\x0e\r")
    _ = seen.add(player.drawers())
  }

  expect seen.size == 3
}
