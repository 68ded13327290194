// Whole evenings on the screen, beside a plain model that's written from the spec. The model knows
// only the keys that were pressed, and what the drawers were seen to hold.
import ./guest { Guest, down, left }

const drinks = ["ale", "cider", "cocoa", "gin", "mead", "milk", "port", "rum", "tea"]

type Move =
  | answer(Drawer)
  | answer_for(DrinkIndex)  // opens the drawer that holds this drink, if the list has it
  | enter
  | tab
  | back
  | restart
  | browse(DrinkIndex)  // searches and scrolls, and then shows everything again

type DrinkIndex = Int where 0 <= it < 9
type DrinkCount = Int where 2 <= it <= 9

data Answer { drawers: List<List<Text>>, opened: Drawer }

data Model {
  names: List<Text>,
  allowance: Int = 1,
  is_playing: Bool = false,
  answers: List<Answer> = [],
  enters_since_end: Int = 0,
}

fn Model.lies(self, name: Str) -> List<Int> {
  rounds = List.filled_by(@answers.size, at => at + 1)
  rounds.filter(round => {
    answer = @answers[round - 1]
    not answer.drawers[Int(answer.opened)].has(name)
  })
}

fn Model.possible(self) -> List<Text> { @names.filter(name => @lies(name).size <= @allowance) }
fn Model.is_asking(self) -> Bool { @is_playing and @possible().size > 1 }
fn Model.can_go_back(self) -> Bool { not @answers.is_empty() and @enters_since_end == 0 }
fn Model.leave_game(edit self) { self = Model { names: @names, allowance: @allowance } }

fn Model.enter(edit self) {
  if not @is_playing {
    @is_playing = true
  } else if @possible().is_empty() or @enters_since_end == 2 {
    @leave_game()
  } else if not @is_asking() {
    @enters_since_end += 1
  }
}

fn make(move: Move, edit player: Guest, edit model: Model) {
  match move {
    :answer(opened) => {
      if not model.is_playing { return }  // The digit would start a search.
      if model.is_asking() {
        model.answers.push(Answer { drawers: player.drawers(), opened })
      }

      player.press("{opened.number}")
    }
    :answer_for(drink) => if model.is_asking() and drink < model.names.size {
      make(:answer(Drawer.all[player.find(drinks[drink]) - 1]), edit player, edit model)
    }
    :enter => {
      player.press("\r")
      model.enter()
    }
    :tab => {
      player.press("\t")
      if not model.is_playing {
        model.allowance = if model.allowance == 1 { 2 } else { 1 }
      }
    }
    :back => {
      player.press(left)
      if model.can_go_back() and model.answers.pop() is some(undone) {
        expect player.drawers() == undone.drawers
      }
    }
    :restart => {
      player.press("\x0e")
      model.leave_game()
    }
    :browse(drink) => {
      before = player.drawers()
      player.press("{drinks[drink]}{down}\x1b")
      expect player.drawers() == before
    }
  }
}

fn expect_agreement(player: Guest, model: Model) {
  screen = player.screen
  times = if model.allowance == 1 { "once" } else { "twice" }
  expect screen.contains("← back") == model.can_go_back()
  if not model.is_playing {
    expect screen.contains(" {model.names.size} cards") and screen.contains("(•) {times}")
    return
  }

  match model.possible() {
    [] => expect screen.contains("No card fits") and screen.contains("more than {times}.")
    [choice] => {
      named = model.names.filter(name => screen.contains(" {name} "))
      expect named == if model.enters_since_end == 0 { [] } else { [choice] }
      accused = List.filled_by(model.answers.size, at => at + 1).filter(round => {
        screen.lines().any(line => line.contains("Round {round} ") and line.contains("A lie!"))
      })

      expect accused == if model.enters_since_end == 2 { model.lies(choice) } else { [] }
      expect screen.contains("After {model.answers.size} rounds")
    }
    else => {
      expect screen.contains("Round {model.answers.size + 1} · you may lie {times} in all")
      expect player.drawers().flat_map(words => words).sorted() == model.names
      is_accused = screen.contains("You have lied") or screen.contains("Your lying")
      expect is_accused == model.names.all(name => not model.lies(name).is_empty())
    }
  }
}

fn play_evening(count: DrinkCount, moves: [Move], seed: Int) {
  var model = Model { names: drinks[..count].map(name => Text(name)) }
  var player = Guest.new(Catalog.from_list(model.names.join("\n")), seed)
  for move in moves {
    make(move, edit player, edit model)
    expect_agreement(player, model)
  }
}

test "any evening goes as the model says" (count: DrinkCount, moves: List<Move>, seed: Int) {
  play_evening(count, [Move.enter] + moves, seed)
}

// Moves at random seldom finish a game, so here most of them are answers.
test "so does one in which games are played out" (
  count: DrinkCount,
  is_harder: Bool,
  answers: [Drawer; 8],
  after: [Move; 3],
  seed: Int,
) {
  start: List<Move> = if is_harder { [:tab, :enter] } else { [:enter] }
  game = answers.map(drawer => Move.answer(drawer))
  ending = List.filled(4, Move.enter)
  play_evening(count, start + game + after + game + ending + game + ending, seed)
}

test "the answer that stumped it can be taken back" (seed: Int) {
  var model = Model { names: ["ale", "cider"] }
  var player = Guest.new(Catalog.from_list("ale\ncider"), seed)
  make(:enter, edit player, edit model)
  while player.drawers().find_where(words => words.is_empty()) is some(empty) {
    make(:answer(Drawer.all[empty]), edit player, edit model)
  }

  expect player.screen.contains("No card fits")
  make(:back, edit player, edit model)
  expect_agreement(player, model)
  expect player.screen.contains("Round 2 ·")
}

test "the drawers differ from one game to the next" {
  var player = Guest.new(Catalog.from_list(drinks.join("\n"))), seen = Set<List<List<Text>>>()
  for _ in 0..3 {
    player.press("\x0e\r")
    _ = seen.add(player.drawers())
  }

  expect seen.size == 3
}
