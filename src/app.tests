// Whole evenings on the screen, beside a plain model that's written from the spec. The model knows
// only the keys that were pressed, and what the drawers were seen to hold.
import ./guest { Guest, backspace, ctrl_h, ctrl_n, down, escape, left, right, up }
import ./host_list

const drinks = ["ale", "cider", "cocoa", "gin", "mead", "milk", "port", "rum", "tea"]

// Something that she does at the keyboard.
type Action =
  | answer(Drawer)
  | answer_for(DrinkIndex)  // opens the drawer that holds this drink, if the list has it
  | digit(Drawer)           // presses its number, whatever that may do
  | letter(DrinkIndex)      // types its first letter
  | erase(is_ctrl_h: Bool)
  | escape
  | enter
  | tab
  | back
  | restart
  | show_mine
  | arrow(is_down: Bool)
  | browse(DrinkIndex)  // searches and scrolls, and then shows everything again

type DrinkIndex = Int where 0 <= it < 9
type DrinkCount = Int where 2 <= it <= 9

data Answer { drawers: List<List<Text>>, opened: Drawer }

// She pressed Tab after so many answers, and so many Enters since they ended.
data Retry { answers: Int, denied: Text?, enters_since_end: Int }

// The list that → opens.
data Showing {
  query: Text = "",
  is_searching: Bool = false,
  mark: Int = 0,
  is_on_ledger: Bool = false,
}

data Model {
  names: List<Text>,
  has_digits: Bool = false,
  allowance: Int = 1,
  is_playing: Bool = false,
  answers: List<Answer> = [],
  retries: List<Retry> = [],
  showing: Showing? = none,
  enters_since_end: Int = 0,
  drawers: List<List<Text>> = [],  // as they were last seen with no search
  query: Text = "",
  is_after_enter: Bool = false,
}

fn Model.lies(self, name: Str) -> List<Int> {
  rounds = List.filled_by(@answers.size, at => at + 1)
  rounds.filter(round => {
    answer = @answers[round - 1]
    not answer.drawers[Int(answer.opened)].has(name)
  })
}

fn Model.all_lies(self, name: Str) -> Int {
  @lies(name).size + @retries.count(retry => retry.denied is some(card) and card == name)
}

fn Model.allowed(self) -> Int { @allowance + @retries.size }
fn Model.possible(self) -> List<Text> { @names.filter(name => @all_lies(name) <= @allowed()) }
fn Model.is_asking(self) -> Bool { @is_playing and @possible().size > 1 }
fn Model.digit_answers(self) -> Bool { @is_asking() and (@is_after_enter or not @has_digits) }

fn Model.can_go_back(self) -> Bool {
  not @answers.is_empty() and @enters_since_end == 0 and @query.is_empty() and @showing is none
}

fn Model.can_argue(self) -> Bool {
  @is_playing and @showing is none and (@possible().is_empty() or @enters_since_end > 0)
}

fn Model.can_retry(self) -> Bool { @can_argue() and @retries.size < 2 }

// The summary and the lines below this card, in the form that `Guest.ledger` reads them.
fn Model.ledger(self, name: Str) -> List<Text> {
  var lines = List<Text>(), told = 0
  for round in 1..=@answers.size {
    var deeds: List<(Text, Bool)> = [("Round {round}", @lies(name).has(round))]
    for retry in @retries {
      if retry.answers == round and retry.denied is some(card) {
        outcome = if card == name { "but it was yours." } else { "and rightly." }
        deeds.push(("You denied {card}, {outcome}", card == name))
      }
    }

    for (line, is_lie) in deeds {
      if is_lie { told += 1 }
      ending = if not is_lie {
        ""
      } else if told == @allowed() + 1 {
        " One too many!"
      } else {
        " A lie!"
      }

      lines.push("{line}{ending}")
    }
  }

  var summary = if told == 0 { "You never lied. How disappointing." } else { "" }
  rounds = @lies(name)
  for at, round in rounds {
    if at == 0 {
      summary.add(if rounds.size == 1 { "You lied in round" } else { "You lied in rounds" })
    }

    summary.add(
      " {round}{if at == rounds.size - 1 { "." } else if at == rounds.size - 2 { " and" } else { "," }}"
    )
  }

  if told > rounds.size { summary.add(" You denied your own card.") }
  [Text(summary.trim())] + lines
}

fn Showing.listed(self, names: [Text]) -> List<Text> { names.filter(name => name.contains(@query)) }

fn Showing.search_for(edit self, take query: Text, names: [Text]) {
  if @is_on_ledger or query == @query { return }
  @query = query
  @is_searching = true
  @mark = @listed(names).find(@query) else 0
}

fn Model.leave_game(edit self) {
  self = Model { names: @names, has_digits: @has_digits, allowance: @allowance }
}

// There's nothing to search once the questions have stopped.
fn Model.search_for(edit self, take query: Text) {
  @query = if @is_playing and not @is_asking() { "" } else { query }
  @is_after_enter = false
}

fn Model.enter(edit self) {
  if not @is_playing {
    @is_playing = true
    @search_for("")
  } else if @possible().is_empty() or @enters_since_end == 2 {
    @leave_game()
  } else if @is_asking() {
    @is_after_enter = true
  } else {
    @enters_since_end += 1
  }
}

fn act_while_showing(action: Action, edit guest: Guest, edit model: Model) {
  edit showing = model.showing else panic("she hasn't pressed →")
  match action {
    :answer(drawer) | :digit(drawer) => {
      guest.press("{drawer.number}")
      showing.search_for("{showing.query}{drawer.number}", model.names)
    }
    :letter(drink) | :browse(drink) | :answer_for(drink) => {
      typed = if action is :letter(_) { drinks[drink][..1] } else { drinks[drink] }
      guest.press(typed)
      showing.search_for(showing.query + typed, model.names)
    }
    :erase(is_ctrl_h) => {
      guest.press(if is_ctrl_h { ctrl_h } else { backspace })
      showing.search_for(showing.query[..max(showing.query.size - 1, 0)], model.names)
    }
    :arrow(is_down) => {
      guest.press(if is_down { down } else { up })
      next = showing.mark + if is_down { 1 } else { -1 }
      if not showing.is_on_ledger and 0 <= next < showing.listed(model.names).size {
        showing.mark = next
      }
    }
    :escape => {
      guest.press(escape)
      if showing.is_on_ledger {
        showing.is_on_ledger = false
      } else if showing.is_searching {
        showing.search_for("", model.names)
        showing.is_searching = false
      } else {
        model.showing = none
      }
    }
    :enter => {
      guest.press("\r")
      if showing.is_on_ledger { return model.leave_game() }
      showing.is_on_ledger = not showing.listed(model.names).is_empty()
    }
    :restart => {
      guest.press(ctrl_n)
      model.leave_game()
    }
    :tab => guest.press("\t")
    :back => guest.press(left)
    :show_mine => guest.press(right)
  }
}

fn act(action: Action, edit guest: Guest, edit model: Model) {
  if model.showing is not none { return act_while_showing(action, edit guest, edit model) }
  match action {
    :answer(opened) => {
      if model.is_asking() and model.has_digits { act(:enter, edit guest, edit model) }
      act(:digit(opened), edit guest, edit model)
    }
    :answer_for(drink) => if model.is_asking() and drink < model.names.size {
      act(:escape, edit guest, edit model)
      act(:answer(Drawer.all[guest.find(model.names[drink]) - 1]), edit guest, edit model)
    }
    :digit(opened) => {
      guest.press("{opened.number}")
      if model.digit_answers() {
        model.answers.push(Answer { drawers: model.drawers, opened })
        model.search_for("")
      } else {
        model.search_for("{model.query}{opened.number}")
      }
    }
    :letter(drink) => {
      guest.press(drinks[drink][..1])
      model.search_for(model.query + drinks[drink][..1])
    }
    :erase(is_ctrl_h) => {
      guest.press(if is_ctrl_h { ctrl_h } else { backspace })
      model.search_for(model.query[..max(model.query.size - 1, 0)])
    }
    :escape => {
      guest.press(escape)
      model.search_for("")
    }
    :enter => {
      guest.press("\r")
      model.enter()
    }
    :tab => {
      guest.press("\t")
      if not model.is_playing {
        model.allowance = if model.allowance == 1 { 2 } else { 1 }
      } else if model.can_retry() {
        model.retries.push(Retry {
          answers: model.answers.size,
          denied: model.possible().first(),
          enters_since_end: model.enters_since_end,
        })

        model.enters_since_end = 0
      }
    }
    :show_mine => {
      guest.press(right)
      if model.can_argue() { model.showing = Showing {} }
    }
    :arrow(is_down) => guest.press(if is_down { down } else { up })
    :back => {
      guest.press(left)
      is_retry_last = model.retries.last()?.answers == model.answers.size
      if model.can_go_back() and is_retry_last and model.retries.pop() is some(undone) {
        model.enters_since_end = undone.enters_since_end
        model.search_for("")
      } else if model.can_go_back() and model.answers.pop() is some(undone) {
        expect guest.drawers() == undone.drawers
        model.search_for("")
      }
    }
    :restart => {
      guest.press(ctrl_n)
      model.leave_game()
    }
    :browse(drink) => {
      act(:escape, edit guest, edit model)
      before = guest.drawers()
      guest.press("{drinks[drink]}{down}{escape}")
      expect guest.drawers() == before
    }
  }

  if model.query.is_empty() { model.drawers = guest.drawers() }
}

fn expect_agreement(guest: Guest, model: Model) {
  screen = guest.screen
  times = ["once", "twice", "three times", "four times"][model.allowed() - 1]
  expect screen.contains("← back") == model.can_go_back()
  expect guest.hints().contains("Tab") == (model.can_retry() or not model.is_playing)
  expect guest.hints().contains("→") == model.can_argue()
  expect guest.app.search.query == model.query
  if model.showing is some(showing) {
    listed = showing.listed(model.names)
    expect screen.contains("So you say it was") == showing.is_on_ledger
    if showing.is_on_ledger {
      expect guest.card() == listed[showing.mark]
        and guest.ledger() == model.ledger(listed[showing.mark])
    } else {
      expect guest.drawers() == [listed] and screen.contains("Search:") == showing.is_searching
      expect if listed.is_empty() {
        not screen.contains("►")
      } else {
        guest.marked() == listed[showing.mark]
      }
    }

    return
  }

  // There's room for 71 characters, of which the cursor takes one until Enter.
  is_cut = model.query.size > if model.is_after_enter { 71 } else { 70 }
  expect guest.query() == if is_cut { "{model.query[..70]}…" } else { model.query }
  if not model.is_playing {
    expect screen.contains(" {model.names.size} cards") and screen.contains("(•) {times}")
    return
  }

  match model.possible() {
    [] => expect screen.contains("No card fits") and screen.contains("more than {times}.")
    [choice] => {
      named = model.names.filter(name => screen.contains(" {name} "))
      expect named == if model.enters_since_end == 0 { [] } else { [choice] }
      accused = List.filled_by(model.answers.size, at => at + 1).filter(round => {
        screen.lines().any(line => line.contains("Round {round} ") and line.contains("A lie!"))
      })

      expect accused == if model.enters_since_end == 2 { model.lies(choice) } else { [] }
      if model.enters_since_end == 2 { expect guest.ledger() == model.ledger(choice) }
      expect screen.contains("After {model.answers.size} rounds")
    }
    else => {
      expect screen.contains("Round {model.answers.size + 1} · you may lie {times} in all")
      expect model.drawers.flat_map(words => words).sorted() == model.names
      expect guest.drawers()
        == model.drawers.map(names => names.filter(name => name.contains(model.query)))
      expect screen.contains("1-4 open a drawer") == model.digit_answers()
      expect screen.contains("Enter, then 1-4 open  0-9 search") != model.digit_answers()
      is_accused = screen.contains("You have lied") or screen.contains("Your lying")
      expect is_accused == model.names.all(name => model.all_lies(name) > 0)
    }
  }
}

fn begin_evening(count: DrinkCount, seed: Int) -> (Guest, Model) {
  has_digits = each(false, true)
  names = List.filled_by(count, at => if has_digits { "{drinks[at]}{at + 1}" } else { drinks[at] })

  // The terminal is tall enough for the longest ledger.
  (Guest.new(host_list.parse(names.join("\n")), seed, (80, 36)), Model { names, has_digits })
}

fn play_evening(count: DrinkCount, actions: [Action], seed: Int) {
  var (guest, model) = begin_evening(count, seed)
  play(actions, edit guest, edit model)
}

fn play(actions: [Action], edit guest: Guest, edit model: Model) {
  for action in actions {
    act(action, edit guest, edit model)
    expect_agreement(guest, model)
  }
}

test "any evening goes as the model says" (count: DrinkCount, actions: List<Action>, seed: Int) {
  play_evening(count, [Action.enter] + actions, seed)
}

// Actions at random seldom finish a game, so here most of them are answers.
test "an evening in which games are played out goes as the model says" (
  count: DrinkCount,
  is_harder: Bool,
  answers: [Drawer; 8],
  after: [Action; 3],
  seed: Int,
) {
  start: List<Action> = if is_harder { [:tab, :enter] } else { [:enter] }
  game = answers.map(drawer => Action.answer(drawer))
  ending = List.filled(4, Action.enter)
  play_evening(count, start + game + after + game + ending + game + ending, seed)
}

// What she does about one ending. The strays are any actions at all.
data Argument {
  answers: [Drawer; 8],
  reads_ledger: Bool,
  shown: DrinkIndex,
  strays_in_list: [Action; 2],
  strays_after_tab: [Action; 2],
}

test "an evening in which she argues with each ending goes as the model says" (
  count: DrinkCount,
  is_harder: Bool,
  arguments: [Argument; 3],
  seed: Int,
) {
  var (guest, model) = begin_evening(count, seed)
  play(if is_harder { [:tab, :enter] } else { [:enter] }, edit guest, edit model)
  for argument in arguments {
    play(argument.answers.map(drawer => Action.answer(drawer)), edit guest, edit model)
    if model.possible().size == 1 {
      play(List.filled(1 + Int(argument.reads_ledger), Action.enter), edit guest, edit model)
    }

    pick = List.filled(argument.shown, Action.arrow(true)) + [Action.enter, Action.escape]
    play([Action.show_mine] + pick + argument.strays_in_list, edit guest, edit model)
    while model.showing is not none { play([:escape], edit guest, edit model) }
    play([Action.tab, Action.back, Action.tab] + argument.strays_after_tab, edit guest, edit model)
  }
}

test "a search may be longer than the screen" {
  play_evening(2, [Action.enter] + List.filled(each(70..=72), Action.letter(0)) + [Action.enter], 0)
}

test "the answer that stumped it can be taken back" (seed: Int) {
  var model = Model { names: ["ale", "cider"] }
  var guest = Guest.new(host_list.parse("ale\ncider"), seed)
  act(:enter, edit guest, edit model)
  while guest.empty_drawer() is some(empty) {
    act(:answer(Drawer.all[empty - 1]), edit guest, edit model)
  }

  expect guest.screen.contains("No card fits")
  act(:back, edit guest, edit model)
  expect_agreement(guest, model)
  expect guest.screen.contains("Round 2 ·")
}

test "the drawers differ from one game to the next" {
  var guest = Guest.new(host_list.parse(drinks.join("\n"))), seen = Set<List<List<Text>>>()
  for _ in 0..3 {
    guest.press("{ctrl_n}\r")
    _ = seen.add(guest.drawers())
  }

  expect seen.size == 3
}
