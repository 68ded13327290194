// Which keys of a round belong to the search, and which give or take back an answer.
import ./catalog { Catalog }
import ./creatures { creatures }
import ./drawers { Drawer }
import ./guest {
  Guest, backspace, ctrl_h, ctrl_n, down, escape, left, numbers, page_down, page_up, paste, up,
}
import ./host_list

fn films() -> Catalog {
  host_list.parse("1917\n300\nAlien\nApollo 13\nBrazil\nCasablanca\nDune\nHeat")
}

fn expect_round(guest: Guest, round: Int, query: Str) {
  expect guest.screen.contains("Round {round} ·") and guest.query() == query
}

test "a number is found by typing it, and its drawer is opened after Enter" {
  var guest = Guest.in_first_round(numbers(1000))
  _ = guest.play(:honest, (edit asked, round) => {
    expect_round(asked, round, "")
    asked.press("314")
    expect_round(asked, round, "314")
    expect asked.screen.count("· 1 match ") == 1 and asked.screen.count("· 0 matches") == 3
    drawer = asked.find("314")
    asked.press("\r")
    drawer
  })

  expect guest.screen.contains("I have it.")
  guest.press("\r\r")
  expect guest.screen.contains(" 314 ") and guest.screen.contains("You never lied.")
}

test "a search may begin with a drawer's number, with or without a slash" {
  var guest = Guest.in_first_round(films())
  guest.press(each("1917", "/1917"))
  expect_round(guest, 1, "1917")
  expect guest.words_shown() == ["1917"]
}

test "each round begins with digits being typed, even one that's brought back" {
  var guest = Guest.in_first_round(films())
  first_round = guest.drawers()
  guest.press("\r2")
  expect_round(guest, 2, "")
  guest.press("3")
  expect_round(guest, 2, "3")
  expect guest.words_shown() == ["13", "300", "Apollo"]

  guest.press("{escape}{each("", "\r")}{left}")
  expect_round(guest, 1, "")
  expect guest.drawers() == first_round
  guest.press("1")
  expect guest.words_shown() == ["13", "1917", "Apollo"]
}

test "after Enter, another character or Esc goes back to searching" {
  var guest = Guest.in_first_round(films())
  guest.press("\r91")
  expect_round(guest, 1, "91")
  expect guest.words_shown() == ["1917"]
  guest.press("\r{escape}3")
  expect_round(guest, 1, "3")
}

test "a digit answers at once if no entry has a drawer's number" {
  (catalog, keys) = each((creatures(), "ot2"), (host_list.parse("Route 66\nArea 59\nTea"), "2"))
  var guest = Guest.in_first_round(catalog)
  guest.press(keys)
  expect_round(guest, 2, "")
}

// Most names are made of the characters that mean something as keys. A list with a control
// character is refused.
type Letter = drawer(Drawer) | nine | slash | space | other(Printable)
type Printable = Char where it is not '\u{0}'..='\u{1f}' | '\u{7f}'..='\u{9f}'
data Name { first: Letter, rest: List<Letter> }

fn Letter.text(self) -> Text {
  match self {
    :drawer(drawer) => "{drawer.number}"
    :nine => "9"
    :slash => "/"
    :space => " "
    :other(char) => "{char}"
  }
}

fn Name.text(self) -> Text { ([@first] + @rest).map(letter => letter.text()).join("") }

// How she came to be at the start of a round.
type Arrival = first_round | after_answer | taken_back | new_game

test "typing any entry's name leaves the game as it was" (names: [Name; 3], seed: Int) {
  catalog = host_list.parse("tea\ncoffee\n{names.map(name => name.text()).join("\n")}")
  keys = match each(Arrival.all) {
    :first_round => ""
    :after_answer => "t\r1"
    :taken_back => "\r2\r{left}"
    :new_game => "t\r{ctrl_n}\r"
  }

  for entry in catalog.entries {
    var guest = Guest.new(catalog, seed)
    guest.press("\t\r{keys}")
    before = copy guest.app.scene
    guest.press(entry.name)
    expect guest.app.scene == before
    expect guest.app.search.query == entry.name.trim_prefix("/")
  }
}

test "a character that isn't drawn is typed like any other" {
  var guest = Guest.in_first_round(host_list.parse("9\n/\u{202a}"))
  guest.press("/\u{202a}")
  expect_round(guest, 1, "")
  expect guest.app.search.query == "\u{202a}"
}

test "a digit of another script counts, since it's found by typing ours" {
  var guest = Guest.in_first_round(host_list.parse("Tea\nApollo １３"))
  guest.press("13")
  expect_round(guest, 1, "13")
  expect guest.words_shown() == ["Apollo"]
}

test "a lowered digit is found by typing a plain one, which gives no answer" (seed: Int) {
  var guest = Guest.in_first_round(host_list.parse("H₂O\nCO₂\nNH₃\nCH₄"), seed)
  guest.press("h2o")
  expect_round(guest, 1, "h2o")
  expect guest.words_shown() == ["H₂O"]
  guest.press("\r{guest.find("H₂O")}")
  expect_round(guest, 2, "")
}

// Each is a row of numerals, with the value of its first and the step to the next.
const numerals = [
  ("⁰¹²³⁴⁵⁶⁷⁸⁹", 0, 1),
  ("₀₁₂₃₄₅₆₇₈₉", 0, 1),
  ("⓪①②③④⑤⑥⑦⑧⑨⑩⑪⑫⑬⑭⑮⑯⑰⑱⑲⑳㉑㉒㉓㉔㉕㉖㉗㉘㉙㉚㉛㉜㉝㉞㉟㊱㊲㊳㊴㊵㊶㊷㊸㊹㊺㊻㊼㊽㊾㊿", 0, 1),
  ("⓿❶❷❸❹❺❻❼❽❾❿⓫⓬⓭⓮⓯⓰⓱⓲⓳⓴", 0, 1),
  ("⓵⓶⓷⓸⓹⓺⓻⓼⓽⓾", 1, 1),
  ("🄋➀➁➂➃➄➅➆➇➈➉", 0, 1),
  ("🄌➊➋➌➍➎➏➐➑➒➓", 0, 1),
  ("㉈㉉㉊㉋㉌㉍㉎㉏", 10, 10),
  ("０１２３４５６７８９", 0, 1),
  ("𝟎𝟏𝟐𝟑𝟒𝟓𝟔𝟕𝟖𝟗", 0, 1),
  ("൦൧൨൩൪൫൬൭൮൯", 0, 1),
]

test "a numeral counts as its plain digits, in a search, in the order and as a key" {
  (row, first, step) = each(numerals)
  for at, numeral in row.char_list() {
    (name, value) = ("No {numeral}x", first + at * step)
    catalog = host_list.parse("{name}\nTea")
    var guest = Guest.in_first_round(catalog)
    guest.press("no {value}x")
    expect_round(guest, 1, "no {value}x")
    expect guest.screen.count("· 1 match ") == 1 and guest.screen.contains(name)
    expect catalog.has_drawer_numbers == "{value}".chars.any(digit => digit is '1'..='4')

    in_order: List<Text> = ["No {value}w", name, "No {value}y", "No {value + 1}"]
    listed = host_list.parse(in_order.reversed().join("\n")).entries
    expect listed.map(entry => entry.name) == in_order
  }
}

test "a sign with a digit in it is found by its plain spelling, which gives no answer" {
  (name, typed) = each(("90 ㎡", "90 m2"), ("⑶ Tea", "(3) tea"), ("⒉ Tea", "2. tea"))
  var guest = Guest.in_first_round(host_list.parse("{name}\nCocoa"))
  guest.press(typed)
  expect_round(guest, 1, typed)
  expect guest.screen.count("· 1 match ") == 1
}

test "words and fractions aren't digits" {
  var guest = Guest.in_first_round(host_list.parse("Eleven\n½\n¾\n⅟\nⅣ"))
  guest.press("1")
  expect_round(guest, 2, "")
}

test "after Enter, her search stays in view and scrolls, and a second Enter changes nothing" {
  var guest = Guest.in_first_round(numbers(2000))
  guest.press("1")
  top = guest.drawers()
  guest.press("\r")
  expect guest.drawers() == top
  guest.press(down)
  expect guest.drawers() != top
  scrolled = copy guest.screen
  guest.press("\r")
  expect guest.screen == scrolled
  expect_round(guest, 1, "1")
  guest.press("4")
  expect_round(guest, 2, "")
}

test "← does nothing during a search and isn't offered, and Ctrl-H corrects it" {
  var guest = Guest.in_first_round(creatures())
  first_round = guest.drawers()
  guest.press("1otx{left}")
  expect_round(guest, 2, "otx")
  expect not guest.screen.contains("←")

  guest.press(ctrl_h)
  expect_round(guest, 2, "ot")

  guest.press("{escape}{left}")
  expect_round(guest, 1, "")
  expect guest.drawers() == first_round
}

// These are ← and →, Home, End, Delete, Insert, Tab and the keys that scroll, in the forms that
// terminals send. The last three are ← with Ctrl, Alt and Shift.
const editing_keys = [
  left,
  "\x1bOD",
  "\x1b[C",
  "\x1bOC",
  "\x1b[H",
  "\x1b[F",
  "\x1b[3~",
  "\x1b[2~",
  "\t",
  up,
  down,
  page_up,
  page_down,
  "\x1b[1;5D",
  "\x1b[1;3D",
  "\x1b[1;2D",
]

test "no key that she might edit a search with disturbs it, or the game" (name: Name, seed: Int) {
  var guest = Guest.in_first_round(if each(true, false) { films() } else { creatures() }, seed)
  guest.press("\r1{paste("a{name.text()}")}{each("", "\r")}")
  before = copy guest.app
  for key in editing_keys {
    guest.press(key)
    expect guest.app.scene == before.scene and guest.app.search == before.search
  }
}

test "← takes back an answer once the search is empty, however that came about" {
  var guest = Guest.in_first_round(films())
  guest.press("\r1{each("/", "3{backspace}", "3\r{backspace}", "/\r")}")
  expect guest.screen.contains("← back")
  guest.press(left)
  expect_round(guest, 1, "")
}

type Keystroke = typed(Letter) | erase | enter | answer(Drawer) | escape | back

fn Keystroke.bytes(self, erase_key: Str) -> Text {
  match self {
    :typed(letter) => letter.text()
    :erase => erase_key
    :enter => "\r"
    :answer(drawer) => "\r{drawer.number}"
    :escape => escape
    :back => left
  }
}

// She begins by erasing on the first screen, and after Enter in a round.
test "it makes no difference what a terminal sends for Backspace" (keys: List<Keystroke>) {
  catalog = if each(true, false) { films() } else { creatures() }
  var one = Guest.new(catalog), other = Guest.new(catalog)
  opening: List<Keystroke> = [:typed(:nine), :erase, :enter, :enter, :erase]
  for key in opening + keys {
    one.press(key.bytes(backspace))
    other.press(key.bytes(ctrl_h))
    expect one.screen == other.screen
  }
}
