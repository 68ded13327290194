// A model of a terminal that reorders right-to-left text, as Unicode's UAX 9 says. It leaves out
// the rules for brackets, for a number's separators and for an isolate inside another.
import unicode

const left_to_right_mark: Char = '\u{200e}'
const end_of_isolate: Char = '\u{2069}'

pub type Direction = left_to_right | right_to_left

type Kind = letter(Direction) | digit | arabic_digit | neutral

// A character, or a whole isolate that has been reordered by itself.
data Unit { seen: Text, kind: Kind }

fn kind_of(char: Char) -> Kind {
  match char {
    '0'..='9' => :digit
    '\u{660}'..='\u{669}' => :arabic_digit
    '\u{5d0}'..='\u{5ea}' | '\u{620}'..='\u{64a}' => :letter(:right_to_left)
    _ if unicode.is_letter(char) => :letter(:left_to_right)
    else => :neutral
  }
}

fn units_of(text: Str) -> List<Unit> {
  var units = List<Unit>(), isolate: (Direction, Text)? = none
  for char in "{text}{end_of_isolate}".chars {
    if edit isolate is some((direction, inside)) {
      if char != end_of_isolate {
        inside.push_char(char)
        continue
      }

      units.push(Unit { seen: reordered(inside, direction), kind: :neutral })
      isolate = none
    } else if char is '\u{2066}' | '\u{2067}' {
      isolate = (if char == '\u{2066}' { :left_to_right } else { :right_to_left }, "")
    } else if char == left_to_right_mark {
      units.push(Unit { seen: "", kind: :letter(:left_to_right) })
    } else if unicode.char_width(char) > 0 {
      units.push(Unit { seen: "{char}", kind: kind_of(char) })
    }
  }

  units
}

fn directions_of_letters(units: [Unit]) -> List<Direction> {
  units.filter_map(unit => if unit.kind is :letter(direction) { direction } else { none })
}

// Returns what's seen of the text, from left to right. If it isn't given a direction, it takes that
// of its first letter.
pub fn reordered(text: Str, given: Direction?) -> Text {
  units = units_of(text)
  base = given else directions_of_letters(units).first() else Direction.left_to_right

  // A number counts as right-to-left, unless it's in our digits and follows left-to-right text.
  sides: List<Direction?> = List.filled_by(units.size, at => match units[at].kind {
    :letter(direction) => some(direction)
    :digit => some(directions_of_letters(units[..at]).last() else base)
    :arabic_digit => some(Direction.right_to_left)
    :neutral => none
  })

  var leveled = List.filled_by(units.size, at => {
    before = sides[..at + 1].last_where(side => side is not none) else some(base)
    after = sides[at..].first_where(side => side is not none) else some(base)
    side = if before == after { before } else { some(base) }
    level = if side == :left_to_right {
      if base is :left_to_right { 0 } else { 2 }
    } else {
      if units[at].kind is :digit | :arabic_digit { 2 } else { 1 }
    }

    (level, units[at].seen)
  })

  for lowest in [2, 1] {
    leveled = leveled.chunks_by(((level, _)) => level >= lowest).list().flat_map(run => {
      if run[0].0 >= lowest { run.reversed() } else { copy run }
    })
  }

  leveled.map(((_, seen)) => seen).join("")
}

// Returns every row that the program's output puts on the terminal at some time, before reordering.
// No character may be two columns wide.
pub fn rows_drawn(output: Str, columns: Size, rows: Size) -> Set<Text> {
  blank = List.filled(columns, Text(" "))
  var drawn = Set<Text>(), cells = List.filled(rows, blank), row = 0, column = 0
  for sequence in output.split_text("\x1b[").list()[1..] {
    end = sequence.bytes.find_where(byte => byte.is_letter()) else panic("it has no command")
    command = sequence[..end + 1]
    if command.strip_suffix("H")?.cut(';') is some((down, some(across))) {
      row = (down.to_int() else panic("it's a number")) - 1
      column = (across.to_int() else panic("it's a number")) - 1
    }

    if command == "2K" { cells[row] = blank }
    if command == "K" { cells[row] = cells[row][..column] + blank[column..] }
    if command == "?2026l" { drawn.extend(cells.map(line => line.join(""))) }
    for char in sequence[end + 1..].chars {
      if unicode.char_width(char) == 0 {
        cells[row][column - 1].push_char(char)
      } else {
        cells[row][column] = "{char}"
        column += 1
      }
    }
  }

  drawn
}

// These answers are FriBidi's.
test reordered {
  "a אב │ גד 12?", :left_to_right             => "a 12 דג │ בא?"
  "אב ab 12?", none                           => "?ab 12 בא"
  "١٢ │ ٣٤", none                             => "٣٤ │ ١٢"
  "│ \u{2067}אב?\u{2069} 12 \u{2067}גד", none => "│ ?בא 12 דג"
}
