import extra/tui
import ./guest { Guest, flag }
import ./host_list

fn names(list: Str) -> List<Text> { host_list.parse(list).entries.map(entry => entry.name) }

fn found(list: Str, query: Str) -> List<Text> {
  catalog = host_list.parse(list)
  catalog.search(catalog.all_items(), query).map(item => catalog.entries[item].name)
}

test "entries are sorted by their letters and by the value of their numbers" {
  expect names("pear\nZest\nÉclair\nfig") == ["Éclair", "fig", "pear", "Zest"]
  expect names("Apollo 11\n100\nApollo 9\n20\n3") == ["3", "20", "100", "Apollo 9", "Apollo 11"]
  expect names("10\n9\n007\n0") == ["0", "007", "9", "10"]
  expect names("1000000000\n999999999") == ["999999999", "1000000000"]
}

test "a list is shown in one order across alphabets and signs, without its twins" {
  guest = Guest.new(host_list.parse("Євген\nЯків\n¡Three Amigos!\nZurich\nUs\nUS\n1.25\n1.5"))
  expect guest.screen.contains("7 cards")
  expect guest.drawer_lines()
    == [["1.5", "1.25", "Us", "Zurich", "¡Three Amigos!", "Яків", "Євген"]]
}

test "commas between thousands don't part a number" {
  in_order: List<Text> = each(
    ["$100", "$500", "$1,000", "$2,000", "$32,000", "$1,000,000"],
    ["1,2,3 Go", "1,50", "300", "1,000", "1001", "20,000 Leagues"],
  )
  expect names(in_order.reversed().join("\n")) == in_order
}

// `zeros` spreads the values over several sizes, since most generated numbers are small.
data Amount { digits: u16, zeros: ZeroCount, has_commas: Bool }
type ZeroCount = Int where 0 <= it <= 9

fn Amount.value(self) -> Int { Int(@digits) * Int(10).pow(@zeros) }

fn Amount.text(self) -> Text {
  if @has_commas { @value().with_commas() } else { "{@value()}" }
}

test "names are in the order of their numbers' values, with or without commas" (
  pairs: [(Amount, Amount); 8],
) {
  between = each(".", " ", ", ", ",,", "-")
  var values: Map<Text, (Int, Int)> =
    Map.of_pairs([("$0{between}0", (0, 0)), ("$999{between}9", (999, 9))])
  for (first, second) in pairs {
    values["${first.text()}{between}{second.text()}"] = (first.value(), second.value())
  }

  listed = names(values.keys().join("\n"))
  expect listed.map(name => values.get(name) else panic("it was listed")).is_sorted()
}

test "a comma joins only one to three digits to exactly three" {
  (before, after) = (each(1..=5), each(1..=5))
  name = "{"7".repeat(before)},{"5".repeat(after)}"
  value = "7".repeat(before) + if before <= 3 and after == 3 { "555" } else { "" }
  in_order: List<Text> = [value, "{name}!", "{value}x"]
  expect names(in_order.reversed().join("\n")) == in_order
}

test "a number ends at its last whole group, and another may begin there" {
  in_order: List<Text> = each(
    ["999", "1,000,00", "1,000,0000 a", "1,000,7", "1001"],
    ["1,2344", "1,2,345", "1,2346"],
    ["1234,567889", "1234,567,890", "1234,567891", "1235"],
  )
  expect names(in_order.reversed().join("\n")) == in_order
}

test "entries that read the same are one entry" {
  twin = each("café noir", "CAFÉ NOIR", "cafe\u{301} noir", "café\u{a0} noir", "ca\u{200b}fé noir")
  expect names("Café noir\ntea\n{twin}") == ["Café noir", "tea"]
}

test "a character that isn't drawn makes no new entry" {
  ghost = each("\u{301}tea", "te\u{fff9}a", "tea\u{2800}", "\u{301}", "\u{2800}")
  expect names("fig\ntea\n{ghost}") == ["fig", "tea"]
}

test "a tag that's no part of a flag makes no new entry" {
  expect names("Tea\nTea\u{200b}\nTea\u{e0067}\nCocoa") == ["Cocoa", "Tea"]
}

// The letters that reach the terminal when a name is drawn.
fn drawn(name: Str) -> Text {
  var frame = tui.Frame.new((12, 1))
  frame.put(0, 0, name, tui.Style {})
  frame.text().trim()
}

// The planes that are left out have only ideographs, private characters or none.
test "whatever character is in a list, no entry is drawn blank or just like another" {
  (first, end) = each((0, 0x2_0000), (0xe_0000, 0xe_1000))
  for code in first..end {
    char = Char.of(u32(code)) else continue
    if char is '\u{0}'..='\u{1f}' | '\u{7f}'..='\u{9f}' { continue }  // These are tested below.
    shown = names("a\nab\n{char}\n{char}ab\na{char}b\nab{char}").map(name => drawn(name))
    expect not shown.has("") and Set.of(shown).size == shown.size
  }
}

// In each pair, the two differ only by characters that are invisible alone, but look different.
fn distinct_pairs() -> List<(Text, Text)> {
  [
    (flag("gbeng"), flag("gbsct")),
    (flag("ustx"), "🏴"),
    ("🐻\u{200d}❄\u{fe0f}", "🐻❄\u{fe0f}"),  // a polar bear, or a bear and a snowflake
    ("🇮\u{200c}🇪", "🇮🇪"),
    ("👩🏽\u{200d}🚀", "👩🏽🚀"),
    ("👨\u{200d}👩\u{200d}👧", "👨\u{200d}👩👧"),
    ("❤\u{fe0f}", "❤"),  // a picture, or a narrow sign
    ("⭐\u{fe0e}", "⭐"),
    ("نامه\u{200c}ای", "نامهای"),  // Persian for "a letter", or "names"
    ("بَ\u{200c}ب", "بَب"),
    ("ه\u{200d}", "ه"),
    ("ب\u{200c}ـ", "بـ"),
    ("क्\u{200d}ष", "क्ष"),
    ("क्\u{200c}ष", "क्ष"),
    ("葛\u{e0100}", "葛\u{e0101}"),  // two forms of a character, as in surnames
    ("ᠠ\u{180b}", "ᠠ"),
  ]
}

// None of these changes the end of any name above.
table Ghost  | text: Str {
  space      | "\u{200b}"
  non_joiner | "\u{200c}"
  direction  | "\u{200f}"
  tag        | "\u{e0067}"
  end_of_tag | "\u{e007f}"
  grapheme   | "\u{34f}"
}

test "names that look different are different entries, and invisible additions aren't" (
  ghosts: [List<Ghost>; 2],
) {
  (one, other) = each(distinct_pairs())
  (start, end) = each(("", ""), ("Go ", "!"))
  before = ghosts[0].map(ghost => ghost.text).join("")
  after = ghosts[1].first_items(2).map(ghost => ghost.text).join("")
  plain = ["{start}{one}{end}", "{start}{other}{end}"]
  haunted = [one, other].map(name => "{start}{before}{name}{after}{end}")
  expect names((plain[..] + haunted).join("\n")).sorted() == plain.sorted()
}

test "a joiner or a selector makes no new entry where it changes nothing" {
  (name, twin) = each(
    ("tea", "t\u{200d}e\u{200c}a\u{fe0f}"),
    ("tea", "tea\u{fe0e}\u{e0100}"),
    ("⭐", "⭐\u{fe0f}"),
    ("❤", "❤\u{fe0e}"),
    ("❤\u{fe0f}", "❤\u{fe0f}\u{fe0f}"),
    ("🐻", "🐻\u{200d}"),
    ("🐻🐻", "🐻\u{200c}🐻"),
    ("🏃\u{200d}♂\u{fe0f}", "🏃\u{200d}♂"),
    ("🏳\u{fe0f}\u{200d}🌈", "🏳\u{200d}🌈"),
    ("🏴", "🏴\u{e0067}\u{e0062}"),
    ("Tea", flag("gbwls").replace("🏴", "Tea")),
    ("روزها", "روز\u{200c}ها"),  // This letter never joins the next.
    ("کتاب", "ک\u{200d}تاب"),
    ("نامه\u{200c}ای", "نامه\u{200c}\u{200c}ای"),
    ("क्", "क्\u{200c}"),
  )
  expect names("fig\n{name}\n{twin}").sorted() == ["fig", name].map(text => Text(text)).sorted()
}

// The planes that are left out have only ideographs, private characters or none.
test "whatever character it follows, one that changes a name's width makes a new entry" {
  addition = each("\u{fe0f}", "\u{200d}🔥", "\u{200c}🏽")
  for code in 0x21..0x2_0000 {
    char = Char.of(u32(code)) else continue
    (name, bare) = ("{char}{addition}", "{char}{addition[3..]}")
    if tui.display_width(name) != tui.display_width(bare) {
      expect names("fig\n{name}\n{bare}").size == 3
    }
  }
}

test "a search needs no joiner or selector, but tells flags apart" {
  (one, other) = each(distinct_pairs())
  is_flag = one.starts_with("🏴")
  expect found("{one}\n{other}", one).size == if is_flag { 1 } else { 2 }
}

// Each has two spellings, which are one entry.
const spellings = [["fig", "FIG"], ["rosé", "Rose\u{301}"], ["rose", " rose"], ["7 up", "7\tUp"]]

test "no entry is lost or made up, and the first spelling is kept" (lines: List<(u8, Bool)>) {
  var listed = List<Text>(), firsts = Map<Int, Text>()
  for (pick, is_other) in lines {
    spelling = spellings[pick % 4][Int(is_other)]
    listed.push(spelling)
    _ = firsts.get_or_insert(pick % 4, spelling.trim().replace("\t", " "))
  }

  if firsts.size < 2 {
    expect names(listed.join("\n")) fails :too_short
  } else {
    expect names(listed.join("\n")).sorted() == firsts.values().sorted()
  }
}

test "an accent makes a different entry" { expect names("rose\nrosé") == ["rose", "rosé"] }

test "ß counts as ss, but alphabets stay apart" {
  expect names("Weiß\nWeiss\nA\n\u{410}").sorted() == ["A", "Weiß", "\u{410}"]
}

test "a search ignores case and accents, and looks anywhere in a name" {
  list = "Éclair\nice cream\nclam"
  expect found(list, "") == ["clam", "Éclair", "ice cream"]
  expect found(list, "CLA") == ["clam", "Éclair"]
  expect found(list, "ecl") == ["Éclair"]
  expect found(list, "e  c") == ["ice cream"]
  expect found(list, "e\tc") == ["ice cream"]
  expect found(list, "clams") == []
}

// A Mac can list its files with each syllable in pieces, while a keyboard sends it whole.
test "a name in pieces is found by typing it" {
  (listed, typed) =
    each(("\u{1100}\u{1169}\u{11b7}", "곰"), ("\u{30cf}\u{309a}\u{30f3}\u{30bf}\u{3099}", "パンダ"))
  expect found("fig\n{listed}", typed) == [listed]
}

test "every entry is found by its own name" (extra: Text) {
  catalog = Catalog.new([Entry { name: "a" }, Entry { name: "b" }, Entry { name: extra }])
  for item, entry in catalog.entries { expect catalog.search([item], entry.name) == [item] }
}
