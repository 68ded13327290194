import ./host_list

// Returns the marked name after these keys. A ~ stands for Backspace, a ! for Esc, and > and < move
// the mark.
fn marked_after(keys: Str) -> Text? {
  list = "Big Cafe\nCafé\nCafe\nIced Rosé\nIced Tea\nRosé\nTea"
  var picker = Picker.new(Frozen.of(host_list.parse(list)))
  for key in keys.chars {
    match key {
      '~' => _ = picker.handle(:key(:backspace, :plain))
      '!' => _ = picker.handle(:key(:escape, :plain))
      '>' => picker.move_mark(1)
      '<' => picker.move_mark(-1)
      else => _ = picker.handle(:key(:char(key), :plain))
    }
  }

  picker.show_marked()
  picker.catalog.entries[try picker.shown].name
}

test marked_after {
  ""       => "Big Cafe"
  "te"     => "Iced Tea"
  "TEA"    => "Tea"
  "tea "   => "Tea"
  "tea~"   => "Iced Tea"
  "tea!"   => "Big Cafe"
  "teaz"   => none
  "teaz>~" => "Tea"

  // Accents count only if they tell two entries apart.
  "rose"   => "Rosé"
  "cafe"   => "Cafe"
  "café"   => "Café"

  // The mark stops at the ends.
  "<>"     => "Café"
  "te>>><" => "Iced Tea"

  // These keys leave the text of the search as it was.
  ">/"     => "Café"
  "> ~"    => "Café"
}
