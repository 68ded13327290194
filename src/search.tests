// Returns the query and whether she's still typing, after these keys. A ~ stands for Backspace, a
// ! for Esc, a . for Enter, and a * for a paste.
fn after(keys: Str) -> (Text, Bool) {
  var search = Search.new()
  for key in keys.chars {
    match key {
      '~' => _ = search.handle(:key(:backspace, :plain))
      '!' => _ = search.handle(:key(:escape, :plain))
      '.' => search.stop_typing()
      '*' => _ = search.handle(:paste(" ice tea\n"))
      else => _ = search.handle(:key(:char(key), :plain))
    }
  }

  (search.query, search.is_typing)
}

test after {
  "/"       => ("", true)
  "ac/dc"   => ("ac/dc", true)
  "tea./12" => ("12", true)
  "te."     => ("te", false)
  "te.a"    => ("tea", true)
  "a b"     => ("a b", true)
  "thé~"    => ("th", true)
  "n*"      => ("nice tea", true)
  "tea!"    => ("", false)

  // A stray key doesn't start a search, which could keep the digits from opening drawers.
  " "       => ("", false)
  "~"       => ("", false)
}
