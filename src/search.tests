// Returns the query and the mode after these keys. A ~ stands for Backspace, a ! for Esc, a . for
// Enter, and a * for a paste.
fn after(keys: Str) -> (Text, Mode) {
  var search = Search.new()
  for key in keys.chars {
    match key {
      '~' => _ = search.handle(:key(:backspace, :plain))
      '!' => _ = search.handle(:key(:escape, :plain))
      '.' => search.finish()
      '*' => _ = search.handle(:paste(" ice tea\n"))
      else => _ = search.handle(:key(:char(key), :plain))
    }
  }

  (search.query, search.mode)
}

test after {
  "/"       => ("", :typing)
  "ac/dc"   => ("ac/dc", :typing)
  "tea./12" => ("12", :typing)
  "te."     => ("te", :finished)
  "te.."    => ("te", :finished)
  "te.~"    => ("t", :typing)
  "te.!"    => ("", :idle)
  ".*"      => ("ice tea", :typing)
  "te.a"    => ("tea", :typing)
  "a b"     => ("a b", :typing)
  "thé~"    => ("th", :typing)
  "n*"      => ("nice tea", :typing)
  "tea!"    => ("", :idle)

  // A stray key doesn't start a search, but it does undo Enter.
  " "       => ("", :idle)
  "~"       => ("", :idle)
  ". "      => ("", :idle)
  ".~"      => ("", :idle)
}
