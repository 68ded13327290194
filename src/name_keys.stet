// The three keys by which names are compared. Each is made from the one before it.
import text_search
import unicode
import ./numbers
import ./visible

// Two spellings with the same entry key are the same name.
pub fn entry_key(name: Str) -> Text { unicode.name_key(visible.form(name)) }

// This ignores accents and joiners as well, and how a digit is written.
pub fn search_key(text: Str) -> Text { loosened(entry_key(text)) }

// Turns an entry key into a search key.
pub fn loosened(strict: Str) -> Text {
  text_search.fold(numbers.with_plain_digits(visible.without_joiners(strict)))
}

// Sorts search keys by their letters, and by the value of any numbers, so that "Apollo 9" comes
// before "Apollo 11", and "$500" before "$1,000".
pub fn sort_key(searched: Str) -> Text {
  var key = List<u8>()
  joined = numbers.without_thousands_commas(searched)
  for run in joined.chunks_by(byte => byte.is_digit()) {
    significant = run[run.skip(0, "0")..]
    if run[0].is_digit() { key.extend(significant.size.zero_pad(4)) }
    key.extend(significant)
  }

  key.utf8_lossy()
}
