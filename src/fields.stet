// The kinds of input that several routes take.
import unicode
import server/owned

// Reads a list's `after` and `limit` from the query string.
pub type Paging = owned.Wanted<100>

fn is_filled_in(text: Str, max_chars: Int) -> Bool {
  not unicode.trim(text).is_empty() and text.char_count() <= max_chars
}

pub type Line = Text where is_filled_in(it, 200), "must be 1 to 200 characters, and not blank"

pub type Passage = Text
  where is_filled_in(it, 10_000), "must be 1 to 10000 characters, and not blank"
