// What it means for two lines to have the same words.
import unicode

// A line's words in one standard form, for comparing. Capitals, spacing and punctuation make no
// difference, even inside a word, and nor does the way that a keyboard makes an accented letter.
// Accents themselves count, since in Yoruba and Igbo they tell words apart.
pub fn of(text: Str) -> Text {
  claim never panics
  claim terminates

  var words = ""
  for letter in text.chars {
    if not is_gap(letter) and not unicode.is_default_ignorable(letter) { words.push_char(letter) }
  }

  // A line such as "…" has only its marks to go by.
  unicode.name_key(if words.is_empty() { text } else { words }).first_bytes(max_bytes)
}

// The result is an index's key, which has a limit. A line's 1,000 characters fit in this, though a
// few rare ones grow in the standard form.
const max_bytes = 4_000

// `of`, for claims. A rule can't call code that might run out of memory, as `name_key` might for
// all that a proof knows.
pub spec fn of_any(text: Str) -> Text {
  if of(text) returns _ { of(text) } else { "" }
}

fn is_gap(letter: Char) -> Bool {
  unicode.category(letter) is :space_separator | :line_separator | :paragraph_separator | :control
    | :connector_punctuation | :dash_punctuation | :open_punctuation | :close_punctuation
    | :initial_punctuation | :final_punctuation | :other_punctuation
}
