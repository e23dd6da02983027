// Reads a scene that was written somewhere else.
import unicode
import ./parts { Part }

// `speaker` is a character's id, or none for a stage direction.
pub data Pasted { speaker: Text?, text: Text }

// A speech is either "ADA: Who?" on one line, or as in a screenplay, a name with the speech below
// it as far as the next blank line or name. Anything else becomes a direction, so no words are
// lost.
pub fn read_lines(pasted: Str, parts: [Part]) -> List<Pasted> {
  var found = List<Pasted>(), speech: Pasted? = none
  for raw_line in pasted.lines() {
    row = unicode.trim(raw_line)
    opening = read_opening(row, parts)
    if opening is none and not row.is_empty() and edit speech is some(going_on) {
      going_on.text = if going_on.text.is_empty() { row } else { "{going_on.text} {row}" }
      continue
    }

    if speech.take() is some(finished) { found.push(finished) }
    match opening {
      some(begun) if begun.text.is_empty() => speech = copy begun
      some(whole) => found.push(whole)
      none => if not row.is_empty() { found.push(Pasted { speaker: none, text: row }) }
    }
  }

  if speech is some(finished) { found.push(finished) }
  found
}

// Returns none unless the row is a character's name, or begins with one and a colon.
fn read_opening(row: Str, parts: [Part]) -> Pasted? {
  (before, words) = row.cut(':')
  name = before.strip_suffix("(CONT'D)") else before.strip_suffix("(CONT’D)") else before
  key = unicode.name_key(unicode.trim(name))
  part = try parts.first_where(it => unicode.name_key(it.name) == key)
  Pasted { speaker: part.id, text: unicode.trim(words else "") }
}
