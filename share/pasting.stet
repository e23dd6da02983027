// Reads a scene that was written somewhere else.
import unicode
import ./naming
import ./parts { Part }
import ./wording

// `speaker` is a character's id, or none for a stage direction.
pub data Pasted { speaker: Text?, text: Text }

// A speech is either "ADA: Who?" on one line, or as in a screenplay, a name with the speech below
// it as far as the next blank line or name. Anything else becomes a direction, so no words are
// lost.
pub fn read_lines(pasted: Str, parts: [Part]) -> List<Pasted> {
  var found = List<Pasted>(), speech: Pasted? = none
  for raw_line in pasted.lines() {
    row = unicode.trim(raw_line)
    opening = read_opening(row, parts)
    if opening is none and not row.is_empty() and edit speech is some(going_on) {
      going_on.text = joined(going_on.text, row)
      continue
    }

    if speech.take() is some(finished) { found.push(finished) }
    match opening {
      some((begun, "")) => speech = copy begun
      some((begun, words)) => found.push(Pasted { ..begun, text: joined(begun.text, words) })
      none => if not row.is_empty() { found.push(Pasted { speaker: none, text: row }) }
    }
  }

  if speech is some(finished) { found.push(finished) }
  found
}

// Returns none unless the row is a character's name, or begins with one and a colon. The speech
// starts with any notes that follow the name, such as "(V.O.)", and comes with the rest of the row.
fn read_opening(row: Str, parts: [Part]) -> (Pasted, Text)? {
  (before, words) = row.cut(':')
  var name = unicode.trim(before), notes = ""
  loop {
    if id_of(name, parts) is some(id) {
      return (Pasted { speaker: id, text: notes }, unicode.trim(words else ""))
    }

    (rest, some(note)) = (try name.strip_suffix(")")).cut_last('(') else return none
    if wording.of(note) != wording.of("cont'd") { notes = joined("({note})", notes) }
    name = unicode.trim(rest)
  }
}

// An earlier release let two characters' names differ only in their apostrophes.
fn id_of(name: Str, parts: [Part]) -> Text? {
  key = naming.key(name)
  alike = parts.filter(it => naming.key(it.name) == key)
  alike.first_where(it => unicode.name_key(it.name) == unicode.name_key(name))?.id
    else alike.first()?.id
}

fn joined(first: Str, second: Str) -> Text { unicode.trim("{first} {second}") }
