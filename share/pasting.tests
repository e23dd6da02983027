import ./parts { CharacterName }

fn read_back(pasted: Str) -> List<Text> {
  parts = [
    Part { id: "ada", name: "Ada", player: none },
    Part { id: "ola", name: "Mama Ọlá", player: none },
    Part { id: "young_ada", name: "Ada (young)", player: none },
  ]
  read_lines(pasted, parts).map(line => "{line.speaker else ""}|{line.text}")
}

expect read_back(" \n\n").is_empty()

test "a name and a colon begin a speech, whatever the name's case" {
  expect read_back("Rain.\r\nADA: At 10:30?\r\n\r\nMAMA ỌLÁ : Yes.\nShe leaves.")
    == ["|Rain.", "ada|At 10:30?", "ola|Yes.", "|She leaves."]
}

test "in a screenplay, a speech runs to the next blank line or name" {
  pasted = "    ADA\n  Who did\n  we bury?\n\nThunder.\nADA (CONT'D)\nTell me.\nMama Ọlá:\nNobody."
  expect read_back(pasted) == ["ada|Who did we bury?", "|Thunder.", "ada|Tell me.", "ola|Nobody."]
}

test "a name that isn't a character's stays in the text" {
  expect read_back("PASTOR: Amen.\nAda sits.") == ["|PASTOR: Amen.", "|Ada sits."]
}

test "a note after a name doesn't give the speech to someone else" {
  expect read_back("ADA\nWho?\nMAMA ỌLÁ (V.O.)\nHe lives.") == ["ada|Who?", "ola|(V.O.) He lives."]
  expect read_back("MAMA ỌLÁ (whispering): He lives.\nADA (cont'd): Who?")
    == ["ola|(whispering) He lives.", "ada|Who?"]
}

data Speech { speaker: Speaker, note: Note, layout: Layout, has_gap_after: Bool }

table Speaker | name_as_typed: Str {
  ada         | "ADA"
  ola         | "Mama Ọlá"
  young_ada   | "ADA (YOUNG)"
}

// `kept` is what the note adds to the speech's text.
table Note   | typed: Str         | kept: Str {
  no_note    | ""                 | ""
  voice_over | " (V.O.)"          | "(V.O.) "
  manner     | "(into the phone)" | "(into the phone) "
  continued  | " (Cont’d)"        | ""
  both       | " (O.S.) (CONT'D)" | "(O.S.) "
}

table Layout    | after_name: Str {
  on_one_line   | ": "
  below         | "\n   "
  below_a_colon | ":\r\n"
}

test "each speech comes back with its own speaker and words, however it's laid out" (
  speeches: List<Speech>,
) {
  var pasted = "", expected = List<Text>()
  for at, speech in speeches {
    Speech { speaker, note, layout, has_gap_after } = speech
    pasted.add(
      "{speaker.name_as_typed}{note.typed}{layout.after_name}Ada (poor child) left at {at}:30.\n"
    )
    if has_gap_after { pasted.add("\n") }
    expected.push("{speaker.name}|{note.kept}Ada (poor child) left at {at}:30.")
  }

  expect read_back(pasted) == expected
}

// Reads it with characters who have these names, which serve as their ids too.
fn read_among(names: [Text], pasted: Str) -> List<Text> {
  parts = names.map(name => Part {
    id: name,
    name: CharacterName.of(name) else panic("it fits"),
    player: none,
  })

  read_lines(pasted, parts).map(line => "{line.speaker else ""}|{line.text}")
}

test "a name is the same with a straight apostrophe or a curly one" {
  (wife, typed) = each(("Chief's Wife", "CHIEF’S WIFE"), ("Chief’s Wife", "CHIEF'S WIFE"))
  expect read_among(["Tunde", wife], "TUNDE\nWhere is he?\n{typed}\nHe is alive.")
    == ["Tunde|Where is he?", "{wife}|He is alive."]
  expect read_among(["Tunde", wife], "{typed} (V.O.): Go home.") == ["{wife}|(V.O.) Go home."]
}

table Apostrophe | mark: Str {
  straight       | "'"
  closing        | "’"
  opening        | "‘"
}

// A word processor curls these two apostrophes in opposite ways.
pub data Spelling { first: Apostrophe, second: Apostrophe }

pub fn Spelling.name(self) -> CharacterName {
  CharacterName.of("{@first.mark}Tunde{@second.mark}s Wife") else panic("it fits")
}

test "a speech goes to its character whatever the apostrophes, and to the very spelling if there's one" (
  first: Spelling,
  others: List<Spelling>,
  typed: Spelling,
  note: Note,
  layout: Layout,
) {
  wives = ([first] + others).map(it => Text(it.name()))
  opening = "{unicode.upper(typed.name())}{note.typed}{layout.after_name}"
  lines = read_among(["Tunde"] + wives, "TUNDE\nWhere?\n{opening}Here.")
  allowed = if wives.has(typed.name()) { [Text(typed.name())] } else { wives }
  expect allowed.any(wife => lines == ["Tunde|Where?", "{wife}|{note.kept}Here."])
}
