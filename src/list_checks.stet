// What rules.stet asks about the lists: that nobody is missing from one (rule 5), and that nobody
// is on one without cause (rule 7).
part of state

// ## Nobody is missing

// `catch_up` makes this true of the whole store, and every change keeps it true.
spec fn State.lists_all_readers(self) -> Bool {
  every words: Text { lists_readers_of(@knowers, @scenes, @openings, words) }
}

// Rule 5, for those who were given these words.
spec fn lists_readers_of(knowers: Knowers, scenes: Scenes, openings: Openings, words: Str) -> Bool {
  every scene_id: Text, person_id: Text, line: ShownLine, secret_id: Text {
    if was_given(openings, scene_id, person_id, line)
        and wording.of_any(line.text) == words
        and is_still_in(scenes, scene_id, line)
        and may_give_away(scenes, scene_id, line, secret_id) {
      knowers.has((secret_id, person_id))
    }
  }
}

// Each reader who may have been told by these words is listed, or a writer has ruled that out.
spec fn settles_readers_of(
  knowers: Knowers,
  verdicts: Verdicts,
  scenes: Scenes,
  openings: Openings,
  words: Str,
) -> Bool {
  every scene_id: Text, person_id: Text, line: ShownLine, secret_id: Text {
    if was_given(openings, scene_id, person_id, line)
        and wording.of_any(line.text) == words
        and may_give_away(scenes, scene_id, line, secret_id) {
      knowers.has((secret_id, person_id))
        or (not is_still_in(scenes, scene_id, line)
          and is_ruled_out(verdicts, subject(scene_id, line, secret_id)))
    }
  }
}

// Whether each reader of these words is on their secrets' lists, or a writer has ruled that out.
fn State.are_words_settled(self, touched: Set<Text>) -> Bool {
  claim result == (every words in touched {
    settles_readers_of(@knowers, @verdicts, @scenes, @openings, words)
  })

  disclosures(@scenes, @openings, touched).all(it => it.is_settled(@knowers, @verdicts))
}

// Less than rule 5 asks, since this passes over a line that's been tidied since it was opened.
fn is_listed_for_exact_text(
  knowers: Knowers,
  person_id: Str,
  opening: Opening,
  lines: [Line],
) -> Bool {
  lines.all(line => {
    not masking.has_line(opening.sides, line.id, line.text)
      or line.secrets.all(secret_id => knowers.has((secret_id, person_id)))
  })
}

// ## Nobody is there without cause

// Each entry that's been added names a line that its person has opened, and that tells its secret.
spec fn has_cause_for_each(
  knowers: Knowers,
  earlier: Knowers,
  scenes: Scenes,
  openings: Openings,
  verdicts: Verdicts,
) -> Bool {
  every key: (Text, Text) {
    if earlier.row(key) is none and knowers.row(key) is some(entry) {
      entry.source is :line(evidence)
        and was_told(scenes, openings, verdicts, key.1, key.0, evidence)
    }
  }
}

spec fn was_told(
  scenes: Scenes,
  openings: Openings,
  verdicts: Verdicts,
  person_id: Str,
  secret_id: Str,
  evidence: Evidence,
) -> Bool {
  any given: ShownLine {
    was_given(openings, evidence.scene_id, person_id, given)
      and given.text == evidence.text
      and gives_away(scenes, verdicts, evidence.scene_id, given, secret_id)
  }
}

// Whether they've opened the line that the evidence names, and it gives the secret away.
fn State.has_read(self, person_id: Str, secret_id: Str, evidence: Evidence) -> Bool {
  claim result == was_told(@scenes, @openings, @verdicts, person_id, secret_id, evidence)

  lines = @lines_given(person_id, evidence.scene_id)
  for done, given in lines {
    invariant every i in 0..done {
      lines[i].text != evidence.text
        or not gives_away(@scenes, @verdicts, evidence.scene_id, lines[i], secret_id)
    }

    if given.text == evidence.text
        and is_revealing(@scenes, @verdicts, evidence.scene_id, given, secret_id) {
      return true
    }
  }

  false
}

fn State.lines_given(self, person_id: Str, scene_id: Str) -> List<ShownLine> {
  claim every line: ShownLine {
    result.has(line) == was_given(@openings, scene_id, person_id, line)
  }

  @openings_by(person_id, scene_id).flat_map(opening => masking.shown_lines(opening.sides))
}

fn is_revealing(
  scenes: Scenes,
  verdicts: Verdicts,
  scene_id: Str,
  given: ShownLine,
  secret_id: Str,
) -> Bool {
  claim result == gives_away(scenes, verdicts, scene_id, given, secret_id)

  if own_tags(scenes, scene_id, given) is some(tags) { return tags.has(secret_id) }
  words = wording.of(given.text)
  verdicts.get((scene_id, given.id, words, secret_id)) is some(:same_line)
    and secrets_told_by(scenes, Set.of([copy words])).get(words) is some(tags)
    and tags.has(secret_id)
}
