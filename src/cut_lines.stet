// What a line that someone has read gives away, now that the scenes may have changed. One that's
// still there keeps to its own tags, or one tagged "Yes." would list the whole cast. Nobody can tag
// one that's been cut (deleted, reworded, or gone with its scene), so any line that has its words
// may be it. Throughout, `words` and `touched` are in the form that `wording.of` gives.
part of state

// Someone's being given one line.
pub data Reading { scene_id: Text, person_id: Text, at: Moment, line: ShownLine }

// A reading, with the ids of the secrets that it gives away, or if its line is cut, that it may.
data Disclosure { reading: Reading, secret_ids: List<Text>, is_cut: Bool }

// Oldest first, so that whoever has read several of these lines is listed from the earliest.
fn disclosures(scenes: Scenes, openings: Openings, touched: Set<Text>) -> List<Disclosure> {
  claim every found in result {
    is_sound(scenes, openings, found) and touched.has(wording.of_any(found.reading.line.text))
  }

  claim every words in touched { has_each_disclosure(result, scenes, openings, words) }

  told = secrets_told_by(scenes, touched)
  readings = readings_of(openings, Set.of(told.keys()))
  var found = List<Disclosure>()
  for done, reading in readings {
    invariant found.size == done
    invariant every i in 0..done { is_disclosure_of(scenes, readings[i], found[i]) }

    tags = own_tags(scenes, reading.scene_id, reading.line)
    secret_ids = tags else told[wording.of(reading.line.text)]
    found.push(Disclosure { reading, secret_ids, is_cut: tags is none })
  }

  prove every words in touched { has_each_disclosure(found, scenes, openings, words) }
  found.sorted_by(disclosure => disclosure.reading.at)
}

// The tags that a line has now, or none if it's been cut.
fn own_tags(scenes: Scenes, scene_id: Str, given: ShownLine) -> List<Text>? {
  claim (result is not none) == is_still_in(scenes, scene_id, given)
  claim if result is some(tags) {
    every secret_id: Text {
      tags.has(secret_id) == may_give_away(scenes, scene_id, given, secret_id)
    }
  }

  tags_among((try scenes.get(scene_id)).script.lines, given)
}

fn tags_among(lines: [Line], given: ShownLine) -> List<Text>? {
  claim (result is not none) == is_among(lines, given)
  claim if result is some(tags) {
    every secret_id: Text {
      tags.has(secret_id)
        == (any line in lines { is_same_line(line, given) and line.secrets.has(secret_id) })
    }
  }

  itself =
    lines.filter(line => line.id == given.id and wording.of(line.text) == wording.of(given.text))
  if itself.is_empty() { none } else { itself.flat_map(line => line.secrets) }
}

fn all_tagged_words(scenes: Scenes) -> List<Text> {
  claim every words: Text, secret_id: Text {
    if is_tagged(scenes, words, secret_id) { result.has(words) }
  }

  scenes.all().values().flat_map(scene => scene.script.tagged_words())
}

// The words of each of a scene's lines, if there's such a scene.
fn State.words_in(self, scene_id: Str) -> List<Text> {
  claim every words: Text { result.has(words) == has_words(@scenes, scene_id, words) }

  scene = @scenes.get(scene_id) else return []
  scene.script.lines.map(line => wording.of(line.text))
}

// For each of these words that any line tags, the ids of the secrets that they're tagged with.
fn secrets_told_by(scenes: Scenes, touched: Set<Text>) -> Map<Text, List<Text>> {
  claim every words, _ in result { touched.has(words) }
  claim every words: Text, secret_id: Text {
    (result.get(words) is some(ids) and ids.has(secret_id))
      == (touched.has(words) and is_tagged(scenes, words, secret_id))
  }

  tags = tags_on(scenes, touched)
  var found = Map<Text, List<Text>>()
  for (words, secret_id) in tags {
    invariant every other, _ in found { touched.has(other) }
    invariant every other: Text, id: Text {
      (found.get(other) is some(ids) and ids.has(id))
        == (tags.has((other, id)) and not _rest.has((other, id)))
    }

    found.get_or_insert(words, []).push(secret_id)
  }

  found
}

fn tags_on(scenes: Scenes, touched: Set<Text>) -> Set<(Text, Text)> {
  claim every words: Text, secret_id: Text {
    result.has((words, secret_id)) == (touched.has(words) and is_tagged(scenes, words, secret_id))
  }

  scene_ids = scenes_that_tag(scenes, touched)
  found = scene_ids.flat_map(id => tags_in(scenes, id))
  prove every scene_id in scene_ids {
    every tag in tags_in(scenes, scene_id) { found.has(tag) }
  }

  prove every scene_id: Text, words: Text, secret_id: Text {
    if touched.has(words) and is_tagged_in(scenes, scene_id, words, secret_id) {
      found.has((words, secret_id))
    }
  } by {
    prove scene_ids.has(scene_id) and tags_in(scenes, scene_id).has((words, secret_id))
  }

  prove every words: Text, secret_id: Text {
    if found.has((words, secret_id)) { is_tagged(scenes, words, secret_id) }
  }

  Set.of(found.filter(tag => touched.has(tag.0)))
}

fn scenes_that_tag(scenes: Scenes, touched: Set<Text>) -> List<Text> {
  claim every scene_id: Text, words: Text, secret_id: Text {
    if touched.has(words) and is_tagged_in(scenes, scene_id, words, secret_id) {
      result.has(scene_id)
    }
  }

  var found = List<Text>()
  for words in touched {
    invariant every scene_id: Text, other: Text, secret_id: Text {
      if touched.has(other)
          and not _rest.has(other)
          and is_tagged_in(scenes, scene_id, other, secret_id) {
        found.has(scene_id)
      }
    }

    found.extend(scenes.all_with_key(it => it.tagged_words, words).keys())
  }

  script.distinct(found)
}

// Each of a scene's tags, as its line's words and its secret's id.
fn tags_in(scenes: Scenes, scene_id: Str) -> List<(Text, Text)> {
  claim every words: Text, secret_id: Text {
    result.has((words, secret_id)) == is_tagged_in(scenes, scene_id, words, secret_id)
  }

  scene = scenes.get(scene_id) else return []
  scene.script.lines.flat_map(line => line.secrets.map(id => (wording.of(line.text), copy id)))
}

// Each time that any of these words were given to anyone, in any scene.
fn readings_of(openings: Openings, touched: Set<Text>) -> List<Reading> {
  claim every reading in result {
    was_given(openings, reading.scene_id, reading.person_id, reading.line)
      and touched.has(wording.of_any(reading.line.text))
  }

  claim every key: (Text, Text, Text), line: ShownLine {
    if openings.row(key) is some(opening)
        and opening.sides.has(:shown(line))
        and touched.has(wording.of_any(line.text)) {
      result.has(Reading { scene_id: key.0, person_id: key.1, at: opening.at, line })
    }
  }

  var found = List<Reading>()
  for key in openings_with(openings, touched) { found.extend(readings_in(openings, key, touched)) }
  found
}

fn openings_with(openings: Openings, touched: Set<Text>) -> Set<(Text, Text, Text)> {
  claim every key: (Text, Text, Text), line: ShownLine {
    if openings.row(key) is some(opening)
        and opening.sides.has(:shown(line))
        and touched.has(wording.of_any(line.text)) {
      result.has(key)
    }
  }

  var found = Set<(Text, Text, Text)>()
  for words in touched {
    invariant every key: (Text, Text, Text), line: ShownLine {
      if openings.row(key) is some(opening)
          and opening.sides.has(:shown(line))
          and touched.has(wording.of_any(line.text))
          and not _rest.has(wording.of_any(line.text)) {
        found.has(key)
      }
    }

    found.extend(openings.all_with_key(it => it.words, words).keys())
  }

  found
}

fn readings_in(openings: Openings, key: (Text, Text, Text), touched: Set<Text>) -> List<Reading> {
  claim every reading in result {
    was_given(openings, reading.scene_id, reading.person_id, reading.line)
      and touched.has(wording.of_any(reading.line.text))
  }

  claim every line: ShownLine {
    if openings.row(key) is some(opening)
        and opening.sides.has(:shown(line))
        and touched.has(wording.of_any(line.text)) {
      result.has(Reading { scene_id: key.0, person_id: key.1, at: opening.at, line })
    }
  }

  opening = openings.get(key) else return []
  masking.shown_lines(opening.sides)
    .filter(line => touched.has(wording.of(line.text)))
    .map(line => Reading { scene_id: key.0, person_id: key.1, at: opening.at, line })
}

// ## For the claims, which use no index, and share only `wording.of` with what they judge

// A line that's still there speaks for itself. Once it's been cut, any line with its words may be
// it.
spec fn may_give_away(scenes: Scenes, scene_id: Str, given: ShownLine, secret_id: Str) -> Bool {
  if not is_still_in(scenes, scene_id, given) {
    return is_tagged(scenes, wording.of_any(given.text), secret_id)
  }

  scenes.row(scene_id) is some(scene)
    and any line in scene.script.lines { is_same_line(line, given) and line.secrets.has(secret_id) }
}

// A cut line only gives a secret away if a writer has said that it's the one with the tag.
spec fn gives_away(
  scenes: Scenes,
  verdicts: Verdicts,
  scene_id: Str,
  given: ShownLine,
  secret_id: Str,
) -> Bool {
  may_give_away(scenes, scene_id, given, secret_id)
    and (is_still_in(scenes, scene_id, given)
      or verdicts.row(subject(scene_id, given, secret_id)) is some(:same_line))
}

spec fn is_disclosure_of(scenes: Scenes, reading: Reading, found: Disclosure) -> Bool {
  identical(found.reading, reading)
    and found.is_cut == not is_still_in(scenes, reading.scene_id, reading.line)
    and every secret_id: Text {
      found.secret_ids.has(secret_id)
        == may_give_away(scenes, reading.scene_id, reading.line, secret_id)
    }
}

spec fn is_sound(scenes: Scenes, openings: Openings, disclosure: Disclosure) -> Bool {
  Reading { scene_id, person_id, line, .. } = disclosure.reading
  was_given(openings, scene_id, person_id, line)
    and disclosure.is_cut == not is_still_in(scenes, scene_id, line)
    and every secret_id in disclosure.secret_ids {
      may_give_away(scenes, scene_id, line, secret_id)
    }
}

spec fn has_each_disclosure(
  found: [Disclosure],
  scenes: Scenes,
  openings: Openings,
  words: Str,
) -> Bool {
  every scene_id: Text, person_id: Text, line: ShownLine, secret_id: Text {
    if was_given(openings, scene_id, person_id, line)
        and wording.of_any(line.text) == words
        and may_give_away(scenes, scene_id, line, secret_id) {
      any it in found {
        it.reading.scene_id == scene_id
          and it.reading.person_id == person_id
          and it.reading.line == line
          and it.secret_ids.has(secret_id)
      }
    }
  }
}

spec fn was_given(openings: Openings, scene_id: Str, person_id: Str, line: ShownLine) -> Bool {
  any key: (Text, Text, Text) {
    key.0 == scene_id
      and key.1 == person_id
      and openings.row(key) is some(opening)
      and opening.sides.has(:shown(line))
  }
}

spec fn is_still_in(scenes: Scenes, scene_id: Str, given: ShownLine) -> Bool {
  scenes.row(scene_id) is some(scene) and is_among(scene.script.lines, given)
}

spec fn is_among(lines: [Line], given: ShownLine) -> Bool {
  any line in lines { is_same_line(line, given) }
}

spec fn is_same_line(line: Line, given: ShownLine) -> Bool {
  line.id == given.id and wording.of_any(line.text) == wording.of_any(given.text)
}

spec fn is_tagged(scenes: Scenes, words: Str, secret_id: Str) -> Bool {
  any scene_id: Text { is_tagged_in(scenes, scene_id, words, secret_id) }
}

spec fn is_tagged_in(scenes: Scenes, scene_id: Str, words: Str, secret_id: Str) -> Bool {
  scenes.row(scene_id) is some(scene) and any line in scene.script.lines {
    wording.of_any(line.text) == words and line.secrets.has(secret_id)
  }
}

spec fn has_words(scenes: Scenes, scene_id: Str, words: Str) -> Bool {
  scenes.row(scene_id) is some(scene)
    and any line in scene.script.lines { wording.of_any(line.text) == words }
}
