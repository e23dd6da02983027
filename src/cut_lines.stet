// What a line that someone has read gives away, now that the scenes may have changed. One that's
// still there keeps to its own tags, or one tagged "Yes." would list the whole cast. Nobody can tag
// one that's been cut (deleted, reworded, or gone with its scene), so every line that has its words
// is taken to be it.
part of state

// An actor's being given one line.
pub data Reading { scene_id: Text, actor_id: Text, at: Moment, line: ShownLine }

// A reading, with the ids of the secrets that it gives away.
data Disclosure { reading: Reading, secret_ids: List<Text> }

// Oldest first, so that whoever has read several of these lines is listed from the earliest.
fn disclosures(scenes: Scenes, openings: Openings, touched: [Text]) -> List<Disclosure> {
  proved require script.has_no_repeats(touched)  // Each may have been read thousands of times.
  claim every found in result {
    is_sound(scenes, openings, found) and touched.has(found.reading.line.text)
  }

  claim every words in touched { has_each_disclosure(result, scenes, openings, words) }

  found = touched.flat_map(words => disclosures_of(scenes, openings, words))
  prove every words in touched {
    every disclosure in disclosures_of(scenes, openings, words) { found.has(disclosure) }
  }

  found.sorted_by(disclosure => disclosure.reading.at)
}

fn disclosures_of(scenes: Scenes, openings: Openings, words: Str) -> List<Disclosure> {
  claim every found in result {
    is_sound(scenes, openings, found) and found.reading.line.text == words
  }

  claim has_each_disclosure(result, scenes, openings, words)

  anywhere = secrets_told_by(scenes, words)
  if anywhere.is_empty() { return [] }
  readings_of(openings, words).map(reading => Disclosure {
    reading,
    secret_ids: own_tags(scenes, reading.scene_id, reading.line) else anywhere,
  })
}

// The tags that a line has now, or none if it's been cut.
fn own_tags(scenes: Scenes, scene_id: Str, given: ShownLine) -> List<Text>? {
  claim (result is not none) == is_still_in(scenes, scene_id, given)
  claim if result is some(tags) {
    every secret_id: Text {
      tags.has(secret_id) == gives_away(scenes, scene_id, given, secret_id)
    }
  }

  scene = try scenes.get(scene_id)
  itself = scene.script.lines.filter(line => line.id == given.id and line.text == given.text)
  if itself.is_empty() { none } else { itself.flat_map(line => line.secrets) }
}

fn all_tagged_words(scenes: Scenes) -> List<Text> {
  claim every words: Text, secret_id: Text {
    if is_tagged(scenes, words, secret_id) { result.has(words) }
  }

  scenes.all().values().flat_map(scene => scene.script.tagged_words())
}

// The words of each of a scene's lines, if there's such a scene.
fn State.words_in(self, scene_id: Str) -> List<Text> {
  claim every words: Text { result.has(words) == has_words(@scenes, scene_id, words) }

  scene = @scenes.get(scene_id) else return []
  scene.script.lines.map(line => Text(line.text))
}

// The ids of the secrets that are tagged on any line with these words.
fn secrets_told_by(scenes: Scenes, words: Str) -> List<Text> {
  claim script.has_no_repeats(result)
  claim every secret_id: Text { result.has(secret_id) == is_tagged(scenes, words, secret_id) }

  scene_ids = scenes_that_tag(scenes, words)
  found = scene_ids.flat_map(id => tags_on(scenes, id, words))
  prove every scene_id in scene_ids {
    every secret_id in tags_on(scenes, scene_id, words) { found.has(secret_id) }
  }

  prove every scene_id: Text, secret_id: Text {
    if is_tagged_in(scenes, scene_id, words, secret_id) { found.has(secret_id) }
  } by {
    prove scene_ids.has(scene_id) and tags_on(scenes, scene_id, words).has(secret_id)
  }

  script.distinct(found)
}

fn scenes_that_tag(scenes: Scenes, words: Str) -> List<Text> {
  claim every scene_id: Text, secret_id: Text {
    if is_tagged_in(scenes, scene_id, words, secret_id) { result.has(scene_id) }
  }

  scenes.all_with_key(it => it.tagged_words, words).keys()
}

fn tags_on(scenes: Scenes, scene_id: Str, words: Str) -> List<Text> {
  claim every secret_id: Text {
    result.has(secret_id) == is_tagged_in(scenes, scene_id, words, secret_id)
  }

  scene = scenes.get(scene_id) else return []
  scene.script.lines.filter(line => line.text == words).flat_map(line => line.secrets)
}

// Each time that these words were given to an actor, in any scene.
fn readings_of(openings: Openings, words: Str) -> List<Reading> {
  claim every reading in result {
    was_given(openings, reading.scene_id, reading.actor_id, reading.line)
      and reading.line.text == words
  }

  claim every key: (Text, Text, Text), line: ShownLine {
    if openings.row(key) is some(opening)
        and opening.sides.has(:shown(line))
        and line.text == words {
      result.has(Reading { scene_id: key.0, actor_id: key.1, at: opening.at, line })
    }
  }

  keys = openings.all_with_key(it => it.words, words).keys()
  prove every key: (Text, Text, Text), line: ShownLine {
    if openings.row(key) is some(opening)
        and opening.sides.has(:shown(line))
        and line.text == words {
      keys.has(key)
    }
  }

  found = keys.flat_map(key => readings_in(openings, key, words))
  prove every key in keys {
    every reading in readings_in(openings, key, words) { found.has(reading) }
  }

  found
}

fn readings_in(openings: Openings, key: (Text, Text, Text), words: Str) -> List<Reading> {
  claim every reading in result {
    was_given(openings, reading.scene_id, reading.actor_id, reading.line)
      and reading.line.text == words
  }

  claim every line: ShownLine {
    if openings.row(key) is some(opening)
        and opening.sides.has(:shown(line))
        and line.text == words {
      result.has(Reading { scene_id: key.0, actor_id: key.1, at: opening.at, line })
    }
  }

  opening = openings.get(key) else return []
  masking.shown_lines(opening.sides)
    .filter(line => line.text == words)
    .map(line => Reading { scene_id: key.0, actor_id: key.1, at: opening.at, line })
}

// ## For the claims, which use no index and share no code with what they judge

// `catch_up` makes this true of the whole store, and every change keeps it true.
spec fn State.lists_all_readers(self) -> Bool {
  every words: Text { lists_readers(@knowers, @scenes, @openings, words) }
}

// Rule 5, for those who were given these words.
spec fn lists_readers(knowers: Knowers, scenes: Scenes, openings: Openings, words: Str) -> Bool {
  every scene_id: Text, actor_id: Text, line: ShownLine, secret_id: Text {
    if was_given(openings, scene_id, actor_id, line)
        and line.text == words
        and gives_away(scenes, scene_id, line, secret_id) {
      knowers.has((secret_id, actor_id))
    }
  }
}

spec fn is_sound(scenes: Scenes, openings: Openings, disclosure: Disclosure) -> Bool {
  Reading { scene_id, actor_id, line, .. } = disclosure.reading
  was_given(openings, scene_id, actor_id, line)
    and every secret_id in disclosure.secret_ids { gives_away(scenes, scene_id, line, secret_id) }
}

spec fn has_each_disclosure(
  found: [Disclosure],
  scenes: Scenes,
  openings: Openings,
  words: Str,
) -> Bool {
  every scene_id: Text, actor_id: Text, line: ShownLine, secret_id: Text {
    if was_given(openings, scene_id, actor_id, line)
        and line.text == words
        and gives_away(scenes, scene_id, line, secret_id) {
      any it in found {
        it.reading.actor_id == actor_id and it.secret_ids.has(secret_id)
      }
    }
  }
}

spec fn was_given(openings: Openings, scene_id: Str, actor_id: Str, line: ShownLine) -> Bool {
  any key: (Text, Text, Text) {
    key.0 == scene_id
      and key.1 == actor_id
      and openings.row(key) is some(opening)
      and opening.sides.has(:shown(line))
  }
}

spec fn is_still_in(scenes: Scenes, scene_id: Str, given: ShownLine) -> Bool {
  scenes.row(scene_id) is some(scene)
    and any line in scene.script.lines { line.id == given.id and line.text == given.text }
}

spec fn is_tagged(scenes: Scenes, words: Str, secret_id: Str) -> Bool {
  any scene_id: Text { is_tagged_in(scenes, scene_id, words, secret_id) }
}

spec fn is_tagged_in(scenes: Scenes, scene_id: Str, words: Str, secret_id: Str) -> Bool {
  scenes.row(scene_id) is some(scene)
    and any line in scene.script.lines { line.text == words and line.secrets.has(secret_id) }
}

spec fn has_words(scenes: Scenes, scene_id: Str, words: Str) -> Bool {
  scenes.row(scene_id) is some(scene) and any line in scene.script.lines { line.text == words }
}

// A change to a scene only matters to the words that it had, and those that it has now.
proof fn other_words_stay_listed(
  knowers: Knowers,
  before: Scenes,
  after: Scenes,
  openings: Openings,
  id: Str,
  words: Str,
) {
  require after.differs_only_at(before, id)
  claim if lists_readers(knowers, before, openings, words)
      and not has_words(before, id, words)
      and not has_words(after, id, words) {
    lists_readers(knowers, after, openings, words)
  }
}

proof fn readers_stay_listed(before: Knowers, after: Knowers, scenes: Scenes, openings: Openings) {
  require has_only_grown(after, before)
  claim every words: Text {
    if lists_readers(before, scenes, openings, words) {
      lists_readers(after, scenes, openings, words)
    }
  }
}
