// Listing those who read a line that has since been cut: deleted, reworded, or gone with its scene.
// Nobody can tag such a line any more, so every line that has its words is taken to be it. A line
// that's still there keeps to its own tags, or one tagged "Yes." would list the whole cast.
part of state

// An actor's being given one line.
pub data Reading { scene_id: Text, actor_id: Text, at: Moment, line: ShownLine }

// Lists whoever read any of these words in a line that's been cut, for each secret that they tag.
fn State.list_cut_readers(edit self, touched: [Text]) {
  proved require script.has_no_repeats(touched)  // Each may have been read thousands of times.
  claim identical(self, State { ..old self, knowers: @knowers })
  claim has_only_grown(@knowers, old @knowers)
  claim has_cause_for_each(@knowers, old @knowers, @scenes, @openings)
  claim every words in touched { lists_cut_readers(@knowers, @scenes, @openings, words) }

  for done, words in touched {
    invariant has_only_grown(@knowers, old @knowers)
    invariant has_cause_for_each(@knowers, old @knowers, @scenes, @openings)
    invariant every i in 0..done { lists_cut_readers(@knowers, @scenes, @openings, touched[i]) }

    list_cut_readers_of(edit @knowers, @scenes, @openings, words)
  }
}

fn list_cut_readers_of(edit knowers: Knowers, scenes: Scenes, openings: Openings, words: Str) {
  claim has_only_grown(knowers, old knowers)
  claim has_cause_for_each(knowers, old knowers, scenes, openings)
  claim lists_cut_readers(knowers, scenes, openings, words)

  secret_ids = secrets_told_by(scenes, words)
  if secret_ids.is_empty() { return }
  readings = cut_readings(scenes, openings, words)
  for done, reading in readings {
    invariant has_only_grown(knowers, old knowers)
    invariant has_cause_for_each(knowers, old knowers, scenes, openings)
    invariant every i in 0..done {
      every secret_id in secret_ids { knowers.has((secret_id, readings[i].actor_id)) }
    }

    add_to_lists(edit knowers, secret_ids, reading.actor_id, entry_for(scenes, reading))
  }
}

// Earlier releases didn't follow a cut line's words, so each start lists anyone whom they missed.
pub fn State.catch_up(edit self) {
  claim @lists_all_cut_readers()

  @list_cut_readers(script.distinct(all_tagged_words(@scenes)))
}

fn all_tagged_words(scenes: Scenes) -> List<Text> {
  claim every words: Text, secret_id: Text {
    if is_tagged(scenes, words, secret_id) { result.has(words) }
  }

  scenes.all().values().flat_map(scene => scene.script.tagged_words())
}

fn entry_for(scenes: Scenes, reading: Reading) -> Knower {
  Reading { scene_id, at, line, .. } = reading
  label = scenes.get(scene_id)?.script.label() else "a deleted scene"
  evidence = Evidence { scene_id, label, text: line.text, reason: line.reason }
  Knower { since: at, source: :line(evidence) }
}

// The words of each of a scene's lines, if there's such a scene.
fn State.words_in(self, scene_id: Str) -> List<Text> {
  claim every words: Text { result.has(words) == has_words(@scenes, scene_id, words) }

  scene = @scenes.get(scene_id) else return []
  scene.script.lines.map(line => Text(line.text))
}

// The ids of the secrets that are tagged on any line with these words.
fn secrets_told_by(scenes: Scenes, words: Str) -> List<Text> {
  claim script.has_no_repeats(result)
  claim every secret_id: Text { result.has(secret_id) == is_tagged(scenes, words, secret_id) }

  scene_ids = scenes_that_tag(scenes, words)
  found = scene_ids.flat_map(id => tags_on(scenes, id, words))
  prove every scene_id in scene_ids {
    every secret_id in tags_on(scenes, scene_id, words) { found.has(secret_id) }
  }

  prove every scene_id: Text, secret_id: Text {
    if is_tagged_in(scenes, scene_id, words, secret_id) { found.has(secret_id) }
  } by {
    prove scene_ids.has(scene_id) and tags_on(scenes, scene_id, words).has(secret_id)
  }

  script.distinct(found)
}

fn scenes_that_tag(scenes: Scenes, words: Str) -> List<Text> {
  claim every scene_id: Text, secret_id: Text {
    if is_tagged_in(scenes, scene_id, words, secret_id) { result.has(scene_id) }
  }

  scenes.all_with_key(it => it.tagged_words, words).keys()
}

fn tags_on(scenes: Scenes, scene_id: Str, words: Str) -> List<Text> {
  claim every secret_id: Text {
    result.has(secret_id) == is_tagged_in(scenes, scene_id, words, secret_id)
  }

  scene = scenes.get(scene_id) else return []
  scene.script.lines.filter(line => line.text == words).flat_map(line => line.secrets)
}

// Each time that these words were given to an actor in a line that's since been cut, oldest first.
fn cut_readings(scenes: Scenes, openings: Openings, words: Str) -> List<Reading> {
  claim every reading in result {
    was_given(openings, reading.scene_id, reading.actor_id, reading.line)
      and reading.line.text == words
      and not is_still_in(scenes, reading.scene_id, reading.line)
  }

  claim every scene_id: Text, actor_id: Text, line: ShownLine {
    if was_given(openings, scene_id, actor_id, line)
        and line.text == words
        and not is_still_in(scenes, scene_id, line) {
      any reading in result { reading.actor_id == actor_id }
    }
  }

  readings_of(openings, words)
    .filter(reading => is_cut(scenes, reading.scene_id, reading.line))
    .sorted_by(reading => reading.at)
}

// Each time that these words were given to an actor, in any scene.
fn readings_of(openings: Openings, words: Str) -> List<Reading> {
  claim every reading in result {
    was_given(openings, reading.scene_id, reading.actor_id, reading.line)
      and reading.line.text == words
  }

  claim every key: (Text, Text, Text), line: ShownLine {
    if openings.row(key) is some(opening)
        and opening.sides.has(:shown(line))
        and line.text == words {
      result.has(Reading { scene_id: key.0, actor_id: key.1, at: opening.at, line })
    }
  }

  keys = openings.all_with_key(it => it.words, words).keys()
  prove every key: (Text, Text, Text), line: ShownLine {
    if openings.row(key) is some(opening)
        and opening.sides.has(:shown(line))
        and line.text == words {
      keys.has(key)
    }
  }

  found = keys.flat_map(key => readings_in(openings, key, words))
  prove every key in keys {
    every reading in readings_in(openings, key, words) { found.has(reading) }
  }

  found
}

fn readings_in(openings: Openings, key: (Text, Text, Text), words: Str) -> List<Reading> {
  claim every reading in result {
    was_given(openings, reading.scene_id, reading.actor_id, reading.line)
      and reading.line.text == words
  }

  claim every line: ShownLine {
    if openings.row(key) is some(opening)
        and opening.sides.has(:shown(line))
        and line.text == words {
      result.has(Reading { scene_id: key.0, actor_id: key.1, at: opening.at, line })
    }
  }

  opening = openings.get(key) else return []
  masking.shown_lines(opening.sides)
    .filter(line => line.text == words)
    .map(line => Reading { scene_id: key.0, actor_id: key.1, at: opening.at, line })
}

fn is_cut(scenes: Scenes, scene_id: Str, given: ShownLine) -> Bool {
  claim result == not is_still_in(scenes, scene_id, given)

  scene = scenes.get(scene_id) else return true
  not scene.script.lines.any(line => line.id == given.id and line.text == given.text)
}

// ## What the rules ask

fn State.are_cut_readers_listed(self, touched: [Text]) -> Bool {
  proved require script.has_no_repeats(touched)
  claim result
    == (every words in touched { lists_cut_readers(@knowers, @scenes, @openings, words) })

  touched.all(words => @are_cut_readers_of_listed(words))
}

fn State.are_cut_readers_of_listed(self, words: Str) -> Bool {
  claim result == lists_cut_readers(@knowers, @scenes, @openings, words)

  secret_ids = secrets_told_by(@scenes, words)
  secret_ids.is_empty() or cut_readings(@scenes, @openings, words).all(reading => {
    secret_ids.all(secret_id => @knowers.has((secret_id, reading.actor_id)))
  })
}

// ## For the claims, which use no index and share no code with what they judge

// `catch_up` makes this true of the whole store, and every change keeps it true.
spec fn State.lists_all_cut_readers(self) -> Bool {
  every words: Text { lists_cut_readers(@knowers, @scenes, @openings, words) }
}

spec fn lists_cut_readers(
  knowers: Knowers,
  scenes: Scenes,
  openings: Openings,
  words: Str,
) -> Bool {
  every scene_id: Text, actor_id: Text, line: ShownLine, secret_id: Text {
    if was_given(openings, scene_id, actor_id, line)
        and line.text == words
        and not is_still_in(scenes, scene_id, line)
        and is_tagged(scenes, words, secret_id) {
      knowers.has((secret_id, actor_id))
    }
  }
}

spec fn was_given(openings: Openings, scene_id: Str, actor_id: Str, line: ShownLine) -> Bool {
  any key: (Text, Text, Text) {
    key.0 == scene_id
      and key.1 == actor_id
      and openings.row(key) is some(opening)
      and opening.sides.has(:shown(line))
  }
}

spec fn is_still_in(scenes: Scenes, scene_id: Str, given: ShownLine) -> Bool {
  scenes.row(scene_id) is some(scene)
    and any line in scene.script.lines { line.id == given.id and line.text == given.text }
}

spec fn is_tagged(scenes: Scenes, words: Str, secret_id: Str) -> Bool {
  any scene_id: Text { is_tagged_in(scenes, scene_id, words, secret_id) }
}

spec fn is_tagged_in(scenes: Scenes, scene_id: Str, words: Str, secret_id: Str) -> Bool {
  scenes.row(scene_id) is some(scene)
    and any line in scene.script.lines { line.text == words and line.secrets.has(secret_id) }
}

spec fn has_words(scenes: Scenes, scene_id: Str, words: Str) -> Bool {
  scenes.row(scene_id) is some(scene) and any line in scene.script.lines { line.text == words }
}

// A change to a scene only matters to the words that it had, and those that it has now.
proof fn other_words_stay_listed(
  knowers: Knowers,
  before: Scenes,
  after: Scenes,
  openings: Openings,
  id: Str,
  words: Str,
) {
  require after.differs_only_at(before, id)
  claim if lists_cut_readers(knowers, before, openings, words)
      and not has_words(before, id, words)
      and not has_words(after, id, words) {
    lists_cut_readers(knowers, after, openings, words)
  }
}

proof fn cut_readers_stay_listed(
  before: Knowers,
  after: Knowers,
  scenes: Scenes,
  openings: Openings,
) {
  require has_only_grown(after, before)
  claim every words: Text {
    if lists_cut_readers(before, scenes, openings, words) {
      lists_cut_readers(after, scenes, openings, words)
    }
  }
}
