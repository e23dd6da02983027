// Listing those who read a line that has since been cut: deleted, reworded, or gone with its scene.
// Nobody can tag such a line any more, so every line that has its words is taken to be it. A line
// that's still there keeps to its own tags, or one tagged "Yes." would list the whole cast.
part of state

// An actor's being given one line.
pub data Reading { scene_id: Text, actor_id: Text, at: Moment, line: ShownLine }

// Lists whoever read any of these words in a line that's been cut, for each secret that they tag.
fn State.list_cut_readers(edit self, touched: [Text]) {
  for words in touched {
    secret_ids = @secrets_told_by(words)
    if secret_ids.is_empty() { continue }
    for reading in @cut_readings(words) {
      add_to_lists(edit @knowers, secret_ids, reading.actor_id, @entry_for(reading))
    }
  }
}

// Earlier releases didn't follow a cut line's words, so each start lists anyone whom they missed.
pub fn State.catch_up(edit self) {
  for scene in @scenes.all().values() {
    tagged = scene.script.lines.filter(line => not line.secrets.is_empty())
    @list_cut_readers(tagged.map(line => Text(line.text)))
  }
}

fn State.entry_for(self, reading: Reading) -> Knower {
  Reading { scene_id, at, line, .. } = reading
  label = @scenes.get(scene_id)?.script.label() else "a deleted scene"
  Knower {
    since: at,
    source: :line(Evidence { scene_id, label, text: line.text, reason: line.reason }),
  }
}

// The words of each of a scene's lines, if there's such a scene.
fn State.words_in(self, scene_id: Str) -> List<Text> {
  scene = @scenes.get(scene_id) else return []
  scene.script.lines.map(line => Text(line.text))
}

// The ids of the secrets that are tagged on any line with these words.
fn State.secrets_told_by(self, words: Str) -> List<Text> {
  var found = List<Text>()
  for scene_id in @scenes.all_with_key(it => it.tagged_words, words).keys() {
    scene = @scenes.get(scene_id) else continue
    for line in scene.script.lines {
      if line.text == words { found.extend(line.secrets) }
    }
  }

  script.distinct(found)
}

// Each time that these words were given to an actor in a line that's since been cut, oldest first.
fn State.cut_readings(self, words: Str) -> List<Reading> {
  var found = List<Reading>()
  for key in @openings.all_with_key(it => it.words, words).keys() {
    opening = @openings.get(key) else continue
    for side in opening.sides {
      if side is :shown(line) and line.text == words and @is_cut(key.0, line) {
        found.push(Reading { scene_id: key.0, actor_id: key.1, at: opening.at, line })
      }
    }
  }

  found.sorted_by(reading => reading.at)
}

fn State.is_cut(self, scene_id: Str, given: ShownLine) -> Bool {
  scene = @scenes.get(scene_id) else return true
  not scene.script.lines.any(line => line.id == given.id and line.text == given.text)
}

// ## What the rules ask

fn State.are_cut_readers_listed(self, words: Str) -> Bool {
  secret_ids = @secrets_told_by(words)
  secret_ids.is_empty() or @cut_readings(words).all(reading => {
    secret_ids.all(secret_id => @knowers.has((secret_id, reading.actor_id)))
  })
}

// Whether the actor has opened this line, which has since been cut, and its words give the secret
// away.
fn State.has_read_cut_line(self, actor_id: Str, secret_id: Str, evidence: Evidence) -> Bool {
  @secrets_told_by(evidence.text).has(secret_id)
    and @openings_by(actor_id, evidence.scene_id).any(opening => opening.sides.any(side => {
      side is :shown(line) and line.text == evidence.text and @is_cut(evidence.scene_id, line)
    }))
}
