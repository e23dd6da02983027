// Putting people on the secrets' lists. Nothing here, or anywhere else, takes them off.
part of state

// Saves a scene or deletes it, and lists whoever has read a line that now gives a secret away.
fn State.set_scene(edit self, id: Str, take scene: Scene?) {
  claim identical(self, State { ..old self, scenes: @scenes, knowers: @knowers })
  claim @scenes.differs_only_at(old @scenes, id) and identical(@scenes.row(id), old scene)
  claim has_only_grown(@knowers, old @knowers)
  claim has_cause_for_each(@knowers, old @knowers, @scenes, @openings)
  claim @are_readers_listed(id)
  claim if (old self).has_complete_lists() { @has_complete_lists() }
  claim every words: Text {
    if has_words(old @scenes, id, words)
        or has_words(@scenes, id, words)
        or lists_cut_readers(old @knowers, old @scenes, @openings, words) {
      lists_cut_readers(@knowers, @scenes, @openings, words)
    }
  } by {
    other_words_stay_listed(old @knowers, old @scenes, @scenes, @openings, id, words)
  }

  earlier_words = @words_in(id)
  match take scene {
    some(written) => @scenes.put(id, written)
    none => @scenes.remove(id)
  }

  spec unchanged = @knowers
  @list_cut_readers(script.distinct(earlier_words + @words_in(id)))
  spec halfway = @knowers
  @list_readers(id)
  proof cut_readers_stay_listed(unchanged, @knowers, @scenes, @openings)
  proof cut_readers_stay_listed(halfway, @knowers, @scenes, @openings)
}

// Lists everyone who has been given a line that this scene now tags. That's needed when an actor
// opens it, and also when a writer saves it, since a line may be tagged after it has been read.
fn State.list_readers(edit self, scene_id: Str) {
  claim identical(self, State { ..old self, knowers: @knowers })
  claim has_only_grown(@knowers, old @knowers)
  claim has_cause_for_each(@knowers, old @knowers, @scenes, @openings)
  claim @are_readers_listed(scene_id)
  claim every key: (Text, Text, Text) {
    if key.0 == scene_id
        and @openings.row(key) is some(opening)
        and @scenes.row(scene_id) is some(scene) {
      is_listed(@knowers, key.1, opening, scene.script.lines)
    }
  }

  written = (@scenes.get(scene_id) else return).script
  openings = @openings.all().under(scene_id).to_list()
  for done, (key, opening) in openings {
    invariant has_only_grown(@knowers, old @knowers)
    invariant has_cause_for_each(@knowers, old @knowers, @scenes, @openings)
    invariant every i in 0..done {
      is_listed(@knowers, openings[i].0.1, openings[i].1, written.lines)
    }

    list_reader(edit @knowers, key.1, opening, scene_id, written)
  }
}

fn list_reader(
  edit knowers: Knowers,
  actor_id: Str,
  opening: Opening,
  scene_id: Str,
  written: Script,
) {
  claim has_only_grown(knowers, old knowers)
  claim is_listed(knowers, actor_id, opening, written.lines)
  claim every key: (Text, Text) {
    if (old knowers).row(key) is none and knowers.row(key) is some(entry) {
      key.1 == actor_id
        and entry.source is :line(evidence)
        and evidence.scene_id == scene_id
        and any line in written.lines {
          line.text == evidence.text
            and line.secrets.has(key.0)
            and masking.has_line(opening.sides, line.id, line.text)
        }
    }
  }

  for line in written.lines {
    given = masking.find_line(opening.sides, line.id, line.text) else continue
    evidence = Evidence { scene_id, label: written.label(), text: line.text, reason: given.reason }
    add_to_lists(edit knowers, line.secrets, actor_id, Knower {
      since: opening.at,
      source: :line(evidence),
    })
  }
}

// A writer has had the run of every script, and doesn't forget that on becoming an actor. Call this
// just before their role is changed.
pub fn State.list_former_writer(edit self, _showrunner: Staff, tx: saved_state.Tx, person_id: Str) {
  proved require tx.members.get(person_id) is some(member)
    and member.role >= Role.writer.rank()
    and not member.invited
  claim @is_on_every_list(person_id)

  knower = Knower { since: tx.now, source: :writers_room }
  add_to_lists(edit @knowers, @secrets.all().keys(), person_id, knower)
}

// Someone who is already on a list keeps the entry that they have.
fn add_to_lists(edit knowers: Knowers, secret_ids: [Text], person_id: Str, knower: Knower) {
  claim has_only_grown(knowers, old knowers)
  claim every secret_id in secret_ids { knowers.has((secret_id, person_id)) }
  claim every key: (Text, Text) {
    if (old knowers).row(key) is none and knowers.row(key) is some(entry) {
      secret_ids.has(key.0) and key.1 == person_id and identical(entry, knower)
    }
  }

  for secret_id in secret_ids {
    if not knowers.has((secret_id, person_id)) { knowers.insert((secret_id, person_id), knower) }
  }
}

// ## What the rules ask

spec fn has_only_grown(knowers: Knowers, earlier: Knowers) -> Bool {
  identical(knowers.origin(), earlier.origin()) and every key: (Text, Text) {
    if earlier.row(key) is not none { identical(knowers.row(key), earlier.row(key)) }
  }
}

// The invariants keep this true of the whole store, and `pages` relies on it.
spec fn State.has_complete_lists(self) -> Bool {
  every key: (Text, Text, Text) {
    if @openings.row(key) is some(opening) { @is_reader_listed(key.0, key.1, opening) }
  }
}

pub spec fn State.is_on_every_list(self, person_id: Str) -> Bool {
  every id: Text {
    if @secrets.row(id) is not none { @knowers.has((id, person_id)) }
  }
}

pub proof fn a_new_store_has_complete_lists() { claim State {}.has_complete_lists() }

// Whether the actor is on the list of each secret that this opening gave away.
fn is_listed(knowers: Knowers, actor_id: Str, opening: Opening, lines: [Line]) -> Bool {
  lines.all(line => is_listed_for(knowers, actor_id, opening, line))
}

fn is_listed_for(knowers: Knowers, actor_id: Str, opening: Opening, line: Line) -> Bool {
  not masking.has_line(opening.sides, line.id, line.text)
    or line.secrets.all(secret_id => knowers.has((secret_id, actor_id)))
}

fn State.is_reader_listed(self, scene_id: Str, actor_id: Str, opening: Opening) -> Bool {
  scene = @scenes.get(scene_id) else return true
  is_listed(@knowers, actor_id, opening, scene.script.lines)
}

fn State.are_readers_listed(self, scene_id: Str) -> Bool {
  openings = @openings.all().under(scene_id).to_list()
  openings.all(((key, opening)) => @is_reader_listed(scene_id, key.1, opening))
}

// Whether the actor has opened the line that the evidence names, and it gives the secret away.
fn State.has_read(self, actor_id: Str, secret_id: Str, evidence: Evidence) -> Bool {
  claim result == was_told(@scenes, @openings, actor_id, secret_id, evidence)

  @openings_by(actor_id, evidence.scene_id).any(opening => {
    masking.shown_lines(opening.sides).any(given => {
      given.text == evidence.text and is_revealing(@scenes, evidence.scene_id, given, secret_id)
    })
  })
}

fn is_revealing(scenes: Scenes, scene_id: Str, given: ShownLine, secret_id: Str) -> Bool {
  claim result == gives_away(scenes, scene_id, given, secret_id)

  if is_cut(scenes, scene_id, given) { return secrets_told_by(scenes, given.text).has(secret_id) }
  scenes.get(scene_id) is some(scene) and scene.script.lines.any(line => {
    line.id == given.id and line.text == given.text and line.secrets.has(secret_id)
  })
}

// Each entry that's been added names a line that its actor has opened, and that tells its secret.
spec fn has_cause_for_each(
  knowers: Knowers,
  earlier: Knowers,
  scenes: Scenes,
  openings: Openings,
) -> Bool {
  every key: (Text, Text) {
    if earlier.row(key) is none and knowers.row(key) is some(entry) {
      entry.source is :line(evidence) and was_told(scenes, openings, key.1, key.0, evidence)
    }
  }
}

spec fn was_told(
  scenes: Scenes,
  openings: Openings,
  actor_id: Str,
  secret_id: Str,
  evidence: Evidence,
) -> Bool {
  any given: ShownLine {
    was_given(openings, evidence.scene_id, actor_id, given)
      and given.text == evidence.text
      and gives_away(scenes, evidence.scene_id, given, secret_id)
  }
}

// A line that's still there speaks for itself. Once it's been cut, any line with its words does.
spec fn gives_away(scenes: Scenes, scene_id: Str, given: ShownLine, secret_id: Str) -> Bool {
  if not is_still_in(scenes, scene_id, given) { return is_tagged(scenes, given.text, secret_id) }
  scenes.row(scene_id) is some(scene) and any line in scene.script.lines {
    line.id == given.id and line.text == given.text and line.secrets.has(secret_id)
  }
}
