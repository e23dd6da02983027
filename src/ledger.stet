// Putting people on the secrets' lists. Nothing here, or anywhere else, takes them off.
part of state

// Saves a scene or deletes it, and lists whoever has read a line that now gives a secret away. It
// fails if a cut line raises a question that has no answer, and nothing is saved then.
fn State.set_scene(edit self, id: Str, take scene: Scene?, answers: Answers) {
  claim identical(self, State {
    ..old self,
    scenes: @scenes,
    knowers: @knowers,
    verdicts: @verdicts,
  })

  claim @scenes.differs_only_at(old @scenes, id) and identical(@scenes.row(id), old scene)
  claim has_only_grown(@knowers, old @knowers)
  claim keeps_coincidences(@verdicts, old @verdicts)
  claim has_cause_for_each(@knowers, old @knowers, @scenes, @openings, @verdicts)
  claim if succeeds and (old self).lists_all_readers() { @lists_all_readers() }
  claim if succeeds {
    every words in (old self).words_in(id) + @words_in(id) {
      settles_readers_of(@knowers, @verdicts, @scenes, @openings, words)
    }
  }

  // The harm is a wrong name. Whoever is added has read a tagged line, or is named in this very
  // save's answer of "Same line".
  claim every key: (Text, Text) {
    if (old @knowers).row(key) is none and @knowers.row(key) is not none {
      has_read_its_tag(@scenes, @openings, key.1, key.0) or says_same_line(answers, key.1, key.0)
    }
  }

  claim if fails {
    any doubt: Doubt {
      is_real(doubt, old @knowers, old @verdicts, @scenes, @openings)
        and not is_answered(doubt, answers)
    }
  }

  spec before = self
  found = @replace_scene(id, scene)
  @settle(found, answers)
  prove every words in before.words_in(id) + @words_in(id) {
    settles_readers_of(@knowers, @verdicts, @scenes, @openings, words)
      and lists_readers_of(@knowers, @scenes, @openings, words)
  } by {
    @disclosures_cover(found, words)
  }

  proof readers_stay_listed(before.knowers, @knowers, @scenes, @openings)
  prove every words: Text {
    if lists_readers_of(before.knowers, before.scenes, @openings, words) {
      lists_readers_of(@knowers, @scenes, @openings, words)
    }
  } by {
    other_words_stay_listed(before.knowers, before.scenes, @scenes, @openings, id, words)
  }
}

// The first half of `set_scene`. Returns the readings that the change may bear on.
fn State.replace_scene(edit self, id: Str, take scene: Scene?) -> List<Disclosure> {
  claim identical(self, State { ..old self, scenes: @scenes })
  claim @scenes.differs_only_at(old @scenes, id) and identical(@scenes.row(id), old scene)
  claim every disclosure in result { is_sound(@scenes, @openings, disclosure) }
  claim every words in (old self).words_in(id) + @words_in(id) {
    has_each_disclosure(result, @scenes, @openings, words)
  }

  earlier_words = @words_in(id)
  match take scene {
    some(written) => @scenes.put(id, written)
    none => @scenes.remove(id)
  }

  disclosures(@scenes, @openings, Set.of(earlier_words + @words_in(id)))
}

// The second half, which records the answers and then lists the readers.
fn State.settle(edit self, found: [Disclosure], answers: Answers) {
  proved require every disclosure in found { is_sound(@scenes, @openings, disclosure) }
  claim identical(self, State { ..old self, knowers: @knowers, verdicts: @verdicts })
  claim has_only_grown(@knowers, old @knowers)
  claim keeps_coincidences(@verdicts, old @verdicts)
  claim has_cause_for_each(@knowers, old @knowers, @scenes, @openings, @verdicts)
  claim if succeeds {
    every disclosure in found { is_settled(@knowers, @verdicts, disclosure) }
  }

  claim every key: (Text, Text) {
    if (old @knowers).row(key) is none and @knowers.row(key) is not none {
      is_certain(found, key.1, key.0) or says_same_line(answers, key.1, key.0)
    }
  }

  claim if fails {
    any doubt: Doubt {
      is_real(doubt, old @knowers, old @verdicts, @scenes, @openings)
        and not is_answered(doubt, answers)
    }
  }

  record_answers(edit @verdicts, doubts_in(found, @knowers, @verdicts), answers)
  @enter_disclosures(found)
}

// Earlier releases followed fewer of the lines that were read, so each start lists anyone whom they
// missed. A cut line's readers wait for the next save of its words, when there's a writer to ask.
pub fn State.catch_up(edit self) {
  claim @lists_all_readers()
  claim every key: (Text, Text) {
    if (old @knowers).row(key) is none and @knowers.row(key) is not none {
      has_read_its_tag(@scenes, @openings, key.1, key.0)
    }
  }

  tagged = Set.of(all_tagged_words(@scenes))
  found = disclosures(@scenes, @openings, tagged)
  @enter_disclosures(found.filter(it => not it.is_cut))
  prove every words in tagged { lists_readers_of(@knowers, @scenes, @openings, words) } by {
    @disclosures_cover(found, words)
  }
}

// Lists each of these readers, for each secret that their line gives away now.
fn State.enter_disclosures(edit self, found: [Disclosure]) {
  proved require every disclosure in found { is_sound(@scenes, @openings, disclosure) }
  claim identical(self, State { ..old self, knowers: @knowers })
  claim has_only_grown(@knowers, old @knowers)
  claim has_cause_for_each(@knowers, old @knowers, @scenes, @openings, @verdicts)
  claim every disclosure in found { is_entered(@knowers, @verdicts, disclosure) }
  claim every key: (Text, Text) {
    if (old @knowers).row(key) is none and @knowers.row(key) is not none {
      any it in found {
        it.reading.actor_id == key.1 and it.counts_for(key.0, @verdicts)
      }
    }
  }

  for done, disclosure in found {
    invariant has_only_grown(@knowers, old @knowers)
    invariant has_cause_for_each(@knowers, old @knowers, @scenes, @openings, @verdicts)
    invariant every i in 0..done { is_entered(@knowers, @verdicts, found[i]) }

    reading = disclosure.reading
    secret_ids = disclosure.given_away(@verdicts)
    if secret_ids.all(id => @knowers.has((id, reading.actor_id))) { continue }
    add_to_lists(edit @knowers, secret_ids, reading.actor_id, entry_for(@scenes, reading))
  }
}

fn entry_for(scenes: Scenes, reading: Reading) -> Knower {
  Reading { scene_id, at, line, .. } = reading
  label = label_of(scenes, scene_id)
  evidence = Evidence { scene_id, label, text: line.text, reason: line.reason }
  Knower { since: at, source: :line(evidence) }
}

fn label_of(scenes: Scenes, id: Str) -> Text {
  scenes.get(id)?.script.label() else "a deleted scene"
}

// Lists someone for each secret in the copy that they've just opened.
fn list_on_opening(
  edit knowers: Knowers,
  actor_id: Str,
  opening: Opening,
  scene_id: Str,
  written: Script,
) {
  claim has_only_grown(knowers, old knowers)
  claim is_listed_for_exact_text(knowers, actor_id, opening, written.lines)
  claim every given in masking.shown_lines(opening.sides) {
    is_listed_for_each_tag(knowers, actor_id, given, written.lines)
  }

  claim every key: (Text, Text) {
    if (old knowers).row(key) is none and knowers.row(key) is some(entry) {
      key.1 == actor_id
        and entry.source is :line(evidence)
        and evidence.scene_id == scene_id
        and any given in masking.shown_lines(opening.sides) {
          given.text == evidence.text
            and any line in written.lines { is_same_line(line, given) and line.secrets.has(key.0) }
        }
    }
  }

  shown = masking.shown_lines(opening.sides)
  for done, given in shown {
    invariant has_only_grown(knowers, old knowers)
    invariant every i in 0..done {
      is_listed_for_each_tag(knowers, actor_id, shown[i], written.lines)
    }

    tags = tags_among(written.lines, given) else panic("the opening is of these lines")
    evidence = Evidence { scene_id, label: written.label(), text: given.text, reason: given.reason }
    add_to_lists(edit knowers, tags, actor_id, Knower {
      since: opening.at,
      source: :line(evidence),
    })
  }
}

spec fn is_listed_for_each_tag(
  knowers: Knowers,
  actor_id: Str,
  given: ShownLine,
  lines: [Line],
) -> Bool {
  every line in lines {
    if is_same_line(line, given) {
      every id in line.secrets { knowers.has((id, actor_id)) }
    }
  }
}

// A writer has had the run of every script, and doesn't forget that on joining the cast or the
// crew. Call this just before their role is changed.
pub fn State.list_former_writer(edit self, _showrunner: Staff, tx: saved_state.Tx, person_id: Str) {
  proved require tx.members.get(person_id) is some(member)
    and member.role >= Role.writer.rank()
    and not member.invited
  claim @is_on_every_list(person_id)

  knower = Knower { since: tx.now, source: :writers_room }
  add_to_lists(edit @knowers, @secrets.all().keys(), person_id, knower)
}

pub fn State.list_by_hand(
  edit self,
  writer: Staff,
  tx: saved_state.Tx,
  secret_id: Str,
  actor_id: Str,
  day: time.Date,
  note: HowNote,
) {
  claim succeeds
    == (@secrets.row(secret_id) is not none
      and tx.members.get(actor_id)?.role == Role.actor.rank()
      and day <= calendar.today(tx.now)
      and not (old self).is_on_list(secret_id, actor_id))
  claim if succeeds {
    @knowers.row((secret_id, actor_id)) is some(entry)
      and entry.source is :by_hand(report)
      and report.note == note
  }

  claim @knowers.differs_only_at(old @knowers, (secret_id, actor_id))
  claim identical(self, State { ..old self, knowers: @knowers })

  _ = @secret(writer, secret_id)
  if tx.members.get(actor_id)?.role != Role.actor.rank() {
    fail calls.invalid("That person isn't in the cast or the crew any more.", field: "actor_id")
  }

  if @knowers.has((secret_id, actor_id)) {
    fail calls.invalid("They're already on this list.", field: "actor_id")
  }

  if day > calendar.today(tx.now) {
    fail calls.invalid("Choose today or an earlier day.", field: "day")
  }

  source = Source.by_hand(Report { writer_id: tx.user_id, note })
  @knowers.insert((secret_id, actor_id), Knower { since: calendar.start_of(day), source })
}

// Someone who is already on a list keeps the entry that they have.
fn add_to_lists(edit knowers: Knowers, secret_ids: [Text], person_id: Str, knower: Knower) {
  claim has_only_grown(knowers, old knowers)
  claim every secret_id in secret_ids { knowers.has((secret_id, person_id)) }
  claim every key: (Text, Text) {
    if (old knowers).row(key) is none and knowers.row(key) is some(entry) {
      secret_ids.has(key.0) and key.1 == person_id and identical(entry, knower)
    }
  }

  for secret_id in secret_ids {
    if not knowers.has((secret_id, person_id)) { knowers.insert((secret_id, person_id), knower) }
  }
}

// ## What the rules ask

spec fn has_only_grown(knowers: Knowers, earlier: Knowers) -> Bool {
  identical(knowers.origin(), earlier.origin()) and every key: (Text, Text) {
    if earlier.row(key) is not none { identical(knowers.row(key), earlier.row(key)) }
  }
}

pub spec fn State.is_on_list(self, secret_id: Str, person_id: Str) -> Bool {
  @knowers.row((secret_id, person_id)) is not none
}

fn State.is_on_any_list(self, person_id: Str) -> Bool {
  claim result == (any id: Text { @secrets.row(id) is not none and @is_on_list(id, person_id) })

  @secrets.all().keys().any(id => @knowers.has((id, person_id)))
}

pub spec fn State.is_on_every_list(self, person_id: Str) -> Bool {
  every id: Text {
    if @secrets.row(id) is not none { @knowers.has((id, person_id)) }
  }
}

// Whether each reader of these words is on their secrets' lists, or a writer has ruled that out.
fn State.are_words_settled(self, touched: Set<Text>) -> Bool {
  claim result == (every words in touched {
    settles_readers_of(@knowers, @verdicts, @scenes, @openings, words)
  })

  disclosures(@scenes, @openings, touched).all(it => it.is_settled(@knowers, @verdicts))
}

spec fn is_entered(knowers: Knowers, verdicts: Verdicts, disclosure: Disclosure) -> Bool {
  every id in disclosure.secret_ids {
    if disclosure.counts_for(id, verdicts) { knowers.has((id, disclosure.reading.actor_id)) }
  }
}

// Less than rule 5 asks, since this passes over a line that's been tidied since it was opened.
fn is_listed_for_exact_text(
  knowers: Knowers,
  actor_id: Str,
  opening: Opening,
  lines: [Line],
) -> Bool {
  lines.all(line => {
    not masking.has_line(opening.sides, line.id, line.text)
      or line.secrets.all(secret_id => knowers.has((secret_id, actor_id)))
  })
}

// Whether the actor has opened the line that the evidence names, and it gives the secret away.
fn State.has_read(self, actor_id: Str, secret_id: Str, evidence: Evidence) -> Bool {
  claim result == was_told(@scenes, @openings, @verdicts, actor_id, secret_id, evidence)

  lines = @lines_given(actor_id, evidence.scene_id)
  for done, given in lines {
    invariant every i in 0..done {
      lines[i].text != evidence.text
        or not gives_away(@scenes, @verdicts, evidence.scene_id, lines[i], secret_id)
    }

    if given.text == evidence.text
        and is_revealing(@scenes, @verdicts, evidence.scene_id, given, secret_id) {
      return true
    }
  }

  false
}

fn State.lines_given(self, actor_id: Str, scene_id: Str) -> List<ShownLine> {
  claim every line: ShownLine {
    result.has(line) == was_given(@openings, scene_id, actor_id, line)
  }

  @openings_by(actor_id, scene_id).flat_map(opening => masking.shown_lines(opening.sides))
}

fn is_revealing(
  scenes: Scenes,
  verdicts: Verdicts,
  scene_id: Str,
  given: ShownLine,
  secret_id: Str,
) -> Bool {
  claim result == gives_away(scenes, verdicts, scene_id, given, secret_id)

  if own_tags(scenes, scene_id, given) is some(tags) { return tags.has(secret_id) }
  words = wording.of(given.text)
  verdicts.get((scene_id, given.id, words, secret_id)) is some(:same_line)
    and secrets_told_by(scenes, Set.of([copy words])).get(words) is some(tags)
    and tags.has(secret_id)
}

// Each entry that's been added names a line that its actor has opened, and that tells its secret.
spec fn has_cause_for_each(
  knowers: Knowers,
  earlier: Knowers,
  scenes: Scenes,
  openings: Openings,
  verdicts: Verdicts,
) -> Bool {
  every key: (Text, Text) {
    if earlier.row(key) is none and knowers.row(key) is some(entry) {
      entry.source is :line(evidence)
        and was_told(scenes, openings, verdicts, key.1, key.0, evidence)
    }
  }
}

spec fn was_told(
  scenes: Scenes,
  openings: Openings,
  verdicts: Verdicts,
  actor_id: Str,
  secret_id: Str,
  evidence: Evidence,
) -> Bool {
  any given: ShownLine {
    was_given(openings, evidence.scene_id, actor_id, given)
      and given.text == evidence.text
      and gives_away(scenes, verdicts, evidence.scene_id, given, secret_id)
  }
}

// A cut line only gives a secret away if a writer has said that it's the one with the tag.
spec fn gives_away(
  scenes: Scenes,
  verdicts: Verdicts,
  scene_id: Str,
  given: ShownLine,
  secret_id: Str,
) -> Bool {
  may_give_away(scenes, scene_id, given, secret_id)
    and (is_still_in(scenes, scene_id, given)
      or verdicts.row(subject(scene_id, given, secret_id)) is some(:same_line))
}

// A line that's still there speaks for itself. Once it's been cut, any line with its words may be
// it.
spec fn may_give_away(scenes: Scenes, scene_id: Str, given: ShownLine, secret_id: Str) -> Bool {
  if not is_still_in(scenes, scene_id, given) {
    return is_tagged(scenes, wording.of_any(given.text), secret_id)
  }

  scenes.row(scene_id) is some(scene)
    and any line in scene.script.lines { is_same_line(line, given) and line.secrets.has(secret_id) }
}
