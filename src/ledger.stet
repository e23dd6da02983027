// Putting people on the secrets' lists. Nothing here, or anywhere else, takes them off.
part of state

// Earlier releases followed fewer of the lines that were read, so each start lists anyone whom they
// missed. A cut line's readers wait for the next save of its words, when there's a writer to ask.
pub fn State.catch_up(edit self) {
  claim @lists_all_readers()
  claim every key: (Text, Text) {
    if (old @knowers).row(key) is none and @knowers.row(key) is not none {
      has_read_its_tag(@scenes, @openings, key.1, key.0)
    }
  }

  tagged = Set.of(all_tagged_words(@scenes))
  found = disclosures(@scenes, @openings, tagged)
  @enter_disclosures(found.filter(it => not it.is_cut))
  prove every words in tagged { lists_readers_of(@knowers, @scenes, @openings, words) } by {
    @disclosures_cover(found, words)
  }
}

// Lists each of these readers, for each secret that their line gives away now.
fn State.enter_disclosures(edit self, found: [Disclosure]) {
  proved require every disclosure in found { is_sound(@scenes, @openings, disclosure) }
  claim identical(self, State { ..old self, knowers: @knowers })
  claim has_only_grown(@knowers, old @knowers)
  claim has_cause_for_each(@knowers, old @knowers, @scenes, @openings, @verdicts)
  claim every disclosure in found { is_entered(@knowers, @verdicts, disclosure) }
  claim every key: (Text, Text) {
    if (old @knowers).row(key) is none and @knowers.row(key) is not none {
      any it in found {
        it.reading.person_id == key.1 and it.counts_for(key.0, @verdicts)
      }
    }
  }

  for done, disclosure in found {
    invariant has_only_grown(@knowers, old @knowers)
    invariant has_cause_for_each(@knowers, old @knowers, @scenes, @openings, @verdicts)
    invariant every i in 0..done { is_entered(@knowers, @verdicts, found[i]) }

    reading = disclosure.reading
    secret_ids = disclosure.given_away(@verdicts)
    if secret_ids.all(id => @knowers.has((id, reading.person_id))) { continue }
    add_to_lists(edit @knowers, secret_ids, reading.person_id, entry_for(@scenes, reading))
  }
}

fn entry_for(scenes: Scenes, reading: Reading) -> Knower {
  Reading { scene_id, at, line, .. } = reading
  label = label_of(scenes, scene_id)
  evidence = Evidence { scene_id, label, text: line.text, reason: line.reason }
  Knower { since: at, source: :line(evidence) }
}

fn label_of(scenes: Scenes, id: Str) -> Text {
  scenes.get(id)?.script.label() else "a deleted scene"
}

// Lists someone for each secret in the copy that they've just opened.
fn list_on_opening(
  edit knowers: Knowers,
  person_id: Str,
  opening: Opening,
  scene_id: Str,
  written: Script,
) {
  claim has_only_grown(knowers, old knowers)
  claim is_listed_for_exact_text(knowers, person_id, opening, written.lines)
  claim every given in masking.shown_lines(opening.sides) {
    is_listed_for_each_tag(knowers, person_id, given, written.lines)
  }

  claim every key: (Text, Text) {
    if (old knowers).row(key) is none and knowers.row(key) is some(entry) {
      key.1 == person_id
        and entry.source is :line(evidence)
        and evidence.scene_id == scene_id
        and any given in masking.shown_lines(opening.sides) {
          given.text == evidence.text
            and any line in written.lines { is_same_line(line, given) and line.secrets.has(key.0) }
        }
    }
  }

  shown = masking.shown_lines(opening.sides)
  for done, given in shown {
    invariant has_only_grown(knowers, old knowers)
    invariant every i in 0..done {
      is_listed_for_each_tag(knowers, person_id, shown[i], written.lines)
    }

    tags = tags_among(written.lines, given) else panic("the opening is of these lines")
    evidence = Evidence { scene_id, label: written.label(), text: given.text, reason: given.reason }
    add_to_lists(edit knowers, tags, person_id, Knower {
      since: opening.at,
      source: :line(evidence),
    })
  }
}

// A writer has had the run of every script, and doesn't forget that on joining the cast or the
// crew. Call this just before their role is changed.
pub fn State.list_former_writer(edit self, _showrunner: Staff, tx: saved_state.Tx, person_id: Str) {
  proved require tx.members.get(person_id) is some(member)
    and member.role >= Role.writer.rank()
    and not member.invited
  claim @is_on_every_list(person_id)

  knower = Knower { since: tx.now, source: :writers_room }
  add_to_lists(edit @knowers, @secrets.all().keys(), person_id, knower)
}

pub fn State.list_by_hand(
  edit self,
  writer: Staff,
  tx: saved_state.Tx,
  secret_id: Str,
  person_id: Str,
  day: time.Date,
  note: HowNote,
) {
  claim succeeds
    == (@secrets.row(secret_id) is not none
      and tx.members.get(person_id)?.role == Role.actor.rank()
      and day <= calendar.today(tx.now)
      and not (old self).is_on_list(secret_id, person_id))
  claim if succeeds {
    @knowers.row((secret_id, person_id)) is some(entry)
      and entry.source is :by_hand(report)
      and report.note == note
  }

  claim @knowers.differs_only_at(old @knowers, (secret_id, person_id))
  claim identical(self, State { ..old self, knowers: @knowers })

  _ = @secret(writer, secret_id)
  if tx.members.get(person_id)?.role != Role.actor.rank() {
    fail calls.invalid("That person isn't in the cast or the crew any more.", field: "actor_id")
  }

  if @knowers.has((secret_id, person_id)) {
    fail calls.invalid("They're already on this list.", field: "actor_id")
  }

  if day > calendar.today(tx.now) {
    fail calls.invalid("Choose today or an earlier day.", field: "day")
  }

  source = Source.by_hand(Report { writer_id: tx.user_id, note })
  @knowers.insert((secret_id, person_id), Knower { since: calendar.start_of(day), source })
}

// Someone who is already on a list keeps the entry that they have.
fn add_to_lists(edit knowers: Knowers, secret_ids: [Text], person_id: Str, knower: Knower) {
  claim has_only_grown(knowers, old knowers)
  claim every secret_id in secret_ids { knowers.has((secret_id, person_id)) }
  claim every key: (Text, Text) {
    if (old knowers).row(key) is none and knowers.row(key) is some(entry) {
      secret_ids.has(key.0) and key.1 == person_id and identical(entry, knower)
    }
  }

  for secret_id in secret_ids {
    if not knowers.has((secret_id, person_id)) { knowers.insert((secret_id, person_id), knower) }
  }
}

fn State.is_on_any_list(self, person_id: Str) -> Bool {
  claim result == (any id: Text { @secrets.row(id) is not none and @is_on_list(id, person_id) })

  @secrets.all().keys().any(id => @knowers.has((id, person_id)))
}

// ## For the claims

pub spec fn State.is_on_list(self, secret_id: Str, person_id: Str) -> Bool {
  @knowers.row((secret_id, person_id)) is not none
}

pub spec fn State.is_on_every_list(self, person_id: Str) -> Bool {
  every id: Text {
    if @secrets.row(id) is not none { @knowers.has((id, person_id)) }
  }
}

spec fn has_only_grown(knowers: Knowers, earlier: Knowers) -> Bool {
  identical(knowers.origin(), earlier.origin()) and every key: (Text, Text) {
    if earlier.row(key) is not none { identical(knowers.row(key), earlier.row(key)) }
  }
}

spec fn is_entered(knowers: Knowers, verdicts: Verdicts, disclosure: Disclosure) -> Bool {
  every id in disclosure.secret_ids {
    if disclosure.counts_for(id, verdicts) { knowers.has((id, disclosure.reading.person_id)) }
  }
}

spec fn is_listed_for_each_tag(
  knowers: Knowers,
  person_id: Str,
  given: ShownLine,
  lines: [Line],
) -> Bool {
  every line in lines {
    if is_same_line(line, given) {
      every id in line.secrets { knowers.has((id, person_id)) }
    }
  }
}
