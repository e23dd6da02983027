// A cut line may have been moved, or may only have the same words as a tagged one. The app can't
// tell which, so a change that would list its readers has to bring a writer's answer.
part of state

// Someone who read a cut line, and whom nothing else puts on this secret's list.
pub data Doubt { reading: Reading, secret_id: Text }

// `person_ids` has those whom the writer was asked about. If anyone else has read the line since,
// the writer is asked again.
pub data Answer { verdict: Verdict, person_ids: List<Text> }

// The field had this name before there were crew, and pages that are still open send it.
pub Answer is Json { person_ids as "actor_ids" }

// Each is under its question's id.
pub type Answers = Map<Text, Answer>

// There's one question for each cut line and secret. Its id is a hash, since the longest scene
// leaves no room in a request to repeat its words.
pub fn Doubt.question_id(self) -> Text { id_of(subject_of(@reading, @secret_id)) }

fn id_of(asked: Subject) -> Text {
  (scene_id, line_id, words, secret_id) = asked
  codec.hex(sha256.sha256("{scene_id} {line_id} {secret_id} {words}"))
}

fn subject_of(reading: Reading, secret_id: Str) -> Subject {
  claim result == subject(reading.scene_id, reading.line, secret_id)

  (reading.scene_id, reading.line.id, wording.of(reading.line.text), secret_id)
}

// An earlier release saved its answers with spaces in their words, and may have given several
// for what's now one cut line. If any was "Coincidence", that stands.
fn is_coincidence(verdicts: Verdicts, asked: Subject) -> Bool {
  claim result == is_ruled_out(verdicts, asked)

  verdicts.all().under((asked.0, asked.1)).to_list().any(((key, verdict)) => {
    verdict is :coincidence
      and key.3 == asked.3
      and (key.2 == asked.2 or wording.of(key.2) == asked.2)
  })
}

fn doubts_in(found: [Disclosure], knowers: Knowers, verdicts: Verdicts) -> List<Doubt> {
  claim every doubt in result { is_open(doubt, found, knowers, verdicts) }
  claim every doubt in result {
    any it in found {
      identical(it.reading, doubt.reading) and it.secret_ids.has(doubt.secret_id)
    }
  }

  claim every it in found {
    every secret_id in it.secret_ids {
      if is_open(Doubt { reading: it.reading, secret_id }, found, knowers, verdicts) {
        result.has(Doubt { reading: it.reading, secret_id })
      }
    }
  }

  certain = certain_entries(found)
  found.flat_map(it => it.doubts(certain, knowers, verdicts))
}

fn Disclosure.doubts(
  self,
  certain: Set<(Text, Text)>,
  knowers: Knowers,
  verdicts: Verdicts,
) -> List<Doubt> {
  claim every doubt: Doubt {
    result.has(doubt)
      == (doubt.reading == @reading
        and @secret_ids.has(doubt.secret_id)
        and not knowers.has((doubt.secret_id, @reading.person_id))
        and not certain.has((doubt.secret_id, @reading.person_id))
        and not is_ruled_out(verdicts, doubt.subject()))
  }

  @secret_ids
    .filter(
      id => not knowers.has((id, @reading.person_id)) and not certain.has((id, @reading.person_id))
    )
    .filter(id => not is_coincidence(verdicts, subject_of(@reading, id)))
    .map(secret_id => Doubt { reading: @reading, secret_id })
}

// The secrets and people that a tag on the very line brings together.
fn certain_entries(found: [Disclosure]) -> Set<(Text, Text)> {
  claim every key: (Text, Text) { result.has(key) == is_certain(found, key.1, key.0) }

  uncut = found.filter(it => not it.is_cut)
  Set.of(uncut.flat_map(it => it.secret_ids.map(id => (copy id, copy it.reading.person_id))))
}

fn record_answers(edit verdicts: Verdicts, doubts: [Doubt], answers: Answers) {
  proved require every doubt in doubts { verdicts.row(doubt.subject()) is not some(:coincidence) }
  claim keeps_coincidences(verdicts, old verdicts)
  claim succeeds == (every doubt in doubts { is_answered(doubt, answers) })
  claim if succeeds {
    every doubt in doubts {
      verdicts.row(doubt.subject()) == answers.get(id_of(doubt.subject()))?.verdict
    }
  }

  for doubt in doubts {
    verdict = verdict_for(doubt, answers)
      else fail calls.invalid("Nothing was changed, since a cut line needed an answer. Try again.")
        .with_code("unanswered")

    verdicts.put(subject_of(doubt.reading, doubt.secret_id), verdict)
  }
}

fn verdict_for(doubt: Doubt, answers: Answers) -> Verdict? {
  answer = try answers.get(doubt.question_id())
  if answer.person_ids.has(doubt.reading.person_id) { answer.verdict } else { none }
}

// The ids of the secrets that the reading is known to have given away.
fn Disclosure.given_away(self, verdicts: Verdicts) -> List<Text> {
  claim every id: Text { result.has(id) == @counts_for(id, verdicts) }

  @secret_ids.filter(id => {
    if not @is_cut { return true }
    asked = subject_of(@reading, id)
    verdicts.get(asked) is some(:same_line) and not is_coincidence(verdicts, asked)
  })
}

// Whether the reader is on each secret's list, but for any that a writer has called a coincidence.
fn Disclosure.is_settled(self, knowers: Knowers, verdicts: Verdicts) -> Bool {
  claim result == is_settled(knowers, verdicts, self)

  @secret_ids.all(id => {
    knowers.has((id, @reading.person_id))
      or (@is_cut and is_coincidence(verdicts, subject_of(@reading, id)))
  })
}

// ## For the claims

spec fn subject(scene_id: Str, line: ShownLine, secret_id: Str) -> Subject {
  (scene_id, line.id, wording.of_any(line.text), secret_id)
}

spec fn Doubt.subject(self) -> Subject { subject(@reading.scene_id, @reading.line, @secret_id) }

spec fn is_ruled_out(verdicts: Verdicts, asked: Subject) -> Bool {
  any words: Text {
    verdicts.row((asked.0, asked.1, words, asked.3)) is some(:coincidence)
      and (words == asked.2 or wording.of_any(words) == asked.2)
  }
}

spec fn is_settled(knowers: Knowers, verdicts: Verdicts, disclosure: Disclosure) -> Bool {
  Reading { scene_id, person_id, line, .. } = disclosure.reading
  every id in disclosure.secret_ids {
    knowers.has((id, person_id))
      or (disclosure.is_cut and is_ruled_out(verdicts, subject(scene_id, line, id)))
  }
}

spec fn Disclosure.counts_for(self, secret_id: Str, verdicts: Verdicts) -> Bool {
  asked = subject(@reading.scene_id, @reading.line, secret_id)
  @secret_ids.has(secret_id)
    and (not @is_cut
      or (verdicts.row(asked) is some(:same_line) and not is_ruled_out(verdicts, asked)))
}

spec fn is_open(doubt: Doubt, found: [Disclosure], knowers: Knowers, verdicts: Verdicts) -> Bool {
  not knowers.has((doubt.secret_id, doubt.reading.person_id))
    and not is_certain(found, doubt.reading.person_id, doubt.secret_id)
    and not is_ruled_out(verdicts, doubt.subject())
}

// Someone who isn't listed has read a cut line whose words are tagged, and that's no known
// coincidence.
spec fn is_real(
  doubt: Doubt,
  knowers: Knowers,
  verdicts: Verdicts,
  scenes: Scenes,
  openings: Openings,
) -> Bool {
  Reading { scene_id, person_id, line, .. } = doubt.reading
  was_given(openings, scene_id, person_id, line)
    and not is_still_in(scenes, scene_id, line)
    and may_give_away(scenes, scene_id, line, doubt.secret_id)
    and not knowers.has((doubt.secret_id, person_id))
    and not is_ruled_out(verdicts, doubt.subject())
}

spec fn is_answered(doubt: Doubt, answers: Answers) -> Bool {
  answers.get(id_of(doubt.subject())) is some(answer)
    and answer.person_ids.has(doubt.reading.person_id)
}

spec fn is_certain(found: [Disclosure], person_id: Str, secret_id: Str) -> Bool {
  any it in found {
    not it.is_cut and it.reading.person_id == person_id and it.secret_ids.has(secret_id)
  }
}

spec fn has_read_its_tag(
  scenes: Scenes,
  openings: Openings,
  person_id: Str,
  secret_id: Str,
) -> Bool {
  any scene_id: Text, line: ShownLine {
    was_given(openings, scene_id, person_id, line)
      and is_still_in(scenes, scene_id, line)
      and may_give_away(scenes, scene_id, line, secret_id)
  }
}

spec fn says_same_line(answers: Answers, person_id: Str, secret_id: Str) -> Bool {
  any asked: Subject {
    asked.3 == secret_id
      and answers.get(id_of(asked)) is some(answer)
      and answer.verdict is :same_line
      and answer.person_ids.has(person_id)
  }
}

spec fn keeps_coincidences(verdicts: Verdicts, earlier: Verdicts) -> Bool {
  identical(verdicts.origin(), earlier.origin()) and every asked: Subject {
    if earlier.row(asked) is some(:coincidence) { verdicts.row(asked) is some(:coincidence) }
  }
}

// What's been done for each of these disclosures has been done for all who read the words.
proof fn State.disclosures_cover(self, found: [Disclosure], words: Str) {
  require every it in found { is_sound(@scenes, @openings, it) }
  require has_each_disclosure(found, @scenes, @openings, words)
  claim if every it in found { is_settled(@knowers, @verdicts, it) } {
    settles_readers_of(@knowers, @verdicts, @scenes, @openings, words)
  }

  claim if every it in found { it.is_cut or is_entered(@knowers, @verdicts, it) } {
    lists_readers_of(@knowers, @scenes, @openings, words)
  }
}
