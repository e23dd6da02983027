// A cut line may have been moved, or may only have the same words as a tagged one. The app can't
// tell which, so a change that would list its readers has to bring a writer's answer.
part of state

// Someone who read a cut line, and whom nothing else puts on this secret's list.
pub data Doubt { reading: Reading, secret_id: Text }

// `actor_ids` has the people whom the writer was asked about. If anyone else has read the line
// since, the writer is asked again.
pub data Answer { verdict: Verdict, actor_ids: List<Text> }

// Each is under its question's id.
pub type Answers = Map<Text, Answer>

// There's one question for each cut line and secret. Its id is a hash, since the longest scene
// leaves no room in a request to repeat its words.
pub fn Doubt.question_id(self) -> Text { id_of(subject_of(@reading, @secret_id)) }

fn id_of(subject: Subject) -> Text {
  (scene_id, line_id, words, secret_id) = subject
  codec.hex(sha256.sha256("{scene_id} {line_id} {secret_id} {words}"))
}

fn subject_of(reading: Reading, secret_id: Str) -> Subject {
  (reading.scene_id, reading.line.id, wording.of(reading.line.text), secret_id)
}

fn doubts_in(found: [Disclosure], knowers: Knowers, verdicts: Verdicts) -> List<Doubt> {
  certain = Set.of(found.flat_map(certain_entries))
  var doubts = List<Doubt>()
  for Disclosure { reading, secret_ids, .. } in found {
    for secret_id in secret_ids {
      entry = (copy secret_id, copy reading.actor_id)
      if knowers.has(entry) or certain.has(entry) { continue }
      if verdicts.get(subject_of(reading, secret_id)) is some(:coincidence) { continue }
      doubts.push(Doubt { reading, secret_id })
    }
  }

  doubts
}

// The secrets and the actor that a tag on the very line brings together.
fn certain_entries(disclosure: Disclosure) -> List<(Text, Text)> {
  if disclosure.is_cut { return [] }
  disclosure.secret_ids.map(id => (copy id, copy disclosure.reading.actor_id))
}

fn record_answers(edit verdicts: Verdicts, doubts: [Doubt], answers: Answers) {
  for doubt in doubts {
    verdict = verdict_for(doubt, answers)
      else fail calls.invalid("Say whether each cut line is the one that's tagged.")
        .with_code("unanswered")

    verdicts.put(subject_of(doubt.reading, doubt.secret_id), verdict)
  }
}

fn verdict_for(doubt: Doubt, answers: Answers) -> Verdict? {
  answer = try answers.get(doubt.question_id())
  if answer.actor_ids.has(doubt.reading.actor_id) { answer.verdict } else { none }
}

// The ids of the secrets that the reading is known to have given away.
fn Disclosure.given_away(self, verdicts: Verdicts) -> List<Text> {
  @secret_ids.filter(
    id => not @is_cut or verdicts.get(subject_of(@reading, id)) is some(:same_line)
  )
}

// Whether the reader is on each secret's list, but for any that a writer has called a coincidence.
fn Disclosure.is_settled(self, knowers: Knowers, verdicts: Verdicts) -> Bool {
  @secret_ids.all(id => {
    knowers.has((id, @reading.actor_id))
      or (@is_cut and verdicts.get(subject_of(@reading, id)) is some(:coincidence))
  })
}
