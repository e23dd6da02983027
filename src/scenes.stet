// Writing scenes, and reading them with nothing masked.
import calls { Edit, Seen }
import server/backend { Staff, Tx }
import ../share/masking { SideLine }
import ../share/parts { Player }
import ../share/script { Script }
import ./account
import ./crew
import ./state { Answers, Scene, State }

pub data WrittenScene { id: Text, script: Script, edited_by: Text, edited_at: Moment }

export query one(writer: Staff, db: State, id: Text) -> WrittenScene {
  Scene { script: written, edited_by, edited_at } = db.scene(writer, id)
  WrittenScene { id, script: written, edited_by: account.name_of(db, edited_by), edited_at }
}

pub data PastOpening { person: Player, at: Moment, sides: List<SideLine> }

// Each version of the scene that anyone has opened. Each person's are together, oldest first.
export query openings(writer: Staff, db: State, id: Text) -> List<PastOpening> {
  db.openings_of(writer, id).map(((person_id, opening)) => PastOpening {
    person: crew.person(db, writer, person_id),
    at: opening.at,
    sides: opening.sides,
  })
}

// The ids of the secrets that other scenes tag these words with. The words are in the form that
// `wording.of` gives, and `id` is none for a new scene.
export query tags_elsewhere(
  writer: Staff,
  db: State,
  id: Text?,
  words: List<Text>,
) -> Map<Text, List<Text>> {
  db.tags_outside(writer, id, Set.of(words))
}

pub data SceneNumber { episode: script.Number, number: script.Number }

// A guess for the next scene, which follows the last one of the last episode.
export query next_number(writer: Staff, db: State) -> SceneNumber {
  last = db.last_scene(writer) else return SceneNumber { episode: 1, number: 1 }
  SceneNumber { episode: last.episode, number: script.Number.of(last.number + 1) else 1 }
}

export mutation add(
  writer: Staff,
  edit db: State,
  edit tx: Tx,
  written: Script,
  answers: Answers = Map(),
) -> Text {
  id = tx.new_id()
  save(writer, edit db, tx, id, written, answers)
  id
}

export mutation rewrite(
  writer: Staff,
  edit db: State,
  edit tx: Tx,
  id: Text,
  change: Edit<Script>,
  answers: Answers = Map(),
) -> Script {
  saved = db.scene(writer, id).script
  rewritten = change.over(saved)
  if rewritten != saved { save(writer, edit db, tx, id, rewritten, answers) }
  rewritten
}

export mutation remove(
  writer: Staff,
  edit db: State,
  id: Text,
  seen: Seen<Script>,
  answers: Answers = Map(),
) {
  seen.check_unchanged(db.scene(writer, id).script)
  db.remove_scene(writer, id, answers)
}

fn save(writer: Staff, edit db: State, tx: Tx, id: Str, written: Script, answers: Answers) {
  check_lines(written)
  scene = Scene { script: written, edited_by: tx.user_id, edited_at: tx.now }
  db.put_scene(writer, id, scene, answers)
}

fn check_lines(written: Script) {
  if written.lines.is_empty() and not written.is_draft {
    fail calls.invalid("Write at least one line, or keep the scene as a draft.")
  }

  if written.lines.size > script.max_lines {
    fail calls.invalid("A scene can have up to {script.max_lines} lines. Split this one in two.")
  }

  if Set.of(written.lines.map(line => line.id)).size < written.lines.size {
    fail calls.invalid("Two lines have the same id. Delete the newer one, and write it again.")
  }

  if has_repeats(written.silent) or written.lines.any(line => has_repeats(line.secrets)) {
    fail calls.invalid("A character or a secret is listed twice. Remove one of them.")
  }
}

fn has_repeats(ids: [Text]) -> Bool { Set.of(ids).size < ids.size }
