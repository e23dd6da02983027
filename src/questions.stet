// What a writer has to answer before a scene is saved or deleted.
import server/backend { Staff }
import ../share/parts { Player }
import ../share/script { Script }
import ../share/wording
import ./casting
import ./crew
import ./state { Preview, State }

// `scene` is its label. `speaker` is a name, or none for a direction or a deleted character.
pub data Quote { scene: Text, speaker: Text?, text: Text }

// Is this cut line the one that's tagged? If so, `people` go on the secret's list.
pub data Question { key id: Text, cut: Quote, people: List<Player> }

// The questions about one secret and one set of words, with the lines where those have its tag.
pub data Topic { secret_title: Text, tagged: List<Quote>, questions: List<Question> }

// `id` is none for a new scene.
export query before_saving(writer: Staff, db: State, id: Text?, written: Script) -> List<Topic> {
  topics(db, writer, db.preview(writer, id else "", written))
}

export query before_deleting(writer: Staff, db: State, id: Text) -> List<Topic> {
  topics(db, writer, db.preview(writer, id, none))
}

fn topics(db: State, writer: Staff, preview: Preview) -> List<Topic> {
  names = Map.of(casting.all_parts(db, writer), part => (copy part.id, Text(part.name)))
  var questions = Map<(Text, Text), Map<Text, Question>>()  // by words and secret, and then by id
  for doubt in preview.doubts {
    (id, reading) = (doubt.question_id(), doubt.reading)
    cut = quote(preview.labels[reading.scene_id], reading.line.speaker, reading.line.text, names)
    edit alike = questions.get_or_insert((wording.of(cut.text), doubt.secret_id), Map())
    edit question = alike.get_or_insert(id, Question { id, cut, people: [] })
    person = crew.person(db, writer, reading.person_id)
    if not question.people.has(person) { question.people.push(person) }
  }

  tagged = tagged_lines(preview.tagging, names)
  questions.map((topic, alike) => Topic {
    secret_title: db.secret(writer, topic.1).title,
    tagged: tagged[topic].keys(),
    questions: alike.values(),
  })
}

// By words and secret.
fn tagged_lines(scenes: [Script], names: Map<Text, Text>) -> Map<(Text, Text), Set<Quote>> {
  var found = Map<(Text, Text), Set<Quote>>()
  for written in scenes {
    for line in written.lines {
      for secret_id in line.secrets {
        edit quotes = found.get_or_insert((wording.of(line.text), secret_id), Set())
        _ = quotes.add(quote(written.label(), line.speaker, line.text, names))
      }
    }
  }

  found
}

fn quote(scene: Str, speaker_id: Text?, text: Str, names: Map<Text, Text>) -> Quote {
  Quote { scene, speaker: if speaker_id is some(id) { names.get(id) } else { none }, text }
}
