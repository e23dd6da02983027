// Takes random steps on the real server and on a plain model of the brief, and compares what each
// actor reads, who knows and who will learn. The model uses none of the app's code.
import server/scenarios { wait }
import ../share/script { Line, Script }
import ./casting { give_part }
import ./main { play }
import ./show { Show, march, new_show }
import ./sides { read_scene }
import ./secrets

with scenarios

// Actors, characters, secrets and lines are known by their positions.
type OneOfThree = Int where 0 <= it <= 2
type OneOfTwo = Int where 0 <= it <= 1
type Position = Int where 0 <= it <= 4
type Day = Int where 1 <= it <= 7

type Step =
  | open(OneOfThree)
  | everyone_opens
  | give_line(Position, OneOfThree?)
  | toggle_tag(Position, OneOfTwo)
  | reword(Position)
  | move_to_top(Position)
  | recast(OneOfThree, OneOfThree?)
  | reschedule(Day)
  | toggle_draft
  | next_day

const actor_names: List<Text> = ["Bisi", "Uche", "Femi"]
const character_names: List<Text> = ["Ada", "Mama", "Tunde"]

// No two lines ever have the same `words`.
data PlainLine { id: Int, speaker: Int?, words: Int, tags: List<Int> }

type Model {
  lines: List<PlainLine> = [
    PlainLine { id: 1, speaker: none, words: 1, tags: [] },
    PlainLine { id: 2, speaker: 2, words: 2, tags: [] },
    PlainLine { id: 3, speaker: 1, words: 3, tags: [1] },
    PlainLine { id: 4, speaker: 1, words: 4, tags: [0] },
    PlainLine { id: 5, speaker: 0, words: 5, tags: [] },
  ],
  players: List<Int?> = [0, 1, 2],
  today: Int = 1,
  shoots_on: Int = 3,
  is_draft: Bool = false,
  last_words: Int = 5,
  has_read: Set<(Int, Int)> = Set(),  // An actor, and a line's words.
  knows: Set<(Int, Int)> = Set(),     // An actor, and a secret.
}

fn Model.speaks(self, actor: Int, at: Int) -> Bool {
  @lines.get(at)?.speaker is some(character) and @players[character] == actor
}

fn Model.gets(self, actor: Int, at: Int) -> Bool {
  @lines[at].tags.is_empty() or @speaks(actor, at) or @speaks(actor, at + 1)
}

// Returns none if the actor can't open the scene.
fn Model.open(edit self, actor: Int) -> List<Text>? {
  is_cast = [0, 1, 2, 3, 4].any(at => @speaks(actor, at))
  if @is_draft or not is_cast or @today < @shoots_on - 3 or @today > @shoots_on + 1 { return none }
  var page = List<Text>()
  for at in 0..5 {
    if @gets(actor, at) { _ = @has_read.add((actor, @lines[at].words)) }
    page.push(if @gets(actor, at) { "Words {@lines[at].words}" } else { "#" })
  }

  page
}

fn Model.learn(edit self) {
  for (actor, words) in @has_read {
    for line in @lines {
      if line.words != words { continue }
      for tag in line.tags { _ = @knows.add((actor, tag)) }
    }
  }
}

fn Model.will_learn(self, actor: Int, secret: Int) -> Bool {
  not @is_draft
    and @today <= @shoots_on + 1
    and not @knows.has((actor, secret))
    and [0, 1, 2, 3, 4].any(at => @lines[at].tags.has(secret) and @gets(actor, at))
}

fn Model.as_script(self, show: Show) -> Script {
  (characters, secrets) =
    ([copy show.ada, copy show.mama, copy show.tunde], [copy show.alive, copy show.will])
  lines = @lines.map(line => Line {
    id: line.id,
    speaker: line.speaker.map(at => copy characters[at]),
    text: script.Words.of("Words {line.words}") else panic("that's short enough"),
    secrets: line.tags.map(at => copy secrets[at]),
  })

  Script { ..show.parlour(), shoots_on: march(@shoots_on), is_draft: @is_draft, lines }
}

fn open_both(edit model: Model, show: Show, id: Str, actor: Int) {
  client = copy [copy show.bisi, copy show.uche, copy show.femi][actor]
  match model.open(actor) {
    some(page) => expect read_scene(client, id) == page
    none => expect client.send(Server.sides.open(id)) fails e and e.kind is :forbidden | :not_found
  }
}

fn take_step(edit model: Model, show: Show, id: Str, step: Step) {
  match step {
    :open(actor) => open_both(edit model, show, id, actor)
    :everyone_opens => for actor in 0..3 { open_both(edit model, show, id, actor) }
    :give_line(at, character) => model.lines[at].speaker = character.map(it => Int(it))
    :toggle_tag(at, secret) => {
      edit tags = model.lines[at].tags
      if tags.has(secret) { tags.retain(tag => tag != secret) } else { tags.push(secret) }
    }
    :reword(at) => {
      model.last_words += 1
      model.lines[at].words = model.last_words
    }
    :move_to_top(at) => {
      line = model.lines.remove(at)
      model.lines.insert(0, line)
    }
    :recast(character, actor) => {
      model.players[character] = actor.map(it => Int(it))
      ids = [copy show.bisi_id, copy show.uche_id, copy show.femi_id]
      give_part(show.writer, character_names[character], actor.map(at => copy ids[at]))
    }
    :reschedule(day) => model.shoots_on = day
    :toggle_draft => model.is_draft = not model.is_draft
    :next_day => {
      model.today += 1
      wait(24h)
    }
  }

  model.learn()
  show.rewrite(id, written => { written = model.as_script(show) })
}

fn names_where(is_listed: fn(Int) -> Bool) -> List<Text> {
  [0, 1, 2].filter(actor => is_listed(actor)).map(actor => copy actor_names[actor]).sorted()
}

test "the server agrees with a plain model of the brief" (steps: [Step; 14]) {
  set_time_limit(2m)
  play(() => {
    show = new_show()
    var model = Model {}
    id = show.write(model.as_script(show))
    for step in steps {
      take_step(edit model, show, id, step)
      for secret, tracked in show.writer.send(Server.secrets.list()) {
        knowers = tracked.known_by.map(it => it.person.name)
        learners = tracked.will_learn.filter(it => it.reader.is_cast).map(it => it.reader.name)
        expect knowers.sorted() == names_where(actor => model.knows.has((actor, secret)))
        expect learners.sorted() == names_where(actor => model.will_learn(actor, secret))
      }
    }
  })
}
