// The show that most tests start from, and the helpers that they share. A test begins on Monday
// 2027-03-01, just after 10:00 in Lagos. Steps in the editor are in editor_steps.tests. `play`,
// `signed_in` and `invited` are where Stet's guide says, in main, account and people.tests.
import calls { Edit, Seen }
import time
import server/scenarios { TestClient, wait }
import ../share/episodes { Typed }
import ../share/parts { Part }
import ../share/posts { Duties }
import ../share/script { Line, Script, Words }
import ./account { signed_in }
import ./people { invited }
import ./questions { Topic }
import ./state { Answer, Answers, Verdict }
import ./secrets { Details, Tracked }
import ./casting
import ./crew
import ./scenes
import ./sides

// Bisi plays Ada, Uche plays Mama and Femi plays Tunde. The texts are ids.
pub data Show {
  writer: TestClient,
  bisi: TestClient,
  uche: TestClient,
  femi: TestClient,
  bisi_id: Text,
  uche_id: Text,
  femi_id: Text,
  ada: Text,
  mama: Text,
  tunde: Text,
  alive: Text,
  will: Text,
}

pub fn new_show() -> Show {
  writer = signed_in("admin")
  ((bisi, bisi_id), (uche, uche_id), (femi, femi_id)) =
    (invited("Bisi"), invited("Uche"), invited("Femi"))
  ada = writer.send(Server.casting.add("Ada", bisi_id))
  mama = writer.send(Server.casting.add("Mama", uche_id))
  tunde = writer.send(Server.casting.add("Tunde", femi_id))
  alive = writer.send(Server.secrets.add(Details { title: "Chief is alive", notes: "" }))
  will = writer.send(Server.secrets.add(Details { title: "The will is forged", notes: "" }))
  Show { writer, bisi, uche, femi, bisi_id, uche_id, femi_id, ada, mama, tunde, alive, will }
}

pub fn date(text: Str) -> time.Date { time.Date.parse(text) else panic("that isn't a date") }

pub fn march(day: Int) -> time.Date { time.Date.of(2027, 3, day) else panic("March has 31 days") }

pub fn line(id: Int, speaker: Text?, text: Words, secret: Text? = none) -> Line {
  Line { id, speaker, text, secrets: if secret is some(tag) { [tag] } else { [] } }
}

// ## Scenes to start from

// Mama says both secrets. Ada has one of them as a cue, and Tunde has neither.
pub fn Show.parlour(self, number: script.Number = 1, day: Int = 3) -> Script {
  Script {
    episode: 12,
    number,
    heading: "INT. PARLOUR - NIGHT",
    shoots_on: march(day),
    lines: [
      line(1, none, "Rain on the zinc roof."),
      line(2, @tunde, "I will wait outside."),
      line(3, @mama, "I signed that will myself.", @will),
      line(4, @mama, "Your father is not dead.", @alive),
      line(5, @ada, "Then who did we bury?"),
    ],
  }
}

// Tunde's "Yes." is harmless here.
pub fn Show.tea(self) -> Script {
  Script { ..@parlour(), lines: [line(1, @mama, "Tea?"), line(2, @tunde, "Yes.")] }
}

// Here the same word gives away that Chief is alive.
pub fn Show.confession(self) -> Script {
  Script {
    ..@parlour(number: 2, day: 20),
    lines: [line(1, @mama, "Is he alive?"), line(2, @tunde, "Yes!", @alive)],
  }
}

// ## Writing

// Here and below, `saying` is the writer's answer to every question.
pub fn Show.write(self, written: Script, saying: Verdict? = none) -> Text {
  answers = @answers(Server.questions.before_saving(none, written), saying)
  @writer.send(Server.scenes.add(written, answers))
}

pub fn Show.script_of(self, id: Str) -> Script { copy @writer.send(Server.scenes.one(id)).script }

pub fn Show.rewrite(self, id: Str, saying: Verdict? = none, change: fn(edit Script)) {
  saved = @script_of(id)
  var rewritten = copy saved
  change(edit rewritten)
  answers = @answers(Server.questions.before_saving(id, rewritten), saying)
  _ = @writer.send(Server.scenes.rewrite(id, Edit.of(saved, rewritten), answers))
}

pub fn Show.delete(self, id: Str, saying: Verdict? = none) {
  answers = @answers(Server.questions.before_deleting(id), saying)
  @writer.send(Server.scenes.remove(id, Seen.of(@script_of(id)), answers))
}

pub fn Show.answers(self, asking: calls.ExportCall<List<Topic>>, saying: Verdict?) -> Answers {
  verdict = saying else return Map()
  Map.of(@writer.send(asking).flat_map(topic => topic.questions), question => {
    (copy question.id, Answer { verdict, person_ids: question.people.map(person => person.id) })
  })
}

// The names in the questions that a writer would be asked.
pub fn Show.asked_about(self, asking: calls.ExportCall<List<Topic>>) -> List<Text> {
  @writer.send(asking).flat_map(it => it.questions).flat_map(it => it.people).map(it => it.name)
}

// ## Casting

pub fn part_named(writer: TestClient, name: Str) -> Part {
  parts = writer.send(Server.casting.list())
  copy (parts.first_where(part => part.name == name) else panic("there's no such character"))
}

pub fn give_part(writer: TestClient, name: Str, actor_id: Text?) {
  writer.send(Server.casting.recast(Seen.of(part_named(writer, name)), actor_id))
}

// ## Crew

// The usual show, with Kemi as the director of episode 12. Returns her and her id too.
pub fn show_with_director() -> (Show, TestClient, Text) {
  (show, (kemi, kemi_id)) = (new_show(), invited("Kemi", :crew))
  _ = show.writer.send(assigning(show, kemi_id, "12"))
  (show, kemi, kemi_id)
}

pub fn duties_of(show: Show, id: Str) -> Duties {
  everyone = show.writer.send(Server.people.list())
  copy (everyone.first_where(it => it.id == id)?.duties else panic("they aren't crew"))
}

pub fn assigning(show: Show, id: Str, typed: Typed) -> calls.ExportCall<Duties> {
  change = Edit.of(duties_of(show, id), Duties { job: "Director", episodes: typed })
  Server.crew.assign(id, change)
}

pub fn clearing(id: Str, secret_id: Str, is_cleared: Bool = true) -> calls.ExportCall<()> {
  Server.crew.set_clearance(id, secret_id, is_cleared)
}

// A test that tries every route can't make up this call's arguments by itself.
pub fn ask_for_episodes(outsiders: [TestClient]) {
  change = Edit.of(Duties { job: "", episodes: "" }, Duties { job: "", episodes: "12" })
  for outsider in outsiders { _ = outsider.post_call(Server.crew.assign("nobody", change)) }
}

// ## Reading

// Opens a scene, and returns its lines' words, with "#" for each mask.
pub fn read_scene(person: TestClient, id: Str) -> List<Text> {
  person.send(Server.sides.open(id))
  pages = copy (person.send(Server.sides.one(id)).pages else panic("it has just been opened"))
  pages.lines.map(given => if given is :shown(line) { copy line.text } else { "#" })
}

pub const twist: Words = "Your father lives."

// Bisi opens a scene in which Mama says this with no tag, and a day passes. Returns the scene's id.
pub fn read_untagged(show: Show, text: Words = twist) -> Text {
  lines: List<Line> = [line(1, show.mama, text), line(2, show.ada, "Where?")]
  id = show.write(Script { ..show.parlour(), lines })
  _ = read_scene(show.bisi, id)
  wait(24h)
  id
}

// A later scene, in which this gives away that Chief is alive.
pub fn Show.tagged_elsewhere(self, text: Words = twist) -> Script {
  Script { ..@parlour(number: 2, day: 20), lines: [line(7, @tunde, text, @alive)] }
}

// Femi reads his harmless "Yes.", while the "Yes!" of a later scene is tagged. Returns both ids.
pub fn read_harmless_yes(show: Show) -> (Text, Text) {
  ids = (show.write(show.tea()), show.write(show.confession()))
  _ = read_scene(show.femi, ids.0)
  ids
}

// ## The lists

// A secret's own page and the list of them all have to agree.
fn Show.tracked(self, secret_id: Str) -> Tracked {
  secret = @writer.send(Server.secrets.one(secret_id))
  expect @writer.send(Server.secrets.list()).has(secret)
  secret
}

// The names on a secret's list, in the order that they found out. `in_full` adds the day, the scene
// and the line that told each.
pub fn Show.who_knows(self, secret_id: Str, in_full: Bool = false) -> List<Text> {
  @tracked(secret_id).known_by.map(insider => {
    if not in_full { return copy insider.person.name }
    :line(evidence) = insider.source else panic("no line told them")
    "{insider.person.name}, {time.date(insider.since)}, {evidence.label}, {evidence.text}"
  })
}

// Each name comes with the scene that will tell them, and why they get its line.
pub fn Show.who_will_learn(self, secret_id: Str) -> List<Text> {
  @tracked(secret_id).will_learn
    .map(it => "{it.reader.name}, {it.scene.label}, {it.giveaway.reason.name}")
}
