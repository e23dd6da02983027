// Takes random steps on the real server and on a plain model of the brief, and compares each
// person's scenes, who they're told is in them and what they read, what writers are asked, who
// knows since when, and who will learn from which scene. The model uses none of the app's code.
import calls { Edit, Seen }
import time
import unicode
import server/scenarios { TestClient, wait }
import ../share/episodes
import ../share/script { Line, Script }
import ./main { play }
import ./people
import ./questions { Topic }
import ./scenes
import ./secrets
import ./show { Show, assigning, clearing, give_part, march, read_scene, show_with_director }
import ./sides
import ./state { Answer, Answers, Verdict }

with scenarios

// People, characters, secrets, scenes and lines are known by their positions. A step's scene or
// line counts round, so it always finds one if there are any.
type OneOfThree = Int where 0 <= it <= 2
type OneOfFour = Int where 0 <= it <= 3
type OneOfTwo = Int where 0 <= it <= 1
type Position = Int where 0 <= it <= 4
type Day = Int where 1 <= it <= 7

// The words of one of the lines that the show starts with.
type OldWords = Int where 1 <= it <= 9

// How a line's words are typed, which makes no difference to who knows what.
data Typing {
  capitals: Capitals = :as_written,
  gap: Gap = :space,
  ending: Ending = :none_at_all,
  apostrophe: Apostrophe = :straight,
  has_separate_accents: Bool = false,
}

type Capitals = as_written | upper | lower

table Apostrophe | text: Str {
  straight       | "'"
  curly          | "’"
  left_out       | ""
}

table Gap    | text: Str {
  closed_up  | ""
  space      | " "
  two_spaces | "  "
  no_break   | "\u{a0}"
  new_line   | "\n"
  comma      | ", "
  dash       | "—"
}

table Ending  | text: Str {
  none_at_all | ""
  space       | " "
  full_stop   | "."
  outburst    | "?!"
  ellipsis    | "…"
  invisible   | "\u{200b}"
}

type LineStep =
  | give_to(OneOfThree?)
  | toggle_tag(OneOfTwo)
  | reword(OldWords?)
  | tidy(Typing)
  | retype
  | move_to_top
  | delete

// What one save makes of one of a scene's first lines. With so few words, they often meet.
data Redraft { is_retyped: Bool, words: OneOfThree, typing: Typing, tag: OneOfTwo? }

type SceneStep =
  | open(OneOfFour)
  | everyone_opens
  | add_line(Position, OneOfThree?, OneOfTwo?, OldWords?)
  | change_line(Position, LineStep)
  | redraft(List<Redraft>)
  | toggle_silent(OneOfThree)
  | reschedule(Day)
  | change_episode
  | toggle_draft
  | delete

type Step =
  | in_scene(Position, SceneStep)
  | add_scene(Day, OneOfThree, OneOfTwo)
  | recast(OneOfThree, OneOfThree?)
  | list_by_hand(OneOfFour, OneOfTwo, Day)
  | next_day

// The position counts round the crew, if there are any. A postponed scene shoots a week after that
// day, so that it may be sealed for the crew too.
type CrewStep =
  | toggle_clearance(Position, OneOfTwo)
  | toggle_episode(Position, OneOfTwo)
  | open(Position, Position)
  | postpone(Position, Day)
  | change_role(OneOfFour)

type AnyStep = story(Step) | crew(CrewStep)

// Kemi starts in the crew. Any of them may move between that and the cast.
const person_names: List<Text> = ["Bisi", "Uche", "Femi", "Kemi"]
const character_names: List<Text> = ["Ada", "Mama", "Tunde"]

// No two lines ever have the same `id`.
data PlainLine { id: Int, speaker: Int?, words: Int, tags: List<Int>, typing: Typing = Typing {} }

fn PlainLine.text(self) -> Text {
  Typing { capitals, gap, ending, apostrophe, has_separate_accents } = @typing
  written = "Ọlá{apostrophe.text}s words{gap.text}{@words}{ending.text}"
  typed = match capitals {
    :as_written => written
    :upper => unicode.upper(written)
    :lower => unicode.lower(written)
  }

  if has_separate_accents { unicode.nfd(typed) } else { typed }
}

// No two scenes ever have the same `number`.
data PlainScene {
  number: Int,
  shoots_on: Int,
  lines: List<PlainLine>,
  episode: Int = 1,
  silent: List<Int> = [],
  is_draft: Bool = false,
}

fn said(id: Int, speaker: Int?, tags: [Int] = []) -> PlainLine {
  PlainLine { id, speaker, words: id, tags }
}

data PlainPost { episodes: List<Int> = [], cleared: List<Int> = [] }

// The first scenes aren't in shooting order, two are on one day, and each secret is in several.
type Model {
  scenes: List<PlainScene> = [
    PlainScene {
      number: 1,
      shoots_on: 3,
      lines: [said(1, none), said(2, 2), said(3, 1, [1]), said(4, 1, [0]), said(5, 0)],
    },
    PlainScene { number: 2, shoots_on: 2, lines: [said(6, 1, [0]), said(7, 1)], silent: [2] },
    PlainScene { number: 3, shoots_on: 3, lines: [said(8, 0, [0, 1]), said(9, 2)] },
  ],
  players: List<Int?> = [0, 1, 2],
  crew: Map<Int, PlainPost> = Map(),
  today: Int = 1,
  last_number: Int = 9,
  has_read: List<(Int, PlainLine, Int)> = [],  // A person, a line as it was then, and the day.
  knows: Map<(Int, Int), Int> = Map(),  // By person and secret, the day that they read it.
  last_copies: Map<(Int, Int), List<Text>> = Map(),  // By person and scene number.
  says: [Verdict; 3],
  answered: Map<(Int, Int, Int), Verdict> = Map(),  // By a cut line's id and words, and a secret.
}

fn Model.new_number(edit self) -> Int {
  @last_number += 1
  @last_number
}

fn Model.parts_of(self, person: Int) -> List<Int> { [0, 1, 2].filter(it => @players[it] == person) }

fn PlainScene.speaks(self, parts: [Int], at: Int) -> Bool {
  @lines.get(at)?.speaker is some(character) and parts.has(character)
}

fn PlainScene.gets(self, parts: [Int], at: Int) -> Bool {
  @lines[at].tags.is_empty() or @speaks(parts, at) or @speaks(parts, at + 1)
}

fn PlainScene.needs(self, parts: [Int]) -> Bool {
  parts.any(part => @silent.has(part) or @lines.any(line => line.speaker == part))
}

fn Model.has_scene(self, person: Int, scene: PlainScene) -> Bool {
  post = @crew.get(person) else return scene.needs(@parts_of(person))
  post.episodes.has(scene.episode)
}

fn Model.gets(self, person: Int, scene: PlainScene, at: Int) -> Bool {
  post = @crew.get(person) else return scene.gets(@parts_of(person), at)
  scene.lines[at].tags.all(secret => post.cleared.has(secret))
}

// Those that aren't drafts and haven't closed, soonest first.
fn Model.coming_up(self) -> List<PlainScene> {
  @scenes
    .filter(scene => not scene.is_draft and @today <= scene.shoots_on + 1)
    .sorted_by(scene => scene.shoots_on * 10_000 + scene.episode * 1_000 + scene.number)
}

fn Model.is_open_to(self, person: Int, scene: PlainScene) -> Bool {
  notice = if @crew.has(person) { 7 } else { 3 }
  is_near = scene.shoots_on - notice <= @today <= scene.shoots_on + 1
  not scene.is_draft and @has_scene(person, scene) and is_near
}

// All that their pages would tell them of each line.
fn Model.copy_for(self, person: Int, scene: PlainScene) -> List<Text> {
  parts = @parts_of(person)
  List.filled_by(scene.lines.size, at => {
    if not @gets(person, scene, at) { return "#" }
    (line, is_own) = (scene.lines[at], scene.speaks(parts, at))
    is_cue = not is_own and scene.speaks(parts, at + 1)
    "{line.id} {line.speaker else -1} {line.text()} {line.tags.is_empty()} {is_own} {is_cue}"
  })
}

// For each line, whether it's held back from them.
fn Model.held_back(self, person: Int, scene: PlainScene) -> List<Bool> {
  has_opened = @last_copies.get((person, scene.number)) == @copy_for(person, scene)
  List.filled_by(scene.lines.size, at => {
    not scene.lines[at].tags.is_empty() and not (has_opened and @gets(person, scene, at))
  })
}

// Each character has the place of their first line that isn't held back, or else one after the
// lines.
fn Model.who_else(self, person: Int, scene: PlainScene) -> List<Text> {
  if not @is_open_to(person, scene) { return [] }
  held_back = @held_back(person, scene)
  silent: List<Int> = if held_back.has(true) { [] } else { scene.silent }
  var places = List<(Int, Text)>()
  for part in [0, 1, 2].filter(it => @players[it] != person) {
    heard = List.filled_by(scene.lines.size, at => scene.speaks([part], at) and not held_back[at])
    place: Int = heard.find(true) else scene.lines.size + (silent.find(part) else continue)
    places.push((place, character_names[part]))
  }

  places.sorted().map(((_, name)) => copy name)
}

// Returns none if they can't open the scene.
fn Model.open(edit self, person: Int, scene: PlainScene) -> List<Text>? {
  if not @is_open_to(person, scene) { return none }
  @last_copies[(person, scene.number)] = @copy_for(person, scene)
  var page = List<Text>()
  for at, line in scene.lines {
    if @gets(person, scene, at) { @has_read.push((person, line, @today)) }
    page.push(if @gets(person, scene, at) { line.text() } else { "#" })
  }

  page
}

// The secrets that a line which was read may give away, and whether it has been cut. A line that's
// still there speaks for itself. Once it has gone, any line with its words may be it.
fn Model.tags_for(self, seen: PlainLine) -> (List<Int>, Bool) {
  alike = @scenes.flat_map(scene => scene.lines).filter(line => line.words == seen.words)
  match alike.first_where(line => line.id == seen.id) {
    some(itself) => (copy itself.tags, false)
    none => (alike.flat_map(line => line.tags), true)
  }
}

fn Model.has_read_a_tagged_line(self, person: Int, secret: Int) -> Bool {
  @has_read.any(((reader, seen, _)) => {
    (tags, is_cut) = @tags_for(seen)
    reader == person and tags.has(secret) and not is_cut
  })
}

// The writer's answer varies with the question and the day.
fn Model.answer(self, words: Int, secret: Int) -> Verdict { @says[(words + secret + @today) % 3] }

// Returns what the writer is asked, with an item for each cut line, secret and person.
fn Model.ask(edit self) -> List<Text> {
  var asked = Set<(Int, Int, Int, Int)>()
  for (person, seen, _) in @has_read {
    for secret in @tags_for(seen).0 {
      if @knows.has((person, secret)) or @has_read_a_tagged_line(person, secret) { continue }
      if @answered.get((seen.id, seen.words, secret)) is some(:coincidence) { continue }
      _ = asked.add((seen.id, seen.words, secret, person))
    }
  }

  for (id, words, secret, _) in asked { @answered[(id, words, secret)] = @answer(words, secret) }
  asked.keys().map(((_, words, secret, person)) => "{words}, {secret}, {person_names[person]}")
}

fn Model.learn(edit self) {
  for (person, seen, day) in @has_read {
    (tags, is_cut) = @tags_for(seen)
    for secret in tags {
      if not is_cut or @answered.get((seen.id, seen.words, secret)) is some(:same_line) {
        _ = @knows.get_or_insert((person, secret), day)
      }
    }
  }
}

fn Model.first_chance(self, name: Str, parts: [Int], secret: Int) -> Text? {
  for scene in @coming_up() {
    for at, line in scene.lines {
      if not line.tags.has(secret) or not scene.gets(parts, at) { continue }
      reason = if scene.speaks(parts, at) { "own" } else { "cue" }
      return "{name}, Ep {scene.episode} · Sc {scene.number}, {reason}, {line.text()}, {scene.shoots_on - 3}"
    }
  }

  none
}

fn Model.first_chance_in_crew(self, person: Int, secret: Int) -> Text? {
  for scene in @coming_up() {
    for at, line in scene.lines {
      if @has_scene(person, scene) and line.tags.has(secret) and @gets(person, scene, at) {
        return "{person_names[person]}, Ep {scene.episode} · Sc {scene.number}, cleared, {line.text()}, {scene.shoots_on - 7}"
      }
    }
  }

  none
}

fn Model.will_learn(self, secret: Int) -> List<Text> {
  actors = [0, 1, 2]
    .filter(actor => not @knows.has((actor, secret)))
    .filter_map(actor => @first_chance(person_names[actor], @parts_of(actor), secret))
  uncast = [0, 1, 2]
    .filter(part => @players[part] is none)
    .filter_map(part => @first_chance("Whoever plays {character_names[part]}", [part], secret))
  in_crew = @crew.keys()
    .filter(person => not @knows.has((person, secret)))
    .filter_map(person => @first_chance_in_crew(person, secret))
  (actors + uncast + in_crew).sorted()
}

fn Model.untagged_copies(self, secret: Int) -> List<Text> {
  tagged = @scenes.flat_map(scene => scene.lines).filter(line => line.tags.has(secret))
  @scenes.filter(scene => scene.is_draft or @today <= scene.shoots_on + 1).flat_map(scene => {
    scene.lines
      .filter(line => not line.tags.has(secret) and tagged.any(it => it.words == line.words))
      .map(line => "Ep {scene.episode} · Sc {scene.number}, {line.text()}")
  })
}

fn PlainScene.change_line(edit self, at: Size, step: LineStep, new_number: Int) {
  match step {
    :give_to(character) => @lines[at].speaker = character.map(it => Int(it))
    :toggle_tag(secret) => toggle(edit @lines[at].tags, secret)
    :reword(words) => @lines[at].words = words else new_number
    :tidy(typing) => @lines[at].typing = typing
    :retype => @lines[at].id = new_number
    :move_to_top => {
      line = @lines.remove(at)
      @lines.insert(0, line)
    }
    :delete => _ = @lines.remove(at)
  }

  if @lines.is_empty() { @is_draft = true }
}

fn toggle(edit items: List<Int>, item: Int) {
  if items.has(item) { items.retain(other => other != item) } else { items.push(item) }
}

// ## The model and the server, side by side

type Run {
  show: Show,
  kemi: TestClient,
  kemi_id: Text,
  model: Model,
  ids: Map<Int, Text> = Map(),  // By number.
  asked: List<Text> = [],       // What the server has asked in this step, as `Model.ask` has it.
}

fn Run.people(self) -> List<TestClient> {
  [copy @show.bisi, copy @show.uche, copy @show.femi, copy @kemi]
}

fn Run.person_ids(self) -> List<Text> {
  [copy @show.bisi_id, copy @show.uche_id, copy @show.femi_id, copy @kemi_id]
}

fn Run.secret_ids(self) -> List<Text> { [copy @show.alive, copy @show.will] }

fn Run.as_script(self, scene: PlainScene) -> Script {
  characters = [copy @show.ada, copy @show.mama, copy @show.tunde]
  Script {
    episode: scene.episode,
    number: scene.number,
    heading: "INT. PARLOUR - NIGHT",
    shoots_on: march(scene.shoots_on),
    is_draft: scene.is_draft,
    silent: scene.silent.map(at => copy characters[at]),
    lines: scene.lines.map(line => Line {
      id: line.id,
      speaker: line.speaker.map(at => copy characters[at]),
      text: script.Words.of(line.text()) else panic("that's short enough"),
      secrets: line.tags.map(at => copy @secret_ids()[at]),
    }),
  }
}

fn Run.save(edit self, scene: PlainScene) {
  written = @as_script(scene)
  answers = @answer(Server.questions.before_saving(@ids.get(scene.number), written))
  match @ids.get(scene.number) {
    some(id) => {
      change = Edit.of(@show.script_of(id), written)
      _ = @show.writer.send(Server.scenes.rewrite(id, change, answers))
    }
    none => @ids[scene.number] = @show.writer.send(Server.scenes.add(written, answers))
  }
}

fn Run.answer(edit self, asking: calls.ExportCall<List<Topic>>) -> Answers {
  var answers = Answers()
  for topic in @show.writer.send(asking) {
    secret = if topic.secret_title == "Chief is alive" { 0 } else { 1 }
    for question in topic.questions {
      digits = question.cut.text.bytes.filter(it => it.is_digit())
      words = digits.utf8_lossy().to_int() else panic("each line has its number")
      @asked.extend(question.people.map(person => "{words}, {secret}, {person.name}"))
      person_ids = question.people.map(person => person.id)
      answers[question.id] = Answer { verdict: @model.answer(words, secret), person_ids }
    }
  }

  answers
}

fn Run.open(edit self, person: Int, scene: PlainScene) {
  (client, id) = (copy @people()[person], copy @ids[scene.number])
  match @model.open(person, scene) {
    some(page) => expect read_scene(client, id) == page
    none => expect client.send(Server.sides.open(id)) fails e and e.kind is :forbidden | :not_found
  }
}

fn Run.take_scene_step(edit self, position: Size, step: SceneStep) {
  var scene = copy @model.scenes[position]
  match step {
    :open(person) => @open(person, scene)
    :everyone_opens => for person in 0..4 { @open(person, scene) }
    :add_line(at, speaker, tag, words) => {
      tags: List<Int> = if tag is some(secret) { [secret] } else { [] }
      line = said(@model.new_number(), speaker.map(it => Int(it)), tags)
      scene.lines.insert(at % (scene.lines.size + 1), PlainLine {
        ..line,
        words: words else line.words,
      })
    }
    :change_line(at, change) => if not scene.lines.is_empty() {
      scene.change_line(at % scene.lines.size, change, @model.new_number())
    }
    :redraft(redrafts) => for at in 0..min(redrafts.size, scene.lines.size) {
      Redraft { is_retyped, words, typing, tag } = redrafts[at]
      if is_retyped { scene.lines[at].id = @model.new_number() }
      scene.lines[at].words = words + 1
      scene.lines[at].typing = typing
      scene.lines[at].tags = if tag is some(secret) { [secret] } else { [] }
    }
    :toggle_silent(character) => toggle(edit scene.silent, character)
    :reschedule(day) => scene.shoots_on = day
    :change_episode => scene.episode = 3 - scene.episode
    :toggle_draft => scene.is_draft = not scene.is_draft or scene.lines.is_empty()
    :delete => {
      id = copy @ids[scene.number]
      answers = @answer(Server.questions.before_deleting(id))
      @show.writer.send(Server.scenes.remove(id, Seen.of(@as_script(scene)), answers))
      _ = @model.scenes.remove(position)
      return
    }
  }

  @save(scene)
  @model.scenes[position] = scene
}

fn Run.take_step(edit self, step: Step) {
  match step {
    :in_scene(position, scene_step) => if not @model.scenes.is_empty() {
      @take_scene_step(position % @model.scenes.size, scene_step)
    }
    :add_scene(day, speaker, secret) => {
      lines: List<PlainLine> = [
        said(@model.new_number(), none, [secret]),
        said(@model.new_number(), speaker),
      ]
      scene = PlainScene { number: @model.new_number(), shoots_on: day, lines }
      @save(scene)
      @model.scenes.push(scene)
    }
    :recast(character, actor) => {
      (name, actor_id) = (character_names[character], actor.map(at => copy @person_ids()[at]))
      if actor is some(person) and @model.crew.has(person) {
        expect give_part(@show.writer, name, actor_id) fails e and e.kind is :invalid
      } else {
        @model.players[character] = actor.map(it => Int(it))
        give_part(@show.writer, name, actor_id)
      }
    }
    :list_by_hand(person, secret, day) => {
      (secret_id, person_id) = (copy @secret_ids()[secret], copy @person_ids()[person])
      listing = Server.secrets.list_by_hand(secret_id, person_id, march(day), "Overheard it")
      if day > @model.today or @model.knows.has((person, secret)) {
        expect @show.writer.send(listing) fails e and e.kind is :invalid
      } else {
        @show.writer.send(listing)
        @model.knows[(person, secret)] = day
      }
    }
    :next_day => {
      @model.today += 1
      wait(24h)
    }
  }
}

fn Run.take_crew_step(edit self, step: CrewStep) {
  (in_crew, count) = (@model.crew.keys(), @model.scenes.size)
  match step {
    :toggle_clearance(position, secret) => if not in_crew.is_empty() {
      person = in_crew[position % in_crew.size]
      toggle(edit @model.crew[person].cleared, secret)
      is_cleared = @model.crew[person].cleared.has(secret)
      @show.writer.send(
        clearing(@person_ids()[person], @secret_ids()[secret], is_cleared: is_cleared)
      )
    }
    :toggle_episode(position, episode) => if not in_crew.is_empty() {
      person = in_crew[position % in_crew.size]
      toggle(edit @model.crew[person].episodes, episode + 1)
      @send_episodes(person)
    }
    :open(position, scene) => if not in_crew.is_empty() and count > 0 {
      @open(in_crew[position % in_crew.size], copy @model.scenes[scene % count])
    }
    :postpone(position, day) => if count > 0 {
      @model.scenes[position % count].shoots_on = day + 7
      @save(copy @model.scenes[position % count])
    }
    :change_role(person) => if @model.crew.swap_remove(person) is none {
      @model.players = @model.players.map(it => if it == Int(person) { none } else { it })
      @model.crew[person] = PlainPost { episodes: [1] }
      @show.writer.send(Server.people.set_role(@person_ids()[person], :crew))
      @send_episodes(person)
    } else {
      @show.writer.send(Server.people.set_role(@person_ids()[person], :actor))
    }
  }
}

fn Run.send_episodes(self, person: Int) {
  typed = @model.crew[person].episodes.map(it => "{it}").join(", ")
  valid = episodes.Typed.of(typed) else panic("those are numbers")
  _ = @show.writer.send(assigning(@show, @person_ids()[person], valid))
}

fn Run.take_any_step(edit self, step: AnyStep) {
  match step {
    :story(story_step) => @take_step(story_step)
    :crew(crew_step) => @take_crew_step(crew_step)
  }

  expect @asked.sorted() == @model.ask().sorted()
  @asked.clear()
  @model.learn()
}

fn Run.compare(self) {
  for secret, tracked in @show.writer.send(Server.secrets.list()) {
    knowers = [0, 1, 2, 3].filter_map(person => {
      @model.knows.get((person, secret)).map(day => "{person_names[person]}, {march(day)}")
    })

    expect tracked.known_by.map(it => "{it.person.name}, {time.date(it.since + 1h)}").sorted()
      == knowers.sorted()

    chances = tracked.will_learn.map(it => {
      day = it.opens_on.day_number() - march(1).day_number() + 1
      "{it.reader.name}, {it.scene.label}, {it.giveaway.reason.name}, {it.giveaway.text}, {day}"
    })

    expect chances.sorted() == @model.will_learn(secret)
    dates = tracked.will_learn.map(it => it.opens_on)
    expect dates == dates.sorted()

    copies = @show.writer.send(Server.secrets.untagged_copies(tracked.id))
    expect copies.map(it => "{it.scene.label}, {it.text}").sorted()
      == @model.untagged_copies(secret).sorted()
  }

  for person, client in @people() {
    theirs = @model.coming_up().filter(scene => @model.has_scene(person, scene))
    bookings = client.send(Server.sides.mine())
    expect bookings.map(it => it.number) == theirs.map(it => it.number)
    expect bookings.map(it => copy it.others) == theirs.map(it => @model.who_else(person, it))
    expect bookings.map(it => it.may_have_more)
      == theirs.map(it => @model.is_open_to(person, it) and @model.held_back(person, it).has(true))
  }
}

fn check_agreement(says: [Verdict; 3], steps: [Step]) {
  check_with_crew(says, steps.map(step => AnyStep.story(step)))
}

fn check_with_crew(says: [Verdict; 3], steps: [AnyStep]) {
  play(() => {
    (show, kemi, kemi_id) = show_with_director()
    var run = Run { show, kemi, kemi_id, model: Model { says } }
    run.model.crew[3] = PlainPost { episodes: [1] }
    run.send_episodes(3)
    for scene in copy run.model.scenes { run.save(scene) }
    run.compare()
    for step in steps {
      run.take_any_step(step)
      run.compare()
    }
  })
}

// Most steps are in a scene, which a plain list of generated steps wouldn't favor.
data Round { first: (Position, SceneStep), second: (Position, SceneStep), third: Step }

test "the server agrees with a plain model of the brief" (rounds: [Round; 10], says: [Verdict; 3]) {
  set_time_limit(5m)
  check_agreement(says, rounds.flat_map(round => [
    Step.in_scene(round.first.0, round.first.1),
    :in_scene(round.second.0, round.second.1),
    round.third,
  ]))
}

data CrewRound { first: CrewStep, second: CrewStep, in_scene: (Position, SceneStep), last: Step }

test "it agrees too as crew come, go, and are given episodes and clearances" (
  rounds: [CrewRound; 7],
  says: [Verdict; 3],
) {
  set_time_limit(5m)
  check_with_crew(says, rounds.flat_map(round => [
    AnyStep.crew(round.first),
    :crew(round.second),
    :story(:in_scene(round.in_scene.0, round.in_scene.1)),
    :story(round.last),
  ]))
}

test "the lists agree with the model when a scene is read, redrafted and only then tagged" (
  untagged: [[Redraft; 3]; 2],
  tagged: [Redraft; 3],
  says: [Verdict; 3],
) {
  set_time_limit(5m)
  days = untagged.flat_map(redrafts => [
    Step.in_scene(0, :redraft(redrafts.map(it => Redraft { ..it, tag: none }))),
    :in_scene(0, :everyone_opens),
    :next_day,
  ])

  check_agreement(says, days + [Step.in_scene(0, :redraft(copy tagged[..]))])
}

test "the forecast moves on to the next scene as each first chance is taken away" {
  check_agreement([Verdict.same_line; 3], [
    :in_scene(1, :change_line(0, :delete)),
    :in_scene(0, :change_episode),
    :in_scene(1, :add_line(0, none, 0, none)),
    :recast(1, none),
    :in_scene(1, :toggle_silent(0)),
    :in_scene(1, :everyone_opens),
    :in_scene(2, :delete),
    :add_scene(1, 2, 1),
    :next_day,
    :next_day,
  ])
}
