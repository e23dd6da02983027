// These tests break each rule on purpose. The mutations never do, so nothing else would notice if
// one were weakened or removed.
import ./show { line, march }

const writer = Role.writer.rank()

// Bisi plays Ada, whose cue gives away that Chief is alive. The line after hers is masked.
fn sample_state() -> State {
  var db = State {}
  db.secrets.insert("alive", Secret { title: "Chief is alive" })
  db.secrets.insert("will", Secret { title: "The will is forged" })
  db.characters.insert("ada", Character { name: "Ada", actor_id: "bisi" })
  lines: List<Line> = [
    line(1, none, "Chief walks in.", "alive"),
    line(2, "ada", "Papa?"),
    line(3, none, "He burns the will.", "will"),
  ]
  written = Script { episode: 1, number: 1, heading: "Parlour", shoots_on: march(3), lines }
  db.scenes.insert("parlour", Scene { script: written, edited_by: "", edited_at: Moment.epoch() })
  db
}

// Returns the name of the rule that refuses this edit, or "" if none does.
fn broken_rule(
  before: State,
  user_id: Str,
  role: Int,
  day: Int = 1,
  make_edit: fn(edit State),
) -> Text {
  var after = copy before, tx = saved_state.fake_tx(user_id, march(day).start_of_day(), role)
  make_edit(edit after)
  saved_state.run_rules(before, after, edit tx)
  if tx.broken_rule is some(rule) { "{rule.text()}" } else { "" }
}

fn as_actor(make_edit: fn(edit State)) -> Text { broken_rule(sample_state(), "bisi", 0, make_edit) }

fn as_writer(make_edit: fn(edit State)) -> Text {
  broken_rule(sample_state(), "ngozi", writer, make_edit)
}

fn rewrite(edit db: State, change: fn(edit Script)) {
  _ = db.scenes.update("parlour", scene => change(edit scene.script))
}

test "only a writer sets someone else's name" {
  expect as_actor(db => db.names.put("bisi", "Bisi")) == ""
  expect as_actor(db => db.names.put("uche", "Uche")) == "only a writer sets someone else's name"
  expect as_writer(db => db.names.put("uche", "Uche")) == ""
}

type StoryEdit = add_secret | add_character | move_scene | delete_scene

fn apply(story_edit: StoryEdit, edit db: State) {
  match story_edit {
    :add_secret => db.secrets.put("twin", Secret { title: "A twin" })
    :add_character => db.characters.put("mama", Character { name: "Mama", actor_id: "bisi" })
    :move_scene => rewrite(edit db, written => { written.shoots_on = march(2) })
    :delete_scene => db.scenes.remove("parlour")
  }
}

test "only writers change the story" {
  for story_edit in StoryEdit.all {
    expect as_writer(db => apply(story_edit, edit db)) == ""
    expect as_actor(db => apply(story_edit, edit db)) == "only writers change the story"
  }
}

// Ada's line, and the secret that `retype_and_tag` gives its words.
const papa: Subject = ("parlour", 2, "papa", "will")

test "only writers answer for a cut line" {
  for verdict in Verdict.all {
    expect as_writer(db => db.verdicts.put(papa, verdict)) == ""
    expect as_actor(db => db.verdicts.put(papa, verdict)) == "only writers answer for a cut line"
  }
}

test "a scene never names a character or a secret that doesn't exist" {
  rule = "a scene's characters and secrets exist"
  expect as_writer(db => rewrite(edit db, written => written.silent.push("nobody"))) == rule
  expect as_writer(db => rewrite(edit db, written => written.lines[1].secrets.push("nothing")))
    == rule
  expect as_writer(db => db.characters.remove("ada"))
    == "a character who is in a scene isn't deleted"
  expect as_writer(db => db.secrets.remove("will")) == "a secret that's in use isn't deleted"
}

// Records an opening without any of open_scene's checks.
fn force_opening(edit db: State, person_id: Str, parts: [Text] = ["ada"]) {
  scene = db.scenes.get("parlour") else panic("the sample has it")
  sides = masking.sides(scene.script.lines, parts)
  db.openings.put(("parlour", person_id, "1"), Opening { at: Moment.epoch(), sides })
  db.catch_up()
}

test "a reader only opens what's due to them, and that record stays" {
  rule = "a reader only opens what's due to them, and that record stays"
  expect as_actor(db => force_opening(edit db, "bisi")) == ""
  expect as_actor(db => force_opening(edit db, "bisi", parts: [])) == rule
  expect as_writer(db => force_opening(edit db, "bisi")) == rule
  expect broken_rule(sample_state(), "uche", 0, db => force_opening(edit db, "uche", parts: []))
    == rule
  expect broken_rule(sample_state(), "bisi", 0, day: 5, db => force_opening(edit db, "bisi"))
    == rule

  expect as_showrunner(db => db.openings.remove(("parlour", "bisi", "1"))) == rule
}

fn after_bisi_opens() -> State {
  var db = sample_state()
  force_opening(edit db, "bisi")
  db
}

fn as_showrunner(make_edit: fn(edit State)) -> Text {
  broken_rule(after_bisi_opens(), "amaka", Role.showrunner.rank(), make_edit)
}

test "whoever has opened a revealing line is on its list" {
  rule = "whoever has opened a revealing line is on its list"
  expect as_actor(db => {
    force_opening(edit db, "bisi")
    db.knowers.remove(("alive", "bisi"))
  }) == rule
}

// Replaces Ada's line, which Bisi has read, with one that has its words and a tag.
fn retype_and_tag(edit db: State) {
  rewrite(edit db, written => { written.lines[1] = line(9, "ada", "Papa?", "will") })
}

test "a save lists whoever has read a line that it makes revealing" {
  rule = "a save lists whoever has read a line that it makes revealing"
  expect as_showrunner(db => rewrite(edit db, written => written.lines[1].secrets.push("will")))
    == rule
  expect as_showrunner(db => retype_and_tag(edit db)) == rule

  var copied = after_bisi_opens()
  var yard = copied.scenes.get("parlour") else panic("the sample has it")
  yard.script = Script { ..yard.script, number: 2, lines: [line(1, none, "Papa?", "will")] }
  copied.scenes.insert("yard", yard)
  expect broken_rule(copied, "ngozi", writer, db => db.scenes.remove("parlour")) == rule
}

// A start makes this check before `catch_up`, so it has to pass the rows that that will mend.
test "the check on an opening misses no reader of a line's exact text, and asks no more" {
  db = after_bisi_opens()
  opening = db.openings.get(("parlour", "bisi", "1")) else panic("she has opened it")
  expect not is_listed_for_exact_text(db.knowers, "bisi", opening, [
    line(2, "ada", "Papa?", "will"),
  ])
  expect is_listed_for_exact_text(db.knowers, "bisi", opening, [line(2, "ada", "PAPA!", "will")])
}

test "a start lists the readers of a tagged line that an earlier release missed" {
  var db = after_bisi_opens()
  rewrite(edit db, written => { written.lines[1] = line(2, "ada", "PAPA!", "will") })
  expect broken_rule(db, "", 0, started => started.catch_up()) == ""
  db.catch_up()
  expect db.knowers.has(("will", "bisi"))
}

test "a start lists no reader of a cut line, and leaves the next save to ask" {
  var db = after_bisi_opens()
  retype_and_tag(edit db)
  db.catch_up()
  expect not db.knowers.has(("will", "bisi"))
  expect db.set_scene("parlour", db.scenes.get("parlour"), Map()) fails e and e.code == "unanswered"
}

test "a coincidence lets a save list nobody, and is never forgotten" {
  var db = after_bisi_opens()
  db.verdicts.put(papa, :coincidence)
  expect broken_rule(db, "ngozi", writer, after => retype_and_tag(edit after)) == ""
  rule = "a coincidence is never forgotten"
  expect broken_rule(db, "ngozi", writer, after => after.verdicts.remove(papa)) == rule
  expect broken_rule(db, "ngozi", writer, after => after.verdicts.put(papa, :same_line)) == rule

  // It doesn't excuse a tag on the very line.
  expect broken_rule(db, "ngozi", writer, after => {
    rewrite(edit after, written => written.lines[1].secrets.push("will"))
  }) == "a save lists whoever has read a line that it makes revealing"
}

test "nobody ever comes off a secret's list" {
  rule = "nobody ever comes off a secret's list"
  expect as_showrunner(db => db.knowers.remove(("alive", "bisi"))) == rule
  replacement = Knower { since: Moment.epoch(), source: :writers_room }
  expect as_showrunner(db => db.knowers.put(("alive", "bisi"), replacement)) == rule
  expect as_showrunner(db => {
    db.scenes.remove("parlour")
    db.secrets.remove("alive")
  }) == "a secret that's in use isn't deleted"
}

test "nobody is listed for a secret that they weren't given" {
  rule = "nobody is listed for a secret that they weren't given"
  bisis_entry = after_bisi_opens().knowers.get(("alive", "bisi")) else panic("it was her cue")
  expect as_showrunner(db => db.knowers.put(("will", "bisi"), bisis_entry)) == rule
  expect as_showrunner(db => db.knowers.put(("alive", "uche"), bisis_entry)) == rule
  as_former_writer = Knower { since: Moment.epoch(), source: :writers_room }
  expect as_actor(db => db.knowers.put(("will", "bisi"), as_former_writer)) == rule
  expect as_showrunner(db => db.knowers.put(("will", "bisi"), as_former_writer)) == rule

  // Bisi has read these words, but her line is still there and has no tag.
  evidence = Evidence { scene_id: "parlour", label: "Ep 1 · Sc 1", text: "Papa?", reason: :own }
  from_her_line = Knower { since: Moment.epoch(), source: :line(evidence) }
  expect as_showrunner(db => {
    rewrite(edit db, written => written.lines.push(line(9, none, "Papa?", "will")))
    db.knowers.put(("will", "bisi"), from_her_line)
  }) == rule

  // Her line has been cut now, which is only a cause if a writer says that it's the same line.
  for verdict in [none, some(Verdict.coincidence), some(Verdict.same_line)] {
    expect as_showrunner(db => {
      retype_and_tag(edit db)
      if verdict is some(given) { db.verdicts.put(papa, given) }
      db.knowers.put(("will", "bisi"), from_her_line)
    }) == if verdict is some(:same_line) { "" } else { rule }
  }

  // A writer has said so, but its words give away a different secret, and Uche never read it.
  for (secret_id, person_id) in [("twin", "bisi"), ("will", "uche")] {
    expect as_showrunner(db => {
      retype_and_tag(edit db)
      db.verdicts.put(papa, :same_line)
      db.knowers.put(("will", "bisi"), from_her_line)
      db.knowers.put((secret_id, person_id), from_her_line)
    }) == rule
  }
}

// Gives Ngozi a role, and lists her or Bisi as a former writer.
fn broken_by_new_role(by: Role, role: Role, lists_ngozi: Bool) -> Text {
  var after = sample_state(), tx = saved_state.fake_tx("amaka", Moment.epoch(), by.rank())
  ngozi = members.add_account(edit tx, "ngozi", members.no_password(), database).to_member()
  members.set_role(edit tx, ngozi.id, role.rank(), members.allowed_by_app(), database)
  entry = Knower { since: Moment.epoch(), source: :writers_room }
  after.knowers.put(("will", if lists_ngozi { ngozi.id } else { "bisi" }), entry)
  saved_state.run_rules(sample_state(), after, edit tx)
  if tx.broken_rule is some(rule) { "{rule.text()}" } else { "" }
}

test "a former writer's entry is only for the person whom the showrunner has just made an actor" {
  rule = "nobody is listed for a secret that they weren't given"
  expect broken_by_new_role(:showrunner, :actor, lists_ngozi: true) == ""
  expect broken_by_new_role(:showrunner, :actor, lists_ngozi: false) == rule
  expect broken_by_new_role(:showrunner, :writer, lists_ngozi: true) == rule
  expect broken_by_new_role(:writer, :actor, lists_ngozi: true) == rule
}

test "an entry by hand is only made by the writer whom it names" {
  rule = "nobody is listed for a secret that they weren't given"
  expect as_writer(db => report_uche(edit db, "ngozi")) == ""
  expect as_writer(db => report_uche(edit db, "amaka")) == rule
  expect as_actor(db => report_uche(edit db, "bisi")) == rule
}

fn report_uche(edit db: State, writer_id: Str) {
  source = Source.by_hand(Report { writer_id, note: "Overheard it" })
  db.knowers.put(("will", "uche"), Knower { since: Moment.epoch(), source })
}

fn with_kemi() -> State {
  var db = sample_state()
  db.names.put("kemi", "Kemi")
  db.crew.put("kemi", Post {})
  db
}

test "only writers change the crew" {
  expect as_writer(db => db.crew.put("dayo", Post {})) == ""
  rule = "only writers change the crew"
  expect as_actor(db => db.crew.put("dayo", Post {})) == rule
  given = Post { episodes: [Span { first: 1, last: 1 }] }
  expect broken_rule(with_kemi(), "ngozi", writer, db => db.crew.put("kemi", given)) == ""
  expect broken_rule(with_kemi(), "kemi", 0, db => db.crew.put("kemi", given)) == rule
}

test "only the showrunner moves an account into the crew or out of it" {
  (by, is_crew) = (each(Role.writer, Role.showrunner), each(true, false))
  var before = sample_state(), tx = saved_state.fake_tx("amaka", Moment.epoch(), by.rank())
  id = copy members.add_account(edit tx, "dayo", members.no_password(), database).id
  before.names.put(id, "Dayo")
  if is_crew { before.crew.put(id, Post {}) }
  var after = copy before
  if is_crew { after.crew.remove(id) } else { after.crew.put(id, Post {}) }
  saved_state.run_rules(before, after, edit tx)
  expect tx.broken_rule.map(rule => "{rule.text()}")
    == if by is :writer {
      "only the showrunner moves an account into the crew or out of it"
    } else {
      none
    }
}

test "crew play no part" {
  rule = "crew play no part"
  expect as_showrunner(db => db.crew.put("bisi", Post {})) == rule
  nurse = Character { name: "Nurse", actor_id: "kemi" }
  expect broken_rule(with_kemi(), "ngozi", writer, db => db.characters.put("nurse", nurse)) == rule
}

test "an account never takes someone else's name" {
  expect broken_rule(with_kemi(), "ngozi", writer, db => db.names.put("kemi", "KEMI")) == ""
  expect broken_rule(with_kemi(), "ngozi", writer, db => db.names.put("kemi", "Sade"))
    == "an account never takes someone else's name"
}

test "whoever is on a list still has a name" {
  var db = after_bisi_opens()
  db.names.put("bisi", "Bisi")
  db.names.put("uche", "Uche")
  expect broken_rule(db, "ngozi", writer, after => after.names.remove("uche")) == ""
  expect broken_rule(db, "ngozi", writer, after => after.names.remove("bisi"))
    == "whoever is on a list still has a name"
}

test "two characters whose names differ only in an apostrophe keep them, but no third can have one" {
  var db = State {}
  db.characters.insert("straight", Character { name: "Chief's Wife", actor_id: none })
  db.characters.insert("curly", Character { name: "Chief’s Wife", actor_id: none })
  expect not db.is_taken("Chief's Wife", "straight") and not db.is_taken("CHIEF’S WIFE", "curly")
  expect db.is_taken("Chief's Wife", "curly") and db.is_taken("Chief‘s Wife", "new")
}

// ## Rows from when a space or a mark inside a line counted

// Bisi opens the scene on this day, while Ada's line has this text.
fn read_as(edit db: State, text: script.Words, day: Int = 1, person_id: Str = "bisi") {
  rewrite(edit db, written => { written.lines[1] = line(2, "ada", text) })
  scene = db.scenes.get("parlour") else panic("the sample has it")
  sides = masking.sides(scene.script.lines, ["ada"])
  db.openings.put(("parlour", person_id, "{day}"), Opening { at: march(day).start_of_day(), sides })
  db.catch_up()
}

fn save_again(edit db: State) { db.set_scene("parlour", db.scenes.get("parlour"), Map()) }

test "a start lists the reader of a line that was corrected and tagged, but not if it was cut" {
  var db = sample_state()
  read_as(edit db, "Chiefs alive.", day: 2)
  id = each(2, 9)
  rewrite(edit db, written => { written.lines[1] = line(id, "ada", "Chief's alive.", "will") })
  expect broken_rule(db, "", 0, started => started.catch_up()) == ""
  db.catch_up()
  expect db.knowers.get(("will", "bisi"))?.since
    == if id == 2 { march(2).start_of_day() } else { none }
}

test "a coincidence that was saved with spaces in its words stands, for that line and secret" {
  var db = sample_state()
  read_as(edit db, "Yes, Mama.")
  rewrite(edit db, written => { written.lines[1] = line(9, "ada", "Yes, Mama.", "will") })
  var unrelated = copy db
  db.verdicts.put(("parlour", 2, "yes mama", "will"), :coincidence)
  if each(false, true) {
    db.verdicts.put(("parlour", 2, "yesmama", "will"), :same_line)
  }

  save_again(edit db)
  expect not db.knowers.has(("will", "bisi"))

  unrelated.verdicts.put(("parlour", 1, "yes mama", "will"), :coincidence)
  unrelated.verdicts.put(("parlour", 2, "no mama", "will"), :coincidence)
  unrelated.verdicts.put(("parlour", 2, "yes mama", "alive"), :coincidence)
  expect save_again(edit unrelated) fails e and e.code == "unanswered"
}

test "“Same line” doesn't come to list someone whom the writer wasn't asked about" {
  var db = sample_state()
  read_as(edit db, "Pa-pa?")
  read_as(edit db, "Papa?", person_id: "uche")
  retype_and_tag(edit db)
  db.verdicts.put(papa, :same_line)  // That question was only about Uche.
  db.catch_up()
  expect not db.knowers.has(("will", "bisi"))
  expect save_again(edit db) fails e and e.code == "unanswered"
}
