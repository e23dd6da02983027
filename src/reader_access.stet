// What actors and crew may see and do. Nothing else lets an export reach the story without a
// `Staff`.
part of state

// `revised` means that what they'd get now isn't what they last opened.
pub type Progress = unopened | opened | revised

// What someone is told about a scene without opening it. It has no heading and no `others` unless
// it's open.
pub data Booking {
  key id: Text,
  episode: Int,
  number: Int,
  heading: Text?,
  shoots_on: time.Date,
  stage: Stage,
  characters: List<Text>,  // The names of those that they play in it.
  others: List<Text>,      // The names of the other characters that they may know are in it.
  may_have_more: Bool,     // Whether a line is held back, so that `others` may not be everyone.
  progress: Progress,
}

pub data Pages {
  lines: List<SideLine>,
  speakers: Map<Text, Text>,  // The names of those who have a line that isn't masked, by id.
  new_lines: List<Int>,       // The ids of the lines that a revision has brought.
}

pub fn State.bookings(self, user: User, now: Moment) -> List<Booking> {
  claim every id: Text {
    (any booking in result { booking.id == id }) == @is_booked(user.id, id, now)
  }

  claim every booking in result { @says_who_is_in(booking, user.id, now) }

  @booked_ids(user.id, now).map(id => @find_booking(user.id, id, now) else panic("it's booked"))
}

// The ids of the scenes that they can open now, or will be able to.
fn State.booked_ids(self, user_id: Str, now: Moment) -> List<Text> {
  claim every id: Text { result.has(id) == @is_booked(user_id, id, now) }
  claim ids.is_in_order(result)

  ids.in_order(@scenes_for(user_id).filter(id => @is_coming_up(id, now)))
}

// The ids of every scene that's theirs, drafts included. One may come twice.
fn State.scenes_for(self, user_id: Str) -> List<Text> {
  claim every id: Text {
    result.has(id) == (@scenes.row(id) is some(scene) and @is_theirs(scene.script, user_id))
  }

  post = @crew.get(user_id) else return @scenes_played_in(user_id)
  @scenes.all().keys().filter(id => {
    @scenes.get(id) is some(scene) and episodes.include(post.episodes, scene.script.episode)
  })
}

fn State.scenes_played_in(self, user_id: Str) -> List<Text> {
  proved require @crew.row(user_id) is none
  claim every id: Text {
    result.has(id) == (@scenes.row(id) is some(scene) and @is_cast_in(scene.script, user_id))
  }

  my_characters = @characters.all_with_key(it => it.actor, user_id).keys()
  prove every id: Text { my_characters.has(id) == @plays(user_id, id) }
  found = my_characters.flat_map(id => @scenes_with(id))
  prove every character_id in my_characters {
    every id in @scenes_with(character_id) { found.has(id) }
  }

  prove every id: Text, character_id: Text {
    if @scenes.row(id) is some(scene)
        and scene.script.casts(character_id)
        and @plays(user_id, character_id) {
      found.has(id)
    }
  } by {
    prove my_characters.has(character_id) and @scenes_with(character_id).has(id)
  }

  found
}

fn State.scenes_with(self, character_id: Str) -> List<Text> {
  claim every id: Text {
    result.has(id) == (@scenes.row(id) is some(scene) and scene.script.casts(character_id))
  }

  @scenes.all_with_key(it => it.character, character_id).keys()
}

fn State.is_coming_up(self, scene_id: Str, now: Moment) -> Bool {
  claim result == (@scenes.row(scene_id) is some(scene) and is_yet_to_close(scene.script, now))

  @scenes.get(scene_id) is some(scene) and scene.script.stage(now).is_coming_up()
}

// A draft, someone else's scene and one that doesn't exist all get the same refusal.
pub fn State.booking(self, user: User, scene_id: Str, now: Moment) -> Booking {
  @find_booking(user.id, scene_id, now) else fail calls.not_found(not_theirs)
}

const not_theirs = "This scene isn't one of yours. It may have been rewritten or recast."

fn State.find_booking(self, user_id: Str, scene_id: Str, now: Moment) -> Booking? {
  claim if result is some(booking) {
    booking.id == scene_id and @says_who_is_in(booking, user_id, now)
  }

  written = (try @scenes.get(scene_id)).script
  stage = written.stage(now, to: @audience_of(user_id))
  if not @needs(written, user_id) or stage is :draft { return none }

  is_open = stage is :open
  own = @parts_in(written, user_id)
  progress = if is_open { @progress(user_id, scene_id, written) } else { :unopened }
  known = if is_open { @known_lines(written, user_id, progress) } else { [] }
  others = if is_open { others_in(known, known_silent(written, known), own) } else { [] }
  Booking {
    id: scene_id,
    episode: written.episode,
    number: written.number,
    heading: if is_open { written.heading } else { none },
    shoots_on: written.shoots_on,
    stage,
    characters: @character_names(own),
    others: @character_names(others),
    may_have_more: known.has(:masked),
    progress,
  }
}

// The scene with a mask on each line that's held back from them. Until they've opened it as it
// stands, that's every tagged line, as it is for someone with no part and no clearance.
fn State.known_lines(self, written: Script, user_id: Str, progress: Progress) -> List<SideLine> {
  claim result.has(:masked) == @holds_any_back(written.lines, user_id, progress is :opened)
  claim every id: Text {
    is_heard_in(result, id) == @is_heard_by(written.lines, user_id, progress is :opened, id)
  }

  if progress is :opened { @sides_of(written, user_id) } else { masking.sides(written.lines, []) }
}

// Someone who is there without lines may only appear in a tagged direction (rule 11).
fn known_silent(written: Script, known: [SideLine]) -> List<Text> {
  if known.has(:masked) { [] } else { written.silent }
}

fn others_in(known: [SideLine], silent: [Text], own: [Text]) -> List<Text> {
  claim every id: Text {
    result.has(id) == (not own.has(id) and (silent.has(id) or is_heard_in(known, id)))
  }

  script.distinct(speaker_ids(known) + silent).filter(id => not own.has(id))
}

// Returns none unless they may open the scene now, and already has, just as it stands. So a
// rewrite can't put a line on a screen that's been left open without its being recorded.
pub fn State.pages(self, user: User, scene_id: Str, now: Moment) -> Pages? {
  claim if result is some(pages) { @sides_due(user.id, scene_id, now) == some(pages.lines) }
  claim if result is not none { @has_opened(user.id, scene_id, now) }
  claim if @sides_due(user.id, scene_id, now) is some(sides)
      and @last_opened(user.id, scene_id, sides) {
    result is not none
  }

  // Whatever they opened before, crew are only sent a tagged line while they're cleared for it.
  claim if @is_crew(user.id) and result is some(pages) and @scenes.row(scene_id) is some(scene) {
    @may_open(user.id, scene_id, now) and every at in 0..scene.script.lines.size {
      (pages.lines[at] is :shown(_))
        == (every id in scene.script.lines[at].secrets { @is_cleared(user.id, id) })
    }
  }

  // No line reaches anyone until they're on the list of every secret that it gives away.
  claim if @lists_all_readers() and result is some(pages) and @scenes.row(scene_id) is some(scene) {
    every at in 0..scene.script.lines.size {
      pages.lines[at] is :masked
        or every id in scene.script.lines[at].secrets { @knowers.has((id, user.id)) }
    }
  }

  lines = try @sides_due(user.id, scene_id, now)
  newest_first = @openings_by(user.id, scene_id)
  if (try newest_first.first()).sides != lines { return none }

  lay_out(lines, @speakers_in(lines), newest_first)
}

// Each with their id. Someone who only has masked lines isn't among them.
fn State.speakers_in(self, lines: [SideLine]) -> List<(Text, Text)> {
  speaker_ids(lines).map(id => (copy id, @character_name(id)))
}

fn speaker_ids(lines: [SideLine]) -> List<Text> {
  claim every id in result {
    any side in lines { side is :shown(line) and line.speaker == id }
  }

  claim every side in lines {
    if side is :shown(line) and line.speaker is some(id) { result.has(id) }
  }

  masking.shown_lines(lines).filter_map(line => line.speaker)
}

// This isn't given the State, so it can only tell them what they've been shown.
fn lay_out(lines: [SideLine], speakers: [(Text, Text)], newest_first: [Opening]) -> Pages {
  claim every id: Int {
    result.new_lines.has(id)
      == (newest_first.size > 1 and any line in masking.shown_lines(lines) {
        line.id == id and not has_had(newest_first[1].sides, line)
      })
  }

  shown = masking.shown_lines(lines)
  new_lines = match newest_first.get(1) {
    some(earlier) => shown.filter(line => not earlier.sides.any(side => is_no_news(side, line)))
    none => []
  }

  Pages {
    lines,
    speakers: Map.of(speakers, speaker => copy speaker),
    new_lines: new_lines.map(line => line.id),
  }
}

fn is_no_news(earlier: SideLine, line: ShownLine) -> Bool {
  :shown(had) = earlier else return false
  has_become_theirs = line.reason is :own and had.reason is not :own
  had.id == line.id
    and had.speaker == line.speaker
    and had.text == line.text
    and not has_become_theirs
}

pub fn State.open_scene(edit self, edit tx: saved_state.Tx, scene_id: Str) {
  claim succeeds == (old self).may_open(old tx.user_id, scene_id, old tx.now)
  claim identical(self, State { ..old self, openings: @openings, knowers: @knowers })
  claim has_cause_for_each(@knowers, old @knowers, @scenes, @openings, @verdicts)
  claim if (old self).lists_all_readers() { @lists_all_readers() }
  claim if succeeds {
    (old self).sides_due(old tx.user_id, scene_id, old tx.now) is some(sides)
      and @last_opened(old tx.user_id, scene_id, sides)
  }

  user_id = Text(tx.user_id)
  sides = @sides_due(user_id, scene_id, tx.now) else fail @why_shut(user_id, scene_id, tx.now)
  latest_id = @opening_ids(user_id, scene_id).pop()
  if latest_id is some(id) and @opening((scene_id, user_id, id)).sides == sides { return }

  // The store promises that later ids sort last, but a proof doesn't know it.
  new_id = tx.new_id()
  if latest_id is some(id) and new_id <= id { panic("a new id sorts after earlier ones") }
  opening = Opening { at: tx.now, sides }
  @openings.insert((scene_id, user_id, new_id), opening)
  scene = @scenes.get(scene_id) else panic("its sides are due")
  list_on_opening(edit @knowers, user_id, opening, scene_id, scene.script)
}

fn State.why_shut(self, user_id: Str, scene_id: Str, now: Moment) -> calls.CallError {
  days = @audience_of(user_id).days_before
  match @find_booking(user_id, scene_id, now)?.stage {
    some(:locked) => calls.forbidden("This scene doesn't open until {days} days before it's shot.")
    some(_) => calls.forbidden("This scene's shooting date has passed, so it's closed.")
    none => calls.not_found(not_theirs)
  }
}

// What they would get by opening the scene now, or none if they can't.
fn State.sides_due(self, user_id: Str, scene_id: Str, now: Moment) -> List<SideLine>? {
  // The rules call this too, so only these claims would notice a mistake in it.
  claim (result is not none) == @may_open(user_id, scene_id, now)
  claim if result is some(sides) and @scenes.row(scene_id) is some(scene) {
    sides == @sides_of(scene.script, user_id)
  }

  written = (try @scenes.get(scene_id)).script
  is_open = written.stage(now, to: @audience_of(user_id)) is :open
  if not @needs(written, user_id) or not is_open { return none }
  @sides_of(written, user_id)
}

fn State.sides_of(self, written: Script, user_id: Str) -> List<SideLine> {
  masking.sides(written.lines, @parts_in(written, user_id), cleared: @clearances(user_id))
}

fn State.clearances(self, user_id: Str) -> List<Text> {
  claim every id: Text { result.has(id) == @is_cleared(user_id, id) }

  @crew.get(user_id)?.cleared else []
}

fn State.audience_of(self, user_id: Str) -> Audience {
  if @crew.has(user_id) { :crew } else { :cast }
}

// Whether they're in its cast, or in the crew of its episode.
fn State.needs(self, written: Script, user_id: Str) -> Bool {
  claim result == @is_theirs(written, user_id)

  match @crew.get(user_id) {
    some(post) => episodes.include(post.episodes, written.episode)
    none => not @parts_in(written, user_id).is_empty()
  }
}

// The ids of the characters that the actor plays in this scene. They aren't in the order that they
// speak, which would tell the actor something of a sealed scene.
fn State.parts_in(self, written: Script, user_id: Str) -> List<Text> {
  claim every id: Text {
    result.has(id) == (written.casts(id) and @plays(user_id, id))
  }

  claim (result.size > 0) == @is_cast_in(written, user_id)
  claim ids.is_in_order(result)

  if @crew.has(user_id) { return [] }
  ids.in_order(written.cast().filter(id => @characters.get(id)?.actor_id == user_id))
}

fn State.progress(self, user_id: Str, scene_id: Str, written: Script) -> Progress {
  claim (result is :opened) == @last_opened(user_id, scene_id, @sides_of(written, user_id))

  openings = @openings_by(user_id, scene_id)
  latest = openings.first() else return :unopened
  if latest.sides == @sides_of(written, user_id) { :opened } else { :revised }
}

// The newest comes first.
fn State.openings_by(self, user_id: Str, scene_id: Str) -> List<Opening> {
  claim every id: Text {
    if @is_latest(user_id, scene_id, id) {
      result.size > 0 and identical(@openings.row((scene_id, user_id, id)), some(result[0]))
    }
  }

  claim result.size == 0 or any id: Text { @is_latest(user_id, scene_id, id) }
  claim every opening in result {
    any key: (Text, Text, Text) {
      key.0 == scene_id and key.1 == user_id and identical(@openings.row(key), some(opening))
    }
  }

  claim every key: (Text, Text, Text) {
    if key.0 == scene_id and key.1 == user_id and @openings.row(key) is some(opening) {
      result.has(opening)
    }
  }

  @opening_ids(user_id, scene_id).reversed().map(id => @opening((scene_id, user_id, id)))
}

// The oldest comes first. The store has them in that order too, but a proof doesn't know it.
fn State.opening_ids(self, user_id: Str, scene_id: Str) -> List<Text> {
  claim every id: Text {
    result.has(id) == (@openings.row((scene_id, user_id, id)) is not none)
  }

  claim ids.is_in_order(result)

  ids.in_order(@openings.all().under((scene_id, user_id)).keys().map(key => key.2))
}

fn State.opening(self, key: (Text, Text, Text)) -> Opening {
  @openings.get(key) else panic("that key was just found")
}

fn State.character_names(self, character_ids: [Text]) -> List<Text> {
  character_ids.map(id => @character_name(id))
}

fn State.character_name(self, id: Str) -> Text {
  @characters.get(id)?.name else panic("a scene's characters exist")
}

// ## For the claims

// Rule 2, in terms of nothing but the saved rows.
spec fn State.may_open(self, user_id: Str, scene_id: Str, now: Moment) -> Bool {
  notice = if @crew.row(user_id) is none { 3 } else { 7 }
  @scenes.row(scene_id) is some(scene)
    and not scene.script.is_draft
    and -1 <= scene.script.shoots_on.day_number() - calendar.today(now).day_number() <= notice
    and @is_theirs(scene.script, user_id)
}

// Rule 11, and that nobody is missing whom they may be told of.
pub spec fn State.says_who_is_in(self, booking: Booking, user_id: Str, now: Moment) -> Bool {
  if @may_open(user_id, booking.id, now) and @scenes.row(booking.id) is some(scene) {
    has_opened = @has_opened(user_id, booking.id, now)
    (every name in booking.others {
      any id: Text {
        @is_called(id, name)
          and scene.script.casts(id)
          and @may_be_told_of(scene.script, user_id, has_opened, id)
      }
    })
      and booking.may_have_more == @holds_any_back(scene.script.lines, user_id, has_opened)
      and every id: Text {
        if @may_be_told_of(scene.script, user_id, has_opened, id) {
          any name in booking.others { @is_called(id, name) }
        }
      }
  } else {
    booking.others.size == 0 and not booking.may_have_more
  }
}

spec fn State.may_be_told_of(
  self,
  written: Script,
  user_id: Str,
  has_opened: Bool,
  character_id: Str,
) -> Bool {
  is_silent =
    written.silent.has(character_id) and not @holds_any_back(written.lines, user_id, has_opened)
  not @plays(user_id, character_id)
    and (is_silent or @is_heard_by(written.lines, user_id, has_opened, character_id))
}

spec fn State.is_heard_by(
  self,
  lines: [Line],
  user_id: Str,
  has_opened: Bool,
  character_id: Str,
) -> Bool {
  any at in 0..lines.size {
    lines[at].speaker is some(id)
      and id == character_id
      and not @is_held_back(lines, at, user_id, has_opened)
  }
}

spec fn is_heard_in(known: [SideLine], character_id: Str) -> Bool {
  any side in known {
    side is :shown(line) and line.speaker is some(id) and id == character_id
  }
}

spec fn State.holds_any_back(self, lines: [Line], user_id: Str, has_opened: Bool) -> Bool {
  any at in 0..lines.size { @is_held_back(lines, at, user_id, has_opened) }
}

spec fn State.is_held_back(self, lines: [Line], at: Int, user_id: Str, has_opened: Bool) -> Bool {
  0 <= at < lines.size
    and lines[at].secrets.size > 0
    and (@is_masked_for(lines, at, user_id) or not has_opened)
}

// Whether they've opened the scene as it now stands.
spec fn State.has_opened(self, user_id: Str, scene_id: Str, now: Moment) -> Bool {
  @sides_due(user_id, scene_id, now) is some(sides) and @last_opened(user_id, scene_id, sides)
}

spec fn State.is_called(self, character_id: Str, name: Str) -> Bool {
  @characters.row(character_id) is some(character) and character.name == name
}

spec fn State.is_booked(self, user_id: Str, scene_id: Str, now: Moment) -> Bool {
  @scenes.row(scene_id) is some(scene)
    and is_yet_to_close(scene.script, now)
    and @is_theirs(scene.script, user_id)
}

spec fn is_yet_to_close(written: Script, now: Moment) -> Bool {
  not written.is_draft and written.shoots_on.day_number() - calendar.today(now).day_number() >= -1
}

spec fn State.is_theirs(self, written: Script, user_id: Str) -> Bool {
  match @crew.row(user_id) {
    some(post) => any span in post.episodes { span.first <= written.episode <= span.last }
    none => @is_cast_in(written, user_id)
  }
}

spec fn State.is_cast_in(self, written: Script, user_id: Str) -> Bool {
  any id: Text { written.casts(id) and @plays(user_id, id) }
}

spec fn State.speaks_at(self, lines: [Line], at: Int, user_id: Str) -> Bool {
  0 <= at < lines.size and lines[at].speaker is some(id) and @plays(user_id, id)
}

spec fn State.plays(self, user_id: Str, character_id: Str) -> Bool {
  @characters.row(character_id) is some(character)
    and character.actor_id is some(id)
    and id == user_id
    and @crew.row(user_id) is none
}

pub spec fn State.is_crew(self, user_id: Str) -> Bool { @crew.row(user_id) is not none }

// Whether they have no episodes and no clearances.
pub spec fn State.gives_nothing_to(self, user_id: Str) -> Bool {
  if @crew.row(user_id) is some(post) { post.episodes.size == 0 and post.cleared.size == 0 }
}

pub spec fn State.is_cleared(self, user_id: Str, secret_id: Str) -> Bool {
  @crew.row(user_id) is some(post) and post.cleared.has(secret_id)
}

spec fn State.last_opened(self, user_id: Str, scene_id: Str, sides: [SideLine]) -> Bool {
  any id: Text {
    @is_latest(user_id, scene_id, id)
      and @openings.row((scene_id, user_id, id)) is some(opening)
      and opening.sides == sides
  }
}

spec fn State.is_latest(self, user_id: Str, scene_id: Str, id: Str) -> Bool {
  @openings.row((scene_id, user_id, id)) is not none and every other: Text {
    if @openings.row((scene_id, user_id, other)) is not none { other <= id }
  }
}

// Whether they've had this text from this speaker, and had it as their own if it's theirs now.
spec fn has_had(earlier: [SideLine], line: ShownLine) -> Bool {
  any side in earlier {
    side is :shown(had)
      and (had.id, had.speaker, had.text) == (line.id, line.speaker, line.text)
      and if line.reason is :own { had.reason is :own }
  }
}
