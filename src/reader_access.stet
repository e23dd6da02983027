// Which scenes an actor or a crew member may open, and which lines are due to them. Only
// bookings.stet, openings.stet and pages.stet let an export reach the story without a `Staff`, and
// each asks here.
part of state

// What they would get by opening the scene now, or none if they can't.
fn State.sides_due(self, user_id: Str, scene_id: Str, now: Moment) -> List<SideLine>? {
  // The rules call this too, so only these claims would notice a mistake in it.
  claim (result is not none) == @may_open(user_id, scene_id, now)
  claim if result is some(sides) and @scenes.row(scene_id) is some(scene) {
    sides == @sides_of(scene.script, user_id)
  }

  written = (try @scenes.get(scene_id)).script
  is_open = written.stage(now, to: @audience_of(user_id)) is :open
  if not @needs(written, user_id) or not is_open { return none }
  @sides_of(written, user_id)
}

fn State.sides_of(self, written: Script, user_id: Str) -> List<SideLine> {
  masking.sides(written.lines, @parts_in(written, user_id), cleared: @clearances(user_id))
}

fn State.clearances(self, user_id: Str) -> List<Text> {
  claim every id: Text { result.has(id) == @is_cleared(user_id, id) }

  @crew.get(user_id)?.cleared else []
}

fn State.audience_of(self, user_id: Str) -> Audience {
  if @crew.has(user_id) { :crew } else { :cast }
}

// Whether they're in its cast, or in the crew of its episode.
fn State.needs(self, written: Script, user_id: Str) -> Bool {
  claim result == @is_theirs(written, user_id)

  match @crew.get(user_id) {
    some(post) => episodes.include(post.episodes, written.episode)
    none => not @parts_in(written, user_id).is_empty()
  }
}

// The ids of the characters that the actor plays in this scene. They aren't in the order that they
// speak, which would tell the actor something of a sealed scene.
fn State.parts_in(self, written: Script, user_id: Str) -> List<Text> {
  claim every id: Text {
    result.has(id) == (written.casts(id) and @plays(user_id, id))
  }

  claim (result.size > 0) == @is_cast_in(written, user_id)
  claim ids.is_in_order(result)

  if @crew.has(user_id) { return [] }
  ids.in_order(written.cast().filter(id => @characters.get(id)?.actor_id == user_id))
}

// ## For the claims

// Rule 2, in terms of nothing but the saved rows.
spec fn State.may_open(self, user_id: Str, scene_id: Str, now: Moment) -> Bool {
  notice = if @crew.row(user_id) is none { 3 } else { 7 }
  @scenes.row(scene_id) is some(scene)
    and not scene.script.is_draft
    and -1 <= scene.script.shoots_on.day_number() - calendar.today(now).day_number() <= notice
    and @is_theirs(scene.script, user_id)
}

// Rules 3 and 4, in the same terms.
spec fn State.is_masked_for(self, lines: [Line], at: Int, user_id: Str) -> Bool {
  0 <= at < lines.size
    and (any id in lines[at].secrets { not @is_cleared(user_id, id) })
    and not @speaks_at(lines, at, user_id)
    and not @speaks_at(lines, at + 1, user_id)
}

spec fn State.is_theirs(self, written: Script, user_id: Str) -> Bool {
  match @crew.row(user_id) {
    some(post) => any span in post.episodes { span.first <= written.episode <= span.last }
    none => @is_cast_in(written, user_id)
  }
}

spec fn State.is_cast_in(self, written: Script, user_id: Str) -> Bool {
  any id: Text { written.casts(id) and @plays(user_id, id) }
}

spec fn State.speaks_at(self, lines: [Line], at: Int, user_id: Str) -> Bool {
  0 <= at < lines.size and lines[at].speaker is some(id) and @plays(user_id, id)
}

spec fn State.plays(self, user_id: Str, character_id: Str) -> Bool {
  @characters.row(character_id) is some(character)
    and character.actor_id is some(id)
    and id == user_id
    and @crew.row(user_id) is none
}

pub spec fn State.is_crew(self, user_id: Str) -> Bool { @crew.row(user_id) is not none }

// Whether they have no episodes and no clearances.
pub spec fn State.gives_nothing_to(self, user_id: Str) -> Bool {
  if @crew.row(user_id) is some(post) { post.episodes.size == 0 and post.cleared.size == 0 }
}

pub spec fn State.is_cleared(self, user_id: Str, secret_id: Str) -> Bool {
  @crew.row(user_id) is some(post) and post.cleared.has(secret_id)
}
