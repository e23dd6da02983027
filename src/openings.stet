// Opening a scene, and the record of each copy that someone has opened.
part of state

// `revised` means that what they'd get now isn't what they last opened.
pub type Progress = unopened | opened | revised

pub fn State.open_scene(edit self, edit tx: saved_state.Tx, scene_id: Str) {
  claim succeeds == (old self).may_open(old tx.user_id, scene_id, old tx.now)
  claim identical(self, State { ..old self, openings: @openings, knowers: @knowers })
  claim has_cause_for_each(@knowers, old @knowers, @scenes, @openings, @verdicts)
  claim if (old self).lists_all_readers() { @lists_all_readers() }
  claim if succeeds {
    (old self).sides_due(old tx.user_id, scene_id, old tx.now) is some(sides)
      and @last_opened(old tx.user_id, scene_id, sides)
  }

  user_id = Text(tx.user_id)
  sides = @sides_due(user_id, scene_id, tx.now) else fail @why_shut(user_id, scene_id, tx.now)
  latest_id = @opening_ids(user_id, scene_id).pop()
  if latest_id is some(id) and @opening((scene_id, user_id, id)).sides == sides { return }

  // The store promises that later ids sort last, but a proof doesn't know it.
  new_id = tx.new_id()
  if latest_id is some(id) and new_id <= id { panic("a new id sorts after earlier ones") }
  opening = Opening { at: tx.now, sides }
  @openings.insert((scene_id, user_id, new_id), opening)
  scene = @scenes.get(scene_id) else panic("its sides are due")
  list_on_opening(edit @knowers, user_id, opening, scene_id, scene.script)
}

fn State.why_shut(self, user_id: Str, scene_id: Str, now: Moment) -> calls.CallError {
  days = @audience_of(user_id).days_before
  match @find_booking(user_id, scene_id, now)?.stage {
    some(:locked) => calls.forbidden("This scene doesn't open until {days} days before it's shot.")
    some(_) => calls.forbidden("This scene's shooting date has passed, so it's closed.")
    none => calls.not_found(not_theirs)
  }
}

fn State.progress(self, user_id: Str, scene_id: Str, written: Script) -> Progress {
  claim (result is :opened) == @last_opened(user_id, scene_id, @sides_of(written, user_id))

  openings = @openings_by(user_id, scene_id)
  latest = openings.first() else return :unopened
  if latest.sides == @sides_of(written, user_id) { :opened } else { :revised }
}

// The newest comes first.
fn State.openings_by(self, user_id: Str, scene_id: Str) -> List<Opening> {
  claim every id: Text {
    if @is_latest(user_id, scene_id, id) {
      result.size > 0 and identical(@openings.row((scene_id, user_id, id)), some(result[0]))
    }
  }

  claim result.size == 0 or any id: Text { @is_latest(user_id, scene_id, id) }
  claim every opening in result {
    any key: (Text, Text, Text) {
      key.0 == scene_id and key.1 == user_id and identical(@openings.row(key), some(opening))
    }
  }

  claim every key: (Text, Text, Text) {
    if key.0 == scene_id and key.1 == user_id and @openings.row(key) is some(opening) {
      result.has(opening)
    }
  }

  @opening_ids(user_id, scene_id).reversed().map(id => @opening((scene_id, user_id, id)))
}

// The oldest comes first. The store has them in that order too, but a proof doesn't know it.
fn State.opening_ids(self, user_id: Str, scene_id: Str) -> List<Text> {
  claim every id: Text {
    result.has(id) == (@openings.row((scene_id, user_id, id)) is not none)
  }

  claim ids.is_in_order(result)

  ids.in_order(@openings.all().under((scene_id, user_id)).keys().map(key => key.2))
}

fn State.opening(self, key: (Text, Text, Text)) -> Opening {
  @openings.get(key) else panic("that key was just found")
}

// ## For the claims

// Whether they've opened the scene as it now stands.
spec fn State.has_opened(self, user_id: Str, scene_id: Str, now: Moment) -> Bool {
  @sides_due(user_id, scene_id, now) is some(sides) and @last_opened(user_id, scene_id, sides)
}

spec fn State.last_opened(self, user_id: Str, scene_id: Str, sides: [SideLine]) -> Bool {
  any id: Text {
    @is_latest(user_id, scene_id, id)
      and @openings.row((scene_id, user_id, id)) is some(opening)
      and opening.sides == sides
  }
}

spec fn State.is_latest(self, user_id: Str, scene_id: Str, id: Str) -> Bool {
  @openings.row((scene_id, user_id, id)) is not none and every other: Text {
    if @openings.row((scene_id, user_id, other)) is not none { other <= id }
  }
}
