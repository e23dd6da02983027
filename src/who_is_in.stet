// “With…”: who else an actor or a crew member is told is in a scene that's open to them.
part of state

// The scene with a mask on each line that's held back from them. Until they've opened it as it
// stands, that's every tagged line, as it is for someone with no part and no clearance.
fn State.known_lines(self, written: Script, user_id: Str, progress: Progress) -> List<SideLine> {
  claim result.has(:masked) == @holds_any_back(written.lines, user_id, progress is :opened)
  claim every id: Text {
    is_heard_in(result, id) == @is_heard_by(written.lines, user_id, progress is :opened, id)
  }

  if progress is :opened { @sides_of(written, user_id) } else { masking.sides(written.lines, []) }
}

// Someone who is there without lines may only appear in a tagged direction (rule 11).
fn known_silent(written: Script, known: [SideLine]) -> List<Text> {
  if known.has(:masked) { [] } else { written.silent }
}

fn others_in(known: [SideLine], silent: [Text], own: [Text]) -> List<Text> {
  claim every id: Text {
    result.has(id) == (not own.has(id) and (silent.has(id) or is_heard_in(known, id)))
  }

  script.distinct(speaker_ids(known) + silent).filter(id => not own.has(id))
}

// ## For the claims

// Rule 11, and that nobody is missing whom they may be told of.
pub spec fn State.says_who_is_in(self, booking: Booking, user_id: Str, now: Moment) -> Bool {
  if @may_open(user_id, booking.id, now) and @scenes.row(booking.id) is some(scene) {
    has_opened = @has_opened(user_id, booking.id, now)
    (every name in booking.others {
      any id: Text {
        @is_called(id, name)
          and scene.script.casts(id)
          and @may_be_told_of(scene.script, user_id, has_opened, id)
      }
    })
      and booking.may_have_more == @holds_any_back(scene.script.lines, user_id, has_opened)
      and every id: Text {
        if @may_be_told_of(scene.script, user_id, has_opened, id) {
          any name in booking.others { @is_called(id, name) }
        }
      }
  } else {
    booking.others.size == 0 and not booking.may_have_more
  }
}

spec fn State.may_be_told_of(
  self,
  written: Script,
  user_id: Str,
  has_opened: Bool,
  character_id: Str,
) -> Bool {
  is_silent =
    written.silent.has(character_id) and not @holds_any_back(written.lines, user_id, has_opened)
  not @plays(user_id, character_id)
    and (is_silent or @is_heard_by(written.lines, user_id, has_opened, character_id))
}

spec fn State.is_heard_by(
  self,
  lines: [Line],
  user_id: Str,
  has_opened: Bool,
  character_id: Str,
) -> Bool {
  any at in 0..lines.size {
    lines[at].speaker is some(id)
      and id == character_id
      and not @is_held_back(lines, at, user_id, has_opened)
  }
}

spec fn is_heard_in(known: [SideLine], character_id: Str) -> Bool {
  any side in known {
    side is :shown(line) and line.speaker is some(id) and id == character_id
  }
}

spec fn State.holds_any_back(self, lines: [Line], user_id: Str, has_opened: Bool) -> Bool {
  any at in 0..lines.size { @is_held_back(lines, at, user_id, has_opened) }
}

spec fn State.is_held_back(self, lines: [Line], at: Int, user_id: Str, has_opened: Bool) -> Bool {
  0 <= at < lines.size
    and lines[at].secrets.size > 0
    and (@is_masked_for(lines, at, user_id) or not has_opened)
}

spec fn State.is_called(self, character_id: Str, name: Str) -> Bool {
  @characters.row(character_id) is some(character) and character.name == name
}
