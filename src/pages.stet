// The pages that an actor or a crew member reads. No line reaches them in any other way.
part of state

pub data Pages {
  lines: List<SideLine>,
  speakers: Map<Text, Text>,  // The names of those who have a line that isn't masked, by id.
  new_lines: List<Int>,       // The ids of the lines that a revision has brought.
}

// Returns none unless they may open the scene now, and already has, just as it stands. So a
// rewrite can't put a line on a screen that's been left open without its being recorded.
pub fn State.pages(self, user: User, scene_id: Str, now: Moment) -> Pages? {
  claim if result is some(pages) { @sides_due(user.id, scene_id, now) == some(pages.lines) }
  claim if result is not none { @has_opened(user.id, scene_id, now) }
  claim if @sides_due(user.id, scene_id, now) is some(sides)
      and @last_opened(user.id, scene_id, sides) {
    result is not none
  }

  // Whatever they opened before, crew are only sent a tagged line while they're cleared for it.
  claim if @is_crew(user.id) and result is some(pages) and @scenes.row(scene_id) is some(scene) {
    @may_open(user.id, scene_id, now) and every at in 0..scene.script.lines.size {
      (pages.lines[at] is :shown(_))
        == (every id in scene.script.lines[at].secrets { @is_cleared(user.id, id) })
    }
  }

  // No line reaches anyone until they're on the list of every secret that it gives away.
  claim if @lists_all_readers() and result is some(pages) and @scenes.row(scene_id) is some(scene) {
    every at in 0..scene.script.lines.size {
      pages.lines[at] is :masked
        or every id in scene.script.lines[at].secrets { @knowers.has((id, user.id)) }
    }
  }

  lines = try @sides_due(user.id, scene_id, now)
  newest_first = @openings_by(user.id, scene_id)
  if (try newest_first.first()).sides != lines { return none }

  proof @an_opened_copy_is_listed(user.id, scene_id, lines)
  lay_out(lines, @speakers_in(lines), newest_first)
}

// Each with their id. Someone who only has masked lines isn't among them.
fn State.speakers_in(self, lines: [SideLine]) -> List<(Text, Text)> {
  speaker_ids(lines).map(id => (copy id, @character_name(id)))
}

fn speaker_ids(lines: [SideLine]) -> List<Text> {
  claim every id in result {
    any side in lines { side is :shown(line) and line.speaker == id }
  }

  claim every side in lines {
    if side is :shown(line) and line.speaker is some(id) { result.has(id) }
  }

  masking.shown_lines(lines).filter_map(line => line.speaker)
}

// This isn't given the State, so it can only tell them what they've been shown.
fn lay_out(lines: [SideLine], speakers: [(Text, Text)], newest_first: [Opening]) -> Pages {
  claim every id: Int {
    result.new_lines.has(id)
      == (newest_first.size > 1 and any line in masking.shown_lines(lines) {
        line.id == id and not has_had(newest_first[1].sides, line)
      })
  }

  shown = masking.shown_lines(lines)
  new_lines = match newest_first.get(1) {
    some(earlier) => shown.filter(line => not earlier.sides.any(side => is_no_news(side, line)))
    none => []
  }

  Pages {
    lines,
    speakers: Map.of(speakers, speaker => copy speaker),
    new_lines: new_lines.map(line => line.id),
  }
}

fn is_no_news(earlier: SideLine, line: ShownLine) -> Bool {
  :shown(had) = earlier else return false
  has_become_theirs = line.reason is :own and had.reason is not :own
  had.id == line.id
    and had.speaker == line.speaker
    and had.text == line.text
    and not has_become_theirs
}

// ## For the claims

// Whether they've had this text from this speaker, and had it as their own if it's theirs now.
spec fn has_had(earlier: [SideLine], line: ShownLine) -> Bool {
  any side in earlier {
    side is :shown(had)
      and (had.id, had.speaker, had.text) == (line.id, line.speaker, line.text)
      and if line.reason is :own { had.reason is :own }
  }
}

// Rule 5 speaks of words, and a line that's sent as it stands has the words of its tags.
proof fn State.an_opened_copy_is_listed(self, user_id: Str, scene_id: Str, sides: [SideLine]) {
  require @last_opened(user_id, scene_id, sides)
  claim every line: Line, given: ShownLine {
    if @lists_all_readers()
        and sides.has(:shown(given))
        and @scenes.row(scene_id) is some(scene)
        and scene.script.lines.has(line)
        and (given.id, given.text) == (line.id, line.text) {
      every id in line.secrets { @knowers.has((id, user_id)) }
    }
  } by {
    prove was_given(@openings, scene_id, user_id, given) and is_still_in(@scenes, scene_id, given)
    prove every id in line.secrets { may_give_away(@scenes, scene_id, given, id) }
    prove lists_readers_of(@knowers, @scenes, @openings, wording.of_any(given.text))
  }
}
