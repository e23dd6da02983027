// Which of a scene's lines someone gets. In the trade, their copy of a scene is their "sides".
// Throughout, `parts` has the ids of the characters that they play, and `cleared` those of the
// secrets that they're cleared for. Only actors have parts, and only crew are cleared.
import ./script { Line }

// Why someone gets a line: it's theirs, it's just before one of theirs, it's no secret, or they're
// cleared for it.
pub type Reason = own | cue | harmless | cleared

pub data ShownLine { id: Int, speaker: Text?, text: Text, reason: Reason, is_secret: Bool }

// A mask holds nothing, so it can't give anything away.
pub type SideLine = masked | shown(ShownLine)

// Returns none if the line is masked.
pub fn reason_to_show(lines: [Line], at: Size, parts: [Text], cleared: [Text]) -> Reason? {
  require at < lines.size

  if is_spoken_by(lines[at], parts) { return :own }
  if at + 1 < lines.size and is_spoken_by(lines[at + 1], parts) { return :cue }
  if lines[at].secrets.is_empty() { return :harmless }
  if lines[at].secrets.all(id => cleared.has(id)) { :cleared } else { none }
}

fn is_spoken_by(line: Line, parts: [Text]) -> Bool {
  line.speaker is some(speaker) and parts.has(speaker)
}

pub fn sides(lines: [Line], parts: [Text], cleared: [Text] = []) -> List<SideLine> {
  claim result.size == lines.size

  // Actors always get their own lines, and the line just before each.
  claim every at in 0..lines.size {
    if speaks_at(lines, at, parts) or speaks_at(lines, at + 1, parts) {
      shows(result[at], lines[at])
    }
  }

  // Every other line is masked just if it has a secret that they aren't cleared for.
  claim every at in 0..lines.size {
    if not speaks_at(lines, at, parts) and not speaks_at(lines, at + 1, parts) {
      if is_withheld(lines[at], cleared) {
        result[at] is :masked
      } else {
        shows(result[at], lines[at])
      }
    }
  }

  // The page goes by these to show an actor what to learn, and what to keep quiet about.
  claim every at in 0..lines.size {
    if result[at] is :shown(line) {
      (line.reason is :own) == speaks_at(lines, at, parts)
        and (line.reason is :own | :cue)
          == (speaks_at(lines, at, parts) or speaks_at(lines, at + 1, parts))
        and (line.reason is :cleared) == (line.is_secret and line.reason is not :own | :cue)
        and line.is_secret == (lines[at].secrets.size > 0)
    }
  }

  List.filled_by(lines.size, at => side_line(lines, at, parts, cleared))
}

fn side_line(lines: [Line], at: Size, parts: [Text], cleared: [Text]) -> SideLine {
  require at < lines.size

  reason = reason_to_show(lines, at, parts, cleared) else return :masked
  Line { id, speaker, text, secrets } = lines[at]
  :shown(ShownLine { id, speaker, text, reason, is_secret: not secrets.is_empty() })
}

pub fn shown_lines(given: [SideLine]) -> List<ShownLine> {
  claim every line: ShownLine { result.has(line) == given.has(:shown(line)) }

  given.filter_map(side => if side is :shown(line) { some(copy line) } else { none })
}

// Whether these sides had this line, in the words that it has now.
pub fn has_line(given: [SideLine], id: Int, text: Str) -> Bool {
  // The check on each opening rests on this, so it has a claim of its own.
  claim result
    == (any side in given { side is :shown(line) and (line.id, line.text) == (id, text) })

  given.any(side => side is :shown(line) and line.id == id and line.text == text)
}

// ## For the claims, which share no code with what they judge

spec fn speaks_at(lines: [Line], at: Int, parts: [Text]) -> Bool {
  0 <= at < lines.size and any part in parts { lines[at].speaker == some(part) }
}

spec fn is_withheld(line: Line, cleared: [Text]) -> Bool {
  any id in line.secrets { not cleared.has(id) }
}

spec fn shows(given: SideLine, line: Line) -> Bool {
  given is :shown(shown)
    and shown.id == line.id
    and shown.speaker == line.speaker
    and shown.text == line.text
}

// The harm to rule out is someone's working out a masked line from their sides. Put any other
// withheld line in its place, from anyone else and of any length, and they get exactly the same.
pub proof fn a_mask_tells_nothing(
  lines: [Line],
  other_lines: [Line],
  parts: [Text],
  cleared: [Text],
  at: Size,
) {
  require at < lines.size and other_lines.size == lines.size
  require every i in 0..lines.size { i == at or other_lines[i] == lines[i] }
  require sides(lines, parts, cleared: cleared)[at] is :masked
  require is_withheld(other_lines[at], cleared) and not speaks_at(other_lines, at, parts)
  claim every i in 0..lines.size {
    sides(other_lines, parts, cleared: cleared)[i] == sides(lines, parts, cleared: cleared)[i]
  }
}
