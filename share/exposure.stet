// Who reads a scene, and which secrets it gives away to each of them.
import ./calendar { Audience }
import ./episodes
import ./masking { Reason }
import ./parts { Part }
import ./posts { CrewMember }
import ./script { Line }

// An actor, with all of their parts in one scene. A part that nobody plays yet is a reader too,
// under its own id, since whoever gets it will read the scene. So is a crew member, who has a
// `job` and clearances in place of parts.
pub data Reader {
  key id: Text,
  name: Text,
  is_cast: Bool,
  parts: List<Part>,
  job: Text? = none,
  cleared: List<Text> = [],
}

pub fn readers(cast: [Text], all_parts: [Part]) -> List<Reader> {
  var found = Map<Text, Reader>()
  for character_id in cast {
    part = all_parts.first_where(it => it.id == character_id) else continue
    id = part.player?.id else part.id
    name = part.player?.name else "Whoever plays {part.name}"
    reader = Reader { id, name, is_cast: part.player is not none, parts: [] }
    found.get_or_insert(id, reader).parts.push(part)
  }

  found.values()
}

pub fn crew_of(episode: Int, crew: [CrewMember]) -> List<Reader> {
  crew.filter(member => episodes.include(member.episodes, episode)).map(member => Reader {
    id: member.id,
    name: member.name,
    is_cast: false,
    parts: [],
    job: member.job,
    cleared: member.cleared,
  })
}

pub fn Reader.audience(self) -> Audience {
  if @job is none { :cast } else { :crew }
}

// Whether this is a part that nobody plays yet.
pub fn Reader.is_vacant(self) -> Bool { not @is_cast and @job is none }

pub fn Reader.part_ids(self) -> List<Text> { @parts.map(part => part.id) }

pub fn Reader.characters(self) -> Text { @parts.map(part => Text(part.name)).join(" and ") }

// What they're in the scene as.
pub fn Reader.capacity(self) -> Text {
  if @job is none { @characters() } else { "Crew" }
}

// A line that gives a secret away to someone, and why they get it.
pub data Giveaway { text: Text, reason: Reason }

pub fn Reader.first_giveaway(self, lines: [Line], secret_id: Str) -> Giveaway? {
  first_giveaway(lines, @part_ids(), secret_id, cleared: @cleared)
}

// The first line in these sides that gives the secret away, if there is one.
pub fn first_giveaway(
  lines: [Line],
  parts: [Text],
  secret_id: Str,
  cleared: [Text] = [],
) -> Giveaway? {
  // What writers are told to expect is just what the masks let through.
  claim (result is not none) == (any at in 0..lines.size {
    lines[at].secrets.has(secret_id)
      and masking.sides(lines, parts, cleared: cleared)[at] is :shown(_)
  })

  for at, side in masking.sides(lines, parts, cleared: cleared) {
    if side is :shown(line) and lines[at].secrets.has(secret_id) {
      return Giveaway { text: line.text, reason: line.reason }
    }
  }

  none
}
