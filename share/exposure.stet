// Who reads a scene, and which secrets it gives away to each of them.
import ./calendar { Audience }
import ./episodes
import ./masking { Reason }
import ./parts { Part }
import ./posts { CrewMember }
import ./script { Line, Script }

// Why someone reads a scene. A part that nobody plays yet is a reader too, under its own id, since
// whoever gets it will read the scene.
pub type ReaderKind =
  | actor(List<Part>)  // All of their parts in the scene.
  | vacant(Part)
  | crew(job: Text, cleared: List<Text>)

pub data Reader { key id: Text, name: Text, kind: ReaderKind }

pub fn readers_of(written: Script, parts: [Part], crew: [CrewMember]) -> List<Reader> {
  players_of(written.cast(), parts) + crew_of(written.episode, crew)
}

pub fn players_of(character_ids: [Text], parts: [Part]) -> List<Reader> {
  var found = Map<Text, Reader>()
  for character_id in character_ids {
    part = parts.first_where(it => it.id == character_id) else continue
    if part.player is some(player) {
      edit reader = found.get_or_insert(player.id, Reader {
        id: player.id,
        name: player.name,
        kind: :actor([]),
      })

      if edit reader.kind is :actor(played) { played.push(part) }
    } else {
      found[part.id] = Reader {
        id: part.id,
        name: "Whoever plays {part.name}",
        kind: :vacant(part),
      }
    }
  }

  found.values()
}

pub fn crew_of(episode: Int, crew: [CrewMember]) -> List<Reader> {
  crew.filter(member => episodes.include(member.episodes, episode)).map(member => Reader {
    id: member.id,
    name: member.name,
    kind: :crew(member.job, member.cleared),
  })
}

pub fn Reader.audience(self) -> Audience {
  match @kind {
    :actor(_) | :vacant(_) => :cast
    :crew(_, _) => :crew
  }
}

pub fn Reader.is_vacant(self) -> Bool { @kind is :vacant(_) }

pub fn Reader.parts(self) -> List<Part> {
  match @kind {
    :actor(played) => played
    :vacant(part) => [part]
    :crew(_, _) => []
  }
}

pub fn Reader.job(self) -> Text? {
  if @kind is :crew(job, _) { job } else { none }
}

pub fn Reader.part_ids(self) -> List<Text> { @parts().map(part => part.id) }

pub fn Reader.characters(self) -> Text { @parts().map(part => Text(part.name)).join(" and ") }

// What they're in the scene as.
pub fn Reader.capacity(self) -> Text {
  if @kind is :crew(_, _) { "Crew" } else { @characters() }
}

// A line that gives a secret away to someone, and why they get it.
pub data Giveaway { text: Text, reason: Reason }

pub fn Reader.first_giveaway(self, lines: [Line], secret_id: Str) -> Giveaway? {
  match @kind {
    :actor(_) | :vacant(_) => first_giveaway(lines, @part_ids(), secret_id)
    :crew(_, cleared) => first_giveaway(lines, [], secret_id, cleared: cleared)
  }
}

// The first line in these sides that gives the secret away, if there is one.
pub fn first_giveaway(
  lines: [Line],
  parts: [Text],
  secret_id: Str,
  cleared: [Text] = [],
) -> Giveaway? {
  // What writers are told to expect is just what the masks let through.
  claim (result is not none) == (any at in 0..lines.size {
    lines[at].secrets.has(secret_id)
      and masking.sides(lines, parts, cleared: cleared)[at] is :shown(_)
  })

  for at, line in lines {
    if line.secrets.has(secret_id)
        and masking.reason_to_show(lines, at, parts, cleared) is some(reason) {
      return Giveaway { text: line.text, reason }
    }
  }

  none
}

// A reader as calls send one. Pages that are still open after an upgrade expect these fields.
pub data SentReader {
  id: Text,
  name: Text,
  is_cast: Bool,
  parts: List<Part>,
  job: Text? = none,
  cleared: List<Text> = [],
}

pub Reader is StandIn {
  fn stand_in(self) -> SentReader {
    SentReader {
      id: @id,
      name: @name,
      is_cast: @kind is :actor(_),
      parts: @parts(),
      job: @job(),
      cleared: if @kind is :crew(_, cleared) { cleared } else { [] },
    }
  }

  fn from_stand_in(take sent: SentReader) -> Reader? {
    SentReader { id, name, is_cast, parts, job, cleared } = take sent
    kind: ReaderKind = match job {
      some(title) => :crew(title, cleared)
      none => if is_cast { :actor(parts) } else { :vacant(try parts.first()) }
    }

    Reader { id, name, kind }
  }
}
