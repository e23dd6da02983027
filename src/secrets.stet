// The plot's secrets, and who knows each. Even their names are spoilers, so this is all for
// writers.
import calls { Edit, Seen }
import time
import server/backend { Now, Staff, Tx }
import ../share/exposure
import ../share/parts { Part, Player }
import ../share/posts { CrewMember }
import ../share/script { Line, Script }
import ../share/wording
import ./account
import ./casting
import ./crew
import ./forecast { Prospect, SceneLink }
import ./state { Secret, HowNote, SecretNotes, SecretTitle, Source, State }

pub data Details { title: SecretTitle, notes: SecretNotes }

// `is_cut_off` means that the scene that told them wouldn't give them the secret now.
// `listed_by` is the name of the writer who added them by hand, if one did.
pub data Insider {
  person: Player,
  since: Moment,
  source: Source,
  is_cut_off: Bool,
  listed_by: Text?,
}

// Both lists are in the order of finding out.
pub data Tracked {
  key id: Text,
  details: Details,
  known_by: List<Insider>,
  will_learn: List<Prospect>,
  scene_count: Int,
}

export query list(writer: Staff, db: State, now: Now) -> List<Tracked> {
  (parts, members) = (casting.all_parts(db, writer), crew.all_crew(db, writer))
  db.secret_ids(writer).map(id => track(db, writer, id, parts, members, now))
}

export query one(writer: Staff, db: State, now: Now, id: Text) -> Tracked {
  track(db, writer, id, casting.all_parts(db, writer), crew.all_crew(db, writer), now)
}

fn track(
  db: State,
  writer: Staff,
  id: Str,
  parts: [Part],
  members: [CrewMember],
  now: Moment,
) -> Tracked {
  // The rules only keep the saved list, so this is what stops someone dropping off the one that's
  // shown.
  claim if succeeds {
    every person_id: Text {
      (any insider in result.known_by { insider.person.id == person_id })
        == db.is_on_list(id, person_id)
    }
  }

  scenes = db.scenes_that_reveal(writer, id)
  known_by = db.knowers_of(writer, id).map(((person_id, knower)) => Insider {
    person: crew.person(db, writer, person_id),
    since: knower.since,
    source: knower.source,
    is_cut_off: knower.source is :line(evidence) and not scenes.any(((scene_id, written)) => {
      scene_id == evidence.scene_id and tells(written, person_id, id, parts, members)
    }),
    listed_by: if knower.source is :by_hand(report) {
      account.name_of(db, report.writer_id)
    } else {
      none
    },
  })

  Tracked {
    id,
    details: details_of(db.secret(writer, id)),
    known_by: known_by.sorted_by(insider => insider.since),
    will_learn: forecast.prospects(
      id,
      scenes,
      parts,
      members,
      known_by.map(it => it.person.id),
      now,
    ),
    scene_count: scenes.size,
  }
}

// Whether the scene would give them the secret as it stands. A draft only counts for its cast.
fn tells(
  written: Script,
  person_id: Str,
  secret_id: Str,
  parts: [Part],
  members: [CrewMember],
) -> Bool {
  their_parts = parts.filter(part => part.player?.id == person_id)
  as_member = members.filter(member => member.id == person_id and not written.is_draft)
  exposure.readers_of(written, their_parts, as_member)
    .any(reader => reader.first_giveaway(written.lines, secret_id) is not none)
}

fn details_of(secret: Secret) -> Details { Details { title: secret.title, notes: secret.notes } }

// `speaker` is a character's name, or none for a stage direction.
pub data FoundLine { scene: SceneLink, speaker: Text?, text: Text }

// Every line that gives the secret away.
export query lines(writer: Staff, db: State, now: Now, id: Text) -> List<FoundLine> {
  lines_where(db, writer, db.scenes_that_reveal(writer, id), now, line => line.secrets.has(id))
}

// Every line that has the words of one of those but not its tag, in the scenes that haven't closed.
export query untagged_copies(writer: Staff, db: State, now: Now, id: Text) -> List<FoundLine> {
  tagged = Set.of(lines(writer, db, now, id).map(line => wording.of(line.text)))
  scenes = db.scenes_where(writer, written => {
    written.stage(now) is not :closed and written.lines.any(line => is_copy(line, id, tagged))
  })

  lines_where(db, writer, scenes, now, line => is_copy(line, id, tagged))
}

fn is_copy(line: Line, secret_id: Str, tagged: Set<Text>) -> Bool {
  not line.secrets.has(secret_id) and tagged.has(wording.of(line.text))
}

// In shooting order.
fn lines_where(
  db: State,
  writer: Staff,
  scenes: [(Text, Script)],
  now: Moment,
  is_wanted: fn(Line) -> Bool,
) -> List<FoundLine> {
  forecast.in_shooting_order(scenes).flat_map(((scene_id, written)) => {
    written.lines.filter(is_wanted).map(line => FoundLine {
      scene: forecast.link_to(scene_id, written, now),
      speaker: line.speaker.map(speaker_id => Text(db.character(writer, speaker_id).name)),
      text: line.text,
    })
  })
}

export mutation add(writer: Staff, edit db: State, edit tx: Tx, details: Details) -> Text {
  id = tx.new_id()
  db.put_secret(writer, id, Secret { title: details.title, notes: details.notes })
  id
}

export mutation update(writer: Staff, edit db: State, id: Text, change: Edit<Details>) -> Details {
  details = change.over(details_of(db.secret(writer, id)))
  db.put_secret(writer, id, Secret { title: details.title, notes: details.notes })
  details
}

// `actor_id` has the name that calls gave it before crew could be listed too.
export mutation list_by_hand(
  writer: Staff,
  edit db: State,
  edit tx: Tx,
  id: Text,
  actor_id: Text,
  day: time.Date,
  note: HowNote,
) {
  db.list_by_hand(writer, tx, id, actor_id, day, note)
}

export mutation remove(writer: Staff, edit db: State, id: Text, seen: Seen<Details>) {
  seen.check_unchanged(details_of(db.secret(writer, id)))
  db.remove_secret(writer, id)
}
