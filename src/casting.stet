// The serial's characters, and who plays each.
import calls { Edit, Seen }
import server/backend { Now, Staff, Tx }
import ../share/exposure
import ../share/parts { CharacterName, Part, Player }
import ./account
import ./state { Character, State }

export query list(writer: Staff, db: State) -> List<Part> { all_parts(db, writer) }

pub fn all_parts(db: State, writer: Staff) -> List<Part> {
  db.all_characters(writer)
    .map(((id, character)) => as_part(db, id, character))
    .sorted_by(part => part.name.lower_ascii())
}

fn as_part(db: State, id: Str, character: Character) -> Part {
  player =
    character.actor_id.map(actor_id => Player { id: actor_id, name: account.name_of(db, actor_id) })
  Part { id, name: character.name, player }
}

// The names of the secrets that this part's lines and cues give away, in the scenes coming up.
export query secrets_ahead(writer: Staff, db: State, now: Now, id: Text) -> List<Text> {
  scenes =
    db.scenes_where(writer, written => written.stage(now).is_coming_up() and written.cast().has(id))
  db.secret_ids(writer)
    .filter(
      secret_id => scenes.any(
        ((_, written)) => exposure.first_giveaway(written.lines, [id], secret_id) is not none
      )
    )
    .map(secret_id => Text(db.secret(writer, secret_id).title))
}

export mutation add(
  writer: Staff,
  edit db: State,
  edit tx: Tx,
  name: CharacterName,
  actor_id: Text?,
) -> Text {
  check_can_act(db, tx, actor_id)
  id = tx.new_id()
  db.put_character(writer, id, Character { name, actor_id })
  id
}

export mutation rename(
  writer: Staff,
  edit db: State,
  id: Text,
  name: Edit<CharacterName>,
) -> CharacterName {
  var character = db.character(writer, id)
  character.name = name.over(character.name)
  db.put_character(writer, id, character)
  character.name
}

// Gives the part to another actor, or to nobody. Its scenes go with it at once.
export mutation recast(
  writer: Staff,
  edit db: State,
  edit tx: Tx,
  seen: Seen<Part>,
  actor_id: Text?,
) {
  id = seen.value.id
  character = db.character(writer, id)
  seen.check_unchanged(as_part(db, id, character))
  check_can_act(db, tx, actor_id)
  db.put_character(writer, id, Character { ..character, actor_id })
}

export mutation remove(writer: Staff, edit db: State, seen: Seen<Part>) {
  id = seen.value.id
  seen.check_unchanged(as_part(db, id, db.character(writer, id)))
  db.remove_character(writer, id)
}

fn check_can_act(db: State, tx: Tx, actor_id: Text?) {
  id = actor_id else return
  if tx.members.get(id) is some(member)
      and db.role_of(id, member.role) is :actor
      and not member.disabled {
    return
  }

  fail calls.invalid("That person isn't one of the show's actors any more.", field: "actor_id")
}
