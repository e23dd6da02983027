// The plot's secrets, and who knows each. Even their names are spoilers, so this is all for
// writers.
import calls { Edit, Seen }
import server/backend { Staff, Tx }
import ../share/parts { Player }
import ./account
import ./state { Secret, SecretNotes, SecretTitle, Source, State }

pub data Details { title: SecretTitle, notes: SecretNotes }

pub data Insider { person: Player, since: Moment, source: Source }

// `known_by` is in the order that they found out.
pub data Listed { key id: Text, details: Details, known_by: List<Insider> }

export query list(writer: Staff, db: State) -> List<Listed> {
  db.all_secrets(writer).map(((id, secret)) => Listed {
    id,
    details: details_of(secret),
    known_by: insiders(db, writer, id),
  })
}

fn details_of(secret: Secret) -> Details { Details { title: secret.title, notes: secret.notes } }

fn insiders(db: State, writer: Staff, secret_id: Str) -> List<Insider> {
  found = db.knowers_of(writer, secret_id).map(((id, knower)) => Insider {
    person: Player { id, name: account.name_of(db, id) },
    since: knower.since,
    source: knower.source,
  })

  found.sorted_by(insider => insider.since)
}

export mutation add(writer: Staff, edit db: State, edit tx: Tx, details: Details) -> Text {
  id = tx.new_id()
  db.put_secret(writer, id, Secret { title: details.title, notes: details.notes })
  id
}

export mutation update(writer: Staff, edit db: State, id: Text, change: Edit<Details>) -> Details {
  details = change.over(details_of(db.secret(writer, id)))
  db.put_secret(writer, id, Secret { title: details.title, notes: details.notes })
  details
}

export mutation remove(writer: Staff, edit db: State, id: Text, seen: Seen<Details>) {
  seen.check_unchanged(details_of(db.secret(writer, id)))
  db.remove_secret(writer, id)
}
