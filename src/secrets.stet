// The plot's secrets. Even their names are spoilers, so all of this is for writers.
import server/backend { Staff, Tx }
import ./state { Secret, SecretNotes, SecretTitle, State }

pub data Details { title: SecretTitle, notes: SecretNotes }
pub data Listed { key id: Text, details: Details }

export query list(writer: Staff, db: State) -> List<Listed> {
  db.all_secrets(writer).map(((id, secret)) => Listed {
    id,
    details: Details { title: secret.title, notes: secret.notes },
  })
}

export mutation add(writer: Staff, edit db: State, edit tx: Tx, details: Details) -> Text {
  id = tx.new_id()
  db.put_secret(writer, id, Secret { title: details.title, notes: details.notes })
  id
}
