// Who is on a secret's list. The page gets only the server's types, so this can't be a method of
// Tracked.
import ../../src/secrets { Tracked }

pub fn is_on_list(secret: Tracked, person_id: Str) -> Bool {
  secret.known_by.any(insider => insider.person.id == person_id)
}
