// Proves that anyone who may open a scene then gets its pages. Nothing calls this.
part of state

import ./sides

// This makes the two calls that the page does, on any saved rows. Unless the scene is shut to
// them, neither is refused, and the reply has just the lines that rules 3 and 4 give them.
pub fn opening_gives_the_pages(
  edit db: State,
  edit tx: saved_state.Tx,
  user: User,
  id: Text,
) -> ProofOnly<Bool> fails nothing {
  claim result

  (now, scene) = (tx.now, db.scenes.get(id) else return proof_only(true))
  if user.id != tx.user_id { return proof_only(true) }
  spec may_open = db.may_open(user.id, id, now)
  sides.open(edit db, edit tx, id) catch _ { return proof_only(not may_open) }
  reply = sides.one(user, db, now, id) catch _ { return proof_only(false) }
  pages = reply.pages else return proof_only(false)
  proof_only(may_open and db.is_their_copy(pages.lines, scene.script.lines, user.id))
}

spec fn State.is_their_copy(self, given: [SideLine], lines: [Line], user_id: Str) -> Bool {
  given.size == lines.size and every at in 0..lines.size {
    if @is_masked_for(lines, at, user_id) {
      given[at] is :masked
    } else {
      given[at] is :shown(line)
        and line.speaker == lines[at].speaker
        and line.text == lines[at].text
    }
  }
}
