// These tests break each rule on purpose. The mutations never do, so nothing else would notice if
// one were weakened or removed.

const writer = Role.writer.rank()

// Returns whether the rules let `user_id` make this edit.
fn is_allowed(user_id: Str, role: Int = 0, make_edit: fn(edit State)) -> Bool {
  var before = State {}
  before.secrets.insert("alive", Secret { title: "Chief is alive" })
  var after = copy before, tx = saved_state.fake_tx(user_id, Moment.epoch(), role)
  make_edit(edit after)
  saved_state.run_rules(before, after, edit tx)
  tx.broken_rule is none
}

test "only a writer sets someone else's name" {
  expect is_allowed("ann", db => db.names.put("ann", "Ann"))
  expect not is_allowed("bo", db => db.names.put("ann", "Ann"))
  expect is_allowed("bo", writer, db => db.names.put("ann", "Ann"))
}

test "only writers change the story" {
  (role, is_writer) = each((0, false), (writer, true))
  expect is_allowed("bo", role, db => db.secrets.put("new", Secret { title: "A twin" }))
    == is_writer
  ada = Character { name: "Ada", actor_id: "bo" }
  expect is_allowed("bo", role, db => db.characters.put("ada", ada)) == is_writer
}
