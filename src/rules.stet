// The rules that every change has to follow, whichever mutation makes it. If one is broken, nothing
// is saved. state.tests breaks each on purpose.
part of state

pub State is saved_state.Stored {
  keeps_members = true
  keeps_jobs = true
  staff_role = Role.writer.rank()  // The lowest rank for an export that takes `Staff`.

  fn rules(before: State, after: State, edit tx: saved_state.Tx) {
    State { names, secrets, characters } = after
    is_writer = tx.role >= Role.writer.rank()

    only_own_name = names.all_changes(before.names, (id, _, _) => id == tx.user_id)
    tx.guard_rule("only a writer sets someone else's name", only_own_name or is_writer)

    story_is_untouched = secrets.all_changes(before.secrets, (_, _, _) => false)
      and characters.all_changes(before.characters, (_, _, _) => false)
    kept_story = tx.keeps_rule("only writers change the story", is_writer or story_is_untouched)
    proved require kept_story
  }
}
