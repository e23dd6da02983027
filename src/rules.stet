// The rules that every change has to follow, whichever mutation makes it. If one is broken, nothing
// is saved. state.tests breaks each on purpose.
part of state

pub State is saved_state.Stored {
  keeps_members = true
  keeps_jobs = true
  staff_role = Role.writer.rank()  // The lowest rank for an export that takes `Staff`.

  fn rules(before: State, after: State, edit tx: saved_state.Tx) {
    State { names, secrets, characters, scenes, openings } = after
    is_writer = tx.role >= Role.writer.rank()

    only_own_name = names.all_changes(before.names, (id, _, _) => id == tx.user_id)
    tx.guard_rule("only a writer sets someone else's name", only_own_name or is_writer)

    story_is_untouched = secrets.all_changes(before.secrets, (_, _, _) => false)
      and characters.all_changes(before.characters, (_, _, _) => false)
      and scenes.all_changes(before.scenes, (_, _, _) => false)
    kept_story = tx.keeps_rule("only writers change the story", is_writer or story_is_untouched)
    proved require kept_story

    only_what_is_due = openings.all_changes(before.openings, (key, earlier, opening) => {
      (scene_id, actor_id, _) = key
      earlier is none
        and opening is some(added)
        and actor_id == tx.user_id
        and before.sides_due(actor_id, scene_id, tx.now) == some(added.sides)
    })

    kept_openings = tx.keeps_rule(
      "an actor only opens what's due to them, and that record stays",
      only_what_is_due,
    )
    proved require kept_openings
  }

  // These are also tested on all the rows when a new release starts.
  fn invariants(before: State, after: State, edit checks: saved_state.Checks) {
    State { secrets, characters, scenes, .. } = after

    names_exist = scenes.all_new_values(
      before.scenes,
      scene => scene.script,
      written => written.cast().all(id => characters.has(id))
        and written.secrets().all(id => secrets.has(id)),
    )
    checks.guard_rule("a scene's characters and secrets exist", names_exist)

    characters_stay = characters.all_changes(before.characters, (id, _, character) => {
      character is not none or scenes.count_by(it => it.character, id) == 0
    })

    checks.guard_rule("a character who is in a scene isn't deleted", characters_stay)

    secrets_stay = secrets.all_changes(before.secrets, (id, _, secret) => {
      secret is not none or scenes.count_by(it => it.secret, id) == 0
    })

    checks.guard_rule("a secret that's in use isn't deleted", secrets_stay)
  }
}
