// The rules that every change has to follow, whichever mutation makes it. If one is broken, nothing
// is saved. state.tests breaks each on purpose.
part of state

pub State is saved_state.Stored {
  keeps_members = true
  keeps_jobs = true
  staff_role = Role.writer.rank()  // The lowest rank for an export that takes `Staff`.

  fn rules(before: State, after: State, edit tx: saved_state.Tx) {
    State { names, secrets, characters, scenes, openings, knowers, verdicts, crew } = after
    is_writer = tx.role >= Role.writer.rank()

    only_own_name = names.all_changes(before.names, (id, _, _) => id == tx.user_id)
    tx.guard_rule("only a writer sets someone else's name", only_own_name or is_writer)

    story_is_untouched = secrets.all_changes(before.secrets, (_, _, _) => false)
      and characters.all_changes(before.characters, (_, _, _) => false)
      and scenes.all_changes(before.scenes, (_, _, _) => false)
    kept_story = tx.keeps_rule("only writers change the story", is_writer or story_is_untouched)
    proved require kept_story

    crew_is_untouched = crew.all_changes(before.crew, (_, _, _) => false)
    kept_crew = tx.keeps_rule("only writers change the crew", is_writer or crew_is_untouched)
    proved require kept_crew

    // A writer may still invite someone new, or withdraw an invitation. This one isn't proved,
    // since a proof doesn't know that withdrawing removes the account.
    roles_stay = crew.all_changes(before.crew, (id, earlier, post) => match (earlier, post) {
      (none, some(_)) => not before.names.has(id)
      (some(_), none) => tx.members.get(id) is none
      else => true
    })

    tx.guard_rule(
      "only the showrunner moves an account into the crew or out of it",
      roles_stay or tx.role >= Role.showrunner.rank(),
    )

    // This could be broken from either side: by casting someone, or by making them crew.
    crew_are_uncast = characters.all_new_values(
      before.characters,
      character => character.actor_id,
      actor_id => not (actor_id is some(id) and crew.has(id)),
    )
      and crew.all_changes(before.crew, (id, earlier, _) => {
        earlier is not none or characters.count_by(it => it.actor, id) == 0
      })

    kept_uncast = tx.keeps_rule("crew play no part", crew_are_uncast)
    proved require kept_uncast

    only_writers_answer = is_writer or verdicts.all_changes(before.verdicts, (_, _, _) => false)
    kept_answers = tx.keeps_rule("only writers answer for a cut line", only_writers_answer)
    proved require kept_answers

    coincidences_stay = verdicts.all_old_rows(before.verdicts, it => it is not :coincidence)
    kept_coincidences = tx.keeps_rule("a coincidence is never forgotten", coincidences_stay)
    proved require kept_coincidences

    only_what_is_due = openings.all_changes(before.openings, (key, earlier, opening) => {
      (scene_id, person_id, _) = key
      earlier is none
        and opening is some(added)
        and person_id == tx.user_id
        and before.sides_due(person_id, scene_id, tx.now) == some(added.sides)
    })

    kept_openings = tx.keeps_rule(
      "a reader only opens what's due to them, and that record stays",
      only_what_is_due,
    )
    proved require kept_openings

    lists_only_grow = knowers.all_old_rows(before.knowers, _ => false)
    kept_lists = tx.keeps_rule("nobody ever comes off a secret's list", lists_only_grow)
    proved require kept_lists

    names_stay = names.all_changes(
      before.names,
      (id, _, name) => name is not none or not after.is_on_any_list(id),
    )
    kept_names = tx.keeps_rule("whoever is on a list still has a name", names_stay)
    proved require kept_names

    // An entry has only an account's id, and so has a part.
    people_stay = names.all_changes(before.names, (_, earlier, name) => match (earlier, name) {
      (some(was), some(now)) => naming.key(was) == naming.key(now)
      else => true
    })

    kept_people = tx.keeps_rule("an account never takes someone else's name", people_stay)
    proved require kept_people

    // Rule 5, as a scene is saved. It could be broken by cutting a line, or by tagging it or its
    // words. It isn't an invariant, since an earlier release's rows only keep it after `catch_up`.
    words_are_settled = scenes.all_changes(before.scenes, (id, _, _) => {
      after.are_words_settled(Set.of(before.words_in(id) + after.words_in(id)))
    })

    kept_readers = tx.keeps_rule(
      "a save lists whoever has read a line that it makes revealing",
      words_are_settled,
    )
    proved require kept_readers

    with_cause = knowers.all_changes(before.knowers, (key, _, knower) => match knower?.source {
      some(:line(evidence)) => after.has_read(key.1, key.0, evidence)
      some(:writers_room) => tx.role >= Role.showrunner.rank() and has_demoted(tx, key.1)
      some(:by_hand(report)) => is_writer and report.writer_id == tx.user_id
      none => true
    })

    kept_cause = tx.keeps_rule("nobody is listed for a secret that they weren't given", with_cause)
    proved require kept_cause

    // The checks only look at the rows that changed. These say that that's enough.
    if not tx.skips_proof {
      proved require if before.lists_all_readers() { after.lists_all_readers() }

      proved require if before.has_every_name() { after.has_every_name() }
    }
  }

  // These are also tested on all the rows when a new release starts.
  fn invariants(before: State, after: State, edit checks: saved_state.Checks) {
    State { secrets, characters, scenes, openings, knowers, .. } = after

    // Rule 5, for each new opening, and at a start for them all. Unlike the check in `rules`, this
    // compares exact text. A new opening has just that, and no release has kept to less, so a start
    // accepts the rows that `catch_up` is about to mend.
    openings_are_listed = openings.all_changes(before.openings, (key, _, opening) => {
      if opening is some(added) and scenes.get(key.0) is some(scene) {
        is_listed_for_exact_text(knowers, key.1, added, scene.script.lines)
      } else {
        true
      }
    })

    kept_openings =
      checks.keeps_rule("whoever has opened a revealing line is on its list", openings_are_listed)
    proved require kept_openings

    names_exist = scenes.all_changes(before.scenes, (_, _, scene) => {
      if scene is some(saved) { after.has_names_in(saved.script) } else { true }
    })

    kept_names = checks.keeps_rule("a scene's characters and secrets exist", names_exist)
    proved require kept_names

    characters_stay = characters.all_changes(before.characters, (id, _, character) => {
      character is not none or scenes.count_by(it => it.character, id) == 0
    })

    kept_characters =
      checks.keeps_rule("a character who is in a scene isn't deleted", characters_stay)
    proved require kept_characters

    secrets_stay = secrets.all_changes(before.secrets, (id, _, secret) => {
      secret is not none
        or (scenes.count_by(it => it.secret, id) == 0 and knowers.count_under(id) == 0)
    })

    kept_secrets = checks.keeps_rule("a secret that's in use isn't deleted", secrets_stay)
    proved require kept_secrets
  }
}

// Whether this change gives them the rank that actors and crew share. A rule can't see the role
// that someone had before, so `list_former_writer` requires that part.
fn has_demoted(tx: saved_state.Tx, person_id: Str) -> Bool {
  tx.members.new_roles().any(given => given.id == person_id and given.role == Role.actor.rank())
}

fn State.has_names_in(self, written: Script) -> Bool {
  claim result == @has_every_name_in(written)

  written.cast().all(id => @characters.has(id)) and written.secrets().all(id => @secrets.has(id))
}

// Rule 9, without the indexes that its checks use.
spec fn State.has_every_name(self) -> Bool {
  every id: Text {
    if @scenes.row(id) is some(scene) { @has_every_name_in(scene.script) }
  }
}

spec fn State.has_every_name_in(self, written: Script) -> Bool {
  every id: Text {
    (not written.casts(id) or @characters.row(id) is not none)
      and (not written.tags(id) or @secrets.row(id) is not none)
  }
}

pub proof fn a_new_store_has_every_name() { claim State {}.has_every_name() }
