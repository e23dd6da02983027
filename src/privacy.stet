// Proves that nothing an actor or a crew member is sent depends on what's hidden from them. Nothing
// calls this.
//
// It takes any two stores that agree on what that person may know, and compares each export's reply
// or refusal. Add each new export that they can call to `replies_agree`.
part of state

import server/backend { Now }
import ./account
import ./sides

// Each query that they can call gives the same reply from both stores, or the same refusal.
pub fn replies_agree(db: State, other: State, user: User, now: Now, id: Text) -> ProofOnly<Bool>
    fails nothing {
  proved require db.looks_like(other, user.id, now)
  claim result

  proof db.lists_alike(other, user, now)
  proof db.scene_alike(other, user, id, now)
  (me, other_me) =
    (outcome(() => account.me(user, db, now)), outcome(() => account.me(user, other, now)))
  (list, other_list) =
    (outcome(() => sides.mine(user, db, now)), outcome(() => sides.mine(user, other, now)))
  (scene, other_scene) =
    (outcome(() => sides.one(user, db, now, id)), outcome(() => sides.one(user, other, now, id)))
  proof_only(
    identical(me, other_me) and identical(list, other_list) and identical(scene, other_scene)
  )
}

// Opening a scene works in both stores, or gets the same refusal.
pub fn openings_agree(
  edit db: State,
  edit other: State,
  edit tx: saved_state.Tx,
  edit other_tx: saved_state.Tx,
  id: Text,
) -> ProofOnly<Bool> fails nothing {
  proved require db.looks_like(other, tx.user_id, tx.now)
  proved require tx.user_id == other_tx.user_id and tx.now == other_tx.now
  claim result

  first = outcome(() => sides.open(edit db, edit tx, id))
  second = outcome(() => sides.open(edit other, edit other_tx, id))
  proof_only(identical(first, second))
}

// So that `looks_like` can't ask too much: it holds across a save that puts any other secret line,
// from anyone else, in place of one that's masked.
pub fn rewriting_a_masked_line_is_hidden(
  edit db: State,
  user_id: Text,
  now: Moment,
  id: Text,
  at: Size,
  line: Line,
  answers: Answers,
) -> ProofOnly<Bool> fails nothing {
  claim result

  var scene = db.scenes.get(id) else return proof_only(true)
  if at >= scene.script.lines.size { return proof_only(true) }
  spec before = db
  spec was_masked = db.is_masked_for(scene.script.lines, at, user_id)
  scene.script.lines[at] = line
  spec is_masked = db.is_masked_for(scene.script.lines, at, user_id)
  _ = outcome(() => db.set_scene(id, scene, answers))
  proof_only(if was_masked and is_masked { before.looks_like(db, user_id, now) })
}

// Rule 4. It holds too across any change to a crew member's job, episodes and clearances, for
// everyone else.
pub fn a_post_is_hidden(
  edit db: State,
  writer: Staff,
  user_id: Text,
  now: Moment,
  crew_id: Text,
  post: Post,
) -> ProofOnly<Bool> fails nothing {
  claim result

  if user_id == crew_id or not db.crew.has(crew_id) { return proof_only(true) }
  spec before = db
  db.put_post(writer, crew_id, post)
  proof_only(before.looks_like(db, user_id, now))
}

type Outcome<T, E> = replied(T) | refused(E)

fn outcome<T, E>(call: fn() -> T fails E) -> Outcome<T, E> {
  :replied(call() catch failure { return :refused(failure) })
}

// ## What they may know

// Anything that isn't named here may differ: the secrets and their lists, other people, what they
// play, are given and have opened, drafts, other people's scenes, a sealed or closed scene's
// heading, lines and other characters, the id, words, speaker and tags of a line that's held back,
// and while there's such a line, who is there without lines.
spec fn State.looks_like(self, other: State, user_id: Str, now: Moment) -> Bool {
  @names.row(user_id) == other.names.row(user_id)
    and (@crew.row(user_id) is none) == (other.crew.row(user_id) is none)
    and @has_same_parts(other, user_id)
    and @has_same_record(other, user_id)
    and every id: Text { @scene_looks_like(other, user_id, id, now) }
}

spec fn State.has_same_parts(self, other: State, user_id: Str) -> Bool {
  every id: Text {
    @plays(user_id, id) == other.plays(user_id, id)
      and if @plays(user_id, id) { @has_same_name(other, id) }
  }
}

spec fn State.has_same_name(self, other: State, character_id: Str) -> Bool {
  @characters.row(character_id)?.name == other.characters.row(character_id)?.name
}

spec fn State.has_same_record(self, other: State, user_id: Str) -> Bool {
  every scene_id: Text, id: Text {
    identical(@openings.row((scene_id, user_id, id)), other.openings.row((scene_id, user_id, id)))
  }
}

spec fn State.scene_looks_like(self, other: State, user_id: Str, id: Str, now: Moment) -> Bool {
  match (@their_script(user_id, id), other.their_script(user_id, id)) {
    (none, none) => true
    (some(ours), some(theirs)) => @call_looks_like(ours, theirs, user_id)
      and if @may_open(user_id, id, now) {
        ours.heading == theirs.heading
          and (@copy_looks_like(other, ours, theirs, user_id)
            or (not @has_opened(user_id, id, now)
              and not other.has_opened(user_id, id, now)
              and @untagged_looks_like(other, ours, theirs)))
      }
    else => false
  }
}

// What they may know once they've opened it.
spec fn State.copy_looks_like(
  self,
  other: State,
  ours: Script,
  theirs: Script,
  user_id: Str,
) -> Bool {
  @lines_look_like(other, ours.lines, theirs.lines, user_id)
    and ((any at in 0..ours.lines.size { @is_masked_for(ours.lines, at, user_id) })
      or @silent_look_like(other, ours, theirs))
}

// Until then, they may know nothing of a tagged line but its place, even if it's their own.
spec fn State.untagged_looks_like(self, other: State, ours: Script, theirs: Script) -> Bool {
  ours.lines.size == theirs.lines.size
    and (every at in 0..ours.lines.size {
      (ours.lines[at].secrets.size > 0 and theirs.lines[at].secrets.size > 0)
        or @line_looks_like(other, ours.lines[at], theirs.lines[at])
    })
    and ((any line in ours.lines { line.secrets.size > 0 })
      or @silent_look_like(other, ours, theirs))
}

spec fn State.silent_look_like(self, other: State, ours: Script, theirs: Script) -> Bool {
  ours.silent == theirs.silent and every id in ours.silent { @has_same_name(other, id) }
}

// None if the scene is a draft, isn't theirs or doesn't exist.
spec fn State.their_script(self, user_id: Str, id: Str) -> Script? {
  scene = try @scenes.row(id)
  if not scene.script.is_draft and @is_theirs(scene.script, user_id) { scene.script } else { none }
}

// Which scene it is, when it's shot, and which of their characters are in it.
spec fn State.call_looks_like(self, ours: Script, theirs: Script, user_id: Str) -> Bool {
  ours.episode == theirs.episode
    and ours.number == theirs.number
    and ours.shoots_on == theirs.shoots_on
    and every id: Text {
      if @plays(user_id, id) { ours.casts(id) == theirs.casts(id) }
    }
}

spec fn State.lines_look_like(
  self,
  other: State,
  ours: [Line],
  theirs: [Line],
  user_id: Str,
) -> Bool {
  ours.size == theirs.size and every at in 0..ours.size {
    @is_masked_for(ours, at, user_id) == other.is_masked_for(theirs, at, user_id)
      and (@is_masked_for(ours, at, user_id) or @line_looks_like(other, ours[at], theirs[at]))
  }
}

// They're told that a line of theirs is secret, but not which secret it gives away.
spec fn State.line_looks_like(self, other: State, ours: Line, theirs: Line) -> Bool {
  ours.id == theirs.id
    and ours.speaker == theirs.speaker
    and ours.text == theirs.text
    and (ours.secrets.size > 0) == (theirs.secrets.size > 0)
    and if ours.speaker is some(id) { @has_same_name(other, id) }
}

// ## Lemmas

spec fn State.same_booking(self, other: State, user_id: Str, id: Str, now: Moment) -> Bool {
  if @find_booking(user_id, id, now) returns ours
      and other.find_booking(user_id, id, now) returns theirs {
    identical(ours, theirs)
  }
}

spec fn State.has_same_speakers(self, other: State, lines: [SideLine]) -> Bool {
  every side in lines {
    if side is :shown(line) and line.speaker is some(id) { @has_same_name(other, id) }
  }
}

proof fn State.lists_alike(self, other: State, user: User, now: Moment) {
  require @looks_like(other, user.id, now)
  claim if @bookings(user, now) returns ours and other.bookings(user, now) returns theirs {
    identical(ours, theirs)
  }

  ids.have_one_order(@booked_ids(user.id, now), other.booked_ids(user.id, now))
  prove every id: Text { @same_booking(other, user.id, id, now) } by {
    @bookings_alike(other, user.id, id, now)
  }
}

proof fn State.scene_alike(self, other: State, user: User, id: Str, now: Moment) {
  require @looks_like(other, user.id, now)
  claim @same_booking(other, user.id, id, now)
  claim if @pages(user, id, now) returns ours and other.pages(user, id, now) returns theirs {
    identical(ours, theirs)
  }

  @bookings_alike(other, user.id, id, now)
  @sides_alike(other, user.id, id, now)
  @openings_alike(other, user.id, id)
  if @has_opened(user.id, id, now) and @sides_due(user.id, id, now) is some(lines) {
    @speakers_alike(other, lines)
  }
}

proof fn State.speakers_alike(self, other: State, lines: [SideLine]) {
  require @has_same_speakers(other, lines)
  claim if @speakers_in(lines) returns ours and other.speakers_in(lines) returns theirs {
    identical(ours, theirs)
  }
}

proof fn State.bookings_alike(self, other: State, user_id: Str, id: Str, now: Moment) {
  require @looks_like(other, user_id, now)
  claim @same_booking(other, user_id, id, now)

  prove @scene_looks_like(other, user_id, id, now)
  prove @may_open(user_id, id, now) == other.may_open(user_id, id, now)

  @sides_alike(other, user_id, id, now)
  @openings_alike(other, user_id, id)
  if @their_script(user_id, id) is some(ours) and other.their_script(user_id, id) is some(theirs) {
    ids.have_one_order(@parts_in(ours, user_id), other.parts_in(theirs, user_id))
    if @parts_in(ours, user_id) returns own {
      @names_alike(other, own)
      if @may_open(user_id, id, now)
          and @progress(user_id, id, ours) returns progress
          and other.progress(user_id, id, theirs) returns other_progress
          and @known_lines(ours, user_id, progress) returns known
          and other.known_lines(theirs, user_id, other_progress) returns other_known {
        prove progress == other_progress
        @known_lines_alike(other, user_id, id, now, ours, theirs, progress)
        prove identical(known, other_known)
        if known_silent(ours, known) returns silent
            and known_silent(theirs, known) returns other_silent {
          prove identical(silent, other_silent)
          if others_in(known, silent, own) returns others { @names_alike(other, others) }
        }
      }
    }
  }
}

proof fn State.known_lines_alike(
  self,
  other: State,
  user_id: Str,
  id: Str,
  now: Moment,
  ours: Script,
  theirs: Script,
  progress: Progress,
) {
  require @looks_like(other, user_id, now) and @may_open(user_id, id, now)
  require identical(@their_script(user_id, id), some(ours))
  require identical(other.their_script(user_id, id), some(theirs))
  require if progress is :opened { @has_opened(user_id, id, now) }
  claim if @known_lines(ours, user_id, progress) returns known
      and other.known_lines(theirs, user_id, progress) returns other_known {
    identical(known, other_known)
      and @has_same_speakers(other, known)
      and (known.has(:masked) or @silent_look_like(other, ours, theirs))
  }

  prove @scene_looks_like(other, user_id, id, now)

  if progress is :opened {
    @sides_alike(other, user_id, id, now)
  } else {
    prove @untagged_looks_like(other, ours, theirs)
    @untagged_alike(other, ours, theirs)
  }
}

proof fn State.untagged_alike(self, other: State, ours: Script, theirs: Script) {
  require @untagged_looks_like(other, ours, theirs)
  claim identical(masking.sides(ours.lines, []), masking.sides(theirs.lines, []))
  claim @has_same_speakers(other, masking.sides(ours.lines, []))
  claim masking.sides(ours.lines, []).has(:masked) or @silent_look_like(other, ours, theirs)

  prove every at in 0..ours.lines.size {
    masking.sides(ours.lines, [])[at] == masking.sides(theirs.lines, [])[at]
  }
}

proof fn State.names_alike(self, other: State, character_ids: [Text]) {
  require every id in character_ids { @has_same_name(other, id) }
  claim if @character_names(character_ids) returns ours
      and other.character_names(character_ids) returns theirs {
    identical(ours, theirs)
  }
}

proof fn State.sides_alike(self, other: State, user_id: Str, id: Str, now: Moment) {
  require @looks_like(other, user_id, now)
  claim @has_opened(user_id, id, now) == other.has_opened(user_id, id, now)
  claim if @has_opened(user_id, id, now) and @sides_due(user_id, id, now) is some(given) {
    identical(some(given), other.sides_due(user_id, id, now)) and @has_same_speakers(other, given)
  }

  prove @scene_looks_like(other, user_id, id, now)
  prove @may_open(user_id, id, now) == other.may_open(user_id, id, now)

  if @may_open(user_id, id, now)
      and @their_script(user_id, id) is some(ours)
      and other.their_script(user_id, id) is some(theirs)
      and @lines_look_like(other, ours.lines, theirs.lines, user_id) {
    parts = @parts_in(ours, user_id)
    ids.have_one_order(parts, other.parts_in(theirs, user_id))
    @masks_alike(other, ours.lines, theirs.lines, parts, user_id)
    prove identical(@sides_due(user_id, id, now), other.sides_due(user_id, id, now))
  }
}

proof fn State.masks_alike(
  self,
  other: State,
  ours: [Line],
  theirs: [Line],
  parts: [Text],
  user_id: Str,
) {
  require @lines_look_like(other, ours, theirs, user_id)
  require every line in ours {
    if line.speaker is some(id) { parts.has(id) == @plays(user_id, id) }
  }

  require every line in theirs {
    if line.speaker is some(id) { parts.has(id) == other.plays(user_id, id) }
  }

  claim identical(masking.sides(ours, parts), masking.sides(theirs, parts))
  claim @has_same_speakers(other, masking.sides(ours, parts))

  prove every at in 0..ours.size {
    masking.sides(ours, parts)[at] == masking.sides(theirs, parts)[at]
  }
}

proof fn State.openings_alike(self, other: State, user_id: Str, id: Str) {
  require @has_same_record(other, user_id)
  claim identical(@openings_by(user_id, id), other.openings_by(user_id, id))

  ids.have_one_order(@opening_ids(user_id, id), other.opening_ids(user_id, id))
}
