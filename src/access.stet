// What writers may see and do. Each function takes a `Staff`, which the server only supplies for a
// writer or the showrunner, so an export that actors or crew can call has no way to use them.
part of state

// ## Secrets

pub fn State.secret_ids(self, _writer: Staff) -> List<Text> { @secrets.all().keys() }

pub fn State.secret(self, _writer: Staff, id: Str) -> Secret {
  @secrets.get(id) else fail calls.not_found("That secret has been deleted.")
}

// A secret's list, with each person's id.
pub fn State.knowers_of(self, _writer: Staff, secret_id: Str) -> List<(Text, Knower)> {
  claim every person_id: Text {
    (any entry in result { entry.0 == person_id }) == @is_on_list(secret_id, person_id)
  }

  @knowers.all().under(secret_id).to_list().map(((key, knower)) => (copy key.1, copy knower))
}

// A list still needs the name of someone whose account has gone.
pub fn State.forget_name(edit self, _writer: Staff, person_id: Str) {
  if not @is_on_any_list(person_id) { @names.remove(person_id) }
}

pub fn State.put_secret(edit self, _writer: Staff, id: Str, take secret: Secret) {
  @secrets.put(id, secret)
}

pub fn State.remove_secret(edit self, _writer: Staff, id: Str) {
  if @knowers.count_under(id) > 0 {
    fail calls.invalid("Someone already knows this secret, so its list has to stay.")
  }

  count = @scenes.count_by(it => it.secret, id)
  if count > 0 {
    fail calls.invalid(
      "This secret is tagged in {count.with_noun("scene", "scenes")}. Remove those tags first."
    )
  }

  @secrets.remove(id)
  for person_id in @crew.all().keys() {
    _ = @crew.update(person_id, post => post.cleared.retain(other => other != id))
  }
}

// ## Characters

pub fn State.all_characters(self, _writer: Staff) -> List<(Text, Character)> {
  @characters.all().to_list()
}

pub fn State.character(self, _writer: Staff, id: Str) -> Character {
  @characters.get(id) else fail calls.not_found("That character has been deleted.")
}

pub fn State.put_character(edit self, _writer: Staff, id: Str, take character: Character) {
  if @is_taken(character.name, id) {
    fail calls.invalid("There's already a character with that name.", field: "name")
  }

  @characters.put(id, character)
}

// Whether another character has this name. An earlier release let two differ only in their
// apostrophes, and each of those may keep theirs.
fn State.is_taken(self, name: Str, id: Str) -> Bool {
  key = naming.key(name)
  if @characters.get(id) is some(saved) and naming.key(saved.name) == key {
    namesake = @characters.find(it => it.name, unicode.name_key(name))
    return namesake is some((other_id, _)) and other_id != id
  }

  @characters.all().values().any(other => naming.key(other.name) == key)
}

pub fn State.remove_character(edit self, _writer: Staff, id: Str) {
  count = @scenes.count_by(it => it.character, id)
  if count > 0 {
    fail calls.invalid(
      "That character is in {count.with_noun("scene", "scenes")}. Write them out first."
    )
  }

  @characters.remove(id)
}

pub fn State.take_parts_from(edit self, _writer: Staff, actor_id: Str) {
  claim @characters.count_by(it => it.actor, actor_id) == 0

  for id in @characters.all_with_key(it => it.actor, actor_id).keys() {
    _ = @characters.update(id, character => { character.actor_id = none })
  }
}

// ## Crew

pub fn State.all_posts(self, _writer: Staff) -> List<(Text, Post)> { @crew.all().to_list() }

// Returns none unless they're crew.
pub fn State.post_of(self, _writer: Staff, person_id: Str) -> Post? { @crew.get(person_id) }

pub fn State.put_post(edit self, _writer: Staff, person_id: Str, take post: Post) {
  proved require @crew.has(person_id)

  @crew.put(person_id, post)
}

// Leaves a crew member with only their job.
pub fn State.take_access_from(edit self, _writer: Staff, person_id: Str) {
  _ = @crew.update(person_id, post => { post = Post { job: post.job } })
}

// Someone who is crew already keeps what they have.
pub fn State.add_to_crew(edit self, _writer: Staff, person_id: Str) {
  if not @crew.has(person_id) { @crew.insert(person_id, Post {}) }
}

pub fn State.remove_from_crew(edit self, _writer: Staff, person_id: Str) { @crew.remove(person_id) }

// ## Scenes

pub fn State.scene(self, _writer: Staff, id: Str) -> Scene {
  @scenes.get(id) else fail calls.not_found("That scene has been deleted.")
}

pub fn State.last_scene(self, _writer: Staff) -> Script? {
  @scenes.all_by(it => it.slot).reversed().limit(1).values().pop()?.script
}

pub fn State.scenes_that_reveal(self, _writer: Staff, secret_id: Str) -> List<(Text, Script)> {
  @scenes.all_with_key(it => it.secret, secret_id).map(row => (row.key(), row.value().script))
}

pub fn State.scenes_where(
  self,
  _writer: Staff,
  is_wanted: fn(Script) -> Bool,
) -> List<(Text, Script)> {
  var found = List<(Text, Script)>()
  for row in @scenes.all() {
    written = row.value().script
    if is_wanted(written) { found.push((row.key(), written)) }
  }

  found
}

// Each comes with its person's id.
pub fn State.openings_of(self, _writer: Staff, scene_id: Str) -> List<(Text, Opening)> {
  @openings.all().under(scene_id).map(row => (row.key().1, row.value()))
}

// For each of these words that another scene tags, the ids of those secrets.
pub fn State.tags_outside(
  self,
  _writer: Staff,
  scene_id: Text?,
  touched: Set<Text>,
) -> Map<Text, List<Text>> {
  secrets_told_by(without(copy @scenes, scene_id), touched)
}

fn without(take scenes: Scenes, scene_id: Text?) -> Scenes {
  if scene_id is some(id) { scenes.remove(id) }
  scenes
}

// `labels` has those of the doubts' scenes, by id, and `tagging` the scenes that tag their words.
pub data Preview { doubts: List<Doubt>, labels: Map<Text, Text>, tagging: List<Script> }

// What would be in doubt if this scene were saved, or with none, if it were deleted.
pub fn State.preview(self, _writer: Staff, id: Str, written: Script?) -> Preview {
  if written is some(new) { @check_fits(id, new) }
  var after = copy self

  // allow(lost-edit): this is a dry run.
  found = after.replace_scene(id, written.map(new => Scene {
    script: new,
    edited_by: "",
    edited_at: Moment.epoch(),
  }))

  doubts = doubts_in(found, @knowers, @verdicts)
  doubted = Set.of(doubts.map(doubt => wording.of(doubt.reading.line.text)))

  // A scene that's about to be deleted still goes by its label.
  labeled = if written is none { @scenes } else { after.scenes }
  Preview {
    labels: Map.of(
      script.distinct(doubts.map(it => it.reading.scene_id)),
      it => (copy it, label_of(labeled, it)),
    ),
    tagging: scenes_that_tag(after.scenes, doubted).filter_map(it => after.scenes.get(it)?.script),
    doubts,
  }
}

pub fn State.progress_of(
  self,
  _writer: Staff,
  person_id: Str,
  scene_id: Str,
  written: Script,
) -> Progress {
  @progress(person_id, scene_id, written)
}

pub fn State.put_scene(edit self, _writer: Staff, id: Str, take scene: Scene, answers: Answers) {
  @check_fits(id, scene.script)
  @set_scene(id, scene, answers)
}

fn State.check_fits(self, scene_id: Str, written: Script) {
  claim if succeeds { @has_every_name_in(written) }

  in_its_place = @scenes.find(it => it.slot, (written.episode, written.number))
  if in_its_place is some((other_id, _)) and other_id != scene_id {
    fail calls.invalid("{written.label()} already exists. Choose another number.")
  }

  if not written.cast().all(id => @characters.has(id)) {
    fail calls.invalid("One of this scene's characters has been deleted. Choose another.")
  }

  if not written.secrets().all(id => @secrets.has(id)) {
    fail calls.invalid("One of this scene's secrets has been deleted. Remove its tag.")
  }
}

pub fn State.remove_scene(edit self, _writer: Staff, id: Str, answers: Answers) {
  @set_scene(id, none, answers)
}
