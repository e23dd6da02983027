// What the server saves. Rows are held in memory, and each change is synced to a log on disk before
// the reply is sent.
part access
part bookings
part cut_lines
part delivery
part ledger
part list_checks
part openings
part pages
part privacy
part reader_access
part rules
part saving
part verdicts
part who_is_in

import calls
import codec
import json { Json }
import sha256
import time
import unicode
import server/backend { Staff, User }
import server/members
import server/saved_state
import server/store
import ../share/calendar { Audience, Stage }
import ../share/episodes { Span }
import ../share/masking { Reason, ShownLine, SideLine }
import ../share/naming
import ../share/parts { CharacterName }
import ../share/posts { Duties, Job }
import ../share/script { Line, Script }
import ../share/wording
import ./ids
import ./roles { Role }

// A form shows the message that follows each `where`.
pub type UserName = Text
  where not it.is_blank() and it.char_count() <= 100, "Enter a name of up to 100 characters."

pub type SecretTitle = Text
  where not it.is_blank() and it.char_count() <= 80, "Name the secret, in up to 80 characters."

pub type SecretNotes = Text where it.char_count() <= 1_000, "Keep the notes to 1,000 characters."

pub type HowNote = Text
  where not it.is_blank() and it.char_count() <= 200, "Say how, in up to 200 characters."

pub data Secret { title: SecretTitle, notes: SecretNotes = "" }

pub data Character { name: CharacterName, actor_id: Text? }

// `name` tells apostrophes apart, or an earlier release's rows might not load.
pub data CharacterIndexes { name: store.Index<Text>, actor: store.Index<Text> }

pub CharacterIndexes is store.Indexes<Text, Character> {
  fn add_keys(edit self, _id: Text, character: Character) {
    @name.add_unique(unicode.name_key(character.name))
    if character.actor_id is some(actor_id) { @actor.add(actor_id) }
  }
}

// A crew member's place on the show. An account is crew just while it has one. `cleared` has the
// ids of the secrets that they're cleared for.
pub data Post { job: Job = "", episodes: List<Span> = [], cleared: List<Text> = [] }

pub fn Post.duties(self) -> Duties { Duties { job: @job, episodes: episodes.as_typed(@episodes) } }

pub data Scene { script: Script, edited_by: Text, edited_at: Moment }

pub data SceneIndexes {
  slot: store.Index<(Int, Int)>,  // The episode and the number.
  character: store.Index<Text>,
  secret: store.Index<Text>,
  tagged_words: store.Index<Text>,
}

pub SceneIndexes is store.Indexes<Text, Scene> {
  fn add_keys(edit self, _id: Text, scene: Scene) {
    claim every id: Text {
      @character.has(id) == ((old @character).has(id) or scene.script.casts(id))
    }

    claim every id: Text {
      @secret.has(id) == ((old @secret).has(id) or scene.script.tags(id))
    }

    claim every line in scene.script.lines {
      if line.secrets.size > 0 { @tagged_words.has(wording.of_any(line.text)) }
    }

    @slot.add_unique((scene.script.episode, scene.script.number))
    add_each(edit @character, scene.script.cast())
    add_each(edit @secret, scene.script.secrets())
    add_each(edit @tagged_words, scene.script.tagged_words())
  }
}

fn add_each(edit index: store.Index<Text>, keys: [Text]) {
  claim every key: Text { index.has(key) == ((old index).has(key) or keys.has(key)) }

  for key in keys { index.add(key) }
}

// What someone was given when they opened a scene. They have one for each version that they opened.
pub data Opening { at: Moment, sides: List<SideLine> }

pub data OpeningIndexes { words: store.Index<Text> }

pub OpeningIndexes is store.Indexes<(Text, Text, Text), Opening> {
  fn add_keys(edit self, _key: (Text, Text, Text), opening: Opening) {
    claim every side in opening.sides {
      if side is :shown(line) { @words.has(wording.of_any(line.text)) }
    }

    for side in opening.sides {
      if side is :shown(line) { @words.add(wording.of(line.text)) }
    }
  }
}

// The line that told someone, as it was then, so that the entry outlives a rewrite or a deletion.
pub data Evidence { scene_id: Text, label: Text, text: Text, reason: Reason }

// A writer's word for it that someone knows.
pub data Report { writer_id: Text, note: HowNote }

pub type Source = line(Evidence) | writers_room | by_hand(Report)

// One entry on a secret's list.
pub data Knower { since: Moment, source: Source }

// What a writer says of a cut line whose words are tagged on another.
pub type Verdict = same_line | coincidence

// What a verdict is about: a cut line's scene, its id and its words, and then a secret.
type Subject = (Text, Int, Text, Text)

type Scenes = store.Table<Text, Scene, store.InMemory, SceneIndexes>
type Openings = store.Table<(Text, Text, Text), Opening, store.InMemory, OpeningIndexes>
type Knowers = store.Table<(Text, Text), Knower>
type Verdicts = store.Table<Subject, Verdict>

// Every table but `names` is private to this module, so a query can only get its rows by asking
// access.stet for a writer, or bookings.stet, openings.stet or pages.stet for an actor or crew.
pub type State {
  pub names: store.Table<Text, UserName> = store.Table(),  // by account id
  secrets: store.Table<Text, Secret> = store.Table(),
  characters: store.Table<Text, Character, store.InMemory, CharacterIndexes> = store.Table(),
  scenes: Scenes = store.Table(),
  openings: Openings = store.Table(),  // by scene, person and id
  knowers: Knowers = store.Table(),    // by secret and person
  verdicts: Verdicts = store.Table(),
  crew: store.Table<Text, Post> = store.Table(),  // by account id
}

pub State is store.Tables

pub fn State.role_of(self, account_id: Str, rank: Int) -> Role {
  roles.with_rank(rank, @crew.has(account_id))
}

pub const database = saved_state.Database<State>.new()

// Users sign in with an email address that they've shown is theirs. Their session is in a cookie.
pub const store_options: saved_state.Options = saved_state.Options {
  members: members.Options {
    token_transport: :cookie,
    names: :confirmed_emails,
    top_role: Role.showrunner.rank(),  // so that a showrunner who leaves can be removed by another
  },
}
