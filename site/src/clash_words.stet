// Says what another writer did to a scene.
import locale
import time
import ../../share/clashes { Change, Clash, Detail, LineChange }
import ../../share/parts { Part }
import ../../share/script { Line, Script }
import ../../src/secrets { Tracked }
import ./dates

// `by_id` has the characters' names and the secrets' titles.
pub type Names { by_id: Map<Text, Text>, today: time.Date }

pub fn Names.of(parts: [Part], tracked: [Tracked], today: time.Date) -> Names {
  named = parts.map(it => (copy it.id, Text(it.name)))
    + tracked.map(it => (copy it.id, Text(it.details.title)))
  Names { by_id: Map.of(named, it => copy it), today }
}

fn Names.character(self, id: Str) -> Text { @by_id.get(id) else "a deleted character" }

fn Names.secret(self, id: Str) -> Text { "“{@by_id.get(id) else "A deleted secret"}”" }

// The three versions of the scene, as share/clashes.stet names them.
pub data Versions { base: read Script, typed: read Script, saved: read Script }

// A line goes by its number in the editor, if it's there.
fn Versions.number(self, id: Int) -> Int {
  (@typed.place(id) else @saved.place(id) else @base.place(id) else panic("one of them has it")) + 1
}

fn Versions.theirs(self, id: Int) -> Line {
  @saved.line(id) else panic("they've changed that line")
}

pub fn describe_clash(clash: Clash, versions: Versions, names: Names) -> Text {
  match clash {
    :detail(detail) => describe_change(:detail(detail), versions, names)
    :moved(id, passed) => describe_change(:moved(id, passed), versions, names)
    :deleted(id) => describe_change(:deleted(id), versions, names)
    :in_line(id, :tag(secret_id))
      if has_tag(versions.base, id, secret_id) and has_tag(versions.saved, id, secret_id) => "Line {versions.number(id)}, which you took {names.secret(secret_id)} off, now reads {quote(versions.theirs(id))}."
    :in_line(id, what) => describe_change(:in_line(id, what), versions, names)
    :changed(id) => {
      theirs = versions.theirs(id)
      changes =
        clashes.line_changes(versions.base.line(id) else panic("it was deleted here"), theirs)
      done = locale.list(changes.map(change => what_was_done(change, theirs, names)))
      words = if changes.has(:words) { "" } else { " It reads {quote(theirs)}." }
      "Line {versions.number(id)}, which you deleted, {done}.{words}"
    }
  }
}

pub fn describe_change(change: Change, versions: Versions, names: Names) -> Text {
  match change {
    :detail(detail) => describe_detail(detail, versions.saved, names)
    :moved(id, passed) =>
      "Line {versions.number(id)} has been moved above line {versions.number(passed)}."
    :added(id) => "Line {versions.number(id)} is new, and reads {quote(versions.saved.line(id))}."
    :deleted(id) => "Line {versions.number(id)}, {quote(versions.base.line(id))}, has been deleted."
    :in_line(id, :tag(secret_id)) if not has_tag(versions.saved, id, secret_id) =>
      "{names.secret(secret_id)} was taken off line {versions.number(id)}."
    :in_line(id, what) =>
      "Line {versions.number(id)} {what_was_done(what, versions.theirs(id), names)}."
  }
}

fn has_tag(written: Script, id: Int, secret_id: Str) -> Bool {
  written.line(id) is some(line) and line.secrets.has(secret_id)
}

fn quote(line: read Line?) -> Text { "“{line?.text else ""}”" }

fn what_was_done(change: LineChange, theirs: Line, names: Names) -> Text {
  match (change, theirs.speaker) {
    (:speaker, some(id)) => "has been given to {names.character(id)}"
    (:speaker, none) => "has been made a direction"
    (:words, _) => "now reads {quote(theirs)}"
    (:tag(id), _) if theirs.secrets.has(id) => "has been tagged {names.secret(id)}"
    (:tag(id), _) => "has had {names.secret(id)} taken off"
  }
}

fn describe_detail(detail: Detail, saved: Script, names: Names) -> Text {
  match detail {
    :episode => "The episode is now {saved.episode}."
    :number => "The scene's number is now {saved.number}."
    :heading => "The heading is now “{saved.heading}”."
    :shoots_on => "The shooting date is now {dates.day(saved.shoots_on, names.today)}."
    :is_draft if saved.is_draft => "The scene is now a draft."
    :is_draft => "The scene is no longer a draft."
    :silent if saved.silent.is_empty() => "Nobody is now in the scene without lines."
    :silent =>
      "The scene now has {locale.list(saved.silent.map(id => names.character(id)))} without lines."
  }
}
