// Says what another writer did to a scene.
import locale
import time
import ../../share/clashes { Clash, Detail }
import ../../share/parts { Part }
import ../../share/script { Line, Script }
import ../../src/secrets { Tracked }
import ./dates

// `by_id` has the characters' names and the secrets' titles.
pub type Names { by_id: Map<Text, Text>, today: time.Date }

pub fn Names.of(parts: [Part], tracked: [Tracked], today: time.Date) -> Names {
  named = parts.map(it => (copy it.id, Text(it.name)))
    + tracked.map(it => (copy it.id, Text(it.details.title)))
  Names { by_id: Map.of(named, it => copy it), today }
}

fn Names.character(self, id: Str) -> Text { @by_id.get(id) else "a deleted character" }

fn Names.secret(self, id: Str) -> Text { "“{@by_id.get(id) else "A deleted secret"}”" }

pub fn describe(clash: Clash, base: Script, typed: Script, saved: Script, names: Names) -> Text {
  versions = [typed, saved, base]
  match clash {
    :detail(detail) => describe_detail(detail, saved, names)
    :moved(id, passed) =>
      "Line {number(id, versions)} has been moved above line {number(passed, versions)}."
    :added(id) => "Line {number(id, versions)} is new, and reads {quote(saved.line(id))}."
    :deleted(id) => "Line {number(id, versions)}, {quote(base.line(id))}, has been deleted."
    :changed(id) | :speaker(id) | :words(id) | :tag(id, _) => {
      theirs = saved.line(id) else panic("they've changed that line")
      describe_line(clash, number(id, versions), base.line(id), theirs, names)
    }
  }
}

// A line goes by its number in the editor, if it's there.
fn number(id: Int, versions: [Script]) -> Int {
  (versions.filter_map(it => it.place(id)).first() else panic("one of them has it")) + 1
}

fn quote(line: read Line?) -> Text { "“{line?.text else ""}”" }

fn describe_line(clash: Clash, at: Int, was: Line?, theirs: Line, names: Names) -> Text {
  match (clash, was) {
    (:changed(id), some(old_line)) => {
      changes = clashes.on_line(old_line, old_line, theirs)
      done = locale.list(changes.map(change => what_was_done(change, theirs, names)))
      words = if changes.has(:words(id)) { "" } else { " It reads {quote(theirs)}." }
      "Line {at}, which you deleted, {done}.{words}"
    }
    (:tag(_, id), _) if not theirs.secrets.has(id) => "{names.secret(id)} was taken off line {at}."
    (:tag(_, id), some(old_line)) if old_line.secrets.has(id) =>
      "Line {at}, which you took {names.secret(id)} off, now reads {quote(theirs)}."
    else => "Line {at} {what_was_done(clash, theirs, names)}."
  }
}

fn what_was_done(change: Clash, theirs: Line, names: Names) -> Text {
  match (change, theirs.speaker) {
    (:speaker(_), some(id)) => "has been given to {names.character(id)}"
    (:speaker(_), none) => "has been made a direction"
    (:tag(_, id), _) if theirs.secrets.has(id) => "has been tagged {names.secret(id)}"
    (:tag(_, id), _) => "has had {names.secret(id)} taken off"
    else => "now reads {quote(theirs)}"
  }
}

fn describe_detail(detail: Detail, saved: Script, names: Names) -> Text {
  match detail {
    :episode => "The episode is now {saved.episode}."
    :number => "The scene's number is now {saved.number}."
    :heading => "The heading is now “{saved.heading}”."
    :shoots_on => "The shooting date is now {dates.day(saved.shoots_on, names.today)}."
    :is_draft if saved.is_draft => "The scene is now a draft."
    :is_draft => "The scene is no longer a draft."
    :silent if saved.silent.is_empty() => "Nobody is now in the scene without lines."
    :silent =>
      "The scene now has {locale.list(saved.silent.map(id => names.character(id)))} without lines."
  }
}
