// Keeps a writer from undoing, unseen, what someone else saves while they're editing.
//
// The form brings in the other's changes by itself. But it can't name a tag or a deleted line when
// it asks about a clash, and it sees none between a line's words and its tags. So the editor does
// its own asking, and doesn't pass `form` to its save, which would start the form's.
import calls
import editing { Draft }
import json
import ../../share/clashes { Change, Clash }
import ../../share/script { Script }
import ./clash_choices { Choice }
import ./clash_words { Names, Versions }
import ./line_editor

// `base` is the JSON of the last version that the typing agreed with, or "" if there's no typing.
// It's in the draft so that both come back after a reload.
pub data Rewrite { script: Script, base: Text = "" }

// Follows the three versions that share/clashes.stet compares. `saved` moves on when anyone saves,
// and `typed` as this writer types or chooses. After either, `base` catches up with `saved`
// wherever no clash is left open, so that nothing is asked twice.
//
// Only its owner can edit the draft, so that puts each `on.base` in it, passes each `on.choice` to
// `clash_choices.apply`, and each `on.missing` to `clash_choices.bring_in`.
pub helper rivals(
  draft: Draft<Rewrite>,
  saved: Script,
  names: Names,
  on.base: Text,
  on.choice: (Clash, Choice),
  on.missing: Int,
) {
  var chosen = List<Clash>()  // since the last save
  live base = lasting_base(draft.base.text(), saved, on.store: on.base(value))
  live briefing = briefing_on(saved)
  live typed = as_typed(draft.script, @base.script)

  pub live open: List<Clash> =
    clashes.between(@base.script, @typed, saved).filter(it => not @chosen.has(it))

  // The form brings in a new line by itself, unless its draft has just been restored.
  live missing = clashes.missing_lines(@base.script, @typed, saved)
  live next_base = clashes.next_base(@base.script, saved, @open, @missing)
  pub live news: List<Text> = @briefing.sentences(@typed, names)

  task forget_choices {
    restart on saved

    @chosen.clear()
  }

  task move_on {
    restart on @typed, @next_base

    if @typed == saved { @briefing.skip() }
    @base.move_to(@next_base, has_typing: @typed != @next_base)
  }

  pub fn text_of(clash: Clash) -> Text {
    clash_words.describe_clash(clash, Versions { base: @base.script, typed: @typed, saved }, names)
  }

  // A press is stopped while there's a clash, and once after any other change. Only that fails,
  // since a form's error would scroll the clash out of sight.
  pub fn may_save() -> Bool {
    if not @briefing.is_due(@missing) and @open.is_empty() { return true }
    tell_news()
    if @open.is_empty() {
      fail calls.invalid(
        "That wasn't saved, because this has changed since you opened it. Please check it and try again."
      )
    }

    Window.focus("first-clash")
    false
  }

  pub fn choose(clash: Clash, choice: Choice) {
    tell_news()
    on.choice((clash, choice))
    @chosen.push(clash)
    Window.focus(if @open.is_empty() { "save" } else { "first-clash" })
  }

  fn tell_news() {
    missing_ids = @missing
    if not @briefing.is_due(missing_ids) { return }
    for id in missing_ids { on.missing(id) }
    @briefing.give(missing_ids, @open)
  }
}

// Holds the base, which starts as `first`. While there's typing it's also `stored` in the draft,
// and that copy wins, since after a reload it's the one that the typing began from.
helper lasting_base(stored: Str, first: Script, on.store: Text) {
  var latest = first
  live as_json = json.encode(@latest)  // so that it isn't encoded at each keystroke
  pub live script: Script = json.try_decode<Script>(stored) else @latest

  pub fn move_to(next: Script, has_typing: Bool) {
    if next != @latest { @latest = next }
    to_store = if has_typing { copy @as_json } else { "" }
    if to_store != stored { on.store(to_store) }
  }
}

// The changes that were made between two saved versions.
data Told { changes: List<Change>, since: Script, until: Script }

// What the writer is told of the changes that don't clash, when they're stopped or make a choice.
helper briefing_on(saved: Script) {
  var known = saved  // They've been told of each change up to this version, or had no need to be.
  var told = Told { changes: [], since: saved, until: saved }

  pub fn is_due(missing: [Int]) -> Bool { @known != saved or not missing.is_empty() }

  // For changes that came before they began to type.
  pub fn skip() { @known = saved }

  pub fn give(missing: [Int], open: [Clash]) {
    new_lines = missing.map(id => Change.added(id))
    others = clashes.changes(@known, saved)
      .filter(change => not new_lines.has(change) and not open.any(clash => clash.covers(change)))
    @told = Told { changes: new_lines + others, since: @known, until: saved }
    @known = saved
  }

  pub fn sentences(typed: Script, names: Names) -> List<Text> {
    versions = Versions { base: @told.since, typed, saved: @told.until }
    @told.changes.map(change => clash_words.describe_change(change, versions, names))
  }
}

// A detail that doesn't read counts as unchanged.
fn as_typed(draft: Draft<Script>, base: Script) -> Script {
  Script {
    episode: draft.episode.value() else base.episode,
    number: draft.number.value() else base.number,
    heading: draft.heading.value() else base.heading,
    shoots_on: draft.shoots_on.value() else base.shoots_on,
    is_draft: draft.is_draft.value() else base.is_draft,
    silent: draft.silent.value() else base.silent,
    lines: draft.lines.map(line_editor.as_typed),
  }
}

// The open clashes about the line with this id, or with none, those that have no line to go beside.
pub view Clashes(others: rivals, line_id: Int?) {
  for clash in others.open if beside(clash) == line_id key clash {
    <div
      id={if others.open.first() == clash { "first-clash" }}
      class="alert warning clash"
      role="group"
      aria-label="A clash with another save"
      tabindex="-1"
    >
      <small>"While you were editing"</small>
      <p>{others.text_of(clash)}</p>
      <div class="row">
        for choice in clash_choices.choices_for(clash) {
          <button type="button" class="small" on.click={others.choose(clash, choice)}>
            {choice.label}
          </button>
        }
      </div>
    </div>
  }
}

pub view ClashCount(others: rivals) {
  if others.open.is_empty() { return }
  <p class="clash-count" role="status">
    "This can't be saved yet. Choose what to keep for {others.open.size.with_noun("clash", "clashes")} with another save."
  </p>
}

pub view News(others: rivals) {
  if others.news.is_empty() { return }
  <div class="alert news" role="status">
    <small>"Also saved while you were editing"</small>
    <ul>
      for at, text in others.news key at { <li>{text}</li> }
    </ul>
  </div>
}

fn beside(clash: Clash) -> Int? {
  if clash is :changed(_) { none } else { clash.line_id() }
}
