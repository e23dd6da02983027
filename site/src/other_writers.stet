// Keeps a writer from undoing, unseen, what someone else saves while they're editing.
//
// The form brings in the other's changes by itself. But it can't name a tag or a deleted line when
// it asks about a clash, and it sees none between a line's words and its tags. So the editor does
// its own asking, and doesn't pass `form` to its save, which would start the form's.
import calls
import editing { Draft }
import json
import ../../share/clashes { Clash }
import ../../share/script { Line, Script }
import ./clash_words { Names, describe }
import ./line_editor

// `base` is the JSON of the last version that the typing agreed with, or "" if there's no typing.
// It's in the draft so that both come back after a reload.
pub data Rewrite { script: Script, base: Text = "" }

// `keeps` is for the tag if the clash is about one, and otherwise for this writer's version.
pub data Choice { clash: Clash, keeps: Bool }

data Told { changes: List<Clash>, since: Script, until: Script }

// Its owner puts each `on.base` in the draft, and passes each `on.choice` to `apply`.
pub helper rivals(
  draft: Draft<Rewrite>,
  saved: Script,
  names: Names,
  on.base: Text,
  on.choice: Choice,
) {
  var latest_base = saved
  var last_checked = saved  // They've been told of each change up to this version.
  var chosen = List<Clash>()
  var told = Told { changes: [], since: saved, until: saved }
  live kept_base = Text(draft.base.text())
  live base = json.try_decode<Script>(@kept_base) else @latest_base
  live typed = as_typed(draft.script, @base)
  live unsettled = clashes.between(@base, @typed, saved).filter(it => not @chosen.has(it))
  live next_base = clashes.next_base(@base, saved, @unsettled)
  live next_json = json.encode(@next_base)

  // A new line needs no choice. One is only missing from a draft that has just been restored.
  pub live open: List<Clash> = @unsettled.filter(clash => clash is not :added(_))

  // The other changes, as of the last time that they were stopped or made a choice.
  pub live news: List<Text> =
    @told.changes.map(it => describe(it, @told.since, @typed, @told.until, names))

  task forget_choices {
    restart on saved

    @chosen.clear()
  }

  task move_base_on {
    restart on @typed, @next_base

    if @typed == saved { @last_checked = saved }
    to_keep = if @typed == @next_base { "" } else { copy @next_json }
    @latest_base = @next_base
    if to_keep != @kept_base { on.base(to_keep) }
  }

  pub fn text_of(clash: Clash) -> Text { describe(clash, @base, @typed, saved, names) }

  fn tell_news() {
    new_lines = @unsettled.filter(clash => clash is :added(_))
    if @last_checked == saved and new_lines.is_empty() { return }
    for clash in new_lines { on.choice(Choice { clash, keeps: false }) }
    others = clashes.changes(@last_checked, saved).filter(change => {
      not new_lines.has(change) and not @open.any(clash => covers(clash, change))
    })

    @told = Told { changes: new_lines + others, since: @last_checked, until: saved }
    @last_checked = saved
  }

  // A press is stopped while there's a clash, and once after any other change. Only that fails,
  // since a form's error would scroll the clash out of sight.
  pub fn may_save() -> Bool {
    if @last_checked == saved and @unsettled.is_empty() { return true }
    tell_news()
    if @open.is_empty() {
      fail calls.invalid(
        "That wasn't saved, because this has changed since you opened it. Please check it and try again."
      )
    }

    Window.focus("first-clash")
    false
  }

  pub fn choose(clash: Clash, keeps: Bool) {
    tell_news()
    on.choice(Choice { clash, keeps })
    @chosen.push(clash)
    Window.focus(if @open.is_empty() { "save" } else { "first-clash" })
  }
}

fn covers(clash: Clash, change: Clash) -> Bool {
  change == clash or (clash is :changed(id) and change.line_id() == id)
}

// A detail that doesn't read counts as unchanged.
fn as_typed(draft: Draft<Script>, base: Script) -> Script {
  Script {
    episode: draft.episode.value() else base.episode,
    number: draft.number.value() else base.number,
    heading: draft.heading.value() else base.heading,
    shoots_on: draft.shoots_on.value() else base.shoots_on,
    is_draft: draft.is_draft.value() else base.is_draft,
    silent: draft.silent.value() else base.silent,
    lines: draft.lines.map(line_editor.as_typed),
  }
}

fn place_in(draft: Draft<Script>, id: Int) -> Size? {
  draft.lines.find_where(line => line.id.value() == id)
}

fn set_tag(edit draft: Draft<Script>, id: Int, secret_id: Str, is_on: Bool) {
  at = place_in(draft, id) else return
  others = line_editor.as_typed(draft.lines[at]).secrets.filter(it => it != secret_id)
  draft.lines[at].secrets.set(if is_on { others + [Text(secret_id)] } else { others })
}

pub fn apply(edit draft: Draft<Script>, saved: Script, choice: Choice) {
  match choice.clash {
    :tag(id, secret_id) => set_tag(edit draft, id, secret_id, choice.keeps)
    _ if choice.keeps => {}
    :detail(:episode) => draft.episode.set(saved.episode)
    :detail(:number) => draft.number.set(saved.number)
    :detail(:heading) => draft.heading.set(saved.heading)
    :detail(:shoots_on) => draft.shoots_on.set(saved.shoots_on)
    :detail(:is_draft) => draft.is_draft.set(saved.is_draft)
    :detail(:silent) => draft.silent.set(saved.silent)
    :moved(_, _) => take_order(edit draft, saved)
    :deleted(id) => draft.lines.retain(line => line.id.value() != id)
    :added(id) | :changed(id) => if saved.place(id) is some(at) {
      above = saved.lines[..at].filter_map(line => place_in(draft, line.id)).last()
      draft.lines.insert(above.map(it => it + 1) else 0, Draft.of(saved.lines[at]))
    }
    :speaker(id) => if place_in(draft, id) is some(at) and saved.line(id) is some(theirs) {
      draft.lines[at].speaker.set(theirs.speaker)
    }
    :words(id) => if place_in(draft, id) is some(at) and saved.line(id) is some(theirs) {
      draft.lines[at].text.set(theirs.text)
    }
  }
}

// A line that only this writer has stays below the one that it follows.
fn take_order(edit draft: Draft<Script>, saved: Script) {
  var ranks = Map<Int?, Int>(), rank = -1
  for line in draft.lines {
    if line.id.value() is some(id) and saved.place(id) is some(at) { rank = at }
    ranks[line.id.value()] = rank
  }

  draft.lines.sort_by(line => ranks[line.id.value()])
}

// The open clashes about the line with this id, or with none, those that have no line to go beside.
pub view Clashes(others: rivals, line_id: Int?) {
  for clash in others.open if beside(clash) == line_id key clash {
    (keep, yield) = if clash is :tag(_, _) {
      ("Keep the tag", "Let it go")
    } else {
      ("Keep mine", "Use theirs")
    }
    <div
      id={if others.open.first() == clash { "first-clash" }}
      class="alert warning clash"
      role="group"
      aria-label="A clash with another save"
      tabindex="-1"
    >
      <small>"While you were editing"</small>
      <p>{others.text_of(clash)}</p>
      <div class="row">
        <button type="button" class="small" on.click={others.choose(clash, true)}>{keep}</button>
        <button type="button" class="small" on.click={others.choose(clash, false)}>{yield}</button>
      </div>
    </div>
  }
}

pub view ClashCount(others: rivals) {
  if others.open.is_empty() { return }
  <p class="clash-count" role="status">
    "This can't be saved yet. Choose what to keep for {others.open.size.with_noun("clash", "clashes")} with another save."
  </p>
}

pub view News(others: rivals) {
  if others.news.is_empty() { return }
  <div class="alert news" role="status">
    <small>"Also saved while you were editing"</small>
    <ul>
      for at, text in others.news key at { <li>{text}</li> }
    </ul>
  </div>
}

fn beside(clash: Clash) -> Int? {
  if clash is :changed(_) { none } else { clash.line_id() }
}
