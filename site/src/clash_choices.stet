// What a writer can choose for a clash, and what each choice does to their draft.
import editing { Draft }
import ../../share/clashes { Clash }
import ../../share/script { Script }
import ./line_editor

pub table Choice | label: Str {
  keep_mine      | "Keep mine"
  use_theirs     | "Use theirs"
  keep_tag       | "Keep the tag"
  let_tag_go     | "Let it go"
}

// A tag is kept or let go by itself, whichever writer put it on, so that both writers' can stay.
pub fn choices_for(clash: Clash) -> List<Choice> {
  if clash is :in_line(_, :tag(_)) { [:keep_tag, :let_tag_go] } else { [:keep_mine, :use_theirs] }
}

pub fn apply(edit draft: Draft<Script>, saved: Script, clash: Clash, choice: Choice) {
  match clash {
    :in_line(id, :tag(secret_id)) => set_tag(edit draft, id, secret_id, is_on: choice is :keep_tag)
    _ if choice is :keep_mine => {}
    :detail(:episode) => draft.episode.set(saved.episode)
    :detail(:number) => draft.number.set(saved.number)
    :detail(:heading) => draft.heading.set(saved.heading)
    :detail(:shoots_on) => draft.shoots_on.set(saved.shoots_on)
    :detail(:is_draft) => draft.is_draft.set(saved.is_draft)
    :detail(:silent) => draft.silent.set(saved.silent)
    :moved(_, _) => take_order(edit draft, saved)
    :deleted(id) => draft.lines.retain(line => line.id.value() != id)
    :changed(id) => bring_in(edit draft, saved, id)
    :in_line(id, :speaker) => if place_in(draft, id) is some(at)
        and saved.line(id) is some(theirs) {
      draft.lines[at].speaker.set(theirs.speaker)
    }
    :in_line(id, :words) => if place_in(draft, id) is some(at) and saved.line(id) is some(theirs) {
      draft.lines[at].text.set(theirs.text)
    }
  }
}

// Puts a saved line in the draft, below the nearest of those above it that the draft has.
pub fn bring_in(edit draft: Draft<Script>, saved: Script, id: Int) {
  at = saved.place(id) else return
  above = saved.lines[..at].filter_map(line => place_in(draft, line.id)).last()
  draft.lines.insert(above.map(it => it + 1) else 0, Draft.of(saved.lines[at]))
}

fn place_in(draft: Draft<Script>, id: Int) -> Size? {
  draft.lines.find_where(line => line.id.value() == id)
}

fn set_tag(edit draft: Draft<Script>, id: Int, secret_id: Str, is_on: Bool) {
  at = place_in(draft, id) else return
  others = line_editor.as_typed(draft.lines[at]).secrets.filter(it => it != secret_id)
  draft.lines[at].secrets.set(if is_on { others + [Text(secret_id)] } else { others })
}

// A line that only this writer has stays below the one that it follows.
fn take_order(edit draft: Draft<Script>, saved: Script) {
  var ranks = Map<Int?, Int>(), rank = -1
  for line in draft.lines {
    if line.id.value() is some(id) and saved.place(id) is some(at) { rank = at }
    ranks[line.id.value()] = rank
  }

  draft.lines.sort_by(line => ranks[line.id.value()])
}
