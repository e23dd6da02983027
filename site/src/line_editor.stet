// A scene's lines, to write, tag and put in order.
import editing { Draft }
import icons { Icon }
import extra/sortable { Sortable }
import widgets/menus
import ../../share/parts { Part }
import ../../share/pasting { Pasted }
import ../../share/script { Line, Script }
import ../../src/scenes { PastOpening }
import ../../src/secrets { Tracked }
import ./earlier_readers { EarlierReaders, OpenedLine }
import ./paste_dialog { PasteDialog }
import ./untagged_copies { MissingTags, tags_anywhere }

// A line that has no words yet still has a speaker, and so decides whose cue the one before it is.
pub fn as_typed(line: Draft<Line>) -> Line {
  speaker = line.speaker.text()
  Line {
    id: line.id.value() else 0,
    speaker: if speaker.is_empty() { none } else { speaker },
    text: line.text.value() else "…",
    secrets: line.secrets.value() else [],
  }
}

// Enter in a field would save the scene, and could give it to its cast before it's tagged. This is
// for `on.keydown`, since `on.keydown.enter` isn't run while Shift is held.
pub fn ignore_enter(event: KeyEvent) {
  if event.key == "Enter" { event.prevent_default() }
}

// Two writers may add lines to one scene at once, so ids are random.
fn new_line(speaker: Text?, text: Str) -> Draft<Line> {
  var line = Draft<Line>.blank()
  line.id.set(Random.below(1 << 50))
  line.speaker.set(speaker)
  editing.enter(edit line.text, text)
  line
}

pub view LineEditor(
  edit draft: Draft<Script>,
  parts: [Part],
  tracked: [Tracked],
  scene_id: Text?,
  openings: [PastOpening],
  beside: view(Int),
) {
  var is_pasting = false
  live ids = @draft.lines.map(line => line.id.value() else 0)
  live lines = @draft.lines.map(as_typed)
  live opened_lines = earlier_readers.lines_in(openings)
  live all_tags = tags_anywhere(scene_id, @lines)

  // Dialogue mostly goes back and forth, so a new line starts as the last speaker's but one.
  fn add_line(at: Size) {
    line = new_line(if at >= 2 { as_typed(@draft.lines[at - 2]).speaker } else { none }, "")
    @draft.lines.insert(at, line)
    Window.focus("line-{as_typed(line).id}")
  }

  fn add_pasted(pasted: [Pasted]) {
    for line in pasted { @draft.lines.push(new_line(line.speaker, line.text)) }
    @is_pasting = false
  }

  fn move_line(move: sortable.Move<Int>) {
    line = @draft.lines.remove(move.from.index)
    @draft.lines.insert(move.to.index, line)
  }

  <div class="card lines">
    if @ids.is_empty() {
      <p class="muted">"No lines yet. As you write, Enter starts the next one."</p>
    }
    <Sortable
      items={@ids}
      id={id => id}
      name={id => "line {(@ids.find(id) else 0) + 1}"}
      label="Lines"
      by_handle_only
      on.move={move_line(value)}
    >
      view row(id) {
        at = @ids.find(id) else return
        <LineFields
          line={edit @draft.lines[at]}
          number={at + 1}
          parts={parts}
          tracked={tracked}
          opened_lines={@opened_lines}
          tags_by_words={@all_tags.by_words}
          on.next={add_line(at + 1)}
          on.remove={@draft.lines.retain(line => line.id.value() != id)}
        >
          beside(id)
        </LineFields>
      }
    </Sortable>
    <div class="row">
      <button type="button" on.click={add_line(@draft.lines.size)}>
        <Icon name={icons.plus}/>"Add line"
      </button>
      <button type="button" class="ghost" on.click={@is_pasting = true}>
        <Icon name={icons.clipboard_paste}/>"Paste lines"
      </button>
    </div>
    if @is_pasting {
      <PasteDialog parts={parts} on.paste={add_pasted(value)} on.close={@is_pasting = false}/>
    }
  </div>
}

view LineFields(
  edit line: Draft<Line>,
  number: Int,
  parts: [Part],
  tracked: [Tracked],
  opened_lines: [OpenedLine],
  tags_by_words: Map<Text, List<Text>>,
  children: view(),
  on.next,
  on.remove,
) {
  live typed = as_typed(@line)

  fn toggle_tag(id: Text) {
    tags = @typed.secrets
    @line.secrets.set(if tags.has(id) { tags.filter(tag => tag != id) } else { tags + [id] })
  }

  <div class="line-fields" class.has-tag={not @typed.secrets.is_empty()}>
    <div>
      <select
        aria-label="Speaker of line {number}"
        value={edit @line.speaker}
        on.keydown={ignore_enter(event)}
      >
        <option value="">"Direction"</option>
        for part in parts { <option value={part.id}>{part.name}</option> }
      </select>
    </div>
    <div class="words">
      <textarea
        id="line-{@typed.id}"
        aria-label="Line {number}"
        rows="1"
        required
        value={edit @line.text}
        on.keydown.enter={
          event.prevent_default()
          on.next()
        }
      ></textarea>
      for tag in @typed.secrets {
        title =
          tracked.first_where(secret => secret.id == tag)?.details.title else "A deleted secret"
        <span class="note secret">
          <Icon name={icons.key_round}/>{title}
          <button
            type="button"
            class="plain"
            aria-label="Untag {title} from line {number}"
            on.click={toggle_tag(tag)}
          >
            <Icon name={icons.x}/>
          </button>
        </span>
      }
      <MissingTags line={@typed} tags_by_words={tags_by_words} tracked={tracked}/>
    </div>
    <div class="row-actions">
      <menus.Menu
        class="ghost icon"
        aria-label="Tag line {number}"
        data-tip="This gives away…"
        popup_label="Secrets"
      >
        view label() { <Icon name={icons.key_round}/> }
        for secret in tracked {
          <menus.CheckboxItem
            checked={@typed.secrets.has(secret.id)}
            on.click={
              toggle_tag(secret.id)
              menus.close_menu()
            }
          >
            {secret.details.title}
          </menus.CheckboxItem>
        }
        if tracked.is_empty() { <p class="muted">"Name one first, with “New secret”."</p> }
      </menus.Menu>
      <button
        type="button"
        class="ghost icon"
        aria-label="Delete line {number}"
        data-tip="Delete line"
        on.click={on.remove()}
      >
        <Icon name={icons.trash_2}/>
      </button>
    </div>
    children()
    if not @typed.secrets.is_empty() {
      <EarlierReaders line={@typed} tracked={tracked} opened_lines={opened_lines}/>
    }
  </div>
}
