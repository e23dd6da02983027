// The inside of the form for a scene, with a panel that follows who would learn what.
import editing { Draft }
import icons { Icon }
import text_search
import time
import widgets/combobox
import ../../share/exposure
import ../../share/naming
import ../../share/parts { Part }
import ../../share/posts { CrewMember }
import ../../share/script { Script }
import ../../src/scenes { PastOpening }
import ../../src/secrets { Tracked }
import ./cast_screen { NewCharacterDialog }
import ./layout { Field }
import ./lessons { Lessons }
import ./line_editor { LineEditor }
import ./marks { ReaderName }
import ./secret_dialogs { NewSecretDialog }
import ./who_can_open { Access }

// What a writer can add without leaving the scene.
pub type Adding = character | secret

// Each dialog has a form of its own, so this is drawn outside the scene's.
pub view AddingDialog(edit adding: Adding?) {
  match @adding {
    some(:character) => <NewCharacterDialog on.close={@adding = none}/>
    some(:secret) => <NewSecretDialog on.close={@adding = none}/>
    none => {}
  }
}

pub view SceneFields(
  edit draft: Draft<Script>,
  parts: [Part],
  members: [CrewMember],
  tracked: [Tracked],
  scene_id: Text?,
  openings: [PastOpening],
  today: time.Date,
  beside: view(Int) = view(_) {},  // Anything more to show at the line with this id.
  on.add: Adding,
) {
  live lines = @draft.lines.map(line_editor.as_typed)
  live readers = exposure.players_of(script.cast_of(@lines, @draft.silent.value() else []), parts)
  live crew = @draft.episode.value().map(episode => exposure.crew_of(episode, members)) else []
  live is_draft = @draft.is_draft.value() else false
  live has_crew = not @crew.is_empty()
  live access = @draft.shoots_on.value().map(date => Access.of(@is_draft, date, today, @has_crew))

  <div class="desk">
    <div class="stack">
      <div class="card slate" on.keydown={line_editor.ignore_enter(event)}>
        <Field label="Episode" inputmode="numeric" value={edit @draft.episode} required/>
        <Field label="Scene" inputmode="numeric" value={edit @draft.number} required/>
        <Field label="Shooting date" type="date" value={edit @draft.shoots_on} required/>
        <div class="whole-row">
          <label>
            "Heading"
            <input
              class="slug"
              aria-label="Heading"
              placeholder="INT. CHIEF'S PARLOUR - NIGHT"
              value={edit @draft.heading}
              required
              autocomplete="off"
            />
            <small>"The whole cast and crew see this, so keep secrets out of it."</small>
          </label>
        </div>
        <label class="whole-row">
          <input type="checkbox" checked={edit @draft.is_draft}/>"Keep as a draft"
        </label>
      </div>
      <LineEditor
        draft={edit @draft}
        parts={parts}
        tracked={tracked}
        scene_id={scene_id}
        openings={openings}
        beside={beside}
      />
      <SilentCast draft={edit @draft} parts={parts}/>
    </div>
    <aside class="card panel">
      <h2>"Who gets what"</h2>
      <p class="alert" role="status">
        {
          @access?.describe(today, @has_crew, now: "as soon as you save")
            else who_can_open.with_no_date
        }
      </p>
      if @readers.is_empty() {
        <p class="muted">"Give someone a line, and they'll be listed here."</p>
      }
      for reader in @readers + @crew {
        <div class="reader">
          <ReaderName reader={reader}/>
          <p class="how">{reader.capacity()}</p>
          <Lessons
            reader={reader}
            lines={@lines}
            tracked={tracked}
            is_closed={@access is some(:closed)}
          />
        </div>
      }
      <div class="row">
        <button type="button" class="small" on.click={on.add(:character)}>
          <Icon name={icons.plus}/>"New character"
        </button>
        <button type="button" class="small" on.click={on.add(:secret)}>
          <Icon name={icons.plus}/>"New secret"
        </button>
      </div>
    </aside>
  </div>
}

view SilentCast(edit draft: Draft<Script>, parts: [Part]) {
  var search = ""
  live ids = @draft.silent.value() else []
  live options = parts.map(part => combobox.Option { value: part.id, label: part.name })

  <div class="silent-cast" on.keydown={line_editor.ignore_enter(event)}>
    <label for="silent">"Also in the scene, without lines"</label>
    <combobox.MultiSelect
      id="silent"
      chosen={@ids.map(id => combobox.Option {
        value: id,
        label: parts.first_where(it => it.id == id)?.name else "Deleted",
      })}
      options={@options.filter(
        option => text_search.contains(naming.key(option.label), naming.key(@search))
      )}
      on.search={@search = value}
      on.change={@draft.silent.set(value.map(option => option.value))}
    />
  </div>
}
