// The characters, and the dialogs that add, rename and recast them.
import calls
import editing { Draft }
import fields
import icons { Icon }
import locale
import extra/data_table
import widgets/dialog
import widgets/menus
import ../../share/parts { Part }
import ../../src/casting
import ../../src/people
import ./layout { Field, Shell }
import ./marks { Person, PersonOption }

data Row { character: Text, actor: Text, part: Part }

Row is fields.Fields

const columns = [
  data_table.column("character", "Character"),
  data_table.column("actor", "Played by"),
  data_table.actions_column("Actions", width: 170),
]

view CastScreen() at "/cast" in Shell {
  live parts = await Server.casting.list()
  live rows =
    @parts.map(part => Row { character: part.name, actor: part.player?.name else "", part })
  live table = data_table.table(@rows, row => row.part.id, columns, is_paged: false)
  var is_adding = false

  <title>"Cast"</title>
  <header>
    <hgroup>
      <h1>"Cast"</h1><p>"Scenes follow the character, so recasting a part hands them all over."</p>
    </hgroup>
    <button class="primary" on.click={@is_adding = true}>
      <Icon name={icons.plus}/>"New character"
    </button>
  </header>
  <data_table.Table
    table={@table}
    label="Characters"
    class="roomy"
    empty="Add the characters here, and choose who plays each."
  >
    view cell(row, field) {
      match field {
        "character" => <strong>{row.character}</strong>
        "actor" => if row.part.player is none {
          <span class="badge warning">"Not cast"</span>
        } else {
          <Person name={row.actor}/>
        }
        else => <PartActions part={row.part}/>
      }
    }
  </data_table.Table>
  if @is_adding { <NewCharacterDialog on.close={@is_adding = false}/> }
}

view PartActions(part: Part) {
  live decision = calls.deciding_on(part)
  live verb = if part.player is none { "Cast" } else { "Recast" }
  var is_recasting = false
  var is_renaming = false

  action remove() {
    skip if running

    if await dialog.confirm("Delete {part.name}?", accept: "Delete", is_destructive: true) {
      await Server.casting.remove(@decision.seen)
    }
  }

  <div class="row-actions">
    <button class="small" aria-label="{@verb} {part.name}" on.click={@is_recasting = true}>
      {@verb}
    </button>
    <menus.Menu class="ghost icon small" aria-label="More for {part.name}">
      view label() { <Icon name={icons.ellipsis}/> }
      <menus.MenuItem on.click={@is_renaming = true}>"Rename"</menus.MenuItem>
      <menus.MenuItem on.click={remove()}>"Delete"</menus.MenuItem>
    </menus.Menu>
  </div>
  if @is_renaming {
    <RenameDialog part={part} on.close={@is_renaming = false}/>
  }
  if @is_recasting {
    <dialog.Dialog aria-label="Casting" on.close={@is_recasting = false}>
      <h2>"Who plays {part.name}?"</h2>
      <form
        on.submit={
          await Server.casting.recast(@decision.seen, form)
          @is_recasting = false
        }
      >
        <ActorSelect chosen={part.player?.id else ""}/>
        <SecretsAhead part={part}/>
        if part.player is some(player) {
          <p class="muted">
            "{player.name} loses this part's scenes at once, but stays on the list of every secret that they've learned."
          </p>
        }
        <footer>
          <button class="primary">"Save casting"</button>
          <button type="button" on.click={@is_recasting = false}>"Cancel"</button>
        </footer>
      </form>
    </dialog.Dialog>
  }
}

view SecretsAhead(part: Part) {
  live titles = Server.casting.secrets_ahead(part.id)

  if @titles is some(titles) and not titles.is_empty() {
    <p class="alert warning">
      "Whoever plays {part.name} will learn {locale.list(titles.map(title => "“{title}”"))} from the scenes coming up."
    </p>
  }
}

pub view NewCharacterDialog(on.close) {
  <dialog.Dialog aria-label="New character" on.close={on.close()}>
    <h2>"New character"</h2>
    <form
      on.submit={
        _ = await Server.casting.add(form)
        await on.close()
      }
    >
      <Field label="Character's name" name="name" required autofocus autocomplete="off"/>
      <ActorSelect chosen=""/>
      <footer>
        <button class="primary">"Add character"</button>
        <button type="button" on.click={on.close()}>"Cancel"</button>
      </footer>
    </form>
  </dialog.Dialog>
}

view RenameDialog(part: Part, on.close) {
  var draft = Draft.of(part.name)

  <dialog.Dialog aria-label="Rename" on.close={on.close()}>
    <h2>"Rename {part.name}"</h2>
    <form
      edits={edit @draft}
      key={part.id}
      on.submit={
        await Server.casting.rename(part.id, form)
        await on.close()
      }
    >
      <Field label="Character's name" value={edit @draft} required autofocus/>
      <footer>
        <button class="primary">"Save name"</button>
        <button type="button" on.click={on.close()}>"Cancel"</button>
      </footer>
    </form>
  </dialog.Dialog>
}

// Until the actors have come, a required field with no choices keeps the form from being sent,
// which would leave the part to nobody.
view ActorSelect(chosen: Str) {
  live everyone = Server.people.list()

  <div>
    <label>
      "Actor"
      if @everyone is some(everyone) {
        <select name="actor_id" value={chosen}>
          <option value="">"Nobody yet"</option>
          for person in everyone if person.role is :actor and not person.is_disabled {
            <PersonOption person={person}/>
          }
        </select>
      } else {
        <select name="actor_id" required><option value="">"Loading…"</option></select>
      }
    </label>
  </div>
}
