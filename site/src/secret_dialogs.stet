// Naming a secret, and changing its name or its notes.
import editing { Draft }
import widgets/dialog
import ../../src/secrets { Details }
import ./layout { Field }

pub view NewSecretDialog(on.close) {
  var draft = Draft<Details>.blank()

  <dialog.Dialog aria-label="New secret" on.close={on.close()}>
    <h2>"New secret"</h2>
    <form
      edits={edit @draft}
      key={1}
      on.submit={
        _ = await Server.secrets.add(form)
        await on.close()
      }
    >
      <SecretFields details={edit @draft}/>
      <footer>
        <button class="primary">"Add secret"</button>
        <button type="button" on.click={on.close()}>"Cancel"</button>
      </footer>
    </form>
  </dialog.Dialog>
}

pub view EditSecretDialog(id: Str, details: Details, on.close) {
  var draft = Draft.of(details)

  <dialog.Dialog aria-label="Edit secret" on.close={on.close()}>
    <h2>"Edit secret"</h2>
    <form
      edits={edit @draft}
      key={id}
      on.submit={
        await Server.secrets.update(id, form)
        await on.close()
      }
    >
      <SecretFields details={edit @draft}/>
      <footer>
        <button class="primary">"Save"</button>
        <button type="button" on.click={on.close()}>"Cancel"</button>
      </footer>
    </form>
  </dialog.Dialog>
}

view SecretFields(edit details: Draft<Details>) {
  <Field
    label="The secret"
    value={edit @details.title}
    placeholder="The twist, in a few words"
    required
    autofocus
    autocomplete="off"
  />
  <div><label>"Notes" <textarea value={edit @details.notes}></textarea></label></div>
  <p class="muted">"Actors and crew never see a secret's name or its notes."</p>
}
