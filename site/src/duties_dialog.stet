// Setting a crew member's job and episodes.
import editing { Draft }
import widgets/dialog
import ../../share/posts { Duties }
import ../../src/crew
import ./layout { Field }

pub view DutiesDialog(id: Str, name: Str, duties: Duties, on.close) {
  var draft = Draft.of(duties)

  <dialog.Dialog aria-label="Job and episodes" on.close={on.close()}>
    <h2>"What does {name} work on?"</h2>
    <form
      edits={edit @draft}
      key={id}
      on.submit={
        await Server.crew.assign(id, form)
        await on.close()
      }
    >
      <Field label="Job" value={edit @draft.job} placeholder="Crew" autofocus autocomplete="off"/>
      <Field label="Episodes" value={edit @draft.episodes} autocomplete="off"/>
      <p class="muted">
        "Type episodes as “12, 15-18”, or leave it blank for none. They get every scene in them but the drafts, with secret lines masked unless you clear them on the secret's page."
      </p>
      <footer>
        <button class="primary">"Save"</button>
        <button type="button" on.click={on.close()}>"Cancel"</button>
      </footer>
    </form>
  </dialog.Dialog>
}
