// Listing an actor or a crew member who found out a secret in some way that the app didn't see.
import time
import widgets/dialog
import ../../src/people { Person }
import ../../src/secrets { Tracked }
import ../../src/state { HowNote }
import ./dates
import ./insiders { is_on_list }
import ./layout { Field }
import ./marks { PersonOption }

pub view ByHandDialog(secret: Tracked, everyone: [Person], today: time.Date, on.close) {
  live unlisted = everyone
    .filter(it => it.role is :actor | :crew and not is_on_list(secret, it.id))
    .sorted_by(it => it.name.lower_ascii())

  fn confirm_and_list(actor_id: Text, day: time.Date, note: HowNote) {
    name = everyone.first_where(it => it.id == actor_id)?.name else "them"
    if await dialog.confirm(
      "Put {name} on the list for good?",
      detail: "It will say that they've known “{secret.details.title}” since {dates.long_day(day)}. That can't be changed or undone.",
      accept: "List for good",
      is_destructive: true,
    ) {
      await Server.secrets.list_by_hand(secret.id, actor_id, day, note)
      await on.close()
    }
  }

  <dialog.Dialog aria-label="Listing by hand" on.close={on.close()}>
    <h2>"Who else knows?"</h2>
    // allow(unchecked-edit): it only suggests today's date.
    <form on.submit={await confirm_and_list(form)}>
      <div>
        <label>
          "Actor or crew member"
          <select name="actor_id" required autofocus>
            <option value="">"Choose…"</option>
            for person in @unlisted { <PersonOption person={person}/> }
          </select>
        </label>
      </div>
      <Field
        label="When they found out"
        name="day"
        type="date"
        value="{today}"
        max="{today}"
        required
      />
      <Field label="How they found out" name="note" required autocomplete="off"/>
      <p class="muted">"They won't be told, and it unmasks nothing for them."</p>
      <footer>
        <button class="primary">"Add to the list"</button>
        <button type="button" on.click={on.close()}>"Cancel"</button>
      </footer>
    </form>
  </dialog.Dialog>
}
