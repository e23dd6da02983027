// Who in the crew is cleared for one secret.
import icons { Icon }
import ../../share/posts { CrewMember }
import ../../src/crew
import ../../src/people
import ./marks { Person, PersonOption }

pub view Clearances(secret_id: Str, members: [CrewMember], everyone: [people.Person]) {
  live cleared = members.filter(member => member.cleared.has(secret_id))
  live others = everyone
    .filter(
      it => it.role is :crew
        and not it.is_disabled
        and not @cleared.any(member => member.id == it.id)
    )
    .sorted_by(it => it.name.lower_ascii())

  fn clear(person_id: Text) { await Server.crew.set_clearance(person_id, secret_id, true) }

  <section class="clearances">
    <h2>"Cleared crew · {@cleared.size}"</h2>
    <p class="muted">
      "Crew get a tagged line in their episodes only if they're cleared for all of its secrets. Opening it puts them on the list for good."
    </p>
    if @cleared.is_empty() {
      <p class="empty">"Nobody in the crew is cleared for this."</p>
    }
    <ul class="list">
      for member in @cleared {
        <li>
          <div><Person name={member.name} job={member.job}/></div>
          <button
            class="small"
            aria-label="Withdraw {member.name}'s clearance"
            on.click={await Server.crew.set_clearance(member.id, secret_id, false)}
          >
            "Withdraw"
          </button>
        </li>
      }
    </ul>
    if not @others.is_empty() {
      <form
        class="row"
        on.submit={
          await clear(form)
          form.reset()
        }
      >
        <select name="person_id" aria-label="Crew member to clear" required>
          <option value="">"Choose a crew member…"</option>
          for person in @others { <PersonOption person={person}/> }
        </select>
        <button><Icon name={icons.shield_check}/>"Clear for this secret"</button>
      </form>
    }
  </section>
}
