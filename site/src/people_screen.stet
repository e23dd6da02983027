// The writers' list of accounts. For anyone else the query is refused, and they get the error page.
import fields
import icons { Icon }
import extra/data_table
import widgets/dialog
import widgets/menus
import widgets/toasts
import ../../share/posts
import ../../src/account
import ../../src/people { Person }
import ../../src/roles { Role }
import ./duties_dialog { DutiesDialog }
import ./layout { Field, Shell }
import ./marks

data Row { name: Text, role: Text, person: Person }

Row is fields.Fields

const columns = [
  data_table.column("name", "Name"),
  data_table.column("role", "Role", cell_class: "card-top"),
  data_table.actions_column("Actions"),
]

table title_of(role: Role) -> Str {
  :actor      => "Actor"
  :crew       => "Crew"
  :writer     => "Writer"
  :showrunner => "Showrunner"
}

table on_becoming(was: Role, role: Role) -> Str {
  :actor | :crew           => "They'll lose any parts that they play, and go on no new list."
  :crew  | :actor          => "They'll lose their episodes and clearances, and go on no new list."
  _      | :actor or :crew => "They'll go on every secret's list, since they could have read them all."
  :crew  | :writer         => "They'll be able to read every secret, and will lose their episodes and clearances."
  _      | :writer         => "They'll be able to read every secret, and will lose any parts that they play."
  _      | :showrunner     => "They'll be able to read every secret, and to demote or disable anyone, including you."
}

view PeopleScreen() at "/people" in Shell {
  live everyone = await Server.people.list()
  live me = await Server.account.me()
  live gives_roles = @me.role is :showrunner
  live rows =
    @everyone.map(person => Row { name: person.name, role: title_of(person.role), person })

  live table =
    data_table.table(@rows, row => row.person.id, columns, default_sort: "name", is_paged: false)
  var is_inviting = false

  <title>"People"</title>
  <header>
    <hgroup><h1>"People"</h1><p>"Nobody gets in without an invitation."</p></hgroup>
    <button class="primary" on.click={@is_inviting = true}>
      <Icon name={icons.user_plus}/>"Invite someone"
    </button>
  </header>
  <data_table.Table table={@table} label="People" class="roomy">
    view cell(row, field) {
      match field {
        "name" => <div>
          <marks.Person name={row.name} job={row.person.duties.map(it => posts.title(it.job))}/>
          <small class="under-name">{row.person.email}</small>
        </div>
        "role" => <span class="row">
          {row.role}
          if row.person.duties is some(duties) {
            <small class="muted episodes">
              if duties.episodes.is_empty() { "No episodes" } else { "Ep {duties.episodes}" }
            </small>
          }
          if row.person.is_invited { <span class="badge warning">"Invited"</span> }
          if row.person.is_disabled { <span class="badge">"Disabled"</span> }
        </span>
        else => if row.person.may_change {
          <PersonMenu person={row.person} gives_roles={@gives_roles}/>
        }
      }
    }
  </data_table.Table>
  if @is_inviting {
    <InviteDialog gives_roles={@gives_roles} on.close={@is_inviting = false}/>
  }
}

view PersonMenu(person: Person, gives_roles: Bool) {
  var is_assigning = false

  action give_role(role: Role) {
    skip if running

    question = "Change {person.name}'s role to {role.name}?"
    if await dialog.confirm(
      question,
      detail: on_becoming(person.role, role),
      accept: "Change role",
    ) {
      await Server.people.set_role(person.id, role)
    }
  }

  action disable() {
    skip if running

    lost = if person.role is :crew {
      "their episodes and clearances"
    } else {
      "any parts that they play"
    }

    detail = "They won't be able to sign in, and will lose {lost}. They stay on the lists of the secrets that they know."
    if await dialog.confirm(
      "Disable {person.name}?",
      detail: detail,
      accept: "Disable",
      is_destructive: true,
    ) {
      await Server.people.set_disabled(person.id, true)
    }
  }

  action invite_again() {
    skip if running

    await Server.people.invite(person.name, person.email, person.role)
    toasts.show("A new link is on its way to {person.email}.", kind: :success)
  }

  <menus.Menu class="ghost icon small" aria-label="Manage {person.email}">
    view label() { <Icon name={icons.ellipsis}/> }
    if person.duties is not none {
      <menus.MenuItem on.click={@is_assigning = true}>"Set job and episodes"</menus.MenuItem>
    }
    for role in Role.all if gives_roles and role != person.role {
      <menus.MenuItem on.click={give_role(role)}>"Make {role.name}"</menus.MenuItem>
    }
    if person.is_disabled {
      <menus.MenuItem on.click={await Server.people.set_disabled(person.id, false)}>
        "Enable"
      </menus.MenuItem>
    } else if person.is_invited {
      <menus.MenuItem on.click={invite_again()}>"Send a new link"</menus.MenuItem>
      <menus.MenuItem on.click={await Server.people.withdraw(person.id)}>
        "Withdraw invitation"
      </menus.MenuItem>
    } else {
      <menus.MenuItem on.click={disable()}>"Disable account"</menus.MenuItem>
    }
  </menus.Menu>
  if @is_assigning and person.duties is some(duties) {
    <DutiesDialog
      id={person.id}
      name={person.name}
      duties={duties}
      on.close={@is_assigning = false}
    />
  }
}

view InviteDialog(gives_roles: Bool, on.close) {
  <dialog.Dialog aria-label="Invitation" on.close={on.close()}>
    <h2>"Invite someone"</h2>
    <form
      on.submit={
        await Server.people.invite(form)
        toasts.show("They'll get an email with a link to choose a password.", kind: :success)
        await on.close()
      }
    >
      <Field label="Their name" name="name" required autofocus autocomplete="off"/>
      <Field label="Their email" name="email" type="email" required autocomplete="off"/>
      <label>
        "Their role"
        <select name="role">
          for role in Role.all if gives_roles or role is :actor | :crew {
            <option value={role}>{title_of(role)}</option>
          }
        </select>
      </label>
      <p class="muted">
        "An actor sees only their own scenes, and crew only the episodes that they're given. Writers and showrunners see every secret."
      </p>
      <footer>
        <button class="primary">"Invite"</button>
        <button type="button" on.click={on.close()}>"Cancel"</button>
      </footer>
    </form>
  </dialog.Dialog>
}
