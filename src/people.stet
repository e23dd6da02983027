// What writers and showrunners do to other people's accounts. Each can change those of a lower
// rank, and showrunners can also demote or disable each other. Nobody can change their own, so a
// showrunner is always left.
//
// Nothing here sets a password or an address, since whoever can do that can sign in as anyone, and
// read what's private to them. People choose their own passwords, by a link that's mailed to them.
import calls
import server/backend { After, Staff, Tx }
import server/members
import server/password_reset
import ../share/naming
import ../share/posts { Duties }
import ./account { UserName }
import ./account_mail
import ./roles { Role }
import ./state { database, State }

// If the role went to whoever joined first, a stranger could take over a new server. If no admin
// can sign in, a new ADMIN_EMAIL adds another, who can then disable the old ones.
pub fn add_first_admin() {
  members.add_admin_from_env_with(
    "ADMIN_EMAIL",
    "ADMIN_PASSWORD",
    database,
    Role.showrunner.rank(),
    (draft, admin) => { draft.state.names.insert(admin.id, "Showrunner") },
  )
}

pub data Person {
  key id: Text,
  name: UserName,
  email: Text,
  role: Role,
  duties: Duties?,  // Only crew have these.
  is_invited: Bool,
  is_disabled: Bool,
  may_change: Bool,
}

export query list(staff: Staff) -> List<Person> {
  database.members().list().items.map(member => Person {
    id: member.id,
    name: database.state().names.get(member.id) else panic("every account has a name"),
    email: member.name,
    role: database.state().role_of(member.id, member.role),
    duties: database.state().post_of(staff, member.id).map(post => post.duties()),
    is_invited: member.invited,
    is_disabled: member.disabled,
    may_change: member.role < staff.role
      or (member.role == staff.role
        and staff.role >= Role.showrunner.rank()
        and member.id != staff.id),
  })
}

// Adds a member, and mails them a link. Until they've used it, inviting them again sends a new one.
// Checking the mail settings needs a port, which a transaction can't use. So this returns `After`,
// and Invitation's `save` is the transaction.
export mutation invite(_: Staff, name: UserName, email: Text, role: Role) -> After<Invitation, ()> {
  account_mail.check_can_send()
  After(Invitation { name, email, role })
}

data Invitation { name: UserName, email: Text, role: Role }

Invitation is backend.Change {
  fn save(self, staff: Staff, edit db: State, edit tx: Tx) {
    if @role.writes() { roles.check_is_showrunner(staff.role) }

    // `invite` would refuse one that this writer doesn't outrank, without saying whose it is.
    if tx.members.by_name(@email) is some(holder) and holder.invited and holder.role >= staff.role {
      check_is_called(db, holder.id, @name)
    }

    member = password_reset.invite(edit tx, @email, members.as_staff(staff), database)
    check_is_called(db, member.id, @name)
    changes_role = db.names.has(member.id) and db.role_of(member.id, member.role) != @role
    if changes_role { roles.check_is_showrunner(staff.role) }
    members.set_role(edit tx, member.id, @role.rank(), members.as_staff(staff), database)
    db.names.put(member.id, @name)
    fit_to_role(staff, edit db, member.id, @role)
  }
}

// Two people may share an address, such as their agent's, but an account has to stay one person's.
fn check_is_called(db: State, id: Str, name: Str) {
  saved = db.names.get(id) else return
  if naming.key(saved) != naming.key(name) {
    fail calls.invalid(
      "{saved} has been invited at that address. Use another, or withdraw that invitation first.",
      field: "email",
    )
  }
}

// Only an actor has parts, and only crew have a post.
fn fit_to_role(staff: Staff, edit db: State, id: Str, role: Role) {
  if role is not :actor { db.take_parts_from(staff, id) }
  if role is :crew { db.add_to_crew(staff, id) } else { db.remove_from_crew(staff, id) }
}

// Removes someone who hasn't accepted, which ends their link and frees their address.
export mutation withdraw(staff: Staff, edit db: State, edit tx: Tx, id: Text) {
  claim if succeeds { db.gives_nothing_to(id) }

  members.withdraw_invitation(edit tx, id, members.as_staff(staff), database)
  db.forget_name(staff, id)
  db.take_parts_from(staff, id)
  db.remove_from_crew(staff, id)
}

export mutation set_role(staff: Staff, edit db: State, edit tx: Tx, id: Text, role: Role) {
  claim if succeeds and role is :actor | :crew and (old tx).members.get(id) is some(member) {
    member.role < Role.writer.rank() or member.invited or db.is_on_every_list(id)
  }

  claim if succeeds and not (role is :crew and (old db).is_crew(id)) { db.gives_nothing_to(id) }

  roles.check_is_showrunner(staff.role)
  was_writing =
    tx.members.get(id) is some(member) and member.role >= Role.writer.rank() and not member.invited
  if was_writing and not role.writes() { db.list_former_writer(staff, tx, id) }
  members.set_role(edit tx, id, role.rank(), members.as_staff(staff), database)
  fit_to_role(staff, edit db, id, role)
}

// For someone who has left. They can't sign in, and they lose their parts, or their episodes and
// clearances.
export mutation set_disabled(
  staff: Staff,
  edit db: State,
  edit tx: Tx,
  id: Text,
  is_disabled: Bool,
) {
  claim if succeeds and (is_disabled or (old db).gives_nothing_to(id)) { db.gives_nothing_to(id) }

  if is_disabled {
    members.disable(edit tx, id, members.as_staff(staff), database)
    db.take_parts_from(staff, id)
    db.take_access_from(staff, id)
  } else {
    members.enable(edit tx, id, members.as_staff(staff), database)
  }
}
