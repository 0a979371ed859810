// What managers do to other people's accounts. They can demote or disable each other, but not
// themselves, so a manager is always left.
//
// Nothing here sets a password or an address, since whoever can do that can sign in as anyone, and
// read what's private to them. People choose their own passwords, by a link that's mailed to them.
import calls { Seen }
import server/backend { After, Staff, Tx }
import server/members
import server/password_reset
import ./access
import ./account
import ./account { UserName }
import ./account_mail
import ./roles
import ./roles { Role }
import ./state { database, State }

// If the role went to whoever joined first, a stranger could take over a new server. If no manager
// can sign in, a new ADMIN_EMAIL adds another, who can then disable the old ones.
pub fn add_first_manager() {
  members.add_admin_from_env_with(
    "ADMIN_EMAIL",
    "ADMIN_PASSWORD",
    database,
    Role.manager.rank(),
    (draft, manager) => { draft.state.names.insert(manager.id, "Forest manager") },
  )
}

pub data Person {
  key id: Text,
  name: Text,
  email: Text,
  role: Role,
  is_invited: Bool,
  is_disabled: Bool,
  may_change: Bool,
}

export query list(staff: Staff) -> List<Person> {
  access.check_manager(staff.role)
  database.members().list().items.map(member => Person {
    id: member.id,
    name: account.name_of(database.state(), member.id),
    email: member.name,
    role: roles.with_rank(member.role),
    is_invited: member.invited,
    is_disabled: member.disabled,
    may_change: member.id != staff.id,
  })
}

// Adds a member, and mails them a link. Until they've used it, inviting them again sends a new one.
// Checking the mail settings needs a port, which a transaction can't use. So this returns `After`,
// and Invitation's `save` is the transaction.
export mutation invite(
  staff: Staff,
  name: UserName,
  email: Text,
  role: Role,
) -> After<Invitation, ()> {
  access.check_manager(staff.role)
  account_mail.check_can_send()
  After(Invitation { name, email, role })
}

data Invitation { name: UserName, email: Text, role: Role }

Invitation is backend.Change {
  fn save(self, staff: Staff, edit db: State, edit tx: Tx) {
    access.check_manager(tx.role)
    member = password_reset.invite(edit tx, @email, members.as_staff(staff), database)
    members.set_role(edit tx, member.id, @role.rank(), members.as_staff(staff), database)
    db.names.put(member.id, @name)
  }
}

// What a manager's decision about an account depends on. The name is left out, or else someone
// could keep changing theirs to avoid being disabled.
pub data Account { id: Text, role: Role, is_disabled: Bool }

// Returns the account's id, if the caller is a manager and has seen it as it is.
fn id_to_change(tx: Tx, seen: Seen<Account>) -> Text {
  access.check_manager(tx.role)
  member = tx.members.get(seen.value.id) else fail calls.not_found("There's no such account.")
  seen.check_unchanged(
    Account { id: member.id, role: roles.with_rank(member.role), is_disabled: member.disabled },
    "Another manager has just changed this account. Have another look, and then try again.",
  )

  member.id
}

// Removes someone who hasn't accepted, which ends their link and frees their address.
export mutation withdraw(staff: Staff, edit db: State, edit tx: Tx, seen: Seen<Account>) {
  id = id_to_change(tx, seen)
  members.withdraw_invitation(edit tx, id, members.as_staff(staff), database)
  db.names.remove(id)
}

export mutation set_role(
  staff: Staff,
  edit _db: State,
  edit tx: Tx,
  seen: Seen<Account>,
  role: Role,
) {
  id = id_to_change(tx, seen)
  members.set_role(edit tx, id, role.rank(), members.as_staff(staff), database)
}

// For someone who has left. They're signed out and can't sign in, and their rows stay.
export mutation set_disabled(
  staff: Staff,
  edit _db: State,
  edit tx: Tx,
  seen: Seen<Account>,
  is_disabled: Bool,
) {
  id = id_to_change(tx, seen)
  if is_disabled {
    members.disable(edit tx, id, members.as_staff(staff), database)
  } else {
    members.enable(edit tx, id, members.as_staff(staff), database)
  }
}
