// What a host does to other people's accounts. Hosts can demote or disable each other. Nobody can
// change their own account, so a host is always left.
//
// Nothing here sets a password or an address, since whoever can do that can sign in as anyone, and
// read what's private to them. People choose their own passwords, by a link that's mailed to them.
import calls
import fields
import server/backend { After, Staff, Tx, User }
import server/members
import server/password_reset
import ./account
import ./account { UserName }
import ./mail_settings
import ./roles
import ./roles { Role }
import ./state { database, State }

// Only a host can invite anyone, so the first one comes from the server's settings. If no host
// can sign in, a new ADMIN_EMAIL adds another, who can then disable the old ones.
pub fn add_first_host() {
  members.add_admin_from_env_with(
    "ADMIN_EMAIL",
    "ADMIN_PASSWORD",
    database,
    Role.host.rank(),
    (draft, host) => { draft.state.names.insert(host.id, "Host") },
  )
}

pub data Person {
  key id: Text,
  name: Text,
  email: Text,
  role: Role,
  is_invited: Bool,
  is_disabled: Bool,
  may_change: Bool,
}

pub Person is fields.Fields

export query list(staff: Staff) -> List<Person> {
  database.members().list().items.map(member => Person {
    id: member.id,
    name: listed_name(database.state(), staff, member),
    email: member.name,
    role: roles.with_rank(member.role),
    is_invited: member.invited,
    is_disabled: member.disabled,
    may_change: member.id != staff.id,
  })
}

// A guest who has no stay is listed by the name that they were invited with, if there was one.
fn listed_name(db: State, staff: Staff, member: members.Member) -> Text {
  name = account.name_of(db, User.of_staff(staff), member.id, roles.with_rank(member.role))
  if name.is_empty() { db.names.get(member.id) else "" } else { name }
}

// Adds a member and mails them a link, or gives this name and role to one who hasn't accepted yet.
// Checking the mail settings needs a port, which a transaction can't use. So this returns `After`,
// and Invitation's `save` is the transaction.
export mutation invite(_: Staff, name: UserName, email: Text, role: Role) -> After<Invitation, ()> {
  mail_settings.check_can_send()
  After(Invitation { name, email, role })
}

data Invitation { name: UserName, email: Text, role: Role }

Invitation is backend.Change {
  fn save(self, staff: Staff, edit db: State, edit tx: Tx) {
    member = password_reset.invite(edit tx, @email, members.as_staff(staff), database)
    members.set_role(edit tx, member.id, @role.rank(), members.as_staff(staff), database)
    db.names.put(member.id, @name)
  }
}

// Mails another link to someone who hasn't accepted. It takes only their id, so that a screen
// that's out of date can't bring back an old role, or an invitation that was withdrawn.
export mutation send_new_link(_: Staff, id: Text) -> After<NewLink, ()> {
  mail_settings.check_can_send()
  After(NewLink { id })
}

data NewLink { id: Text }

NewLink is backend.Change {
  fn save(self, staff: Staff, edit _db: State, edit tx: Tx) {
    member = tx.members.get(@id) else fail calls.not_found("That invitation has been withdrawn.")
    if member.disabled {
      fail calls.invalid("Their account is disabled. Enable it first.")
    }

    if not member.invited { fail calls.invalid("They've already chosen a password.") }
    _ = password_reset.invite(edit tx, member.name, members.as_staff(staff), database)
  }
}

// Removes someone who hasn't accepted, which ends their link and frees their address.
export mutation withdraw(staff: Staff, edit db: State, edit tx: Tx, id: Text) {
  if db.stays.count_by(it => it.guest, id) > 0 {
    fail calls.invalid("They have a stay. Take their address off it, or cancel it, first.")
  }

  members.withdraw_invitation(edit tx, id, members.as_staff(staff), database)
  db.names.remove(id)
}

export mutation set_role(staff: Staff, edit _db: State, edit tx: Tx, id: Text, role: Role) {
  members.set_role(edit tx, id, role.rank(), members.as_staff(staff), database)
}

// For someone who has left. They're signed out and can't sign in, and their rows stay.
export mutation set_disabled(
  staff: Staff,
  edit _db: State,
  edit tx: Tx,
  id: Text,
  is_disabled: Bool,
) {
  if is_disabled {
    members.disable(edit tx, id, members.as_staff(staff), database)
  } else {
    members.enable(edit tx, id, members.as_staff(staff), database)
  }
}
