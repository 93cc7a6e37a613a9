// Signing in, and a user's own account.
import calls
import server/backend { Password, Session, User }
import server/private_rows
import ./access
import ./roles { Role }
import ./state { database, State }

pub type UserName = state.UserName

// A guest goes by the name on their newest stay, or by "" if they have none. They're never shown
// their row in `names`, where earlier releases may have saved another party's name.
pub fn name_of(db: State, viewer: User, user_id: Str, role: Role) -> Text {
  if role is not :guest and db.names.get(user_id) is some(name) { return name }
  stay_id = db.newest_stay_of(user_id) else return ""
  access.party(db, viewer.id, viewer.role, stay_id).name
}

pub data Me { name: Text, role: Role }

export query me(user: User, db: State) -> Me {
  claim if succeeds and user.role == Role.guest.rank() {
    result.name == "" or any stay_id: Text { is_own_party(db, user.id, stay_id, result.name) }
  }

  role = roles.with_rank(user.role)
  Me { name: name_of(db, user, user.id, role), role }
}

spec fn is_own_party(db: State, user_id: Str, stay_id: Str, name: Str) -> Bool {
  db.stays.row(stay_id)?.guest_id == user_id
    and db.parties.row(stay_id)?.read(private_rows.read_as(stay_id))?.name == name
}

// Dinner is for the riad's guests, so the host invites everyone. The page never calls this. It
// stays, with its parameters, so that a call to join is told why it's refused.
export mutation join(
  edit _session: Session,
  name: UserName,
  email: Text,
  password: Password,
  code: Text?,
) by anyone {
  safe to repeat

  _ = (name, email, password, code)
  fail calls.forbidden("You need an invitation to join.")
}

export mutation sign_in(edit session: Session, email: Text, password: Password) by anyone {
  safe to repeat

  backend.sign_in(edit session, email, password, database)
}

export mutation change_password(
  edit session: Session,
  user: User,
  old_password: Password,
  new_password: Password,
) {
  backend.change_password(edit session, user, old_password, new_password, database, (_, _) => {})
}
