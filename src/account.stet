// Joining, signing in, and a user's own account.
import calls
import server/backend { Password, Session, User }
import server/private_rows
import ../share/joining { anyone_may_join }
import ./access
import ./account_mail
import ./roles { Role }
import ./state { database, State }

pub type UserName = state.UserName

// A guest goes by the name on their newest stay, or by "" if they have none. They're never shown
// their row in `names`, where earlier releases may have saved another party's name.
pub fn name_of(db: State, viewer: User, user_id: Str, role: Role) -> Text {
  if role is not :guest and db.names.get(user_id) is some(name) { return name }
  stay_id = db.newest_stay_of(user_id) else return ""
  access.party(db, viewer.id, viewer.role, stay_id).name
}

pub data Me { name: Text, role: Role }

export query me(user: User, db: State) -> Me {
  claim if succeeds and user.role == Role.guest.rank() {
    result.name == "" or any stay_id: Text { is_own_party(db, user.id, stay_id, result.name) }
  }

  role = roles.with_rank(user.role)
  Me { name: name_of(db, user, user.id, role), role }
}

spec fn is_own_party(db: State, user_id: Str, stay_id: Str, name: Str) -> Bool {
  db.stays.row(stay_id)?.guest_id == user_id
    and db.parties.row(stay_id)?.read(private_rows.read_as(stay_id))?.name == name
}

// The page calls this twice: the first call mails a code, and the second brings it. Without that, a
// stranger could take someone's address, and be given their records by staff who go by it. The
// function that's passed last runs in the transaction that adds the user. It can refuse them or
// save rows.
export mutation join(
  edit session: Session,
  name: UserName,
  email: Text,
  password: Password,
  code: Text?,
) by anyone {
  safe to repeat

  if not anyone_may_join { fail calls.forbidden("You need an invitation to join.") }
  account_mail.check_can_send()
  backend.sign_up_with_code(edit session, email, password, code, database, (draft, user) => {
    draft.state.names.insert(user.id, name)
  })
}

export mutation sign_in(edit session: Session, email: Text, password: Password) by anyone {
  safe to repeat

  backend.sign_in(edit session, email, password, database)
}

export mutation change_password(
  edit session: Session,
  user: User,
  old_password: Password,
  new_password: Password,
) {
  backend.change_password(edit session, user, old_password, new_password, database, (_, _) => {})
}
