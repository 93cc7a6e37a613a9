// Proves that a guest's reads don't depend on another party's name, room, address, note or nights
// out. Each function asks, replaces or removes those, and asks again. Nothing calls this code.
import time { Date }
import server/backend { Now, User }
import server/private_rows { Private }
import ./dinner
import ./roles { Role }
import ./state { State }
import ./stay { Note, Party }

pub data Secrets {
  stay_id: Text,
  party: Private<Party>?,
  note: Private<Note>?,
  nights_out: Set<Date>?,
}

type Outcome<T, E> = replied(T) | refused(E)

pub fn stays_keep_secrets(edit db: State, user: User, now: Now, other: Secrets) -> ProofOnly<Bool>
    fails nothing {
  claim result

  before = outcome(() => dinner.my_stays(user, db, now))
  replace_if_hidden(edit db, user, other)
  after = outcome(() => dinner.my_stays(user, db, now))
  proof_only(identical(before, after))
}

pub fn plan_keeps_secrets(
  edit db: State,
  user: User,
  now: Now,
  stay_id: Text,
  other: Secrets,
) -> ProofOnly<Bool> fails nothing {
  claim result

  before = outcome(() => dinner.plan(user, db, now, stay_id))
  replace_if_hidden(edit db, user, other)
  after = outcome(() => dinner.plan(user, db, now, stay_id))
  proof_only(identical(before, after))
}

pub fn menu_keeps_secrets(
  edit db: State,
  user: User,
  now: Now,
  stay_id: Text,
  wanted: Date?,
  other: Secrets,
) -> ProofOnly<Bool> fails nothing {
  claim result

  before = outcome(() => dinner.night_menu(user, db, now, stay_id, wanted))
  replace_if_hidden(edit db, user, other)
  after = outcome(() => dinner.night_menu(user, db, now, stay_id, wanted))
  proof_only(identical(before, after))
}

// This doesn't ask access.stet, or a mistake there would change the rule along with the code.
fn replace_if_hidden(edit db: State, user: User, other: Secrets) {
  id = other.stay_id
  if user.role != Role.guest.rank() or db.stays.get(id)?.guest_id == user.id { return }
  if other.party is some(row) { db.parties.put(id, row) } else { db.parties.remove(id) }
  if other.note is some(row) { db.notes.put(id, row) } else { db.notes.remove(id) }
  if other.nights_out is some(row) { db.nights_out.put(id, row) } else { db.nights_out.remove(id) }
}

fn outcome<T, E>(ask: fn() -> T fails E) -> Outcome<T, E> {
  :replied(ask() catch refusal { return :refused(refusal) })
}
