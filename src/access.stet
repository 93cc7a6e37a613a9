// Who may see and do what. An export that takes `Staff` is for hosts alone. The others get their
// rows from these functions, and don't test the user themselves.
import calls
import server/private_rows
import ./roles { Role }
import ./state { State }
import ./stay { Party }

// This is the only way to read a party's name, room or address.
pub fn party(db: State, user_id: Str, rank: Int, stay_id: Str) -> Party {
  claim if succeeds { rank >= Role.cook.rank() or db.is_guest_of(user_id, stay_id) }

  if rank < Role.cook.rank() and not db.is_guest_of(user_id, stay_id) { fail calls.not_found() }
  stored = db.parties.get(stay_id) else fail calls.not_found()
  stored.read(private_rows.read_as(stay_id)) else panic("a party's owner is its stay")
}
