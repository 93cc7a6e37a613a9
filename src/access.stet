// Who may see and do what. An export that takes `Staff` is for hosts alone. The others get their
// rows from these functions, and don't test the user themselves.
import calls
import server/backend { User }
import server/private_rows
import ./roles { Role }
import ./state { State }
import ./stay { Note, Party, Stay }

pub fn is_host(user: User) -> Bool { user.role >= Role.host.rank() }

pub fn check_works_here(user: User) {
  if user.role < Role.cook.rank() {
    fail calls.forbidden("Only the cook and the host can see the kitchen.")
  }
}

pub fn own_stays(db: State, user: User) -> List<(Text, Stay)> {
  db.stays.all_with_key(it => it.guest, user.id).map(row => (row.key(), row.value()))
}

// Returns a stay whose dinners the user may see and order.
pub fn stay(db: State, user_id: Str, rank: Int, stay_id: Str) -> Stay {
  claim succeeds
    == (db.stays.row(stay_id) is some(row)
      and (rank >= Role.host.rank() or row.guest_id == user_id))

  may_order = rank >= Role.host.rank() or db.is_guest_of(user_id, stay_id)
  if may_order and db.stays.get(stay_id) is some(booked) { return booked }
  fail calls.not_found("That stay can't be found. It may have been canceled.")
}

pub fn party(db: State, user_id: Str, rank: Int, stay_id: Str) -> Party {
  reader = reader_for(db, user_id, rank, stay_id)
  stored = db.parties.get(stay_id) else fail calls.not_found()
  stored.read(reader) else panic("a party's owner is its stay")
}

pub fn note(db: State, user_id: Str, rank: Int, stay_id: Str) -> Note {
  reader = reader_for(db, user_id, rank, stay_id)
  stored = db.notes.get(stay_id) else return ""
  stored.read(reader) else panic("a note's owner is its stay")
}

// This is the only way to read a party's name, room, address or note.
pub fn reader_for(db: State, user_id: Str, rank: Int, stay_id: Str) -> private_rows.Reader {
  claim succeeds
    == (rank >= Role.cook.rank()
      or (db.stays.row(stay_id) is some(row) and row.guest_id == user_id))

  if rank < Role.cook.rank() and not db.is_guest_of(user_id, stay_id) { fail calls.not_found() }
  private_rows.read_as(stay_id)
}
