// Telling a party that the line has seated it.
import time { Date }
import server/backend { Staff, Tx }
import server/jobs { Queue }
import ./access
import ./line { Seat }
import ./notice_specs { portions_to_tell }
import ./seat_mail { SeatLetters }
import ./state { State }

// Call this in the change that seats them.
pub fn tell(edit db: State, edit tx: Tx, seats: [Seat]) {
  claim identical(db, State { ..old db, untold_seats: db.untold_seats })

  for seat in seats {
    if db.stays.get(seat.stay_id)?.guest_id is none {
      db.untold_seats.insert(tx.new_id(), seat)
    } else {
      SeatLetters {}.add(edit tx, seat.stay_id, seat)
    }
  }
}

pub data SeatToTell {
  key id: Text,
  name: Text,
  room: Text,
  date: Date,
  portions: Int,
  dish_name: Text,
  description: Text,
}

// Those whom a host has to tell in person. A party that no longer has that dinner is left out.
export query list(host: Staff, db: State) -> List<SeatToTell> {
  claim if succeeds {
    every shown in result {
      db.untold_seats.row(shown.id) is some(seat)
        and shown.date == seat.date
        and shown.portions == portions_to_tell(db, seat)
        and shown.portions > 0
    }
  }

  claim if succeeds {
    every id: Text {
      if db.untold_seats.row(id) is some(seat) and portions_to_tell(db, seat) > 0 {
        any shown in result { shown.id == id }
      }
    }
  }

  db.untold_seats.all()
    .to_list()
    .filter(((_, seat)) => still_has(db, seat))
    .map(((id, seat)) => listed(db, host, id, seat))
}

// A seat's row is never edited, so its id says all that the host saw.
export mutation dismiss(_: Staff, edit db: State, id: Text) { db.untold_seats.remove(id) }

fn still_has(db: State, seat: Seat) -> Bool {
  db.people_staying(seat.stay_id, seat.date) > 0
    and db.night(seat.date).parties_having(seat.dish.dish_id).has(seat.stay_id)
}

fn listed(db: State, host: Staff, id: Str, seat: Seat) -> SeatToTell {
  Seat { stay_id, date, portions, dish } = seat
  party = access.party(db, host.id, host.role, stay_id)
  description = db.notices.get(dish.dish_id)?.description else dish.description
  SeatToTell {
    id,
    name: party.name,
    room: party.room,
    date,
    portions,
    dish_name: dish.name,
    description,
  }
}
