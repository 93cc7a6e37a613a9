// Telling a party that the line has seated it.
import format { Flat }
import time { Date }
import server/backend { Staff, Tx }
import server/jobs { Queue }
import ./access
import ./line { Seat }
import ./notice_specs { portions_to_tell }
import ./seat_mail { SeatLetters }
import ./state { State }
import ./stay { Party }

// Call this in the change that seats them.
pub fn tell(edit db: State, edit tx: Tx, seats: [Seat]) {
  claim identical(db, State { ..old db, untold_seats: db.untold_seats })

  for seat in seats {
    if db.stays.get(seat.stay_id)?.guest_id is none {
      db.untold_seats.insert(tx.new_id(), seat)
    } else {
      SeatLetters {}.add(edit tx, seat.stay_id, seat)
    }
  }
}

// What a seated party has of that dish by now, in all of the night's pots. The description is the
// latest, which a closed night's pot may not have.
pub data Dinner { portions: Int, dish_name: Text, description: Text }

// Returns none if the party has none of the dish, or no longer has the night.
pub fn dinner_for(db: State, seat: Seat) -> Dinner? {
  claim match result {
    some(dinner) => dinner.portions == portions_to_tell(db, seat) and dinner.portions > 0
    none => portions_to_tell(db, seat) == 0
  }

  (stay_id, dish_id) = (seat.stay_id, seat.dish.dish_id)
  pots = db.night(seat.date).pots.values().filter(pot => pot.dish_id == dish_id)
  portions = pots.sum(pot => pot.portions_for(stay_id))
  if portions == 0 or db.people_staying(stay_id, seat.date) == 0 { return none }
  dish = pots[0].dish
  description = db.notices.get(dish_id)?.description else dish.description
  Dinner { portions, dish_name: dish.name, description }
}

// The page is sent the dinner's fields beside the others.
pub data SeatToTell { key id: Text, name: Text, room: Text, date: Date, dinner: Flat<Dinner> }

// Those whom a host has to tell in person. A party that no longer has that dinner is left out.
export query list(host: Staff, db: State) -> List<SeatToTell> {
  claim if succeeds {
    every shown in result {
      db.untold_seats.row(shown.id) is some(seat)
        and shown.date == seat.date
        and shown.dinner.value.portions == portions_to_tell(db, seat)
        and shown.dinner.value.portions > 0
    }
  }

  claim if succeeds {
    every id: Text {
      if db.untold_seats.row(id) is some(seat) and portions_to_tell(db, seat) > 0 {
        any shown in result { shown.id == id }
      }
    }
  }

  db.untold_seats.all().to_list().filter_map(((id, seat)) => listed(db, host, id, seat))
}

// Another seat gets a row of its own, so this never dismisses one that the host hasn't seen.
export mutation dismiss(_: Staff, edit db: State, id: Text) { db.untold_seats.remove(id) }

fn listed(db: State, host: Staff, id: Str, seat: Seat) -> SeatToTell? {
  dinner = try dinner_for(db, seat)
  Party { name, room, .. } = access.party(db, host.id, host.role, seat.stay_id)
  SeatToTell { id, name, room, date: seat.date, dinner: Flat(dinner) }
}
