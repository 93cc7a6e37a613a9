// The words that claims about telling a party are made in, whether of a dish's new description or
// of a seat from the waiting list. None of this runs.
import time { Date }
import ./line { Seat }
import ./riad_time
import ./state { State }

// Whether a party has portions of this dish on this night of their stay, which is tonight or later.
pub spec fn will_eat(db: State, dish_id: Str, stay_id: Str, date: Date, now: Moment) -> Bool {
  riad_time.today(now) <= date and has_dinner_of(db, dish_id, stay_id, date)
}

pub spec fn has_dinner_of(db: State, dish_id: Str, stay_id: Str, date: Date) -> Bool {
  db.people_staying(stay_id, date) > 0
    and db.nights.row(date) is some(night)
    and any _, pot in night.pots { pot.dish_id == dish_id and pot.orders.has(stay_id) }
}

// Whether these are just the nights on which the party will eat this dish.
pub spec fn are_its_nights(
  db: State,
  dish_id: Str,
  stay_id: Str,
  nights: [Date],
  now: Moment,
) -> Bool {
  every date: Date {
    nights.has(date) == will_eat(db, dish_id, stay_id, date, now)
  }
}

// Whether the dish's notice has this description, and lists just the parties that will eat it, each
// with just its own nights. It says to mail those that have an account, if mail can be sent.
pub spec fn has_notice(db: State, id: Str, description: Str, can_mail: Bool, now: Moment) -> Bool {
  notice = db.notices.row(id) else return false
  notice.description == description and every stay_id: Text {
    match notice.parties.get(stay_id) {
      none => are_its_nights(db, id, stay_id, [], now)
      some(telling) => not telling.nights.is_empty()
        and are_its_nights(db, id, stay_id, telling.nights, now)
        and telling.is_mailed == (can_mail and db.stays.row(stay_id)?.guest_id is not none)
    }
  }
}

// What the cook's sheet has of a seat's dish for its party, in all of that night's pots. It's 0 if
// their stay no longer has that night.
pub spec fn portions_to_tell(db: State, seat: Seat) -> Int {
  if db.people_staying(seat.stay_id, seat.date) == 0 { return 0 }
  db.saved_night(seat.date).pots.values().sum(pot => {
    if pot.dish_id == seat.dish.dish_id { pot.orders.get(seat.stay_id) else 0 } else { 0 }
  })
}
