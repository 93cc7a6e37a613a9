// What `State.rules` asks of a change to a night. The mutations don't use these, so that one slip
// can't get into both.
import time { Date }
import ./night { Night }
import ./state { State }

// Tests each night that has changed, as it was and as it is now.
pub fn all_changed_nights(
  before: State,
  after: State,
  rule: fn(Date, Night, Night) -> Bool,
) -> Bool {
  after.nights.all_changes(
    before.nights,
    (date, _, _) => rule(date, before.night(date), after.night(date)),
  )
}

// Whether each order in `night` is the same in `other`, apart from this guest's own.
pub fn others_orders_match(db: State, guest_id: Str, night: Night, other: Night) -> Bool {
  night.pots.all((pot_id, pot) => pot.orders.all((stay_id, portions) => {
    db.is_guest_of(guest_id, stay_id) or other.order(pot_id, stay_id) == portions
  }))
}

pub fn keeps_dishes(was: Night, now: Night) -> Bool {
  now.pots.all((id, pot) => {
    earlier = was.pots.get(id) else return true
    pot.dish_id == earlier.dish_id
      and pot.dish.name == earlier.dish.name
      and pot.dish.is_vegetarian == earlier.dish.is_vegetarian
  })
}

// Whether each party that has ordered more is staying that night, with a person for each portion.
pub fn new_orders_fit(db: State, date: Date, was: Night, now: Night) -> Bool {
  now.pots.all((_, pot) => pot.orders.all((stay_id, _) => {
    portions = now.portions_for(stay_id)
    portions <= was.portions_for(stay_id) or portions <= db.people_staying(stay_id, date)
  }))
}

// Whether a party has a person for each portion on every night that can still be changed.
pub fn stay_covers_orders(db: State, stay_id: Str, now: Moment) -> Bool {
  db.nights_from_today(now).all(date => {
    night = db.open_night(date, now) else return true
    night.portions_for(stay_id) <= db.people_staying(stay_id, date)
  })
}
