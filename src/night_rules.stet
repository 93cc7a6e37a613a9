// What `State.rules` asks of a change to a night. The mutations make their own checks, so that one
// slip can't get into both.
import time { Date }
import unicode
import ./change_specs { is_as_ordered, only_revises, starts_only_offers }
import ./dish { Dish }
import ./line_specs { nights_obey_rules }
import ./night { Night }
import ./night_specs { has_same_orders, spares_others }
import ./riad_time
import ./state { State }

// Tests each night that has changed, as it was and as it is now.
pub fn all_changed_nights(
  before: State,
  after: State,
  rule: fn(Date, Night, Night) -> Bool,
) -> Bool {
  after.nights.all_changes(before.nights, (date, old_row, new_row) => {
    was = old_row else before.usual_night(date)
    now = new_row else after.usual_night(date)
    rule(date, was, now)
  })
}

// Whether each order in `night` is the same in `other`, apart from this guest's own.
pub fn others_orders_match(db: State, guest_id: Str, night: Night, other: Night) -> Bool {
  claim result == every pot_id: Text {
    every stay_id: Text {
      if night.order(pot_id, stay_id) > 0 and not db.is_guest_of(guest_id, stay_id) {
        other.order(pot_id, stay_id) == night.order(pot_id, stay_id)
      }
    }
  }

  night.pots.all((pot_id, pot) => pot.orders.all((stay_id, portions) => {
    db.is_guest_of(guest_id, stay_id) or other.order(pot_id, stay_id) == portions
  }))
}

// Whether each request is as it was, apart from this guest's own.
pub fn others_requests_match(before: State, after: State, guest_id: Str, date: Date) -> Bool {
  claim result == every stay_id: Text {
    before.is_guest_of(guest_id, stay_id)
      or after.saved_line(date).get(stay_id) == before.saved_line(date).get(stay_id)
  }

  (was, now) = (before.saved_line(date), after.saved_line(date))
  (was.keys() + now.keys()).all(
    id => before.is_guest_of(guest_id, id) or now.get(id) == was.get(id)
  )
}

pub fn others_keep_their_order(before: State, after: State, guest_id: Str, date: Date) -> Bool {
  before.saved_line(date).keys().filter(id => not before.is_guest_of(guest_id, id))
    == after.saved_line(date).keys().filter(id => not before.is_guest_of(guest_id, id))
}

pub fn changes_one_party(was: Night, now: Night) -> Bool {
  claim every stay_id: Text {
    if spares_others(was, now, stay_id) { result }
  }

  claim if has_same_orders(was, now) { result }

  changed = parties_changed(was, now)
  first = changed.first() else return true
  changed.all(stay_id => stay_id == first)
}

pub fn spares_those_staying(db: State, date: Date, was: Night, now: Night) -> Bool {
  claim if has_same_orders(was, now) { result }
  claim every stay_id: Text {
    if spares_others(was, now, stay_id) and db.people_staying(stay_id, date) == 0 { result }
  }

  parties_changed(was, now).all(stay_id => db.people_staying(stay_id, date) == 0)
}

// A party may be listed more than once.
fn parties_changed(was: Night, now: Night) -> List<Text> {
  claim every stay_id in result { not keeps_places(was, now, stay_id) }
  claim every stay_id: Text { keeps_places(was, now, stay_id) or result.has(stay_id) }

  (parties_in(was) + parties_in(now)).filter(stay_id => not has_same_places(was, now, stay_id))
}

fn parties_in(night: Night) -> List<Text> {
  claim every pot_id: Text {
    every stay_id: Text { night.order(pot_id, stay_id) == 0 or result.has(stay_id) }
  }

  night.pots.values().flat_map(pot => pot.orders.keys())
}

fn has_same_places(was: Night, now: Night, stay_id: Str) -> Bool {
  claim result == keeps_places(was, now, stay_id)

  was.pots.all((id, pot) => pot.portions_for(stay_id) == now.order(id, stay_id))
    and now.pots.all((id, pot) => pot.portions_for(stay_id) == was.order(id, stay_id))
}

spec fn keeps_places(was: Night, now: Night, stay_id: Str) -> Bool {
  opaque

  every pot_id: Text { now.order(pot_id, stay_id) == was.order(pot_id, stay_id) }
}

pub fn all_keep_dishes(before: State, after: State) -> Bool {
  claim every is_host: Bool {
    if nights_obey_rules(before, after, is_host) { result }
  }

  all_changed_nights(before, after, (_, was, now) => keeps_dishes(was, now))
}

pub fn all_follow_menu(before: State, after: State, is_host: Bool) -> Bool {
  claim if nights_obey_rules(before, after, is_host) { result }

  all_changed_nights(before, after, (_, was, now) => follows_menu(after, is_host, was, now))
}

pub fn all_new_orders_fit(before: State, after: State) -> Bool {
  claim every is_host: Bool {
    if nights_obey_rules(before, after, is_host) { result }
  }

  all_changed_nights(before, after, (date, was, now) => new_orders_fit(after, date, was, now))
}

pub fn all_spare_those_out(before: State, after: State) -> Bool {
  claim every is_host: Bool {
    if nights_obey_rules(before, after, is_host) { result }
  }

  all_changed_nights(before, after, (date, was, now) => spares_those_out(after, date, was, now))
}

pub fn keeps_dishes(was: Night, now: Night) -> Bool {
  now.pots.all((id, pot) => {
    earlier = was.pots.get(id) else return true
    pot.dish_id == earlier.dish_id
      and pot.dish.name == earlier.dish.name
      and pot.dish.is_vegetarian == earlier.dish.is_vegetarian
  })
}

// Whether each new pot has an offered dish, just as the menu gives it. A pot that was on keeps its
// size and description, unless the host brings it into line with the menu.
pub fn follows_menu(db: State, is_host: Bool, was: Night, now: Night) -> Bool {
  claim if identical(was.pots, now.pots) { result }
  claim if starts_only_offers(db, was, now) or (is_host and only_revises(db, was, now)) { result }

  now.pots.all((id, pot) => {
    entry = db.dishes.get(pot.dish_id)
    match was.pots.get(id) {
      some(earlier) => pot.dish == earlier.dish or (is_host and entry?.dish == pot.dish)
      none => entry is some(offer) and offer.is_offered and offer.dish == pot.dish
    }
  })
}

// Whether each pot that has this name, tonight or later, is a pot of this dish.
pub fn owns_name(db: State, dish_id: Str, name: Str, now: Moment) -> Bool {
  db.nights_from_today(now).all(date => db.night(date).pots.all((_, pot) => {
    pot.dish_id == dish_id or unicode.name_key(pot.dish.name) != unicode.name_key(name)
  }))
}

// Whether `dish` has the name and the vegetarian mark of each of its pots, tonight or later, or
// else those that the menu gave it already. Those can differ if the clock has been set back a day.
pub fn stays_as_ordered(db: State, dish_id: Str, dish: Dish, now: Moment) -> Bool {
  claim result == is_as_ordered(db, dish_id, dish, now)

  is_same = db.dishes.get(dish_id) is some(was)
    and was.dish.name == dish.name
    and was.dish.is_vegetarian == dish.is_vegetarian
  is_same or db.nights_from_today(now).all(date => db.night(date).pots.all((_, pot) => {
    pot.dish_id != dish_id
      or (pot.dish.name == dish.name and pot.dish.is_vegetarian == dish.is_vegetarian)
  }))
}

// Whether the menu, the stays and the number of pots are all as they were.
pub fn is_same_riad(before: State, after: State) -> Bool {
  after.dishes.all_changes(before.dishes, (_, _, _) => false)
    and after.stays.all_changes(before.stays, (_, _, _) => false)
    and after.parties.all_changes(before.parties, (_, _, _) => false)
    and after.usual_pot_count == before.usual_pot_count
    and after.past_counts.all_changes(before.past_counts, (_, _, _) => false)
    and all_changed_nights(before, after, (_, was, now) => has_same_count(was, now))
}

fn has_same_count(was: Night, now: Night) -> Bool {
  now.pot_count == was.pot_count and now.has_own_count == was.has_own_count
}

// Whether each party that has ordered more is staying that night, with a person for each portion.
pub fn new_orders_fit(db: State, date: Date, was: Night, now: Night) -> Bool {
  now.pots.all((_, pot) => pot.orders.all((stay_id, _) => {
    portions = now.portions_for(stay_id)
    portions <= was.portions_for(stay_id) or portions <= db.people_staying(stay_id, date)
  }))
}

// Whether no party that has got more portions is eating out that night.
pub fn spares_those_out(db: State, date: Date, was: Night, now: Night) -> Bool {
  now.pots.all((_, pot) => pot.orders.all((stay_id, _) => {
    now.portions_for(stay_id) <= was.portions_for(stay_id) or not db.is_eating_out(stay_id, date)
  }))
}

pub fn stay_covers_nights_out(db: State, stay_id: Str) -> Bool {
  dates = db.nights_out.get(stay_id) else return true
  db.stays.get(stay_id) is some(booked) and dates.all(date => booked.includes(date))
}

// Whether a party has a person for each portion on every night that can still be changed.
pub fn stay_covers_orders(db: State, stay_id: Str, now: Moment) -> Bool {
  db.nights_from_today(now).all(date => {
    night = db.open_night(date, now) else return true
    night.portions_for(stay_id) <= db.people_staying(stay_id, date)
  })
}

// Whether each closed night that has no row keeps its number of pots.
pub fn keeps_past_counts(before: State, after: State, now: Moment) -> Bool {
  last = riad_time.last_closed(now)
  after.past_counts.all_changes(before.past_counts, (day, _, _) => day >= last.day_number())
    and after.usual_night(last).pot_count == before.usual_night(last).pot_count
}
