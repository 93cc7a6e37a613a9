// Starting, joining and leaving pots. Changes take effect one at a time, so of two guests who claim
// the last pot together, the second finds it taken.
import calls { Seen }
import time { Date }
import server/backend { Tx }
import ./access
import ./change_specs { sets_eating_out, starts_only_offers }
import ./dish { Description, Portions }
import ./dish_rules { follows_menu, keeps_dishes }
import ./eating_out_rules { spares_those_out }
import ./line_specs { nights_obey_rules }
import ./menu { MenuDish }
import ./night { Night, Refusal }
import ./night_specs { gains, gains_only_as_read, has_moved, sets_one_order, spares_others, was_on }
import ./offer_specs { fits_instead, is_on_offer, may_order }
import ./offers
import ./order_rules { others_orders_match }
import ./riad_time
import ./state { State }

// A party's portions of one pot, which are 0 if they aren't in it.
pub data Order { pot_id: Text, portions: Int }

// Someone may have just started the same dish, and then the party joins them if there's room.
export mutation start(
  edit db: State,
  edit tx: Tx,
  stay_id: Text,
  date: Date,
  seen: Seen<MenuDish>,
  portions: Portions,
) {
  claim db.nights.differs_only_at(old db.nights, date)
  claim if succeeds {
    (was, saved) = ((old db).saved_night(date), db.saved_night(date))
    gains(was, saved, stay_id, seen.value.id, portions)
      and saved.portions_for(stay_id) == was.portions_for(stay_id) + portions
      and sets_eating_out(old db, db, stay_id, date, false)
  }

  var night = night_to_change(db, tx, stay_id, date)
  pot_id = new_pot_id(edit tx, night)
  chosen = offers.still_offered(db, seen)
  night.choose(pot_id, chosen.id, chosen.dish, stay_id, portions) catch why { fail explain(why) }
  save(edit db, stay_id, date, night)
}

// Joins a pot, or changes how much of it the party wants. To take more, they must have been shown
// its description, which may warn of an allergen.
export mutation set_portions(
  edit db: State,
  edit tx: Tx,
  stay_id: Text,
  date: Date,
  seen: Seen<Order>,
  described: Seen<Description>,
  portions: Portions,
) {
  claim db.nights.differs_only_at(old db.nights, date)
  claim if succeeds {
    (was, saved) = ((old db).saved_night(date), db.saved_night(date))
    sets_one_order(was, saved, stay_id, seen.value.pot_id, portions)
      and gains_only_as_read(was, saved, stay_id, described.value)
      and sets_eating_out(old db, db, stay_id, date, false)
  }

  var night = night_to_change(db, tx, stay_id, date)
  check_unchanged(seen, night, stay_id)
  if portions > seen.value.portions and night.pots.get(seen.value.pot_id) is some(pot) {
    message = "Its description has just changed. Read the new one, and then try again."
    described.check_unchanged(pot.dish.description, message)
  }

  night.set_order(seen.value.pot_id, stay_id, portions) catch why { fail explain(why) }
  prove night.portions_for(stay_id) > 0
  save(edit db, stay_id, date, night)
}

export mutation leave(edit db: State, edit tx: Tx, stay_id: Text, date: Date, seen: Seen<Order>) {
  claim db.nights.differs_only_at(old db.nights, date)
  claim if succeeds {
    (was, saved) = ((old db).saved_night(date), db.saved_night(date))
    sets_one_order(was, saved, stay_id, seen.value.pot_id, 0)
  }

  var night = night_to_change(db, tx, stay_id, date)
  check_unchanged(seen, night, stay_id)
  night.leave(seen.value.pot_id, stay_id)
  save(edit db, stay_id, date, night)
}

// Moves an order to another dish in one step, so that a party who is refused keeps their dinner.
export mutation switch(
  edit db: State,
  edit tx: Tx,
  stay_id: Text,
  date: Date,
  seen: Seen<Order>,
  to: Seen<MenuDish>,
) {
  spec was = (old db).saved_night(date)
  claim db.nights.differs_only_at(old db.nights, date)
  claim if succeeds {
    has_moved(was, db.saved_night(date), stay_id, seen.value.pot_id, to.value.id)
  }

  // It accepts each switch that the menu offers.
  claim if may_order(old db, old tx.user_id, old tx.role, stay_id)
      and (old db).people_staying(stay_id, date) > 0
      and riad_time.is_open(date, old tx.now)
      and seen.value.portions == was.order(seen.value.pot_id, stay_id)
      and is_on_offer(old db, to.value)
      and fits_instead(was, seen.value.pot_id, stay_id, to.value) {
    succeeds
  }

  var night = night_to_change(db, tx, stay_id, date)
  pot_id = new_pot_id(edit tx, night)
  check_unchanged(seen, night, stay_id)
  chosen = offers.still_offered(db, to)
  portions = Portions.of(seen.value.portions) else fail calls.invalid("You aren't in that pot.")
  move_order(edit night, stay_id, seen.value.pot_id, pot_id, chosen, portions)
  save(edit db, stay_id, date, night)
}

fn move_order(
  edit night: Night,
  stay_id: Str,
  pot_id: Str,
  new_id: Str,
  to: MenuDish,
  portions: Portions,
) {
  proved require night.order(pot_id, stay_id) == portions and not night.pots.has(new_id)
  claim if succeeds { has_moved(old night, night, stay_id, pot_id, to.id) }
  claim spares_others(old night, night, stay_id)
  claim every id, pot in night.pots {
    if id == new_id {
      pot.dish_id == to.id and pot.dish == to.dish
    } else {
      was_on(old night, id, pot)
    }
  }

  night.leave(pot_id, stay_id)
  night.choose(new_id, to.id, to.dish, stay_id, portions) catch why { fail explain(why) }
}

pub fn night_to_change(db: State, tx: Tx, stay_id: Str, date: Date) -> Night {
  booked = access.stay(db, tx.user_id, tx.role, stay_id)
  if not booked.includes(date) { fail calls.invalid("That night isn't part of this stay.") }
  riad_time.check_open(date, tx.now)
  db.night(date)
}

// A freed pot's id isn't used again, so a join that arrives late can't land in another dish.
fn new_pot_id(edit tx: Tx, night: Night) -> Text {
  id = tx.new_id()
  if night.pots.has(id) { panic("a new id is in use") }
  id
}

fn check_unchanged(seen: Seen<Order>, night: Night, stay_id: Str) {
  pot_id = seen.value.pot_id
  seen.check_unchanged(Order { pot_id, portions: night.order(pot_id, stay_id) })
}

pub fn save(edit db: State, stay_id: Str, date: Date, night: Night) {
  proved require spares_others(db.saved_night(date), night, stay_id)
  proved require starts_only_offers(db, db.saved_night(date), night)

  // Several of the rules follow from those. Saying so here spares each caller's proof a long
  // search.
  spec was = (old db).saved_night(date)
  claim keeps_dishes(was, night)
  claim every is_host: Bool { follows_menu(db, is_host, was, night) }
  claim every guest_id: Text {
    if (old db).is_guest_of(guest_id, stay_id) {
      others_orders_match(old db, guest_id, was, night)
        and others_orders_match(old db, guest_id, night, was)
    }
  }

  claim if succeeds and night.portions_for(stay_id) > 0 {
    sets_eating_out(old db, db, stay_id, date, false)
  }

  claim if succeeds { spares_those_out(db, date, was, night) }
  claim if succeeds {
    every is_host: Bool { nights_obey_rules(old db, db, is_host) }
  }

  // A party that was cut after noon has too many portions if the clock is then set back. They can
  // still give some up.
  people = db.people_staying(stay_id, date)
  if night.portions_for(stay_id) > max(people, db.night(date).portions_for(stay_id)) {
    fail calls.invalid("There's one portion for each person, and this stay is for {people}.")
  }

  db.nights.put(date, night)
  if night.portions_for(stay_id) > 0 { db.set_eating_out(stay_id, date, false) }
  prove every id: Text {
    night.portions_for(id) <= was.portions_for(id) or not db.is_eating_out(id, date)
  }
}

fn explain(refusal: Refusal) -> calls.CallError {
  calls.invalid(match refusal {
    :no_free_pot => "There's no free pot left that night, so that dish can't go on."
    :pot_is_gone => "Everyone has left that pot, so it's no longer on."
    :too_many(0) => "That pot is full now."
    :too_many(room) => "That pot has room for only {room.with_noun("portion", "portions")}."
  })
}
