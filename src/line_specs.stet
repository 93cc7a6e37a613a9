// The words that claims about the waiting list are made in. None of this runs.
import time { Date }
import ./dish { Dish }
import ./dish_rules { follows_menu, keeps_dishes }
import ./eating_out_rules { spares_those_out }
import ./line { Choice, Request }
import ./night { Night, Pot }
import ./night_specs { keeps_orders_of, was_on }
import ./order_rules { new_orders_fit }
import ./state { Dishes, State }

pub spec fn is_as_read(choice: Choice, dish_id: Str, dish: Dish) -> Bool {
  dish_id == choice.dish_id
    and dish.name == choice.name
    and dish.description == choice.description
    and dish.is_vegetarian == choice.is_vegetarian
}

// Whether the menu, if it still has this dish, says just what the party read.
pub spec fn menu_agrees(dishes: Dishes, choice: Choice) -> Bool {
  entry = dishes.row(choice.dish_id) else return true
  is_as_read(choice, choice.dish_id, entry.dish)
}

pub spec fn can_join(pot: Pot, choice: Choice, portions: Int) -> Bool {
  is_as_read(choice, pot.dish_id, pot.dish) and portions <= pot.room()
}

pub spec fn can_start(dishes: Dishes, night: Night, choice: Choice, portions: Int) -> Bool {
  night.pots.size < night.pot_count
    and dishes.row(choice.dish_id) is some(entry)
    and entry.is_offered
    and portions <= entry.dish.portions_per_pot
}

pub spec fn has_place(dishes: Dishes, night: Night, choice: Choice, portions: Int) -> Bool {
  menu_agrees(dishes, choice)
    and (can_start(dishes, night, choice, portions)
      or any _, pot in night.pots { can_join(pot, choice, portions) })
}

pub spec fn can_be_met(dishes: Dishes, night: Night, request: Request) -> Bool {
  opaque

  any choice in request.choices { has_place(dishes, night, choice, request.portions) }
}

// Whether the party has just this many more portions, all in one pot of the dish as they read it,
// and what they had in the other pots.
pub spec fn is_given(
  was: Night,
  night: Night,
  stay_id: Str,
  choice: Choice,
  portions: Int,
) -> Bool {
  night.portions_for(stay_id) == was.portions_for(stay_id) + portions
    and any id, pot in night.pots {
      is_as_read(choice, pot.dish_id, pot.dish) and every other: Text {
        night.order(other, stay_id)
          == was.order(other, stay_id) + if other == id { portions } else { 0 }
      }
    }
}

// Whether the party was `given` one of the dishes in its request, or else has what it had.
pub spec fn has_outcome(
  dishes: Dishes,
  was: Night,
  night: Night,
  request: Request?,
  stay_id: Str,
  given: Choice?,
) -> Bool {
  opaque

  choice = given else return keeps_orders_of(was, night, stay_id)
  request is some(asked)
    and asked.choices.has(choice)
    and menu_agrees(dishes, choice)
    and is_given(was, night, stay_id, choice, asked.portions)
}

// Whether the night has the pots that it had, and any others are of dishes that are offered.
pub spec fn only_adds_pots(dishes: Dishes, was: Night, night: Night) -> Bool {
  night.pot_count == was.pot_count
    and night.has_own_count == was.has_own_count
    and (every id, _ in was.pots { night.pots.has(id) })
    and every id, pot in night.pots {
      was_on(was, id, pot)
        or (not was.pots.has(id)
          and dishes.row(pot.dish_id) is some(entry)
          and entry.is_offered
          and entry.dish == pot.dish)
    }
}

// How many portions a party is waiting for: what it asked, or its people who have none if fewer.
pub spec fn waiting_for(db: State, date: Date, stay_id: Str) -> Int {
  request = db.saved_line(date).get(stay_id) else return 0
  hungry = db.people_staying(stay_id, date) - db.saved_night(date).portions_for(stay_id)
  max(0, min(request.portions, hungry))
}

// Those who are waiting for any, from the front of the line to the back.
pub spec fn parties_waiting(db: State, date: Date) -> [Text] {
  opaque

  db.saved_line(date).keys().filter(id => waiting_for(db, date, id) > 0)
}

// Whether this is the party's saved request, cut down to those portions. It's none if that's 0.
pub spec fn is_request_of(db: State, date: Date, stay_id: Str, found: Request?) -> Bool {
  request = found else return waiting_for(db, date, stay_id) == 0
  request.portions == waiting_for(db, date, stay_id)
    and db.saved_line(date).get(stay_id) is some(saved)
    and identical(request.choices, saved.choices)
}

// Whether every request fits its party, and none could be met.
pub spec fn is_settled(db: State, date: Date) -> Bool {
  opaque

  every stay_id, request in db.saved_line(date) {
    request.portions == waiting_for(db, date, stay_id)
      and not can_be_met(db.dishes, db.saved_night(date), request)
  }
}

// Whether the party either has the orders that it had and is still waiting for the same, or has
// been given just what it was waiting for and is out of the line. One that's eating out is given
// nothing, and is out of the line.
pub spec fn gets_only_its_request(before: State, after: State, date: Date, stay_id: Str) -> Bool {
  opaque

  (was, night) = (before.saved_night(date), after.saved_night(date))
  (portions, left) = (waiting_for(before, date, stay_id), after.saved_line(date).get(stay_id))
  if before.is_eating_out(stay_id, date) {
    return keeps_orders_of(was, night, stay_id) and left is none
  }

  (keeps_orders_of(was, night, stay_id) and is_request_of(before, date, stay_id, left))
    or (left is none
      and portions > 0
      and before.saved_line(date).get(stay_id) is some(request)
      and any choice in request.choices {
        menu_agrees(before.dishes, choice) and is_given(was, night, stay_id, choice, portions)
      })
}

pub spec fn is_served(before: State, after: State, date: Date) -> Bool {
  opaque

  is_settled(after, date)
    and only_adds_pots(before.dishes, before.saved_night(date), after.saved_night(date))
    and every stay_id: Text { gets_only_its_request(before, after, date, stay_id) }
}

pub spec fn is_untouched(before: State, after: State, date: Date) -> Bool {
  identical(after.nights.row(date), before.nights.row(date))
    and identical(after.lines.row(date), before.lines.row(date))
}

// Whether all but the nights, the lines and the seats to tell are just as they were.
pub spec fn changes_only_seating(before: State, after: State) -> Bool {
  identical(after.dishes, before.dishes)
    and identical(after.stays, before.stays)
    and identical(after.past_counts, before.past_counts)
    and after.usual_pot_count == before.usual_pot_count
    and identical(after.names, before.names)
    and identical(after.parties, before.parties)
    and identical(after.notes, before.notes)
    and identical(after.notices, before.notices)
    and identical(after.nights_out, before.nights_out)
}

// Whether all that decides who can be seated that night is as it was.
pub spec fn has_same_inputs(before: State, after: State, date: Date) -> Bool {
  (every id: Text { identical(after.dishes.row(id), before.dishes.row(id)) })
    and (every id: Text { identical(after.stays.row(id), before.stays.row(id)) })
    and identical(after.saved_night(date), before.saved_night(date))
    and identical(after.saved_line(date), before.saved_line(date))
}

// Whether no pot that serving has put on has the id of one that the change had freed.
pub spec fn has_new_ids(before: State, unserved: State, after: State, date: Date) -> Bool {
  every id, _ in after.saved_night(date).pots {
    unserved.saved_night(date).pots.has(id) or not before.saved_night(date).pots.has(id)
  }
}

// Whether the night has the number of pots that it had, and no new order of a stay that's gone.
pub spec fn keeps_count_and_canceled(unserved: State, after: State, date: Date) -> Bool {
  (then, night) = (unserved.saved_night(date), after.saved_night(date))
  night.pot_count == then.pot_count
    and night.has_own_count == then.has_own_count
    and every id: Text {
      if unserved.stays.row(id) is none { night.portions_for(id) == then.portions_for(id) }
    }
}

// Whether each night that has changed passes the four rules that seating could otherwise break.
pub spec fn nights_obey_rules(before: State, after: State, is_host: Bool) -> Bool {
  opaque

  every date: Date {
    identical(before.nights.row(date), after.nights.row(date))
      or obeys_rules(after, is_host, date, before.saved_night(date), after.saved_night(date))
  }
}

pub spec fn obeys_rules(db: State, is_host: Bool, date: Date, was: Night, night: Night) -> Bool {
  opaque

  keeps_dishes(was, night)
    and follows_menu(db, is_host, was, night)
    and new_orders_fit(db, date, was, night)
    and spares_those_out(db, date, was, night)
}

// Whether every request but this party's for this night is as it was.
pub spec fn changes_one_request(before: State, after: State, date: Date, stay_id: Str) -> Bool {
  after.lines.differs_only_at(before.lines, date) and every id: Text {
    id == stay_id or after.saved_line(date).get(id) == before.saved_line(date).get(id)
  }
}
