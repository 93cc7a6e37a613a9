// Facts that the proofs about the waiting list rest on. None of this runs.
import time { Date }
import ./dish_rules { follows_menu, keeps_dishes }
import ./eating_out_rules { spares_those_out }
import ./line { Choice, Request }
import ./line_specs {
  can_be_met, changes_only_seating, gets_only_its_request, has_new_ids, has_outcome, has_place,
  has_same_inputs, is_served, is_settled, is_untouched, keeps_count_and_canceled, obeys_rules,
  only_adds_pots, waiting_for,
}
import ./night { Night }
import ./night_specs { keeps_orders_of }
import ./order_rules { new_orders_fit }
import ./state { Dishes, State }

// What a party has been given is still so when another is seated.
pub proof fn outcome_lasts(
  dishes: Dishes,
  was: Night,
  then: Night,
  night: Night,
  request: Request?,
  stay_id: Str,
  given: Choice?,
) {
  require has_outcome(dishes, was, then, request, stay_id, given)
  require keeps_orders_of(then, night, stay_id) and only_adds_pots(dishes, then, night)
  claim has_outcome(dishes, was, night, request, stay_id, given)
}

// A line depends on nothing but the menu, the stays and its night.
pub proof fn stays_settled(before: State, after: State, date: Date) {
  require has_same_inputs(before, after, date)
  claim if is_settled(before, date) { is_settled(after, date) }

  spec night = before.saved_night(date)
  prove every id: Text {
    waiting_for(after, date, id) == waiting_for(before, date, id)
  }

  prove every choice: Choice {
    every portions: Int {
      has_place(after.dishes, night, choice, portions)
        == has_place(before.dishes, night, choice, portions)
    }
  }

  prove every request: Request {
    can_be_met(after.dishes, night, request) == can_be_met(before.dishes, night, request)
  }
}

// Serving other nights first makes no difference to this one.
pub proof fn served_later(start: State, before: State, after: State, date: Date) {
  require changes_only_seating(start, before) and is_untouched(start, before, date)
  require is_served(before, after, date)
  claim is_served(start, after, date)

  prove identical(before.saved_night(date), start.saved_night(date))
  prove identical(before.saved_line(date), start.saved_line(date))
  prove every id: Text {
    waiting_for(start, date, id) == waiting_for(before, date, id)
  }

  prove every id: Text { gets_only_its_request(start, after, date, id) } by {
    prove gets_only_its_request(before, after, date, id)
  }
}

// Nor does serving them afterward.
pub proof fn served_earlier(start: State, before: State, after: State, date: Date) {
  require changes_only_seating(before, after) and is_untouched(before, after, date)
  require is_served(start, before, date)
  claim is_served(start, after, date)

  prove identical(after.saved_night(date), before.saved_night(date))
  prove identical(after.saved_line(date), before.saved_line(date))

  stays_settled(before, after, date)
  prove every id: Text { gets_only_its_request(start, after, date, id) } by {
    prove gets_only_its_request(start, before, date, id)
  }
}

pub proof fn serving_keeps_rules(before: State, unserved: State, after: State, date: Date) {
  require changes_only_seating(unserved, after)
  require is_untouched(unserved, after, date)
    or (is_served(unserved, after, date) and has_new_ids(before, unserved, after, date))
  claim keeps_count_and_canceled(unserved, after, date)
  claim every is_host: Bool {
    was = before.saved_night(date)
    if identical(before.nights.row(date), unserved.nights.row(date))
        or obeys_rules(unserved, is_host, date, was, unserved.saved_night(date)) {
      obeys_rules(after, is_host, date, was, after.saved_night(date))
    }
  }

  spec then = unserved.saved_night(date)
  spec night = after.saved_night(date)
  prove only_adds_pots(unserved.dishes, then, night)
  prove every id: Text {
    night.portions_for(id) == then.portions_for(id)
      or then.portions_for(id) < night.portions_for(id) <= unserved.people_staying(id, date)
  } by {
    prove is_untouched(unserved, after, date) or gets_only_its_request(unserved, after, date, id)
  }

  spec was = before.saved_night(date)
  prove if identical(before.nights.row(date), unserved.nights.row(date)) {
    identical(was.pots, then.pots)
  }

  prove if identical(was.pots, then.pots) or keeps_dishes(was, then) { keeps_dishes(was, night) }
  prove every is_host: Bool {
    if identical(was.pots, then.pots) or follows_menu(unserved, is_host, was, then) {
      follows_menu(after, is_host, was, night)
    }
  }

  if identical(was.pots, then.pots) or new_orders_fit(unserved, date, was, then) {
    prove every id: Text {
      then.portions_for(id) <= was.portions_for(id)
        or then.portions_for(id) <= unserved.people_staying(id, date)
    }

    prove every id: Text {
      after.people_staying(id, date) == unserved.people_staying(id, date)
    }

    prove new_orders_fit(after, date, was, night)
  }

  if identical(was.pots, then.pots) or spares_those_out(unserved, date, was, then) {
    prove every id: Text {
      if after.is_eating_out(id, date) { night.portions_for(id) <= was.portions_for(id) }
    } by {
      prove is_untouched(unserved, after, date) or gets_only_its_request(unserved, after, date, id)
    }

    prove spares_those_out(after, date, was, night)
  }
}
