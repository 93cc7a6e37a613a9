// The rules about whose orders a change may touch, and how large they get. rules.stet lists them.
import time { Date }
import server/saved_state { Tx }
import ./host_rules { has_same_setup }
import ./line_specs { nights_obey_rules }
import ./night { Night }
import ./night_specs { has_same_orders, spares_others }
import ./rule_helpers { all_changed_nights, is_by_host }
import ./state { State }

// A pot holds its orders, so this also keeps a guest from freeing one that others are in.
pub fn guest_changes_only_own_order(before: State, after: State, edit tx: Tx) {
  only_own = all_changed_nights(before, after, (_, was, night) => {
    others_orders_match(before, tx.user_id, was, night)
      and others_orders_match(before, tx.user_id, night, was)
  })

  kept = tx.keeps_rule("a guest changes only their own order", is_by_host(tx) or only_own)
  proved require kept
}

// Whether each order in `night` is the same in `other`, apart from this guest's own.
pub fn others_orders_match(db: State, guest_id: Str, night: Night, other: Night) -> Bool {
  claim result == every pot_id: Text {
    every stay_id: Text {
      if night.order(pot_id, stay_id) > 0 and not db.is_guest_of(guest_id, stay_id) {
        other.order(pot_id, stay_id) == night.order(pot_id, stay_id)
      }
    }
  }

  night.pots.all((pot_id, pot) => pot.orders.all((stay_id, portions) => {
    db.is_guest_of(guest_id, stay_id) or other.order(pot_id, stay_id) == portions
  }))
}

pub fn one_party_at_a_time(before: State, after: State, edit tx: Tx) {
  just_one = all_changed_nights(before, after, (_, was, night) => changes_one_party(was, night))
  kept = tx.keeps_rule("a night's orders change for one party at a time", just_one)
  proved require kept
}

fn changes_one_party(was: Night, night: Night) -> Bool {
  claim every stay_id: Text {
    if spares_others(was, night, stay_id) { result }
  }

  claim if has_same_orders(was, night) { result }

  changed = parties_changed(was, night)
  first = changed.first() else return true
  changed.all(stay_id => stay_id == first)
}

pub fn setup_spares_those_staying(before: State, after: State, edit tx: Tx) {
  same_dinners = all_changed_nights(before, after, (date, was, night) => {
    spares_those_staying(after, date, was, night)
  })

  kept = tx.keeps_rule(
    "a change to the menu, a stay or the number of pots spares everyone who is staying",
    has_same_setup(before, after) or same_dinners,
  )
  proved require kept
}

fn spares_those_staying(db: State, date: Date, was: Night, night: Night) -> Bool {
  claim if has_same_orders(was, night) { result }
  claim every stay_id: Text {
    if spares_others(was, night, stay_id) and db.people_staying(stay_id, date) == 0 { result }
  }

  parties_changed(was, night).all(stay_id => db.people_staying(stay_id, date) == 0)
}

// A party may be listed more than once.
fn parties_changed(was: Night, night: Night) -> List<Text> {
  claim every stay_id in result { not keeps_places(was, night, stay_id) }
  claim every stay_id: Text { keeps_places(was, night, stay_id) or result.has(stay_id) }

  (parties_in(was) + parties_in(night)).filter(stay_id => not has_same_places(was, night, stay_id))
}

fn parties_in(night: Night) -> List<Text> {
  claim every pot_id: Text {
    every stay_id: Text { night.order(pot_id, stay_id) == 0 or result.has(stay_id) }
  }

  night.pots.values().flat_map(pot => pot.orders.keys())
}

fn has_same_places(was: Night, night: Night, stay_id: Str) -> Bool {
  claim result == keeps_places(was, night, stay_id)

  was.pots.all((id, pot) => pot.portions_for(stay_id) == night.order(id, stay_id))
    and night.pots.all((id, pot) => pot.portions_for(stay_id) == was.order(id, stay_id))
}

spec fn keeps_places(was: Night, night: Night, stay_id: Str) -> Bool {
  opaque

  every pot_id: Text { night.order(pot_id, stay_id) == was.order(pot_id, stay_id) }
}

pub fn at_most_a_portion_each(before: State, after: State, edit tx: Tx) {
  kept = tx.keeps_rule(
    "a party orders at most a portion each, on the nights of their stay",
    all_new_orders_fit(before, after),
  )
  proved require kept
}

fn all_new_orders_fit(before: State, after: State) -> Bool {
  claim every is_host: Bool {
    if nights_obey_rules(before, after, is_host) { result }
  }

  all_changed_nights(before, after, (date, was, night) => new_orders_fit(after, date, was, night))
}

// Whether each party that has ordered more is staying that night, with a person for each portion.
pub fn new_orders_fit(db: State, date: Date, was: Night, night: Night) -> Bool {
  night.pots.all((_, pot) => pot.orders.all((stay_id, _) => {
    portions = night.portions_for(stay_id)
    portions <= was.portions_for(stay_id) or portions <= db.people_staying(stay_id, date)
  }))
}

pub fn no_open_order_outside_stay(before: State, after: State, edit tx: Tx) {
  stays_fit =
    after.stays.all_changes(before.stays, (id, _, _) => stay_covers_orders(after, id, tx.now))
  tx.guard_rule("a change to a stay leaves no open order outside it", stays_fit)
}

// Whether a party has a person for each portion on every night that can still be changed.
fn stay_covers_orders(db: State, stay_id: Str, now: Moment) -> Bool {
  db.nights_from_today(now).all(date => {
    night = db.open_night(date, now) else return true
    night.portions_for(stay_id) <= db.people_staying(stay_id, date)
  })
}
