// The rules about eating out. rules.stet lists them.
import time { Date }
import server/saved_state { Tx }
import ./line_specs { nights_obey_rules }
import ./night { Night }
import ./rule_helpers { all_changed_nights, is_by_host }
import ./state { State }

pub fn guest_speaks_only_for_own_party(before: State, after: State, edit tx: Tx) {
  only_own = after.nights_out.all_changes(
    before.nights_out,
    (id, _, _) => before.is_guest_of(tx.user_id, id),
  )
  kept = tx.keeps_rule(
    "a guest says only of their own party whether it's eating out",
    is_by_host(tx) or only_own,
  )
  proved require kept
}

pub fn those_out_get_no_portion(before: State, after: State, edit tx: Tx) {
  seats_nobody_out = all_spare_those_out(before, after)
  kept = tx.keeps_rule("a party that's eating out is given no portion", seats_nobody_out)
  proved require kept
}

fn all_spare_those_out(before: State, after: State) -> Bool {
  claim every is_host: Bool {
    if nights_obey_rules(before, after, is_host) { result }
  }

  all_changed_nights(before, after, (date, was, night) => spares_those_out(after, date, was, night))
}

// Whether no party that has got more portions is eating out that night.
pub fn spares_those_out(db: State, date: Date, was: Night, night: Night) -> Bool {
  night.pots.all((_, pot) => pot.orders.all((stay_id, _) => {
    night.portions_for(stay_id) <= was.portions_for(stay_id) or not db.is_eating_out(stay_id, date)
  }))
}

pub fn only_on_nights_of_stay(before: State, after: State, edit tx: Tx) {
  while_staying = after.stays.all_changes(
    before.stays,
    (id, _, _) => stay_covers_nights_out(after, id),
  )
    and after.nights_out.all_changes(
      before.nights_out,
      (id, _, _) => stay_covers_nights_out(after, id),
    )
  tx.guard_rule("a party eats out only on the nights of its stay", while_staying)
}

fn stay_covers_nights_out(db: State, stay_id: Str) -> Bool {
  dates = db.nights_out.get(stay_id) else return true
  db.stays.get(stay_id) is some(booked) and dates.all(date => booked.includes(date))
}
