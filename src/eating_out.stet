// Saying that a party is eating out on a night, and taking that back. Unlike an order, either can
// be done after noon.
import calls { Seen }
import time { Date }
import server/backend { Tx }
import ./access
import ./change_specs { sets_eating_out }
import ./current_line
import ./line_specs { changes_one_request, nights_obey_rules, waiting_for }
import ./night_specs { spares_others }
import ./offer_specs { may_order }
import ./orders
import ./riad_time
import ./state { State }

// What a party stands to lose by eating out, which the page asks them about first.
pub data Stake { portions: Int, is_waiting: Bool }

pub fn stake_of(db: State, stay_id: Str, date: Date) -> Stake {
  claim result.portions == db.saved_night(date).portions_for(stay_id)
  claim result.is_waiting == (waiting_for(db, date, stay_id) > 0)

  Stake {
    portions: db.night(date).portions_for(stay_id),
    is_waiting: current_line.has(db, stay_id, date),
  }
}

export mutation declare(edit db: State, edit tx: Tx, stay_id: Text, date: Date, seen: Seen<Stake>) {
  spec was_out = (old db).is_eating_out(stay_id, date)
  spec gives_up = riad_time.is_open(date, old tx.now) and not was_out
  claim succeeds
    == (may_say(old db, tx, stay_id, date)
      and (not gives_up or seen.value == stake_of(old db, stay_id, date)))
  claim if succeeds { sets_eating_out(old db, db, stay_id, date, true) }
  claim if succeeds and gives_up { has_given_up_places(old db, db, stay_id, date) }
  claim if not gives_up { identical(db, State { ..old db, nights_out: db.nights_out }) }
  claim if was_out { identical(db, old db) }

  // Saying so here spares the proof of the rules a long search.
  claim if succeeds {
    every is_host: Bool { nights_obey_rules(old db, db, is_host) }
  }

  check_may_say(db, tx, stay_id, date)
  if db.is_eating_out(stay_id, date) { return }

  // A closed night's orders and line are final, so the sheet only marks the party's part in them.
  if riad_time.is_open(date, tx.now) {
    message = "Your order or request has just changed. Look at it, and then try again."
    seen.check_unchanged(stake_of(db, stay_id, date), message)
    give_up_places(edit db, stay_id, date)
  }

  db.set_eating_out(stay_id, date, true)
}

export mutation take_back(edit db: State, edit tx: Tx, stay_id: Text, date: Date) {
  claim succeeds == may_say(old db, tx, stay_id, date)
  claim if succeeds { sets_eating_out(old db, db, stay_id, date, false) }
  claim identical(db, State { ..old db, nights_out: db.nights_out })
  claim if not (old db).is_eating_out(stay_id, date) { identical(db, old db) }

  check_may_say(db, tx, stay_id, date)
  db.set_eating_out(stay_id, date, false)
}

spec fn may_say(db: State, tx: Tx, stay_id: Str, date: Date) -> Bool {
  may_order(db, tx.user_id, tx.role, stay_id)
    and db.people_staying(stay_id, date) > 0
    and riad_time.today(tx.now) <= date
}

fn check_may_say(db: State, tx: Tx, stay_id: Str, date: Date) {
  booked = access.stay(db, tx.user_id, tx.role, stay_id)
  if not booked.includes(date) { fail calls.invalid("That night isn't part of this stay.") }
  if date < riad_time.today(tx.now) { fail calls.invalid("That night is over.") }
}

// Whether the party is in no pot and no line that night, and all else in them is as it was.
spec fn has_given_up_places(before: State, after: State, stay_id: Str, date: Date) -> Bool {
  after.saved_night(date).portions_for(stay_id) == 0
    and spares_others(before.saved_night(date), after.saved_night(date), stay_id)
    and after.nights.differs_only_at(before.nights, date)
    and after.saved_line(date).keys() == before.saved_line(date).keys().filter(id => id != stay_id)
    and changes_one_request(before, after, date, stay_id)
}

fn give_up_places(edit db: State, stay_id: Str, date: Date) {
  var night = db.night(date), line = db.saved_line(date)
  if night.portions_for(stay_id) > 0 {
    night.leave_every_pot(stay_id)
    orders.save(edit db, stay_id, date, night)
  }

  if line.has(stay_id) {
    line.retain((id, _) => id != stay_id)
    db.lines.put(date, line)
  }
}
