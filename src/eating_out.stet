// Saying that a party is eating out on a night, and taking that back. Unlike an order, either can
// be done after noon.
import calls { Seen }
import time { Date }
import server/backend { Tx }
import ./access
import ./line_specs { waiting_for }
import ./orders
import ./riad_time
import ./state { State }

// What a party stands to lose by eating out, which the page asks them about first.
pub data Stake { portions: Int, is_waiting: Bool }

pub fn stake_of(db: State, stay_id: Str, date: Date) -> Stake {
  claim result.portions == db.saved_night(date).portions_for(stay_id)
  claim result.is_waiting == (waiting_for(db, date, stay_id) > 0)

  Stake { portions: db.night(date).portions_for(stay_id), is_waiting: db.is_waiting(stay_id, date) }
}

export mutation declare(edit db: State, edit tx: Tx, stay_id: Text, date: Date, seen: Seen<Stake>) {
  check_may_say(db, tx, stay_id, date)
  if db.is_eating_out(stay_id, date) { return }

  // A closed night's orders and line are final, so the sheet only marks the party's part in them.
  if riad_time.is_open(date, tx.now) {
    message = "Your order or request has just changed. Look at it, and then try again."
    seen.check_unchanged(stake_of(db, stay_id, date), message)
    give_up_places(edit db, stay_id, date)
  }

  db.set_eating_out(stay_id, date, true)
}

export mutation take_back(edit db: State, edit tx: Tx, stay_id: Text, date: Date) {
  check_may_say(db, tx, stay_id, date)
  db.set_eating_out(stay_id, date, false)
}

fn check_may_say(db: State, tx: Tx, stay_id: Str, date: Date) {
  booked = access.stay(db, tx.user_id, tx.role, stay_id)
  if not booked.includes(date) { fail calls.invalid("That night isn't part of this stay.") }
  if date < riad_time.today(tx.now) { fail calls.invalid("That night is over.") }
}

fn give_up_places(edit db: State, stay_id: Str, date: Date) {
  var night = db.night(date), line = db.saved_line(date)
  if night.portions_for(stay_id) > 0 {
    night.leave_every_pot(stay_id)
    orders.save(edit db, stay_id, date, night)
  }

  if line.has(stay_id) {
    line.retain((id, _) => id != stay_id)
    db.lines.put(date, line)
  }
}
