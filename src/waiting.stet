// Serves the lines as the last step of every change, so that no mutation can forget to, and nobody
// can order in between.
import time { Date }
import server/saved_state { Tx }
import ./current_line
import ./line { Choice, Line, Seat }
import ./line_lemmas { served_earlier, served_later, serving_keeps_rules }
import ./line_specs {
  can_be_met, changes_only_seating, gets_only_its_request, has_new_ids, has_outcome, is_request_of,
  is_served, is_settled, is_untouched, keeps_count_and_canceled, nights_obey_rules, obeys_rules,
  waiting_for,
}
import ./riad_time
import ./seat_notices
import ./seating
import ./state { State }

// The nights, from today on, whose lines this change may have made room for or made too large.
// `before` is the state as the change found it. `stays_settled` shows that nothing else matters,
// but no proof knows that `all_changes` misses no row, so this function is only tested.
pub fn nights_to_serve(before: State, db: State, now: Moment) -> Set<Date> {
  // A change to any of these may make room on every night.
  keeps_shared_inputs = db.usual_pot_count == before.usual_pot_count
    and db.past_counts.all_changes(before.past_counts, (_, _, _) => false)
    and db.dishes.all_changes(before.dishes, (_, _, _) => false)
    and db.stays.all_changes(before.stays, (_, _, _) => false)

  var dates = Set<Date>()
  for date in db.lines_from_today(now) {
    is_same = keeps_shared_inputs
      and db.nights.all_changes(before.nights, (changed, _, _) => changed != date)
      and db.lines.all_changes(before.lines, (changed, _, _) => changed != date)
      and db.nights_out.all_changes(before.nights_out, (id, _, _) => {
        db.is_eating_out(id, date) == before.is_eating_out(id, date)
      })

    if not is_same { _ = dates.add(date) }
  }

  dates
}

pub fn serve_lines(before: State, edit db: State, edit tx: Tx, dates: Set<Date>) {
  claim changes_only_seating(old db, db)
  claim every date: Date {
    if dates.has(date) and riad_time.is_open(date, tx.now) {
      is_served(old db, db, date)
    } else {
      is_untouched(old db, db, date)
    }
  }

  // So it breaks none of the rules that the change had kept until now.
  claim every date: Date { keeps_count_and_canceled(old db, db, date) }
  claim every is_host: Bool {
    if nights_obey_rules(before, old db, is_host) { nights_obey_rules(before, db, is_host) }
  }

  for date in dates {
    invariant changes_only_seating(old db, db)
    invariant every day: Date {
      if dates.has(day) and not _rest.has(day) and riad_time.is_open(day, tx.now) {
        is_served(old db, db, day) and has_new_ids(before, old db, db, day)
      } else {
        is_untouched(old db, db, day)
      }
    }

    if not riad_time.is_open(date, tx.now) { continue }
    spec then = db
    serve_line(before, edit db, edit tx, date)
    proof served_later(old db, then, db, date)
    prove every day: Date {
      if day != date and is_served(old db, then, day) { is_served(old db, db, day) }
    } by {
      served_earlier(old db, then, db, day)
    }
  }

  prove every day: Date {
    keeps_count_and_canceled(old db, db, day) and every is_host: Bool {
      if nights_obey_rules(before, old db, is_host) {
        obeys_rules(db, is_host, day, before.saved_night(day), db.saved_night(day))
      }
    }
  } by {
    serving_keeps_rules(before, old db, db, day)
  }
}

fn serve_line(before: State, edit db: State, edit tx: Tx, date: Date) {
  claim is_served(old db, db, date) and changes_only_seating(old db, db)
  claim db.nights.differs_only_at(old db.nights, date)
    and db.lines.differs_only_at(old db.lines, date)
  claim has_new_ids(before, old db, db, date)

  (unserved, line) = (db.night(date), current_line.to_serve(db, date))
  var night = copy unserved
  seated = seating.serve(db.dishes, edit night, line, tx.new_id())
  to_tell = seats_to_tell(before, db, date, line, seated)

  // A pot that this change has freed mustn't come back as another dish.
  was = before.night(date)
  if night.pots.any((id, _) => was.pots.has(id) and not unserved.pots.has(id)) {
    panic("a new id is in use")
  }

  left = line.filter((id, _) => not seated.has(id))
  spec served = night
  if not seated.is_empty() { db.nights.put(date, night) }
  if db.saved_line(date) != left { db.lines.put(date, left) }
  seat_notices.tell(edit db, edit tx, to_tell)

  prove identical(db.saved_night(date), served)
  prove every id: Text {
    identical(db.saved_line(date).get(id), if seated.has(id) { none } else { line.get(id) })
  }

  prove every id: Text { gets_only_its_request(old db, db, date, id) } by {
    prove has_outcome(db.dishes, unserved, served, line.get(id), id, seated.get(id))
    prove (old db).is_eating_out(id, date) or is_request_of(old db, date, id, line.get(id))
  }

  prove every id, request in db.saved_line(date) {
    request.portions == waiting_for(db, date, id) and not can_be_met(db.dishes, served, request)
  } by {
    prove has_outcome(db.dishes, unserved, served, line.get(id), id, none)
    prove is_request_of(old db, date, id, line.get(id))
  }

  prove is_settled(db, date)
}

// A party whose request this change has saved or confirmed sees the outcome, and isn't told.
fn seats_to_tell(
  before: State,
  db: State,
  date: Date,
  line: Line,
  seated: Map<Text, Choice>,
) -> List<Seat> {
  if seated.is_empty() { return [] }
  (earlier, saved) = (before.saved_line(date), db.saved_line(date))
  seated
    .filter((id, _) => saved.get(id) == earlier.get(id))
    .map((stay_id, dish) => Seat { stay_id, date, portions: line[stay_id].portions, dish })
}
