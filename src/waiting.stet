// Serves the lines as the last step of every change, so that no mutation can forget to, and nobody
// can order in between.
import time { Date }
import server/saved_state { Tx }
import ./line { Choice, Line, Seat }
import ./riad_time
import ./seat_notices
import ./seating
import ./state { State }

// `before` is the state as this change found it.
pub fn serve_lines(before: State, edit db: State, edit tx: Tx) {
  dates = db.lines_from_today(tx.now)
    .filter(date => riad_time.is_open(date, tx.now) and is_affected(before, db, date))
  for date in dates { serve_line(before, edit db, edit tx, date) }
}

// Whether the change has touched anything that this night's line depends on.
fn is_affected(before: State, db: State, date: Date) -> Bool {
  not (db.usual_pot_count == before.usual_pot_count
    and db.past_counts.all_changes(before.past_counts, (_, _, _) => false)
    and db.dishes.all_changes(before.dishes, (_, _, _) => false)
    and db.stays.all_changes(before.stays, (_, _, _) => false)
    and db.nights.all_changes(before.nights, (changed, _, _) => changed != date)
    and db.lines.all_changes(before.lines, (changed, _, _) => changed != date))
}

fn serve_line(before: State, edit db: State, edit tx: Tx, date: Date) {
  var night = db.night(date), line = db.line(date)
  seated = seating.serve(db, edit night, line, tx.new_id())
  tell_seated(before, edit db, edit tx, date, line, seated)
  line.retain((id, _) => not seated.has(id))
  if db.saved_line(date) != line { db.lines.put(date, line) }
  if seated.is_empty() { return }

  // A pot that this change has freed mustn't come back as another dish.
  (was, unserved) = (before.night(date), db.night(date))
  if night.pots.any((id, _) => was.pots.has(id) and not unserved.pots.has(id)) {
    panic("a new id is in use")
  }

  db.nights.put(date, night)
}

// A party whose request this change has saved or confirmed sees the outcome, and isn't told.
fn tell_seated(
  before: State,
  edit db: State,
  edit tx: Tx,
  date: Date,
  line: Line,
  seated: Map<Text, Choice>,
) {
  if seated.is_empty() { return }
  (earlier, saved) = (before.saved_line(date), db.saved_line(date))
  for stay_id, dish in seated {
    if saved.get(stay_id) != earlier.get(stay_id) { continue }
    seat_notices.tell(edit db, edit tx, Seat {
      stay_id,
      date,
      portions: line[stay_id].portions,
      dish,
    })
  }
}
