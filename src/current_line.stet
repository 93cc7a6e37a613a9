// A night's line as it now stands. A closed night's saved line can ask for more than its parties
// need, since their stays can still be cut, so whatever shows or serves a line reads it from here.
import time { Date }
import ./line { Line, Request }
import ./line_specs { is_request_of, parties_waiting, waiting_for }
import ./state { State }

// Each request is cut down to the party's people who have no portion.
pub fn on(db: State, date: Date) -> Line {
  claim every stay_id: Text { is_request_of(db, date, stay_id, result.get(stay_id)) }
  claim result.keys() == parties_waiting(db, date)

  var line = Line()
  saved = db.saved_line(date)
  if saved.is_empty() { return line }
  night = db.night(date)
  stay_ids = saved.keys()
  for done, stay_id in stay_ids {
    invariant line.keys() == stay_ids[..done].filter(id => waiting_for(db, date, id) > 0)
    invariant every id: Text {
      if stay_ids[..done].has(id) {
        is_request_of(db, date, id, line.get(id))
      } else {
        not line.has(id)
      }
    }

    request = saved[stay_id]
    portions = min(request.portions, db.people_without_portion(stay_id, date, night))
    if portions > 0 { line[stay_id] = Request { ..request, portions } }
  }

  line
}

// Those in the line who may be seated. A party that's eating out is in an open night's line only if
// it said so after noon, and the clock was then set back.
pub fn to_serve(db: State, date: Date) -> Line {
  claim every stay_id: Text {
    if db.is_eating_out(stay_id, date) {
      not result.has(stay_id)
    } else {
      is_request_of(db, date, stay_id, result.get(stay_id))
    }
  }

  claim result.keys() == parties_waiting(db, date).filter(id => not db.is_eating_out(id, date))

  var line = Line()
  whole = on(db, date)
  stay_ids = whole.keys()
  for done, stay_id in stay_ids {
    invariant line.keys() == stay_ids[..done].filter(id => not db.is_eating_out(id, date))
    invariant every id: Text {
      is_kept = stay_ids[..done].has(id) and not db.is_eating_out(id, date)
      identical(line.get(id), if is_kept { whole.get(id) } else { none })
    }

    if not db.is_eating_out(stay_id, date) { line[stay_id] = whole[stay_id] }
  }

  line
}

pub fn has(db: State, stay_id: Str, date: Date) -> Bool {
  claim result == (waiting_for(db, date, stay_id) > 0)

  db.lines.read(date, line => line.has(stay_id)) == true
    and db.people_without_portion(stay_id, date, db.night(date)) > 0
}
