// The rules about what a guest may do to a waiting list. rules.stet lists them.
import time { Date }
import server/saved_state { Tx }
import ./rule_helpers { is_by_host }
import ./state { State }

pub fn guest_changes_only_own_request(before: State, after: State, edit tx: Tx) {
  only_own = after.lines.all_changes(before.lines, (date, _, _) => {
    others_requests_match(before, after, tx.user_id, date)
  })

  kept = tx.keeps_rule("a guest changes only their own request", is_by_host(tx) or only_own)
  proved require kept
}

// Whether each request is as it was, apart from this guest's own.
fn others_requests_match(before: State, after: State, guest_id: Str, date: Date) -> Bool {
  claim result == every stay_id: Text {
    before.is_guest_of(guest_id, stay_id)
      or after.saved_line(date).get(stay_id) == before.saved_line(date).get(stay_id)
  }

  (was, line) = (before.saved_line(date), after.saved_line(date))
  (was.keys() + line.keys()).all(
    id => before.is_guest_of(guest_id, id) or line.get(id) == was.get(id)
  )
}

pub fn guest_moves_nobody_else(before: State, after: State, edit tx: Tx) {
  same_order = after.lines.all_changes(before.lines, (date, _, _) => {
    others_keep_their_order(before, after, tx.user_id, date)
  })

  tx.guard_rule("a guest doesn't change the order of others in line", is_by_host(tx) or same_order)
}

fn others_keep_their_order(before: State, after: State, guest_id: Str, date: Date) -> Bool {
  before.saved_line(date).keys().filter(id => not before.is_guest_of(guest_id, id))
    == after.saved_line(date).keys().filter(id => not before.is_guest_of(guest_id, id))
}
