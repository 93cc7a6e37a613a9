// What the files that end in _rules.stet share.
import time { Date }
import server/saved_state { Tx }
import ./night { Night }
import ./roles { Role }
import ./state { State }

pub fn is_by_host(tx: Tx) -> Bool { tx.role >= Role.host.rank() }

// Tests each night that has changed, as it was and as the change leaves it.
pub fn all_changed_nights(
  before: State,
  after: State,
  rule: fn(Date, Night, Night) -> Bool,
) -> Bool {
  after.nights.all_changes(before.nights, (date, old_row, new_row) => {
    was = old_row else before.usual_night(date)
    night = new_row else after.usual_night(date)
    rule(date, was, night)
  })
}
