// The rule about a night that has closed. rules.stet lists it.
import server/saved_state { Tx }
import ./riad_time { is_open }
import ./state { State }

pub fn night_is_final_at_noon(before: State, after: State, edit tx: Tx) {
  is_in_time = after.nights.all_changes(before.nights, (date, _, _) => is_open(date, tx.now))
    and after.lines.all_changes(before.lines, (date, _, _) => is_open(date, tx.now))
    and keeps_past_counts(before, after, tx.now)
  kept = tx.keeps_rule("a night is final at noon", is_in_time)
  proved require kept
}

// Whether each closed night that has no row keeps its number of pots.
fn keeps_past_counts(before: State, after: State, now: Moment) -> Bool {
  last = riad_time.last_closed(now)
  after.past_counts.all_changes(before.past_counts, (day, _, _) => day >= last.day_number())
    and after.usual_night(last).pot_count == before.usual_night(last).pot_count
}
