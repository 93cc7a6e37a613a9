// The rule about the riad's setup: its menu, its stays and its number of pots. rules.stet lists it.
import server/saved_state { Tx }
import ./night { Night }
import ./rule_helpers { all_changed_nights, is_by_host }
import ./state { State }

pub fn only_host_changes_setup(before: State, after: State, edit tx: Tx) {
  kept = tx.keeps_rule(
    "only the host changes the menu, the stays and the number of pots",
    is_by_host(tx) or has_same_setup(before, after),
  )
  proved require kept
}

// Whether the menu, the stays and the number of pots are all as they were.
pub fn has_same_setup(before: State, after: State) -> Bool {
  after.dishes.all_changes(before.dishes, (_, _, _) => false)
    and after.stays.all_changes(before.stays, (_, _, _) => false)
    and after.parties.all_changes(before.parties, (_, _, _) => false)
    and after.usual_pot_count == before.usual_pot_count
    and after.past_counts.all_changes(before.past_counts, (_, _, _) => false)
    and all_changed_nights(before, after, (_, was, night) => has_same_count(was, night))
}

fn has_same_count(was: Night, night: Night) -> Bool {
  night.pot_count == was.pot_count and night.has_own_count == was.has_own_count
}
