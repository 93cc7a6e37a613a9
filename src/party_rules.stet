// The rules about people's names, and a party's name and note. rules.stet lists them.
import server/saved_state { Tx }
import ./rule_helpers { is_by_host }
import ./state { State }

pub fn only_host_renames_others(before: State, after: State, edit tx: Tx) {
  only_own = after.names.all_changes(before.names, (member_id, _, _) => member_id == tx.user_id)
  tx.guard_rule("only the host can set someone else's name", is_by_host(tx) or only_own)
}

// A copy of a party's name would outlast a correction, and might be on a stranger's account.
pub fn stay_names_no_account(before: State, after: State, edit tx: Tx) {
  copies_no_name = after.names.all_changes(before.names, (_, _, _) => false)
    or (after.stays.all_changes(before.stays, (_, _, _) => false)
      and after.parties.all_changes(before.parties, (_, _, _) => false))
  kept = tx.keeps_rule("a change to a stay names no account", copies_no_name)
  proved require kept
}

pub fn guest_changes_only_own_note(before: State, after: State, edit tx: Tx) {
  only_own = after.notes.all_changes(before.notes, (id, _, _) => before.is_guest_of(tx.user_id, id))
  kept = tx.keeps_rule("a guest changes only their own note", is_by_host(tx) or only_own)
  proved require kept
}

// The cook's sheet can't be made without these.
pub fn party_keeps_name_and_note(before: State, after: State, edit tx: Tx) {
  stays_have_names =
    after.stays.all_changes(before.stays, (id, _, row) => { row is none or after.parties.has(id) })

  keeps_names = after.parties.all_changes(before.parties, (id, _, row) => {
    row is not none or has_no_trace_of(after, id)
  })

  keeps_notes = after.notes.all_changes(before.notes, (id, _, row) => {
    row is not none or has_no_trace_of(after, id)
  })

  has_details = stays_have_names and keeps_names and keeps_notes
  kept = tx.keeps_rule("a party with a stay or an order keeps its name and note", has_details)
  proved require kept
}

fn has_no_trace_of(db: State, stay_id: Str) -> Bool {
  claim result == (db.stays.row(stay_id) is none and db.has_no_orders(stay_id))

  not db.stays.has(stay_id)
    and db.nights.all().values().all(night => night.portions_for(stay_id) == 0)
}
