// The rules that every change has to keep. If one is broken, nothing is saved.
//
// Each is a function that has the rule's words, followed by its check. One that has a
// `proved require` is also proved of every mutation. The mutations make their own checks, so that
// one slip can't get into both. That a night has enough pots, and that each has room for its
// orders, is part of their types in night.stet.
import server/saved_state { Tx }
import ./dish_rules
import ./eating_out_rules
import ./host_rules
import ./line_rules
import ./noon_rules
import ./notice_rules
import ./order_rules
import ./party_rules
import ./state { State }

// These are about what the caller asked for, before the lines are served, since that may then give
// portions to several other parties. waiting.stet claims what it can do to them.
pub fn for_callers(before: State, after: State, edit tx: Tx) {
  order_rules.guest_changes_only_own_order(before, after, edit tx)
  order_rules.one_party_at_a_time(before, after, edit tx)
  order_rules.setup_spares_those_staying(before, after, edit tx)

  dish_rules.dish_keeps_name_and_mark(before, after, edit tx)
  notice_rules.new_description_has_notice(before, after, edit tx)

  line_rules.guest_changes_only_own_request(before, after, edit tx)
  line_rules.guest_moves_nobody_else(before, after, edit tx)
}

// These are about all that a change saves, once the lines have been served.
pub fn for_whole_change(before: State, after: State, edit tx: Tx) {
  // A new table won't compile until it's listed here, so that its rules aren't forgotten.
  State {
    names: _,
    dishes: _,
    stays: _,
    parties: _,
    notes: _,
    nights: _,
    usual_pot_count: _,
    past_counts: _,
    notices: _,
    lines: _,
    untold_seats: _,
    nights_out: _,
  } = after

  party_rules.only_host_renames_others(before, after, edit tx)
  party_rules.stay_names_no_account(before, after, edit tx)
  party_rules.guest_changes_only_own_note(before, after, edit tx)
  party_rules.party_keeps_name_and_note(before, after, edit tx)
  party_rules.note_stays_with_its_party(before, after, tx)

  host_rules.only_host_changes_setup(before, after, edit tx)

  dish_rules.pot_keeps_its_dish(before, after, edit tx)
  dish_rules.pots_follow_menu(before, after, edit tx)
  dish_rules.no_dish_takes_name_in_use(before, after, edit tx)

  eating_out_rules.guest_speaks_only_for_own_party(before, after, edit tx)
  eating_out_rules.those_out_get_no_portion(before, after, edit tx)
  eating_out_rules.only_on_nights_of_stay(before, after, edit tx)

  order_rules.at_most_a_portion_each(before, after, edit tx)
  order_rules.no_open_order_outside_stay(before, after, edit tx)

  noon_rules.night_is_final_at_noon(before, after, edit tx)
}
