// The steps of each change, and the list of the rules that it has to keep. If one is broken,
// nothing is saved.
//
// Each rule's function has its words and its check, and a `proved require` there also shows that no
// mutation breaks it. The mutations make their own checks, so that one slip can't get into both.
// That a night has enough pots, and that each has room for its orders, is part of their types in
// night.stet.
part of state

import ./change_specs { keeps_closed_nights, passes_on_no_note }
import ./dish_rules
import ./eating_out_rules
import ./host_rules
import ./line_rules
import ./line_specs { is_settled, nights_obey_rules }
import ./noon_rules
import ./notice_rules
import ./order_rules
import ./party_rules
import ./waiting

pub State is saved_state.Stored {
  keeps_members = true
  keeps_jobs = true
  staff_role = Role.host.rank()  // The lowest rank for an export that takes `Staff`.

  // Each change has two steps: what its caller asked for, and then the seating of those who wait.
  fn add_to_change(before: State, edit after: State, edit tx: saved_state.Tx) {
    rules_for_callers(before, after, edit tx)

    // Each mutation's proof is much shorter if it shows these before the lines are served.
    prove nights_obey_rules(before, after, tx.role >= Role.host.rank())
    prove passes_on_no_note(before, after)

    dates = waiting.nights_to_serve(before, after, tx.now)
    waiting.serve_lines(before, edit after, edit tx, dates)
    prove nights_obey_rules(before, after, tx.role >= Role.host.rank())
    proved require every date in dates {
      not riad_time.is_open(date, tx.now) or is_settled(after, date)
    }
  }

  // These are about all that a change saves, once the lines have been served.
  fn rules(before: State, after: State, edit tx: saved_state.Tx) {
    // A new table won't compile until it's listed here, so that its rules aren't forgotten.
    State {
      names: _,
      dishes: _,
      stays: _,
      parties: _,
      notes: _,
      nights: _,
      usual_pot_count: _,
      past_counts: _,
      notices: _,
      lines: _,
      untold_seats: _,
      nights_out: _,
    } = after

    party_rules.only_host_renames_others(before, after, edit tx)
    party_rules.stay_names_no_account(before, after, edit tx)
    party_rules.guest_changes_only_own_note(before, after, edit tx)
    party_rules.party_keeps_name_and_note(before, after, edit tx)

    host_rules.only_host_changes_setup(before, after, edit tx)

    dish_rules.pot_keeps_its_dish(before, after, edit tx)
    dish_rules.pots_follow_menu(before, after, edit tx)
    dish_rules.no_dish_takes_name_in_use(before, after, edit tx)

    eating_out_rules.guest_speaks_only_for_own_party(before, after, edit tx)
    eating_out_rules.those_out_get_no_portion(before, after, edit tx)
    eating_out_rules.only_on_nights_of_stay(before, after, edit tx)

    order_rules.at_most_a_portion_each(before, after, edit tx)
    order_rules.no_open_order_outside_stay(before, after, edit tx)

    noon_rules.night_is_final_at_noon(before, after, edit tx)

    if not tx.skips_proof {
      proved require keeps_closed_nights(before, after, tx.now)

      // This one is only proved, since to check it the rules would have to read private rows.
      proved require passes_on_no_note(before, after)
    }
  }
}

// These are about what the caller asked for, before the lines are served, since that may then give
// portions to several other parties. waiting.stet claims what it can do to them.
fn rules_for_callers(before: State, after: State, edit tx: saved_state.Tx) {
  order_rules.guest_changes_only_own_order(before, after, edit tx)
  order_rules.one_party_at_a_time(before, after, edit tx)
  order_rules.setup_spares_those_staying(before, after, edit tx)

  dish_rules.dish_keeps_name_and_mark(before, after, edit tx)
  notice_rules.new_description_has_notice(before, after, edit tx)

  line_rules.guest_changes_only_own_request(before, after, edit tx)
  line_rules.guest_moves_nobody_else(before, after, edit tx)

  // Without a line of its own, this function would have to prove those rules for any change at all,
  // and wouldn't leave them to each mutation.
  proved require true
}
