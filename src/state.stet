// What the server saves, and the rules that it follows. Rows are held in memory, and each change is
// synced to a log on disk before the reply is sent.
import time { Date }
import unicode
import server/members
import server/private_rows { Private }
import server/saved_state
import server/store
import ./change_specs { keeps_closed_nights, passes_on_no_note, sets_eating_out }
import ./dish { Dish }
import ./line { Line, Seat }
import ./line_specs { is_settled, nights_obey_rules }
import ./night { Night, Pot, PotCount }
import ./night_rules {
  all_changed_nights, all_follow_menu, all_keep_dishes, all_new_orders_fit, all_spare_those_out,
  changes_one_party, is_same_riad, keeps_past_counts, others_keep_their_order, others_orders_match,
  others_requests_match, owns_name, spares_those_staying, stay_covers_nights_out,
  stay_covers_orders, stays_as_ordered,
}
import ./notice { Notice }
import ./notice_rules { tells_diners }
import ./past_counts { PastCounts }
import ./riad_time
import ./roles { Role }
import ./stay { Note, Party, Stay }
import ./waiting

part state_lookups

// A form shows the message that follows each `where`.
pub type UserName = Text
  where not it.is_blank() and it.char_count() <= 100, "Enter a name of up to 100 characters."

// A dish that isn't offered stays on the host's list, as when it's out of season.
pub data MenuEntry { dish: Dish, is_offered: Bool = true }

pub data MenuIndexes { name: store.Index<Text> }

pub MenuIndexes is store.Indexes<Text, MenuEntry> {
  fn add_keys(edit self, _id: Text, entry: MenuEntry) {
    @name.add_unique(unicode.name_key(entry.dish.name))
  }
}

pub type Dishes = store.Table<Text, MenuEntry, store.InMemory, MenuIndexes>

// These two indexes hold day numbers, since a proof can't follow a range of keys that are dates.
pub data StayIndexes { guest: store.Index<Text>, departure: store.Index<Int> }

pub StayIndexes is store.Indexes<Text, Stay> {
  fn add_keys(edit self, _id: Text, booked: Stay) {
    if booked.guest_id is some(id) { @guest.add(id) }
    @departure.add(booked.departure.day_number())
  }
}

pub data NightIndexes { day: store.Index<Int> }

pub NightIndexes is store.Indexes<Date, Night> {
  fn add_keys(edit self, date: Date, _night: Night) { @day.add(date.day_number()) }
}

pub data LineIndexes { day: store.Index<Int> }

pub LineIndexes is store.Indexes<Date, Line> {
  fn add_keys(edit self, date: Date, _line: Line) { @day.add(date.day_number()) }
}

pub type State {
  // By user id, for those who were invited in People. To show a name, call `account.name_of`.
  pub names: store.Table<Text, UserName> = store.Table(),
  pub dishes: Dishes = store.Table(),                                               // by id
  pub stays: store.Table<Text, Stay, store.InMemory, StayIndexes> = store.Table(),  // by id

  // By stay id, which is also each row's owner.
  pub parties: store.Table<Text, Private<Party>> = store.Table(),
  pub notes: store.Table<Text, Private<Note>> = store.Table(),

  // A night has a row from when it's first changed. Until then it has the usual number of pots.
  pub nights: store.Table<Date, Night, store.InMemory, NightIndexes> = store.Table(),
  pub usual_pot_count: PotCount = 2,
  pub past_counts: PastCounts = store.Table(),
  pub notices: store.Table<Text, Notice> = store.Table(),  // by dish id

  // A closed night's row is the line as it was at noon. To show one, call `current_line.on`.
  pub lines: store.Table<Date, Line, store.InMemory, LineIndexes> = store.Table(),
  pub untold_seats: store.Table<Text, Seat> = store.Table(),  // by id, for a host to tell in person

  // By stay id, the nights on which that party is eating out.
  pub nights_out: store.Table<Text, Set<Date>> = store.Table(),
}

pub State is store.Tables

pub const database = saved_state.Database<State>.new()

// Users sign in with an email address that they've shown is theirs. Their session is in a cookie.
pub const store_options: saved_state.Options = saved_state.Options {
  members: members.Options {
    token_transport: :cookie,
    names: :confirmed_emails,
    // So that a host who leaves can be removed by another.
    top_role: Role.host.rank(),
  },
}

pub State is saved_state.Stored {
  keeps_members = true
  keeps_jobs = true
  staff_role = Role.host.rank()  // The lowest rank for an export that takes `Staff`.

  // Each change has two steps: what its caller asked for, and then the seating of those who wait.
  fn add_to_change(before: State, edit after: State, edit tx: saved_state.Tx) {
    rules_for_callers(before, after, edit tx)

    // Each mutation's proof is much shorter if it shows these before the lines are served.
    prove nights_obey_rules(before, after, tx.role >= Role.host.rank())
    prove passes_on_no_note(before, after)

    dates = waiting.nights_to_serve(before, after, tx.now)
    waiting.serve_lines(before, edit after, edit tx, dates)
    prove nights_obey_rules(before, after, tx.role >= Role.host.rank())
    proved require every date in dates {
      not riad_time.is_open(date, tx.now) or is_settled(after, date)
    }
  }

  // This runs after every change, and if a rule is broken, nothing is saved. Each `proved require`
  // also shows that no mutation breaks its rule. That a night has enough pots, and that each has
  // room for its orders, is part of their types in night.stet.
  fn rules(before: State, after: State, edit tx: saved_state.Tx) {
    // A new table won't compile until it's listed here.
    State {
      names,
      dishes,
      stays,
      parties,
      notes,
      nights,
      usual_pot_count: _,
      past_counts: _,
      notices: _,
      lines,
      untold_seats: _,
      nights_out,
    } = after

    is_host = tx.role >= Role.host.rank()

    only_own_name = names.all_changes(before.names, (member_id, _, _) => member_id == tx.user_id)
    tx.guard_rule("only the host can set someone else's name", is_host or only_own_name)

    // A copy of a party's name would outlast a correction, and might be on a stranger's account.
    copies_no_name = names.all_changes(before.names, (_, _, _) => false)
      or (stays.all_changes(before.stays, (_, _, _) => false)
        and parties.all_changes(before.parties, (_, _, _) => false))
    kept_names = tx.keeps_rule("a change to a stay names no account", copies_no_name)
    proved require kept_names

    only_own_note =
      notes.all_changes(before.notes, (id, _, _) => before.is_guest_of(tx.user_id, id))
    kept_notes = tx.keeps_rule("a guest changes only their own note", is_host or only_own_note)
    proved require kept_notes

    only_own_nights =
      nights_out.all_changes(before.nights_out, (id, _, _) => before.is_guest_of(tx.user_id, id))
    kept_nights_out = tx.keeps_rule(
      "a guest says only of their own party whether it's eating out",
      is_host or only_own_nights,
    )
    proved require kept_nights_out

    // The cook's sheet can't be made without these.
    has_details = stays.all_changes(before.stays, (id, _, row) => row is none or parties.has(id))
      and parties.all_changes(
        before.parties,
        (id, _, row) => row is not none or after.has_no_trace_of(id),
      )
      and notes.all_changes(
        before.notes,
        (id, _, row) => row is not none or after.has_no_trace_of(id),
      )
    kept_details =
      tx.keeps_rule("a party with a stay or an order keeps its name and note", has_details)
    proved require kept_details

    kept_riad = tx.keeps_rule(
      "only the host changes the menu, the stays and the number of pots",
      is_host or is_same_riad(before, after),
    )
    proved require kept_riad

    same_dishes = all_keep_dishes(before, after)
    kept_dishes = tx.keeps_rule("a pot's dish never changes", same_dishes)
    proved require kept_dishes

    from_menu = all_follow_menu(before, after, is_host)
    kept_menu = tx.keeps_rule(
      "a pot goes on with an offered dish, and then only follows the host's menu",
      from_menu,
    )
    proved require kept_menu

    // Guests know a dish by its name, and the other rules know it by its id.
    names_are_clear = dishes.all_changes(before.dishes, (id, was, now) => {
      entry = now else return true
      was?.dish.name == entry.dish.name or owns_name(after, id, entry.dish.name, tx.now)
    })

    tx.guard_rule("no dish takes the name of another that's still to be eaten", names_are_clear)

    orders_fit = all_new_orders_fit(before, after)
    kept_portions = tx.keeps_rule(
      "a party orders at most a portion each, on the nights of their stay",
      orders_fit,
    )
    proved require kept_portions

    seats_nobody_out = all_spare_those_out(before, after)
    kept_out = tx.keeps_rule("a party that's eating out is given no portion", seats_nobody_out)
    proved require kept_out

    out_while_staying = stays.all_changes(
      before.stays,
      (id, _, _) => stay_covers_nights_out(after, id),
    ) and nights_out.all_changes(before.nights_out, (id, _, _) => stay_covers_nights_out(after, id))
    tx.guard_rule("a party eats out only on the nights of its stay", out_while_staying)

    stays_fit = stays.all_changes(before.stays, (id, _, _) => stay_covers_orders(after, id, tx.now))
    tx.guard_rule("a change to a stay leaves no open order outside it", stays_fit)

    is_in_time = nights.all_changes(before.nights, (date, _, _) => riad_time.is_open(date, tx.now))
      and lines.all_changes(before.lines, (date, _, _) => riad_time.is_open(date, tx.now))
      and keeps_past_counts(before, after, tx.now)
    kept_cutoff = tx.keeps_rule("a night is final at noon", is_in_time)
    proved require kept_cutoff
    if not tx.skips_proof {
      proved require keeps_closed_nights(before, after, tx.now)

      // This one is only proved, since to check it the rules would have to read private rows.
      proved require passes_on_no_note(before, after)
    }
  }
}

// These rules are about a change before the lines are served, since that may then give portions to
// several other parties. waiting.stet claims what it can do to them.
fn rules_for_callers(before: State, after: State, edit tx: saved_state.Tx) {
  is_host = tx.role >= Role.host.rank()

  // A pot holds its orders, so this also keeps a guest from freeing one that others are in.
  only_own_orders = all_changed_nights(before, after, (_, was, now) => {
    others_orders_match(before, tx.user_id, was, now)
      and others_orders_match(before, tx.user_id, now, was)
  })

  kept_orders = tx.keeps_rule("a guest changes only their own order", is_host or only_own_orders)
  proved require kept_orders

  one_at_a_time = all_changed_nights(before, after, (_, was, now) => changes_one_party(was, now))
  kept_others = tx.keeps_rule("a night's orders change for one party at a time", one_at_a_time)
  proved require kept_others

  same_dinners = all_changed_nights(before, after, (date, was, now) => {
    spares_those_staying(after, date, was, now)
  })

  kept_dinners = tx.keeps_rule(
    "a change to the menu, a stay or the number of pots spares everyone who is staying",
    is_same_riad(before, after) or same_dinners,
  )
  proved require kept_dinners

  // Tonight's pot doesn't follow the menu after noon, so the rules about pots don't cover this.
  same_food = after.dishes.all_changes(before.dishes, (id, _, row) => {
    entry = row else return true
    stays_as_ordered(before, id, entry.dish, tx.now)
  })

  kept_food = tx.keeps_rule("a dish that's still to be eaten keeps its name and mark", same_food)
  proved require kept_food

  // A party that the line then seats has read the new description already.
  diners_are_told = after.dishes.all_changes(before.dishes, (id, _, row) => {
    entry = row else return true
    tells_diners(before, after, id, entry.dish.description, tx.now)
  })

  tx.guard_rule("a new description has a notice for each party that has the dish", diners_are_told)

  only_own_request = after.lines.all_changes(before.lines, (date, _, _) => {
    others_requests_match(before, after, tx.user_id, date)
  })

  kept_line = tx.keeps_rule("a guest changes only their own request", is_host or only_own_request)
  proved require kept_line

  same_order = after.lines.all_changes(before.lines, (date, _, _) => {
    others_keep_their_order(before, after, tx.user_id, date)
  })

  tx.guard_rule("a guest doesn't change the order of others in line", is_host or same_order)
}
