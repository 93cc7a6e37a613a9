// The rules about a dish, on the menu and in its pots. rules.stet lists them.
import unicode
import server/saved_state { Tx }
import ./change_specs { is_as_ordered, only_revises, starts_only_offers }
import ./dish { Dish }
import ./line_specs { nights_obey_rules }
import ./night { Night }
import ./rule_helpers { all_changed_nights, is_by_host }
import ./state { State }

pub fn pot_keeps_its_dish(before: State, after: State, edit tx: Tx) {
  kept = tx.keeps_rule("a pot's dish never changes", all_keep_dishes(before, after))
  proved require kept
}

fn all_keep_dishes(before: State, after: State) -> Bool {
  claim every is_host: Bool {
    if nights_obey_rules(before, after, is_host) { result }
  }

  all_changed_nights(before, after, (_, was, night) => keeps_dishes(was, night))
}

pub fn keeps_dishes(was: Night, night: Night) -> Bool {
  night.pots.all((id, pot) => {
    earlier = was.pots.get(id) else return true
    pot.dish_id == earlier.dish_id
      and pot.dish.name == earlier.dish.name
      and pot.dish.is_vegetarian == earlier.dish.is_vegetarian
  })
}

pub fn pots_follow_menu(before: State, after: State, edit tx: Tx) {
  kept = tx.keeps_rule(
    "a pot goes on with an offered dish, and then only follows the host's menu",
    all_follow_menu(before, after, is_by_host(tx)),
  )
  proved require kept
}

fn all_follow_menu(before: State, after: State, is_host: Bool) -> Bool {
  claim if nights_obey_rules(before, after, is_host) { result }

  all_changed_nights(before, after, (_, was, night) => follows_menu(after, is_host, was, night))
}

// Whether each new pot has an offered dish, just as the menu gives it. A pot that was on keeps its
// size and description, unless the host brings it into line with the menu.
pub fn follows_menu(db: State, is_host: Bool, was: Night, night: Night) -> Bool {
  claim if identical(was.pots, night.pots) { result }
  claim if starts_only_offers(db, was, night) or (is_host and only_revises(db, was, night)) {
    result
  }

  night.pots.all((id, pot) => {
    entry = db.dishes.get(pot.dish_id)
    match was.pots.get(id) {
      some(earlier) => pot.dish == earlier.dish or (is_host and entry?.dish == pot.dish)
      none => entry is some(offer) and offer.is_offered and offer.dish == pot.dish
    }
  })
}

// Tonight's pot doesn't follow the menu after noon, so the rules about pots don't cover this.
pub fn dish_keeps_name_and_mark(before: State, after: State, edit tx: Tx) {
  same_food = after.dishes.all_changes(before.dishes, (id, _, row) => {
    entry = row else return true
    stays_as_ordered(before, id, entry.dish, tx.now)
  })

  kept = tx.keeps_rule("a dish that's still to be eaten keeps its name and mark", same_food)
  proved require kept
}

// Whether `dish` has the name and the vegetarian mark of each of its pots, tonight or later, or
// else those that the menu gave it already. Those can differ if the clock has been set back a day.
fn stays_as_ordered(db: State, dish_id: Str, dish: Dish, now: Moment) -> Bool {
  claim result == is_as_ordered(db, dish_id, dish, now)

  is_same = db.dishes.get(dish_id) is some(was)
    and was.dish.name == dish.name
    and was.dish.is_vegetarian == dish.is_vegetarian
  is_same or db.nights_from_today(now).all(date => db.night(date).pots.all((_, pot) => {
    pot.dish_id != dish_id
      or (pot.dish.name == dish.name and pot.dish.is_vegetarian == dish.is_vegetarian)
  }))
}

// Guests know a dish by its name, and the other rules know it by its id.
pub fn no_dish_takes_name_in_use(before: State, after: State, edit tx: Tx) {
  names_are_clear = after.dishes.all_changes(before.dishes, (id, old_row, row) => {
    entry = row else return true
    old_row?.dish.name == entry.dish.name or owns_name(after, id, entry.dish.name, tx.now)
  })

  tx.guard_rule("no dish takes the name of another that's still to be eaten", names_are_clear)
}

// Whether each pot that has this name, tonight or later, is a pot of this dish.
fn owns_name(db: State, dish_id: Str, name: Str, now: Moment) -> Bool {
  db.nights_from_today(now).all(date => db.night(date).pots.all((_, pot) => {
    pot.dish_id == dish_id or unicode.name_key(pot.dish.name) != unicode.name_key(name)
  }))
}
