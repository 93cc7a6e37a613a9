// What guests are offered of the host's menu, and how a dish reads to them now.
import calls { Seen }
import ./line { Choice, Request }
import ./menu { MenuDish }
import ./night { Night, Pot }
import ./offer_specs { is_on_offer, is_warning_for }
import ./state { State }

pub fn all_offered(db: State) -> List<MenuDish> {
  claim every offer: MenuDish { result.has(offer) == is_on_offer(db, offer) }

  db.dishes.all().to_list().map(((id, entry)) => MenuDish(id, entry)).filter(it => it.is_offered)
}

// The dishes that are offered, and then any others that are on that night.
pub fn to_wait_for(db: State, night: Night) -> List<MenuDish> {
  claim every offer in result {
    is_on_offer(db, offer)
      or any _, pot in night.pots { pot.dish_id == offer.id and pot.dish == offer.dish }
  }

  claim every one in result {
    every other in result { one.id != other.id or one == other }
  }

  var dishes = all_offered(db)
  for _, pot in night.pots {
    invariant every one in dishes {
      every other in dishes { one.id != other.id or one == other }
    }

    if dishes.any(it => it.id == pot.dish_id) { continue }
    dishes.push(MenuDish { id: pot.dish_id, dish: pot.dish, is_offered: false })
  }

  dishes
}

// Returns none if the dish has been removed, and isn't on that night.
pub fn as_it_reads(db: State, night: Night, id: Str) -> Choice? {
  if db.dishes.get(id) is some(entry) { return Choice(id, entry.dish) }
  for _, pot in night.pots {
    if pot.dish_id == id { return Choice(id, pot.dish) }
  }

  none
}

// Each of a request's dishes that isn't as the party read it, as it now reads.
pub fn changed_since_read(db: State, night: Night, request: Request) -> List<Choice> {
  request.choices.filter_map(choice => {
    latest = try as_it_reads(db, night, choice.dish_id)
    if latest != choice { latest } else { none }
  })
}

// A closed night's pot keeps the description that it had at noon. Tonight's is still to be eaten,
// so this returns the menu's if that differs.
pub fn now_says(db: State, pot: Pot, is_tonight: Bool) -> Text? {
  claim is_warning_for(db, pot, is_tonight, result)

  latest = try db.dishes.get(pot.dish_id)?.dish.description
  if is_tonight and latest != pot.dish.description { latest } else { none }
}

// Returns the dish that a guest chose, if it's still as they saw it.
pub fn still_offered(db: State, seen: Seen<MenuDish>) -> MenuDish {
  current = MenuDish(seen.value.id, menu.find(db, seen.value.id))
  if not current.is_offered {
    fail calls.invalid("That dish isn't on offer at the moment.")
  }

  seen.check_unchanged(current)
  current
}
