// How a dish that was removed comes back. Pots and requests know a dish by its id, but the host
// adds one by its name. So a name gets its old id back while anyone is still counting on that dish:
// 1. It's in a pot tonight or later. It then has that pot again, and its diners.
// 2. Or a party is waiting for it, under that name.
// Any other name is a new dish, which nobody has ordered or asked for.
import unicode
import server/backend { Tx }
import ./current_line
import ./dish { Dish }
import ./notices
import ./state { State }

// The id that a dish is added under. If it's still in a pot, `last_heard` is the dish as its diners
// know it.
pub data Opening { id: Text, last_heard: Dish? = none }

// Call this before adding a dish of this name. If it comes back only for the line, this forgets its
// last notice, since nobody who was told has the dish any more.
pub fn make_way_for(edit db: State, edit tx: Tx, name: Str) -> Opening {
  if still_in_pot(db, name, tx.now) is some(opening) { return opening }
  id = still_awaited(db, name, tx.now) else return Opening { id: tx.new_id() }
  notices.forget(edit db, id)
  Opening { id }
}

// Tonight's pot doesn't follow an edit after noon, so the dish is that of its latest pot, with the
// words in its notice.
fn still_in_pot(db: State, name: Str, now: Moment) -> Opening? {
  pots = db.pots_from_today(now)
  pot = try pots.last_where(it => it.dish.is_named(name) and not db.dishes.has(it.dish_id))
  description = db.notices.get(pot.dish_id)?.description else pot.dish.description
  Opening { id: pot.dish_id, last_heard: Dish { ..pot.dish, description } }
}

// A dish that's in a pot under another name isn't this one, whatever a request calls it.
fn still_awaited(db: State, name: Str, now: Moment) -> Text? {
  key = unicode.name_key(name)
  in_pots = db.pots_from_today(now).map(pot => pot.dish_id)
  for date in db.lines_from_today(now) {
    for choice in current_line.on(db, date).values().flat_map(request => request.choices) {
      if db.dishes.has(choice.dish_id) or in_pots.has(choice.dish_id) { continue }
      if unicode.name_key(choice.name) == key { return choice.dish_id }
    }
  }

  none
}
