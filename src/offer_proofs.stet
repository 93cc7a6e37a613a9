// Proves that a night's menu offers only what the server would accept. Each function asks for the
// menu, picks any one of its offers, and sends that as the page would, before anything else has
// changed. Nothing calls this code.
import calls { Seen }
import time { Date }
import server/backend { Tx, User }
import ../share/portions { most_to_add }
import ./dinner { NightMenu }
import ./dish { Description, Portions }
import ./orders
import ./requests
import ./state { State }

// Returns none if there's no menu for this change's caller to choose from.
fn menu_for(db: State, tx: Tx, user: User, stay_id: Text, wanted: Date?) -> NightMenu? {
  if user.id != tx.user_id or user.role != tx.role { return none }
  dinner.night_menu(user, db, tx.now, stay_id, wanted) catch _ { return none }
}

pub fn can_start(
  edit db: State,
  edit tx: Tx,
  user: User,
  stay_id: Text,
  wanted: Date?,
  pick: Int,
  count: Portions,
) -> Bool fails nothing {
  claim result

  menu = menu_for(db, tx, user, stay_id, wanted) else return true
  offer = menu.to_start.get(pick) else return true
  if count > most_to_add(menu.undecided, offer.dish.portions_per_pot) { return true }
  orders.start(edit db, edit tx, menu.stay_id, menu.date, Seen.of(offer), count) catch _ {
    return false
  }

  true
}

// This covers joining a pot, and having more or less of one.
pub fn can_join(
  edit db: State,
  edit tx: Tx,
  user: User,
  stay_id: Text,
  wanted: Date?,
  pick: Int,
  count: Portions,
) -> Bool fails nothing {
  claim result

  menu = menu_for(db, tx, user, stay_id, wanted) else return true
  pot = menu.pots.get(pick) else return true
  more = most_to_add(menu.undecided, pot.dish.portions_per_pot, pot.portions)
  if not menu.is_open or count > pot.order.portions + more { return true }
  orders.set_portions(
    edit db,
    edit tx,
    menu.stay_id,
    menu.date,
    Seen.of(pot.order),
    Seen.of(pot.dish.description),
    count,
  ) catch _ {
    return false
  }

  true
}

// A screen that has an old description, whatever that was, can still take less.
pub fn can_take_less(
  edit db: State,
  edit tx: Tx,
  user: User,
  stay_id: Text,
  wanted: Date?,
  pick: Int,
  described: Seen<Description>,
  count: Portions,
) -> Bool fails nothing {
  claim result

  menu = menu_for(db, tx, user, stay_id, wanted) else return true
  pot = menu.pots.get(pick) else return true
  if not menu.is_open or count >= pot.order.portions { return true }
  order = Seen.of(pot.order)
  orders.set_portions(edit db, edit tx, menu.stay_id, menu.date, order, described, count) catch _ {
    return false
  }

  true
}

pub fn can_leave(
  edit db: State,
  edit tx: Tx,
  user: User,
  stay_id: Text,
  wanted: Date?,
  pick: Int,
) -> Bool fails nothing {
  claim result

  menu = menu_for(db, tx, user, stay_id, wanted) else return true
  pot = menu.pots.get(pick) else return true
  if not menu.is_open { return true }
  orders.leave(edit db, edit tx, menu.stay_id, menu.date, Seen.of(pot.order)) catch _ {
    return false
  }

  true
}

pub fn can_switch(
  edit db: State,
  edit tx: Tx,
  user: User,
  stay_id: Text,
  wanted: Date?,
  pick: Int,
  to: Int,
) -> Bool fails nothing {
  claim result

  menu = menu_for(db, tx, user, stay_id, wanted) else return true
  pot = menu.pots.get(pick) else return true
  offer = pot.switches.get(to) else return true
  orders.switch(
    edit db,
    edit tx,
    menu.stay_id,
    menu.date,
    Seen.of(pot.order),
    Seen.of(offer),
  ) catch _ {
    return false
  }

  true
}

// The page offers a party any one of these dishes whose pot holds that many.
pub fn can_wait(
  edit db: State,
  edit tx: Tx,
  user: User,
  stay_id: Text,
  wanted: Date?,
  pick: Int,
  count: Portions,
) -> Bool fails nothing {
  claim result

  menu = menu_for(db, tx, user, stay_id, wanted) else return true
  offer = menu.to_wait_for.get(pick) else return true
  if menu.waiting is not none or count > most_to_add(menu.undecided, offer.dish.portions_per_pot) {
    return true
  }

  shown = Seen.of(menu.to_wait_for)
  requests.ask(edit db, edit tx, menu.stay_id, menu.date, Seen.of(none), shown, count, [
    offer.id,
  ]) catch _ {
    return false
  }

  true
}
