// Making, changing and withdrawing a request for a place. waiting.stet then serves the line, in the
// same change.
import calls { Seen }
import time { Date }
import server/backend { Tx }
import ./dish { Portions }
import ./line { Choice, Request }
import ./menu { MenuDish }
import ./orders { night_to_change }
import ./state { State }

pub data OwnRequest { portions: Int, choices: List<Choice> }

pub fn OwnRequest.new(request: Request) -> OwnRequest {
  OwnRequest { portions: request.portions, choices: request.choices }
}

// Makes a request, or changes the one that was `seen`. `shown` is the dishes that they chose from.
export mutation ask(
  edit db: State,
  edit tx: Tx,
  stay_id: Text,
  date: Date,
  seen: Seen<OwnRequest?>,
  shown: Seen<List<MenuDish>>,
  portions: Portions,
  dish_ids: List<Text>,
) {
  night = night_to_change(db, tx, stay_id, date)
  var line = db.saved_line(date)
  was = line.get(stay_id).map(it => OwnRequest(it))
  seen.check_unchanged(was, changed_meanwhile)
  if portions > db.people_without_portion(stay_id, date, night) {
    fail calls.invalid("You can only wait for those in your party who have no portion.")
  }

  dishes = menu.to_wait_for(db, night)
  shown.check_unchanged(dishes, "The menu has just changed. Read it, and then try again.")
  request = Request { portions, choices: choices_from(dishes, dish_ids, portions) }
  if was is some(earlier) and portions > earlier.portions { line.retain((id, _) => id != stay_id) }
  line[stay_id] = request
  db.lines.put(date, line)
}

fn choices_from(dishes: [MenuDish], dish_ids: [Text], portions: Portions) -> List<Choice> {
  if not 1 <= dish_ids.size <= 3 { fail calls.invalid("Choose one to three dishes.") }
  if dish_ids.any(id => dish_ids.count(it => it == id) > 1) {
    fail calls.invalid("Choose each dish only once.")
  }

  dish_ids.map(id => choice_from(dishes, id, portions))
}

fn choice_from(dishes: [MenuDish], id: Str, portions: Portions) -> Choice {
  dish = dishes.first_where(it => it.id == id)?.dish
    else fail calls.invalid("That dish isn't on offer at the moment.")
  if portions > dish.portions_per_pot {
    holds = dish.portions_per_pot.with_noun("portion", "portions")
    fail calls.invalid("A pot of {dish.name} holds only {holds}.")
  }

  Choice(id, dish)
}

// The party has read what one of its dishes has become, and still wants it.
export mutation confirm(
  edit db: State,
  edit tx: Tx,
  stay_id: Text,
  date: Date,
  seen: Seen<Choice>,
) {
  night = night_to_change(db, tx, stay_id, date)
  id = seen.value.dish_id
  var line = db.saved_line(date)
  request = copy line.get(stay_id) else fail calls.invalid(changed_meanwhile)
  if not request.choices.any(it => it.dish_id == id) { fail calls.invalid(changed_meanwhile) }
  latest = menu.as_it_reads(db, night, id)
    else fail calls.not_found("That dish has been removed from the menu.")
  seen.check_unchanged(latest, "That dish has changed again. Read it, and then try again.")
  choices = request.choices.map(it => if it.dish_id == id { latest } else { it })
  line[stay_id] = Request { ..request, choices }
  db.lines.put(date, line)
}

export mutation withdraw(
  edit db: State,
  edit tx: Tx,
  stay_id: Text,
  date: Date,
  seen: Seen<OwnRequest?>,
) {
  _ = night_to_change(db, tx, stay_id, date)
  var line = db.saved_line(date)
  seen.check_unchanged(line.get(stay_id).map(it => OwnRequest(it)), changed_meanwhile)
  line.retain((id, _) => id != stay_id)
  db.lines.put(date, line)
}

const changed_meanwhile =
  "That request has just been met or changed. Look at it, and then try again."
