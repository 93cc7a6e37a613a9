// Making, changing and withdrawing a request for a place. waiting.stet then serves the line, in the
// same change.
import calls { Seen }
import time { Date }
import server/backend { Tx }
import ./change_specs { sets_eating_out }
import ./dish { Portions }
import ./line { Choice, Line, Request }
import ./line_specs { changes_one_request, is_as_read }
import ./menu { MenuDish }
import ./offer_specs { may_order }
import ./offers
import ./orders { night_to_change }
import ./riad_time
import ./state { State }

pub data OwnRequest { portions: Int, choices: List<Choice> }

pub fn OwnRequest.new(request: Request) -> OwnRequest {
  OwnRequest { portions: request.portions, choices: request.choices }
}

// Makes a request, or changes the one that was `seen`. `shown` is the dishes that they chose from.
export mutation ask(
  edit db: State,
  edit tx: Tx,
  stay_id: Text,
  date: Date,
  seen: Seen<OwnRequest?>,
  shown: Seen<List<MenuDish>>,
  portions: Portions,
  dish_ids: List<Text>,
) {
  claim changes_one_request(old db, db, date, stay_id)
  claim if succeeds {
    may_order(old db, tx.user_id, tx.role, stay_id) and riad_time.is_open(date, tx.now)
  }

  claim if succeeds {
    db.saved_line(date).get(stay_id) is some(saved)
      and saved.portions == portions
      and are_as_shown(saved.choices, shown.value, dish_ids)
      and has_its_place((old db).saved_line(date), db.saved_line(date), stay_id, portions)
      and sets_eating_out(old db, db, stay_id, date, false)
  }

  night = night_to_change(db, tx, stay_id, date)
  var line = db.saved_line(date)
  seen.check_unchanged(line.get(stay_id).map(it => OwnRequest(it)), changed_meanwhile)
  if portions > db.people_without_portion(stay_id, date, night) {
    fail calls.invalid("You can only wait for those in your party who have no portion.")
  }

  dishes = offers.to_wait_for(db, night)
  shown.check_unchanged(dishes, "The menu has just changed. Read it, and then try again.")
  request = Request { portions, choices: choices_from(dishes, dish_ids, portions) }
  enter(edit line, stay_id, request)
  db.lines.put(date, line)
  db.set_eating_out(stay_id, date, false)
}

fn enter(edit line: Line, stay_id: Text, request: Request) {
  claim has_its_place(old line, line, stay_id, request.portions)
  claim every id: Text {
    line.get(id) == if id == stay_id { request } else { (old line).get(id) }
  }

  if line.get(stay_id) is some(had) and request.portions > had.portions {
    line.retain((id, _) => id != stay_id)
    prove line.keys() == (old line).keys().filter(id => id != stay_id)
  }

  spec ahead = line
  line[stay_id] = request
  prove if not ahead.has(stay_id) { line.keys() == ahead.keys() + [stay_id] }
}

// Only a new request, or one for more portions, goes to the back.
spec fn has_its_place(was: Line, line: Line, stay_id: Text, portions: Int) -> Bool {
  opaque

  if was.get(stay_id) is some(had) and portions <= had.portions {
    line.keys() == was.keys()
  } else {
    line.keys() == was.keys().filter(id => id != stay_id) + [stay_id]
  }
}

// Whether these are the dishes that have those ids, in that order and just as they were shown.
spec fn are_as_shown(choices: [Choice], shown: [MenuDish], dish_ids: [Text]) -> Bool {
  choices.size == dish_ids.size and every i, choice in choices {
    choice.dish_id == dish_ids[i]
      and any offer in shown { is_as_read(choice, offer.id, offer.dish) }
  }
}

fn choices_from(dishes: [MenuDish], dish_ids: [Text], portions: Portions) -> List<Choice> {
  claim if succeeds { are_as_shown(result, dishes, dish_ids) }
  claim if dish_ids is [id]
      and (any offer in dishes { offer.id == id })
      and every offer in dishes { offer.id != id or portions <= offer.dish.portions_per_pot } {
    succeeds
  }

  if not 1 <= dish_ids.size <= 3 { fail calls.invalid("Choose one to three dishes.") }
  if dish_ids.any(id => dish_ids.count(it => it == id) > 1) {
    fail calls.invalid("Choose each dish only once.")
  }

  dish_ids.map(id => choice_from(dishes, id, portions))
}

fn choice_from(dishes: [MenuDish], id: Str, portions: Portions) -> Choice {
  dish = dishes.first_where(it => it.id == id)?.dish
    else fail calls.invalid("That dish isn't on offer at the moment.")
  if portions > dish.portions_per_pot {
    holds = dish.portions_per_pot.with_noun("portion", "portions")
    fail calls.invalid("A pot of {dish.name} holds only {holds}.")
  }

  Choice(id, dish)
}

// The party has read what one of its dishes has become, and still wants it.
export mutation confirm(
  edit db: State,
  edit tx: Tx,
  stay_id: Text,
  date: Date,
  seen: Seen<Choice>,
) {
  claim changes_one_request(old db, db, date, stay_id)
  claim if succeeds {
    may_order(old db, tx.user_id, tx.role, stay_id) and riad_time.is_open(date, tx.now)
  }

  claim db.saved_line(date).keys() == (old db).saved_line(date).keys()
  claim if succeeds {
    (old db).saved_line(date).get(stay_id) is some(had)
      and db.saved_line(date).get(stay_id) is some(saved)
      and saved.portions == had.portions
      and saved.choices
        == had.choices.map(it => if it.dish_id == seen.value.dish_id { seen.value } else { it })
  }

  night = night_to_change(db, tx, stay_id, date)
  id = seen.value.dish_id
  var line = db.saved_line(date)
  request = copy line.get(stay_id) else fail calls.invalid(changed_meanwhile)
  if not request.choices.any(it => it.dish_id == id) { fail calls.invalid(changed_meanwhile) }
  latest = offers.as_it_reads(db, night, id)
    else fail calls.not_found("That dish has been removed from the menu.")
  seen.check_unchanged(latest, "That dish has changed again. Read it, and then try again.")
  choices = request.choices.map(it => if it.dish_id == id { latest } else { it })
  line[stay_id] = Request { ..request, choices }
  db.lines.put(date, line)
}

export mutation withdraw(
  edit db: State,
  edit tx: Tx,
  stay_id: Text,
  date: Date,
  seen: Seen<OwnRequest?>,
) {
  claim changes_one_request(old db, db, date, stay_id)
  claim if succeeds {
    may_order(old db, tx.user_id, tx.role, stay_id) and riad_time.is_open(date, tx.now)
  }

  claim if succeeds {
    db.saved_line(date).keys() == (old db).saved_line(date).keys().filter(id => id != stay_id)
  }

  _ = night_to_change(db, tx, stay_id, date)
  var line = db.saved_line(date)
  seen.check_unchanged(line.get(stay_id).map(it => OwnRequest(it)), changed_meanwhile)
  line.retain((id, _) => id != stay_id)
  db.lines.put(date, line)
}

const changed_meanwhile =
  "That request has just been met or changed. Look at it, and then try again."
