// The words that claims about a night are made in. None of this runs.
import ./night { Night, Pot }

pub spec fn has_same_orders(before: Night, after: Night) -> Bool {
  every stay_id: Text { keeps_orders_of(before, after, stay_id) }
}

// Whether everyone but this party has just the orders that they had.
pub spec fn spares_others(before: Night, after: Night, stay_id: Str) -> Bool {
  every other: Text { other == stay_id or keeps_orders_of(before, after, other) }
}

pub spec fn keeps_orders_of(before: Night, after: Night, stay_id: Str) -> Bool {
  after.portions_for(stay_id) == before.portions_for(stay_id) and every pot_id: Text {
    after.order(pot_id, stay_id) == before.order(pot_id, stay_id)
  }
}

// Whether each pot that's on was on before, with the same dish.
pub spec fn has_no_new_dish(before: Night, after: Night) -> Bool {
  every id, pot in after.pots {
    before.pots.get(id) is some(was)
      and was.dish_id == pot.dish_id
      and was.dish.name == pot.dish.name
      and was.dish.is_vegetarian == pot.dish.is_vegetarian
  }
}

// Whether this pot was on before, with the same dish in every detail.
pub spec fn was_on(before: Night, pot_id: Str, pot: Pot) -> Bool {
  before.pots.get(pot_id) is some(was) and was.dish_id == pot.dish_id and was.dish == pot.dish
}

pub spec fn has_only_old_pots(before: Night, after: Night) -> Bool {
  every id, pot in after.pots { was_on(before, id, pot) }
}

pub spec fn has_room(night: Night, dish_id: Str, portions: Int) -> Bool {
  any _, pot in night.pots { pot.dish_id == dish_id and pot.room() >= portions }
}

// Whether the party has this many more portions in one pot of this dish.
pub spec fn gains(before: Night, after: Night, stay_id: Str, dish_id: Str, portions: Int) -> Bool {
  any id, pot in after.pots {
    pot.dish_id == dish_id and after.order(id, stay_id) == before.order(id, stay_id) + portions
  }
}

// Whether each pot of which the party has more has the description that they read.
pub spec fn gains_only_as_read(
  before: Night,
  after: Night,
  stay_id: Str,
  description: Str,
) -> Bool {
  every id, pot in after.pots {
    pot.portions_for(stay_id) <= before.order(id, stay_id) or pot.dish.description == description
  }
}

// Whether the party has this many portions in this pot, and just what they had in the others.
pub spec fn sets_one_order(
  before: Night,
  after: Night,
  stay_id: Str,
  pot_id: Str,
  portions: Int,
) -> Bool {
  every id: Text {
    after.order(id, stay_id) == if id == pot_id { portions } else { before.order(id, stay_id) }
  }
}

// Whether the party's order in this pot has become an order of this dish, of the same size.
pub spec fn has_moved(
  before: Night,
  after: Night,
  stay_id: Str,
  pot_id: Str,
  dish_id: Str,
) -> Bool {
  portions = before.order(pot_id, stay_id)
  after.portions_for(stay_id) == before.portions_for(stay_id)
    and (before.pots.get(pot_id)?.dish_id == dish_id
      or (after.order(pot_id, stay_id) == 0 and gains(before, after, stay_id, dish_id, portions)))
}
