// The words that claims about a night are made in. None of this runs.
import ./night { Night, Pot }

pub spec fn has_same_orders(before: Night, after: Night) -> Bool {
  every stay_id: Text { keeps_orders_of(before, after, stay_id) }
}

// Whether everyone but this party has just the orders that they had.
pub spec fn spares_others(before: Night, after: Night, stay_id: Str) -> Bool {
  every other: Text { other == stay_id or keeps_orders_of(before, after, other) }
}

spec fn keeps_orders_of(before: Night, after: Night, stay_id: Str) -> Bool {
  after.portions_for(stay_id) == before.portions_for(stay_id) and every pot_id: Text {
    after.order(pot_id, stay_id) == before.order(pot_id, stay_id)
  }
}

// Whether each pot that's on was on before, with the same dish.
pub spec fn has_no_new_dish(before: Night, after: Night) -> Bool {
  every id, pot in after.pots {
    before.pots.get(id) is some(was)
      and was.dish_id == pot.dish_id
      and was.dish.name == pot.dish.name
      and was.dish.is_vegetarian == pot.dish.is_vegetarian
  }
}

// Whether this pot was on before, with the same dish in every detail.
pub spec fn was_on(before: Night, pot_id: Str, pot: Pot) -> Bool {
  before.pots.get(pot_id) is some(was) and was.dish_id == pot.dish_id and was.dish == pot.dish
}

pub spec fn has_only_old_pots(before: Night, after: Night) -> Bool {
  every id, pot in after.pots { was_on(before, id, pot) }
}

pub spec fn has_room(night: Night, dish_id: Str, portions: Int) -> Bool {
  any _, pot in night.pots { pot.dish_id == dish_id and pot.room() >= portions }
}
