// One night's pots, and how parties start, join and leave them. A party goes by its stay's id.
// Nothing here knows who is asking or what the time is.
import ./dish { Dish, Portions }
import ./night_specs {
  gains, has_no_new_dish, has_only_old_pots, has_room, has_same_orders, spares_others, was_on,
}

pub type PotCount = Int where 0 <= it <= 12, "Choose from 0 to 12 pots."

// A pot that's on. It's never empty or overfull. It doesn't record who started it, since that gives
// them no say. It has its own copy of the dish, so that a past night outlives changes to the menu.
pub data Pot { dish_id: Text, dish: Dish, orders: Map<Text, Portions> }
  where orders.size >= 1 and orders.values().sum(n => Int(n)) <= dish.portions_per_pot

// `pot_count` is how many pots the cook has that night, and `pots` are those that are on, by id.
// `has_own_count` means that the host has set the number for this night alone.
pub data Night { pot_count: PotCount, has_own_count: Bool = false, pots: Map<Text, Pot> = Map() }
  where pots.size <= pot_count

pub type Refusal = no_free_pot | pot_is_gone | too_many(room: Int)
pub type Misfit = different_dish | too_small(ordered: Int)

pub fn Pot.portions(self) -> Int { @orders.values().sum(n => Int(n)) }
pub fn Pot.room(self) -> Int { @dish.portions_per_pot - @portions() }
pub fn Pot.portions_for(self, stay_id: Str) -> Int { @orders.get(stay_id) else 0 }

pub fn Night.free_pots(self) -> Int { @pot_count - @pots.size }
pub fn Night.portions(self) -> Int { @pots.values().sum(pot => pot.portions()) }

// What a party has ordered from one pot, which is 0 if they aren't in it.
pub fn Night.order(self, pot_id: Str, stay_id: Str) -> Int {
  pot = @pots.get(pot_id) else return 0
  pot.portions_for(stay_id)
}

pub fn Night.portions_for(self, stay_id: Str) -> Int {
  @pots.values().sum(pot => pot.portions_for(stay_id))
}

// A party is listed once for each pot of this dish that it's in.
pub fn Night.parties_having(self, dish_id: Str) -> List<Text> {
  claim every stay_id: Text {
    result.has(stay_id)
      == any _, pot in @pots { pot.dish_id == dish_id and pot.orders.has(stay_id) }
  }

  var found = List<Text>()
  for _, pot in @pots {
    invariant every stay_id: Text {
      found.has(stay_id) == any id, done in @pots {
        not _rest.has(id) and done.dish_id == dish_id and done.orders.has(stay_id)
      }
    }

    if pot.dish_id == dish_id { found.append(pot.orders.keys()) }
  }

  found
}

// Returns the id of a pot of this dish that has room for this many more portions.
pub fn Night.pot_with_room(self, dish_id: Str, portions: Int) -> Text? {
  claim match result {
    some(id) => @pots.get(id) is some(pot) and pot.dish_id == dish_id and pot.room() >= portions
    none => every _, pot in @pots { pot.dish_id != dish_id or pot.room() < portions }
  }

  for id, pot in @pots {
    if pot.dish_id == dish_id and pot.room() >= portions { return id }
  }

  none
}

pub fn Night.start(
  edit self,
  pot_id: Str,
  dish_id: Str,
  dish: Dish,
  stay_id: Str,
  portions: Portions,
) {
  require not @pots.has(pot_id)
  claim succeeds == (old @pots.size < old @pot_count and portions <= dish.portions_per_pot)
  claim if succeeds {
    @order(pot_id, stay_id) == portions and @pots.get(pot_id)?.dish == dish
  }

  claim spares_others(old self, self, stay_id)
  claim never panics

  if @free_pots() == 0 { fail Refusal.no_free_pot }
  if portions > dish.portions_per_pot { fail Refusal.too_many(dish.portions_per_pot) }

  var orders = Map<Text, Portions>()
  orders[stay_id] = portions

  // allow(slow-guard): A pot has only a few orders.
  @pots[pot_id] = Pot { dish_id, dish, orders }
}

// Joins a pot, or changes how much of it the party wants.
pub fn Night.set_order(edit self, pot_id: Str, stay_id: Str, portions: Portions) {
  claim succeeds
    == ((old @pots).get(pot_id) is some(was)
      and was.portions() - was.portions_for(stay_id) + portions <= was.dish.portions_per_pot)
  claim if succeeds { @order(pot_id, stay_id) == portions }
  claim spares_others(old self, self, stay_id)
  claim never panics

  edit pot = @pots.get(pot_id) else fail Refusal.pot_is_gone
  room = pot.room() + pot.portions_for(stay_id)
  if portions > room { fail Refusal.too_many(room) }

  // allow(slow-guard): A pot has only a few orders.
  pot.orders[stay_id] = portions
}

// Orders more portions of a dish, in a pot that's on if there's room, and otherwise in a new one.
pub fn Night.choose(
  edit self,
  new_pot_id: Str,
  dish_id: Str,
  dish: Dish,
  stay_id: Str,
  portions: Portions,
) {
  require not @pots.has(new_pot_id)
  claim if old @pots.size < old @pot_count and portions <= dish.portions_per_pot { succeeds }
  claim spares_others(old self, self, stay_id)
  claim never panics
  claim if succeeds {
    @portions_for(stay_id) == (old self).portions_for(stay_id) + portions
      and gains(old self, self, stay_id, dish_id, portions)
  }

  claim every id, pot in @pots {
    pot.dish_id == dish_id or @order(id, stay_id) == (old self).order(id, stay_id)
  }

  // A new pot has the dish that was chosen, and the pots that were on keep theirs.
  claim every id, pot in @pots {
    if id == new_pot_id {
      pot.dish_id == dish_id and pot.dish == dish
    } else {
      was_on(old self, id, pot)
    }
  }

  // No pot is used up on an order that could have shared one.
  claim if has_room(old self, dish_id, portions) { succeeds and @pots.size == old @pots.size }

  match @pot_with_room(dish_id, portions) {
    some(pot_id) => @set_order(pot_id, stay_id, @order(pot_id, stay_id) + portions)
    none => @start(new_pot_id, dish_id, dish, stay_id, portions)
  }
}

pub fn Night.leave(edit self, pot_id: Str, stay_id: Str) {
  claim @order(pot_id, stay_id) == 0 and has_only_old_pots(old self, self)
  claim @portions_for(stay_id)
    == (old self).portions_for(stay_id) - (old self).order(pot_id, stay_id)
  claim every id, pot in old @pots {
    id == pot_id or (@pots.get(id) is some(same) and identical(same, pot))
  }

  claim if (old @pots).get(pot_id) is some(was)
      and was.orders.size == 1
      and was.orders.has(stay_id) {
    @pots.size < @pot_count
  }

  claim spares_others(old self, self, stay_id)
  claim never panics

  // The pot stays on just if someone else is in it.
  claim @pots.has(pot_id)
    == any other: Text { other != stay_id and (old self).order(pot_id, other) > 0 }

  edit pot = @pots.get(pot_id) else return
  if pot.orders.all((id, _) => id == stay_id) {
    @pots.retain((id, _) => id != pot_id)
  } else {
    // allow(slow-guard): A pot has only a few orders.
    _ = pot.orders.swap_remove(stay_id)
  }
}

pub fn Night.leave_every_pot(edit self, stay_id: Str) {
  claim every pot_id: Text { @order(pot_id, stay_id) == 0 }
  claim @portions_for(stay_id) == 0
  claim spares_others(old self, self, stay_id) and has_only_old_pots(old self, self)

  pot_ids = @pots.keys()
  for done, pot_id in pot_ids {
    invariant spares_others(old self, self, stay_id) and has_only_old_pots(old self, self)
    invariant @portions_for(stay_id) <= (old self).portions_for(stay_id)
    invariant every i in 0..done { @order(pot_ids[i], stay_id) == 0 }

    @leave(pot_id, stay_id)
  }
}

// Gives a dish's pots its new description or size, which mustn't leave anyone out.
pub fn Night.revise(edit self, dish_id: Str, dish: Dish) {
  claim has_same_orders(old self, self) and has_no_new_dish(old self, self)
  claim every id, pot in @pots { pot.dish_id == dish_id or was_on(old self, id, pot) }
  claim if succeeds {
    every _, pot in @pots { pot.dish_id != dish_id or pot.dish == dish }
  }

  claim never panics

  pot_ids = @pots.keys()
  for done, pot_id in pot_ids {
    invariant has_same_orders(old self, self) and has_no_new_dish(old self, self)
    invariant every id, pot in @pots { pot.dish_id == dish_id or was_on(old self, id, pot) }
    invariant every i in 0..done {
      if @pots.get(pot_ids[i]) is some(pot) { pot.dish_id != dish_id or pot.dish == dish }
    }

    edit pot = @pots.get(pot_id) else continue
    if pot.dish_id == dish_id { pot.revise(dish) }
  }
}

// The menu refuses a new name or mark before it gets here, but only one that's new to the menu. If
// the clock was set back past a renaming, the menu already has another than this pot, and it's this
// that keeps any other edit from passing that on.
fn Pot.revise(edit self, dish: Dish) {
  if dish.name != @dish.name or dish.is_vegetarian != @dish.is_vegetarian {
    fail Misfit.different_dish
  }

  if @portions() > dish.portions_per_pot { fail Misfit.too_small(@portions()) }

  // allow(slow-guard): A pot has only a few orders.
  @dish = dish
}
