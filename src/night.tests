const lamb = Dish { name: "Lamb", portions_per_pot: 6 }
const fish = Dish { name: "Fish", portions_per_pot: 4 }

// The cook has one pot, in which Ann has two portions of lamb and Bo has three.
fn shared_pot() -> Night {
  var night = Night { pot_count: 1 }
  night.start("pot", "lamb", lamb, "ann", 2)
  night.set_order("pot", "bo", 3)
  night
}

test "a pot fills to the brim and no further" {
  var night = shared_pot()
  expect night.set_order("pot", "cy", 2) fails Refusal.too_many(1)
  expect night.set_order("pot", "bo", 5) fails Refusal.too_many(4)
  night.set_order("pot", "bo", 4)
  expect night.pots.values().map(pot => pot.room()) == [0]
}

test "a pot is freed by the last party to leave, and not by the one that started it" {
  var night = shared_pot()
  night.leave("pot", "ann")
  expect night.order("pot", "bo") == 3
  expect night.start("other", "fish", fish, "ann", 2) fails Refusal.no_free_pot

  night.leave("pot", "bo")
  expect night.set_order("pot", "cy", 1) fails Refusal.pot_is_gone
  expect night.start("other", "fish", fish, "ann", 5) fails Refusal.too_many(4)
  night.start("other", "fish", fish, "ann", 4)
  expect night.free_pots() == 0
}
