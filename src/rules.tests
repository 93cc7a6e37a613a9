// These tests break each rule in rules.stet on purpose. The mutations never do, so nothing else
// would notice if a rule were weakened or removed.
import ./dish { Description, Portions }
import ./helpers { march }
import ./line { Choice, Request }
import ./notice { Telling }

const lamb = Dish { name: "Lamb" }
const quince = Dish { name: "Quince" }  // This is out of season.

// Ann and Bo are each in a party of two, from 1 to 4 March. They share a pot on the first night,
// and are waiting on the second. Bo is eating out on the third.
fn sample_state() -> State {
  var db = State {}, night = Night { pot_count: 2 }
  db.dishes.insert("lamb", MenuEntry { dish: lamb })
  db.dishes.insert("quince", MenuEntry { dish: quince, is_offered: false })
  for id in ["ann", "bo"] {
    db.stays.insert(id, stay_for(id))
    db.parties.insert(id, Private(id, Party { name: id, room: "", email: none }))
    db.notes.insert(id, Private(id, Note("No olives")))
  }

  night.start("pot", "lamb", lamb, "ann", 2) catch _ { panic("a pot is free") }
  night.set_order("pot", "bo", 1) catch _ { panic("it has room") }
  db.nights.insert(march(1), night)
  wait_in_line(edit db, ["bo", "ann"], day: 2)
  db.set_eating_out("bo", march(3), true)
  db
}

fn stay_for(guest_id: Text) -> Stay {
  Stay { guest_id, arrival: march(1), departure: march(4), party_size: 2 }
}

// Returns the name of the rule that this edit breaks, or "" if it's allowed.
fn broken_by(user_id: Str, hour: Int = 9, make_edit: fn(edit State)) -> Text {
  (before, role) = (sample_state(), Role.from_name(user_id) else :guest)
  var after = copy before
  var tx = saved_state.fake_tx(user_id, march(1).start_of_day() + 1h * hour, role.rank())
  make_edit(edit after)
  tx.skip_proof()
  rules_for_callers(before, after, edit tx)
  saved_state.run_rules(before, after, edit tx)
  if tx.broken_rule is some(rule) { "{rule.text()}" } else { "" }
}

// Gives a night one pot with these orders, with none of a mutation's checks.
fn force(
  edit db: State,
  orders: [(Text, Int)],
  dish: Dish = lamb,
  day: Int = 1,
  pot_count: Int = 2,
  dish_id: Str = "lamb",
) {
  var night = Night { pot_count }
  night.pots["pot"] = Pot { dish_id, dish, orders: Map.of(orders, ((id, n)) => (id, Portions(n))) }

  db.nights.put(march(day), night)
}

fn wait_in_line(edit db: State, stay_ids: [Text], day: Int) {
  request = Request { portions: 1, choices: [Choice("quince", quince)] }
  db.lines.put(march(day), Map.of(stay_ids, id => (id, request)))
}

fn set_usual(edit db: State, count: PotCount, last_closed: Date) {
  db.past_counts.put(last_closed.day_number(), db.usual_pot_count)
  db.usual_pot_count = count
}

fn notice_of(description: Description, stay_ids: [Text], day: Int = 1) -> Notice {
  parties = Map.of(stay_ids, id => (id, Telling { nights: [march(day)], is_mailed: false }))
  Notice { dish_name: "Lamb", description, parties }
}

fn february(day: Int) -> Date { Date.of(2027, 2, day) else panic("not in February") }

test "only the host can set someone else's name" {
  expect broken_by(each("ann", "host"), db => db.names.put("ann", "Ann")) == ""
  expect broken_by(each("bo", "cook"), db => db.names.put("ann", "Ann")).contains("else's name")
}

test "a change to a stay names no account" {
  changes_dates = each(false, true)
  broken = broken_by("host", db => {
    db.names.put("zed", "Bo")
    if changes_dates {
      db.stays.put("bo", Stay { ..stay_for("bo"), departure: march(5) })
    } else {
      db.parties.put("bo", Private("bo", Party { name: "Bo", room: "", email: none }))
    }
  })

  expect broken.contains("names no account")
}

test "only the host changes the menu, the stays and the number of pots" {
  (user_id, part) = (each("host", "cook", "ann"), each(0..8))
  broken = broken_by(user_id, db => match part {
    0 => db.dishes.put("quince", MenuEntry { dish: quince })
    1 => db.stays.put("bo", stay_for("ann"))
    2 => db.parties.put("bo", Private("bo", Party { name: "Bo", room: "", email: none }))
    3 => set_usual(edit db, 3, last_closed: february(28))
    4 => db.past_counts.put(february(28).day_number(), 2)
    5 => db.nights.put(march(1), Night { ..db.night(march(1)), has_own_count: true })
    6 => db.nights.put(march(2), Night { pot_count: 2, has_own_count: true })
    else => force(edit db, [("ann", 2), ("bo", 1)], pot_count: 3)
  })

  expect if user_id == "host" { broken == "" } else { broken.contains("only the host changes") }
}

test "a guest changes only their own order" {
  expect broken_by("ann", db => force(edit db, [("bo", 1)])) == ""
  expect broken_by("host", db => force(edit db, [("ann", 2)])) == ""
  expect broken_by(each("ann", "cook"), db => force(edit db, [("ann", 2)])).contains("own order")
  expect broken_by("ann", db => force(edit db, [("bo", 2)])).contains("own order")
  expect broken_by("ann", db => force(edit db, [("bo", 1)], day: 2)).contains("own order")
  expect broken_by("ann", db => db.nights.remove(march(1))).contains("own order")
}

test "a guest changes only their own request" {
  expect broken_by(each("ann", "host"), db => wait_in_line(edit db, ["bo"], day: 2)) == ""
  expect broken_by("ann", db => wait_in_line(edit db, ["ann"], day: 2)).contains("own request")
  expect broken_by("ann", db => wait_in_line(edit db, ["bo"], day: 3)).contains("own request")
  expect broken_by("cook", db => wait_in_line(edit db, ["ann", "bo"], day: 2))
    .contains("order of others")
}

test "even the host changes a night's orders for one party at a time" {
  expect broken_by("host", db => force(edit db, [("ann", 1), ("bo", 1)])) == ""
  expect broken_by("host", db => force(edit db, [("ann", 1)])).contains("one party at a time")
  expect broken_by("host", db => db.nights.remove(march(1))).contains("one party at a time")

  both: List<(Text, Int)> = [("ann", 1), ("bo", 1)]
  expect broken_by("host", db => force(edit db, both, day: 2)).contains("one party at a time")
}

test "a change to the menu, a stay or the number of pots spares everyone who is staying" {
  part = each(0..4)
  broken = broken_by("host", db => {
    force(edit db, [("ann", 2)])  // Bo loses his dinner.
    match part {
      0 => db.dishes.remove("lamb")
      1 => db.stays.put("ann", Stay { ..stay_for("ann"), departure: march(2) })
      2 => set_usual(edit db, 3, last_closed: february(28))
      else => force(edit db, [("ann", 2)], pot_count: 1)
    }
  })

  expect broken.contains("spares everyone who is staying")
}

test "a canceled stay gives up its own order, but not the pot that it shared" {
  frees_pot = each(false, true)
  broken = broken_by("host", db => {
    db.stays.remove("ann")
    if frees_pot { db.nights.remove(march(1)) } else { force(edit db, [("bo", 1)]) }
  })

  expect if frees_pot { broken.contains("one party at a time") } else { broken == "" }
}

test "a guest changes only their own note" {
  note = Private("ann", Note("No nuts"))
  expect broken_by(each("ann", "host"), db => db.notes.put("ann", note)) == ""
  expect broken_by(each("bo", "cook"), db => db.notes.put("ann", note)).contains("own note")
}

test "a guest says only of their own party whether it's eating out" {
  (user_id, (day, is_out)) = (each("bo", "host", "ann", "cook"), each((2, true), (3, false)))
  broken = broken_by(user_id, db => db.set_eating_out("bo", march(day), is_out))
  expect if user_id is "bo" | "host" { broken == "" } else { broken.contains("their own party") }
}

test "a party with a stay or an order keeps its name and note" {
  (is_canceled, part) = (each(false, true), each(0..3))
  broken = broken_by("host", hour: 12, db => {
    if is_canceled { db.stays.remove("ann") }
    match part {
      0 => db.parties.remove("ann")
      1 => db.notes.remove("ann")
      else => db.stays.insert("cy", stay_for("cy"))
    }
  })

  expect broken.contains("keeps its name and note")
}

test "a pot's dish never changes" {
  dish = each(Dish { name: "Fish" }, Dish { name: "Lamb", is_vegetarian: true })
  broken = broken_by(each("ann", "host"), db => force(edit db, [("ann", 2), ("bo", 1)], dish))
  expect broken.contains("dish never changes")
}

test "a pot goes on only with an offered dish, just as the menu gives it" {
  (dish_id, dish) = each(
    ("tripe", Dish { name: "Tripe" }),
    ("quince", quince),
    ("lamb", quince),
    ("lamb", Dish { ..lamb, portions_per_pot: 40 }),
  )
  broken = broken_by(
    each("ann", "host"),
    db => force(edit db, [("ann", 1)], dish, day: 2, dish_id: dish_id),
  )
  expect broken.contains("an offered dish")
}

test "a pot's size and description change only with the host's menu" {
  dish = each(Dish { ..lamb, portions_per_pot: 3 }, Dish { ..lamb, description: "With nuts." })
  orders: List<(Text, Int)> = [("ann", 2), ("bo", 1)]
  expect broken_by(each("ann", "host"), db => force(edit db, orders, dish)).contains("host's menu")

  broken = broken_by("host", db => {
    db.dishes.put("lamb", MenuEntry { dish })
    force(edit db, orders, dish)
    db.notices.put("lamb", notice_of(dish.description, ["ann", "bo"]))
  })

  expect broken == ""
}

test "a new description has a notice for each party that has the dish" {
  (notice, is_enough) = each(
    (notice_of("With nuts.", ["ann", "bo"]), true),
    (notice_of("With nuts.", ["ann"]), false),
    (notice_of("With nuts.", ["ann", "bo"], day: 2), false),
    (notice_of("With eggs.", ["ann", "bo"]), false),
  )
  broken = broken_by("host", hour: each(9, 13), db => {
    db.dishes.put("lamb", MenuEntry { dish: Dish { ..lamb, description: "With nuts." } })
    db.notices.put("lamb", notice)
  })

  expect if is_enough { broken == "" } else { broken.contains("has a notice") }
}

test "no dish takes the name of another that's in a pot tonight or later" {
  (id, hour) = (each("lamb", "new", "quince"), each(9, 12, 23, 24))
  broken = broken_by("host", hour: hour, db => {
    db.dishes.remove("lamb")
    db.dishes.put(id, MenuEntry { dish: Dish { name: if id == "lamb" { "Lamb" } else { "LAMB" } } })
  })

  expect if id == "lamb" or hour == 24 { broken == "" } else { broken.contains("takes the name") }
}

test "a dish that's in a pot tonight or later keeps its name and mark" {
  dish = each(Dish { name: "Tripe" }, Dish { name: "LAMB" }, Dish { ..lamb, is_vegetarian: true })
  hour = each(-1, 9, 12, 23, 24)
  broken = broken_by("host", hour: hour, db => db.dishes.put("lamb", MenuEntry { dish }))
  expect if hour == 24 { broken == "" } else { broken.contains("keeps its name and mark") }
}

test "a party orders at most a portion each, on the nights of their stay" {
  user_id = each("ann", "host")
  expect broken_by(user_id, db => force(edit db, [("ann", 2)], day: 3)) == ""
  expect broken_by(user_id, db => force(edit db, [("ann", 3)], day: 3)).contains("a portion each")
  expect broken_by(user_id, db => force(edit db, [("ann", 1)], day: 4)).contains("a portion each")
}

test "a party that's eating out is given no portion" {
  takes_it_back = each(false, true)
  broken = broken_by(each("bo", "host"), db => {
    force(edit db, [("bo", 1)], day: 3)
    db.set_eating_out("bo", march(3), not takes_it_back)
  })

  expect if takes_it_back { broken == "" } else { broken.contains("given no portion") }
}

test "a party eats out only on the nights of its stay" {
  broken = [
    broken_by("bo", db => db.set_eating_out("bo", march(4), true)),
    broken_by("host", db => db.stays.put("bo", Stay { ..stay_for("bo"), departure: march(3) })),
    broken_by("host", hour: 12, db => db.stays.remove("bo")),
  ]

  expect broken.all(rule => rule.contains("eats out only on the nights"))
}

test "a night is final at noon" {
  user_id = each("ann", "host")
  expect broken_by(user_id, hour: 11, db => force(edit db, [("bo", 1)])) == ""
  expect broken_by(user_id, hour: 12, db => force(edit db, [("bo", 1)])).contains("final at noon")
}

test "a night's line is final at noon" {
  expect broken_by("bo", hour: 11, db => wait_in_line(edit db, ["bo"], day: 1)) == ""
  expect broken_by(each("bo", "host"), hour: 12, db => wait_in_line(edit db, ["bo"], day: 1))
    .contains("final at noon")
}

test "a night that has no row is final at noon too" {
  broken = [
    broken_by("host", db => { db.usual_pot_count = 0 }),
    broken_by("host", hour: 12, db => set_usual(edit db, 0, last_closed: february(28))),
    broken_by("host", db => db.past_counts.put(february(1).day_number(), 0)),
  ]

  expect broken.all(rule => rule.contains("final at noon"))
  expect broken_by("host", hour: 12, db => set_usual(edit db, 0, last_closed: march(1))) == ""
}

test "a change to a stay leaves no open order outside it" {
  smaller =
    each(Stay { ..stay_for("ann"), party_size: 1 }, Stay { ..stay_for("ann"), arrival: march(2) })
  expect broken_by("host", db => db.stays.put("ann", smaller)).contains("no open order")
  expect broken_by("host", db => db.stays.remove("ann")).contains("no open order")
  expect broken_by("host", hour: 12, db => db.stays.remove("ann")) == ""
}
