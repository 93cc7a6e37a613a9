import test_tabs { css }
import server/scenarios { TestClient, checkpoint, wait }
import ./dinner
import ./helpers {
  Riad, almonds, at_the_desk, berber, book, booking_for, checked_in, chicken, describe_lamb,
  dish_named, eat_out, edit_dish, editing_dish, fish, full_riad, host_with_menu, joining, kefta,
  lamb, listed_for_descriptions, mails_to, menu_for, pots_seen_by, race, remove_dish, signed_in,
  start_pot, starting, switching, walnuts,
}
import ./main { play }
import ./stays { Booking }

with scenarios

test "the host adds a dish, edits it, stops offering it and removes it" with test_tabs {
  play(() => {
    tab = signed_in("host").open_tab("/menu")
    tab.click("Add a dish")
    tab.type("Name", "Tanjia")
    tab.type("Portions a pot holds", "0")
    tab.click("Add")
    expect tab.is_visible("Choose from 1 to 40 portions.")
    tab.type("Portions a pot holds", "5")
    tab.click("Add")
    expect tab.texts(css("main h3")) == ["Tanjia"] and tab.is_visible("5 portions to a pot")

    tab.click("Edit Tanjia")
    tab.type("Description", "Beef, cooked in the embers.")
    tab.click("Save")
    tab.click("Offer Tanjia")
    tab.reload()
    expect tab.is_visible("Beef, cooked in the embers.") and not tab.is_checked("Offer Tanjia")

    tab.click("Remove Tanjia")
    tab.click("Remove")
    expect tab.is_visible("Start with the classics")
  })
}

test "no two dishes have the same name, however they're added" {
  play(() => {
    host = signed_in("host")
    for _ in 0..2 { host.send(Server.menu.add_classics()) }
    expect host.send(Server.menu.list()).size == 6

    twin = Dish { name: "LAMB with prunes" }
    expect host.send(Server.menu.add(twin)) fails e
      and e.message == "That dish is already on the menu."
    expect edit_dish(host, chicken, _ => twin) fails e
      and e.message == "That dish is already on the menu."
  })
}

test "an edit reaches the pots that are on, unless it would change someone's dinner" {
  play(() => {
    (host, ann) = (host_with_menu(), checked_in("Ann", 4))
    start_pot(host, ann, lamb, 4)
    seen = dish_named(host, lamb)
    for (dish, refusal) in [
      (Dish { ..seen.dish, name: "Tripe" }, "Guests have chosen this for March 1"),
      (Dish { ..seen.dish, is_vegetarian: true }, "Guests have chosen this for March 1"),
      (Dish { ..seen.dish, portions_per_pot: 3 }, "already has 4 portions"),
    ] {
      expect edit_dish(host, lamb, _ => dish) fails e and e.message.contains(refusal)
      expect dish_named(host, lamb) == seen
    }

    smaller = Dish { ..seen.dish, description: "With walnuts.", portions_per_pot: 4 }
    edit_dish(host, lamb, _ => smaller)
    expect menu_for(ann).pots[0].dish == smaller
    expect ann.client.send(starting(ann, seen, 1, day: 2)) fails e and e.code == "changed_elsewhere"
  })
}

test "a new name is refused as taken, or else as ordered, until the dish's last diner has left" {
  play(() => {
    Riad { host, cy, .. } = full_riad()
    start_pot(host, cy, kefta, 2, day: 3)
    expect edit_dish(host, kefta, it => Dish { ..it, name: lamb }) fails e
      and e.message == "That dish is already on the menu."
    expect edit_dish(host, kefta, it => Dish { ..it, name: "Kefta", portions_per_pot: 1 }) fails e
      and e.message.starts_with("Guests have chosen this for March 3")
    eat_out(cy, day: 3)
    edit_dish(host, kefta, it => Dish { ..it, name: "Kefta" })
    expect dish_named(host, "Kefta").dish.portions_per_pot == 6
  })
}

test "a pot stays on, and can be joined, when its dish leaves the menu" {
  play(() => {
    (host, ann, bo) = (host_with_menu(), checked_in("Ann"), checked_in("Bo"))
    seen = dish_named(host, lamb)
    start_pot(host, ann, lamb, 2)
    remove_dish(host, lamb)
    bo.client.send(joining(bo, 1))
    expect pots_seen_by(ann) == [(lamb, 3, 2)]
    expect bo.client.send(starting(bo, seen, 1, day: 2)) fails e and e.message.contains("removed")
  })
}

test "a dish that's removed and added again joins the pot that it has" {
  play(() => {
    (host, ann, bo) = (host_with_menu(), checked_in("Ann"), checked_in("Bo"))
    seen = dish_named(host, lamb)
    start_pot(host, ann, lamb, 2)
    remove_dish(host, lamb)
    with_walnuts = Dish { ..seen.dish, description: "With walnuts." }
    host.send(Server.menu.add(with_walnuts))
    start_pot(host, bo, lamb, 2)
    expect pots_seen_by(bo) == [(lamb, 4, 2)] and menu_for(ann).pots[0].dish == with_walnuts
  })
}

test "a removed dish that's in a pot comes back with the classics, and no other takes its name" {
  play(() => {
    (host, ann, bo) = (host_with_menu(), checked_in("Ann"), checked_in("Bo"))
    larger = Dish { ..dish_named(host, lamb).dish, portions_per_pot: 10 }
    edit_dish(host, lamb, _ => larger)
    start_pot(host, ann, lamb, 2)
    remove_dish(host, lamb)

    expect edit_dish(host, fish, it => Dish { ..it, name: "LAMB with prunes" }) fails e
      and e.message.contains("another dish that has that name")
    expect host.send(Server.menu.add(Dish { name: lamb, is_vegetarian: true })) fails e
      and e.message.contains("Guests have chosen this for March 1")

    host.send(Server.menu.add_classics())
    start_pot(host, bo, lamb, 2)
    expect pots_seen_by(bo) == [(lamb, 4, 2)] and dish_named(host, lamb).dish == larger
    expect host.send(Server.menu.add(larger)) fails e and e.message.contains("already on the menu")
  })
}

test "a new description is mailed to those who have the dish, or the host is told to tell them"
    with test_tabs {
  play(() => {
    (host, ann, bo) = (host_with_menu(), checked_in("Ann"), checked_in("Bo"))
    for day in [1, 3] { start_pot(host, ann, lamb, 2, day) }
    start_pot(host, at_the_desk(host, "Cy"), lamb, 2, day: 2)
    start_pot(host, bo, chicken, 2)
    (tab, since) = (host.open_tab("/menu"), checkpoint())
    tab.click("Edit {lamb}")
    tab.type("Description", walnuts)
    tab.click("Save")

    mails = mails_to("Ann", since)
    expect mails.size == 1 and since.outgoing_calls("MAIL").size == 1
    for part in [lamb, "March 1 and March 3.", "It said:\n{almonds}", "It now says:\n{walnuts}"] {
      expect mails[0].contains(part)
    }

    expect tab.texts(css(".mailed li")) == ["Ann, for Mar 1 and Mar 3"]
    expect tab.texts(css(".in-person li")) == ["Cy, for Mar 2"]
    expect [1, 2, 3].map(day => pots_seen_by(ann, day))
      == [[(lamb, 2, 2), (chicken, 2, 0)], [(lamb, 2, 0)], [(lamb, 2, 2)]]
  })
}

test "an edit that's refused, or that leaves the description as it was, tells nobody" {
  play(() => {
    (host, ann) = (host_with_menu(), checked_in("Ann"))
    start_pot(host, ann, lamb, 2)
    since = checkpoint()
    edit_dish(host, lamb, it => Dish { ..it, portions_per_pot: 8 })
    too_small =
      editing_dish(host, lamb, it => Dish { ..it, description: walnuts, portions_per_pot: 1 })
    expect host.send(too_small) fails e and e.message.contains("already has 2 portions")
    expect mails_to("Ann", since).is_empty() and listed_for_descriptions(host).is_empty()
  })
}

test "each stay is mailed once, of the nights that it still has, and of no party" {
  play(() => {
    (host, ann, bo) = (host_with_menu(), checked_in("Ann", 8), checked_in("Bo"))
    for day in [1, 2, 2, 3] { start_pot(host, ann, lamb, 4, day) }
    start_pot(host, bo, lamb, 2)
    _ = ann.client.send(Server.dinner.set_note(ann.stay_id, Edit.of("", "Pregnant")))
    second = book(host, Booking { ..booking_for("Ann"), room: "Amber" })
    start_pot(host, second, lamb, 2, day: 3)
    wait(24h)
    since = checkpoint()
    describe_lamb(host, walnuts)

    expect mails_to("Ann", since).map(text => Text(text.lines()[0])).sorted()
      == ["You've ordered {lamb} for March 2 and March 3.", "You've ordered {lamb} for March 3."]
    expect mails_to("Bo", since).is_empty()
      and listed_for_descriptions(host) == [("Ann", true), ("Ann", true)]
    for secret in ["Ann", "Amber", "Pregnant"] { expect since.places_reached(secret).is_empty() }
  })
}

// It's then 13:00, and tonight's pot has another name than the menu. Earlier releases, which let a
// dish be renamed after noon, could save that too.
fn rename_lamb_by_a_wrong_clock(host: TestClient) {
  scenarios.move_clock(16h)
  edit_dish(host, lamb, it => Dish { ..it, name: "Mrouzia" })
  scenarios.move_clock(-12h)
}

test "a dish that the menu has under another name is mailed of by the name that was ordered" {
  play(() => {
    host = host_with_menu()
    start_pot(host, checked_in("Ann"), lamb, 2)
    rename_lamb_by_a_wrong_clock(host)
    since = checkpoint()
    edit_dish(host, "Mrouzia", it => Dish { ..it, description: "" })
    text = copy mails_to("Ann", since)[0]
    expect text.contains("{lamb} for March 1.") and text.contains("It now says:\n(no description)")
  })
}

test "an edit can't pass the menu's other name on to a pot that has opened again" {
  play(() => {
    (host, ann) = (host_with_menu(), checked_in("Ann"))
    start_pot(host, ann, lamb, 2)
    rename_lamb_by_a_wrong_clock(host)
    scenarios.move_clock(-3h)
    expect edit_dish(host, "Mrouzia", it => Dish { ..it, portions_per_pot: 8 }) fails e
      and e.message.starts_with("Guests have chosen this for March 1")
    expect pots_seen_by(ann) == [(lamb, 2, 2)]
  })
}

test "if the site can't send email, the edit is saved, and the host has to tell everyone" {
  play(() => {
    host = host_with_menu()
    start_pot(host, checked_in("Ann"), lamb, 2)
    scenarios.start(["MAIL_FROM=nobody"])
    since = checkpoint()
    describe_lamb(host, walnuts)
    expect listed_for_descriptions(host) == [("Ann", false)] and mails_to("Ann", since).is_empty()
    expect dish_named(host, lamb).dish.description == walnuts
  })
}

// The host has maybe edited the lamb's description first, and Ann was told of that.
test "a dish that's added again is mailed of just if it differs from what was last heard" {
  play(() => {
    (host, ann) = (host_with_menu(), checked_in("Ann"))
    start_pot(host, ann, lamb, 2)
    wait(each(0h, 4h))
    (heard, description) = (each(almonds, walnuts), each(almonds, walnuts))
    describe_lamb(host, heard)
    remove_dish(host, lamb)
    wait(5s)
    since = checkpoint()
    host.send(Server.menu.add(Dish { name: lamb, description }))

    mails = mails_to("Ann", since)
    expect mails.size == if description == heard { 0 } else { 1 }
    expect mails.all(it => it.contains("It said:\n{heard}\n\nIt now says:\n{description}\n"))
  })
}

test "a classic comes back as its diners last heard of it, even after noon" {
  play(() => {
    (host, ann) = (host_with_menu(), checked_in("Ann"))
    start_pot(host, ann, lamb, 2)
    describe_lamb(host, "Now with eggs")
    wait(4h)
    describe_lamb(host, walnuts)
    remove_dish(host, lamb)
    host.send(Server.menu.add_classics())
    expect dish_named(host, lamb).dish.description == walnuts
  })
}

test "tonight's dish stays vegetarian until midnight, even if it's removed and added again" {
  play(() => {
    Riad { host, ann, .. } = full_riad()
    seen = dish_named(host, berber)
    ann.client.send(switching(ann, seen))
    wait(4h)
    with_meat = Dish { ..seen.dish, is_vegetarian: false }
    expect edit_dish(host, berber, _ => with_meat) fails e
      and e.message.contains("Guests have chosen this for March 1")
    expect dish_named(host, berber) == seen

    remove_dish(host, berber)
    expect host.send(Server.menu.add(with_meat)) fails e
      and e.message.contains("Guests have chosen this for March 1")
    wait(11h + 5m)
    host.send(Server.menu.add(with_meat))
    expect dish_named(host, berber).dish == with_meat
  })
}

test "tonight's dish keeps its name after noon, so its diners hear of it when it's added again"
    with test_tabs {
  play(() => {
    host = copy full_riad().host
    wait(4h)
    (seen, other, since) = (dish_named(host, lamb), dish_named(host, kefta), checkpoint())
    expect edit_dish(host, lamb, it => Dish { ..it, name: "Lamb tagine" }) fails e
      and e.message.contains("Guests have chosen this for March 1")
    expect dish_named(host, lamb) == seen
    remove_dish(host, lamb)
    expect edit_dish(host, kefta, it => Dish { ..it, name: lamb }) fails e
      and e.message.contains("another dish that has that name")
    expect dish_named(host, kefta) == other

    host.send(Server.menu.add(Dish { name: lamb, description: walnuts }))
    expect mails_to("Ann", since).map(text => text.contains(walnuts)) == [true]
    expect host.open_tab("/kitchen").texts(css(".pot .alert")) == ["The menu now says: {walnuts}"]
    expect host.send(editing_dish(host, kefta, it => Dish { ..it, name: "Kefta" })).name == "Kefta"
  })
}

test "a dish that's in pots under two names leaves neither free, until tonight is over" {
  play(() => {
    (host, ann) = (host_with_menu(), checked_in("Ann"))
    start_pot(host, ann, lamb, 2)
    rename_lamb_by_a_wrong_clock(host)
    start_pot(host, ann, "Mrouzia", 2, day: 2)
    seen = dish_named(host, "Mrouzia")
    remove_dish(host, "Mrouzia")
    for (dish, day) in [(Dish { name: lamb }, 2), (copy seen.dish, 1)] {
      expect host.send(Server.menu.add(dish)) fails e
        and e.message.contains("Guests have chosen this for March {day}")
    }

    wait(12h)
    host.send(Server.menu.add(Dish { name: lamb }))
    expect dish_named(host, lamb).id != seen.id
  })
}

test "after noon a dish's description and size can be edited, and another name is another dish" {
  play(() => {
    (host, ann) = (host_with_menu(), checked_in("Ann"))
    start_pot(host, ann, lamb, 2)
    wait(4h)
    seen = dish_named(host, lamb)
    edited = Dish { ..seen.dish, description: "Now with eggs", portions_per_pot: 1 }
    expect host.send(editing_dish(host, lamb, _ => edited)) == edited
    remove_dish(host, lamb)
    wait(5s)
    since = checkpoint()
    host.send(Server.menu.add(Dish { name: "Lamb tagine", description: walnuts }))
    expect mails_to("Ann", since).is_empty() and menu_for(ann).pots[0].dish == seen.dish
  })
}

test "a guest who joins as the description changes is either refused or mailed" {
  play(() => {
    (host, bo) = (host_with_menu(), checked_in("Bo"))
    start_pot(host, at_the_desk(host, "Cy"), lamb, 2)
    editing = editing_dish(host, lamb, it => Dish { ..it, description: walnuts })
    since = checkpoint()
    (edited, joined) = race(host.new_call(editing), bo.client.new_call(joining(bo, 1)))
    expect edited.status() == 200
    if joined.status() == 200 {
      expect mails_to("Bo", since).size == 1 and pots_seen_by(bo) == [(lamb, 3, 1)]
    } else {
      expect joined.contains("description has just changed") and mails_to("Bo", since).is_empty()
      expect pots_seen_by(bo) == [(lamb, 2, 0)]
    }
  })
}
