import test_tabs { css }
import server/scenarios
import ./account { signed_in }
import ./main { play }
import ./orders {
  dish_named, fish, host_with_menu, joining, lamb, menu_for, pots_seen_by, start_pot, starting,
}
import ./stays { checked_in }

with scenarios

test "the host adds a dish, edits it, stops offering it and removes it" with test_tabs {
  play(() => {
    tab = signed_in("host").open_tab("/menu")
    tab.click("Add a dish")
    tab.type("Name", "Tanjia")
    tab.type("Portions a pot holds", "0")
    tab.click("Add")
    expect tab.is_visible("Choose from 1 to 40 portions.")
    tab.type("Portions a pot holds", "5")
    tab.click("Add")
    expect tab.texts(css("main h3")) == ["Tanjia"] and tab.is_visible("5 portions to a pot")

    tab.click("Edit Tanjia")
    tab.type("Description", "Beef, cooked in the embers.")
    tab.click("Save")
    tab.click("Offer Tanjia")
    tab.reload()
    expect tab.is_visible("Beef, cooked in the embers.") and not tab.is_checked("Offer Tanjia")

    tab.click("Remove Tanjia")
    tab.click("Remove")
    expect tab.is_visible("Start with the classics")
  })
}

test "no two dishes have the same name, however they're added" {
  play(() => {
    host = signed_in("host")
    for _ in 0..2 { host.send(Server.menu.add_classics()) }
    dishes = host.send(Server.menu.list())
    expect dishes.size == 6

    twin = Dish { name: "LAMB with prunes" }
    expect host.send(Server.menu.add(twin)) fails e
      and e.message == "That dish is already on the menu."
    expect host.send(Server.menu.update(dishes[1].id, Edit.of(dishes[1].dish, twin))) fails e
      and e.message == "That dish is already on the menu."
  })
}

test "an edit reaches the pots that are on, unless it would change someone's dinner" {
  play(() => {
    (host, ann) = (host_with_menu(), checked_in("Ann", 4))
    start_pot(host, ann, lamb, 4)
    seen = dish_named(host, lamb)
    for (dish, refusal) in [
      (Dish { ..seen.dish, name: "Tripe" }, "Guests have chosen this for March 1"),
      (Dish { ..seen.dish, is_vegetarian: true }, "Guests have chosen this for March 1"),
      (Dish { ..seen.dish, portions_per_pot: 3 }, "already has 4 portions"),
    ] {
      expect host.send(Server.menu.update(seen.id, Edit.of(seen.dish, dish))) fails e
        and e.message.contains(refusal)
    }

    smaller = Dish { ..seen.dish, description: "With walnuts.", portions_per_pot: 4 }
    _ = host.send(Server.menu.update(seen.id, Edit.of(seen.dish, smaller)))
    expect menu_for(ann).pots[0].dish == smaller
    expect ann.client.send(starting(ann, seen, 1, day: 2)) fails e and e.code == "changed_elsewhere"
  })
}

test "a pot stays on, and can be joined, when its dish leaves the menu" {
  play(() => {
    (host, ann, bo) = (host_with_menu(), checked_in("Ann"), checked_in("Bo"))
    seen = dish_named(host, lamb)
    start_pot(host, ann, lamb, 2)
    host.send(Server.menu.remove(Seen.of(seen)))
    bo.client.send(joining(bo, 1))
    expect pots_seen_by(ann) == [(lamb, 3, 2)]
    expect bo.client.send(starting(bo, seen, 1, day: 2)) fails e and e.message.contains("removed")
  })
}

test "a dish that's removed and added again joins the pot that it has" {
  play(() => {
    (host, ann, bo) = (host_with_menu(), checked_in("Ann"), checked_in("Bo"))
    seen = dish_named(host, lamb)
    start_pot(host, ann, lamb, 2)
    host.send(Server.menu.remove(Seen.of(seen)))
    with_walnuts = Dish { ..seen.dish, description: "With walnuts." }
    host.send(Server.menu.add(with_walnuts))
    start_pot(host, bo, lamb, 2)
    expect pots_seen_by(bo) == [(lamb, 4, 2)] and menu_for(ann).pots[0].dish == with_walnuts
  })
}

test "a removed dish that's in a pot comes back with the classics, and no other takes its name" {
  play(() => {
    (host, ann, bo) = (host_with_menu(), checked_in("Ann"), checked_in("Bo"))
    (seen, other) = (dish_named(host, lamb), dish_named(host, fish))
    larger = Dish { ..seen.dish, portions_per_pot: 10 }
    _ = host.send(Server.menu.update(seen.id, Edit.of(seen.dish, larger)))
    start_pot(host, ann, lamb, 2)
    host.send(Server.menu.remove(Seen.of(dish_named(host, lamb))))

    renaming = Edit.of(other.dish, Dish { ..other.dish, name: "LAMB with prunes" })
    expect host.send(Server.menu.update(other.id, renaming)) fails e
      and e.message.contains("another dish that has that name")
    expect host.send(Server.menu.add(Dish { name: lamb, is_vegetarian: true })) fails e
      and e.message.contains("Guests have chosen this for March 1")

    host.send(Server.menu.add_classics())
    start_pot(host, bo, lamb, 2)
    expect pots_seen_by(bo) == [(lamb, 4, 2)] and dish_named(host, lamb).dish == larger
    expect host.send(Server.menu.add(larger)) fails e and e.message.contains("already on the menu")
  })
}
