// Each kind of change that can make room, and what everyone then sees.
import calls { Edit }
import tasks
import test_tabs { css }
import server/scenarios { checkpoint, wait }
import ./dish { Dish }
import ./helpers {
  Riad, almonds, asking, banner, berber, cancel_stay, chicken, confirming, cooking, describe_lamb,
  dinner_tab, dish_named, edit_dish, fish, full_riad, in_line, joining, kefta, lamb, leaving,
  listed_for_seats, mails_to, march, menu_for, offer_dish, pots_seen_by, race, remove_dish,
  starting, switching, wait_for, walnuts, withdrawing,
}
import ./main { play }
import ./menu
import ./pot_counts

with scenarios

test "the sheet says what one more pot would seat, and that pot then does" with test_tabs {
  play(() => {
    Riad { host, cy, dee, .. } = full_riad()
    wait_for(cy, 2, [berber, lamb])
    wait_for(dee, 3, [lamb])
    expect dinner_tab(cy).is_visible("You're first in line")
    expect dinner_tab(dee).is_visible("You're second in line")

    tab = host.open_tab("/kitchen")
    expect banner(tab) == "12 portions in 2 pots so far."
    expect tab.texts(css(".line li")) == ["Cy 2 × {berber}, or else {lamb}", "Dee 3 × {lamb}"]
    expect tab.texts(css("tbody tr")) == ["Eve 1"] and tab.is_visible("5 waiting")
    expect tab.is_visible("One more pot would seat 2")

    since = checkpoint()
    tab.type("Pots this night", "3")
    tab.click("Set pots")
    expect cooking(host)[2] == "{berber}: Cy 2" and mails_to("Cy", since).size == 1
    expect dinner_tab(dee).is_visible("You're first in line")
  })
}

test "a party that doesn't fit keeps its place, and those behind it are seated" {
  play(() => {
    Riad { host, ann, cy, dee, eve, .. } = full_riad()
    wait_for(dee, 3, [lamb])
    wait_for(cy, 2, [lamb])
    wait_for(eve, 1, [lamb])
    ann.client.send(joining(ann, 4))
    expect cooking(host)[0] == "{lamb}: Ann 4, Cy 2"
    expect [in_line(dee), in_line(eve), in_line(cy)] == [(1, 3), (2, 1), none]
    ann.client.send(joining(ann, 1))
    expect cooking(host)[0] == "{lamb}: Ann 1, Cy 2, Dee 3" and in_line(eve) == (1, 1)
  })
}

test "a canceled stay's pot seats several parties, and each is told" {
  play(() => {
    Riad { host, bo, cy, dee, eve, .. } = full_riad()
    wait_for(dee, 3, [kefta, chicken])
    wait_for(cy, 2, [berber, kefta])
    wait_for(eve, 1, [kefta])
    since = checkpoint()
    cancel_stay(host, bo)
    expect cooking(host) == ["{lamb}: Ann 6", "{kefta}: Dee 3, Cy 2, Eve 1"]
    expect ["Dee", "Cy", "Ann"].map(name => mails_to(name, since).size) == [1, 1, 0]
    expect listed_for_seats(host) == ["Eve"]
  })
}

test "a switch reuses its own pot, but a freed pot goes to the line, whoever else wants it" {
  play(() => {
    Riad { host, ann, bo, cy, dee, .. } = full_riad()
    wait_for(cy, 2, [lamb])
    ann.client.send(switching(ann, dish_named(host, kefta)))
    expect cooking(host) == ["{chicken}: Bo 6", "{kefta}: Ann 6"] and in_line(cy) == (1, 2)

    (left, started) = race(
      bo.client.new_call(leaving(bo)),
      dee.client.new_call(starting(dee, dish_named(host, fish), 3)),
    )

    expect left.status() == 200 and started.contains("no free pot")
    expect cooking(host) == ["{kefta}: Ann 6", "{lamb}: Cy 2"]
  })
}

test "a dish with a new description waits to be confirmed, and that sends no mail" with test_tabs {
  play(() => {
    Riad { host, cy, .. } = full_riad()
    wait_for(cy, 2, [lamb])
    since = checkpoint()
    edit_dish(host, lamb, it => Dish { ..it, description: walnuts, portions_per_pot: 8 })
    expect host.open_tab("/kitchen").texts(css(".line li"))
      == ["Cy 2 × {lamb} Has to confirm {lamb}"]

    tab = dinner_tab(cy)
    expect tab.texts(css(".request .dish-text p")) == [walnuts]
    tab.click("Confirm {lamb}")
    expect banner(tab) == "You're having 2 × {lamb}."
    expect mails_to("Cy", since).is_empty() and listed_for_seats(host).is_empty()
  })
}

test "a request that there's room for is met at once, and nobody is told" {
  play(() => {
    Riad { host, cy, eve, .. } = full_riad()
    since = checkpoint()
    wait_for(cy, 2, [lamb], day: 2)
    wait_for(eve, 1, [lamb], day: 2)
    expect pots_seen_by(cy, day: 2) == [(lamb, 3, 2)] and in_line(cy, day: 2) is none
    expect mails_to("Cy", since).is_empty() and listed_for_seats(host).is_empty()
  })
}

test "nobody is seated after noon, and those who waited are listed" with test_tabs {
  play(() => {
    Riad { host, ann, cy, dee, .. } = full_riad()
    wait_for(cy, 2, [lamb])
    late = asking(dee, 3, [lamb])
    wait(4h)
    cancel_stay(host, ann)
    tab = host.open_tab("/kitchen")
    expect banner(tab) == "Prepare 12 portions in 2 pots."
    expect tab.is_visible("Waited, no place") and tab.texts(css(".line")) == ["Cy 2 × {lamb}"]

    own = dinner_tab(cy)
    expect own.is_visible("No place came free")
    expect own.texts(css(".night button")) == ["Eating out"]
    expect dee.client.send(late) fails e and e.message.contains("closed at noon")
  })
}

test "a larger pot, a dish that's offered again and more pots each night all seat the line" {
  play(() => {
    Riad { host, cy, dee, eve, .. } = full_riad()
    wait_for(cy, 2, [lamb])
    edit_dish(host, lamb, it => Dish { ..it, portions_per_pot: 8 })
    expect cooking(host)[0] == "{lamb}: Ann 6, Cy 2"

    wait_for(dee, 3, [fish])
    wait_for(eve, 1, [kefta])
    offer_dish(host, fish, false)
    _ = host.send(Server.pot_counts.set_usual(Edit.of(2, 4)))
    expect cooking(host)[2..] == ["{kefta}: Eve 1"]
    offer_dish(host, fish, true)
    expect cooking(host)[2..] == ["{kefta}: Eve 1", "{fish}: Dee 3"]
  })
}

test "one change seats a party on each night that it makes room, with a mail for each" {
  play(() => {
    Riad { host, cy, .. } = full_riad()
    _ = host.send(Server.pot_counts.set_for_night(march(1), Edit.of(2, 3)))
    _ = host.send(Server.pot_counts.set_usual(Edit.of(2, 0)))
    for day in [2, 3] { wait_for(cy, 2, [kefta], day) }
    wait(4h)
    since = checkpoint()
    _ = host.send(Server.pot_counts.set_usual(Edit.of(0, 1)))
    expect [2, 3].all(day => pots_seen_by(cy, day) == [(kefta, 2, 2)])
    expect mails_to("Cy", since).map(text => Text(text.lines()[0])).sorted()
      == ["You were on the waiting list for March 2.", "You were on the waiting list for March 3."]
  })
}

test "a description that's put back seats those who read it, with just the one mail" {
  play(() => {
    Riad { host, ann, cy, .. } = full_riad()
    wait_for(cy, 2, [lamb])
    describe_lamb(host, walnuts)
    ann.client.send(joining(ann, 4))
    since = checkpoint()
    describe_lamb(host, almonds)
    expect cooking(host)[0] == "{lamb}: Ann 4, Cy 2"
    expect mails_to("Cy", since).map(text => text.contains("waiting list")) == [true]
  })
}

test "a dish that's removed and added again is still the one that's waited for" {
  play(() => {
    Riad { host, cy, .. } = full_riad()
    wait_for(cy, 2, [kefta])
    was = dish_named(host, kefta)
    remove_dish(host, kefta)
    _ = host.send(Server.pot_counts.set_usual(Edit.of(2, 3)))
    expect in_line(cy) == (1, 2)
    match each("as it was", "with the classics", "changed") {
      "as it was" => host.send(Server.menu.add(was.dish))
      "with the classics" => host.send(Server.menu.add_classics())
      else => {
        host.send(Server.menu.add(Dish { ..was.dish, description: walnuts }))
        cy.client.send(confirming(cy))
      }
    }

    expect cooking(host)[2..] == ["{kefta}: Cy 2"]
  })
}

test "a dish that's added again in capitals is the one that's waited for, once it's confirmed"
    with test_tabs {
  play(() => {
    Riad { host, cy, .. } = full_riad()
    wait_for(cy, 2, [kefta])
    (was, since) = (dish_named(host, kefta), checkpoint())
    remove_dish(host, kefta)
    host.send(Server.menu.add(Dish { ..was.dish, name: "KEFTA WITH EGGS" }))
    _ = host.send(Server.pot_counts.set_usual(Edit.of(2, 3)))
    tab = dinner_tab(cy)
    expect cooking(host).size == 2 and in_line(cy) == (1, 2)
    expect tab.has_text(css(".request .alert"), "It was called Kefta with eggs.")
    tab.click("Confirm KEFTA WITH EGGS")
    expect cooking(host)[2..] == ["KEFTA WITH EGGS: Cy 2"] and mails_to("Cy", since).is_empty()
  })
}

test "a dish that comes back for the line isn't described by its old notice" {
  play(() => {
    Riad { host, cy, .. } = full_riad()
    wait_for(cy, 2, [kefta])
    was = dish_named(host, kefta)
    edit_dish(host, kefta, it => Dish { ..it, description: walnuts })
    remove_dish(host, kefta)
    host.send(Server.menu.add(was.dish))
    since = checkpoint()
    _ = host.send(Server.pot_counts.set_usual(Edit.of(2, 3)))
    expect mails_to("Cy", since).map(text => text.contains(walnuts)) == [false]
  })
}

test "a party that withdraws just as a place comes free either has it or hasn't, and knows which" {
  play(() => {
    Riad { host, ann, cy, .. } = full_riad()
    wait_for(cy, 2, [lamb])
    (withdrew, _) = race(cy.client.new_call(withdrawing(cy)), ann.client.new_call(joining(ann, 4)))
    if withdrew.status() == 200 {
      expect cooking(host)[0] == "{lamb}: Ann 4"
    } else {
      expect withdrew.contains("met or changed") and cooking(host)[0] == "{lamb}: Ann 4, Cy 2"
    }
  })
}

test "three parties ask at once for two places, and each is seated or in line" {
  play(() => {
    Riad { ann, cy, dee, eve, .. } = full_riad()
    ann.client.send(joining(ann, 4))
    guests = [cy, dee, eve]
    asks = guests.map(guest => guest.client.new_call(asking(guest, 1, [lamb])))
    replies = simulate(only: [], () => tasks.map_index(3, i => asks[i].send()))
    expect replies.all(reply => reply.status() == 200)
    expect guests.filter_map(guest => in_line(guest)) == [(1, 1)]
    expect guests.count(guest => menu_for(guest).pots[0].order.portions == 1) == 2
  })
}
