// These scenes order through the page, and read back what it shows.
import test_tabs { css }
import server/scenarios { becomes_true, checkpoint, wait }
import ./helpers {
  Guest, Riad, almonds, banner, berber, booking_for, checked_in, chicken, days_out, describe_lamb,
  dinner_tab, eat_out, edit_dish, edit_stay, fish, full_riad, host_with_menu, in_line, invited,
  joining, kefta, lamb, listed_under, mails_to, march, menu_for, offer_dish, pots_seen_by,
  start_pot, wait_for, walnuts,
}
import ./main { play }
import ./stays { Booking }

with scenarios

test "the first screen is the kitchen for the cook, and a guest's own stay for them"
    with test_tabs {
  play(() => {
    (host, ann, _) = (host_with_menu(), checked_in("Ann"), checked_in("Bo"))
    expect invited("cook", :cook).0.open_tab("/").address() == "/kitchen"
    expect ann.client.open_tab("/").is_visible("Dinner for Ann")

    _ = host.send(Server.stays.add(Booking {
      ..booking_for("Ann"),
      arrival: march(9),
      departure: march(10),
    }))

    expect ann.client.open_tab("/").texts(css("main li"))
      == ["Your stay from March 1, 2027", "Your stay from March 9, 2027"]
  })
}

test "one guest starts a pot, and another sees it go on and joins" with test_tabs {
  play(() => {
    _ = host_with_menu()
    (ann, bo) = (dinner_tab(checked_in("Ann")), dinner_tab(checked_in("Bo", 4)))
    expect banner(ann) == "There's a free pot, so the choice is yours."
      and ann.is_visible("2 free pots")
    ann.click("Start {lamb}")
    expect banner(ann) == "You're having 2 × {lamb}." and ann.count(css(".dishes li")) == 0

    expect becomes_true(5s, () => banner(bo) == "Join a pot that's on, or start another.")
    expect bo.is_visible("1 free pot") and bo.count(css(".dishes li")) == 5
    bo.type("Portions to join {lamb}", "3")
    bo.click("Join {lamb}")
    expect banner(bo) == "You're having 3 × {lamb}. Nothing is ordered for 1 of you."
    expect bo.texts(css(".fullness")) == ["5 of 6 taken, room for 1"]
    expect [".plate", ".plate.is-taken", ".plate.is-own"].map(it => bo.count(css(it))) == [6, 5, 3]
  })
}

test "a guest changes their portions, and the pot stays on when they leave it" with test_tabs {
  play(() => {
    (host, ann) = (host_with_menu(), checked_in("Ann", 3))
    start_pot(host, ann, fish, 1)
    start_pot(host, checked_in("Bo"), fish, 2)
    tab = dinner_tab(ann)
    expect tab.is_disabled("One less of {fish}")
    tab.click("One more of {fish}")
    expect tab.is_visible("4 of 4 taken, so it's full") and tab.is_disabled("One more of {fish}")
    tab.click("One less of {fish}")
    expect tab.is_visible("1 for you")

    tab.click("Leave {fish}")
    expect tab.has_text(css("dialog"), "The pot stays on for the others")
    tab.click("Leave the pot")
    expect tab.is_visible("2 of 4 taken, room for 2") and tab.is_visible("1 free pot")
  })
}

test "each night's tab says what was chosen, and tonight locks at noon" with test_tabs {
  play(() => {
    (host, ann) = (host_with_menu(), checked_in("Ann"))
    start_pot(host, checked_in("Bo"), lamb, 2)
    tab = dinner_tab(ann)
    tab.click(css("[role=tab]:nth-child(2)"))
    tab.click("Start {chicken}")
    expect tab.texts(css("[role=tab] strong")) == ["Tonight", "Tue, Mar 2", "Wed, Mar 3"]
    expect tab.texts(css("[role=tab] small")) == ["Not chosen", chicken, "Not chosen"]

    tab.click(css("[role=tab]:nth-child(1)"))
    expect tab.is_visible("Join {lamb}")
    wait(182m)
    expect banner(tab) == "You have no dinner ordered."
    expect tab.texts(css(".night button")) == ["Eating out"]
    expect tab.texts(css(".fullness")) == ["2 of 6 taken"]
    expect tab.is_visible("Final: orders closed at noon") and tab.is_visible("No dinner")
  })
}

test "a party can switch to any dish while alone in their pot, but not once it's shared"
    with test_tabs {
  play(() => {
    (host, ann, bo) = (host_with_menu(), checked_in("Ann"), checked_in("Bo"))
    start_pot(host, ann, lamb, 2)
    start_pot(host, bo, fish, 1)
    tab = dinner_tab(ann)
    tab.click("Switch from {lamb}")
    expect tab.count(css("[role=menuitem]")) == 5
    tab.click("Switch to {chicken}")
    expect tab.texts(css(".pot h3")) == [fish, chicken]

    start_pot(host, bo, chicken, 1)
    expect becomes_true(5s, () => tab.is_visible("3 of 6 taken, room for 3"))
    tab.click("Switch from {chicken}")
    expect tab.texts(css("[role=menuitem]")) == [fish]
    tab.click("Switch to {fish}")
    expect tab.texts(css(".fullness")) == ["3 of 4 taken, room for 1", "1 of 6 taken, room for 5"]
  })
}

test "a party keeps their dinner if someone joins their pot just before they switch"
    with test_tabs {
  play(() => {
    (host, ann, bo) = (host_with_menu(), checked_in("Ann"), checked_in("Bo"))
    start_pot(host, ann, lamb, 2)
    start_pot(host, bo, fish, 1)
    tab = dinner_tab(ann)
    tab.click("Switch from {lamb}")
    tab.set_network(:late_request(2s))
    tab.click("Switch to {chicken}")
    start_pot(host, bo, lamb, 1)

    expect becomes_true(10s, () => tab.has_text(css("body"), "There's no free pot left"))
    expect banner(tab) == "You're having 2 × {lamb}."
  })
}

test "of two guests who both see the last pot as free, the second is told that it has gone"
    with test_tabs {
  play(() => {
    start_pot(host_with_menu(), checked_in("Ann"), lamb, 2)
    (bo, cy) = (dinner_tab(checked_in("Bo")), dinner_tab(checked_in("Cy")))
    cy.set_network(:late_request(2s))
    cy.click("Start {chicken}")
    bo.click("Start {fish}")

    expect becomes_true(10s, () => banner(cy).starts_with("The dishes are decided."))
    expect becomes_true(10s, () => cy.has_text(css("body"), "There's no free pot left"))
    expect cy.texts(css(".pot h3")) == [lamb, fish] and cy.count(css(".dishes li")) == 0
  })
}

test "an order is placed once, whatever the network does" with test_tabs {
  play(() => {
    (_, tab) = (host_with_menu(), dinner_tab(checked_in("Ann")))
    tab.type("Portions to start {lamb}", "1")
    tab.set_network(each(:lost_request(1), :lost_reply(1), :repeat(5s)))
    tab.click("Start {lamb}")
    wait(45s)
    expect tab.texts(css(".fullness")) == ["1 of 6 taken, room for 5"]
  })
}

test "a guest is told when every pot is full" with test_tabs {
  play(() => {
    (host, ann) = (host_with_menu(), checked_in("Ann", 8))
    for _ in 0..2 { start_pot(host, ann, fish, 4) }
    tab = dinner_tab(checked_in("Bo"))
    expect banner(tab).starts_with("Sorry, there's nothing left")
      and tab.texts(css(".night button")) == ["Eating out", "Join the waiting list"]
  })
}

test "a guest's first screen moves on to each night, until their stay is over" with test_tabs {
  play(() => {
    ann = checked_in("Ann").client
    wait(24h)
    expect ann.open_tab("/").texts(css(".banner h2")) == ["Tuesday, March 2, 2027"]
    scenarios.move_clock(48h)
    expect ann.open_tab("/").has_text(css("main"), "You have no stay coming up.")
  })
}

test "a large party isn't offered more than a pot holds" with test_tabs {
  play(() => {
    (_, tab) = (host_with_menu(), dinner_tab(checked_in("Ann", 5)))
    expect [lamb, fish].map(dish => tab.value("Portions to start {dish}")) == ["5", "4"]
    tab.click("Start {lamb}")
    tab.click("Switch from {lamb}")
    expect tab.is_visible("Switch to {chicken}") and not tab.is_visible("Switch to {fish}")
  })
}

test "a guest who picks one portion gets one, though someone else joins first" with test_tabs {
  play(() => {
    (host, cy) = (host_with_menu(), checked_in("Cy"))
    start_pot(host, checked_in("Ann"), lamb, 2)
    tab = dinner_tab(checked_in("Bo", 4))
    tab.type("Portions to join {lamb}", "1")
    start_pot(host, cy, lamb, 1)
    expect becomes_true(5s, () => tab.is_visible("3 of 6 taken, room for 3"))
    tab.click("Join {lamb}")
    expect banner(tab) == "You're having 1 × {lamb}. Nothing is ordered for 3 of you."
  })
}

// Bo's party of four has room for four in the lamb, and might start the fish.
test "picked portions outlast other changes, as far as there's room" with test_tabs {
  play(() => {
    (host, ann, bo) = (host_with_menu(), checked_in("Ann", 4), checked_in("Bo", 4))
    start_pot(host, ann, lamb, 2)
    (verb, name) = each(("Join", lamb), ("Start", fish))
    (tab, field, picked) = (dinner_tab(bo), "Portions to {verb.lower_ascii()} {name}", each(1, 3))
    tab.type(field, "{picked}")

    (room, edits_dish) = (each(2, 3), each(true, false))
    if edits_dish {
      portions_per_pot = if name == lamb { room + 2 } else { room }
      edit_dish(host, name, it => Dish { ..it, portions_per_pot })
    } else {
      edit_stay(host, bo, it => Booking { ..it, party_size: room })
    }

    wait(5s)
    expect tab.value(field) == "{min(picked, room)}"
    tab.click("{verb} {name}")

    // Starting a dish that has just been edited takes a second press.
    if edits_dish and verb == "Start" { tab.click("{verb} {name}") }
    expect menu_for(bo).pots.sum(pot => pot.order.portions) == min(picked, room)
  })
}

test "a join from a screen with the old description is refused, and taking less isn't"
    with test_tabs {
  play(() => {
    (host, ann, bo) = (host_with_menu(), checked_in("Ann"), checked_in("Bo"))
    start_pot(host, ann, lamb, 2)
    (hers, his) = (dinner_tab(ann), dinner_tab(bo))
    for (tab, button) in [(hers, "One less of {lamb}"), (his, "Join {lamb}")] {
      tab.set_network(:late_request(2s))
      tab.click(button)
    }

    describe_lamb(host, walnuts)
    wait(10s)
    expect pots_seen_by(ann) == [(lamb, 1, 1)]
    expect his.has_text(css("body"), "Its description has just changed.")
    expect his.texts(css(".pot .dish-text p")) == [walnuts]
    his.set_network(:ok)
    his.click("Join {lamb}")
    expect pots_seen_by(bo) == [(lamb, 3, 2)]
  })
}

// The page has either caught up with the edit just before the press, or sent the press first.
test "a new description stops a press once if it's for more, and never if it's for less"
    with test_tabs {
  play(() => {
    (host, ann, bo) = (host_with_menu(), checked_in("Ann", 3), checked_in("Bo", 1))
    start_pot(host, ann, lamb, 2)
    (guest, buttons, portions): (Guest, List<Text>, List<Int>) = each(
      (copy bo, ["Join {lamb}"], [2, 3]),
      (copy ann, ["One more of {lamb}"], [2, 3]),
      (copy ann, ["One less of {lamb}"], [1]),
      (copy ann, ["Leave {lamb}", "Leave the pot"], [0]),
    )

    (tab, has_caught_up) = (dinner_tab(guest), each(false, true))
    if has_caught_up {
      describe_lamb(host, walnuts)
      expect becomes_true(5s, () => tab.is_visible(walnuts))
    }

    tab.set_network(:late_request(2s))
    for press, expected in portions {
      for button in buttons { tab.click(button) }
      if press == 0 and not has_caught_up { describe_lamb(host, walnuts) }
      wait(10s)
      expect menu_for(ann).pots.sum(pot => pot.portions) == expected
    }
  })
}

test "a guest joins the line, changes their request and withdraws it" with test_tabs {
  play(() => {
    Riad { cy, dee, .. } = full_riad()
    tab = dinner_tab(dee)
    tab.click("Join the waiting list")
    tab.click("Save request")
    expect tab.has_text(css("dialog"), "Choose one to three dishes.")
    tab.type("Portions", "2")
    tab.type("First choice", berber)
    tab.type("Third choice", lamb)
    expect tab.has_text(css("dialog"), almonds)
    tab.click("Save request")
    expect tab.texts(css(".request h2")) == ["You're first in line"]
    expect tab.texts(css(".request h3")) == [berber, lamb] and tab.count(css("dialog")) == 0
    expect tab.texts(css("[role=tab]"))[..2]
      == ["Tonight No place yet Waiting", "Tue, Mar 2 Not chosen"]

    wait_for(cy, 2, [fish])
    tab.click("Change request")
    tab.type("Portions", "3")
    expect tab.has_text(css("dialog"), "moves you to the back of the line")
    tab.click("Save request")
    expect tab.texts(css(".request hgroup")) == [
      "You're second in line You're waiting for 3 portions, and will get the first of these that has room.",
    ]

    expect tab.texts(css(".request h3")) == [berber, lamb] and not tab.screen().contains(fish)
    tab.click("Withdraw")
    tab.click("Stop waiting")
    expect tab.is_visible("Join the waiting list") and in_line(dee) is none
  })
}

test "the form offers each dish once, and only if its pot holds that many" with test_tabs {
  play(() => {
    tab = dinner_tab(checked_in("Ann", 9))
    _ = host_with_menu()
    tab.reload()
    tab.click("Join the waiting list")
    expect tab.value("Portions") == "8"
    expect tab.texts(css(".field:last-of-type option")) == ["None", "Seven-vegetable couscous"]
    tab.type("Portions", "4")
    tab.type("First choice", fish)
    tab.type("Second choice", lamb)
    expect tab.count(css(".field:last-of-type option")) == 5
    tab.type("Portions", "5")
    expect tab.texts(css("dialog h3")) == [lamb]
    tab.click("Save request")
    expect banner(tab) == "You're having 5 × {lamb}. Nothing is ordered for 4 of you."
  })
}

test "a form that's open as its request is met closes, and can't ask again" with test_tabs {
  play(() => {
    Riad { ann, dee, .. } = full_riad()
    wait_for(dee, 1, [lamb])
    tab = dinner_tab(dee)
    tab.click("Change request")
    ann.client.send(joining(ann, 3))
    expect becomes_true(5s, () => tab.count(css("dialog")) == 0)
    expect banner(tab) == "You're having 1 × {lamb}. Nothing is ordered for 2 of you."
  })
}

test "a description that changes while the form is open stops it once" with test_tabs {
  play(() => {
    Riad { host, cy, .. } = full_riad()
    tab = dinner_tab(cy)
    tab.click("Join the waiting list")
    tab.type("First choice", lamb)
    describe_lamb(host, walnuts)
    expect becomes_true(5s, () => tab.has_text(css("dialog"), walnuts))
    tab.click("Save request")
    expect in_line(cy) is none
    tab.click("Save request")
    expect in_line(cy) == (1, 2) and tab.count(css(".request .alert")) == 0
  })
}

test "a request shows a dish that has changed or gone, and confirming keeps its place"
    with test_tabs {
  play(() => {
    Riad { host, cy, dee, .. } = full_riad()
    for guest in [copy cy, dee] { wait_for(guest, 2, [berber, fish]) }
    edit_dish(host, berber, it => Dish { ..it, name: "Berber tagine", is_vegetarian: false })
    offer_dish(host, fish, false)
    tab = dinner_tab(cy)
    expect tab.has_text(
      css(".request .alert"),
      "It was called {berber}. It's no longer vegetarian.",
    )
    expect tab.has_text(css(".request li:last-child"), "This isn't on offer at the moment.")
    tab.click("Confirm Berber tagine")
    expect tab.count(css(".request .alert")) == 0 and in_line(cy) == (1, 2)
  })
}

test "a party with nothing to lose says that it's eating out unasked, and takes it back"
    with test_tabs {
  play(() => {
    Riad { host, cy, .. } = full_riad()
    (tab, sheet) = (dinner_tab(cy), host.open_tab("/kitchen"))
    tab.click("Eating out")
    expect banner(tab) == "You're eating out."
      and tab.texts(css(".eating-out h2")) == ["Eating out"]
    expect tab.texts(css("[role=tab] small")) == ["Eating out", "Not chosen", "Not chosen"]
    expect becomes_true(5s, () => listed_under(sheet, "Eating out") == ["Cy 2"])
    expect listed_under(sheet, "Still to choose") == ["Dee 3", "Eve 1"]
    expect banner(sheet) == "12 portions in 2 pots so far."

    tab.click("We'll be in after all")
    expect tab.texts(css("[role=tab] small")) == ["Not chosen", "Not chosen", "Not chosen"]
    expect becomes_true(5s, () => not sheet.is_visible("Eating out"))
    expect listed_under(sheet, "Still to choose") == ["Cy 2", "Dee 3", "Eve 1"]
  })
}

test "a party that has an order is asked first, and gets none back" with test_tabs {
  play(() => {
    Riad { host, ann, dee, .. } = full_riad()
    wait_for(dee, 3, [kefta])
    (tab, since) = (dinner_tab(ann), checkpoint())
    tab.click("Eating out")
    tab.click("Stay in")
    expect banner(tab) == "You're having 6 × {lamb}." and days_out(ann).is_empty()
    tab.click("Eating out")
    tab.click("We're eating out")
    expect pots_seen_by(dee) == [(chicken, 6, 0), (kefta, 3, 3)]
    expect mails_to("Dee", since).size == 1

    tab.click("We'll be in after all")
    sheet = host.open_tab("/kitchen")
    expect banner(sheet) == "9 portions in 2 pots so far."
    expect listed_under(sheet, "Still to choose") == ["Ann 6", "Cy 2", "Eve 1"]
  })
}

test "the question says what eating out does to an order and a request, before noon and after"
    with test_tabs {
  play(() => {
    Riad { ann, dee, .. } = full_riad()
    (has_order, is_waiting, is_late, detail) = each(
      (true, false, false, "You'll give up your 1 portion, and someone may take your place."),
      (false, true, false, "You'll lose your place in line."),
      (true, true, false, "You'll give up your 1 portion, and lose your place in line."),
      (true, true, true, "Orders closed at noon, so your 1 portion will still be cooked."),
      (
        false,
        true,
        true,
        "The waiting list closed at noon, so it will still show that you waited.",
      ),
    )

    ann.client.send(joining(ann, 5))
    if has_order { dee.client.send(joining(dee, 1)) }
    if is_waiting { wait_for(dee, 2, [chicken]) }
    if is_late { wait(4h) }
    tab = dinner_tab(dee)
    tab.click("Eating out")
    expect tab.has_text(css("dialog"), detail) and days_out(dee).is_empty()
    tab.click("We're eating out")
    expect tab.texts(css("[role=tab] small")) == ["Eating out", "Not chosen", "Not chosen"]
    expect tab.has_text(css(".eating-out"), "yours stands") == (has_order and is_late)
  })
}

test "a party that's seated while it's being asked isn't taken out of the pot" with test_tabs {
  play(() => {
    Riad { ann, cy, .. } = full_riad()
    wait_for(cy, 2, [lamb])
    tab = dinner_tab(cy)
    tab.click("Eating out")
    ann.client.send(joining(ann, 4))
    wait(5s)
    tab.click("We're eating out")
    expect banner(tab) == "You're having 2 × {lamb}." and days_out(cy).is_empty()
    expect tab.screen().contains("That wasn't saved, because this has changed")
  })
}

test "the host says it at the desk in the afternoon, and takes it back" with test_tabs {
  play(() => {
    Riad { host, .. } = full_riad()
    wait(6h)
    tab = host.open_tab("/kitchen")
    tab.click("Eve")
    tab.click("Eating out")
    tab.back()
    expect listed_under(tab, "Eating out") == ["Eve 1"]
    expect listed_under(tab, "Not dining") == ["Cy 2", "Dee 3"]
    tab.click("Eve")
    tab.click("We'll be in after all")
    tab.back()
    expect listed_under(tab, "Eating out").is_empty()
    expect listed_under(tab, "Not dining") == ["Cy 2", "Dee 3", "Eve 1"]
  })
}

test "an earlier night says who ate out, and has neither button" with test_tabs {
  play(() => {
    (_, ann) = (host_with_menu(), checked_in("Ann"))
    eat_out(ann)
    scenarios.move_clock(48h)
    tab = ann.client.open_tab("/stays/{ann.stay_id}?night=2027-03-0{each(1, 2)}")
    expect tab.texts(css("[role=tab] small")) == ["Eating out", "No dinner", "Not chosen"]
    expect tab.count(css(".night button")) == 0
  })
}
