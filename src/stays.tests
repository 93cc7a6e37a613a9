import test_tabs { css }
import server/scenarios { checkpoint, day, wait }
import ./account
import ./dinner
import ./helpers {
  Guest, accept_invitation, book, booking_for, cancel_stay, canceling_stay, checked_in, edit_stay,
  editing_stay, fish, host_with_menu, invited, joining, lamb, mailed_code, march, menu_for,
  pots_seen_by, race, signed_in, start_pot,
}
import ./kitchen
import ./main { play }
import ./people

with scenarios

test "the host books a stay, and its guest is invited" with test_tabs {
  play(() => {
    (tab, since) = (signed_in("host").open_tab("/stays"), checkpoint())
    expect tab.is_visible("Nobody is staying or expected.")
    tab.click("Add a stay")
    tab.type("Name", "Ann")
    tab.type("Email", "ann@example.com")
    tab.type("Their room", "Jasmine")
    tab.type("How many people", "3")
    tab.type("Arrives", "2027-03-02")
    tab.type("Leaves", "2027-03-06")
    tab.click("Add")
    expect tab.texts(css("tbody tr"))
      == ["Ann ann@example.com Jasmine 3 Mar 2 to Mar 6, 2027 4 nights expected"]
    expect not mailed_code("ann", since).is_empty()
  })
}

test "a returning guest keeps their account, and a party with no address gets none" {
  play(() => {
    (host, _, since) = (signed_in("host"), checked_in("Ann"), checkpoint())
    _ = host.send(Server.stays.add(Booking { ..booking_for("Ann"), email: "ANN@example.com" }))
    _ = host.send(Server.stays.add(Booking { ..booking_for("Bo"), email: none }))
    wait(1m)
    expect since.outgoing_calls("MAIL").is_empty()
    expect host.send(Server.people.list()).size == 2
  })
}

test "a stay needs at least one night that's still to come" {
  play(() => {
    (arrival, departure, refusal) = each(
      (march(5), march(5), "They have to leave after the day they arrive."),
      (march(5), march(3), "They have to leave after the day they arrive."),
      (Date { year: 2027, month: 2, day: 26 }, march(1), "That stay is already over."),
      (march(1), Date { year: 2027, month: 5, day: 1 }, "A stay can be up to 60 nights."),
    )
    adding = Server.stays.add(Booking { name: "Ann", arrival, departure })
    expect signed_in("host").send(adding) fails e and e.message == refusal
  })
}

test "a party is expected, then staying, and has left on the day of their departure" {
  play(() => {
    host = signed_in("host")
    _ = host.send(Server.stays.add(Booking { name: "Ann", arrival: march(2), departure: march(3) }))
    for status in [Status.expected, :staying, :left] {
      expect host.send(Server.stays.list(true))[0].status == status
      expect host.send(Server.stays.list(false)).is_empty() == (status is :left)
      wait(day)
    }
  })
}

test "a shorter stay gives up its pot, and a smaller party has to change its order first"
    with test_tabs {
  play(() => {
    (host, ann, bo) = (host_with_menu(), checked_in("Ann"), checked_in("Bo"))
    for night in [2, 3] { start_pot(host, ann, lamb, 2, night) }
    tab = host.open_tab("/stays")
    tab.click("Change Ann")
    tab.click("Edit stay")
    tab.type("How many people", "1")
    tab.click("Save")
    expect tab.has_text(css("dialog"), "They have ordered 2 portions for March 2.")

    tab.type("How many people", "2")
    tab.type("Leaves", "2027-03-03")
    tab.click("Save")
    expect pots_seen_by(bo, 2) == [(lamb, 2, 0)] and pots_seen_by(bo, 3).is_empty()
  })
}

test "canceling a stay after noon leaves tonight, and other people's dinners, as they are"
    with test_tabs {
  play(() => {
    (host, ann, bo) = (host_with_menu(), checked_in("Ann"), checked_in("Bo"))
    start_pot(host, ann, lamb, 2)
    for dish in [lamb, fish] { start_pot(host, ann, dish, 1, day: 2) }
    start_pot(host, bo, fish, 2, day: 2)
    wait(3h)

    tab = host.open_tab("/stays")
    for control in ["Change Ann", "Cancel stay", "Cancel the stay"] { tab.click(control) }
    expect tab.texts(css("tbody a")) == ["Bo"] and pots_seen_by(bo, 2) == [(fish, 2, 2)]
    expect host.send(Server.kitchen.sheet(none)).pots[0].diners[0].name == "Ann"
    expect menu_for(ann) fails e and e.message.contains("may have been canceled")
  })
}

test "a canceled party is forgotten, unless the cook still has an order of theirs" {
  play(() => {
    (host, ann, is_after_noon) = (host_with_menu(), checked_in("Ann"), each(false, true))
    start_pot(host, ann, lamb, 2)
    _ = ann.client.send(Server.dinner.set_note(ann.stay_id, Edit.of("", "No almonds")))
    if is_after_noon { wait(3h) }
    cancel_stay(host, ann)
    for table in ["parties", "notes"] {
      expect scenarios.stored_rows(table).size == if is_after_noon { 1 } else { 0 }
    }
  })
}

test "the host cancels the last stay in a pot as another party joins it" {
  play(() => {
    (host, ann, bo) = (host_with_menu(), checked_in("Ann"), checked_in("Bo"))
    start_pot(host, ann, lamb, 2)
    canceling = canceling_stay(host, ann)
    (canceled, joined) = race(host.new_call(canceling), bo.client.new_call(joining(bo, 1)))
    expect canceled.status() == 200
    if joined.status() == 200 {
      expect pots_seen_by(bo) == [(lamb, 1, 1)]
    } else {
      expect joined.contains("Everyone has left that pot") and pots_seen_by(bo).is_empty()
    }
  })
}

test "correcting a stay's address moves it to the right account" {
  play(() => {
    (host, ann, bo) = (host_with_menu(), checked_in("Ann"), checked_in("Bo"))
    edit_stay(host, ann, it => Booking { ..it, email: "bo@example.com" })
    expect menu_for(ann) fails e and e.kind is :not_found
    start_pot(host, Guest { client: bo.client, stay_id: ann.stay_id }, lamb, 2)
  })
}

test "the host is told if a stay's address couldn't be used to sign in" {
  play(() => {
    host = signed_in("host")
    host.send(Server.people.set_disabled(invited("ann").1, true))
    (email, refusal) = each(("ann@example.com", "is disabled"), ("ann", "email address"))
    expect host.send(Server.stays.add(Booking { ..booking_for("Ann"), email })) fails e
      and e.message.contains(refusal)
  })
}

test "whoever has a mistyped address doesn't learn the party's name once it's corrected"
    with test_tabs {
  play(() => {
    (host, since) = (signed_in("host"), checkpoint())
    mistyped = Booking { ..booking_for("Ann"), email: "zed@example.com" }
    edit_stay(host, book(host, mistyped), _ => booking_for("Ann"))
    expect not accept_invitation("zed", since).open_tab("/").received_text().contains("Ann")
  })
}

test "an invited guest keeps their name if another stay is given their address by mistake" {
  play(() => {
    host = signed_in("host")
    _ = host.send(Server.stays.add(booking_for("Bo")))
    wait(1m)
    (mistyped, since) = (Booking { ..booking_for("Ann"), email: "bo@example.com" }, checkpoint())
    edit_stay(host, book(host, mistyped), _ => booking_for("Ann"))
    expect accept_invitation("bo", since).send(Server.account.me()).name == "Bo"
    expect host.send(Server.people.list()).map(it => it.name) == ["Host", "Bo", "Ann"]
  })
}

test "a guest's name follows their stay, and an invited cook keeps theirs" {
  play(() => {
    (host, ann) = (signed_in("host"), checked_in("Ann"))
    host.send(Server.people.invite("Fatima", "cook@example.com", :cook))
    host.send(Server.people.invite("Zed", "zed@example.com", :guest))
    _ = host.send(Server.stays.add(booking_for("Cook")))
    edit_stay(host, ann, it => Booking { ..it, name: "Anne" })
    expect host.send(Server.people.list()).map(it => it.name) == ["Host", "Anne", "Fatima", "Zed"]

    cancel_stay(host, ann)
    expect host.send(Server.people.list())[1].name == ""
    expect ann.client.send(Server.account.me()).name == ""
  })
}

test "a stay that has a note can't be edited into another party's" with test_tabs {
  play(() => {
    (host, ann, bo) = (signed_in("host"), checked_in("Ann"), checked_in("Bo"))
    _ = ann.client.send(Server.dinner.set_note(ann.stay_id, Edit.of("", "Nut allergy")))
    (tab, since) = (host.open_tab("/stays"), checkpoint())
    for control in ["Change Ann", "Edit stay"] { tab.click(control) }
    tab.type("Name", "Dee")
    tab.type("Email", "dee@example.com")
    tab.click("Save")
    wait(1m)
    expect host.send(Server.stays.list(false))[0].booking == booking_for("Ann")
    expect since.outgoing_calls("MAIL").is_empty() and host.send(Server.people.list()).size == 3
    for advice in ["cancel the stay and add a new one", "one at a time"] {
      expect tab.has_text(css("dialog"), advice)
    }

    tab.type("Name", "Anne")
    tab.type("Email", "ann@example.com")
    tab.click("Save")
    plan = ann.client.send(Server.dinner.plan(ann.stay_id))
    expect plan.name == "Anne" and plan.note == "Nut allergy"

    edit_stay(host, bo, _ => booking_for("Dee"))
    expect host.send(Server.stays.list(false))[1].booking == booking_for("Dee")
  })
}

test "with a note, adding or clearing an address counts as changing it" {
  play(() => {
    (host, note, renames) = (signed_in("host"), each("Nut allergy", " "), each(false, true))
    (from, to): (Text?, Text?) = each(
      (none, some("dee@example.com")),
      (some("ann@example.com"), none),
      (some("ann@example.com"), some("dee@example.com")),
    )

    booked = Booking { ..booking_for("Ann"), email: from }
    ann = book(host, booked)
    _ = host.send(Server.dinner.set_note(ann.stay_id, Edit.of("", note)))
    edited = Booking { ..booked, name: if renames { "Dee" } else { "Ann" }, email: to }
    reply = host.post_call(editing_stay(host, ann, _ => edited))

    is_refused = renames and note == "Nut allergy"
    expect reply.status() == if is_refused { 400 } else { 200 }
    expect host.send(Server.stays.list(false))[0].booking
      == if is_refused { booked } else { edited }
    expect host.send(Server.dinner.plan(ann.stay_id)).note == note
  })
}
