import calls { Edit }
import test_tabs { css }
import server/scenarios { becomes_true, checkpoint, wait }
import ./dish { Dish }
import ./helpers {
  Guest, Riad, almonds, describe_lamb, eat_out, edit_dish, edit_stay, fish, full_riad, joining,
  lamb, leaving, listed_for_seats, listed_seats, mails_to, march, offer_dish, seat_mails_to,
  start_pot, wait_for, walnuts,
}
import ./main { play }
import ./pot_counts
import ./stays { Booking }

with scenarios

test "a seated party's one mail has the night, the portions, the dish and its description" {
  play(() => {
    Riad { host, ann, cy, .. } = full_riad()
    wait_for(cy, 2, [lamb])
    since = checkpoint()
    ann.client.send(joining(ann, 4))
    expect mails_to("Cy", since).map(text => text.lines()[..5].join("|")) == [
      "You were on the waiting list for March 1.|You now have 2 portions of {lamb}.||Its description is:|{almonds}",
    ]

    expect mails_to("Ann", since).is_empty() and listed_for_seats(host).is_empty()
  })
}

test "a party that's seated because its own order shrank its request is told" {
  play(() => {
    Riad { host, ann, dee, .. } = full_riad()
    _ = host.send(Server.pot_counts.set_for_night(march(1), Edit.of(2, 3)))
    offer_dish(host, lamb, false)
    wait_for(dee, 3, [lamb])
    ann.client.send(joining(ann, 4))
    since = checkpoint()
    start_pot(host, dee, fish, 1)
    expect mails_to("Dee", since).map(text => text.contains("2 portions of {lamb}")) == [true]
  })
}

test "any screen shows the host whom to tell, until they're done" with test_tabs {
  play(() => {
    Riad { host, ann, eve, .. } = full_riad()
    wait_for(eve, 1, [lamb])
    tab = host.open_tab(each("/kitchen", "/stays"))
    expect tab.count(css(".to-tell")) == 0
    ann.client.send(joining(ann, 5))
    expect becomes_true(5s, () => tab.count(css(".to-tell")) == 1)
    describe_lamb(host, walnuts)
    tab.reload()
    expect tab.texts(css(".to-tell li div")) == ["Eve, for Mar 1: 1 × {lamb} {walnuts}"]
    tab.click("Done with Eve for Mar 1")
    expect tab.count(css(".to-tell")) == 0
  })
}

test "a listed seat is sent as one flat object, as a page from an earlier release expects" {
  play(() => {
    Riad { host, ann, eve, .. } = full_riad()
    wait_for(eve, 1, [lamb])
    ann.client.send(joining(ann, 5))
    expect host.post_call(Server.seat_notices.list())
      .contains(`"date":"2027-03-01","portions":1,"dish_name":"Lamb with prunes","description":"`)
  })
}

test "a party that has lost its seat isn't to be told of it, even if it gets the night back" {
  play(() => {
    Riad { host, ann, eve, .. } = full_riad()
    wait_for(eve, 1, [lamb])
    ann.client.send(joining(ann, 5))
    edit_stay(host, eve, it => Booking { ..it, arrival: march(2) })
    expect listed_for_seats(host).is_empty()
    edit_stay(host, eve, it => Booking { ..it, arrival: march(1) })
    expect listed_for_seats(host).is_empty()
  })
}

test "mail that's held up outlasts a crash, and ends with the latest description" {
  play(() => {
    Riad { host, ann, cy, .. } = full_riad()
    wait_for(cy, 2, [lamb])
    scenarios.set_peer("smtp", :down)
    since = checkpoint()
    ann.client.send(joining(ann, 4))
    describe_lamb(host, walnuts)
    scenarios.kill()
    scenarios.start([])
    scenarios.set_peer("smtp", :ok)
    wait(15m)
    seated = mails_to("Cy", since).filter(text => text.contains("waiting list"))
    expect seated.map(text => text.contains("It has since changed to:\n{walnuts}")) == [true]
  })
}

test "a seat that can't be mailed goes to the host" {
  play(() => {
    Riad { host, ann, cy, .. } = full_riad()
    wait_for(cy, 2, [lamb])
    trouble = each("refused", "no settings", "given up")
    match trouble {
      "refused" => scenarios.set_peer("smtp", :status(550))
      "no settings" => {
        scenarios.kill()
        scenarios.start(["MAIL_FROM="])
      }
      else => scenarios.set_peer("smtp", :down)
    }

    ann.client.send(joining(ann, 4))
    wait(if trouble == "given up" { 74h } else { 5s })
    expect listed_for_seats(host) == ["Cy"]
  })
}

test "a party that had some of the dish already is told of all that it has" with test_tabs {
  play(() => {
    Riad { host, ann, dee, .. } = full_riad()
    has_address = each(true, false)
    if not has_address { edit_stay(host, dee, it => Booking { ..it, email: none }) }
    party = Guest { client: host, stay_id: dee.stay_id }
    ann.client.send(joining(ann, 4))
    host.send(joining(party, 2))
    wait_for(party, 1, [lamb])
    since = checkpoint()
    ann.client.send(joining(ann, 3))
    if has_address {
      expect seat_mails_to("Dee", since) == ["You now have 3 portions of {lamb}."]
      return
    }

    tab = host.open_tab("/kitchen")
    expect tab.texts(css(".to-tell li div")) == ["Dee, for Mar 1: 3 × {lamb} {almonds}"]
    host.send(joining(party, 1))
    expect becomes_true(5s, () => tab.has_text(css(".to-tell li"), "1 × {lamb}"))
  })
}

test "a party that's seated twice is told twice" {
  play(() => {
    Riad { host, ann, dee, .. } = full_riad()
    has_address = each(true, false)
    if not has_address { edit_stay(host, dee, it => Booking { ..it, email: none }) }
    (party, since) = (Guest { client: host, stay_id: dee.stay_id }, checkpoint())
    for (asked, left_to_ann) in [(1, 5), (2, 3)] {
      wait_for(party, asked, [lamb])
      ann.client.send(joining(ann, left_to_ann))
      wait(1m)
    }

    if has_address {
      expect seat_mails_to("Dee", since)
        == ["You now have 1 portion of {lamb}.", "You now have 3 portions of {lamb}."]
      return
    }

    seats = host.send(Server.seat_notices.list())
    expect listed_seats(host) == [("Dee", 3, lamb), ("Dee", 3, lamb)]
    host.send(Server.seat_notices.dismiss(seats[0].id))
    expect host.send(Server.seat_notices.list()) == seats[1..]
  })
}

test "a seat's mail that's held up goes to a new address, or to the host if there's none" {
  play(() => {
    Riad { host, ann, cy, .. } = full_riad()
    wait_for(cy, 2, [lamb])
    scenarios.set_peer("smtp", :down)
    since = checkpoint()
    ann.client.send(joining(ann, 4))
    email: Text? = each(none, some("cyrus@example.com"))
    edit_stay(host, cy, it => Booking { ..it, email })
    scenarios.set_peer("smtp", :ok)
    wait(15m)

    expect mails_to("Cy", since).is_empty()
    if email is none {
      expect since.outgoing_calls("MAIL").is_empty() and listed_seats(host) == [("Cy", 2, lamb)]
    } else {
      expect seat_mails_to("Cyrus", since) == ["You now have 2 portions of {lamb}."]
      expect listed_seats(host).is_empty()
    }
  })
}

test "mail that's held up gives what the party has when it's sent, or isn't sent" {
  play(() => {
    Riad { host, ann, cy, .. } = full_riad()
    wait_for(cy, 2, [lamb])
    scenarios.set_peer("smtp", :down)
    since = checkpoint()
    ann.client.send(joining(ann, 4))
    wait(5s)
    leaves = each(false, true)
    cy.client.send(if leaves { leaving(cy) } else { joining(cy, 1) })
    scenarios.set_peer("smtp", :ok)
    wait(15m)
    expect seat_mails_to("Cy", since).join("|")
      == if leaves { "" } else { "You now have 1 portion of {lamb}." }
    expect listed_for_seats(host).is_empty()
  })
}

test "a party that's off a closed night isn't mailed, and goes to the host if it gets it back" {
  play(() => {
    Riad { host, ann, cy, .. } = full_riad()
    wait_for(cy, 2, [lamb])
    scenarios.set_peer("smtp", :down)
    since = checkpoint()
    ann.client.send(joining(ann, 4))
    wait(4h)
    edit_stay(host, cy, it => Booking { ..it, arrival: march(2) })
    scenarios.set_peer("smtp", :ok)
    wait(15m)
    expect seat_mails_to("Cy", since).is_empty() and listed_for_seats(host).is_empty()
    edit_stay(host, cy, it => Booking { ..it, arrival: march(1) })
    expect listed_for_seats(host) == ["Cy"]
  })
}

test "a seat's portions are those in every pot of its dish, and in no other" {
  play(() => {
    Riad { host, ann, dee, .. } = full_riad()
    edit_stay(host, dee, it => Booking { ..it, party_size: 5 })
    _ = host.send(Server.pot_counts.set_usual(Edit.of(2, 3)))
    start_pot(host, dee, fish, 1)
    start_pot(host, dee, lamb, 1, day: 2)
    ann.client.send(joining(ann, 5))
    dee.client.send(joining(dee, 1))
    wait_for(dee, 3, [lamb])
    since = checkpoint()
    _ = host.send(Server.pot_counts.set_usual(Edit.of(3, 4)))
    expect seat_mails_to("Dee", since) == ["You now have 4 portions of {lamb}."]
  })
}

test "a seat goes by the name that its dish has on the sheet" {
  play(() => {
    Riad { host, eve, .. } = full_riad()
    wait_for(eve, 1, [fish])
    _ = host.send(Server.pot_counts.set_usual(Edit.of(2, 3)))
    eat_out(eve)
    edit_dish(host, fish, it => Dish { ..it, name: "Hout" })
    start_pot(host, eve, "Hout", 1)
    expect listed_seats(host) == [("Eve", 1, "Hout")]
  })
}
