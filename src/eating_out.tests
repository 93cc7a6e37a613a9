// These scenes call the server directly, as anyone could.
import server/scenarios { checkpoint, wait }
import ./helpers {
  Riad, cancel_stay, chicken, coming_in, cooking, days_out, dish_named, eat_out, edit_stay,
  full_riad, going_out, in_line, invited, joining, kefta, lamb, leaving, mails_to, march, race,
  start_pot, starting, wait_for, withdrawing,
}
import ./kitchen
import ./main { play }
import ./stays { Booking }

with scenarios

test "the pot that a party frees goes to the line, and taking it back returns no order" {
  play(() => {
    Riad { host, ann, dee, .. } = full_riad()
    wait_for(dee, 3, [kefta])
    since = checkpoint()
    eat_out(ann)
    expect cooking(host) == ["{chicken}: Bo 6", "{kefta}: Dee 3"] and days_out(ann) == [1]
    expect mails_to("Dee", since).size == 1
    ann.client.send(coming_in(ann))
    expect cooking(host) == ["{chicken}: Bo 6", "{kefta}: Dee 3"] and days_out(ann).is_empty()
  })
}

test "a party that's eating out leaves the line, and taking it back returns no place" {
  play(() => {
    Riad { host, ann, cy, dee, .. } = full_riad()
    wait_for(cy, 2, [lamb])
    wait_for(dee, 3, [lamb])
    eat_out(cy)
    expect [in_line(cy), in_line(dee)] == [none, (1, 3)]
    ann.client.send(joining(ann, 4))
    expect host.send(Server.kitchen.sheet(none)).portions == 10
    cy.client.send(coming_in(cy))
    expect [in_line(cy), in_line(dee)] == [none, (1, 3)]
    expect cooking(host) == ["{lamb}: Ann 4", "{chicken}: Bo 6"]
  })
}

test "a party leaves its pots and the line in one go, so the pot that it frees can't seat it" {
  play(() => {
    Riad { host, cy, dee, .. } = full_riad()
    for dish in [lamb, kefta] { start_pot(host, dee, dish, 1, day: 2) }
    start_pot(host, cy, lamb, 2, day: 2)
    for day in [1, 2] { wait_for(dee, 1, [chicken], day) }
    eat_out(dee, day: 2)
    expect cooking(host, day: 2) == ["{lamb}: Cy 2"] and days_out(dee) == [2]
    expect in_line(dee, day: 2) is none and in_line(dee) == (1, 1)
  })
}

test "a second press of either button changes nothing, and the first outlasts a restart" {
  play(() => {
    Riad { host, ann, .. } = full_riad()
    eat_out(ann, day: 3)
    for call in [going_out(ann), going_out(ann)] { ann.client.send(call) }
    scenarios.kill()
    scenarios.start([])
    expect days_out(ann) == [1, 3] and cooking(host) == ["{chicken}: Bo 6"]
    ann.client.send(coming_in(ann))
    start_pot(host, ann, kefta, 2)
    ann.client.send(coming_in(ann))
    expect days_out(ann) == [3] and cooking(host) == ["{chicken}: Bo 6", "{kefta}: Ann 2"]
  })
}

test "only the party and the host can say it, and only for tonight or a later night of the stay" {
  play(() => {
    Riad { host, cy, dee, .. } = full_riad()
    eat_out(cy, day: 2)
    for other in [dee.client, invited("cook", :cook).0] {
      for call in [going_out(cy), coming_in(cy, day: 2)] {
        expect other.send(call) fails e and e.kind is :not_found
      }
    }

    expect eat_out(cy, day: 4) fails e and e.message == "That night isn't part of this stay."
    scenarios.move_clock(24h)
    expect eat_out(cy) fails e and e.message == "That night is over."
    scenarios.move_clock(24h)
    expect host.send(coming_in(cy, day: 2)) fails e and e.message == "That night is over."
    expect days_out(cy) == [2]
  })
}

test "after noon it still works, but the night's orders and line are final" {
  play(() => {
    Riad { host, ann, cy, dee, .. } = full_riad()
    wait_for(cy, 2, [lamb])
    wait_for(dee, 3, [kefta])
    wait(each(3h, 14h))
    for guest in [copy ann, copy cy] { eat_out(guest) }
    expect days_out(ann) == [1] and days_out(cy) == [1]
    expect cooking(host) == ["{lamb}: Ann 6", "{chicken}: Bo 6"]
    expect [in_line(cy), in_line(dee)] == [(1, 2), (2, 3)]
    ann.client.send(coming_in(ann))
    expect days_out(ann).is_empty() and cooking(host)[0] == "{lamb}: Ann 6"
  })
}

test "a screen that didn't show an order or a request can't give it up" {
  play(() => {
    Riad { host, ann, cy, .. } = full_riad()
    unasked = going_out(cy)
    wait_for(cy, 2, [lamb])
    expect cy.client.send(unasked) fails e and e.message.contains("has just changed")
    while_waiting = going_out(cy)
    ann.client.send(joining(ann, 4))
    for call in [unasked, while_waiting] {
      expect cy.client.send(call) fails e and e.message.contains("has just changed")
    }

    expect days_out(cy).is_empty() and cooking(host)[0] == "{lamb}: Ann 4, Cy 2"
  })
}

test "a party that says it just as a place comes free is either out or seated, and knows which" {
  play(() => {
    Riad { host, ann, cy, .. } = full_riad()
    wait_for(cy, 2, [lamb])
    (said, _) = race(cy.client.new_call(going_out(cy)), ann.client.new_call(joining(ann, 4)))
    if said.status() == 200 {
      expect days_out(cy) == [1] and cooking(host)[0] == "{lamb}: Ann 4"
    } else {
      expect said.contains("has just changed")
      expect days_out(cy).is_empty() and cooking(host)[0] == "{lamb}: Ann 4, Cy 2"
    }
  })
}

test "an order or a request takes it back for that night, unless it's refused" {
  play(() => {
    Riad { host, ann, cy, dee, .. } = full_riad()
    for day in 1..=3 { eat_out(cy, day) }
    expect start_pot(host, cy, kefta, 1) fails e and e.message.contains("no free pot")
    expect cy.client.send(joining(cy, 1)) fails e and e.message.contains("is full")
    expect wait_for(cy, 3, [lamb]) fails e and e.message.contains("who have no portion")
    for call in [leaving(cy), withdrawing(cy)] { cy.client.send(call) }
    expect days_out(cy) == [1, 2, 3]

    start_pot(host, cy, kefta, 1, day: 2)
    expect host.send(Server.kitchen.sheet(march(2))).without_dinner
      .any(it => it.name == "Cy" and it.people == 1)
    wait_for(cy, 2, [lamb])
    expect days_out(cy) == [3] and in_line(cy) == (1, 2)

    // Joining a pot does too, and so does a request that's met at once.
    for day in [1, 2] { eat_out(dee, day) }
    ann.client.send(joining(ann, 3))
    dee.client.send(joining(dee, 1))
    wait_for(dee, 3, [kefta], day: 2)
    expect days_out(dee).is_empty() and cooking(host, day: 2) == ["{kefta}: Cy 1, Dee 3"]
  })
}

test "it goes when the stay loses that night, at any hour, and doesn't come back" {
  play(() => {
    Riad { host, dee, .. } = full_riad()
    for day in 1..=3 { eat_out(dee, day) }
    wait(each(0h, 6h))
    edit_stay(host, dee, it => Booking { ..it, party_size: 2 })
    expect days_out(dee) == [1, 2, 3]
    edit_stay(host, dee, it => Booking { ..it, arrival: march(2), departure: march(3) })
    edit_stay(host, dee, it => Booking { ..it, arrival: march(1), departure: march(4) })
    expect days_out(dee) == [2]
    cancel_stay(host, dee)
  })
}

test "a line that opens again doesn't seat a party that said after noon that it's eating out" {
  play(() => {
    Riad { host, ann, cy, dee, .. } = full_riad()
    wait_for(cy, 2, [kefta, lamb])
    wait_for(dee, 3, [lamb])
    wait(4h)
    eat_out(cy)
    scenarios.move_clock(-3h)
    expect host.send(Server.kitchen.sheet(none)).one_more_pot_seats == 3
    ann.client.send(joining(ann, 3))
    expect cooking(host)[0] == "{lamb}: Ann 3, Dee 3"
      and days_out(cy) == [1]
      and in_line(cy) is none
  })
}

test "a party that says it just as the desk orders for it keeps the order, and isn't out" {
  play(() => {
    Riad { host, cy, .. } = full_riad()
    ordering = starting(cy, dish_named(host, lamb), 2, day: 2)
    (_, ordered) = race(cy.client.new_call(going_out(cy, day: 2)), host.new_call(ordering))
    expect ordered.status() == 200
    expect days_out(cy).is_empty() and cooking(host, day: 2) == ["{lamb}: Cy 2"]
  })
}
