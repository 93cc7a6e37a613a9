// These scenes call the server directly, as anyone could.
import calls { Edit }
import tasks
import server/scenarios { anonymous, wait }
import ./helpers {
  checked_in, chicken, dish_named, edit_stay, fish, host_with_menu, invited, joining, lamb, leaving,
  menu_for, offer_dish, pots_seen_by, race, start_pot, starting, switching,
}
import ./main { play }
import ./pot_counts
import ./stays { Booking }

with scenarios

test "the menu narrows as pots are claimed, for that night alone" {
  play(() => {
    (host, ann, bo) = (host_with_menu(), checked_in("Ann"), checked_in("Bo"))
    start_pot(host, ann, lamb, 1)
    expect menu_for(bo).to_start.size == 5
    start_pot(host, ann, fish, 1)
    expect menu_for(bo).to_start.is_empty() and menu_for(bo, day: 2).to_start.size == 6
    expect start_pot(host, bo, chicken, 1) fails e and e.message.contains("no free pot")
  })
}

test "a second pot of a dish goes on only for an order that won't fit in the first" {
  play(() => {
    (host, ann, bo, cy) = (host_with_menu(), checked_in("Ann"), checked_in("Bo"), checked_in("Cy"))
    start_pot(host, ann, fish, 2)
    start_pot(host, bo, fish, 1)
    expect pots_seen_by(bo) == [(fish, 3, 1)] and menu_for(cy).to_start.size == 6
    expect cy.client.send(joining(cy, 2)) fails e and e.message.contains("room for only 1 portion.")
    start_pot(host, cy, fish, 2)
    expect pots_seen_by(cy) == [(fish, 3, 0), (fish, 2, 2)]
  })
}

test "a party orders one portion each, of an offered dish, for a night of their stay" {
  play(() => {
    (host, ann) = (host_with_menu(), checked_in("Ann"))
    offer_dish(host, chicken, false)
    expect start_pot(host, ann, chicken, 1) fails e and e.message.contains("isn't on offer")
    expect menu_for(ann).to_start.size == 5
    expect start_pot(host, ann, lamb, 1, day: 4) fails e and e.message.contains("isn't part of")
    start_pot(host, ann, lamb, 1)
    expect start_pot(host, ann, fish, 2) fails e and e.message.contains("this stay is for 2.")
    expect ann.client.send(joining(ann, 3)) fails e and e.message.contains("this stay is for 2.")
  })
}

test "only a party and the host can change its order" {
  play(() => {
    (host, ann, bo) = (host_with_menu(), checked_in("Ann"), checked_in("Bo"))
    start_pot(host, bo, lamb, 1)
    ann.client.send(joining(ann, 1))
    cook = invited("cook", :cook).0
    for call in [joining(ann, 2), leaving(ann), starting(ann, dish_named(host, fish), 1)] {
      expect bo.client.send(call) fails e and e.kind is :not_found
      expect cook.send(call) fails e and e.kind is :not_found
      expect anonymous().send(call) fails e and e.kind is :signed_out
    }

    out_of_date = leaving(ann)
    host.send(joining(ann, 2))
    expect ann.client.send(out_of_date) fails e and e.code == "changed_elsewhere"
    expect pots_seen_by(ann) == [(lamb, 3, 2)]
  })
}

test "after noon nobody can change tonight, but tomorrow is still open" {
  play(() => {
    (host, ann) = (host_with_menu(), checked_in("Ann"))
    wait(175m)
    start_pot(host, ann, lamb, 1)
    wait(5m)
    for call in [joining(ann, 2), leaving(ann), starting(ann, dish_named(host, fish), 1)] {
      expect ann.client.send(call) fails e and e.message.contains("closed at noon")
      expect host.send(call) fails e and e.message.contains("closed at noon")
    }

    start_pot(host, ann, fish, 2, day: 2)
  })
}

test "a party that was cut after noon can leave a pot if the clock is set back" {
  play(() => {
    (host, ann) = (host_with_menu(), checked_in("Ann", 4))
    for dish in [lamb, fish] { start_pot(host, ann, dish, 2) }
    wait(3h)
    edit_stay(host, ann, it => Booking { ..it, party_size: 1 })
    scenarios.move_clock(-1h)
    expect ann.client.send(joining(ann, 3)) fails e and e.message.contains("this stay is for 1.")
    ann.client.send(leaving(ann))
    expect pots_seen_by(ann) == [(fish, 2, 2)]
  })
}

test "four guests race for the last pot, and one gets it" {
  play(() => {
    host = host_with_menu()
    start_pot(host, checked_in("Ann"), lamb, 1)
    (guests, dishes) =
      (["Bo", "Cy", "Di", "Ed"].map(name => checked_in(name)), host.send(Server.menu.list()))
    replies = simulate(only: [], () => {
      tasks.map_index(4, i => guests[i].client.post_call(starting(guests[i], dishes[i + 1], 2)))
    })

    expect replies.count(reply => reply.status() == 200) == 1
    expect replies.count(reply => reply.contains("no free pot")) == 3
    expect menu_for(guests[0]).pots.size == 2
  })
}

test "three couples race for four places in a pot, and two get them" {
  play(() => {
    start_pot(host_with_menu(), checked_in("Ann"), lamb, 2)
    guests = ["Bo", "Cy", "Di"].map(name => checked_in(name))
    joins = guests.map(guest => guest.client.new_call(joining(guest, 2)))
    replies = simulate(only: [], () => tasks.map_index(3, i => joins[i].send()))
    expect replies.count(reply => reply.status() == 200) == 2
    expect replies.count(reply => reply.contains("That pot is full now.")) == 1
  })
}

test "the last party leaves a pot as another joins it" {
  play(() => {
    (host, ann, bo) = (host_with_menu(), checked_in("Ann"), checked_in("Bo"))
    start_pot(host, ann, lamb, 2)
    (left, joined) = race(ann.client.new_call(leaving(ann)), bo.client.new_call(joining(bo, 1)))
    expect left.status() == 200
    if joined.status() == 200 {
      expect pots_seen_by(bo) == [(lamb, 1, 1)] and menu_for(bo).free_pots == 1
    } else {
      expect joined.contains("Everyone has left that pot")
      expect pots_seen_by(bo).is_empty() and menu_for(bo).free_pots == 2
    }
  })
}

test "the last party switches its pot to another dish as someone joins it" {
  play(() => {
    (host, ann, bo) = (host_with_menu(), checked_in("Ann"), checked_in("Bo"))
    _ = host.send(Server.pot_counts.set_usual(Edit.of(2, 1)))
    start_pot(host, ann, lamb, 2)
    (switched, joined) = race(
      ann.client.new_call(switching(ann, dish_named(host, fish))),
      bo.client.new_call(joining(bo, 1)),
    )

    if joined.status() == 200 {
      expect switched.contains("no free pot") and pots_seen_by(bo) == [(lamb, 3, 1)]
    } else {
      expect switched.status() == 200 and joined.contains("Everyone has left that pot")
      expect pots_seen_by(bo) == [(fish, 2, 0)]
    }
  })
}

test "a late join doesn't land in a pot that has since become another dish" {
  play(() => {
    (host, ann, bo) = (host_with_menu(), checked_in("Ann"), checked_in("Bo"))
    start_pot(host, ann, lamb, 2)
    late = joining(bo, 2)
    ann.client.send(leaving(ann))
    start_pot(host, ann, fish, 2)
    expect bo.client.send(late) fails e and e.message.contains("Everyone has left that pot")
    expect pots_seen_by(bo) == [(fish, 2, 0)]
  })
}

test "an order is saved once, even if the server crashes or its disk fails" {
  set_time_limit(2m)
  play(() => {
    (host, ann) = (host_with_menu(), checked_in("Ann"))
    call = starting(ann, dish_named(host, lamb), 1)
    retrying = ann.client.with_header("idempotency-key", "first-order")
    _ = simulate(() => retrying.post_call(call))
    retrying.send(call)
    scenarios.kill()
    scenarios.start([])
    expect pots_seen_by(ann) == [(lamb, 1, 1)]
  })
}
