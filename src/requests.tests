// These scenes call the server directly, as anyone could.
import server/scenarios { wait }
import ./helpers {
  Riad, asking, berber, chicken, confirming, describe_lamb, dish_named, edit_stay, fish, full_riad,
  in_line, invited, joining, kefta, lamb, march, menu_for, offer_dish, pots_seen_by, remove_dish,
  wait_for, walnuts, withdrawing,
}
import ./main { play }
import ./stays { Booking }

with scenarios

test "only a change to more portions loses its place, and the order outlasts a restart" {
  play(() => {
    Riad { cy, dee, eve, .. } = full_riad()
    for guest in [copy dee, copy cy, copy eve] { wait_for(guest, 1, [lamb]) }
    wait_for(dee, 2, [lamb])
    wait_for(cy, 1, [kefta, chicken, lamb])
    wait_for(dee, 1, [lamb])
    scenarios.kill()
    scenarios.start([])
    expect [in_line(cy), in_line(eve), in_line(dee)] == [(1, 1), (2, 1), (3, 1)]
    cy.client.send(withdrawing(cy))
    expect [in_line(cy), in_line(eve), in_line(dee)] == [none, (1, 1), (2, 1)]
  })
}

test "a request shrinks with its party's orders and its stay, and goes with the night" {
  play(() => {
    Riad { host, ann, cy, dee, .. } = full_riad()
    wait_for(dee, 3, [lamb])
    wait_for(cy, 2, [chicken])
    ann.client.send(joining(ann, 5))
    dee.client.send(joining(dee, 1))
    expect in_line(dee) == (1, 2)
    edit_stay(host, dee, it => Booking { ..it, party_size: 2 })
    expect in_line(dee) == (1, 1)
    edit_stay(host, dee, it => Booking { ..it, arrival: march(2) })
    expect in_line(cy) == (1, 2) and pots_seen_by(cy) == [(lamb, 5, 0), (chicken, 6, 0)]
    edit_stay(host, dee, it => Booking { ..it, arrival: march(1) })
    expect in_line(dee) is none
  })
}

test "a request that can't be made is refused, and saves nothing" {
  play(() => {
    Riad { host, ann, cy, dee, .. } = full_riad()
    offer_dish(host, kefta, false)
    dishes = Seen.of(menu_for(cy).to_wait_for)
    fourth =
      Server.requests.ask(cy.stay_id, march(4), Seen.of(none), dishes, 2, [dishes.value[0].id])
    tonight =
      Server.requests.ask(ann.stay_id, march(1), Seen.of(none), dishes, 1, [dishes.value[0].id])
    for (guest, call, refusal) in [
      (copy cy, asking(cy, 3, [lamb]), "who have no portion"),
      (copy cy, asking(cy, 2, []), "one to three"),
      (copy cy, asking(cy, 2, [lamb, chicken, fish, berber]), "one to three"),
      (copy cy, asking(cy, 2, [lamb, lamb]), "only once"),
      (copy cy, asking(cy, 2, [dish_named(host, kefta).id]), "isn't on offer"),
      (copy cy, fourth, "isn't part of this stay"),
      (copy ann, tonight, "who have no portion"),
      (copy ann, asking(ann, 6, [fish], day: 2), "holds only 4 portions"),
    ] {
      expect guest.client.send(call) fails e and e.message.contains(refusal)
    }

    for other in [dee.client, invited("cook", :cook).0] {
      expect other.send(asking(cy, 2, [lamb])) fails e and e.kind is :not_found
    }

    expect in_line(cy) is none and in_line(ann) is none and in_line(ann, day: 2) is none
    expect pots_seen_by(ann, day: 2).is_empty()
  })
}

test "a dish that's on can be waited for, though it's no longer offered" {
  play(() => {
    Riad { host, ann, cy, .. } = full_riad()
    remove_dish(host, lamb)
    wait_for(cy, 2, [lamb])
    ann.client.send(joining(ann, 4))
    expect pots_seen_by(cy)[0] == (lamb, 6, 2)
  })
}

test "a screen that's out of date can't ask for, confirm or withdraw what it didn't show" {
  play(() => {
    Riad { host, ann, dee, .. } = full_riad()
    late = asking(dee, 1, [lamb])
    describe_lamb(host, walnuts)
    expect dee.client.send(late) fails e and e.message.contains("menu has just changed")

    wait_for(dee, 1, [lamb])
    describe_lamb(host, "Now with eggs")
    unread = confirming(dee)
    describe_lamb(host, "Now with figs")
    expect dee.client.send(unread) fails e and e.message.contains("changed again")

    calls_made_while_waiting = [confirming(dee), asking(dee, 1, [lamb]), withdrawing(dee)]
    dee.client.send(confirming(dee))
    ann.client.send(joining(ann, 3))
    for call in calls_made_while_waiting {
      expect dee.client.send(call) fails e and e.message.contains("met or changed")
    }

    expect pots_seen_by(dee)[0] == (lamb, 4, 1) and in_line(dee) is none
  })
}

test "after noon no request can be made, changed, confirmed or withdrawn" {
  play(() => {
    Riad { host, cy, dee, .. } = full_riad()
    wait_for(cy, 2, [lamb])
    describe_lamb(host, walnuts)
    late = [asking(dee, 3, [lamb]), asking(cy, 1, [lamb]), confirming(cy), withdrawing(cy)]
    wait(3h)
    for call in late {
      expect host.send(call) fails e and e.message.contains("closed at noon")
    }
  })
}
