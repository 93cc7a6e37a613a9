import calls { Edit, Seen }
import server/access_test { Customer }
import server/request_search
import server/scenarios { TestClient, anonymous }
import server/two_worlds
import ./dinner
import ./dish { Dish }
import ./helpers {
  Guest, asking, booking_for, checked_in, chicken, coming_in, confirming, describe_lamb, dish_named,
  eat_out, edit_dish, editing_dish, fish, going_out, host_with_menu, invited, joining, lamb,
  leaving, march, menu_for, offer_dish, start_pot, starting, switching, wait_for, withdrawing,
}
import ./main { play }
import ./orders
import ./people
import ./pot_counts
import ./stays { Booking }

// This fails if a user can see or change what's another's, or use what's only for staff. It finds
// each export by itself. What's meant to be shared is listed here.
test "each route keeps users apart" with scenarios {
  set_time_limit(5m)
  access_test.run(play, set_up_users, [
    :shared("/_calls/account/join"),
    :shared("/_calls/reset/*"),
    // The next test has these.
    :untested("/_calls/requests/*"),
    :untested("/_calls/eating_out/*"),
  ])
}

// With this set-up, the test notices that guests share how full each pot is, as they're meant to.
test "each route keeps users apart while they wait for a place" with scenarios {
  set_time_limit(5m)
  access_test.run(play, set_up_waiting_users, [
    :shared("/_calls/account/join"),
    :shared("/_calls/reset/*"),
    :shared_reply("/_calls/dinner/night_menu"),
  ])
}

// The test above lets a `:shared` route send anything. This one plays a scene twice, changing only
// a secret, and fails if any route then sends an outsider something different.
test "only the host can tell what a guest's email address is" with scenarios {
  set_time_limit(5m)
  two_worlds.run(play, worlds => {
    (host, bo) = (host_with_menu(), checked_in("Bo", 3))
    _ = worlds.secretly_either(
      owner: host,
      outsiders: [bo.client, anonymous()],
      () => host.post_call(Server.people.invite("Ann", "ann@example.com", :guest)),
      () => host.post_call(Server.people.invite("Ann", "amy@example.com", :guest)),
    )

    order_beside(host, bo, checked_in("Cy").stay_id)
  })
}

test "sharing a pot tells a guest nothing of the other party's name, room or address"
    with scenarios {
  set_time_limit(5m)
  ann = Booking { ..booking_for("Ann"), room: "Amber" }

  // These differ in length, and sort on the other side of Bo's.
  zahra = Booking { ..booking_for("Zahra"), room: "" }
  two_worlds.run(play, worlds => {
    (host, bo) = (host_with_menu(), checked_in("Bo", 3))
    _ = worlds.secretly_either(
      owner: host,
      outsiders: [bo.client, anonymous()],
      () => host.post_call(Server.stays.add(ann)),
      () => host.post_call(Server.stays.add(zahra)),
    )

    order_beside(host, bo, host.send(Server.stays.list(false))[1].id)
  })
}

test "the cook can't tell what a party's address is" with scenarios {
  set_time_limit(5m)
  ann = booking_for("Ann")
  two_worlds.run(play, worlds => {
    (host, (cook, _)) = (host_with_menu(), invited("cook", :cook))
    _ = worlds.secretly_either(
      owner: host,
      outsiders: [cook],
      () => host.post_call(Server.stays.add(ann)),
      () => host.post_call(Server.stays.add(Booking { ..ann, email: "amy@example.com" })),
    )

    order_beside(host, checked_in("Bo", 3), host.send(Server.stays.list(false))[0].id)
  })
}

test "sharing a pot tells a guest nothing of the other party's note" with scenarios {
  set_time_limit(5m)
  two_worlds.run(play, worlds => {
    (host, ann, bo) = (host_with_menu(), checked_in("Ann"), checked_in("Bo", 3))
    _ = worlds.secretly(
      owner: ann.client,
      outsiders: [bo.client, anonymous()],
      () => ann.client.post_call(Server.dinner.set_note(ann.stay_id, Edit.of("", "Coeliac"))),
    )

    order_beside(host, bo, ann.stay_id)
  })
}

test "a guest can't tell what another party is waiting for, or for how many" with scenarios {
  set_time_limit(5m)
  two_worlds.run(play, worlds => {
    (host, ann, bo) = (host_with_menu(), checked_in("Ann"), checked_in("Bo", 3))
    _ = host.send(Server.pot_counts.set_usual(Edit.of(2, 0)))
    (one, other) = (asking(ann, 1, [lamb]), asking(ann, 2, [fish, lamb]))
    _ = worlds.secretly_either(
      owner: ann.client,
      outsiders: [bo.client, anonymous()],
      () => ann.client.post_call(one),
      () => ann.client.post_call(other),
    )

    eat_out(bo)
    bo.client.send(coming_in(bo))
    wait_for(bo, 2, [lamb])
    describe_lamb(host, "With quince.")
    for call in [confirming(ann), withdrawing(ann)] {
      expect bo.client.send(call) fails e and e.kind is :not_found
    }

    bo.client.send(confirming(bo))
    bo.client.send(withdrawing(bo))
    wait_for(bo, 3, [fish])
    expect start_pot(host, bo, fish, 1) fails e and e.message.contains("no free pot")

    _ = host.send(Server.pot_counts.set_for_night(march(3), Edit.of(0, 1)))
    start_pot(host, bo, fish, 1, day: 3)
    (order, to) = (Seen.of(menu_for(bo, day: 3).pots[0].order), Seen.of(dish_named(host, lamb)))
    bo.client.send(Server.orders.switch(bo.stay_id, march(3), order, to))
  })
}

test "a guest can't tell that another party is eating out" with scenarios {
  set_time_limit(5m)
  two_worlds.run(play, worlds => {
    (host, ann, bo) = (host_with_menu(), checked_in("Ann"), checked_in("Bo", 3))
    (out, staying_in) = (going_out(ann, day: 3), coming_in(ann, day: 3))
    _ = worlds.secretly_either(
      owner: ann.client,
      outsiders: [bo.client, anonymous()],
      () => ann.client.post_call(out),
      () => ann.client.post_call(staying_in),
    )

    order_beside(host, bo, ann.stay_id)
  })
}

// The host orders for another party. Then this guest, in a party of three, has each route for
// dinner accept them, and meets each refusal that the other party could cause.
fn order_beside(host: TestClient, guest: Guest, other_stay_id: Text) {
  other = Guest { client: host, stay_id: other_stay_id }
  eat_out(guest, day: 3)
  guest.client.send(coming_in(guest, day: 3))
  start_pot(host, other, fish, 2)
  expect guest.client.send(joining(guest, 3)) fails e and e.message.contains("room for only 2")
  start_pot(host, guest, fish, 1)
  guest.client.send(leaving(guest))
  guest.client.send(joining(guest, 2))
  start_pot(host, guest, lamb, 1)
  for call in [
    switching(guest, dish_named(host, chicken)),
    starting(guest, dish_named(host, chicken), 1),
  ] {
    expect guest.client.send(call) fails e and e.message.contains("no free pot")
  }

  _ = host.send(Server.pot_counts.set_for_night(march(2), Edit.of(2, 0)))
  for party in [other, guest] { wait_for(party, 1, [lamb], day: 2) }
  describe_lamb(host, "With quince.")
  guest.client.send(confirming(guest, day: 2))
  guest.client.send(withdrawing(guest, day: 2))
  wait_for(guest, 2, [lamb], day: 2)

  wanted = dish_named(host, lamb)
  guest.client.send(switching(guest, wanted))
  for call in [
    starting(other, wanted, 1),
    joining(other, 1),
    leaving(other),
    switching(other, wanted),
    asking(other, 1, [fish], day: 2),
    confirming(other, day: 2),
    withdrawing(other, day: 2),
    going_out(other, day: 3),
    coming_in(other, day: 3),
  ] {
    expect guest.client.send(call) fails e and e.kind is :not_found
  }

  editing = editing_dish(host, lamb, it => it)
  expect guest.client.send(editing) fails e and e.kind is :forbidden
  recounting = Server.pot_counts.set_usual(Edit.of(2, 3))
  expect guest.client.send(recounting) fails e and e.kind is :forbidden

  late = joining(guest, 1)
  host.send(switching(other, wanted))
  expect guest.client.send(late) fails e and e.message.contains("Everyone has left")
}

test "no request breaks a rule, or makes the server panic" (seed: request_search.Seed)
    with scenarios {
  set_time_limit(5m)
  request_search.run(play, seed, set_up_waiting_users)
}

// List what a lower role may use after `except`, so that a route that's added later is refused too.
const not_for_the_cook = """
  /_calls/* except /_calls/account/* /_calls/reset/* /_calls/session /_calls/sign_out
  /_calls/kitchen/sheet /_calls/dinner/my_stays
  """

// This is called for each of two guests, on one server. They share a pot of lamb.
fn set_up_users(name: Str) -> Customer {
  (host, guest, signed_out) = (host_with_menu(), checked_in(name), invited("old-{name}").0)
  expect signed_out.post("/_calls/sign_out", "").status() == 204
  ((cook, _), (leaver, leaver_id)) = (invited("cook-{name}", :cook), invited("left-{name}", :host))
  start_pot(host, guest, lamb, 2)
  guest.client.send(leaving(guest))
  start_pot(host, guest, lamb, 2)
  guest.client.send(joining(guest, 1))
  start_pot(host, guest, lamb, 1, day: 3)
  order = Seen.of((menu_for(guest, 3).pots.last() else panic("it's just been started")).order)
  guest.client.send(
    Server.orders.switch(guest.stay_id, march(3), order, Seen.of(dish_named(host, fish)))
  )
  edit_dish(host, lamb, it => Dish { ..it, description: "{it.description} Also quince." })
  _ = host.send(Server.pot_counts.set_for_night(march(2), Edit.of(2, 2)))
  Customer {
    people: [guest.client],
    staff: [copy host, copy cook],
    staff_only: [
      "/_calls/people/*", "/_calls/kitchen/*", "/_calls/menu/*", "/_calls/pot_counts/*",
      "/_calls/stays/*", "/_calls/notices/*", "/_calls/seat_notices/*",
    ],
    refused: [(signed_out, "/_calls/account/me"), (cook, not_for_the_cook)],
    leavers: [(leaver, host.new_call(Server.people.set_disabled(leaver_id, true)))],
  }
}

// The guest is eating out on the second night. With no room for more lamb, they also use each
// request route, and are left with it to confirm.
fn set_up_waiting_users(name: Str) -> Customer {
  customer = set_up_users(name)
  (host, client) = (copy customer.staff[0], copy customer.people[0])
  guest = Guest { client, stay_id: client.send(Server.dinner.my_stays())[0].id }
  eat_out(guest, day: 2)
  guest.client.send(coming_in(guest, day: 2))
  eat_out(guest, day: 2)
  full = menu_for(guest).pots[0].portions
  offer_dish(host, lamb, false)
  edit_dish(host, lamb, it => Dish { ..it, portions_per_pot: full })
  wait_for(guest, 1, [lamb])
  guest.client.send(withdrawing(guest))
  wait_for(guest, 1, [lamb])
  edit_dish(host, lamb, it => Dish { ..it, description: "{it.description} Also figs." })
  guest.client.send(confirming(guest))
  edit_dish(host, lamb, it => {
    Dish { ..it, description: "{it.description} Also eggs.", portions_per_pot: 6 }
  })

  offer_dish(host, lamb, true)
  customer
}
