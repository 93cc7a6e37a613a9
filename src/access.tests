import calls { Edit, Seen }
import server/access_test { Customer }
import server/request_search
import server/scenarios { TestClient, anonymous }
import server/two_worlds
import ./account { joined, signed_in }
import ./dinner
import ./main { play }
import ./orders {
  chicken, dish_named, fish, host_with_menu, joining, lamb, leaving, menu_for, start_pot, starting,
  switching,
}
import ./people { invited }
import ./pot_counts
import ./riad_time { march }
import ./stays { Booking, Guest, booking_for, checked_in }
import ./menu { describe_lamb }

// This fails if a user can see or change what's another's, or use what's only for staff. It finds
// each export by itself. What's meant to be shared is listed here.
test "each route keeps users apart" with scenarios {
  set_time_limit(5m)
  access_test.run(play, set_up_users, [
    :shared("/_calls/account/join"),
    :shared("/_calls/reset/*"),
  ])
}

// The test above lets a `:shared` route send anything. This one plays a scene twice, changing only
// a secret, and fails if any route then sends an outsider something different.
test "only the host can tell what a guest's email address is" with scenarios {
  set_time_limit(5m)
  two_worlds.run(play, worlds => {
    (host, bo) = (host_with_menu(), checked_in("Bo", 3))
    _ = worlds.secretly_either(
      owner: host,
      outsiders: [bo.client, anonymous()],
      () => host.post_call(Server.people.invite("Ann", "ann@example.com", :guest)),
      () => host.post_call(Server.people.invite("Ann", "amy@example.com", :guest)),
    )

    order_beside(host, bo, checked_in("Cy").stay_id)
  })
}

test "sharing a pot tells a guest nothing of the other party's name, room or address"
    with scenarios {
  set_time_limit(5m)
  ann = Booking { ..booking_for("Ann"), room: "Amber" }

  // These differ in length, and sort on the other side of Bo's.
  zahra = Booking { ..booking_for("Zahra"), room: "" }
  two_worlds.run(play, worlds => {
    (host, bo) = (host_with_menu(), checked_in("Bo", 3))
    _ = worlds.secretly_either(
      owner: host,
      outsiders: [bo.client, anonymous()],
      () => host.post_call(Server.stays.add(ann)),
      () => host.post_call(Server.stays.add(zahra)),
    )

    order_beside(host, bo, host.send(Server.stays.list(false))[1].id)
  })
}

test "the cook can't tell what a party's address is" with scenarios {
  set_time_limit(5m)
  ann = booking_for("Ann")
  two_worlds.run(play, worlds => {
    (host, (cook, _)) = (host_with_menu(), invited("cook", :cook))
    _ = worlds.secretly_either(
      owner: host,
      outsiders: [cook],
      () => host.post_call(Server.stays.add(ann)),
      () => host.post_call(Server.stays.add(Booking { ..ann, email: "amy@example.com" })),
    )

    order_beside(host, checked_in("Bo", 3), host.send(Server.stays.list(false))[0].id)
  })
}

test "sharing a pot tells a guest nothing of the other party's note" with scenarios {
  set_time_limit(5m)
  two_worlds.run(play, worlds => {
    (host, ann, bo) = (host_with_menu(), checked_in("Ann"), checked_in("Bo", 3))
    _ = worlds.secretly(
      owner: ann.client,
      outsiders: [bo.client, anonymous()],
      () => ann.client.post_call(Server.dinner.set_note(ann.stay_id, Edit.of("", "Coeliac"))),
    )

    order_beside(host, bo, ann.stay_id)
  })
}

// The host orders for another party. Then this guest, in a party of three, has each order route
// accept them, and meets each refusal that the other party could cause.
fn order_beside(host: TestClient, guest: Guest, other_stay_id: Text) {
  other = Guest { client: host, stay_id: other_stay_id }
  start_pot(host, other, fish, 2)
  expect guest.client.send(joining(guest, 3)) fails e and e.message.contains("room for only 2")
  start_pot(host, guest, fish, 1)
  guest.client.send(leaving(guest))
  guest.client.send(joining(guest, 2))
  start_pot(host, guest, lamb, 1)
  for call in [
    switching(guest, dish_named(host, chicken)),
    starting(guest, dish_named(host, chicken), 1),
  ] {
    expect guest.client.send(call) fails e and e.message.contains("no free pot")
  }

  describe_lamb(host, "With quince.")
  wanted = dish_named(host, lamb)
  guest.client.send(switching(guest, wanted))
  for call in [
    starting(other, wanted, 1),
    joining(other, 1),
    leaving(other),
    switching(other, wanted),
  ] {
    expect guest.client.send(call) fails e and e.kind is :not_found
  }

  editing = Server.menu.update(wanted.id, Edit.of(wanted.dish, wanted.dish))
  expect guest.client.send(editing) fails e and e.kind is :forbidden

  late = joining(guest, 1)
  host.send(switching(other, wanted))
  expect guest.client.send(late) fails e and e.message.contains("Everyone has left")
}

test "no request breaks a rule, or makes the server panic" (seed: request_search.Seed)
    with scenarios {
  set_time_limit(5m)
  request_search.run(play, seed, set_up_users)
}

// List what a lower role may use after `except`, so that a route that's added later is refused too.
const not_for_the_cook = """
  /_calls/* except /_calls/account/* /_calls/reset/* /_calls/session /_calls/sign_out
  /_calls/kitchen/sheet /_calls/dinner/my_stays
  """

// This is called for each of two guests, on one server. They share a pot of lamb.
fn set_up_users(name: Str) -> Customer {
  (host, guest, signed_out) = (host_with_menu(), checked_in(name), joined("old-{name}"))
  expect signed_out.post("/_calls/sign_out", "").status() == 204
  ((cook, _), (leaver, leaver_id)) = (invited("cook-{name}", :cook), invited("left-{name}", :host))
  start_pot(host, guest, lamb, 2)
  guest.client.send(leaving(guest))
  start_pot(host, guest, lamb, 2)
  guest.client.send(joining(guest, 1))
  start_pot(host, guest, lamb, 1, day: 3)
  order = Seen.of((menu_for(guest, 3).pots.last() else panic("it's just been started")).order)
  guest.client.send(
    Server.orders.switch(guest.stay_id, march(3), order, Seen.of(dish_named(host, fish)))
  )
  describe_lamb(host, "{dish_named(host, lamb).dish.description} Also quince.")
  _ = host.send(Server.pot_counts.set_for_night(march(2), Edit.of(2, 2)))
  Customer {
    people: [guest.client],
    staff: [copy host, copy cook],
    staff_only: [
      "/_calls/people/*", "/_calls/kitchen/*", "/_calls/menu/*", "/_calls/pot_counts/*",
      "/_calls/stays/*", "/_calls/notices/*", "/_calls/seat_notices/*",
    ],
    refused: [(signed_out, "/_calls/account/me"), (cook, not_for_the_cook)],
    leavers: [(leaver, host.new_call(Server.people.set_disabled(leaver_id, true)))],
  }
}
