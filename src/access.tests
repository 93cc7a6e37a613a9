import server/access_test { Customer }
import server/scenarios { anonymous }
import server/two_worlds
import ./account { joined, signed_in }
import ./main { play }
import ./people { invited }

// This fails if a user can see or change what's another's, or use what's only for staff. It finds
// each export by itself, so keep it when you replace the example. If the app is meant to share
// something, list that here.
test "each route keeps users apart" with scenarios {
  set_time_limit(5m)
  access_test.run(play, set_up_users, [
    :shared("/_calls/account/join"),
    :shared("/_calls/reset/*"),
  ])
}

// The test above lets a `:shared` route send anything. This one plays a scene twice, changing only
// a secret, and fails if any route then sends an outsider something different. Copy it for each
// thing that your app hides, such as a private title or a bid.
test "only the host can tell what a guest's email address is" with scenarios {
  set_time_limit(5m)
  two_worlds.run(play, worlds => {
    (host, (bo, _)) = (signed_in("host"), invited("bo"))
    _ = worlds.secretly_either(
      owner: host,
      outsiders: [bo, anonymous()],
      () => host.post_call(Server.people.invite("Ann", "ann@example.com", :guest)),
      () => host.post_call(Server.people.invite("Ann", "amy@example.com", :guest)),
    )
  })
}

// List what a lower role may use after `except`, so that a route that's added later is refused too.
const not_for_the_cook = """
  /_calls/* except /_calls/account/* /_calls/reset/* /_calls/session /_calls/sign_out
  """

// This is called for each of two users, on one server. If the test can't make an export work, it
// prints a line to add here, and a release waits for that.
fn set_up_users(name: Str) -> Customer {
  (user, signed_out, host) = (joined(name), joined("old-{name}"), signed_in("host"))
  expect signed_out.post("/_calls/sign_out", "").status() == 204
  ((cook, _), (leaver, leaver_id)) = (invited("cook-{name}", :cook), invited("left-{name}", :host))
  Customer {
    people: [user],
    staff: [copy host, copy cook],  // They may see every user's data.
    staff_only: ["/_calls/people/*", "/_calls/menu/*", "/_calls/stays/*"],
    refused: [(signed_out, "/_calls/account/me"), (cook, not_for_the_cook)],
    leavers: [(leaver, host.new_call(Server.people.set_disabled(leaver_id, true)))],
  }
}
