// The server's routes.
import server/backend
import server/http
import ./account
import ./account_mail
import ./dinner
import ./eating_out
import ./kitchen
import ./menu
import ./notice_mail
import ./notices
import ./orders
import ./people
import ./pot_counts
import ./requests
import ./reset
import ./seat_mail
import ./seat_notices
import ./state { database }
import ./stays

// To keep one user from filling the server, add `calls_per_tenant` (`stet doc OVERLOAD`).
pub fn config() -> http.Config {
  http.Config {
    logged_params: ["id"],  // The log shows each mutation's id, so it mustn't be a secret.
  }
}

// A file's add_routes serves its queries and mutations.
pub fn add(edit router: backend.Router) {
  account.add_routes(edit router)
  dinner.add_routes(edit router)
  eating_out.add_routes(edit router)
  kitchen.add_routes(edit router)
  menu.add_routes(edit router)
  notices.add_routes(edit router)
  orders.add_routes(edit router)
  people.add_routes(edit router)
  pot_counts.add_routes(edit router)
  requests.add_routes(edit router)
  reset.add_routes(edit router)
  seat_notices.add_routes(edit router)
  stays.add_routes(edit router)
  backend.add_sign_out(edit router, database)
  router.background(() => account_mail.send_links(database))
  router.background(() => notice_mail.send_letters())
  router.background(() => seat_mail.send_letters())
}

// Says who sent each request.
pub fn identify(request: backend.Credentials) -> backend.Identity {
  backend.identify(request, database.members())
}
