// All that the tests share. A scene imports these, and `play` from main.tests.
//
// `Server.FILE.NAME(…)` makes the call that the page would. A client's `send` sends it and returns
// the result, or fails as it would on the page. `post_call` returns the whole reply.
//
// A helper whose name ends in -ing makes such a call, from what's shown now, and doesn't send it.
// That's for a test that races it, holds it back or has someone else send it.
import calls { Edit, ExportCall, Seen }
import tasks
import test_tabs { BrowserTab, css }
import time { Date }
import server/scenarios {
  Call, Checkpoint, Reply, TestClient, anonymous, as_user, becomes_true, checkpoint, last_as_reply,
  wait,
}
import ./account
import ./dinner { NightMenu }
import ./dish { Description, Dish, Portions }
import ./eating_out
import ./kitchen
import ./menu { MenuDish }
import ./notices
import ./orders
import ./people
import ./requests
import ./reset
import ./roles { Role }
import ./seat_notices
import ./stays { Booking, ListedStay }

// Scenes start on the morning of Monday 1 March 2027.
pub fn march(day: Int) -> Date { Date.of(2027, 3, day) else panic("not in March") }

// Sends two calls at once. The test is run with each of them setting off first.
pub fn race(one: Call, other: Call) -> (Reply, Reply) {
  (racers, first) = ([one, other], each(0, 1))
  replies = simulate(only: [], () => tasks.map_index(2, i => racers[(first + i) % 2].send()))
  (replies[first], replies[1 - first])
}

// Accounts

// The settings in `play` add an admin, who is `signed_in("host")`.
pub fn signed_in(name: Str) -> TestClient {
  signing_in = Server.account.sign_in("{name}@example.com", "a-password")
  as_user(name).with_login(anonymous().post_call(signing_in))
}

pub fn sign_in_by_form(tab: BrowserTab, name: Str, password: Str) {
  tab.type("Email", "{name}@example.com")
  tab.type("Password", password)
  tab.click("Sign in")
}

// Returns someone whom the host has invited, and their account's id.
pub fn invited(name: Str, role: Role = :guest) -> (TestClient, Text) {
  (host, since) = (signed_in("host"), checkpoint())
  host.send(Server.people.invite(name, "{name}@example.com", role))
  (accept_invitation(name, since), account_id(host, name))
}

// They choose a password by their newest link, and sign in.
pub fn accept_invitation(name: Str, since: Checkpoint) -> TestClient {
  anonymous().send(Server.reset.set_password(mailed_code(name, since), "a-password"))
  signed_in(name)
}

// Returns the code in the link that their newest mail starts with.
pub fn mailed_code(name: Str, since: Checkpoint) -> Text {
  to_them: Text = "MAIL {name.lower_ascii()}@example.com"
  expect becomes_true(20s, () => not since.outgoing_calls(to_them).is_empty())
  link = copy last_as_reply(since.outgoing_calls(to_them)).body.lines()[0]
  Text(link.cut('#').1 else panic("that mail has no link"))
}

pub fn account_id(host: TestClient, name: Str) -> Text {
  everyone = host.send(Server.people.list())
  copy (everyone.first_where(it => it.email == "{name}@example.com") else panic("not listed")).id
}

// The menu

pub const lamb = "Lamb with prunes"
pub const chicken = "Chicken with preserved lemon"
pub const berber = "Berber vegetables"
pub const kefta = "Kefta with eggs"
pub const fish = "Sea bream in chermoula"  // A pot of it holds 4 portions, and the others hold 6.

// The lamb's description on the classic menu, and another for it.
pub const almonds = "Shoulder of lamb in honey and cinnamon, with toasted almonds and sesame."
pub const walnuts = "Now with walnuts"

// Signs the host in, and gives the riad the classic menu.
pub fn host_with_menu() -> TestClient {
  host = signed_in("host")
  host.send(Server.menu.add_classics())
  host
}

pub fn dish_named(host: TestClient, name: Str) -> MenuDish {
  copy host.send(Server.menu.list()).first_where(it => it.dish.name == name)
    else panic("no such dish")
}

pub fn editing_dish(host: TestClient, name: Str, change: fn(Dish) -> Dish) -> ExportCall<Dish> {
  seen = dish_named(host, name)
  Server.menu.update(seen.id, Edit.of(seen.dish, change(seen.dish)))
}

pub fn edit_dish(host: TestClient, name: Str, change: fn(Dish) -> Dish) {
  _ = host.send(editing_dish(host, name, change))
}

pub fn describe_lamb(host: TestClient, description: Description) {
  edit_dish(host, lamb, it => Dish { ..it, description })
}

pub fn offer_dish(host: TestClient, name: Str, is_offered: Bool) {
  host.send(Server.menu.set_offered(dish_named(host, name).id, is_offered))
}

pub fn remove_dish(host: TestClient, name: Str) {
  host.send(Server.menu.remove(Seen.of(dish_named(host, name))))
}

// Stays

// A party, and whoever orders for it.
pub data Guest { client: TestClient, stay_id: Text }

// The party stays for the nights of 1, 2 and 3 March.
pub fn booking_for(name: Str, party_size: Int = 2) -> Booking {
  email = "{name.lower_ascii()}@example.com"
  Booking { name, email, party_size, arrival: march(1), departure: march(4) }
}

// The host books a stay, and orders for it.
pub fn book(host: TestClient, booking: Booking) -> Guest {
  Guest { client: host, stay_id: host.send(Server.stays.add(booking)) }
}

// The same, for a party that has no address.
pub fn at_the_desk(host: TestClient, name: Str, party_size: Int = 2) -> Guest {
  book(host, Booking { ..booking_for(name, party_size), email: none })
}

// The host books a stay, and its guest accepts the invitation.
pub fn checked_in(name: Str, party_size: Int = 2) -> Guest {
  since = checkpoint()
  stay_id = signed_in("host").send(Server.stays.add(booking_for(name, party_size)))
  Guest { client: accept_invitation(name, since), stay_id }
}

pub fn stay_of(host: TestClient, guest: Guest) -> ListedStay {
  copy host.send(Server.stays.list(false)).first_where(it => it.id == guest.stay_id)
    else panic("no such stay")
}

pub fn editing_stay(
  host: TestClient,
  guest: Guest,
  change: fn(Booking) -> Booking,
) -> ExportCall<Booking> {
  seen = stay_of(host, guest)
  Server.stays.update(seen.id, Edit.of(seen.booking, change(seen.booking)))
}

pub fn edit_stay(host: TestClient, guest: Guest, change: fn(Booking) -> Booking) {
  _ = host.send(editing_stay(host, guest, change))
}

pub fn canceling_stay(host: TestClient, guest: Guest) -> ExportCall<()> {
  Server.stays.cancel(Seen.of(stay_of(host, guest)))
}

pub fn cancel_stay(host: TestClient, guest: Guest) { host.send(canceling_stay(host, guest)) }

// Orders

pub data Riad { host: TestClient, ann: Guest, bo: Guest, cy: Guest, dee: Guest, eve: Guest }

// Tonight Ann has 6 lamb and Bo has 6 chicken, so both pots are full. Cy is a party of 2, and Dee
// of 3. Eve is alone, and has no address.
pub fn full_riad() -> Riad {
  (host, ann, bo) = (host_with_menu(), checked_in("Ann", 6), checked_in("Bo", 6))
  start_pot(host, ann, lamb, 6)
  start_pot(host, bo, chicken, 6)
  (cy, dee, eve) = (checked_in("Cy", 2), checked_in("Dee", 3), at_the_desk(host, "Eve", 1))
  Riad { host, ann, bo, cy, dee, eve }
}

pub fn menu_for(guest: Guest, day: Int = 1) -> NightMenu {
  guest.client.send(Server.dinner.night_menu(guest.stay_id, march(day)))
}

// Each pot's dish, its portions, and how many of those are this guest's.
pub fn pots_seen_by(guest: Guest, day: Int = 1) -> List<(Text, Int, Int)> {
  menu_for(guest, day).pots.map(pot => (Text(pot.dish.name), pot.portions, pot.order.portions))
}

pub fn starting(guest: Guest, dish: MenuDish, portions: Portions, day: Int = 1) -> ExportCall<()> {
  Server.orders.start(guest.stay_id, march(day), Seen.of(dish), portions)
}

pub fn start_pot(host: TestClient, guest: Guest, name: Str, portions: Portions, day: Int = 1) {
  guest.client.send(starting(guest, dish_named(host, name), portions, day))
}

// This, `leaving` and `switching` act on the first pot of 1 March, as the guest sees it now.
pub fn joining(guest: Guest, portions: Portions) -> ExportCall<()> {
  pot = copy menu_for(guest).pots[0]
  (order, described) = (Seen.of(pot.order), Seen.of(pot.dish.description))
  Server.orders.set_portions(guest.stay_id, march(1), order, described, portions)
}

pub fn leaving(guest: Guest) -> ExportCall<()> {
  Server.orders.leave(guest.stay_id, march(1), Seen.of(menu_for(guest).pots[0].order))
}

pub fn switching(guest: Guest, dish: MenuDish) -> ExportCall<()> {
  order = Seen.of(menu_for(guest).pots[0].order)
  Server.orders.switch(guest.stay_id, march(1), order, Seen.of(dish))
}

// The waiting list

// Makes or changes a request, from the menu as the guest sees it now.
pub fn asking(guest: Guest, portions: Portions, names: [Str], day: Int = 1) -> ExportCall<()> {
  shown = menu_for(guest, day)
  ids = names.map(
    name => Text(shown.to_wait_for.first_where(it => it.dish.name == name)?.id else name)
  )
  (seen, dishes) = (Seen.of(shown.waiting.map(it => it.request)), Seen.of(shown.to_wait_for))
  Server.requests.ask(guest.stay_id, march(day), seen, dishes, portions, ids)
}

pub fn wait_for(guest: Guest, portions: Portions, names: [Str], day: Int = 1) {
  guest.client.send(asking(guest, portions, names, day))
}

pub fn withdrawing(guest: Guest, day: Int = 1) -> ExportCall<()> {
  seen = Seen.of(menu_for(guest, day).waiting.map(it => it.request))
  Server.requests.withdraw(guest.stay_id, march(day), seen)
}

pub fn confirming(guest: Guest, day: Int = 1) -> ExportCall<()> {
  waiting = menu_for(guest, day).waiting else panic("they aren't waiting")
  Server.requests.confirm(guest.stay_id, march(day), Seen.of(waiting.to_confirm[0]))
}

// The guest's place in line, and the portions that they're waiting for.
pub fn in_line(guest: Guest, day: Int = 1) -> (Int, Int)? {
  menu_for(guest, day).waiting.map(it => (it.place, it.request.portions))
}

// Eating out

// Says so from the night as the guest sees it now.
pub fn going_out(guest: Guest, day: Int = 1) -> ExportCall<()> {
  Server.eating_out.declare(guest.stay_id, march(day), Seen.of(menu_for(guest, day).stake))
}

pub fn eat_out(guest: Guest, day: Int = 1) { guest.client.send(going_out(guest, day)) }

pub fn coming_in(guest: Guest, day: Int = 1) -> ExportCall<()> {
  Server.eating_out.take_back(guest.stay_id, march(day))
}

// The days of March on which the guest's plan has them eating out.
pub fn days_out(guest: Guest) -> List<Int> {
  plan = guest.client.send(Server.dinner.plan(guest.stay_id))
  plan.nights.filter(it => it.is_eating_out).map(it => Int(it.date.day))
}

// The screens and the sheet

pub fn dinner_tab(guest: Guest) -> BrowserTab { guest.client.open_tab("/stays/{guest.stay_id}") }

pub fn banner(tab: BrowserTab) -> Text { tab.texts(css(".banner p")).join("") }

// A night's pots, as the sheet gives them.
pub fn cooking(host: TestClient, day: Int = 1) -> List<Text> {
  host.send(Server.kitchen.sheet(march(day))).pots.map(pot => {
    "{pot.dish.name}: {pot.diners.map(it => "{it.name} {it.people}").join(", ")}"
  })
}

// The rows of the sheet's table that has this title.
pub fn listed_under(tab: BrowserTab, title: Str) -> List<Text> {
  tab.texts(css("table[aria-label='{title}'] tbody tr"))
}

// Mail and notices

// Waits for any mail that's on its way, and returns the text of each that this guest has had.
pub fn mails_to(name: Str, since: Checkpoint) -> List<Text> {
  wait(5s)
  since.outgoing_calls("MAIL {name.lower_ascii()}@example.com").map(it => it.body)
}

// What each mail about a seat says that the party has.
pub fn seat_mails_to(name: Str, since: Checkpoint) -> List<Text> {
  mails_to(name, since)
    .filter(text => text.contains("waiting list"))
    .map(text => Text(text.lines()[1]))
}

// The parties that the host is shown to tell of a seat in person.
pub fn listed_for_seats(host: TestClient) -> List<Text> {
  host.send(Server.seat_notices.list()).map(seat => seat.name)
}

// The same, each with the portions and the dish that it's to be told of.
pub fn listed_seats(host: TestClient) -> List<(Text, Int, Text)> {
  seats = host.send(Server.seat_notices.list())
  seats.map(it => (it.name, it.dinner.value.portions, it.dinner.value.dish_name))
}

// Each party that the host is shown under a new description, and whether it's being mailed.
pub fn listed_for_descriptions(host: TestClient) -> List<(Text, Bool)> {
  parties = host.send(Server.notices.list()).flat_map(notice => notice.parties)
  parties.map(party => (party.name, party.telling.is_mailed))
}
