import calls { Edit }
import test_tabs { css }
import server/scenarios { TestClient, becomes_true, checkpoint, wait }
import ./dinner
import ./helpers {
  Riad, almonds, at_the_desk, banner, berber, booking_for, cancel_stay, checked_in, chicken,
  coming_in, describe_lamb, dinner_tab, eat_out, edit_stay, fish, full_riad, host_with_menu,
  invited, kefta, lamb, listed_for_descriptions, listed_under, mails_to, march, menu_for,
  offer_dish, remove_dish, signed_in, start_pot, wait_for, walnuts,
}
import ./main { play }
import ./menu
import ./pot_counts
import ./riad_time
import ./stays { Booking }

with scenarios

test "the cook sees each pot's portions grow, and become final at noon" with test_tabs {
  play(() => {
    (host, ann, bo) = (host_with_menu(), checked_in("Ann", 3), checked_in("Bo", 5))
    tab = invited("cook", :cook).0.open_tab("/kitchen")
    expect banner(tab) == "Nobody has ordered yet."
    start_pot(host, ann, lamb, 2)
    start_pot(host, ann, fish, 1)
    start_pot(host, bo, fish, 4, day: 3)
    start_pot(host, bo, lamb, 3)

    expect becomes_true(5s, () => banner(tab) == "6 portions in 2 pots so far.")
    expect tab.texts(css(".pot h3")) == [lamb, fish]
    expect tab.texts(css(".to-prepare")) == ["5 portions", "1 portion"]
    expect tab.texts(css(".diners li")) == ["2 × Ann", "3 × Bo", "1 × Ann"]
    expect tab.texts(css("tbody tr")) == ["Bo 2"] and tab.count(css("tbody a")) == 0
    expect tab.texts(css("[role=tab] small"))[..3] == ["6 portions", "No orders", "4 portions"]

    wait(182m)
    expect banner(tab) == "Prepare 6 portions in 2 pots." and tab.is_visible("Not dining")
  })
}

test "the host sees who is still to choose next week, and orders for them" with test_tabs {
  play(() => {
    (host, _) = (host_with_menu(), checked_in("Ann"))
    for (name, arrival) in [("Cy", march(8)), ("Di", march(9))] {
      _ = host.send(Server.stays.add(Booking {
        name,
        room: "Amber",
        arrival,
        departure: march(10),
      }))
    }

    tab = host.open_tab("/kitchen")
    tab.click("Next week")
    expect tab.texts(css("tbody tr")) == ["Cy Amber 2"]
    tab.click("Cy")
    tab.click("Start {lamb}")
    tab.back()
    expect tab.texts(css(".diners li")) == ["2 × Cy · Amber"]
      and not tab.is_visible("Still to choose")
  })
}

test "a guest's note reaches the cook even after noon, and is nobody else's to change"
    with test_tabs {
  play(() => {
    (host, ann, bo) = (host_with_menu(), checked_in("Ann"), checked_in("Bo"))
    start_pot(host, ann, lamb, 2)
    start_pot(host, bo, lamb, 1)
    wait(3h)
    tab = dinner_tab(ann)
    tab.type("Allergies, or anything else the cook should know", "No almonds")
    tab.click("Save note")

    cook = invited("cook", :cook).0
    erasing = Server.dinner.set_note(ann.stay_id, Edit.of("No almonds", ""))
    expect (cook.send(erasing) fails _) and (bo.client.send(erasing) fails _)
    expect cook.open_tab("/kitchen").texts(css(".diners li")) == ["2 × Ann No almonds", "1 × Bo"]
  })
}

test "a party that's cut after noon keeps its portions, and isn't counted again" {
  play(() => {
    (host, ann, bo) = (host_with_menu(), checked_in("Ann", 3), checked_in("Bo", 3))
    for guest in [copy ann, bo] { start_pot(host, guest, lamb, 2) }
    wait(3h)
    edit_stay(host, ann, it => Booking { ..it, party_size: 1 })
    tonight = host.send(Server.kitchen.sheet(none))
    expect tonight.pots[0].diners.map(it => (it.name, it.people)) == [("Ann", 2), ("Bo", 2)]
    expect tonight.without_dinner.map(it => (it.name, it.people)) == [("Bo", 1)]
  })
}

test "a guest can't see the cook's sheet" {
  play(() => {
    expect checked_in("Ann").client.send(Server.kitchen.sheet(none)) fails e
      and e.kind is :forbidden
  })
}

test "any night is in the week that's shown with it" (date: Date, today: Date) {
  expect week_with(date, today).has(date)
}

expect week_with(march(8), march(10)) == march(3).through(march(9))

// Run together, "Allergic to nuts" and "Fish is fine" could be read either way.
test "a note and a dish's description keep the lines that they were typed in" with test_tabs {
  play(() => {
    host = signed_in("host")
    for (name, text) in [("Ann", "Nuts Eggs Fish"), ("Bo", "Nuts\nEggs\nFish")] {
      guest = checked_in(name)
      host.send(Server.menu.add(Dish { name, description: text }))
      start_pot(host, guest, name, 1)
      _ = guest.client.send(Server.dinner.set_note(guest.stay_id, Edit.of("", text)))
    }

    boxes = host.open_tab("/kitchen").bounding_boxes(css(each(".note", ".dish-text p")))
    expect boxes[1].height > 2.0 * boxes[0].height
  })
}

test "after noon tonight's pot keeps its description, and warns of the menu's until midnight"
    with test_tabs {
  play(() => {
    (host, ann) = (host_with_menu(), checked_in("Ann"))
    start_pot(host, ann, lamb, 2)
    wait(4h)
    since = checkpoint()
    describe_lamb(host, walnuts)
    expect mails_to("Ann", since).map(text => text.contains("{lamb} for March 1.")) == [true]

    (kitchen, own) = (invited("cook", :cook).0.open_tab("/kitchen"), dinner_tab(ann))
    for tab in [kitchen, own] {
      expect tab.texts(css(".pot .about p")) == [almonds, "The menu now says: {walnuts}"]
    }

    expect banner(kitchen) == "Prepare 2 portions in 1 pot."
    scenarios.move_clock(12h)
    kitchen.visit("/kitchen?night=2027-03-01")
    own.visit("/stays/{ann.stay_id}?night=2027-03-01")
    for tab in [kitchen, own] { expect tab.texts(css(".pot .about p")) == [almonds] }
  })
}

test "tonight's warning follows the menu, through a dish that's cleared, added again or put back"
    with test_tabs {
  play(() => {
    host = host_with_menu()
    start_pot(host, checked_in("Ann"), lamb, 2)
    wait(4h)
    describe_lamb(host, "")
    expect warnings(host) == ["The menu now says: (no description)"]
    remove_dish(host, lamb)
    expect warnings(host).is_empty()
    host.send(Server.menu.add(Dish { name: lamb, description: walnuts }))
    expect warnings(host) == ["The menu now says: {walnuts}"]
    describe_lamb(host, almonds)
    expect warnings(host).is_empty()
  })
}

fn warnings(host: TestClient) -> List<Text> { host.open_tab("/kitchen").texts(css(".pot .alert")) }

test "a party that's canceled after noon is still cooked for, but is marked, and isn't mailed"
    with test_tabs {
  play(() => {
    (host, ann, bo) = (host_with_menu(), checked_in("Ann"), checked_in("Bo"))
    for guest in [copy ann, bo] { start_pot(host, guest, lamb, 2) }
    wait(4h)
    cancel_stay(host, ann)
    tab = invited("cook", :cook).0.open_tab("/kitchen")
    expect banner(tab) == "Prepare 4 portions in 1 pot."
    expect tab.texts(css(".diners li")) == ["2 × Ann No longer staying", "2 × Bo"]
    tab.set_printing(true)
    expect tab.is_visible("No longer staying") and not tab.is_visible("Today")

    since = checkpoint()
    describe_lamb(host, walnuts)
    expect mails_to("Bo", since).size == 1 and mails_to("Ann", since).is_empty()
    expect listed_for_descriptions(host) == [("Bo", true)]

    scenarios.move_clock(12h)
    tab.visit("/kitchen?night=2027-03-01")
    expect tab.texts(css(".diners li")) == ["2 × Ann", "2 × Bo"]
  })
}

test "each line of a party that's cut after noon is marked, until the host gives it back"
    with test_tabs {
  play(() => {
    (host, ann, booked) = (host_with_menu(), checked_in("Ann"), booking_for("Ann"))
    for dish in [lamb, chicken] { start_pot(host, ann, dish, 1) }
    wait(4h)
    (cut, line) = each(
      (Booking { ..booked, party_size: 1 }, "1 × Ann Now a party of 1"),
      (Booking { ..booked, arrival: march(2) }, "1 × Ann No longer staying"),
      (Booking { ..booked, arrival: march(2), party_size: 1 }, "1 × Ann No longer staying"),
      (Booking { ..booked, departure: march(2), party_size: 3 }, "1 × Ann"),
    )

    edit_stay(host, ann, _ => cut)
    tab = host.open_tab("/kitchen")
    expect tab.texts(css(".diners li")) == [line, line]
    expect banner(tab) == "Prepare 2 portions in 2 pots."
    edit_stay(host, ann, _ => booked)
    expect becomes_true(5s, () => tab.texts(css(".diners li")) == ["1 × Ann", "1 × Ann"])
  })
}

test "the sheet lists the line in order, and counts each person once" with test_tabs {
  play(() => {
    Riad { host, cy, dee, .. } = full_riad()
    edit_stay(host, dee, it => Booking { ..it, room: "Amber" })
    _ = dee.client.send(Server.dinner.set_note(dee.stay_id, Edit.of("", "No almonds")))
    wait_for(dee, 2, [lamb])
    wait_for(cy, 2, [berber, lamb])
    describe_lamb(host, walnuts)
    wait_for(dee, 2, [lamb, chicken])
    tab = invited("cook", :cook).0.open_tab("/kitchen")
    expect tab.texts(css(".line li")) == [
      "Dee · Amber 2 × {lamb}, or else {chicken} No almonds",
      "Cy 2 × {berber}, or else {lamb} Has to confirm {lamb}",
    ]

    expect tab.texts(css("tbody tr")) == ["Dee Amber 1", "Eve 1"]
    expect tab.texts(css("[role=tab] .waiting")) == ["4 waiting"]
    expect tab.is_visible("4 people waiting") and tab.is_visible("One more pot would seat 2")

    wait(182m)
    edit_stay(host, dee, it => Booking { ..it, party_size: 1 })
    edit_stay(host, cy, it => Booking { ..it, arrival: march(2) })
    tab.reload()
    expect tab.texts(css(".line")) == ["Dee · Amber 1 × {lamb}, or else {chicken} No almonds"]
    expect tab.texts(css("tbody tr")) == ["Eve 1"] and tab.count(css(".waiting")) == 0
  })
}

test "a long line is printed whole" with test_tabs {
  play(() => {
    host = host_with_menu()
    _ = host.send(Server.pot_counts.set_usual(Edit.of(2, 0)))
    for i in 1..=30 { wait_for(at_the_desk(host, "Party {i}"), 2, [lamb]) }
    tab = host.open_tab("/kitchen")
    tab.set_printing(true)
    expect tab.count(css(".line li")) == 30 and tab.is_visible("Party 30")
    expect tab.is_visible("60 people waiting") and tab.is_visible("One more pot would seat 6")
  })
}

test "one more pot isn't suggested if it would seat nobody, or the night has 12" {
  play(() => {
    (host, pot_count) = (host_with_menu(), each(11, 12))
    _ = host.send(Server.pot_counts.set_usual(Edit.of(2, pot_count)))
    crowd = at_the_desk(host, "Ann", 40)
    for name in ["Bo", "Cy"] {
      party = at_the_desk(host, name, 36)
      for _ in 0..6 {
        if menu_for(party).free_pots > 0 { start_pot(host, party, lamb, 6) }
      }
    }

    wait_for(crowd, 5, [lamb])
    expect host.send(Server.kitchen.sheet(none)).one_more_pot_seats
      == if pot_count == 11 { 5 } else { 0 }
    offer_dish(host, lamb, false)
    expect host.send(Server.kitchen.sheet(none)).one_more_pot_seats == 0
  })
}

test "a party that's eating out is listed apart, on screen and in print, for that night alone"
    with test_tabs {
  play(() => {
    Riad { host, cy, dee, .. } = full_riad()
    edit_stay(host, dee, it => Booking { ..it, room: "Amber" })
    for (dish, portions) in [(lamb, 2), (kefta, 1)] { start_pot(host, dee, dish, portions, day: 2) }
    start_pot(host, cy, lamb, 2, day: 2)
    eat_out(dee, day: 2)
    tab = invited("cook", :cook).0.open_tab("/kitchen?night=2027-03-02")
    tab.set_printing(each(false, true))
    expect tab.texts(css(".pot h3")) == [lamb, "1 free pot"]
    expect tab.texts(css(".diners li")) == ["2 × Cy"]
    expect tab.is_visible("Eating out") and listed_under(tab, "Eating out") == ["Dee Amber 3"]
    expect listed_under(tab, "Still to choose") == ["Ann 6", "Bo 6", "Eve 1"]

    tab.visit("/kitchen")
    expect listed_under(tab, "Still to choose") == ["Cy 2", "Dee Amber 3", "Eve 1"]
    expect not tab.is_visible("Eating out")
  })
}

test "those eating out follow the size of their party, and the nights of their stay"
    with test_tabs {
  play(() => {
    Riad { host, dee, .. } = full_riad()
    eat_out(dee, day: 3)
    edit_stay(host, dee, it => Booking { ..it, party_size: 2 })
    tab = host.open_tab("/kitchen?night=2027-03-03")
    expect listed_under(tab, "Eating out") == ["Dee 2"]
    for day in [3, 4] {
      edit_stay(host, dee, it => Booking { ..it, departure: march(day) })
    }

    tab.reload()
    expect listed_under(tab, "Still to choose").has("Dee 2") and not tab.is_visible("Eating out")
  })
}

test "a party that says it after noon is marked in its pot and in the line, and counted once"
    with test_tabs {
  play(() => {
    Riad { host, ann, cy, dee, .. } = full_riad()
    wait_for(dee, 2, [lamb])
    wait(4h)
    for guest in [copy ann, copy cy, copy dee] { eat_out(guest) }
    tab = invited("cook", :cook).0.open_tab("/kitchen")
    expect banner(tab) == "Prepare 12 portions in 2 pots."
    expect tab.texts(css(".diners li")) == ["6 × Ann Eating out", "6 × Bo"]
    expect tab.texts(css(".line li")) == ["Dee 2 × {lamb} Eating out"]
    expect listed_under(tab, "Eating out") == ["Cy 2", "Dee 1"]
    expect listed_under(tab, "Not dining") == ["Eve 1"]

    for guest in [ann, dee] { guest.client.send(coming_in(guest)) }
    tab.reload()
    expect tab.count(css(".mark")) == 0 and listed_under(tab, "Eating out") == ["Cy 2"]
    expect listed_under(tab, "Not dining") == ["Dee 1", "Eve 1"]
  })
}

test "a party that's fewer and eating out has both marks tonight, and one the next day"
    with test_tabs {
  play(() => {
    Riad { host, ann, .. } = full_riad()
    wait(4h)
    eat_out(ann)
    edit_stay(host, ann, it => Booking { ..it, party_size: 4 })
    tab = host.open_tab("/kitchen")
    expect banner(tab) == "Prepare 12 portions in 2 pots."
    expect tab.texts(css(".diners li")) == ["6 × Ann Now a party of 4 Eating out", "6 × Bo"]
    expect listed_under(tab, "Eating out").is_empty()

    scenarios.move_clock(20h)
    tab.visit("/kitchen?night=2027-03-01")
    expect tab.is_visible("This night is over")
    expect tab.texts(css(".diners li")) == ["6 × Ann Eating out", "6 × Bo"]
  })
}

test "the host's sheet links each party that's in no pot, and the cook's links none"
    with test_tabs {
  play(() => {
    Riad { host, cy, dee, .. } = full_riad()
    wait_for(cy, 2, [lamb])
    eat_out(dee)
    expect invited("cook", :cook).0.open_tab("/kitchen").count(css(".night a")) == 0
    tab = host.open_tab("/kitchen")
    expect tab.texts(css(".night a")) == ["Cy", "Eve", "Dee"]
    tab.click("Cy")
    expect tab.address() == "/stays/{cy.stay_id}?night=2027-03-01"
    expect tab.is_visible("You're first in line")
  })
}

test "a long list of those eating out is printed whole" with test_tabs {
  play(() => {
    host = host_with_menu()
    for i in 1..=60 { eat_out(at_the_desk(host, "Party {i}")) }
    tab = host.open_tab("/kitchen")
    tab.click("Room")
    tab.set_printing(true)
    expect listed_under(tab, "Eating out").size == 60 and tab.is_visible("Party 60")
  })
}

// test/printout.mjs puts this sheet on paper.
test "a long list of those with no dinner is printed whole, before noon and after" with test_tabs {
  play(() => {
    host = host_with_menu()
    parties = List.filled_by(31, i => at_the_desk(host, "Party {i + 1}"))
    for party in parties[..3] { start_pot(host, party, lamb, 2) }
    for party in parties[29..] { eat_out(party) }
    (time, title) = each((0h, "Still to choose"), (4h, "Not dining"))
    wait(time)
    tab = host.open_tab("/kitchen")
    tab.set_printing(true)
    expect listed_under(tab, title) == List.filled_by(26, i => "Party {i + 4} 2")
    expect listed_under(tab, "Eating out") == ["Party 30 2", "Party 31 2"]
  })
}

test "a screen that's left on moves to each new night, however it came to show tonight"
    with test_tabs {
  play(() => {
    Riad { host, cy, dee, .. } = full_riad()
    start_pot(host, cy, kefta, 2, day: 2)
    start_pot(host, dee, chicken, 3, day: 3)
    (browsed, chosen) = (host.open_tab("/kitchen"), host.open_tab("/kitchen"))
    browsed.click("Next week")
    browsed.click("Previous week")
    chosen.click(css("[role=tab]:nth-child(2)"))
    for (time, headline) in [
      (28h, "Prepare 2 portions in 1 pot."),
      (24h, "Prepare 3 portions in 1 pot."),
    ] {
      skip(time)
      expect banner(browsed) == headline and banner(chosen) == headline
    }
  })
}

test "an earlier night stays put, and says that it's over" with test_tabs {
  play(() => {
    host = copy full_riad().host
    tonight = host.open_tab("/kitchen")
    skip(14h)
    expect not tonight.is_visible("This night is over")
    skip(10h)
    tab = host.open_tab("/kitchen?night=2027-03-01")
    tab.set_printing(each(false, true))
    for _ in 0..2 {
      expect tab.texts(css(".banner h2")) == ["Monday, March 1, 2027"]
      expect tab.texts(css(".diners li")) == ["6 × Ann", "6 × Bo"]
      expect tab.is_visible("This night is over") and not tonight.is_visible("This night is over")
      skip(24h)
    }
  })
}

type Weekday = Int where 0 <= it <= 6
type Nearby = Int where -2 <= it <= 2  // days from today

// Asleep, a screen hears nothing from the server for a whole day.
type Move =
  | next_week
  | previous_week
  | today
  | pick(Weekday)
  | open(Nearby)
  | reload
  | day
  | day_asleep

type Moves = List<Move> where it.size <= 10

test "only the night that's tonight moves on, whatever was pressed" (moves: Moves) with test_tabs {
  set_time_limit(2m)
  play(() => {
    tab = signed_in("host").open_tab("/kitchen")
    var today = 0, shown = 0  // days from 1 March
    for move in moves + [:day, :day] {
      match move {
        :next_week => {
          tab.click("Next week")
          shown += 7
        }
        :previous_week => {
          tab.click("Previous week")
          shown -= 7
        }
        :today => {
          tab.click("Today")
          shown = today
        }
        :pick(weekday) => {
          tab.click(css("[role=tab]:nth-child({weekday + 1})"))
          shown += weekday - (shown - today).floor_mod(7)
        }
        :open(days) => {
          shown = today + days
          tab.visit("/kitchen?night={days_on(shown)}")
        }
        :reload => tab.reload()
        :day | :day_asleep => {
          days = if move is :day { 1 } else { 2 }
          skip(24h * days)
          for _ in 0..days {
            if shown == today { shown += 1 }
            today += 1
          }
        }
      }

      expect tab.has_text(css(".banner h2"), "{riad_time.in_words(days_on(shown))},")
      expect tab.is_visible("This night is over") == (shown < today)
    }
  })
}

fn days_on(days: Int) -> Date { march(1).plus_days(days) else panic("it's only weeks away") }

// Like `wait`, but an open screen asks the server once, and not every minute.
fn skip(time: Duration) {
  scenarios.move_clock(time - 1m)
  wait(61s)
}
