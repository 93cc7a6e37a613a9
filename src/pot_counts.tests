import test_tabs { css }
import server/scenarios { TestClient, move_clock, wait }
import ./helpers {
  banner, checked_in, dinner_tab, dish_named, fish, host_with_menu, lamb, march, menu_for,
  pots_seen_by, race, start_pot, starting,
}
import ./kitchen
import ./main { play }

with scenarios

test "the host adds a pot, but can't take away one that guests are in" with test_tabs {
  play(() => {
    (host, ann) = (host_with_menu(), checked_in("Ann"))
    for dish in [lamb, fish] { start_pot(host, ann, dish, 1, day: 2) }
    tab = host.open_tab("/menu")
    tab.type("Pots each night", "1")
    tab.click("Set pots")
    expect tab.has_text(css("main"), "Guests have claimed 2 pots for March 2.")
    expect host.send(Server.pot_counts.set_for_night(march(2), Edit.of(2, 1))) fails e
      and e.message.contains("claimed 2 pots")

    tab.type("Pots each night", "3")
    tab.click("Set pots")
    expect [1, 2].map(day => menu_for(ann, day).free_pots) == [3, 1]
  })
}

test "a night off stays off when the usual number changes" with test_tabs {
  play(() => {
    (host, ann) = (host_with_menu(), checked_in("Ann"))
    tab = host.open_tab("/kitchen")
    tab.type("Pots this night", "0")
    tab.click("Set pots")
    _ = host.send(Server.pot_counts.set_usual(Edit.of(2, 3)))
    expect banner(tab) == "The kitchen is closed." and banner(dinner_tab(ann)) == banner(tab)
    expect start_pot(host, ann, lamb, 1) fails e and e.message.contains("no free pot")
  })
}

test "after noon, tonight keeps its pots" {
  play(() => {
    (host, ann) = (host_with_menu(), checked_in("Ann"))
    for dish in [lamb, fish] { start_pot(host, ann, dish, 1) }
    wait(3h)
    expect host.send(Server.pot_counts.set_for_night(march(1), Edit.of(2, 3))) fails e
      and e.message.contains("closed at noon")
    _ = host.send(Server.pot_counts.set_usual(Edit.of(2, 1)))
    expect menu_for(ann).pots.size == 2 and menu_for(ann, day: 2).free_pots == 1
  })
}

// The number of pots on the cook's sheet for each of 1 to 4 March.
fn counts_on_sheets(host: TestClient) -> List<Int> {
  [1, 2, 3, 4].map(day => Int(host.send(Server.kitchen.sheet(march(day))).pot_count))
}

test "a night that closes with no orders keeps its number of pots" {
  play(() => {
    host = host_with_menu()
    wait(6h)
    _ = host.send(Server.pot_counts.set_usual(Edit.of(2, 0)))
    expect counts_on_sheets(host) == [2, 0, 0, 0]
    _ = host.send(Server.pot_counts.set_usual(Edit.of(0, 3)))
    expect counts_on_sheets(host) == [2, 3, 3, 3]

    move_clock(66h)  // to the morning of 4 March
    _ = host.send(Server.pot_counts.set_usual(Edit.of(3, 1)))
    scenarios.kill()
    scenarios.start([])
    expect counts_on_sheets(host) == [2, 3, 3, 1]
  })
}

test "the usual number can be set again after a clock that was ahead is put right" {
  play(() => {
    host = host_with_menu()
    move_clock(72h)
    _ = host.send(Server.pot_counts.set_usual(Edit.of(2, 3)))
    move_clock(-48h)
    _ = host.send(Server.pot_counts.set_usual(Edit.of(3, 4)))
    expect counts_on_sheets(host) == [2, 4, 4, 4]
  })
}

test "the host takes a pot away as a guest claims it, and only one of them gets it" {
  play(() => {
    (host, ann) = (host_with_menu(), checked_in("Ann"))
    start_pot(host, ann, lamb, 1)
    taking = each(
      Server.pot_counts.set_usual(Edit.of(2, 1)),
      Server.pot_counts.set_for_night(march(1), Edit.of(2, 1)),
    )
    claiming = starting(ann, dish_named(host, fish), 1)
    (taken, claimed) = race(host.new_call(taking), ann.client.new_call(claiming))
    if claimed.status() == 200 {
      expect taken.contains("Guests have claimed 2 pots") and counts_on_sheets(host) == [2, 2, 2, 2]
      expect pots_seen_by(ann) == [(lamb, 1, 1), (fish, 1, 1)]
    } else {
      expect taken.status() == 200 and claimed.contains("no free pot")
      expect pots_seen_by(ann) == [(lamb, 1, 1)] and counts_on_sheets(host)[0] == 1
    }
  })
}
