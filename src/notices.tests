import test_tabs { css }
import server/scenarios
import ./helpers {
  at_the_desk, cancel_stay, describe_lamb, fish, host_with_menu, lamb, listed_for_descriptions,
  start_pot, walnuts,
}
import ./main { play }

with scenarios

test "the host is shown whom to tell until they're done, even if the reply is lost" with test_tabs {
  play(() => {
    host = host_with_menu()
    start_pot(host, at_the_desk(host, "Cy"), lamb, 2)
    tab = host.open_tab("/menu")
    tab.click("Edit {lamb}")
    tab.type("Description", walnuts)
    tab.set_network(:lost_reply(1))
    tab.click("Save")
    tab.reload()
    expect tab.texts(css(".notice .description")) == [walnuts]
    expect tab.texts(css(".in-person li")) == ["Cy, for Mar 1"] and tab.count(css(".mailed")) == 0
    tab.click("Done with {lamb}")
    expect tab.count(css(".notice")) == 0
  })
}

test "on a phone, saving a dish that's far down the menu brings its notice into view"
    with test_tabs {
  play(() => {
    host = host_with_menu()
    start_pot(host, at_the_desk(host, "Cy"), fish, 2)
    tab = host.open_tab("/menu")
    tab.resize(390, 700)
    for description in [walnuts, "Now with eggs"] {
      tab.click("Edit {fish}")
      tab.type("Description", description)
      tab.click("Save")
      expect 0.0 < tab.bounding_box(css(".in-person li")).y < 600.0
    }
  })
}

test "a host can't dismiss a notice that they haven't seen" {
  play(() => {
    host = host_with_menu()
    start_pot(host, at_the_desk(host, "Cy"), lamb, 2)
    describe_lamb(host, walnuts)
    late = Server.notices.dismiss(Seen.of(host.send(Server.notices.list())[0]))
    describe_lamb(host, "Now with eggs")
    expect host.send(late) fails e and e.code == "changed_elsewhere"
    expect listed_for_descriptions(host) == [("Cy", false)]
  })
}

test "a party that's canceled meanwhile no longer has to be told" {
  play(() => {
    host = host_with_menu()
    (cy, di) = (at_the_desk(host, "Cy"), at_the_desk(host, "Di"))
    for guest in [copy cy, di] { start_pot(host, guest, lamb, 2) }
    describe_lamb(host, walnuts)
    cancel_stay(host, cy)
    expect listed_for_descriptions(host) == [("Di", false)]
  })
}
