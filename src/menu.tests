import test_tabs { css }
import server/scenarios
import ./account { signed_in }
import ./main { play }

with scenarios

test "the host adds a dish, edits it, stops offering it and removes it" with test_tabs {
  play(() => {
    tab = signed_in("host").open_tab("/menu")
    tab.click("Add a dish")
    tab.type("Name", "Tanjia")
    tab.type("Portions a pot holds", "0")
    tab.click("Add")
    expect tab.is_visible("Choose from 1 to 40 portions.")
    tab.type("Portions a pot holds", "5")
    tab.click("Add")
    expect tab.texts(css("main h3")) == ["Tanjia"] and tab.is_visible("5 portions to a pot")

    tab.click("Edit Tanjia")
    tab.type("Description", "Beef, cooked in the embers.")
    tab.click("Save")
    tab.click("Offer Tanjia")
    tab.reload()
    expect tab.is_visible("Beef, cooked in the embers.") and not tab.is_checked("Offer Tanjia")

    tab.click("Remove Tanjia")
    tab.click("Remove")
    expect tab.is_visible("Start with the classics")
  })
}

test "no two dishes have the same name, however they're added" {
  play(() => {
    host = signed_in("host")
    for _ in 0..2 { host.send(Server.menu.add_classics()) }
    dishes = host.send(Server.menu.list())
    expect dishes.size == 6

    lamb = Dish { name: "LAMB with prunes" }
    expect host.send(Server.menu.add(lamb)) fails e
      and e.message == "That dish is already on the menu."
    expect host.send(Server.menu.update(dishes[1].id, Edit.of(dishes[1].dish, lamb))) fails e
      and e.message == "That dish is already on the menu."
  })
}
