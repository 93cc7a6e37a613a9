import test_tabs { css }
import server/scenarios
import ./account { signed_in }
import ./main { play }

with scenarios

test "the menu lists each dish once, in the order they were added" with test_tabs {
  play(() => {
    host = signed_in("host")
    for name in ["Lamb", "Chicken"] { host.send(Server.menu.add(Dish { name })) }
    expect host.send(Server.menu.add(Dish { name: "LAMB" })) fails e
      and e.message == "That dish is already on the menu."
    expect host.open_tab("/").texts(css("main li")) == ["Lamb", "Chicken"]
  })
}
