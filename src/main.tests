// Scenes run the real main on a simulated network, disk and clock.
import test_tabs { css, open_tab }
import server/scenarios

// stet eval can use these too.
import ./helpers { almonds, banner, checked_in, full_riad, lamb, sign_in_by_form, signed_in }

// Starts the server and runs a scene. Put any settings that the server needs here, as in "LIMIT=5".
pub fn play(scene: fn()) {
  settings: [Str] = [
    "ADMIN_EMAIL=host@example.com",
    "ADMIN_PASSWORD=a-password",
    "SMTP={scenarios.mail_relay_address("smtp")}",
    "MAIL_FROM=app@example.com",
    "SITE_URL=https://app.example",
  ]

  scenarios.run(main, settings: settings, scene)
}

test "README.md's example runs as shown, before noon and after" with scenarios, test_tabs {
  play(() => {
    scenarios.wait(each(0h, 6h))
    tab = open_tab("/")
    sign_in_by_form(tab, "host", "a-password")
    for control in ["Menu", "Start with the classics", "Stays"] { tab.click(control) }
    for (name, people) in [("Ann", "2"), ("Bo", "3")] {
      tab.click("Add a stay")
      tab.type("Name", name)
      tab.type("How many people", people)
      tab.type("Arrives", "2027-03-02")
      tab.type("Leaves", "2027-03-03")
      tab.click("Add")
    }

    for control in ["Ann", "Start {lamb}"] { tab.click(control) }
    expect banner(tab) == "You're having 2 × {lamb}."
    for control in ["Stays", "Bo"] { tab.click(control) }
    expect tab.is_visible("2 of 6 taken, room for 4")
    for control in ["Join {lamb}", "Kitchen"] { tab.click(control) }
    tab.click(css("[role=tab]:nth-child(2)"))
    expect banner(tab) == "5 portions in 1 pot so far." and tab.is_visible("1 free pot")
    expect tab.texts(css(".pot .dish-text > *, .fullness, .to-prepare, .diners li"))
      == [lamb, almonds, "5 of 6 taken, room for 1", "5 portions", "2 × Ann", "3 × Bo"]
  })
}
