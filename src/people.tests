import test_tabs { css }
import server/scenarios { checkpoint, day, wait }
import ./helpers { accept_invitation, account_id, booking_for, invited, signed_in }
import ./main { play }
import ./roles { Role }
import ./stays

test "the host invites another host, demotes them, and disables them" with scenarios, test_tabs {
  play(() => {
    (office, since) = (signed_in("host").open_tab("/people"), checkpoint())
    office.click("Invite someone")
    office.type("Their name", "ann")
    office.type("Their email", "ann@example.com")
    office.type("Their role", "host")
    office.click("Invite")

    ann = accept_invitation("ann", since)
    expect ann.send(Server.people.list()).size == 2
    office.click("Change ann@example.com")
    office.click("Make guest")
    expect ann.send(Server.people.list()) fails e and e.kind is :forbidden
    office.click("Change ann@example.com")
    office.click("Disable")
    expect ann.send(Server.people.list()) fails e and e.kind is :signed_out
  })
}

test "the cook can't give a role, or change anyone's account" with scenarios {
  play(() => {
    ((ann, _), _) = (invited("ann", :cook), invited("bo"))
    inviting = Server.people.invite("cy", "cy@example.com", :cook)
    expect ann.send(inviting) fails e and e.kind is :forbidden
    for person in signed_in("host").send(Server.people.list()) {
      expect ann.send(Server.people.set_disabled(person.id, true)) fails e and e.kind is :forbidden
    }
  })
}

test "a host can disable another, even the first, but not themselves" with scenarios {
  play(() => {
    ((ann, ann_id), first) = (invited("ann", :host), signed_in("host"))
    ann.send(Server.people.set_disabled(account_id(ann, "host"), true))
    expect first.send(Server.people.list()) fails e and e.kind is :signed_out
    expect ann.send(Server.people.set_disabled(ann_id, true)) fails e and e.kind is :forbidden
  })
}

test "a guest's invitation can be sent again, but not withdrawn while they have a stay"
    with scenarios, test_tabs {
  play(() => {
    _ = signed_in("host").send(Server.stays.add(booking_for("Ann")))
    wait(day)
    (office, since) = (signed_in("host").open_tab("/people"), checkpoint())
    for control in ["Change ann@example.com", "Withdraw the invitation"] { office.click(control) }
    expect office.has_text(css("body"), "They have a stay.")
    for control in ["Change ann@example.com", "Send a new link"] { office.click(control) }
    expect accept_invitation("ann", since).open_tab("/").is_visible("Dinner for Ann")
  })
}

test "a new link doesn't undo another host's demotion" with scenarios, test_tabs {
  play(() => {
    (host, (ann, _)) = (signed_in("host"), invited("ann", :host))
    host.send(Server.people.invite("Eve", "eve@example.com", :host))
    office = host.open_tab("/people")
    office.click("Change eve@example.com")
    office.set_network(:late_request(2s))
    office.click("Send a new link")
    ann.send(Server.people.set_role(account_id(ann, "eve"), :guest))
    wait(10s)
    expect ann.send(Server.people.list()).last()?.role == Role.guest
  })
}

// Each control is pressed on a screen that's out of date by the time that its call arrives.
test "a control in People changes only what its label says" with scenarios, test_tabs {
  play(() => {
    (host, (ann, _)) = (signed_in("host"), invited("ann", :host))
    host.send(Server.people.invite("Eve", "eve@example.com", :host))
    (office, id) = (host.open_tab("/people"), account_id(host, "eve"))
    control = each("Send a new link", "Make cook", "Disable", "Withdraw the invitation")
    office.click("Change eve@example.com")
    office.set_network(:late_request(2s))
    office.click(control)
    ann.send(
      each(
        Server.people.set_role(id, :guest),
        Server.people.set_disabled(id, true),
        Server.people.withdraw(id),
        Server.people.invite("Eve Amrani", "eve@example.com", :cook),
      )
    )

    var expected = ann.send(Server.people.list())
    for edit person in expected {
      if person.id == id and control == "Make cook" { person.role = :cook }
      if person.id == id and control == "Disable" { person.is_disabled = true }
    }

    if control == "Withdraw the invitation" { expected.retain(person => person.id != id) }
    wait(10s)
    expect ann.send(Server.people.list()) == expected
  })
}
