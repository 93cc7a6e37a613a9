import test_tabs { open_tab }
import server/scenarios { anonymous, checkpoint }
import ./helpers { invited, mails_to, sign_in_by_form, signed_in }
import ./main { play }
import ./people

test "signing in takes the right password, which its owner can change" with scenarios, test_tabs {
  play(() => {
    (_, tab) = (invited("ann"), open_tab("/"))
    sign_in_by_form(tab, "ann", "a-wrong-one")
    expect tab.is_visible("Those details don't match an account.")
    sign_in_by_form(tab, "ann", "a-password")
    tab.visit("/account")
    tab.type("Current password", "a-password")
    tab.type("New password", "another-password")
    tab.click("Change password")
    expect tab.is_visible("Your password has been changed.")
  })
}

test "a visitor isn't offered an account, and a call to join is refused" with scenarios, test_tabs {
  play(() => {
    (host, tab, since) = (signed_in("host"), open_tab("/"), checkpoint())
    expect tab.is_visible("Sign in") and not tab.screen().contains("Create an account")
    code: Text? = each(none, some(""), some("123456"))
    reply = anonymous().post_call(Server.account.join("Zed", "zed@example.com", "a-password", code))
    expect reply.status() == 403 and reply.contains("You need an invitation to join.")
    expect mails_to("Zed", since).is_empty()
    expect host.send(Server.people.list()).map(it => it.email) == ["host@example.com"]
    expect anonymous().send(Server.account.sign_in("zed@example.com", "a-password")) fails _
  })
}
