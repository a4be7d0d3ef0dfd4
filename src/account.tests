import test_tabs { open_tab }
import server/scenarios { anonymous, checkpoint }
import ./helpers/accounts { joined, sign_in_by_form, signed_in }
import ./helpers/mailbox { last_mail }
import ./main { play }
import ./people
import ./reset

test "signing in takes the right password, which its owner can change" with scenarios, test_tabs {
  play(() => {
    (_, tab) = (joined("ann"), open_tab("/"))
    sign_in_by_form(tab, "ann", "a-wrong-one")
    expect tab.is_visible("Those details don't match an account.")
    sign_in_by_form(tab, "ann", "a-password")
    tab.visit("/account")
    tab.type("Current password", "a-password")
    tab.type("New password", "another-password")
    tab.click("Change password")
    expect tab.is_visible("Your password has been changed.")
  })
}

test "a call to join is refused, even a second time and for another address" with scenarios {
  play(() => {
    for (name, code) in [("ann", none), ("bo", some(""))] {
      (email, password) = ("{name}@example.com", "a-password")
      expect anonymous().send(Server.account.join(name, email, password, code)) fails e
        and e.kind is :forbidden
        and e.message == "You need an invitation to join."
      expect anonymous().send(Server.account.sign_in(email, password)) fails _
    }
  })
}

test "someone who was never invited isn't offered an account, and can't get one"
    with scenarios, test_tabs {
  play(() => {
    (tab, since) = (open_tab("/"), checkpoint())
    expect tab.is_visible("Sign in") and not tab.is_visible("Create an account")
    code = each(none, some("123456"))
    expect anonymous().send(Server.account.join("Bo", "bo@example.com", "a-password", code)) fails e
      and e.message == "You need an invitation to join."

    anonymous().send(Server.reset.send_link("bo@example.com"))
    expect last_mail("bo", since) == ""
    expect signed_in("admin").send(Server.people.list()).size == 1
  })
}
