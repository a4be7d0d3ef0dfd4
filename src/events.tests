import test_tabs { open_tab }
import server/scenarios { anonymous }
import ./helpers/accounts { joined, sign_in_by_form }
import ./main { play }

test "a new host has no events, and a sign-out clears every tab" with scenarios, test_tabs {
  play(() => {
    (tab, _) = (open_tab("/"), joined("ann"))
    sign_in_by_form(tab, "ann", "a-password")
    expect tab.is_visible("No events yet")
    open_tab("/").click("Sign out")
    expect tab.is_visible("Sign in") and not tab.is_visible("No events yet")
    expect anonymous().send(Server.events.list()) fails e and e.kind is :signed_out
  })
}
