// Follows the example in README.md.
import test_tabs { css, open_tab }
import server/scenarios { checkpoint }
import ../helpers/accounts { sign_in_by_form }
import ../helpers/mailbox { mailed_code }
import ../helpers/screens { enter, tally }
import ../main { play }

test "a new caterer books an event, and its host joins, saves a count and sees the bill"
    with scenarios, test_tabs {
  play(() => {
    (tab, since) = (open_tab("/"), checkpoint())
    sign_in_by_form(tab, "admin", "a-password")
    tab.click("Book an event")
    tab.type("Host's name", "Ann")
    tab.type("Host's email", "ann@example.com")
    tab.type("Guests expected", "100")
    tab.type("Event name", "Wedding")
    tab.type("Date", "2040-06-16")
    tab.type("Starts at", "18:00")
    tab.type("Price per guest", "42.50")
    expect tab.count(css(".checkpoint")) == 4
    tab.click("Book event")

    tab.visit("/reset#{mailed_code("ann", since)}")
    tab.type("Password", "another-password")
    tab.click("Set password")
    tab.click("Sign in with it")
    sign_in_by_form(tab, "ann", "another-password")
    tab.click("Update the count")
    enter(tab, [90])
    tab.click("Save count")
    expect tab.is_visible("Saved. You're billed for 90 guests today.")
    expect tab.is_visible("$3,825.00 at $42.50 each") and tally(tab)[2] == "Any number"
    expect tab.texts(css(".bound"))[..2] == ["108", "72"]
  })
}
