// Starts this build on old_store/, which commit 4c6bfe8 saved in a scene. There, Ann made her own
// account, and her request for 150 guests was accepted at 09:00 on March 7.
import test_tabs { css }
import server/scenarios { TestClient, kill, start, write_file }
import ../account { signed_in }
import ../counts { figures, send_count, wait_until }
import ../event { march }
import ../events
import ../main { play }
import ../requests { grant, range_of }
import ../revisions { change_terms }
import ./event_screen { tally }

with scenarios, test_tabs

const first_log: [u8] = embed "old_store/state.0"
const second_log: [u8] = embed "old_store/state.1"
const log_end: [u8] = embed "old_store/state.end"
const repeats: [u8] = embed "old_store/state.repeats"

// Returns the caterer, Ann, and the id of her wedding.
fn upgrade_on_march_8() -> (TestClient, TestClient, Text) {
  kill()
  wait_until(march(8, 9))
  write_file("data/state.0", first_log)
  write_file("data/state.1", second_log)
  write_file("data/state.end", log_end)
  write_file("data/state.repeats", repeats)
  start([])
  ann = signed_in("ann")
  id = copy ann.send(Server.events.list())[0].id
  (signed_in("admin"), ann, id)
}

test "a request that an earlier release accepted keeps its range and its history" {
  play(() => {
    (caterer, ann, id) = upgrade_on_march_8()
    tab = ann.open_tab("/events/{id}")
    expect tally(tab) == ["150 guests", "150", "80–150", "Mar 10"]
    expect tab.texts(css(".history p")) == [
      "Admin accepted the request for 150 guests, with at least 80 to be billed",
      "ann asked for 150 guests",
      "A checkpoint passed at 100 guests",
      "Admin booked the event for 100 guests",
    ]
    expect tab.texts(css(".bound")) == ["120", "80", "150", "80", "150", "135", "150"]

    send_count(ann, id, 70)
    expect figures(ann, id) == (70, 80, none)
    grant(caterer, ann, id, 160)
    expect range_of(ann, id) == (90, 160)
  })
}

test "the price that an earlier release saved is the agreed one" {
  play(() => {
    (caterer, _, id) = upgrade_on_march_8()
    expect change_terms(caterer, id, terms => { terms.details.price = 43 }) fails e
      and e.message.contains("$42.50")
    change_terms(caterer, id, terms => { terms.details.price = 40 })
    change_terms(caterer, id, terms => { terms.details.price = 42.50 })
  })
}
