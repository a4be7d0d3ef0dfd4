// Starts this build on stores that earlier ones saved in a scene.
import test_tabs { css }
import server/scenarios {
  PeerResponse, TestClient, checkpoint, kill, set_peer, start, wait, write_file,
}
import ../../share/details { Meal }
import ../events
import ../helpers/accounts { signed_in }
import ../helpers/mailbox { inbox }
import ../helpers/readings { amounts, caps, figures, numbers, range_of }
import ../helpers/screens { tally }
import ../helpers/steps {
  accept, add, change_terms, edit_menu, grant, remove, send_count, wait_until,
}
import ../helpers/wedding { child, choosing, fish, march, vegan }
import ../main { play }

with scenarios, test_tabs

// Stops the server until that time, and replaces its store with those files.
fn put_store(files: [(Str, [u8])], now: Moment) {
  kill()
  wait_until(now)
  for (name, bytes) in files { write_file("data/{name}", bytes) }
}

// Starts on that store. Returns the caterer, that host, and the id of their wedding.
fn upgrade(files: [(Str, [u8])], now: Moment, name: Str = "ann") -> (TestClient, TestClient, Text) {
  put_store(files, now)
  start([])
  host = signed_in(name)
  (signed_in("admin"), host, copy host.send(Server.events.list())[0].id)
}

// ## From before agreed prices
// Commit 4c6bfe8 saved old_store/. There, Ann made her own account, and her request for 150 guests
// was accepted at 09:00 on March 7.

const before_agreed_prices = embed "old_store/"

test "a request that an earlier release accepted keeps its range and its history" {
  play(() => {
    (caterer, ann, id) = upgrade(before_agreed_prices, march(8, 9))
    tab = ann.open_tab("/events/{id}")
    expect tally(tab) == ["150 guests", "150", "80–150", "Mar 10"]
    expect tab.texts(css(".history p")) == [
      "Admin accepted the request for 150 guests, with at least 80 to be billed",
      "ann asked for 150 guests",
      "A checkpoint passed at 100 guests",
      "Admin booked the event for 100 guests",
    ]
    expect tab.texts(css(".bound")) == ["120", "80", "150", "80", "150", "135", "150"]

    send_count(ann, id, 70)
    expect figures(ann, id) == (70, 80, none)
    grant(caterer, ann, id, 160)
    expect range_of(ann, id) == (90, 160)
  })
}

test "the price that an earlier release saved is the agreed one" {
  play(() => {
    (caterer, _, id) = upgrade(before_agreed_prices, march(8, 9))
    expect change_terms(caterer, id, terms => { terms.details.price = 43 }) fails e
      and e.message.contains("$42.50")
    change_terms(caterer, id, terms => { terms.details.price = 40 })
    change_terms(caterer, id, terms => { terms.details.price = 42.50 })
  })
}

// ## From before menus
// Commit f8c5bd8 saved store_before_menus/. On March 7, Ann was granted 150 guests and then saved
// 90, and her price was cut to $40. Bo has the same booking, and has asked for 140.

const before_menus = embed "store_before_menus/"

test "an event from before menus has Standard, with its range, bill, history and agreed price" {
  play(() => {
    (caterer, ann, id) = upgrade(before_menus, march(8, 9))
    expect ann.send(Server.events.one(id)).details.menu().map(it => it.name) == ["Standard"]
    expect numbers(ann, id) == [90] and caps(ann, id) == [150]
    tab = ann.open_tab("/events/{id}")
    expect tally(tab) == ["110 guests", "90", "110–150", "Mar 10"]
    expect tab.is_visible("$4,400.00 at $40.00 each")
    expect tab.is_visible("Since a request was accepted")
    expect tab.texts(css(".history p")) == [
      "Admin changed the price from $42.50 to $40.00",
      "ann changed the count from 150 to 90",
      "Admin accepted the request for 150 guests, with at least 110 to be billed",
      "ann asked for 150 guests",
      "A checkpoint passed at 100 guests",
      "Admin booked the event for 100 guests",
    ]

    expect edit_menu(caterer, id, it => { it.price = 42.51 }).contains("$42.50")
    expect edit_menu(caterer, id, it => { it.price = 42.50 }) == ""
  })
}

test "an event from before menus stays bound when it gets a second meal" {
  play(() => {
    (caterer, ann, id) = upgrade(before_menus, march(8, 9))
    expect edit_menu(caterer, id, it => it.other_meals.push(child)) == ""
    send_count(ann, id, 90, choices: choosing(0, 20))
    kill()
    start([])
    expect numbers(ann, id) == [70, 20] and caps(ann, id) == [150, 20]
    expect amounts(ann, id) == "4400.00, least 4400.00"
  })
}

test "a request from before menus can be accepted, as all Standard" {
  play(() => {
    (caterer, bo, id) = upgrade(before_menus, march(8, 9), name: "bo")
    accept(caterer, id)
    expect numbers(bo, id) == [140] and caps(bo, id) == [140] and range_of(bo, id) == (100, 140)
  })
}

// ## From before late removals
// Commit 2910d88 saved store_before_removals/. Ann had 20 Fish and 10 Child at two checkpoints. On
// March 11, Fish was cut to $45, and she saved 80 Beef and 10 Child.

const before_removals = embed "store_before_removals/"

test "an event from before late removals loses a meal, and keeps its amounts and agreed prices" {
  play(() => {
    (caterer, ann, id) = upgrade(before_removals, march(12, 9))
    expect amounts(ann, id) == "3605.00, least 3605.00"
    expect remove(caterer, id, [fish]) == ""
    expect amounts(ann, id) == "3605.00, least 3605.00" and numbers(ann, id) == [80, 10]
    expect add(caterer, id, Meal { ..fish, id: 9, price: 49 }).contains("of Fish is $48.00")
  })
}

// ## From before mail was kept in order
// Commit af7524d saved store_before_ordered_mail/. With the relay down on March 6, Ann's request
// for 130 was declined at 09:00, and one for 125 was accepted at 09:10. The later mail is due
// first.

const before_ordered_mail = embed "store_before_ordered_mail/"

test "mail that an earlier release left waiting goes in order, and before any that's new" {
  play(() => {
    put_store(before_ordered_mail, march(6, 9) + 11m)
    since = checkpoint()
    set_peer("smtp", each(PeerResponse.ok, :down))
    start([])
    caterer = signed_in("admin")
    id = copy caterer.send(Server.events.list())[0].id
    change_terms(caterer, id, terms => { terms.details.venue = "The Barn" })
    set_peer("smtp", :ok)
    wait(15m)
    expect inbox("admin", since) == [130, 125].map(it => "Wedding: a request for {it} guests")
    expect inbox("ann", since) == [
      "Wedding: your request was declined",
      "Wedding: your request was accepted",
      "Wedding: your caterer has changed the booking",
    ]
  })
}

// ## From before the price list
// Commit e480e0a saved store_before_price_list/. Vegan was removed on March 2. On March 11, Ann
// saved 70 Beef and 10 Child. Fish was cut to $44 and removed, and so was a new Fish at $45. Then
// Beef was cut to $40, and Child to $15.

const before_price_list = embed "store_before_price_list/"

test "an event from before the price list keeps its discounts, and its removed meals' prices" {
  play(() => {
    (caterer, ann, id) = upgrade(before_price_list, march(12, 9))
    expect amounts(ann, id) == "3390.00, least 3390.00"
    expect ann.send(Server.events.one(id)).removed_meals.sorted_by(it => it.id)
      == [Meal { ..fish, price: 44 }, vegan, Meal { ..fish, id: 9, price: 45 }]

    expect edit_menu(caterer, id, it => { it.price = 42.51 }).contains("of Beef is $42.50")
    expect edit_menu(caterer, id, it => { it.other_meals[0].price = 19 })
      .contains("Child is $18.00")
    expect add(caterer, id, Meal { ..fish, id: 10, price: 49 }).contains("of Fish is $45.00")
    expect add(caterer, id, Meal { ..vegan, price: 60 }) == ""
    expect edit_menu(caterer, id, it => { (it.price, it.other_meals[0].price) = (42.50, 18) }) == ""
    kill()
    start([])
    expect amounts(ann, id) == "3595.00, least 3595.00"
  })
}
