// The amounts of Ann's wedding with its menu. The figures here were worked out by hand.
import calls { Seen }
import test_tabs { BrowserTab, css }
import server/scenarios
import ../../share/details { Meal }
import ../../share/meals { Choice }
import ../counts
import ../helpers/readings { amounts, figures, position }
import ../helpers/screens { items }
import ../helpers/starts { ann_has_chosen, anns_menu }
import ../helpers/steps { accept, change_terms, edit_menu, send_count, wait_until }
import ../helpers/wedding { child, choosing, march, planned, vegan }
import ../main { play }

with scenarios, test_tabs

test "each meal is billed at its own price, on every screen" {
  play(() => {
    (caterer, ann, id) = ann_has_chosen()
    tab = each(ann, caterer).open_tab("/events/{id}")
    expect items(tab) == [
      "Beef | 70 | None | $42.50 | $2,975.00",
      "Fish | 20 | None | $48.00 | $960.00",
      "Child | 10 | None | $18.00 | $180.00",
      "Total | 100 | $4,115.00",
    ]
    expect tab.is_visible("$4,115.00 in all") and ann.open_tab("/").is_visible("$4,115.00 in all")
    expect caterer.open_tab("/").is_visible("$4,115.00")

    send_count(ann, id, 30, choices: choosing(20, 10))
    expect amounts(ann, id) == "1140.00, least 0.00"
  })
}

test "cheaper meals are topped up to the least amount, and missing guests cost the lowest price" {
  play(() => {
    (_, ann, id) = ann_has_chosen()
    wait_until(march(7, 9))
    send_count(ann, id, 80, choices: choosing(0, 30))
    tab = ann.open_tab("/events/{id}")
    expect items(tab) == [
      "Beef | 50 | 90 | $42.50 | $2,125.00",
      "Fish | 0 | 40 | $48.00 | $0.00",
      "Child | 30 | 30 | $18.00 | $540.00",
      "To reach the least amount | $490.00",
      "Total | 80 | $3,155.00",
    ]
    expect tab.has_text(css(".bill"), "The least amount is $3,155.00")

    send_count(ann, id, 75, choices: choosing(40, 0))
    tab.reload()
    expect items(tab) == [
      "Beef | 35 | 90 | $42.50 | $1,487.50",
      "Fish | 40 | 40 | $48.00 | $1,920.00",
      "Child | 0 | 30 | $18.00 | $0.00",
      "Billed beyond the count | 5 | $18.00 | $90.00",
      "Total | 80 | $3,497.50",
    ]
  })
}

test "an accepted request and a checkpoint each raise the least amount" {
  play(() => {
    (caterer, ann, id) = ann_has_chosen()
    wait_until(march(7, 9))
    send_count(ann, id, 100, choices: choosing(41, 10))
    expect amounts(ann, id) == "4115.00, least 3155.00"
    accept(caterer, id)
    expect amounts(ann, id) == "4230.50, least 3270.50"
    wait_until(march(11))
    expect amounts(ann, id) == "4230.50, least 3750.50"
  })
}

test "a host who is granted dearer meals and goes back still pays for them" {
  play(() => {
    (caterer, ann, id) = ann_has_chosen()
    wait_until(march(18, 9))
    send_count(ann, id, 0)
    expect figures(ann, id) == (0, 100, none) and amounts(ann, id) == "4115.00, least 4115.00"
    send_count(ann, id, 110, choices: choosing(30, 10))
    accept(caterer, id)
    send_count(ann, id, 100, choices: choosing(20, 10))
    expect figures(ann, id) == (100, 110, none) and amounts(ann, id) == "4595.00, least 4595.00"
  })
}

test "the least amount follows a discount, and isn't lowered by a new meal" {
  play(() => {
    (caterer, ann, id) = ann_has_chosen()
    wait_until(march(18, 9))
    expect edit_menu(caterer, id, it => { it.other_meals[0].price = 40 }) == ""
    expect amounts(ann, id) == "3955.00, least 3955.00"
    expect edit_menu(caterer, id, it => { it.other_meals[0].price = 48 }) == ""
    expect edit_menu(caterer, id, it => it.other_meals.push(vegan)) == ""
    expect edit_menu(caterer, id, it => { it.other_meals[2].price = 0 }) == ""
    expect amounts(ann, id) == "4115.00, least 4115.00"
  })
}

test "meals aren't sent from a screen that has missed a rise in the least amount" {
  play(() => {
    (caterer, ann, id) = ann_has_chosen()
    change_terms(caterer, id, terms => { terms.checkpoints[1] = planned(10, 50) })
    wait_until(march(7, 9))
    send_count(ann, id, 100, choices: choosing(40, 0))
    seen = Seen.of(position(ann, id))
    wait_until(march(11))
    expect (position(ann, id).standing, position(ann, id).caps)
      == (seen.value.standing, seen.value.caps)
    expect ann.send(Server.counts.submit(seen, 80, "")) fails e and e.code == "changed_elsewhere"
  })
}

test "the most guests, meals and checkpoints are billed exactly, at the highest price" {
  play(() => {
    (caterer, ann, id) = anns_menu()
    change_terms(caterer, id, terms => {
      terms.details.price = 99_999.99
      terms.details.other_meals =
        List.filled_by(7, i => Meal { id: i + 1, name: "{i}".repeat(40), price: 100_000 })
      terms.checkpoints = List.filled_by(6, i => planned(5 + i, if i < 5 { 100_000 } else { 0 }))
    })

    send_count(ann, id, 100_000, choices: List.filled_by(7, i => Choice {
      meal: i + 1,
      guests: 12_500,
    }))

    wait_until(march(12))
    send_count(ann, id, 0)
    listed = items(ann.open_tab("/events/{id}"))
    expect listed[0] == "Beef | 0 | 12,500 | $99,999.99 | $0.00"
    expect listed[8..] == [
      "Billed beyond the count | 100,000 | $99,999.99 | $9,999,999,000.00",
      "To reach the least amount | $875.00",
      "Total | 100,000 | $9,999,999,875.00",
    ]
  })
}

fn check_two_lines_a_meal(tab: BrowserTab) {
  tab.resize(390, 800)
  for row in 1..=3 {
    selector: Text = ".bill tbody tr:nth-child({row}) > *"
    [name, guests, cap, price, amount] = tab.bounding_boxes(css(selector)) else never
    expect [name, guests, cap, price, amount].all(
      it => 0.0 < it.height < 30.0 and it.x + it.width <= 390.0
    )
    for (left, right) in [(name, amount), (guests, cap), (cap, price)] {
      expect (left.y - right.y).abs() < 5.0 and left.x + left.width <= right.x
    }

    expect name.y + name.height <= guests.y
  }

  expect not tab.overflows_horizontally(css("html"))
    and not tab.overflows_horizontally(css(".items"))
}

test "on a phone, each meal takes two lines of the bill, with all of its figures" {
  set_time_limit(2m)
  play(() => {
    (caterer, ann, id) = ann_has_chosen()
    wait_until(march(7, 9))
    tab = each(ann, caterer).open_tab("/events/{id}")
    check_two_lines_a_meal(tab)
    expect items(tab)[..3] == [
      "Beef | 70 | 90 | $42.50 | $2,975.00",
      "Fish | 20 | 40 | $48.00 | $960.00",
      "Child | 10 | 30 | $18.00 | $180.00",
    ]
  })
}

test "the widest figures take two lines too, and a long name wraps" {
  set_time_limit(2m)
  play(() => {
    (caterer, ann, id) = anns_menu(also: [Meal { ..vegan, name: "W".repeat(40) }])
    expect edit_menu(caterer, id, it => { (it.price, it.currency) = (100_000, :chf) }) == ""
    send_count(ann, id, 100_000)
    wait_until(march(7, 9))
    check_two_lines_a_meal(ann.open_tab("/events/{id}"))
  })
}
