// The history can be read whole, however narrow the screen is.
import test_tabs { BrowserTab, css }
import server/scenarios
import ../../share/details { Meal }
import ../../share/meals { Choice, Choices }
import ../helpers/starts { anns_menu }
import ../helpers/steps {
  accept, change_terms, decline, edit_menu, remove, send_count, wait_until, withdraw,
}
import ../helpers/wedding { choosing, march }
import ../main { play }

with scenarios, test_tabs

fn check_is_whole(tab: BrowserTab, widths: [Int]) {
  for width in widths {
    tab.resize(width, 800)
    expect not tab.overflows_horizontally(css(".history, .history li > div > *"))
    expect not tab.overflows_horizontally(css("html, .bill div, .bill table, .entry form"))
  }
}

test "a line of history shows all four of its meals, on a phone and on a desktop" {
  set_time_limit(2m)
  play(() => {
    risotto = Meal { id: 3, name: "Mushroom risotto", price: 40 }
    (caterer, ann, id) = anns_menu(also: [risotto])
    expect edit_menu(caterer, id, it => {
      it.main_meal = "Roast beef tenderloin"
      (it.other_meals[0].name, it.other_meals[1].name) = ("Pan-seared salmon", "Children's meal")
    }) == ""

    wait_until(march(2, 9))
    send_count(ann, id, 100, choices: choosing(20, 10, 5))
    send_count(ann, id, 100, choices: choosing(20, 10))
    expect remove(caterer, id, [risotto]) == ""
    tab = ann.open_tab("/events/{id}")
    expect tab.texts(css(".history .meals"))[1]
      == "65 Roast beef tenderloin, 20 Pan-seared salmon, 10 Children's meal, 5 Mushroom risotto"
    check_is_whole(tab, [390, 1280])
  })
}

// Each text is as long as it can be, has no spaces, and is in the widest letter.
fn wide(size: Int, ending: Int = 0) -> Text { "{"W".repeat(size - 1)}{ending}" }

test "every kind of line is whole at any width, with the longest names, notes and numbers" {
  set_time_limit(2m)
  play(() => {
    (caterer, ann, id) = anns_menu()
    change_terms(caterer, id, terms => {
      edit details = terms.details
      (details.title, details.venue, details.main_meal) = (wide(80), wide(120), wide(40))
      details.other_meals =
        List.filled_by(7, i => Meal { id: i + 1, name: wide(40, i + 1), price: 100_000 })
    })

    choices: Choices = List.filled_by(7, i => Choice { meal: i + 1, guests: 10_000 })
    send_count(ann, id, 80_000, note: wide(300), choices: choices)
    wait_until(march(7, 9))
    for ending in 0..4 {
      send_count(ann, id, 99_997 + ending, note: wide(300), choices: choices)
      match ending {
        0 => withdraw(ann, id)
        1 => decline(caterer, id, note: wide(300))
        2 => accept(caterer, id)
        else => {}
      }
    }

    for reader in [ann, caterer] {
      tab = reader.open_tab("/events/{id}")
      tab.click("Show all 11")
      check_is_whole(tab, [320, 390, 768, 1280, 1920])
    }
  })
}
