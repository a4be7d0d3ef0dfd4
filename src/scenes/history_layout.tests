// The history can be read whole, however narrow the screen is.
import test_tabs { BrowserTab, css }
import server/scenarios
import ../../share/details { Meal }
import ../counts { send_count, wait_until }
import ../event { choosing, march }
import ../main { play }
import ../menus { anns_menu, edit_menu }
import ./removing { remove }

with scenarios, test_tabs

fn check_is_whole(tab: BrowserTab, widths: [Int]) {
  for width in widths {
    tab.resize(width, 800)
    expect not tab.overflows_horizontally(css(".list, .list li > div > *"))
    expect not tab.overflows_horizontally(css("html"))
  }
}

test "a line of history shows all four of its meals, on a phone and on a desktop" {
  set_time_limit(2m)
  play(() => {
    risotto = Meal { id: 3, name: "Mushroom risotto", price: 40 }
    (caterer, ann, id) = anns_menu(also: [risotto])
    expect edit_menu(caterer, id, it => {
      it.main_meal = "Roast beef tenderloin"
      (it.other_meals[0].name, it.other_meals[1].name) = ("Pan-seared salmon", "Children's meal")
    }) == ""

    wait_until(march(2, 9))
    send_count(ann, id, 100, choices: choosing(20, 10, 5))
    send_count(ann, id, 100, choices: choosing(20, 10))
    expect remove(caterer, id, [risotto]) == ""
    tab = ann.open_tab("/events/{id}")
    expect tab.texts(css(".history .meals"))[1]
      == "65 Roast beef tenderloin, 20 Pan-seared salmon, 10 Children's meal, 5 Mushroom risotto"
    check_is_whole(tab, [390, 1280])
  })
}
