// Checks the menu that the caterer has entered.
import calls
import unicode
import ../share/details { Details, Meal, max_meals }

pub fn check(details: Details) {
  menu = details.menu()
  if menu.size > max_meals {
    fail calls.invalid("An event can have up to {max_meals} meals.")
  }

  for i, meal in menu {
    if menu[..i].any(it => have_one_name(it, meal)) {
      fail calls.invalid(
        "The menu has “{unicode.trim(meal.name)}” twice. Give each meal its own name."
      )
    }

    // The form never sends this.
    if menu[..i].any(it => it.id == meal.id) { fail calls.invalid("Give each meal its own id.") }
  }
}

fn have_one_name(meal: Meal, other: Meal) -> Bool {
  unicode.name_key(meal.name) == unicode.name_key(other.name)
}
