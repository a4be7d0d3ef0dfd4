// Checks the menu that the caterer has entered.
import calls
import unicode
import ../share/details { Details, Meal, max_meals }

pub fn check(details: Details) {
  claim succeeds == is_valid(details.menu())
  claim if succeeds { details.has_distinct_ids() }

  menu = details.menu()
  if menu.size > max_meals {
    fail calls.invalid("An event can have up to {max_meals} meals.")
  }

  for i, meal in menu {
    if menu[..i].any(it => have_one_name(it, meal)) {
      fail calls.invalid(
        "The menu has “{unicode.trim(meal.name)}” twice. Give each meal its own name."
      )
    }

    // The form never sends this.
    if menu[..i].any(it => it.id == meal.id) { fail calls.invalid("Give each meal its own id.") }
  }
}

spec fn is_valid(menu: [Meal]) -> Bool {
  opaque

  menu.size <= 8 and every i in 0..menu.size {
    every j in 0..i {
      menu[j].id != menu[i].id and not have_one_name(menu[j], menu[i])
    }
  }
}

pub fn have_one_name(meal: Meal, other: Meal) -> Bool {
  unicode.name_key(meal.name) == unicode.name_key(other.name)
}

// Finds an agreed meal that's on the menu at a higher price. This goes by name too, so that a meal
// can't be removed and put back for more. Of the prices agreed for one name, the last is the
// lowest.
pub fn exceeded_price(agreed: [Meal], meals: [Meal]) -> Meal? {
  claim (result is none) == every had in agreed {
    every meal in meals {
      meal.price <= had.price or (meal.id != had.id and not have_one_name(meal, had))
    }
  }

  agreed.last_where(
    had => meals.any(it => it.price > had.price and (it.id == had.id or have_one_name(it, had)))
  )
}
