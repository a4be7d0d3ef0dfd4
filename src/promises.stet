// Proves what `State.rules` and the passing of time mean for the amount and the menu.
// Nothing calls this.
import ../share/bill { Bill, floor_has_only_risen, has_price_cut, keeps_last_prices, least_amount }
import ../share/details { main_id }
import ../share/order { Order }
import ../share/range { Standing }
import ./event { Event }
import ./event_rules { EventEdit }
import ./history_rules { NewLine }
import ./prices

pub proof fn time_never_changes_the_amount(was: Event, now: Moment) {
  require event_rules.serves_its_choices(was)  // `State.rules` keeps this true of every event.
  claim Bill(was.as_of(now).order()).amount() == Bill(was.order()).amount()
  claim least_amount(was.as_of(now).order()) >= least_amount(was.order())

  bill.checkpoints_keep_amount(was.order(), was.as_of(now).order())
}

pub proof fn only_a_price_cut_lowers_the_least_amount(change: EventEdit) {
  require change.keeps_the_past() and change.keeps_caps() and change.keeps_floor()
  require change.keeps_removed_meals() and change.removal_keeps_least_amount()
  claim least_amount(change.saved.order()) >= least_amount(change.was.order())
    or cuts_a_price(change)

  if not cuts_a_price(change) {
    last_prices_are_kept(change)
    bill.guarantees_hold(change.was.order(), change.saved.order())
  }
}

spec fn cuts_a_price(change: EventEdit) -> Bool {
  (was, details) = (change.was.order(), change.saved.details)
  any it in was.passed { has_price_cut(was, details, it.standing) }
    or any it in was.granted { has_price_cut(was, details, it.standing) }
}

proof fn last_prices_are_kept(change: EventEdit) {
  require change.keeps_removed_meals()
  claim keeps_last_prices(change.was.order(), change.saved.order())

  (was, saved) = (change.was, change.saved)
  prove every id: Int { bill.keeps_last_price(was.order(), saved.order(), id) } by {
    prices.finds_last_price(was.prices.listings, was.details, saved.details, id)
  }
}

proof fn prices_are_unchanged(was: Order, now: Order) {
  require keeps_last_prices(was, now)
  require was.details.has_distinct_ids() and now.details.price == was.details.price
  require every meal in now.details.other_meals { was.details.other_meals.has(meal) }
  claim every id: Int { now.price(id) == was.price(id) }
  claim every left: Standing { not has_price_cut(was, now.details, left) }
  claim every left: Standing { not has_price_cut(now, was.details, left) }
}

// Taking meals off the menu neither lets a host out of what they've guaranteed nor adds to it.
pub proof fn removing_meals_keeps_the_least_amount(change: EventEdit) {
  spec (was, saved) = (change.was, change.saved)

  require change.keeps_removed_meals() and change.removal_keeps_least_amount()
  require (saved.standing, saved.passed, saved.granted) == (was.standing, was.passed, was.granted)
  require was.details.has_distinct_ids() and saved.details.price == was.details.price
  require every meal in saved.details.other_meals { was.details.other_meals.has(meal) }

  claim least_amount(saved.order()) == least_amount(was.order())

  last_prices_are_kept(change)
  prices_are_unchanged(was.order(), saved.order())
  bill.guarantees_hold(was.order(), saved.order())
  bill.guarantees_hold(saved.order(), was.order())
}

// A host never owes more because meals have been taken off the menu.
pub proof fn removing_meals_never_raises_the_amount(change: EventEdit) {
  spec (was, saved) = (change.was, change.saved)

  require change.keeps_removed_meals() and change.removal_adds_no_cost()
  require (saved.standing, saved.passed, saved.granted) == (was.standing, was.passed, was.granted)
  require was.details.has_distinct_ids() and saved.details.price == was.details.price
  require every meal in saved.details.other_meals { was.details.other_meals.has(meal) }

  claim Bill(saved.order()).amount() <= Bill(was.order()).amount()

  removed = was.details.meals_missing_from(saved.details)
  kept = saved.offering(removed)
  prove Bill(saved.order()).amount() <= Bill(kept.order()).amount() by {
    if removed.is_empty() {
      prove identical(kept.details.other_meals, saved.details.other_meals)
    }
  }

  prove every meal in was.details.other_meals { kept.details.other_meals.has(meal) }
  prove every meal in kept.details.other_meals { was.details.other_meals.has(meal) }
  last_prices_are_kept(change)
  prove keeps_last_prices(was.order(), kept.order())
  prices_are_unchanged(was.order(), kept.order())
  bill.same_menu_same_amount(was.order(), kept.order())
}

// Only a line that's the caterer's to write takes a meal off the menu, and nobody then wants it.
pub proof fn only_an_unwanted_meal_is_removed(line: NewLine, was: Event, meal: Int) {
  require line.was == was and line.is_true() and event_rules.serves_its_choices(line.saved)
  require meal != main_id
  require was.details.has_other_meal(meal) and not line.saved.details.has_other_meal(meal)
  claim not history_rules.is_hosts(line.entry) and line.entry.change is :revised(_, _)
  claim was.standing.meals().number(meal) == 0
  claim if was.request is some(request) { request.meals().number(meal) == 0 }
}

// `bill.least_amount_is_the_largest_guarantee` relies on this, so it has to hold from the booking
// on.
pub proof fn the_floor_only_rises(change: EventEdit) {
  spec (was, now) = (change.was, change.now)
  claim if event_rules.starts_afresh(was, now) { floor_has_only_risen(was.order()) }
  claim if floor_has_only_risen(was.order()) { floor_has_only_risen(was.as_of(now).order()) }
  claim if floor_has_only_risen(was.order())
      and change.keeps_floor()
      and change.keeps_the_past()
      and change.keeps_caps() {
    floor_has_only_risen(change.saved.order())
  }
}
