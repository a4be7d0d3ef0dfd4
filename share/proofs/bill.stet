part of bill

spec fn cost_of_first(served: [Serving], guests: Int) -> Int {
  first = served.first() else return 0
  taken = min(guests, first.guests)
  taken * first.price.units + cost_of_first(served[1..], guests - taken)
}

// How much less these meals cost than they would if none were under `cents`.
spec fn savings(served: [Serving], cents: Int) -> Int {
  served.sum(it => it.guests * max(0, cents - it.price.units))
}

// The price of the last meal that `cost_of_first` takes.
spec fn last_price(served: [Serving], guests: Int) -> Int {
  first = served.first() else return 0
  if guests <= first.guests {
    first.price.units
  } else {
    last_price(served[1..], guests - first.guests)
  }
}

proof fn none_cost_less(served: [Serving], guests: Int, cents: Int) {
  require 0 <= guests <= served.sum(it => it.guests)
  claim cost_of_first(served, guests) >= guests * cents - savings(served, cents)

  if served.size > 0 {
    none_cost_less(served[1..], guests - min(guests, served[0].guests), cents)
  }
}

proof fn cheapest_cost_that(served: [Serving], guests: Int) {
  require 0 <= guests <= served.sum(it => it.guests)
  require every j in 0..served.size {
    every i in 0..j { served[i].price.units <= served[j].price.units }
  }

  claim served.size == 0 or served[0].price.units <= last_price(served, guests)
  claim cost_of_first(served, guests)
    == guests * last_price(served, guests) - savings(served, last_price(served, guests))

  if served.size > 0 {
    cheapest_cost_that(served[1..], guests - min(guests, served[0].guests))
  }
}

proof fn some_cost_no_more_than_all(served: [Serving], guests: Int) {
  require guests >= 0
  claim cost_of_first(served, guests) <= served.sum(it => it.guests * it.price.units)

  if served.size > 0 {
    some_cost_no_more_than_all(served[1..], guests - min(guests, served[0].guests))
  }
}

proof fn everyone_is_served(order: Order, meals: Meals) {
  claim servings(order, meals).sum(it => it.guests) == meals.count
}

proof fn guarantee_is_within_cost(order: Order, left: Standing) {
  claim guarantee(order, left) <= cost(servings(order, left.meals()))

  some_cost_no_more_than_all(
    servings(order, left.meals()).sorted_by(it => it.price.units),
    min(left.floor, left.count),
  )
}

proof fn guarantee_follows_prices(was: Order, now: Order, left: Standing) {
  require was.details.price <= now.details.price
  require every it in left.choices { was.price(it.meal) <= now.price(it.meal) }
  claim guarantee(was, left) <= guarantee(now, left)

  guests = min(left.floor, left.count)
  (before, after) = (servings(was, left.meals()), servings(now, left.meals()))
  everyone_is_served(was, left.meals())
  everyone_is_served(now, left.meals())  // So each list has enough meals to take from.

  // The two lists may sort differently, so both are measured from the last price that was taken.
  cents = last_price(before.sorted_by(it => it.price.units), guests)
  cheapest_cost_that(before.sorted_by(it => it.price.units), guests)
  none_cost_less(after.sorted_by(it => it.price.units), guests, cents)
  dearer_saves_less(before, after, cents)
}

proof fn dearer_saves_less(before: [Serving], after: [Serving], cents: Int) {
  require before.size == after.size
  require every i in 0..before.size {
    before[i].guests == after[i].guests and before[i].price <= after[i].price
  }

  claim savings(after, cents) <= savings(before, cents)

  if before.size > 0 { dearer_saves_less(before[1..], after[1..], cents) }
}

proof fn all_at_one_price(served: [Serving], guests: Int, price: Price) {
  require guests >= 0 and every it in served { it.price == price }
  claim cost_of_first(served, guests) <= guests * price.units
  claim served.sum(it => it.guests * it.price.units) == served.sum(it => it.guests) * price.units

  if served.size > 0 {
    all_at_one_price(served[1..], guests - min(guests, served[0].guests), price)
  }
}

// What the meals cost beyond `cents` each, going by the menu.
spec fn cost_above(details: Details, meals: Meals, cents: Int) -> Int {
  meals.number(main_id) * (details.price.units - cents)
    + details.other_meals.sum(it => guests_having(meals.choices, it.id) * (it.price.units - cents))
}

proof fn cost_by_menu(order: Order, saved: Meals, cents: Int) {
  require order.details.has_distinct_ids() and are_on_menu(saved.choices, order.details)
  claim cost(servings(order, saved))
    == saved.count * cents + cost_above(order.details, saved, cents)

  details = order.details
  sum_by_meal(details, saved.choices, it => it.price.units - cents)
  prove saved.choices.sum(it => it.guests * (order.price(it.meal).units - cents))
    == saved.choices.sum(it => it.guests * order.price(it.meal).units)
      - saved.choices.sum(it => it.guests) * cents
}

proof fn at_one_price(order: Order, left: Standing) {
  require order.details.has_one_meal() and order.removed_meals.is_empty()
  claim guarantee(order, left) <= left.floor * order.details.price.units

  everyone_is_served(order, left.meals())
  all_at_one_price(
    servings(order, left.meals()).sorted_by(it => it.price.units),
    min(left.floor, left.count),
    order.details.price,
  )
}
