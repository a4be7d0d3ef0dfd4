// The amount that an order is billed. Every amount that's shown comes from here.
import ./details { Details, Money, Price, main_id }
import ./meals { Meals, are_on_menu, guests_having, sum_by_meal }
import ./order { Order }
import ./range { Guests, Standing }

part proofs/bill

pub data Bill {
  meals: Money,       // what the saved meals cost
  extra_guests: Int,  // those who are billed beyond the count
  lowest_price: Price,
  least_amount: Money,
}

pub fn Bill.new(order: Order) -> Bill {
  Order { details, standing, .. } = order
  Bill {
    meals: Money.units(cost(servings(order, standing.meals()))),
    extra_guests: standing.billed() - standing.count,
    lowest_price: lowest_price(details),
    least_amount: least_amount(order),
  }
}

pub fn Bill.for_extra_guests(self) -> Money { @lowest_price * @extra_guests }

pub fn Bill.amount(self) -> Money { max(@meals + @for_extra_guests(), @least_amount) }

// What's added to reach the least amount.
pub fn Bill.shortfall(self) -> Money { @amount() - @meals - @for_extra_guests() }

fn lowest_price(details: Details) -> Price {
  claim result <= details.price and details.other_meals.all(it => result <= it.price)
  claim result == details.price or details.other_meals.any(it => result == it.price)

  var lowest = details.price
  for meal in details.other_meals { lowest = min(lowest, meal.price) }
  lowest
}

// One meal is billed by the guest, even if it's been discounted below others that were removed.
pub fn least_amount(order: Order) -> Money {
  largest = largest_guarantee(order)
  if not order.details.has_one_meal() { return largest }
  min(largest, order.details.main().cost(order.standing.floor))
}

pub fn largest_guarantee(order: Order) -> Money {
  claim result >= 0
  claim every stage in order.passed { guarantee(order, stage.standing) <= result.units }
  claim every grant in order.granted { guarantee(order, grant.standing) <= result.units }
  claim result == 0
    or any stage in order.passed { guarantee(order, stage.standing) == result.units }
    or any grant in order.granted { guarantee(order, grant.standing) == result.units }

  var cents = 0
  for stage in order.passed { cents = max(cents, guarantee(order, stage.standing)) }
  for grant in order.granted { cents = max(cents, guarantee(order, grant.standing)) }
  Money.units(cents)
}

// In cents. `left` is what a checkpoint or an accepted request left saved.
fn guarantee(order: Order, left: Standing) -> Int {
  cost_of_cheapest(servings(order, left.meals()), min(left.floor, left.count))
}

// Some guests who have the same meal, and its price.
data Serving { guests: Guests, price: Price }

fn servings(order: Order, meals: Meals) -> List<Serving> {
  [Serving { guests: meals.number(main_id), price: order.details.price }]
    + meals.choices.map(it => Serving { guests: it.guests, price: order.price(it.meal) })
}

fn cost(served: [Serving]) -> Int { served.sum(it => it.guests * it.price.units) }

fn cost_of_cheapest(served: [Serving], guests: Guests) -> Int {
  claim result == cost_of_first(served.sorted_by(it => it.price.units), guests)

  in_order = served.sorted_by(it => it.price.units)
  var cents = 0, left: Guests = guests
  for at, serving in in_order {
    invariant cents + cost_of_first(in_order[at..], left) == cost_of_first(in_order, guests)
    invariant 0 <= cents <= (guests - left) * 10_000_000

    taken = min(left, serving.guests)
    cents += taken * serving.price.units
    left -= taken
  }

  cents
}

// ## What a host and the caterer can rely on

// The lines of an itemized bill add up to the cost of its meals.
pub proof fn meals_cost_their_prices(order: Order) {
  require order.details.has_distinct_ids() and are_on_menu(order.standing.choices, order.details)
  claim Bill(order).meals.units
    == order.details.menu().sum(it => order.standing.meals().number(it.id) * it.price.units)

  (details, saved) = (order.details, order.standing.meals())
  cost_by_menu(order, saved, 0)
  prove details.other_meals.sum(it => saved.number(it.id) * it.price.units)
    == details.other_meals.sum(it => guests_having(saved.choices, it.id) * (it.price.units - 0))
}

// Whether the main meal costs less than it did, or another that `left` has. Removing one is no cut.
pub spec fn has_price_cut(was: Order, now: Details, left: Standing) -> Bool {
  now.price < was.details.price or any it in left.choices {
    now.other_meal(it.meal) is some(meal) and meal.price < was.price(it.meal)
  }
}

// Whether each meal that's off the menu has the price that it had, or was never known at all.
pub spec fn keeps_last_prices(was: Order, now: Order) -> Bool {
  every id: Int { keeps_last_price(was, now, id) }
}

pub spec fn keeps_last_price(was: Order, now: Order, id: Int) -> Bool {
  now.details.has_other_meal(id)
    or now.price(id) == was.price(id)
    or (now.price(id) == now.details.price and was.price(id) == was.details.price)
}

pub proof fn guarantees_hold(was: Order, now: Order) {
  require keeps_last_prices(was, now)
  require every it in was.passed {
    now.passed.has(it) and not has_price_cut(was, now.details, it.standing)
  }

  require every it in was.granted {
    now.granted.has(it) and not has_price_cut(was, now.details, it.standing)
  }

  claim largest_guarantee(now) >= largest_guarantee(was)

  prove every it in was.passed { guarantee(was, it.standing) <= guarantee(now, it.standing) } by {
    guarantee_follows_prices(was, now, it.standing)
  }

  prove every it in was.granted { guarantee(was, it.standing) <= guarantee(now, it.standing) } by {
    guarantee_follows_prices(was, now, it.standing)
  }
}

// The order of a menu makes no difference to the amount.
pub proof fn same_menu_same_amount(was: Order, now: Order) {
  require (now.standing, now.passed, now.granted) == (was.standing, was.passed, was.granted)
  require now.details.price == was.details.price
  require every meal in was.details.other_meals { now.details.other_meals.has(meal) }
  require every meal in now.details.other_meals { was.details.other_meals.has(meal) }
  require every id: Int { now.price(id) == was.price(id) }
  claim Bill(now).amount() == Bill(was).amount()

  guarantees_hold(was, now)
  guarantees_hold(now, was)
  prove was.details.has_one_meal() == now.details.has_one_meal()
  prove least_amount(now) == least_amount(was)
  prove lowest_price(now.details) == lowest_price(was.details)
  prove servings(now, was.standing.meals()) == servings(was, was.standing.meals())
}

// `now` has passed more checkpoints, each with the meals that are saved.
pub proof fn checkpoints_keep_amount(was: Order, now: Order) {
  require now.details == was.details and now.granted == was.granted
  require now.removed_meals == was.removed_meals and are_on_menu(was.standing.choices, was.details)
  require now.standing.floor >= was.standing.floor
  require now.standing.meals() == was.standing.meals()
    and now.standing.billed() == was.standing.billed()
  require every it in was.passed { now.passed.has(it) }
  require every it in now.passed {
    was.passed.has(it) or it.standing.meals() == was.standing.meals()
  }

  claim Bill(now).amount() == Bill(was).amount() and least_amount(now) >= least_amount(was)

  if now.details.has_one_meal() {
    one_meal_is_billed_by_the_guest(was)
    one_meal_is_billed_by_the_guest(now)
  }

  prove every it in now.passed {
    guarantee(now, it.standing) <= cost(servings(now, it.standing.meals()))
  } by {
    guarantee_is_within_cost(now, it.standing)
  }
}

// Taking guests off, whichever meals they had, never raises the amount.
pub proof fn fewer_guests_cost_no_more(order: Order, fewer: Meals) {
  require order.details.has_distinct_ids()
  require are_on_menu(order.standing.choices, order.details)
    and are_on_menu(fewer.choices, order.details)
  require fewer.count <= order.standing.count
  require every meal: Int { fewer.number(meal) <= order.standing.meals().number(meal) }
  claim Bill(Order { ..order, standing: order.standing.with_count(fewer.count, fewer.choices) })
      .amount()
    <= Bill(order).amount()

  (details, saved) = (order.details, order.standing.meals())
  lowest = lowest_price(details).units
  cost_by_menu(order, saved, lowest)
  cost_by_menu(order, fewer, lowest)
  prove every it in details.other_meals {
    guests_having(fewer.choices, it.id) * (it.price.units - lowest)
      <= guests_having(saved.choices, it.id) * (it.price.units - lowest)
  } by {
    prove fewer.number(it.id) <= saved.number(it.id)
  }

  prove cost_above(details, fewer, lowest) <= cost_above(details, saved, lowest)

  after = Order { ..order, standing: order.standing.with_count(fewer.count, fewer.choices) }
  prove after.standing.meals() == fewer and least_amount(after) == least_amount(order)
  prove after.standing.billed() * lowest <= order.standing.billed() * lowest
  prove Bill(after).meals.units + Bill(after).for_extra_guests().units
    <= Bill(order).meals.units + Bill(order).for_extra_guests().units
}

pub spec fn floor_has_only_risen(order: Order) -> Bool {
  floor = order.standing.floor
  order.passed.all(it => it.standing.floor <= floor)
    and order.granted.all(it => it.standing.floor <= floor)
}

pub proof fn one_meal_is_billed_by_the_guest(order: Order) {
  require order.details.has_one_meal() and are_on_menu(order.standing.choices, order.details)
  claim Bill(order).amount().units == order.details.price.units * order.standing.billed()
}

// Only a meal that's been left alone by removals can have a guarantee above its least amount.
pub proof fn least_amount_is_the_largest_guarantee(order: Order) {
  require floor_has_only_risen(order)
  require not order.details.has_one_meal() or order.removed_meals.is_empty()
  claim least_amount(order) == largest_guarantee(order)

  if not order.details.has_one_meal() { return }
  most = order.standing.floor * order.details.price.units
  prove every it in order.passed { guarantee(order, it.standing) <= most } by {
    at_one_price(order, it.standing)
  }

  prove every it in order.granted { guarantee(order, it.standing) <= most } by {
    at_one_price(order, it.standing)
  }
}
