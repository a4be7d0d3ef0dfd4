// The amount that an order is billed. Every amount that's shown comes from here.
import ./details { Details, Money, Price, main_id }
import ./meals { Meals }
import ./order { Order }
import ./range { Standing }

pub data Bill {
  meals: Money,       // what the saved meals cost
  extra_guests: Int,  // those who are billed beyond the count
  lowest_price: Price,
  least_amount: Money,
}

pub fn Bill.new(order: Order) -> Bill {
  Order { details, standing, .. } = order
  Bill {
    meals: Money.units(cost(servings(details, standing.meals()))),
    extra_guests: standing.billed() - standing.count,
    lowest_price: lowest_price(details),
    least_amount: least_amount(order),
  }
}

pub fn Bill.for_extra_guests(self) -> Money { @lowest_price * @extra_guests }

pub fn Bill.amount(self) -> Money { max(@meals + @for_extra_guests(), @least_amount) }

// What's added to reach the least amount.
pub fn Bill.shortfall(self) -> Money { @amount() - @meals - @for_extra_guests() }

fn lowest_price(details: Details) -> Price {
  var lowest = details.price
  for meal in details.other_meals { lowest = min(lowest, meal.price) }
  lowest
}

pub fn least_amount(order: Order) -> Money {
  var cents = 0
  for stage in order.passed { cents = max(cents, guarantee(order.details, stage.standing)) }
  for grant in order.granted { cents = max(cents, guarantee(order.details, grant.standing)) }
  Money.units(cents)
}

// In cents. `left` is what a checkpoint or an accepted request left saved.
fn guarantee(details: Details, left: Standing) -> Int {
  cost_of_first(
    servings(details, left.meals()).sorted_by(it => it.cents),
    min(left.floor, left.count),
  )
}

// Some guests who have the same meal, and its price.
data Serving { guests: Int, cents: Int }

fn servings(details: Details, meals: Meals) -> List<Serving> {
  [Serving { guests: meals.number(main_id), cents: details.price.units }]
    + meals.choices.map(it => Serving {
      guests: it.guests,
      cents: details.meal(it.meal).price.units,
    })
}

fn cost(served: [Serving]) -> Int { served.sum(it => it.guests * it.cents) }

fn cost_of_first(served: [Serving], guests: Int) -> Int {
  claim terminates

  first = served.first() else return 0
  taken = min(guests, first.guests)

  // allow(deep-input): A menu has at most eight meals.
  taken * first.cents + cost_of_first(served[1..], guests - taken)
}
