// Events as earlier releases saved them. Each is upgraded as it's read.
import server/store
import ../share/details { Details, Meal, Price }
import ../share/order { Grant }
import ../share/range { Checkpoint, Stage, Standing }
import ../share/summary { Request }
import ./prices { Listing, PriceList }

// An event from before the price list. Its price and its discount add up to the agreed price.
pub data EventV2 {
  details: Details,
  starts: Moment,
  standing: Standing,
  passed: List<Stage> = [],
  upcoming: List<Checkpoint>,
  request: Request? = none,
  is_canceled: Bool = false,
  discount: Price = 0,
  agreed_meals: List<Meal> = [],  // the other meals, even those removed since, at agreed prices
  granted: List<Grant> = [],
  removed_meals: List<Meal> = [],  // at the prices that they last had
}

pub fn EventV2.price_list(self) -> PriceList {
  // No release saved a sum that's too much for a price.
  main = Listing { ..Listing(@details.main()), agreed_price: Price.of(@details.price + @discount) }
  last_prices = Map.of(@removed_meals.reversed(), meal => (meal.id, meal.price))
  others = @agreed_meals.map(it => Listing { ..Listing(it), last_price: last_prices.get(it.id) })

  agreed_ids = Set.of(@agreed_meals.map(meal => meal.id))
  lapsed = @removed_meals
    .filter(meal => not agreed_ids.has(meal.id))
    .map(it => Listing { id: it.id, name: it.name, agreed_price: none, last_price: it.price })
  PriceList { listings: lapsed + [main] + others }
}

pub EventV2 is store.Row {
  version = 2

  fn upgrade(take old: EventV1) -> EventV2 {
    EventV2 {
      granted: grants_behind(old.standing, old.passed.size),
      details: old.details,
      starts: old.starts,
      standing: old.standing,
      passed: old.passed,
      upcoming: old.upcoming,
      request: old.request,
      is_canceled: old.is_canceled,
      discount: old.discount,
    }
  }
}

// An event from before menus, which didn't keep its accepted requests.
data EventV1 {
  details: Details,
  starts: Moment,
  standing: Standing,
  passed: List<Stage> = [],
  upcoming: List<Checkpoint>,
  request: Request? = none,
  is_canceled: Bool = false,
  discount: Price = 0,
}

pub EventV1 is store.Row

// With one meal, a range shows all that its requests did. They guarantee its bottom, and have
// lifted the cap to its top. That takes two grants, since the bottom may be above the top.
fn grants_behind(range: Standing, checkpoints: Size) -> List<Grant> {
  top = range.ceiling else return []
  [
    Grant {
      checkpoints: 0,
      standing: Standing { count: range.floor, floor: range.floor, choices: [] },
    },
    Grant { checkpoints, standing: Standing { count: top } },
  ]
}
