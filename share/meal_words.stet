// How meals are put into words, so that the page and the mail say them alike.
import ./details { Details }
import ./meals { Meals }
import ./order { Cap, Order }

pub fn listed(details: Details, meals: Meals) -> Text {
  served = details.menu().filter(it => meals.number(it.id) > 0)
  if served.is_empty() { return "No meals" }
  served.map(it => "{meals.number(it.id).with_commas()} {it.name}").join(", ")
}

// Gives a sentence for each meal that `wanted` puts over its cap.
pub fn over_caps(order: Order, wanted: Meals) -> List<Text> {
  order.details.menu().filter_map(meal => {
    cap = Cap { meal: meal.id, guests: try order.cap(meal.id) }
    if not cap.is_exceeded_by(wanted) { return none }
    "{meal.name} is over its cap of {cap.guests.with_commas()}."
  })
}
