// What a request is said to be about, and why it is one, so that the page and the mail agree.
import ./meals { Meals }
import ./order { Cap, Order }

// One that keeps the saved count can only be about its meals. Any other goes by its count.
pub fn is_about_meals(asked_for: Int, count: Int) -> Bool { asked_for == count }

// The badges on the first screen go by the range instead, so they also say this of a new count
// that's only over a cap. README.md gives that as a known fault.
pub fn is_badged_as_meals(asked_for: Int, order: Order) -> Bool {
  asked_for <= order.standing.top() and not order.details.has_one_meal()
}

// Why `wanted` needs the caterer's approval. That starts with `above_range` if its count is.
pub fn reasons(order: Order, wanted: Meals, above_range: Str) -> Text {
  var sentences = over_caps(order, wanted)
  if wanted.count > order.standing.top() { sentences.insert(0, above_range) }
  sentences.join(" ")
}

// Gives a sentence for each meal that `wanted` puts over its cap.
pub fn over_caps(order: Order, wanted: Meals) -> List<Text> {
  order.details.menu().filter_map(meal => {
    cap = Cap { meal: meal.id, guests: try order.cap(meal.id) }
    if not cap.is_exceeded_by(wanted) { return none }
    "{meal.name} is over its cap of {cap.guests.with_commas()}."
  })
}
