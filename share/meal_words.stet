// How meals are put into words, so that the page and the mail say them alike.
import ./details { Details }
import ./meals { Meals }

pub fn listed(details: Details, meals: Meals) -> Text {
  served = details.menu().filter(it => meals.number(it.id) > 0)
  if served.is_empty() { return "No meals" }
  served.map(it => "{meals.number(it.id).with_commas()} {it.name}").join(", ")
}
