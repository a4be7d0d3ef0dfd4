part of prices

// The meals that `State.rules` expects to be listed as removed.
pub spec fn expected_removals(listings: [Listing], had: Details, left: Details) -> [Meal] {
  listings.filter_map(it => event_rules.off_menu(it, had, left))
}

proof fn kept_listings(listings: [Listing], had: Details, left: Details) {
  spec kept = listings.filter(it => it.outlasts(left)).map(it => it.following(had, left))
  claim kept.filter_map(it => it.as_agreed()) == listings.filter_map(it => it.as_agreed())
  claim kept.filter_map(it => it.as_removed()) == expected_removals(listings, had, left)

  if listings.size > 0 { kept_listings(listings[1..], had, left) }
}

proof fn new_listings(meals: [Meal]) {
  claim meals.map(meal => Listing(meal)).filter_map(it => it.as_agreed()) == meals
  claim meals.map(meal => Listing(meal)).filter_map(it => it.as_removed()).size == 0

  if meals.size > 0 { new_listings(meals[1..]) }
}

proof fn lapsed_listings(listings: [Listing], had: Details, left: Details) {
  claim expected_removals(listings.map(it => it.lapsed()), had, left)
    == expected_removals(listings, had, left)

  if listings.size > 0 { lapsed_listings(listings[1..], had, left) }
}

proof fn joined_listings(first: [Listing], rest: [Listing]) {
  claim (first + rest).filter_map(it => it.as_agreed())
    == first.filter_map(it => it.as_agreed()) + rest.filter_map(it => it.as_agreed())
  claim (first + rest).filter_map(it => it.as_removed())
    == first.filter_map(it => it.as_removed()) + rest.filter_map(it => it.as_removed())

  if first.size > 0 {
    joined_listings(first[1..], rest)
    prove identical((first + rest)[1..], first[1..] + rest)
  }
}

// A meal that's off the menu is found at the price that it had, on the menu or among the removed.
pub proof fn finds_last_price(listings: [Listing], had: Details, left: Details, id: Int) {
  spec found = expected_removals(listings, had, left).first_where(it => it.id == id)?.price
  claim if id != main_id and not left.has_other_meal(id) {
    if had.other_meal(id) is some(meal) {
      if listings.any(it => it.id == id) { found == meal.price }
    } else {
      found == listings.filter_map(it => it.as_removed()).first_where(it => it.id == id)?.price
    }
  }

  if listings.size > 0 { finds_last_price(listings[1..], had, left, id) }
}
