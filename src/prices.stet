// What each of an event's meals was agreed at, and what it last cost if it's been removed. Today's
// prices are in the event's `Details`.
import ../share/details { Details, Meal, MealName, Price, main_id }
import ./event_rules

part proofs/prices

// Has each meal that's ever been on the menu, the main one too, in the order that they were agreed.
pub data PriceList { listings: List<Listing> }

pub data Listing {
  id: Int,
  name: MealName,
  agreed_price: Price?,       // none if prices have been agreed anew since the meal was removed
  last_price: Price? = none,  // none while the meal is on the menu
}

pub fn PriceList.new(details: Details) -> PriceList {
  claim result.agreed_meals() == details.menu() and result.removed_meals().is_empty()

  proof new_listings(details.menu())
  PriceList { listings: details.menu().map(meal => Listing(meal)) }
}

// At their agreed prices, which a removed meal still has.
pub fn PriceList.agreed_meals(self) -> List<Meal> { @listings.filter_map(it => it.as_agreed()) }

// At the prices that they last had.
pub fn PriceList.removed_meals(self) -> List<Meal> { @listings.filter_map(it => it.as_removed()) }

// Whether each meal on that menu has an agreed price, under its name.
pub fn PriceList.covers(self, details: Details) -> Bool {
  details.menu().all(meal => {
    @listings.any(it => it.id == meal.id and it.name == meal.name and it.agreed_price is not none)
  })
}

// Ends every agreed price, so that `following` agrees the whole menu anew.
pub fn PriceList.lapsed(self) -> PriceList {
  claim result.agreed_meals().is_empty()
  claim every had: Details, left: Details {
    expected_removals(result.listings, had, left) == expected_removals(@listings, had, left)
  } by {
    lapsed_listings(@listings, had, left)
  }

  PriceList { listings: @listings.map(it => it.lapsed()) }
}

// The list once the menu has gone from `had` to `left`. A meal with no agreed price is given one.
pub fn PriceList.following(self, had: Details, left: Details) -> PriceList {
  claim result.agreed_meals()
    == @agreed_meals() + left.menu().filter(meal => @agreed_meals().all(it => it.id != meal.id))
  claim result.removed_meals() == expected_removals(@listings, had, left)

  agreed = @agreed_meals()
  added = left.menu().filter(meal => agreed.all(it => it.id != meal.id))
  kept = @listings.filter(it => it.outlasts(left)).map(it => it.following(had, left))
  fresh = added.map(meal => Listing(meal))
  proof {
    kept_listings(@listings, had, left)
    new_listings(added)
    joined_listings(kept, fresh)
  }

  PriceList { listings: kept + fresh }
}

pub fn Listing.new(meal: Meal) -> Listing {
  Listing { id: meal.id, name: meal.name, agreed_price: meal.price }
}

pub fn Listing.as_agreed(self) -> Meal? { Meal { id: @id, name: @name, price: try @agreed_price } }
pub fn Listing.as_removed(self) -> Meal? { Meal { id: @id, name: @name, price: try @last_price } }

fn Listing.lapsed(self) -> Listing { Listing { ..self, agreed_price: none } }

fn Listing.is_on(self, details: Details) -> Bool { @id == main_id or details.has_other_meal(@id) }

// One whose agreed price has lapsed makes way for a new listing, if its meal is on the menu.
fn Listing.outlasts(self, left: Details) -> Bool { @agreed_price is not none or not @is_on(left) }

fn Listing.following(self, had: Details, left: Details) -> Listing {
  if @is_on(left) { return Listing { ..self, last_price: none } }
  if had.other_meal(@id) is some(meal) { Listing { ..self, last_price: meal.price } } else { self }
}
