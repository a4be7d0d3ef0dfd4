// What an event is, apart from its count and its checkpoints. A form shows the message that follows
// each `where`.
import time
import unicode

pub type Title = Text
  where not it.is_blank() and it.char_count() <= 80, "Name the event in up to 80 characters."

pub type Venue = Text where it.char_count() <= 120, "Keep the venue to 120 characters."

pub type Money = Decimal(2)
pub type Price = Money where 0 <= it <= 100_000, "Enter a price from 0 to 100,000."

pub table Currency | code: Str {
  usd              | "USD"
  eur              | "EUR"
  gbp              | "GBP"
  cad              | "CAD"
  aud              | "AUD"
  nzd              | "NZD"
  chf              | "CHF"
  inr              | "INR"
}

pub const max_meals = 8

pub type MealName = Text
  where not unicode.trim(it).is_empty() and it.char_count() <= 40,
    "Name the meal in up to 40 characters."

// A meal keeps its `id` when it's renamed.
pub data Meal { key id: Int, name: MealName, price: Price }

pub const main_id = 0

// `day` and `start_time` are by the clocks in `zone`, which is a name such as America/Chicago.
pub data Details {
  title: Title,
  venue: Venue,
  day: time.Date,
  start_time: time.TimeOfDay,
  zone: Text,
  price: Price,  // for each guest who has the main meal
  currency: Currency,
  main_meal: MealName = "Standard",
  other_meals: List<Meal> = [],
}

pub fn Details.main(self) -> Meal { Meal { id: main_id, name: @main_meal, price: @price } }

pub fn Details.menu(self) -> List<Meal> { [@main()] + @other_meals }

// Gives none for the main meal, and for one that isn't on the menu.
pub fn Details.other_meal(self, id: Int) -> Meal? { @other_meals.first_where(it => it.id == id) }

pub fn Details.has_other_meal(self, id: Int) -> Bool { @other_meals.any(it => it.id == id) }

pub fn Details.meals_missing_from(self, other: Details) -> List<Meal> {
  @other_meals.filter(it => not other.has_other_meal(it.id))
}

pub fn Details.has_one_meal(self) -> Bool { @other_meals.is_empty() }

pub fn Details.has_distinct_ids(self) -> Bool {
  meals = @other_meals
  every i in 0..meals.size {
    meals[i].id != main_id and every j in 0..i { meals[j].id != meals[i].id }
  }
}

pub fn Meal.cost(self, guests: Int) -> Money {
  claim result.units == @price.units * guests

  @price * guests
}
