// Most tests use one wedding for 100 guests, at 18:00 UTC on March 20. Its checkpoints allow 20%
// after March 5, 10% after March 10, and no change after March 17.
import time
import ../../share/details { Details, Meal }
import ../../share/meals { Choice, Choices }
import ../../share/range { Amount, Limit, Standing }
import ../../share/terms { Planned, Terms }
import ../bookings { Booking }
import ../event { Event }
import ../prices { PriceList }
import ../schedule

pub fn on_march(day: time.Day) -> time.Date { time.Date.of(2027, 3, day) else never }
pub fn march(day: time.Day, hour: Int = 0) -> Moment { on_march(day).start_of_day() + 1h * hour }

pub fn planned(day: time.Day, percent: Amount) -> Planned {
  Planned { id: day, day: on_march(day), limit: Limit { fall: percent, rise: percent } }
}

pub fn wedding_terms() -> Terms {
  details = Details {
    title: "Wedding",
    venue: "The Old Mill",
    day: on_march(20),
    start_time: time.TimeOfDay.of(18, 0, 0) else never,
    zone: "UTC",
    price: 42.50,
    currency: :usd,
  }

  Terms { details, checkpoints: [planned(5, 20), planned(10, 10), planned(17, 0)] }
}

// Tests of meals add a menu, whose main meal is Beef.
pub const fish = Meal { id: 1, name: "Fish", price: 48 }
pub const child = Meal { id: 2, name: "Child", price: 18 }
pub const vegan = Meal { id: 3, name: "Vegan", price: 50 }
pub const duck = Meal { id: 4, name: "Duck", price: 55 }

pub fn choosing(fishes: Int, children: Int, vegans: Int = 0) -> Choices {
  [(fish.id, fishes), (child.id, children), (vegan.id, vegans)]
    .filter(it => it.1 > 0)
    .map(((meal, guests)) => Choice { meal, guests })
}

pub fn with_menu(details: Details) -> Details {
  Details { ..details, main_meal: "Beef", other_meals: [fish, child] }
}

pub fn wedding_with_menu() -> Event {
  details = with_menu(wedding().details)
  Event { ..wedding(), details, prices: PriceList(details) }
}

pub fn wedding() -> Event {
  terms = wedding_terms()
  (details, prices) = (terms.details, PriceList(terms.details))
  schedule.Schedule { starts, upcoming } = schedule.plan(terms, [], march(1)) catch _ { never }
  Event { details, starts, upcoming, standing: Standing { count: 100 }, prices }
}

pub fn wedding_for(name: Str) -> Booking {
  Booking { host_name: name, host_email: "{name}@example.com", guests: 100, terms: wedding_terms() }
}

pub fn midnight() -> time.TimeOfDay { time.TimeOfDay.of(0, 0, 0) else never }
