// The kitchen's sheet, which has the meals to prepare on each of seven days.
import time
import unicode
import server/backend { Now, Staff, User }
import ./access { Found }
import ./state { State }

const days_shown = 7

pub data Dish { name: Text, guests: Int, cap: Int? }

pub data Service {
  key id: Text,
  title: Text,
  venue: Text,
  start_time: time.TimeOfDay,
  zone: Text,
  dishes: List<Dish>,
  has_request: Bool,
}

pub data Total { key name: Text, guests: Int }
pub data KitchenDay { key day: time.Date, services: List<Service>, totals: List<Total> }

export query sheet(staff: Staff, now: Now, db: State, from: time.Date) -> List<KitchenDay> {
  events = access.events(db, User.of_staff(staff), now)
  var days = List<KitchenDay>()
  for offset in 0..days_shown {
    day = from.plus_days(offset) else break
    services = events
      .filter(it => it.event.details.day == day and not it.event.is_canceled)
      .sorted_by(it => it.event.starts)
      .map(found => service(found))
    days.push(KitchenDay { day, totals: totals(services), services })
  }

  days
}

fn service(found: Found) -> Service {
  (details, order) = (found.event.details, found.event.order())
  Service {
    id: found.id,
    title: details.title,
    venue: details.venue,
    start_time: details.start_time,
    zone: details.zone,
    dishes: details.menu().map(meal => Dish {
      name: unicode.trim(meal.name),
      guests: order.standing.meals().number(meal.id),
      cap: order.cap(meal.id),
    }),
    has_request: found.event.request is not none,
  }
}

// Gives the largest first. Of a name's spellings, the one that sorts first has the capitals.
fn totals(services: [Service]) -> List<Total> {
  var by_name = Map<Text, Total>()
  for dish in services.flat_map(it => it.dishes) {
    edit total =
      by_name.get_or_insert(unicode.name_key(dish.name), Total { name: dish.name, guests: 0 })
    total.guests += dish.guests
    if dish.name < total.name { total.name = dish.name }
  }

  by_name.values().sorted_by(it => (-it.guests, it.name[..]))
}
