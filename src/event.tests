import time

pub fn on_march(day: time.Day) -> time.Date { time.Date.of(2027, 3, day) else never }

pub fn wedding_details() -> Details {
  Details {
    title: "Wedding",
    venue: "The Old Mill",
    day: on_march(20),
    start_time: time.TimeOfDay.of(18, 0, 0) else never,
    zone: "UTC",
    price: 42.50,
    currency: :usd,
  }
}

pub fn wedding() -> Event {
  details = wedding_details()
  Event { details, starts: details.day.at(details.start_time) }
}
