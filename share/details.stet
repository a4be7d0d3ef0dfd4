// What an event is, apart from its count and its checkpoints. A form shows the message that follows
// each `where`.
import time

pub type Title = Text
  where not it.is_blank() and it.char_count() <= 80, "Name the event in up to 80 characters."

pub type Venue = Text where it.char_count() <= 120, "Keep the venue to 120 characters."

pub type Money = Decimal(2)
pub type Price = Money where 0 <= it <= 100_000, "Enter a price from 0 to 100,000."

pub table Currency | code: Str {
  usd              | "USD"
  eur              | "EUR"
  gbp              | "GBP"
  cad              | "CAD"
  aud              | "AUD"
  nzd              | "NZD"
  chf              | "CHF"
  inr              | "INR"
}

// `day` and `start_time` are by the clocks in `zone`, which is a name such as America/Chicago.
pub data Details {
  title: Title,
  venue: Venue,
  day: time.Date,
  start_time: time.TimeOfDay,
  zone: Text,
  price: Price,  // for each guest
  currency: Currency,
}

pub fn Details.cost(self, guests: Int) -> Money {
  claim result.units == @price.units * guests

  @price * guests
}
