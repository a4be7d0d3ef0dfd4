// How figures are put into words, so that every screen says them alike.
import locale
import time
import ../../share/bill { Bill }
import ../../share/details { Details, Money }
import ../../share/order { Order }
import ../../share/range { Limit, Standing }
import ../../share/request_words { is_about_meals, is_badged_as_meals }
import ../../share/summary { Summary }

pub fn guests(count: Int) -> Text { count.with_noun("guest", "guests") }

pub fn money(details: Details, amount: Money) -> Text {
  locale.money(amount, details.currency.code)
}

pub fn amount(order: Order) -> Text { money(order.details, Bill(order).amount()) }

pub fn day(date: time.Date) -> Text { locale.date(date, :month_and_day) }

pub fn start(details: Details) -> Text {
  "{locale.date(details.day, :full)} at {locale.time(details.start_time)}"
}

pub fn zone_name(zone: Str) -> Text { zone.replace("_", " ") }

pub fn days_until(date: time.Date, today: time.Date) -> Text {
  match time.days_between(today, date) {
    1 => "tomorrow"
    days if days > 1 => "in {days} days"
    else => "today"
  }
}

pub fn allowed(standing: Standing) -> Text {
  ceiling = standing.ceiling else return "Any number"
  (low, high) = (standing.floor.with_commas(), ceiling.with_commas())
  if standing.floor > ceiling { return "Up to {high}" }
  if standing.floor == ceiling { "Fixed at {high}" } else { "{low}–{high}" }
}

// To follow "request" or "asked".
pub fn request(asked_for: Int, count: Int) -> Text {
  if is_about_meals(asked_for, count) { "to change meals" } else { "for {guests(asked_for)}" }
}

// What a waiting request's badge says, to follow "asks" or "asked".
pub fn badge(summary: Summary) -> Text? {
  count = try summary.position.request?.guests
  if is_badged_as_meals(count, summary.order()) { return "to change meals" }
  "for {count.with_commas()}"
}

pub fn leeway(limit: Limit) -> Text {
  if limit.fall == 0 and limit.rise == 0 { "No change" } else { exact_leeway(limit) }
}

pub fn exact_leeway(limit: Limit) -> Text {
  suffix = if limit.unit is :percent { "%" } else { "" }
  if limit.fall == limit.rise { return "±{limit.rise}{suffix}" }
  "−{limit.fall}{suffix} / +{limit.rise}{suffix}"
}

expect allowed(Standing { count: 50, floor: 80, ceiling: 55 }) == "Up to 55"
expect leeway(Limit { fall: 2, rise: 5, unit: :guests }) == "−2 / +5"
