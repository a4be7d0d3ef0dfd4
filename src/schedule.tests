import ./helpers/wedding { march, midnight, on_march, planned, wedding_terms }

fn refusal(terms: Terms, passed_days: [time.Date] = []) -> Text {
  _ = plan(terms, passed_days, march(2, 9)) catch e { return e.message }
  ""
}

fn with_days(days: [time.Day]) -> Terms {
  Terms { ..wedding_terms(), checkpoints: days.map(day => planned(day, 10)) }
}

test "checkpoints are sorted, and end their days by the event's clocks, even as those change" {
  var terms = with_days([14, 13])
  terms.details.zone = "America/New_York"  // Its clocks go forward on March 14.
  schedule = plan(terms, [], march(1, 9))
  expect schedule.upcoming.map(it => it.at) == [march(14, 5), march(15, 4)]
  expect schedule.starts == march(20, 22)
}

test "a checkpoint can be on any day from today to the eve of the event" {
  expect refusal(with_days([2, 19])) == "" and refusal(with_days([])) == ""
  expect refusal(with_days([1])) == "A checkpoint can't be set on a day that has already passed."
  expect refusal(with_days([20])) == "Each checkpoint has to be before the day of the event."
}

test "an event has up to six checkpoints, on different days, counting those that have passed" {
  expect refusal(with_days([5, 6, 5])) == "Give each checkpoint a day of its own."
  six = with_days([3, 4, 5, 6, 7, 8])
  expect refusal(six) == ""
  expect refusal(six, [on_march(1)]) == "An event can have up to 6 checkpoints."
}

test "an event is in the future, however far, and in a real time zone" {
  var terms = with_days([])
  terms.details.day = on_march(1)
  expect refusal(terms) == "That date and time have already passed."
  terms.details.day = time.Date.of(9999, 12, 31) else never
  expect refusal(terms) == ""
  terms.details.zone = "Atlantis"
  expect refusal(terms).starts_with("Choose a time zone")
}

test "a checkpoint can be on the eve of a midnight start, wherever the clocks change that night" {
  var tried = 0
  for name in tzdata.names() {
    local = tzdata.load(name) else never
    spring = local.next_change(march(3)) else continue
    for change in [spring, local.next_change(spring) else spring] {
      var terms = wedding_terms()
      day = local.to_local(change + 2h).date
      terms.details = Details { ..terms.details, zone: name, day, start_time: midnight() }
      terms.checkpoints = [Planned { ..planned(1, 10), day: day.plus_days(-1) else never }]
      expect refusal(terms) == ""
      tried += 1
    }
  }

  expect tried > 200
}
