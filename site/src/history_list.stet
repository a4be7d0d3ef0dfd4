// Everything that has happened to an event, newest first.
import locale
import ../../share/details { Details }
import ../../share/history { HistoryLine }
import ../../share/meal_words
import ../../share/meals { Meals }
import ../../share/range { Stage }
import ../../share/summary { Summary }
import ../../share/terms { Terms }
import ./wording

const shown_at_first = 6

data Happening {
  at: Moment,
  when: Text,
  text: Text,
  meals: Text? = none,
  note: Text = "",
  billed: Int,
}

pub view HistoryList(summary: Summary, lines: List<HistoryLine>) {
  live happenings = (
    summary.passed.map(stage => passing(stage, details_before(stage.checkpoint.at, summary, lines)))
      + deeds(summary, lines)
  )
    .sorted_by(it => it.at)
    .reversed()
  var shows_all = false

  <ol class="list history">
    for i, item in @happenings if @shows_all or i < shown_at_first key i {
      <li>
        <div>
          <p>{item.text}</p>
          if item.meals is some(meals) { <small class="meals">{meals}</small> }
          if not item.note.is_blank() { <q>{item.note}</q> }
          <small>{item.when}</small>
        </div>
        <span class="muted number">"{item.billed.with_commas()} billed"</span>
      </li>
    }
  </ol>
  if not @shows_all and @happenings.size > shown_at_first {
    <p><button class="link" on.click={@shows_all = true}>"Show all {@happenings.size}"</button></p>
  }
}

// The menu may have been edited since.
fn details_before(at: Moment, summary: Summary, lines: [HistoryLine]) -> Details {
  for line in lines {
    if line.at >= at and line.change is :revised(was, _) { return was.details }
  }

  summary.details
}

fn listed(details: Details, meals: Meals?) -> Text? {
  if details.has_one_meal() { none } else { meal_words.listed(details, try meals) }
}

fn passing(stage: Stage, details: Details) -> Happening {
  Happening {
    at: stage.checkpoint.at,
    when: "{locale.date(stage.checkpoint.day)}, end of day",
    text: "A checkpoint passed at {wording.guests(stage.standing.count)}",
    meals: listed(details, stage.standing.meals()),
    billed: stage.standing.billed(),
  }
}

fn deeds(summary: Summary, lines: [HistoryLine]) -> List<Happening> {
  var details = details_before(Moment.epoch(), summary, lines)
  var happenings = List<Happening>()
  for i, line in lines {
    if line.change is :revised(_, saved) { details = copy saved.details }
    (had, left) = (lines[max(0, i - 1)].standing.meals(), line.standing.meals())
    moves_meals = details.other_meals.any(it => had.number(it.id) != left.number(it.id))
    happenings.push(Happening {
      at: line.at,
      when: locale.date_time(line.at, zone: summary.details.zone),
      text: "{line.by} {deed(line, had.count, moves_meals)}",
      meals: listed(details, line.change.meals(line.standing, line.requested)),
      note: line.note,
      billed: line.standing.billed(),
    })
  }

  happenings
}

fn deed(line: HistoryLine, old_count: Int, moves_meals: Bool) -> Text {
  count = line.standing.count
  match line.change {
    :booked => "booked the event for {wording.guests(count)}"
    :counted(was) if was == count and moves_meals => "changed the meals for {wording.guests(count)}"
    :counted(was) if was == count => "confirmed {wording.guests(count)}"
    :counted(was) => "changed the count from {was.with_commas()} to {count.with_commas()}"
    :asked(guests) => "asked {wording.request(guests, count)}"
    :withdrew(guests) => "withdrew the request {wording.request(guests, count)}"
    :accepted => "accepted the request {wording.request(count, old_count)}, with at least {line.standing.floor.with_commas()} to be billed"
    :declined(guests) => "declined the request {wording.request(guests, count)}"
    :revised(was, saved) => "changed {differences(was, saved).join(", and ")}"
    :canceled => "canceled the event"
  }
}

fn differences(was: Terms, saved: Terms) -> List<Text> {
  old_parts = parts(was)
  var changes = List<Text>()
  for i, (name, text) in parts(saved) {
    if text != old_parts[i].1 { changes.push("the {name} from {old_parts[i].1} to {text}") }
  }

  changes + menu_differences(was.details, saved.details)
}

// The main meal's price is one of the `parts`.
fn menu_differences(was: Details, saved: Details) -> List<Text> {
  var changes = List<Text>()
  if saved.main_meal != was.main_meal {
    changes.push("the main meal from “{was.main_meal}” to “{saved.main_meal}”")
  }

  for had in was.other_meals {
    kept = saved.other_meal(had.id) else {
      changes.push("the menu to remove {had.name}")
      continue
    }

    if kept.name != had.name { changes.push("the meal “{had.name}” to “{kept.name}”") }
    (old_price, price) = (wording.money(was, had.price), wording.money(saved, kept.price))
    if price != old_price {
      changes.push("the price of {kept.name} from {old_price} to {price}")
    }
  }

  (old_ids, ids) = (was.other_meals.map(it => it.id), saved.other_meals.map(it => it.id))
  for added in saved.other_meals.filter(it => not old_ids.has(it.id)) {
    changes.push("the menu to add {added.name} at {wording.money(saved, added.price)}")
  }

  if ids.filter(id => old_ids.has(id)) != old_ids.filter(id => ids.has(id)) {
    changes.push("the order of the meals")
  }

  changes
}

// Terms are compared by these words, so no two values may be worded alike.
fn parts(terms: Terms) -> List<(Text, Text)> {
  details = terms.details
  limits = terms.checkpoints.map(it => "{locale.date(it.day)} ({wording.exact_leeway(it.limit)})")
  price_name = if details.has_one_meal() { "price" } else { "price of {details.main_meal}" }
  [
    ("name", "“{details.title}”"),
    ("venue", "“{details.venue}”"),
    ("start", wording.start(details)),
    ("time zone", wording.zone_name(details.zone)),
    (price_name, wording.money(details, details.price)),
    ("coming checkpoints", if limits.is_empty() { "none" } else { limits.join("; ") }),
  ]
}
