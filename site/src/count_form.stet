// Where a host updates their count and meals, and is told what they will do before sending them.
import calls
import icons { Icon }
import widgets/toasts
import ../../share/bill { Bill }
import ../../share/details { Meal, main_id }
import ../../share/history { Note }
import ../../share/meals { Meals, chosen, too_many }
import ../../share/order { Order }
import ../../share/range { Guests }
import ../../share/request_words
import ../../share/summary { Summary }
import ../../src/counts { Receipt }
import ./typing { Typing }
import ./wording

pub view CountForm(summary: Summary, edit typing: Typing) {
  live standing = summary.position.standing
  live decision = calls.deciding_on(summary.position)
  live order = summary.order()
  live start = summary.position.asked_or_saved()
  var typed_note = ""

  live choices = @typing.choices(summary.details)
  live wanted = if @typing.count is some(count)
      and @choices is some(choices)
      and chosen(choices) <= count {
    some(Meals { count, choices })
  } else {
    none
  }

  live is_request = @wanted is some(wanted) and not @order.allows(wanted)

  task follow_start {
    restart on @start

    @typing.follow(@start)
  }

  fn step(by: Int) {
    if Guests.of((@typing.count else @start.count) + by) is some(guests) { @typing.count = guests }
  }

  fn send(guests: Guests, note: Note) {
    entered = @choices else fail calls.invalid(not_a_number)
    receipt = await Server.counts.submit(@decision.seen, guests, note, entered)
    @typing = Typing(@start)
    toasts.show(confirmation(receipt, @standing.count), kind: :success)
  }

  <form
    class="card"
    on.submit={
      await send(form)
      @typed_note = ""
    }
  >
    <h2>"How many are coming?"</h2>
    <div class="stepper">
      <button type="button" class="icon" aria-label="One fewer" on.click={step(-1)}>
        <Icon name={icons.minus}/>
      </button>
      <div>
        <input
          name="guests"
          aria-label="Guests"
          inputmode="numeric"
          value={edit @typing.count}
          required
        />
      </div>
      <button type="button" class="icon" aria-label="One more" on.click={step(1)}>
        <Icon name={icons.plus}/>
      </button>
    </div>
    if not @order.is_just_a_count() {
      <MealField order={@order} meal={summary.details.main()}>
        <output>{@wanted?.number(main_id).with_commas() else "–"}</output>
      </MealField>
    }
    for meal in summary.details.other_meals {
      <MealField order={@order} meal={meal}>
        <input
          aria-label="Guests having {meal.name}"
          inputmode="numeric"
          value={@typing.meal_text(meal.id)}
          on.input={@typing.by_meal[meal.id] = value}
        />
      </MealField>
    }
    <p
      class="effect"
      class.outside={@is_request or (@typing.count else 0) < @standing.floor}
      role="status"
    >
      if @wanted is some(wanted) {
        {effect(@order, wanted)}
      } else if @typing.count is none {
        "Enter a number of guests."
      } else if @choices is none {
        {not_a_number}
      } else {
        {too_many}
      }
    </p>
    <div>
      <label>
        "Note for your caterer (optional)" <input name="note" value={edit @typed_note}/>
      </label>
    </div>
    <button class="primary">
      if @is_request { "Send request" } else { "Save count" }
    </button>
    if summary.position.request is some(request) {
      <small class="muted">
        "This replaces your request {wording.request(request.guests, @standing.count)}."
      </small>
    }
  </form>
}

view MealField(order: Order, meal: Meal, children: view()) {
  <div class="choice">
    <span>
      {meal.name}
      if meal.id == main_id and not order.details.has_one_meal() { " (everyone else)" }
      <small>
        {wording.money(order.details, meal.price)}
        if order.cap(meal.id) is some(cap) { " · up to {cap.with_commas()}" }
      </small>
    </span>
    children()
  </div>
}

const not_a_number = "Enter a whole number of guests for each meal."

fn effect(order: Order, wanted: Meals) -> Text {
  (standing, guests, after) = (order.standing, wanted.count, order.after(wanted))
  (moved, owed) = (after.standing, Bill(after))
  bill = "billed for {wording.guests(moved.billed())} ({wording.amount(after)})"
  if not order.allows(wanted) and not order.is_just_a_count() {
    above_range = "The range ends at {standing.top().with_commas()}."
    reasons = request_words.reasons(order, wanted, above_range)
    least = wording.money(order.details, owed.least_amount)
    "{reasons} That needs your caterer's approval. If they accept, you'll be {bill}, and for at least {wording.guests(moved.floor)} and at least {least} even if your count drops."
  } else if guests > standing.top() {
    "More than {standing.top().with_commas()} needs your caterer's approval. If they accept, you'll be {bill}, and for at least {moved.floor.with_commas()} even if your count drops."
  } else if guests < standing.floor {
    reason = if standing.floor <= standing.top() {
      "That's below the range."
    } else if order.passed.any(it => it.standing.floor == standing.floor and it.gives_floor()) {
      "An earlier checkpoint set your minimum."
    } else {
      "An accepted request set your minimum."
    }

    "{reason} We'll prepare {guests.with_noun("meal", "meals")}, but you'll still be {bill}."
  } else if owed.shortfall() > 0 {
    "These meals come to {wording.money(order.details, owed.meals)}, which is below your least amount, so you'll be {bill}."
  } else {
    "At this count, you'll be {bill}."
  }
}

fn confirmation(receipt: Receipt, count: Guests) -> Text {
  match receipt.change {
    :asked(guests) => "Your request {wording.request(guests, count)} has been sent."
    else => "Saved. You're billed for {wording.guests(receipt.billed)} today."
  }
}
