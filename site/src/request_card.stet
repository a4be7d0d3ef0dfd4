// A request that's waiting, with what its reader can do about it.
import calls
import locale
import widgets/dialog
import ../../share/bill { Bill }
import ../../share/meal_words
import ../../share/request_words { is_about_meals }
import ../../share/summary { Request, Summary }
import ../../src/requests
import ./layout { Field }
import ./wording

// `children` is drawn above the request, to say which event it's for.
pub view RequestCard(summary: Summary, request: Request, children: view()) {
  live decision = calls.deciding_on(summary.position)
  live title = summary.details.title
  live is_for_meals = is_about_meals(request.guests, summary.position.standing.count)
  live accept_label = if @is_for_meals { "Accept meals" } else { "Accept {request.guests}" }
  var is_declining = false

  <div class="request">
    <div>
      children()
      <h3>{headline(summary, request)}</h3>
      if not request.note.is_blank() { <q>{request.note}</q> }
      if summary.order().is_just_a_count() {
        <p>{consequence(summary, request)}</p>
      } else {
        <p><strong>{meal_words.listed(summary.details, request.meals())}</strong></p>
        <p>{consequence_of_meals(summary, request)}</p>
      }
      <p>{commitment(summary, request)}</p>
      <small class="muted">"Sent {locale.date_time(request.at, zone: summary.details.zone)}"</small>
    </div>
    if summary.side is :host {
      <button on.click={await Server.requests.withdraw(@decision.seen)}>"Withdraw request"</button>
    } else {
      <button aria-label="Decline for {@title}" on.click={@is_declining = true}>"Decline"</button>
      <button
        class="primary"
        aria-label="{@accept_label} for {@title}"
        on.click={await Server.requests.accept(@decision.seen)}
      >
        {@accept_label}
      </button>
    }
    if @is_declining {
      <dialog.Dialog aria-label="Decline this request?" on.close={@is_declining = false}>
        <form on.submit={await Server.requests.decline(@decision.seen, form)}>
          <h2>
            if @is_for_meals {
              "Decline the request to change meals?"
            } else {
              "Decline {wording.guests(request.guests)}?"
            }
          </h2>
          <Field label="Reason for {summary.host} (optional)" name="note" autofocus/>
          <footer>
            <button type="button" on.click={@is_declining = false}>"Back"</button>
            <button class="danger">"Decline request"</button>
          </footer>
        </form>
      </dialog.Dialog>
    }
  </div>
}

fn headline(summary: Summary, request: Request) -> Text {
  count = summary.position.standing.count
  match summary.side {
    :host => "Your request {wording.request(request.guests, count)} is with your caterer"
    :caterer if is_about_meals(request.guests, count) =>
      "{summary.host} has sent a request to change meals"
    :caterer => "{summary.host} asks for {wording.guests(request.guests)}"
  }
}

fn consequence(summary: Summary, request: Request) -> Text {
  standing = summary.position.standing
  beyond = (request.guests - standing.top()).with_commas()
  meals = (request.guests - standing.count).with_noun("meal", "meals")
  order = summary.order()
  cost = wording.money(
    summary.details,
    Bill(order.granting(request.meals())).amount() - Bill(order).amount(),
  )
  "That's {beyond} above the range, and would add {meals} and {cost}. Until it's accepted, the count stays at {standing.count.with_commas()}."
}

// Such a request may be within the range, and may lower the count or the amount.
fn consequence_of_meals(summary: Summary, request: Request) -> Text {
  order = summary.order()
  beyond = (request.guests - order.standing.top()).with_commas()
  reasons = request_words.reasons(order, request.meals(), "That's {beyond} above the range.")
  amount = wording.amount(order.granting(request.meals()))
  "{reasons} The amount would be {amount}, and is {wording.amount(order)} now. Until it's accepted, the count and the meals stay as they are."
}

fn commitment(summary: Summary, request: Request) -> Text {
  granted = summary.order().granting(request.meals())
  var least = wording.guests(granted.standing.floor)
  if not summary.details.has_one_meal() {
    least.add(" and at least {wording.money(summary.details, Bill(granted).least_amount)}")
  }

  "If it's accepted, at least {least} will be billed, even if the count drops."
}
