// A request that's waiting, with what its reader can do about it.
import calls
import locale
import widgets/dialog
import ../../share/bill { Bill }
import ../../share/summary { Request, Summary }
import ../../src/requests
import ./layout { Field }
import ./wording

// `children` is drawn above the request, to say which event it's for.
pub view RequestCard(summary: Summary, request: Request, children: view()) {
  live decision = calls.deciding_on(summary.position)
  live title = summary.details.title
  var is_declining = false

  <div class="request">
    <div>
      children()
      <h3>{headline(summary, request)}</h3>
      if not request.note.is_blank() { <q>{request.note}</q> }
      <p>{consequence(summary, request)}</p>
      <p>{commitment(summary, request)}</p>
      <small class="muted">"Sent {locale.date_time(request.at, zone: summary.details.zone)}"</small>
    </div>
    if summary.side is :host {
      <button on.click={await Server.requests.withdraw(@decision.seen)}>"Withdraw request"</button>
    } else {
      <button aria-label="Decline for {@title}" on.click={@is_declining = true}>"Decline"</button>
      <button
        class="primary"
        aria-label="Accept {request.guests} for {@title}"
        on.click={await Server.requests.accept(@decision.seen)}
      >
        "Accept {request.guests}"
      </button>
    }
    if @is_declining {
      <dialog.Dialog aria-label="Decline this request?" on.close={@is_declining = false}>
        <form on.submit={await Server.requests.decline(@decision.seen, form)}>
          <h2>"Decline {wording.guests(request.guests)}?"</h2>
          <Field label="Reason for {summary.host} (optional)" name="note" autofocus/>
          <footer>
            <button type="button" on.click={@is_declining = false}>"Back"</button>
            <button class="danger">"Decline request"</button>
          </footer>
        </form>
      </dialog.Dialog>
    }
  </div>
}

fn headline(summary: Summary, request: Request) -> Text {
  match summary.side {
    :host => "Your request for {wording.guests(request.guests)} is with your caterer"
    :caterer => "{summary.host} asks for {wording.guests(request.guests)}"
  }
}

fn consequence(summary: Summary, request: Request) -> Text {
  standing = summary.position.standing
  beyond = (request.guests - standing.top()).with_commas()
  meals = (request.guests - standing.count).with_noun("meal", "meals")
  order = summary.order()
  cost = wording.money(summary.details, Bill(order.granting(request.meals())).amount() - Bill(order).amount())
  "That's {beyond} above the range, and would add {meals} and {cost}. Until it's accepted, the count stays at {standing.count.with_commas()}."
}

fn commitment(summary: Summary, request: Request) -> Text {
  least = summary.position.standing.with_count(request.guests).floor
  "If it's accepted, at least {wording.guests(least)} will be billed, even if the count drops."
}
