// Where a host updates their count, and is told what a number will do before they send it.
import calls
import icons { Icon }
import widgets/toasts
import ../../share/history { Note }
import ../../share/meals { Meals }
import ../../share/range { Guests }
import ../../share/summary { Summary }
import ../../src/counts { Receipt }
import ./wording

pub view CountForm(summary: Summary, edit typed: Guests?) {
  live standing = summary.position.standing
  live decision = calls.deciding_on(summary.position)
  live is_request = (@typed else 0) > @standing.top()
  var typed_note = ""

  fn step(by: Int) {
    if Guests.of((@typed else @standing.count) + by) is some(guests) { @typed = guests }
  }

  fn send(guests: Guests, note: Note) {
    receipt = await Server.counts.submit(@decision.seen, guests, note)
    if receipt.change is :asked(_) { @typed = @standing.count }
    toasts.show(confirmation(receipt), kind: :success)
  }

  <form
    class="card"
    on.submit={
      await send(form)
      @typed_note = ""
    }
  >
    <h2>"How many are coming?"</h2>
    <div class="stepper">
      <button type="button" class="icon" aria-label="One fewer" on.click={step(-1)}>
        <Icon name={icons.minus}/>
      </button>
      <div>
        <input name="guests" aria-label="Guests" inputmode="numeric" value={edit @typed} required/>
      </div>
      <button type="button" class="icon" aria-label="One more" on.click={step(1)}>
        <Icon name={icons.plus}/>
      </button>
    </div>
    <p
      class="effect"
      class.outside={@is_request or (@typed else 0) < @standing.floor}
      role="status"
    >
      if @typed is some(guests) { {effect(summary, guests)} } else { "Enter a number of guests." }
    </p>
    <div>
      <label>
        "Note for your caterer (optional)" <input name="note" value={edit @typed_note}/>
      </label>
    </div>
    <button class="primary">
      if @is_request { "Send request" } else { "Save count" }
    </button>
    if summary.position.request is some(request) {
      <small class="muted">
        "This replaces your request for {wording.guests(request.guests)}."
      </small>
    }
  </form>
}

fn effect(summary: Summary, guests: Guests) -> Text {
  standing = summary.position.standing
  moved = standing.with_count(guests)
  billed = moved.billed()
  bill = "billed for {wording.guests(billed)} ({wording.amount(summary.order().after(Meals { count: guests }))})"
  if guests > standing.top() {
    "More than {standing.top().with_commas()} needs your caterer's approval. If they accept, you'll be {bill}, and for at least {moved.floor.with_commas()} even if your count drops."
  } else if guests < standing.floor {
    reason = if standing.floor <= standing.top() {
      "That's below the range."
    } else if summary.passed.any(it => it.standing.floor == standing.floor and it.gives_floor()) {
      "An earlier checkpoint set your minimum."
    } else {
      "An accepted request set your minimum."
    }

    "{reason} We'll prepare {guests.with_noun("meal", "meals")}, but you'll still be {bill}."
  } else {
    "At this count, you'll be {bill}."
  }
}

fn confirmation(receipt: Receipt) -> Text {
  match receipt.change {
    :asked(guests) => "Your request for {wording.guests(guests)} has been sent."
    else => "Saved. You're billed for {wording.guests(receipt.billed)} today."
  }
}
