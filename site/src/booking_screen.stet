// Where the caterer books an event.
import drafts
import editing { Draft }
import locale
import router
import ../../share/details { Currency }
import ../../src/account
import ../../src/bookings { Booking }
import ../../src/events
import ./layout { Field, Shell }
import ./terms_fields { TermsFields }

view BookingScreen() at "/book" in Shell {
  live is_staff = await Server.account.is_staff()
  live summaries = await Server.events.list()
  live usual_currency = @summaries.last()?.details.currency else Currency.usd

  <title>"Book an event"</title>
  if @is_staff {
    <BookingForm currency={@usual_currency}/>
  } else {
    <h1>"Only your caterer can book an event."</h1>
  }
}

view BookingForm(currency: Currency) {
  live own_zone = locale.zone_name() else "UTC"
  var draft = Draft<Booking>.blank().preset((edit new) => {
    new.terms.details.zone.set(@own_zone)
    new.terms.details.currency.set(currency)
  })

  <form
    class="long-form"
    edits={edit @draft}
    key={1}
    on.submit={
      id = await Server.bookings.book(form)
      router.push("/events/{id}")
    }
  >
    <h1>"Book an event"</h1>
    <drafts.Autosave name="booking"/>
    <div class="card stack">
      <h2>"The host"</h2>
      <div class="fields">
        <Field label="Host's name" value={edit @draft.host_name} required autocomplete="off"/>
        <Field
          label="Host's email"
          type="email"
          value={edit @draft.host_email}
          required
          autocomplete="off"
        />
        <Field label="Guests expected" inputmode="numeric" value={edit @draft.guests} required/>
      </div>
      <p class="muted">"If that address has no account yet, we'll email an invitation."</p>
    </div>
    <TermsFields terms={edit @draft.terms} first_template={:standard}/>
    <footer>
      <button
        type="button"
        on.click={
          form.reset()
          router.push("/")
        }
      >
        "Cancel"
      </button>
      <button class="primary">"Book event"</button>
    </footer>
  </form>
}
