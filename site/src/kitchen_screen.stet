// The kitchen's sheet for seven days, to read on a phone or to print.
import fields
import locale
import time
import extra/data_table
import ../../src/account
import ../../src/kitchen { KitchenDay, Service }
import ./layout { Shell }
import ./page_clock
import ./wording

view KitchenScreen(edit from: time.Date? = none) at "/kitchen" in Shell {
  live is_staff = await Server.account.is_staff()

  <title>"Kitchen sheet"</title>
  if @is_staff {
    <Sheet from={edit @from}/>
  } else {
    <h1>"The kitchen sheet is only for your caterer."</h1>
  }
}

// Only the device knows which day is today, so the screen can't await this query.
view Sheet(edit from: time.Date?) {
  live first_day = @from else page_clock.today("")
  live sheet = Server.kitchen.sheet(@first_day)

  <header>
    <hgroup>
      <h1>"Kitchen sheet"</h1>
      <p>"Seven days from {locale.date(@first_day, :full)}"</p>
    </hgroup>
    <div class="row picker">
      <input type="date" aria-label="First day" value={@first_day} on.change={@from = value}/>
      <button on.click={@from = none}>"Today"</button>
    </div>
  </header>
  if @sheet is some(days) {
    for day in days { <Day day={day}/> }
  } else if @sheet.failure is some(error) {
    <p class="alert danger">{error.message}</p>
  } else {
    <p class="muted" role="status">"Loading…"</p>
  }
}

view Day(day: KitchenDay) {
  <section class="day">
    <h2>{locale.date(day.day, :full)}</h2>
    if day.services.is_empty() {
      <p class="muted">"No events"</p>
    } else {
      <ul class="totals">
        <li>
          <strong>"{day.totals.sum(it => it.guests).with_noun("meal", "meals")} in all"</strong>
        </li>
        for total in day.totals { <li>"{total.guests.with_commas()} {total.name}"</li> }
      </ul>
      <Services day={day}/>
    }
  </section>
}

data Row { id: Text, time: Text, title: Text, venue: Text, place: Int }
Row is fields.Fields

view Services(day: KitchenDay) {
  live rows = List.filled_by(day.services.size, place => {
    Service { id, title, venue, start_time, .. } = day.services[place]
    Row { id, time: locale.time(start_time), title, venue, place }
  })

  live columns = [
    data_table.column("title", "Event", sortable: false, cell_class: "wrap"),
    data_table.column("time", "Time", sortable: false),
    data_table.column("venue", "Venue", sortable: false, cell_class: "wrap"),
    data_table.column("meals", "Meals", cell_class: "wrap", has_data: false),
  ]
  live table = data_table.table(@rows, row => row.id, @columns, is_paged: false)

  <data_table.Table table={@table} label="Events on {wording.day(day.day)}">
    view cell(row, field) {
      service = day.services.get(row.place) else return
      match field {
        "title" => {
          <a href="/events/{row.id}">{row.title}</a>
          if service.has_request { " " <span class="badge asking">"Request waiting"</span> }
        }
        "time" => {
          "{row.time} " <small class="muted">{wording.zone_name(service.zone)}</small>
        }
        "venue" => "{row.venue}"
        else => <Dishes service={service}/>
      }
    }
  </data_table.Table>
}

view Dishes(service: Service) {
  <ul class="dishes">
    for dish in service.dishes key dish.name {
      <li>
        <strong>{dish.guests.with_commas()}</strong>
        " {dish.name}"
        if dish.cap is some(cap) { " " <small class="muted">"(cap {cap.with_commas()})"</small> }
      </li>
    }
  </ul>
}
