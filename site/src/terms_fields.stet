// The fields that the forms for booking and for editing an event share.
import editing { Draft }
import icons { Icon }
import text_search
import widgets/combobox { Combobox }
import ../../share/details { Currency, Details, Meal, max_meals }
import ../../share/terms { Filling, Planned, Terms, max_checkpoints }
import ../../src/bookings
import ./layout { Field }
import ./page_clock
import ./templates { Template }
import ./wording

// While a template is chosen, the checkpoints follow the event's date. Editing one lets go of it.
pub view TermsFields(edit terms: Draft<Terms>, first_template: Template? = none) {
  live template = followed(@terms.filling.value(), @terms.checkpoints.value(), first_template)

  fn fill_in(choice: Template) {
    (event_day, today) = (@terms.details.day.value(), page_clock.today(@terms.details.zone.text()))
    var rows = List<Planned>()
    for (day, limit) in choice.checkpoints(event_day, today) {
      rows.push(Planned { id: new_row_id(), day, limit })
    }

    @terms.checkpoints.set(rows)
    @terms.filling.set(Filling { template: choice.name, event_day, today })
  }

  fn add_checkpoint() { @terms.checkpoints.add().id.set(new_row_id()) }

  <DetailsFields
    details={edit @terms.details}
    on.move={if @template is some(chosen) { fill_in(chosen) }}
  />
  <MenuFields details={edit @terms.details}/>
  <div class="card stack">
    <div class="row">
      <h2>"Checkpoints"</h2>
      <div class="segmented end" role="group" aria-label="Templates">
        for choice in Template.all {
          <button type="button" aria-pressed={@template == choice} on.click={fill_in(choice)}>
            {choice.label}
          </button>
        }
      </div>
    </div>
    <p class="muted">
      "As each of these days ends, it limits how far the count may then fall or rise from where it stands."
    </p>
    for i, planned in @terms.checkpoints {
      <CheckpointFields
        planned={edit @terms.checkpoints[i]}
        number={i + 1}
        on.remove={_ = @terms.checkpoints.remove(i)}
      />
    }
    if @terms.checkpoints.is_empty() {
      <p class="alert">
        if @terms.details.day.value() is none {
          "Choose the event's date, and a template will fill these in."
        } else {
          "With no checkpoints to come, the range won't narrow."
        }
      </p>
    }
    if @terms.checkpoints.size < max_checkpoints {
      <div>
        <button type="button" on.click={add_checkpoint()}>
          <Icon name={icons.plus}/>"Add a checkpoint"
        </button>
      </div>
    }
  </div>
}

// A template is followed for as long as the rows are those that it filled in.
fn followed(filling: Filling?, rows: List<Planned>?, first: Template?) -> Template? {
  shown = (try rows).map(it => (it.day, it.limit))
  last = filling else return if shown.is_empty() { first } else { none }
  template = try Template.from_name(last.template)
  if shown == template.checkpoints(last.event_day, last.today) { template } else { none }
}

// This is never 0, which is the main meal's.
fn new_row_id() -> Int { 1 + Random.below(1 << 50) }

// `on.move` says that the event's date has changed.
view DetailsFields(edit details: Draft<Details>, on.move) {
  <div class="card stack">
    <h2>"The event"</h2>
    <div class="fields">
      <Field label="Event name" value={edit @details.title} required/>
      <Field label="Venue" value={edit @details.venue}/>
    </div>
    <div class="fields">
      <Field label="Date" type="date" value={edit @details.day} required on.change={on.move()}/>
      <Field label="Starts at" type="time" value={edit @details.start_time} required/>
      <ZoneField zone={edit @details.zone}/>
    </div>
  </div>
}

view MenuFields(edit details: Draft<Details>) {
  <div class="card stack">
    <h2>"The menu"</h2>
    <div class="fields">
      <Field label="Main meal" value={edit @details.main_meal} required/>
      <Field label="Price per guest" inputmode="decimal" value={edit @details.price} required/>
      <label>
        "Currency"
        <select value={edit @details.currency}>
          for currency in Currency.all { <option value={currency.name}>{currency.code}</option> }
        </select>
      </label>
    </div>
    for i, meal in @details.other_meals {
      <MealFields
        meal={edit @details.other_meals[i]}
        number={i + 2}
        on.remove={_ = @details.other_meals.remove(i)}
      />
    }
    <p class="muted">"Each guest has the main meal, unless the host chooses another for them."</p>
    if 1 + @details.other_meals.size < max_meals {
      <div>
        <button type="button" on.click={@details.other_meals.add().id.set(new_row_id())}>
          <Icon name={icons.plus}/>"Add a meal"
        </button>
      </div>
    }
  </div>
}

view MealFields(edit meal: Draft<Meal>, number: Int, on.remove) {
  <div class="meal">
    <Field label="Meal {number}" value={edit @meal.name} required/>
    <Field
      label="Price"
      aria-label="Price of meal {number}"
      inputmode="decimal"
      value={edit @meal.price}
      required
    />
    <button
      type="button"
      class="icon ghost"
      aria-label="Remove meal {number}"
      on.click={on.remove()}
    >
      <Icon name={icons.x}/>
    </button>
  </div>
}

view ZoneField(edit zone: Draft<Text>) {
  live names = Server.bookings.time_zones()
  live typed = wording.zone_name(@zone.text())
  live matches =
    (@names else []).filter(name => text_search.contains(wording.zone_name(name), @typed))

  <label>
    "Time zone"
    <Combobox
      aria-label="Time zone"
      text={@zone.text()}
      options={@matches}
      mode={:auto_highlight}
      required
      on.input={@zone.set(value)}
      on.pick={@zone.set(value)}
    >
      view row(name) { {name} }
    </Combobox>
  </label>
}

view CheckpointFields(edit planned: Draft<Planned>, number: Int, on.remove) {
  <div class="checkpoint">
    <Field
      label="End of"
      aria-label="Day of checkpoint {number}"
      type="date"
      value={edit @planned.day}
      required
    />
    <Field
      label="May fall"
      aria-label="Checkpoint {number} may fall"
      inputmode="numeric"
      value={edit @planned.limit.fall}
      required
    />
    <Field
      label="May rise"
      aria-label="Checkpoint {number} may rise"
      inputmode="numeric"
      value={edit @planned.limit.rise}
      required
    />
    <label>
      "Unit"
      <select aria-label="Unit of checkpoint {number}" value={edit @planned.limit.unit}>
        <option value="percent">"percent"</option>
        <option value="guests">"guests"</option>
      </select>
    </label>
    <button
      type="button"
      class="icon ghost"
      aria-label="Remove checkpoint {number}"
      on.click={on.remove()}
    >
      <Icon name={icons.x}/>
    </button>
  </div>
}
