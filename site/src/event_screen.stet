// One event, as its host and the caterer both see it.
import ../../share/summary { Summary }
import ../../src/events
import ./bill_table { BillTable }
import ./checkpoint_table { CheckpointTable }
import ./count_form { CountForm }
import ./event_actions { EventActions }
import ./history_list { HistoryList }
import ./layout { Shell }
import ./range_chart { RangeChart }
import ./request_card { RequestCard }
import ./tally { Tally }
import ./typing { Typing }
import ./wording

view EventScreen(id: Text) at "/events/{id}" in Shell {
  live summary = await Server.events.one(id)
  live lines = await Server.events.history(id)
  live count = @summary.position.standing.count
  live may_count = @summary.side is :host and @summary.status is :open
  var typing = Typing(@summary.position.asked_or_saved())

  // No checkpoint measures from a request, so the chart only looks ahead from a new number.
  live supposed = if @may_count { @typing.new_count() else @count } else { @count }

  <title>"{@summary.details.title} · Head Count"</title>
  <header>
    <Heading summary={@summary}/>
    if @summary.side is :caterer { <EventActions summary={@summary}/> }
  </header>
  <div class="pinned"><Tally summary={@summary}/></div>
  match @summary.status {
    :open => {}
    :begun => <p class="alert">
      "The count closed when the event began, so these numbers are final."
    </p>
    :canceled => <p class="alert danger">"This event has been canceled."</p>
  }
  if @summary.position.request is some(request) {
    <RequestCard summary={@summary} request={request}/>
  }
  <div class="overview">
    if @may_count {
      <div class="entry"><CountForm summary={@summary} typing={edit @typing}/></div>
    }
    <div class="drawing">
      <h2>"How the range narrows"</h2>
      if not @summary.upcoming.is_empty() {
        <p class="muted">"The dashed part shows what's ahead with {wording.guests(@supposed)}."</p>
      }
      <RangeChart summary={@summary} lines={@lines} supposed={@supposed}/>
    </div>
  </div>
  if not @summary.details.has_one_meal() {
    <section class="bill">
      <h2>"Meals"</h2>
      <BillTable order={@summary.order()}/>
    </section>
  }
  <div class="columns">
    <section>
      <h2>"Checkpoints"</h2>
      <CheckpointTable summary={@summary}/>
    </section>
    <section>
      <h2>"History"</h2>
      <HistoryList summary={@summary} lines={@lines}/>
    </section>
  </div>
}

view Heading(summary: Summary) {
  <hgroup>
    <h1>{summary.details.title}</h1>
    <p>
      {wording.start(summary.details)}
      if not summary.details.venue.is_blank() { " · {summary.details.venue}" }
      if summary.side is :caterer { " · Hosted by {summary.host}" }
    </p>
  </hgroup>
}
