// What the caterer sees first: the week ahead, the requests to answer, and every event.
import icons { Icon }
import widgets/tabs
import ../../share/summary { Status, Summary }
import ./event_table { EventTable }
import ./page_clock
import ./request_card { RequestCard }
import ./wording

const week = 168h

table tab_name(status: Status) -> Str {
  :open     => "Upcoming"
  :begun    => "Past"
  :canceled => "Canceled"
}

pub view Dashboard(summaries: List<Summary>) {
  live upcoming = summaries.filter(it => it.status is :open)
  live this_week = @upcoming.filter(it => it.starts <= page_clock.now + week)
  live asking = @upcoming.filter(it => it.position.request is not none)
  var shown = Status.open

  <header>
    <h1>"Events"</h1>
    <a class="button primary" href="/book"><Icon name={icons.plus}/>"Book an event"</a>
  </header>
  <dl class="stats">
    <div><dt>"Events in the next 7 days"</dt><dd>{@this_week.size}</dd></div>
    <div>
      <dt>"Meals in the next 7 days"</dt>
      <dd>{@this_week.sum(it => it.position.standing.count).with_commas()}</dd>
    </div>
    <div><dt>"Requests to answer"</dt><dd>{@asking.count(it => it.side is :caterer)}</dd></div>
  </dl>
  for summary in @asking {
    request = summary.position.request else continue
    <RequestCard summary={summary} request={request}>
      <p>
        <a href="/events/{summary.id}">{summary.details.title}</a>
        <span class="muted">" · {wording.start(summary.details)}"</span>
      </p>
    </RequestCard>
  }
  <div class="stack listing">
    <tabs.Tabs
      id="events"
      aria-label="Events"
      items={Status.all}
      selected={@shown}
      on.select={@shown = value}
    >
      view label(status) { {tab_name(status)} }
    </tabs.Tabs>
    <tabs.Panel id="events">
      <EventTable
        key={@shown}
        status={@shown}
        summaries={summaries.filter(it => it.status == @shown)}
      />
    </tabs.Panel>
  </div>
}
