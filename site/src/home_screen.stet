// The first screen, which is a host's own events, or the caterer's view of them all.
import icons { Icon }
import ../../share/summary { Summary }
import ../../src/account
import ../../src/events
import ./dashboard { Dashboard }
import ./layout { Shell }
import ./tally { Tally }
import ./wording

view HomeScreen() at "/" in Shell {
  live summaries = await Server.events.list()
  live is_staff = await Server.account.is_staff()

  if @is_staff { <Dashboard summaries={@summaries}/> } else { <HostEvents summaries={@summaries}/> }
}

view HostEvents(summaries: List<Summary>) {
  live open_first = summaries.sorted_by(it => it.status is not :open)

  <header><h1>"Your events"</h1></header>
  if summaries.is_empty() {
    <div class="empty">
      <Icon name={icons.calendar_days}/>
      <h2>"No events yet"</h2>
      <p>"When your caterer books one under your email address, it will be here."</p>
    </div>
  }
  for summary in @open_first { <HostEvent summary={summary}/> }
}

view HostEvent(summary: Summary) {
  <section>
    <header>
      <hgroup>
        <h2><a href="/events/{summary.id}">{summary.details.title}</a></h2>
        <p>{wording.start(summary.details)}</p>
      </hgroup>
      if wording.badge(summary) is some(asked) {
        <span class="badge asking">"You've asked {asked}"</span>
      }
      if summary.status is :open {
        <a class="button primary" href="/events/{summary.id}">"Update the count"</a>
      }
    </header>
    <Tally summary={summary}/>
  </section>
}
