// The first screen.
import ../../src/events
import ./layout { Shell }

view HomeScreen() at "/" in Shell {
  live summaries = await Server.events.list()

  <h1>"Your events"</h1>
  if @summaries.is_empty() { <p class="empty">"No events yet"</p> }
  <ul class="list">
    for summary in @summaries { <li>{summary.details.title}</li> }
  </ul>
}
