// The caterer's buttons at the top of an event's screen.
import calls
import router
import widgets/dialog
import ../../share/summary { Summary }
import ../../src/revisions

pub view EventActions(summary: Summary) {
  live decision = calls.deciding_on(summary.position)

  fn cancel() {
    is_sure = await dialog.confirm(
      "Cancel {summary.details.title}?",
      detail: "Its count will close at today's numbers. This can't be undone.",
      accept: "Yes, cancel it",
      decline: "Keep it",
      is_destructive: true,
    )
    if is_sure { await Server.revisions.cancel(@decision.seen) }
  }

  fn delete() {
    is_sure = await dialog.confirm(
      "Delete {summary.details.title}?",
      detail: "You and its host will lose its history for good.",
      accept: "Yes, delete it",
      decline: "Keep it",
      is_destructive: true,
    )
    if not is_sure { return }
    await Server.revisions.delete(summary.id)
    router.replace("/")
  }

  match summary.status {
    :open => {
      <button class="ghost" on.click={await cancel()}>"Cancel event"</button>
      <a class="button" href="/events/{summary.id}/edit">"Edit event"</a>
    }
    :begun => {}
    :canceled => <button on.click={await delete()}>"Delete event"</button>
  }
}
