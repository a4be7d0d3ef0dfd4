# Notes

## Open questions
The rules allow each of these today.

- **Should an event with no checkpoints have its price fixed too?** None ever passes, so $42.50 can
  still become $425 on the day. The caterer can also get there by removing them all before the first
  one passes. We could treat the start as a checkpoint for this.
- **Does bringing the start forward need notice?** An edit can remove the coming checkpoints and move
  the event to tonight, which makes the count final then.
- **May a checkpoint that's near excuse a second one?** With 10% due tonight, an edit may add 10% for
  tomorrow night. A host who goes from 100 to 110 in between is then billed for at least 99, and not 90.

## Rules that always hold
A *host* is a client. The *caterer* is anyone on the staff, or an admin. One server is one business.

**Who may do what**
- A host sees and changes only their own events. Someone else's looks as if it doesn't exist.
- The caterer sees every event. Only they book, edit, cancel or delete one, or answer a request.
- Only its host moves an event's count. All that the caterer can do to it is accept the very number
  that the host asked for.
- Nobody answers their own request. A host who joins the staff is still just the host of their events.
- An event keeps its host.
- Only someone who has been invited can join.

**The count and the bill**
- Each limit is measured from the count saved before its checkpoint, so small changes can't creep
  past it. That's so even for a count below the range: a host who drops to 50 from a range of 80 to
  120 is still billed for 80 after a 10% checkpoint, and has to ask for more than 55.
- Earlier checkpoints still count, and postponing an event doesn't reopen its range. Its top rises
  only when a request is accepted, and then to the accepted count.
- Accepting raises the bottom of the range by as many guests as it raises the top, but not above the
  accepted count. A bottom that's already above that count stays.
- Only a checkpoint or an accepted request raises the least billed, and never to more than the count
  that it leaves. Nothing lowers it.
- A count within the range is saved at once. A rise beyond it becomes a request, and changes neither
  the meals nor the bill until it's accepted. Nor does a checkpoint measure from it.
- A request waits until it's answered, withdrawn or replaced, or the event begins or is canceled. A new
  booking has none.
- Dropping below the range lowers the meals prepared, but never the number billed. That's the count,
  or the bottom of the range if that's higher.

**The price and the checkpoints**
- An event's agreed price and currency start as those of its booking. An edit sets them anew only if
  no checkpoint has passed and it leaves none less than 48 hours away.
- Any other edit may set any price up to the agreed one, in the agreed currency, so a discount can be
  given and taken back. Otherwise it's refused, with a message that gives the agreed price.
- Once a checkpoint has passed, the agreed price and currency never change, and no guest is billed at
  more.
- No edit gives a host an earlier or stricter checkpoint at less than 48 hours' notice. It may leave
  one that near only if the event already had a coming one at least as strict: no later, and either
  allowing no change, or with no larger a fall and no larger a rise in the same unit. This goes by
  their moments, so a new time zone counts. A refusal names the checkpoint's day.
- A new booking may have a checkpoint tonight.

**The record**
- A checkpoint that has passed can't be changed or removed, and none can be added in the past.
- An event's start can't be set in the past, or before one of its checkpoints. If it begins at midnight,
  a checkpoint on its eve passes as it begins.
- Nothing about an event changes once it has begun or been canceled, even to put a mistake right.
- Every change is in the event's history, with who made it, when, and just what it did. That's never
  rewritten. Only a canceled event can be deleted, and its history goes with it.

## Other rules
- Until its first checkpoint, a count moves freely. It's from 0 to 100,000.
- An event starts on a whole minute.
- The app follows the server's clock, even if that's set back.
- A checkpoint takes effect at the midnight that ends its day, in the event's time zone.
- An event has up to six checkpoints, each on its own day, before the day of the event.
- A limit is a percentage or a number of guests. A percentage is rounded down to whole guests.
- An event has at most one request waiting. Any new number from the host replaces it. One that's
  unanswered when the event begins lapses.
- A host who has made 50 changes to an event in 24 hours has to wait ten minutes before each new number.
- The host sees what the least billed would become before sending a request, and both sides see it
  while the request waits, by the range as it then stands. Once it's accepted, the chart, the history
  and the host's mail give it.
- A request that an earlier release accepted keeps the range that it left. For an event that such a
  release saved, the price and currency that it was left with are the agreed ones.
- Within the rules above, the caterer edits an event without the host's consent. The history shows the
  host what changed. A refused edit saves nothing, and the form keeps what was typed.
- A canceled event keeps the number that was billable when it was canceled. Its fee is left to the
  caterer.
- A booking for an address that has an account keeps that account's name. If its invitation hasn't
  been used, the booking renames it and sends a new link, which ends the old one.
- A request is mailed to all the staff. A host is mailed a booking, an answer, an edit or a
  cancellation, once they've accepted their invitation.
- A host is reminded by mail two days before each checkpoint, or at once if it's set later than that.
- Checkpoints bind a host who hasn't joined. Each reminder is followed by a new invitation for them,
  which ends the one before, and keeps any role that they've been given. A disabled host is sent neither.
- Mail waits for up to three days if the relay is down. It's dropped if its reader may no longer see
  the event, or if it's a reminder of a checkpoint that has gone.
- The chart moves a label to keep it clear of the lines. Today's range and a waiting request are always
  labeled, and any other number is left out if there's no room for it.
- A booking or an edit that's half entered stays on that device until it's saved or canceled, or its
  author signs out.
