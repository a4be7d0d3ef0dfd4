# Notes

## Open questions
Please settle the first four before a release. Each is a harm that the rules allow today.

- **May the caterer change the price once a checkpoint has passed?** Today they can, without the host's
  consent. An hour before a wedding that's fixed at 100 guests, $42.50 can become $425, and the host
  can't get out of $42,500. They can also add a checkpoint for tonight that allows no change. We could
  freeze the price at the first checkpoint, and require some days' notice of a new one.
- **Does an accepted request raise the least that's billed?** We say no, until the next checkpoint
  measures from it. So after the last one, a host who is fixed at 100 can be granted 300, drop back a
  minute before the start, and pay for 100. We could apply the latest limit to the accepted count.
- **Do checkpoints bind a host who has never signed in?** Today they do, from the caterer's own number.
  An invitation lasts a week. After that the host is still sent reminders, but can't join or reset a
  password until they're invited again. We could send a new invitation with each reminder.
- **What if the server's clock is set back?** Today the app follows it. An event that's over then
  reopens, and its host can lower a final bill of 100 to 5. We could save each checkpoint and start as
  it passes, but then a clock that jumped ahead by mistake would close events for good.
- **What if a count is below the range when the next checkpoint passes?** The brief measures each
  limit from the saved count, and also says that a drop never lowers the number billed. We keep both.
  Say the range is 80 to 120, the host drops to 50, and a 10% checkpoint passes. They're still billed
  for 80, and have to ask for more than 55, since the kitchen has planned on 50. Should they be free
  to go back up to the 80 that they pay for?
- **Does an earlier checkpoint still count after a later one?** We say yes, so the range only narrows.
  A host who has gone from 100 to the top of 80 to 120 gets 108 to 120 from a 10% checkpoint, and not
  108 to 132.
- **Should a request also take the count to the top of the range?** We say no. A host with 100 guests
  and a range up to 120, who asks for 140, is measured from 100 if a checkpoint passes before the answer.
- **Should postponing an event reopen its range?** We say no, so one that's fixed at 100 stays fixed
  even if it's put off for a year. The caterer has to cancel it and book it again.
- **Can a mistake be put right after the start?** We say no. An event that's moved to today by a slip,
  or called off but never canceled here, stays billed.
- **Should strangers be able to join?** Today they can, though booking invites a host anyway. They see
  nothing, but the store keeps about 400 bytes for each of their refused saves, up to 100,000 a day for
  each account. Setting `anyone_may_join` to false in share/joining.stet would close that.
- **What does a canceled event cost?** The brief doesn't say. The app keeps the number that would have
  been billed when it was canceled, and leaves the fee to the caterer.

## Rules that always hold
A *host* is a client. The *caterer* is anyone on the staff, or an admin. One server is one business.

**Who may do what**
- A host sees and changes only their own events. Someone else's looks as if it doesn't exist.
- The caterer sees every event. Only they book, edit, cancel or delete one, or answer a request.
- Only its host moves an event's count. All that the caterer can do to it is accept the very number
  that the host asked for.
- Nobody answers their own request. A host who joins the staff is still just the host of their events.
- An event keeps its host.

**The count and the bill**
- Each limit is measured from the count saved before its checkpoint, so small changes can't creep
  past it.
- The range never widens, except that an accepted request lifts its top to the accepted count.
- A count within the range is saved at once. A rise beyond it becomes a request, and changes neither
  the meals nor the bill until it's accepted.
- A request waits until it's answered, withdrawn or replaced, or the event begins or is canceled. A new
  booking has none.
- Dropping below the range lowers the meals prepared, but never the number billed. That's the count,
  or the bottom of the range if that's higher.

**The record**
- A checkpoint that has passed can't be changed or removed, and none can be added in the past.
- An event's start can't be set in the past, or before one of its checkpoints. If it begins at midnight,
  a checkpoint on its eve passes as it begins.
- Nothing about an event changes once it has begun or been canceled.
- Every change is in the event's history, with who made it, when, and just what it did. That's never
  rewritten. Only a canceled event can be deleted, and its history goes with it.

## Other rules
- Until its first checkpoint, a count moves freely. It's from 0 to 100,000.
- An event starts on a whole minute.
- A checkpoint takes effect at the midnight that ends its day, in the event's time zone.
- An event has up to six checkpoints, each on its own day, before the day of the event.
- A limit is a percentage or a number of guests. A percentage is rounded down to whole guests.
- An event has at most one request waiting. Any new number from the host replaces it. One that's
  unanswered when the event begins lapses.
- A host who has made 50 changes to an event in 24 hours has to wait ten minutes before each new number.
- The caterer can change an event's details, its price and its coming checkpoints without the host's
  consent. The history shows the host what changed.
- A booking for an address that has an account keeps that account's name. If its invitation hasn't
  been used, the booking renames it and sends a new link, which ends the old one.
- A request is mailed to all the staff. A host is mailed a booking, an answer, an edit or a
  cancellation, once they've accepted their invitation.
- A host is reminded by mail two days before each checkpoint, or at once if it's set later than that.
- Mail waits for up to three days if the relay is down. It's dropped if its reader may no longer see
  the event, or if it's a reminder of a checkpoint that has gone.
- A booking or an edit that's half entered stays on that device until it's saved or canceled, or its
  author signs out.
