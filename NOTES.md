# Notes

## Open questions
There are none.

## Rules that always hold
A *host* is a client. The *caterer* is anyone on the staff, or an admin. One server is one business.

**Who may do what**
- A host sees and changes only their own events, and an event keeps its host. Someone else's looks as
  if it doesn't exist.
- The caterer sees every event. Only they book, edit, cancel or delete one, answer a request, or get
  the kitchen sheet.
- Only its host moves an event's count or chooses its meals. All that the caterer can do to them is
  accept the very count and meals that the host asked for.
- Nobody answers their own request. A host who joins the staff is still just the host of their events.
- Only someone who has been invited can join.

**The count and the requests**
- Each limit is measured from the count saved before its checkpoint, even if that's below the range: a
  host who drops to 50 from a range of 80 to 120 is still billed for 80 after a 10% checkpoint, and has
  to ask for more than 55.
- The number billed is the count, or the bottom of the range if that's higher. Only a checkpoint or an
  accepted request raises that bottom, and never above the count that it leaves. Nothing lowers it.
- Earlier checkpoints still count, and postponing an event doesn't reopen its range. Its top rises
  only when a request is accepted, and then to the accepted count. Its bottom rises by as many guests,
  but not above that count, and stays if it's already above it.
- A save that's above neither the range nor a cap is made at once. Any other becomes a request, whole,
  and changes neither the meals nor the bill until it's accepted. Nor does a checkpoint measure from it.
- An event has at most one request, and none at booking. It waits until it's answered or withdrawn, the
  host sends any other number, or the event begins or is canceled. A host who changes no number on
  their form never loses it by sending that.

**The meals and the amount**
- A menu has one to eight meals. Their names have up to 40 characters, aren't blank, and differ, ignoring
  case and outer spaces. The first is the main meal, at the event's price.
- The meals add up to the count, and only those on the menu can be chosen. Whoever has no other meal
  has the main one, as everyone does at booking.
- A checkpoint caps each meal, the main one too, at its saved number plus as many guests as its own limit
  lets the whole count rise, even if an earlier checkpoint leaves less room. Earlier caps still count,
  and a meal that's added later counts as having had 0. No meal goes over its cap without an accepted
  request, which lifts that cap to the meal's number.
- Each passed checkpoint and accepted request guarantees the cheapest of the meals that it left saved,
  at today's prices, as many as the bottom of the range that it left, or all if there are fewer. A meal
  that's since been removed counts at the price that it last had. The largest such sum is the *least
  amount*, and only a price cut lowers it.
- The amount billed is the cost of the saved meals, plus the menu's lowest price for each guest billed
  beyond the count, or the least amount if that's higher. A checkpoint's passing never changes it, and
  taking a guest off never raises it.
- With one meal, the amount is the price times the number billed, and the least amount is at most the
  price times the bottom of the range.
- The caterer may remove any meal but the main one, with no notice. That never raises the amount, and
  moves neither the least amount nor another meal's cap. So the edit is refused, for the first of these
  reasons that applies:
  1. A guest has the meal, or else a waiting request asks for it. The refusal names the meal.
  2. The main meal would be left alone, and its price times the bottom of the range is below the least
     amount. The refusal names the meals, and gives that amount.
  3. The amount would be higher without the removed meals than with them, either at the prices that the
     edit leaves, or with every discount taken back but those of meals that were removed earlier. The
     refusal names the cheapest of them, and gives both amounts.

**The prices and the notice**
- An event's agreed prices and currency start as those of its booking. An edit sets them anew only if
  no checkpoint has passed, and it leaves neither a checkpoint nor the start less than 48 hours away.
  Only such an edit may rename a meal, even by changing its case or spaces.
- Any other edit may set any price up to the agreed one, in the agreed currency, so a discount can be
  given and taken back. Otherwise it's refused, with a message that gives the agreed price.
- Any edit may add a meal, at a price that's then its agreed one. A removed meal's agreed price still
  limits any meal that's added under its name, until prices are agreed anew. That's so even if the
  first price was a typing mistake, and the meal then needs another name.
- No edit moves an event to an earlier date, by its own calendar, and leaves its start less than 48
  hours away.
- No edit gives a host an earlier or stricter checkpoint at less than 48 hours' notice. It may leave
  one that near only if the event already had a coming one at least as strict: no later, and either
  allowing no change, or with no larger a fall and no larger a rise in the same unit. This goes by
  their moments, so a new time zone counts. A refusal names the checkpoint's day. A new booking needs
  no notice.

**The record**
- A checkpoint that has passed can't be changed or removed, and none can be added in the past.
- An event's start can't be set in the past, or before one of its checkpoints. If it begins at midnight,
  a checkpoint on its eve passes as it begins.
- Nothing about an event changes once it has begun or been canceled, even to put a mistake right.
- Every change is in the event's history, with who made it, when, and just what it did. That's never
  rewritten, so a line gives its meals by the names that they had then, even if they've since been
  removed. Only a canceled event can be deleted, and its history goes with it.

**The mail**
- Nobody is sent a mail about an event after one about something that happened to it later. That goes
  for reminders and for the staff too, and across a restart.
- A mail that's been dropped or given up holds up no other, and one person's mail doesn't wait for
  another's.

## Other rules
**Booking and editing**
- An event starts on a whole minute.
- A checkpoint takes effect at the midnight that ends its day, in the event's time zone.
- A limit is a percentage or a number of guests. A percentage is rounded down to whole guests.
- The caterer edits an event without the host's consent. A refused edit saves nothing, and the form
  keeps what was typed.
- An edit that puts the start far enough off may agree new prices, even if it's then moved back.
- A canceled event keeps the number that was billable when it was canceled. Its fee is left to the
  caterer.
- A booking for an address that has an account keeps that account's name. If its invitation hasn't
  been used, the booking renames it and sends a new link, which ends the old one.
- A booking or an edit that's half entered stays on that device, with its template, until it's saved or
  canceled, or its author signs out.
- A form's checkpoints follow its date for as long as they're just those that its template filled in.
  A booking starts with Standard chosen, and an edit with none.

**The host's form and requests**
- A count is from 0 to 100,000. A meal's number that's left blank is 0.
- The host's form starts from a waiting request's count and meals, or else from the saved ones, and
  follows those as they change. A number that's typed and not sent stays. Until the host types another
  count, the chart looks ahead from the saved one.
- The form's note starts blank. Sending a request again replaces its note, and mails the staff again.
- A host who has made 50 changes to an event in 24 hours has to wait ten minutes before each new number.
- A request that keeps the count is called a request to change meals on the event's page, its history
  too, and in the mail's subject. The chart labels it "Meal request".
- The host sees what the least billed would become before sending a request, and both sides see it
  while the request waits, by the range as it then stands. Once it's accepted, the chart, the history
  and the host's mail give it.
- With several meals, both sides also see which meals a request puts over their caps, and the least
  amount that it would leave. A main meal that's been left alone may be capped below the top of the
  range, and the page and the mail then say so.

**What's shown**
- With several meals, each line of history gives its meals, and so does the mail about a request or its
  answer. Those leave out a meal that nobody has.
- Every line of history can be read whole at any width, with nothing scrolling sideways. On a phone,
  each meal takes two lines of the itemized bill at most, unless its name is long.
- The page credits a checkpoint with the range or the minimum only if a checkpoint's own limit gives it.
  Otherwise it says that an accepted request set it.
- The chart moves a label to keep it clear of the lines. Today's range and a waiting request are always
  labeled, and any other number is left out if there's no room for it.
- The kitchen sheet starts from today by the reader's device, and keeps events that have begun. A day's
  events are in the order that they really start, each with its time zone. Its totals go from the largest
  down, and a name that's spelled several ways is shown with its capitals.

**Mail**
- A request is mailed to all the staff. A host is mailed a booking, an answer, an edit or a
  cancellation, once they've accepted their invitation.
- A host is reminded by mail two days before each checkpoint, or at once if it's set later than that.
  If they haven't joined, a new invitation follows each reminder. It ends the one before, and keeps any
  role that they've been given. A disabled host is sent neither.
- Mail waits for up to three days if the relay is down. It's dropped if its reader may no longer see
  the event, or if it's a reminder of a checkpoint that has gone. The three days are each mail's own,
  and include any time behind an earlier one.
- Mail about one event doesn't wait for mail about another, unless an earlier release left that waiting.

**Data from earlier releases**
- A request that was accepted before there were menus guarantees the bottom of its range in main meals.
- For an event from before agreed prices, its last price and currency are the agreed ones.
