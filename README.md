# Head Count

Head Count is a web app in which a caterer and their clients keep track of how many guests are coming to each event. The number can move less and less as the day nears, and both sides can always see what would be billed.

## How it works
The *caterer*, who is anyone on the staff, books an event for a client, who is its *host*. The host then updates the *count* of guests as replies come in.

The booking has *checkpoints*. Each is a day, and a limit on how far the count may fall or rise from where it stands when that day ends. The counts that are still allowed are the *range*. If there are 100 guests when a 20% checkpoint passes, the range is 80 to 120. A host who then drops to 70 gets 70 meals, but is billed for 80. A host who wants 130 sends a *request*, which the caterer accepts or declines. Accepting it raises both ends of the range.

An event can have up to eight meals, each with its price. The host says how many guests have each, and everyone else has the *main meal*. A checkpoint then does two more things:
- It gives each meal a *cap*, which is the most guests who can have it without a request. If 20 of those 100 guests had Fish, its cap is 40, since the whole count may rise by 20.
- It guarantees the caterer the cost of the cheapest meals that were ordered, as many as the bottom of the range. An accepted request does that too. The largest such sum is the *least amount*, and the bill doesn't go below it.

The caterer is bound too. They can give a discount, but can't charge more than the *agreed price*, which is settled 48 hours before the first checkpoint. They have to give 48 hours' notice of a stricter checkpoint or an earlier date. They can take a meal that nobody wants off the menu, unless that would raise the bill or lower the least amount. They also get a kitchen sheet of the meals for seven days, to read on a phone or print. NOTES.md has the exact rules.

## Trying it
You need Stet, and Node 22.15 or later. In this folder, start the server with an admin's account:

    ADMIN_EMAIL=you@example.com ADMIN_PASSWORD=a-long-password stet run

It saves its data in data/, and prints each mail instead of sending it.

1. Open http://127.0.0.1:8080, and sign in with that address and password.
2. Press **Book an event**. Give Ann as the host's name, ann@example.com as her email, and 100 as the guests expected. Name the event Wedding, and have it start at 18:00 on June 16, 2040. Set the price per guest to 42.50. The Standard template fills in four checkpoints. Press **Book event**.
3. The server prints Ann's invitation. Open its link, which begins `http://127.0.0.1:8080/reset#`. Type another-password, press **Set password** and then **Sign in with it**, and sign in as ann@example.com.
4. Press **Update the count**, change 100 to 90, and press **Save count**.

The page says "Saved. You're billed for 90 guests today." The bill at its top is "$3,825.00 at $42.50 each". No checkpoint has passed, so any count is still allowed, and the chart shows that the first one would narrow the range to 72–108.

Nobody can join without an invitation, so add your staff under People. Admins give roles, and can demote or disable each other.

To check everything, run the command below. The tests that measure the page need Chromium.

    stet prove --thorough && stet test --thorough --scripts

## Known faults and limits
There are two small faults on the page.
- The badges on the first screen say "change meals" for any request that's within the range, if the event has several meals. So a request for 105 guests that's only over a cap gets that badge, though its card, the chart and the mail say 105.
- A meal's field refuses a number with a comma, such as 1,250, though the field for guests takes one.

The rest is as the rules intend, but could surprise someone.
- **Adding a meal can raise the bill,** if the main one had been left alone and discounted. Say that a host has guaranteed 100 Beef at $42.50. The caterer removes the other meals and discounts Beef to $30, for $3,000. But an earlier checkpoint had 70 Beef, 20 Fish at $48 and 10 Child at $18, and adding Duck at $55 brings back that guarantee. The bill is then $3,240, and Duck can't be removed.
- **A removed meal can still be charged for,** since the least amount counts it at its last price, which can no longer be discounted.
- **The caterer can get around the notice and the price.** A late edit that keeps the date can bring the start forward by more than a day, through the hour and the time zone. A checkpoint that's near lets them add a second one like it, which can narrow the range further. They can also cancel an event, delete it with its history, and book it again at any price.
- **A host stays bound** if the event is moved to another date or venue, if their account is disabled, or if they haven't joined yet. The Standard template can fix a count on the night that it's booked.
- **The mail says little.** It tells a host only that the booking has changed, even if a meal that their guests have was renamed as another dish while prices were still open. A reminder doesn't name its event.
- **A request that waits commits its host to more** as checkpoints pass, and they aren't asked again. If nobody answers it, it lapses without a mail.
- **A note may never be read.** One that's saved with a count goes only into the history. Sending a request again with a blank note clears the note on its card.
- **A new booking starts in the currency of the furthest event,** even a canceled one.
- **A mistyped address goes unnoticed,** since People lists that host as invited. Once their event has begun, they can't be deleted.
- **Setting the server's clock back** reopens an event that had begun, and undoes a checkpoint that has passed since the event's last change. A price may then be agreed anew.

## What's proved
These hold for every input, and for every change that this build can save.

**The count and the bill**
- As a checkpoint passes, and no sooner, it narrows the range to just its limit around the count saved before it. Earlier limits still apply, and the number billed doesn't change. It's recorded once, with that count and the range that it left.
- The number billed is the count, or the bottom of the range if that's higher. Only a checkpoint or an accepted request raises that bottom, and never above the count that it leaves. Nothing lowers it.
- A host's count and meals are saved at once if they're above neither the range nor a cap. Otherwise they become a request, whole. That goes by the range and the caps that were on the host's screen.
- A host's number isn't refused if their event is open, their screen is up to date, their meals are on the menu and don't outnumber their guests, and they haven't changed that event themselves in the last ten minutes.
- The top of the range only rises when someone on the staff, other than the host, accepts that very number. The bottom then rises as far, but not above that number, and stays if it's already above it.
- A request waits, however many checkpoints pass, until the event begins or a line of history says what ended it.

**The meals and the amount**
- The meals add up to the count, and each one that's chosen or asked for is on the menu. They cost exactly each meal's price times its number.
- A meal's cap is the most that every checkpoint allows: its number then plus that checkpoint's rise, or its number in a request that's been accepted since. Accepting lifts each exceeded cap to its meal's number, and moves no other.
- The saved meals only change within the caps, or to exactly those of a request that's accepted.
- Only the caterer's edit removes a meal, and never one that a guest has or that a waiting request asks for.
- Each passed checkpoint and accepted request guarantees a sum. The least amount is the largest of those, though it can be lower once removals have left just one meal. Only a price cut lowers it, and removing meals leaves it exactly as it was. How big each sum is, and that the bill is never below the least amount, are only tested.
- An edit that only removes meals never raises the amount billed. One that changes more is saved only if the amount is no higher without those meals than with them, at the prices that it leaves and with every discount taken back. Working out the amounts for that comparison is only tested.
- The passing of time never changes the amount billed, and taking guests off never raises it.
- With one meal, the amount is exactly the price times the number billed. With several, adding it up is only tested.

**The prices and the notice**
- A booking's prices are its agreed ones. An edit sets them anew if no checkpoint has passed, and it leaves neither a checkpoint nor the start less than 48 hours away. No other change moves an agreed price or the currency, sets a price above its agreed one, or renames a meal.
- A meal that's added is agreed at its price. One that's been removed can't come back under its name at more than its agreed price, until prices are set anew.
- No edit moves an event to an earlier date and leaves its start less than 48 hours away.
- An edit leaves a checkpoint less than 48 hours away only if the event had a coming one that was no later, and allowed no larger a fall or rise from any count.
- These rules on price and notice never refuse an edit that only keeps or removes checkpoints, keeps the date, renames no meal, and stays within the agreed prices and currency. It may add or remove meals, though the rules on the menu can still refuse that.

**Who may do what**
- No host changes another's event or adds to its history, or changes the terms of their own.
- The caterer can't choose a count after booking, choose meals, or make up a request, even in a new booking.
- Only staff can set someone else's name.
- An event and its history open for its host and the staff, and for nobody else. It's in no one else's list, and no query can read it without that check.
- When a host asks for an event or a history, the reply or refusal is the same whether or not another host's event is saved, and whatever is in it.

**The record**
- No checkpoint or start is set in the past, and no checkpoint is undone. None is after the start, and a canceled event has no checkpoint or request left.
- Once an event has begun or been canceled, neither an edit nor the passing of time changes it. Only a canceled one is deleted, and its history goes with it.
- A booking, and each change that someone makes to it, adds one line to the end of the event's history. The line says who did it, when, and all that they changed, with the real figures. No line is changed or removed while the event exists.
- The checkpoints that the caterer enters are refused if there are more than six, or one isn't before the event's day. Those that are accepted are put in order, with their days and limits unchanged.

## Where the proofs stop
- They trust Stet's store, its sign-in and the machine's clock.
- Apart from a host's number and the rules on price and notice, they say what can't be saved, and not that a fair change is accepted.
- They cover each rule, but not the whole way from a form to the screen. That the numbers and dates that someone typed are the ones saved and shown is only tested.
- They go by the saved moment of a checkpoint or a start, and don't tie that to the date and time zone that people are shown.
- They don't rule out the limits that are listed above. For one, they say nothing of what adding a meal does to the amount.
- For an event that an earlier release saved, the agreed prices and the least amount also rely on its upgrade, which is only tested.
- History shows an account by its name, and two people can have the same one.
- The proof that replies are the same covers the two queries for one event, and varies only the other event's own row. It leaves out lists, mutations, the other tables, mail and timing.

## What's checked at run time
- Every change is checked against all of `State.rules`, each of which is proved too.
- Each time a schedule is worked out from a time zone, it's refused unless every checkpoint's moment is after now and no later than the start.
- An edit stops, and saves nothing, if a meal that's on the menu has no agreed price. It's proved that a booking and an edit give each one a price.
- A new release won't start if a stored event has a checkpoint after its start, or anything left to come once it's canceled. The other rules aren't checked on what an earlier release saved.

## What's only tested
- Tests check that the caterer's dates become the right moments in a time zone, that each checkpoint has its own day, and that a host is slowed down after 50 changes in a day, and no sooner.
- src/scenes/life_of_a_menu.tests compares the amounts with a plain model. That shows that a guaranteed sum is that of the cheapest meals, as many as the bottom of the range. It also shows that the amount for several meals is their cost plus the lowest price for each missing guest, or the least amount if that's higher.
- Tests check that a menu's size and names are checked at each booking and edit, and that the cap of a meal that has always been alone is the top of the range.
- They check that earlier lines of history give a removed meal by name, and that it leaves the host's form, the bill and the kitchen sheet.
- The kitchen sheet is only tested, and so is the rule that only staff get it.
- src/scenes/life_of_an_event.tests compares the server with a plain model. That shows that any other fair change is accepted, that a change saves what was asked, and that a query sends the figures and history that are saved.
- Apart from the two queries that are proved, it's only tested that hosts learn nothing of each other from a reply or a refusal.
- Scenes try screens that are out of date, people acting at once, lost replies, crashes and restarts.
- Accounts, roles, invitations, reminders, all other mail and the words of each refusal are only tested. So is the rule that only invited people join.
- src/scenes/mail_order.tests checks that each person gets an event's mail in order, through outages, restarts and crashes. A mail that the relay took without confirming it may come twice.
- Everything on the page is only tested, including the least billed and the amounts that it shows for a request. That also covers the rules that sending the form with no number changed keeps a waiting request, that a draft goes on following its template, and that the history fits the screen.
- src/scenes/upgrade.tests starts on five stores that earlier releases saved, one with mail still waiting. It checks that they open with their ranges, history, prices and amounts as they were.

## Reading the code
The server is in src/, the page is in site/, and what both use is in share/.
- Start with share/range.stet, share/order.stet and share/bill.stet, which work out the range, the caps and the amount. Then read src/event.stet, and src/prices.stet, which keeps an event's agreed prices and its removed meals.
- src/access.stet says who may do what. src/agreement.stet says what an edit may still change, and src/removals.stet says whether a meal may go.
- src/state.stet has the tables and the rules, which src/event_rules.stet and src/history_rules.stet spell out. src/promises.stet proves what they mean for the amount and the menu.
- src/notices.stet chooses who is mailed, src/notice_words.stet words the mail, and src/outbox.stet delivers it in order.
- src/old_events.stet and src/old_notices.stet read what earlier releases saved. Run `stet accept` after changing a saved type.
- The page starts in site/src/app.stet, and src/scenes/ tests it against the real server. The helpers that tests share are in src/helpers/.

The page uses Stet's look, data_table, tabs, dialog, toasts, combobox, drafts, avatar and icons. The chart is our own SVG, since there's no part for one. We left tooltips, since the chart prints its numbers where a phone can read them.

## Putting it online
Stet's pages are experimental, and `stet doc KNOWN.pages` lists their known bugs.

For a hosting service, run `stet release --verify --target x86_64-linux-gnu` and then `stet deploy docker`, which adds a Dockerfile and out/backup. Ship everything in out/, and give it these settings. `stet doc DEPLOY BACKUPS` has the rest.
- HOST=0.0.0.0 serves other machines, and PORT is 8080 by default. HOSTS lists the names that people call it by, separated by commas, such as notes.example.com or a router's nas.lan or nas.fritz.box. The server refuses any other, apart from an address or a local name such as localhost.
- STET_BEHIND_PROXY=https says that a proxy in front of it handles TLS. With no proxy, as on a local network, set it to `none`. Passwords and cookies then travel unencrypted.
- DATA is the folder that it saves in, which has to be on a disk that lasts. After the first start, set DATA_THERE=1, so that it won't start empty if that disk is missing. Back it up with `out/backup --from FOLDER --to NEW_FOLDER`, and never with cp. Do that before an upgrade, since an earlier release may refuse what this one saves, or leave its mail unsent.
- ADMIN_EMAIL and ADMIN_PASSWORD add an admin. Use an address that's yours, since its mail can reset the password. If no admin can sign in, a new address adds another.
- SMTP is the mail relay's HOST:PORT, and SMTP_LOGIN is user:password@HOST if it needs a login. MAIL_FROM is the sender's address, and SITE_URL is where a mail's links lead.
