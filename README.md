# Head Count

A caterer's client page, where the guest count can move less and less as the event nears, and the billable number is always in view.

The caterer books an event with checkpoints, each limiting how far the count may then fall or rise. The host updates the count as replies come in, sees what a number will cost before saving it, and watches the range narrow on a chart. A rise beyond the range goes to the caterer as a request, which commits the host if it's accepted. A drop below it lowers the meals, but not the bill. The caterer is held to the agreed price, and has to give 48 hours' notice of a stricter checkpoint or an earlier date.

An event can have up to eight meals, each with its price. The host says how many guests have each. Checkpoints cap every meal, and guarantee a least amount. The caterer can take a meal that nobody has off the menu, however near the event is, unless that would raise the bill, or the main meal would be left alone and wouldn't cover the least amount. Staff get a kitchen sheet of seven days, to read on a phone or print. NOTES.md has the rules.

## Starting it
It's written in Stet, and its tests and `stet run` need Node 22.15 or later. The tests of the chart's labels, the bill on a phone, the history's layout and the kitchen sheet need Chromium too.

    ADMIN_EMAIL=you@example.com ADMIN_PASSWORD=… stet run --watch    # http://127.0.0.1:8081
    stet prove --thorough && stet test --thorough --scripts          # checks everything

Sign in as that admin, and book an event. Its host is invited by mail, which `stet run` prints. Nobody can join without an invitation. Add your staff under People. Admins give roles, and can demote or disable each other.

## What's proved
These hold for every input, and for every change that this build can save.

**The count and the bill**
- As a checkpoint passes, and no sooner, it narrows the range to just its limit around the count saved before it. Earlier limits still apply, and the number billed doesn't change. It's recorded once, with that count and the range that it left.
- The number billed is the count, or the bottom of the range if that's higher. Only a checkpoint or an accepted request raises that bottom, and never above the count that it leaves. Nothing lowers it.
- A host's count and meals are saved at once if they're above neither the range nor a cap. Otherwise they become a request, whole. That goes by the range and the caps that were on the host's screen.
- A host's number isn't refused if their event is open, their screen is up to date, their meals are on the menu and don't outnumber their guests, and they haven't changed that event themselves in the last ten minutes.
- The top of the range only rises when someone on the staff, other than the host, accepts that very number. The bottom then rises as far, but not above that number, and stays if it's already above it.
- A request waits, however many checkpoints pass, until the event begins or a line of history says what ended it.

**The meals and the amount**
- The meals add up to the count, and each one that's chosen or asked for is on the menu. They cost exactly each meal's price times its number.
- A meal's cap is the most that every checkpoint allows: its number then plus that checkpoint's rise, or its number in a request that's been accepted since. Accepting lifts each exceeded cap to its meal's number, and moves no other.
- The saved meals only change within the caps, or to exactly those of a request that's accepted.
- Only the caterer's edit removes a meal, and never one that a guest has or that a waiting request asks for.
- Each passed checkpoint and accepted request guarantees a sum. The *least amount* is the largest of those, though it can be lower once removals have left just one meal. Only a price cut lowers it, and removing meals leaves it exactly as it was. How big each sum is, and that the bill is never below the least amount, are only tested.
- An edit that only removes meals never raises the amount billed. One that changes more is saved only if the amount is no higher without those meals than with them, at the prices that it leaves and with every discount taken back. Working out the amounts for that comparison is only tested.
- The passing of time never changes the amount billed, and taking guests off never raises it.
- With one meal, the amount is exactly the price times the number billed. With several, adding it up is only tested.

**The prices and the notice**
- A booking's prices are its agreed ones. An edit sets them anew if no checkpoint has passed, and it leaves neither a checkpoint nor the start less than 48 hours away. No other change moves an agreed price or the currency, sets a price above its agreed one, or renames a meal.
- A meal that's added is agreed at its price. One that's been removed can't come back under its name at more than its agreed price, until prices are set anew.
- No edit moves an event to an earlier date and leaves its start less than 48 hours away.
- An edit leaves a checkpoint less than 48 hours away only if the event had a coming one that was no later, and allowed no larger a fall or rise from any count.
- These rules on price and notice never refuse an edit that only keeps or removes checkpoints, keeps the date, renames no meal, and stays within the agreed prices and currency. It may add or remove meals, though the rules on the menu can still refuse that.

**Who may do what**
- No host changes another's event or adds to its history, or changes the terms of their own.
- The caterer can't choose a count after booking, choose meals, or make up a request, even in a new booking.
- Only staff can set someone else's name.
- An event and its history open for its host and the staff, and for nobody else. It's in no one else's list, and no query can read it without that check.
- When a host asks for an event or a history, the reply or refusal is the same whether or not another host's event is saved, and whatever is in it.

**The record**
- No checkpoint or start is set in the past, and no checkpoint is undone. None is after the start, and a canceled event has no checkpoint or request left.
- Once an event has begun or been canceled, neither an edit nor the passing of time changes it. Only a canceled one is deleted, and its history goes with it.
- A booking, and each change that someone makes to it, adds one line to the end of the event's history. The line says who did it, when, and all that they changed, with the real figures. No line is changed or removed while the event exists.
- The checkpoints that the caterer enters are refused if there are more than six, or one isn't before the event's day. Those that are accepted are put in order, with their days and limits unchanged.

## Where the proofs stop
- They trust Stet's store, its sign-in and the machine's clock. If the clock is set back, an event that had begun is open again, and a checkpoint that has passed since the event's last change is still to come, so a price may be agreed anew.
- Apart from a host's number and the rules on price and notice, they say what can't be saved, and not that a fair change is accepted.
- They cover each rule, but not the whole way from a form to the screen. That the numbers and dates that someone typed are the ones saved and shown is only tested.
- They go by the saved moment of a checkpoint or a start, and don't tie that to the date and time zone that people are shown.
- An edit that keeps the date can still bring the start forward without notice, by changing the hour or the time zone. The two together can come to more than a day.
- A checkpoint that's near lets the caterer add a second one like it at short notice. That measures from a later count, so it can narrow the range further.
- They don't limit what adding a meal does to the amount. That can raise it, if the main one had been left alone and discounted. REVIEWS.md has an example.
- While prices can still be set anew, a meal that guests have can be renamed as a different dish.
- For an event from before menus, the least amount also relies on the upgrade, which is only tested.
- History shows an account by its name, and two people can have the same one.
- The proof that replies are the same covers the two queries for one event, and varies only the other event's own row. It leaves out lists, mutations, the other tables, mail and timing.

## What's checked at run time
- All of `State.rules`, on every change. Each is proved too.
- That a checkpoint's moment is after now and no later than the start, each time a schedule is worked out from a time zone. It's refused otherwise.
- That no stored event has a checkpoint after its start, or anything left to come once it's canceled. A new release won't start on such rows. The other rules aren't checked on what an earlier release saved.

## What's only tested
- Turning the caterer's dates into moments in a time zone, that each checkpoint has its own day, and that a host is slowed down after 50 changes in a day, and no sooner.
- That a guaranteed sum is that of the cheapest meals, as many as the bottom of the range. That the amount for several meals is their cost plus the lowest price for each missing guest, or the least amount if that's higher. src/scenes/life_of_a_menu.tests compares the amounts with a plain model.
- That a menu's size and names are checked at each booking and edit, and that the cap of a meal that has always been alone is the top of the range.
- That earlier lines of history give a removed meal by name, and that it leaves the host's form, the bill and the kitchen sheet.
- The kitchen sheet, and that only staff get it.
- That any other fair change is accepted, that a change saves what was asked, and that a query sends the figures and history that are saved. src/scenes/life_of_an_event.tests compares those with a plain model.
- That hosts learn nothing of each other from any other reply or refusal.
- Screens that are out of date, people acting at once, lost replies, crashes and restarts.
- Accounts and roles, that only invited people join, all mail, reminders and invitations, and the words of each refusal.
- That each person gets an event's mail in order. src/scenes/mail_order.tests tries that with outages, restarts and crashes. A mail that the relay took without confirming it may come twice.
- Everything on the page, including the least billed and the amounts that it shows for a request. So it's only tested that sending the form with no number changed keeps a waiting request, that a draft goes on following its template, and that the history fits the screen.
- That earlier releases' data opens with its ranges, history, prices and amounts as they were. src/scenes/upgrade.tests starts on four stores that they saved, one with mail still waiting.

## Reading the code
Start with share/range.stet, which has the range, share/order.stet, which has the caps, share/bill.stet, which has the amount, and src/event.stet. src/state.stet has the tables and the rules, which src/event_rules.stet and src/history_rules.stet spell out, and src/promises.stet proves what they mean for the amount and the menu. src/access.stet says who may do what, and src/agreement.stet what an edit may still change. The page starts in site/src/app.stet, and src/scenes/ tests it against the real server. Run `stet accept` after changing a saved type.

The page uses Stet's look, data_table, tabs, dialog, toasts, combobox, drafts, avatar and icons. The chart is our own SVG, since there's no part for one. We left tooltips, since the chart prints its numbers where a phone can read them.

## Putting it online
Stet's pages are experimental, and `stet doc KNOWN.pages` lists their known bugs.

For a hosting service, run `stet release --verify --target x86_64-linux-gnu` and then `stet deploy docker`, which adds a Dockerfile and out/backup. Ship everything in out/, and give it these settings. `stet doc DEPLOY BACKUPS` has the rest.
- HOST=0.0.0.0 serves other machines, and PORT is 8080 by default. HOSTS lists the names that people call it by, separated by commas, such as notes.example.com or a router's nas.lan or nas.fritz.box. The server refuses any other, apart from an address or a local name such as localhost.
- STET_BEHIND_PROXY=https says that a proxy in front of it handles TLS. With no proxy, as on a local network, set it to `none`. Passwords and cookies then travel unencrypted.
- DATA is the folder that it saves in, which has to be on a disk that lasts. After the first start, set DATA_THERE=1, so that it won't start empty if that disk is missing. Back it up with `out/backup --from FOLDER --to NEW_FOLDER`, and never with cp. Do that before an upgrade, since an earlier release may refuse what this one saves, or leave its mail unsent.
- ADMIN_EMAIL and ADMIN_PASSWORD add an admin. Use an address that's yours, since its mail can reset the password. If no admin can sign in, a new address adds another.
- SMTP is the mail relay's HOST:PORT, and SMTP_LOGIN is user:password@HOST if it needs a login. MAIL_FROM is the sender's address, and SITE_URL is where a mail's links lead.
