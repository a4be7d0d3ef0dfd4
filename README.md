# Head Count

A caterer's client page, where the guest count can move less and less as the event nears, and the billable number is always in view.

The caterer books an event with checkpoints, each limiting how far the count may then fall or rise. The host updates the count as replies come in, sees what a number will cost before saving it, and watches the range narrow on a chart. A rise beyond the range goes to the caterer as a request. A drop below it lowers the meals, but not the bill. NOTES.md has the rules, and the open questions.

## Starting it
It's written in Stet, and its tests and `stet run` need Node 22.15 or later.

    ADMIN_EMAIL=you@example.com ADMIN_PASSWORD=… stet run --watch    # http://127.0.0.1:8081
    stet prove --thorough && stet test --thorough --scripts          # checks everything

Sign in as that admin, and book an event. Its host is invited by mail, which `stet run` prints. Anyone can also join by themselves, and sees nothing until an event is booked for their address. Add your staff under People. Admins give roles, and can demote or disable each other.

## What's proved
These hold for every input, and for every change that this build can save.

- A checkpoint narrows the range to within its limit of the count saved before it, no further, and not before its moment. Its passing never changes the number billed.
- The number billed is the count, or the bottom of the range if that's higher. Only a checkpoint moves that bottom, and never down.
- Given a host's number, an event takes it as the count if it's no higher than the range, and otherwise as a request. The top of the range only rises when someone on the staff, other than the host, accepts that very number.
- No host changes another's event, or the terms of their own. The caterer can't choose a count after booking, or make up a request.
- No checkpoint is backdated or undone, and an event isn't edited once it has begun or been canceled. Only a canceled one is deleted.
- Every edit adds a line to the event's history, and no line is changed or removed while the event exists.
- An event's private rows open only for its host and the staff. The compiler checks that queries have no other way in.

## What's only tested
- Turning the caterer's dates into moments in a time zone, and amounts of money.
- That a mutation does what was asked, that a reply has the right figures, and that hosts learn nothing of each other from replies or refusals.
- Screens that are out of date, people acting at once, lost replies, crashes and restarts.
- What the history says, all mail and reminders, and everything on the page.

## Reading the code
Start with share/range.stet, which has the arithmetic, and src/event.stet. src/state.stet has the tables and the rules, and src/access.stet says who may do what. The page starts in site/src/app.stet, and src/scenes/ tests it against the real server. Run `stet accept` after changing a saved type.

The page uses Stet's look, data_table, tabs, dialog, toasts, combobox, avatar and icons. The chart is our own SVG, since there's no part for one. We left tooltips, since the chart prints its numbers where a phone can read them.

## Putting it online
Stet's pages are experimental, and `stet doc KNOWN.pages` lists their known bugs.

For a hosting service, run `stet release --verify --target x86_64-linux-gnu` and then `stet deploy docker`, which adds a Dockerfile and out/backup. Ship everything in out/, and give it these settings. `stet doc DEPLOY BACKUPS` has the rest.
- HOST=0.0.0.0 serves other machines, and PORT is 8080 by default. HOSTS lists the names that people call it by, separated by commas, such as notes.example.com or a router's nas.lan or nas.fritz.box. The server refuses any other, apart from an address or a local name such as localhost.
- STET_BEHIND_PROXY=https says that a proxy in front of it handles TLS. With no proxy, as on a local network, set it to `none`. Passwords and cookies then travel unencrypted.
- DATA is the folder that it saves in, which has to be on a disk that lasts. After the first start, set DATA_THERE=1, so that it won't start empty if that disk is missing. Back it up with `out/backup --from FOLDER --to NEW_FOLDER`, and never with cp.
- ADMIN_EMAIL and ADMIN_PASSWORD add an admin. Use an address that's yours, since its mail can reset the password. If no admin can sign in, a new address adds another.
- SMTP is the mail relay's HOST:PORT, and SMTP_LOGIN is user:password@HOST if it needs a login. MAIL_FROM is the sender's address, and SITE_URL is where a mail's links lead.
