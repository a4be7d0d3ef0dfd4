# Reviews

## 2027-01-08, at e6c0d4b
I found no bug in the range, the bill, access or the saved data. There are three small faults on the page, and some rules that work as NOTES.md says but could hurt someone.

**What I tried**
- On the built server: a visitor and another host at ten calls, 16 saves at once, an invitation used twice, malformed choices, odd addresses through a mail relay, and a kill and restart with 5,000 events. The staff's list of those is 6.6 MB, and is served in under 0.1 s.
- In scenes: removals mixed with discounts, requests and added meals; an edit form left open over a checkpoint; reloads, Back and a lost network; odd numbers, prices, zones and characters; the year 9999; a history of 300 lines; and a screen 390 pixels wide.

The cases below start from TICKET.md's wedding: 100 guests on March 20, with Beef at $42.50, 20 Fish at $48 and 10 Child at $18.

### Small faults, worst first
1. **A request for more guests is labeled as one to change meals.** On March 7 the host saves 100 guests with no Fish and 10 Child. They then change only Guests, to 105, which takes Beef over its cap. The badges should give 105, as the request's card does, since NOTES.md has that wording for a request that keeps the count. The host's first screen says "You've asked to change meals", with no 105 anywhere, and the staff's table says "Asks to change meals".
2. **A meal's field refuses a number as the page writes it.** On March 3 the host types 3,100 in Guests and 1,250 in Fish. Both should be read, since Guests takes the comma. The form says "Enter a whole number of guests for each meal", and saves nothing.
3. **A link as the venue makes a phone scroll sideways.** Set it to `https://maps.example.com/place/The+Old+Mill/@51.5007292,-0.1268141,17z/data=3m1`, and open the event at 390 pixels. It should wrap, as a title and a note do. It runs off the screen, and the whole page scrolls.

### For the owner to decide
I saw each of these. The first and the fourth are already open questions in NOTES.md.

1. **Removing the cheapest meal can nearly double a bill, with no notice.** The host has 20 Beef and 80 Child at every checkpoint, and drops the children an hour before the start, for $2,290. The caterer removes Child, and the bill is $4,250, far more than if everyone had come. The host's mail gives only the count and the number billed.
2. **A removed meal is still charged for, and can't be discounted.** The kitchen can't make Fish, so on March 18 the host moves those 20 to Beef, and the caterer accepts and removes Fish. The bill keeps $110 "To reach the least amount", and a discount on Beef to $30 makes that $360. Adding Fish back at $30 changes nothing. With every price on the menu at $0, the host still owes $960.
3. **Adding a meal that nobody has can raise the bill.** On March 18 the host drops to 70 Beef. The caterer removes the other meals and discounts Beef to $30, for $3,000. Adding Duck at $55 makes that $3,240.
4. **The last other meal can't always be removed,** though TICKET.md lets any edit remove one that no guest has. With 80 Beef and 20 Fish at the checkpoints, and then just 80 Beef, removing Fish and Child is refused.
5. **A late edit can bring the start forward by more than a day.** At 09:00 UTC on March 19, changing it to 00:00 on the same date in Pacific/Kiritimati is saved. The count then closes in one hour, and not in 33.
6. **A near checkpoint excuses a second one, which can raise the bill.** On March 10 the caterer adds 10% on March 11, with 39 hours' notice. A host who rises to 110 on March 11 is then billed for at least 99, and not 90.
7. **Renaming gives guests a meal that their host never chose.** On March 2, Fish can become Pork at $90, and its 20 guests then have Pork. The history shows it, but the mail says only that the booking has changed.
8. **A waiting request commits its host to more as checkpoints pass.** One for 125 that's sent on March 7 would bill at least 85. Accepted on March 19, it bills at least 125. The page shows the new figure, but the host isn't asked again.
9. **Checkpoints bind a host who can't sign in.** One who is disabled on March 7 is fixed at 100 by March 18, with no way to have lowered it.
10. **A "Note for your caterer" may never be read.** "Two guests have a severe nut allergy", saved with a count within the range, goes only into the event's history. It isn't mailed, or on the dashboard or the kitchen sheet.

## 2027-01-08, at 8c2badd
This one looked where the last didn't. I found two bugs, one in the mail and one in the history on the screen. I found none in the range, the bill, access or the saved data. The code hasn't changed since the last review, so its findings still stand.

**What I tried**
- On the built server: a relay that's down for a while or refuses an address, no mail settings, a second server on the same data, and a journal that's cut short.
- In scenes: two staff changing one checkpoint; a booking that's reloaded after a lost reply; a save at a checkpoint's midnight; a session that ends, with another host signing in; staff inviting over an admin's address; an expired invitation; control characters in a mailed title; numbers in six languages; typed zones and dates; the staff's table with 130 events; 600 accepted requests; a kitchen sheet that's offline; a clock that's set back; and six screens at 360 pixels.

The cases start from TICKET.md's wedding, unless they book another.

### Bugs, worst first
1. **After the relay has been down, a host's newest mail can say the opposite of what's true.**
   - *Input:* on March 6 the relay goes down. The host asks for 130, and the caterer declines. Ten minutes later the host asks for 125, the relay comes back, and the caterer accepts.
   - *Right answer:* the last that the host hears is that 125 were accepted, since that's what they'll be billed for.
   - *What it did:* it sent "your request was accepted", and after that "your request was declined", with "The count is 100, and the billable number is 100" and "The meals stay as they were". Nothing in that mail shows that it's old.
   - On the built server, 40 seconds down was enough. An event that was booked in that time and canceled just after was mailed as "your event has been canceled", and 23 seconds later as "your event is booked". Each mail is dated as it's sent, so a mailbox sorts them that way too.
2. **The history cuts off each line's meals, so a removed one can't be read.**
   - *Input:* book it with Roast beef tenderloin, Pan-seared salmon, Children's meal and Mushroom risotto. The host saves 65, 20, 10 and 5, and then gives up the risotto, which the caterer removes.
   - *Right answer:* that save's line gives all four meals. NOTES.md says that the history gives each line's meals, and TICKET.md that earlier lines still give a removed meal by name.
   - *What it did:* at 390 pixels the line is "65 Roast beef tenderloin, 20 Pan-seared salmo…", with no sign of the other two. At 1280 it ends in "5 Mushro…", and it's still cut at 1920. There's no tooltip, and a click doesn't open it. A printout has it whole, and short names such as Beef and Fish fit.

### For the owner to decide
I saw each of these, and none breaks NOTES.md.

1. **Adding a note to a request ends it.** On March 7 the host asks for 130, and the form goes back to 100. They then type "The extra 30 are my cousins" as a note, and press Save count. Only the small print under the button warns them. The request is gone, the history says "confirmed 100 guests", and the staff, who were mailed the request, aren't told.
2. **A booking's checkpoints stop following its date after a look at another screen.** Fill one in for April 10, open Kitchen, go Back, and change the date to September 10. The checkpoints stay in March and April, so the count will be fixed on April 7. Without that look it's September 7. The form shows the old days, but gives no warning.
3. **A new booking starts in the currency of the furthest event, even a canceled one.** With five events in dollars and a later, canceled one in rupees, a booking at 60 was saved as ₹60. It was 14 days off, so the standard template gave it a checkpoint that night, and changing it to dollars was refused at once.
4. **The standard template can fix a count before its host has joined.** Book March 4 for a new host at 23:50 on March 1, with 1,000 guests. Ten minutes later it's "Fixed at 1,000". That template gives a checkpoint that night whenever the event is just 3, 7, 14 or 30 days off.
5. **Canceling and booking again gets around the agreed price, and can erase the record.** Nine hours before the start, the caterer cancels, deletes, and books the same wedding for 150 at $90. The host's $4,115 is now $13,500, and the old history is gone. Their two mails give no price.
6. **A host stays bound when the caterer moves the event.** On March 18 it's moved to October 6, at another venue. The count is still fixed at 100, and the mail says only that the booking has changed, with no date or place.
7. **A request that nobody answers lapses in silence.** One for 110 is sent on March 18. Once the event begins, its card is gone, and the history's last line is "asked for 110 guests". Neither side is mailed.
8. **A reminder doesn't name its event.** A host with a wedding and a rehearsal dinner gets "Check your guest count by March 5" twice, and only the links differ.
9. **A mistyped address goes unnoticed.** If the relay refuses a new host's invitation, People still lists them as invited, like anyone else. Once their event has begun they can't be deleted, though the refusal says to cancel the event first, which is refused too.
10. **Setting the server's clock back can undo a checkpoint,** as README.md warns. At 00:30 on March 6 the range is 80 to 120. With the clock an hour back, the host saves 30, and is billed for 30.
