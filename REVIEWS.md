# Reviews

## 2027-01-08, at e6c0d4b
I found no bug in the range, the bill, access or the saved data. There are three small faults on the page, and some rules that work as NOTES.md says but could hurt someone.

**What I tried**
- On the built server: a visitor and another host at ten calls, 16 saves at once, an invitation used twice, malformed choices, odd addresses through a mail relay, and a kill and restart with 5,000 events. The staff's list of those is 6.6 MB, and is served in under 0.1 s.
- In scenes: removals mixed with discounts, requests and added meals; an edit form left open over a checkpoint; reloads, Back and a lost network; odd numbers, prices, zones and characters; the year 9999; a history of 300 lines; and a screen 390 pixels wide.

The cases below start from TICKET.md's wedding: 100 guests on March 20, with Beef at $42.50, 20 Fish at $48 and 10 Child at $18.

### Small faults, worst first
1. **A request for more guests is labeled as one to change meals.** On March 7 the host saves 100 guests with no Fish and 10 Child. They then change only Guests, to 105, which takes Beef over its cap. The badges should give 105, as the request's card does, since NOTES.md has that wording for a request that keeps the count. The host's first screen says "You've asked to change meals", with no 105 anywhere, and the staff's table says "Asks to change meals".
2. **A meal's field refuses a number as the page writes it.** On March 3 the host types 3,100 in Guests and 1,250 in Fish. Both should be read, since Guests takes the comma. The form says "Enter a whole number of guests for each meal", and saves nothing.
3. **A link as the venue makes a phone scroll sideways.** Set it to `https://maps.example.com/place/The+Old+Mill/@51.5007292,-0.1268141,17z/data=3m1`, and open the event at 390 pixels. It should wrap, as a title and a note do. It runs off the screen, and the whole page scrolls.

### For the owner to decide
I saw each of these. The first and the fourth are already open questions in NOTES.md.

1. **Removing the cheapest meal can nearly double a bill, with no notice.** The host has 20 Beef and 80 Child at every checkpoint, and drops the children an hour before the start, for $2,290. The caterer removes Child, and the bill is $4,250, far more than if everyone had come. The host's mail gives only the count and the number billed.
2. **A removed meal is still charged for, and can't be discounted.** The kitchen can't make Fish, so on March 18 the host moves those 20 to Beef, and the caterer accepts and removes Fish. The bill keeps $110 "To reach the least amount", and a discount on Beef to $30 makes that $360. Adding Fish back at $30 changes nothing. With every price on the menu at $0, the host still owes $960.
3. **Adding a meal that nobody has can raise the bill.** On March 18 the host drops to 70 Beef. The caterer removes the other meals and discounts Beef to $30, for $3,000. Adding Duck at $55 makes that $3,240.
4. **The last other meal can't always be removed,** though TICKET.md lets any edit remove one that no guest has. With 80 Beef and 20 Fish at the checkpoints, and then just 80 Beef, removing Fish and Child is refused.
5. **A late edit can bring the start forward by more than a day.** At 09:00 UTC on March 19, changing it to 00:00 on the same date in Pacific/Kiritimati is saved. The count then closes in one hour, and not in 33.
6. **A near checkpoint excuses a second one, which can raise the bill.** On March 10 the caterer adds 10% on March 11, with 39 hours' notice. A host who rises to 110 on March 11 is then billed for at least 99, and not 90.
7. **Renaming gives guests a meal that their host never chose.** On March 2, Fish can become Pork at $90, and its 20 guests then have Pork. The history shows it, but the mail says only that the booking has changed.
8. **A waiting request commits its host to more as checkpoints pass.** One for 125 that's sent on March 7 would bill at least 85. Accepted on March 19, it bills at least 125. The page shows the new figure, but the host isn't asked again.
9. **Checkpoints bind a host who can't sign in.** One who is disabled on March 7 is fixed at 100 by March 18, with no way to have lowered it.
10. **A "Note for your caterer" may never be read.** "Two guests have a severe nut allergy", saved with a count within the range, goes only into the event's history. It isn't mailed, or on the dashboard or the kitchen sheet.
