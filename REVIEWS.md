# Reviews

These are as they were written. Since then, the first review's bugs 1, 2 and 4 and both of the second's
have been mended, as have guests hiding a leak and Today opening scrolled down. The owner has settled that
everything else here stays as it is.

## 8 January 2027, at be60958

Everything here was seen in Chromium. Today is Friday 8 Jan 2027 and the settings are as they start,
unless a case says otherwise. The **monthly diary** has changeovers on 12 Sep, 12 Oct, 11 Nov and 11 Dec.

**Tried, and found right.** The booking date, the gap and the mention of the day off agreed with a
separate model on 400 generated diaries, with trips, guests, waiting periods and each number owned. The
day off moved 296 of the dates. Also right: logging twice, Undo, a note with Hindi, markup and JSON in
it, erasing and restoring with two tabs open, 11 damaged backups (all refused), a saved diary that's cut
short, and a backup of 867 KB (15 seconds to restore and open three screens).

### Bugs, worst first

**1. Correcting the first screen's date invents a spare.**
- *Input:* On the first screen, connected on 20 Dec, with a spare that arrived on 20 Dec. Then, in Diary,
  correct the changeover to 18 Dec.
- *Right:* One spare, and book on Tue 2 Feb, as when 18 Dec is typed at first. That screen says "A close
  guess will do", and the family only ever gave one spare.
- *Seen:* "With 2 spares", and book on Sun 28 Feb with no gap, though the real gas may end on 8 Feb. The
  form says only that no full cylinder is logged and one is taken to have come. It lasts: after a
  changeover on 22 Jan, Today on 25 Feb has 2% left, a spare that isn't there, and a booking on 20 Mar.
  With two owned the count stays right, but Today says that the delivery on 20 Dec had no empty.
- *A spare can be lost too.* Connected on 20 Dec, with a spare since 10 Nov. Add an earlier changeover on
  15 Nov, as that screen invites. The spare should stay, but the shelf says "No spare", with no hint.

**2. A second booking that's delivered the same day stays on order, so there's no booking date.**
- *Input:* The monthly diary, with a booking on 1 Jan that never came. Today, log Booked, then Delivered,
  then Changed over.
- *Right:* Nothing on order, a delay of 0 days, and book on 29 Jan. README.md says "A second booking
  replaces an open one", and the form said "This replaces the booking of 1 Jan, which wasn't delivered."
- *Seen:* "Your refill is due 15 Jan", and no booking date. Diary says that the dealer took 7 days, and
  that today's booking is "Not delivered yet". On 30 Jan the refill is "Overdue", with still no date.

**3. The warning of a missed refill goes away on the day that the family comes home.**
- *Input:* Changeovers on 9 Sep, 9 Oct, 8 Nov and 8 Dec. Bookings on 5 Oct, 2 Nov and 4 Dec, delivered on
  7 Oct, 7 Nov and 7 Dec. Booked on 4 Jan, and away from 5 to 8 Jan. Open Today on 8, 9 and 10 Jan.
- *Right:* With no delivery logged, 9 to 13 Jan are still warned of on 9 Jan. README.md says that "on
  whichever of its days the refill is missed, each day at home without gas until it comes again is in
  one of the two gaps".
- *Seen:* On 8 Jan, "without gas for 5 days (9 Jan – 13 Jan)". On 9 Jan, "Your refill is due 9 Jan", with
  no gap of either kind. On 10 Jan it's overdue, with a gap of 1 day.

**4. A family that has had no gas for days is told that the refill will be in time.**
- *Input:* The monthly diary. Bookings on 8 Oct, 5 Nov and 7 Dec, delivered on 10 Oct, 10 Nov and 10 Dec.
  Log Ran out and Booked, both on 5 Jan.
- *Right:* The warning shouldn't doubt that the gas has ended, or call the refill in time. The same screen
  says "The stove is cold" and "You have no gas".
- *Seen:* "You could be without gas for 2 days (8 Jan – 9 Jan). That's if the gas ends early and the dealer
  is slow. If things go as usual, the refill will be in time." It gives the same reassurance on 9 Jan.

### For the owner to decide

These could hurt a family, but may be meant. Points that a ticket has settled are left out.

- **Guests can hide a leak.** After three cylinders of 30 days, one lasts 15, with guests on 5 of them.
  Neither Today nor Usage points it out, and a busy day is said to burn 3.3 ordinary ones.
- **A delivery that's dated a day after its changeover counts twice.** Changeovers on 30 Sep, 30 Oct,
  29 Nov and 29 Dec, booked on 25 Dec. Logging the delivery as 30 Dec moves the booking from 20 Jan to
  18 Feb. The form warns of it, but Today doesn't.
- **No gap is shown beyond the next refill.** The monthly diary, booked on 4 Jan, with a waiting period
  of 45. There's no warning until the delivery is logged, and then one of 20 days (6 Feb – 25 Feb).
- **A day's entries aren't taken in the order that they're logged.** In the monthly diary, Changed over
  and then Ran out today, as with a dud cylinder, shows "100% · 14.2 kg" and no gap. Booked and then
  Changed over today, with no delivery logged, leaves the refill on order.
- **With one cylinder, the day off adds a cold day.** Changeovers on 30 Sep, 30 Oct, 29 Nov and 29 Dec.
  Shut on Thursdays, the date goes from 28 to 29 Jan and the gap from 6 days to 7. The ticket would like
  the day before, but an earlier one forbids a refill that could come before the empty.
- **"Booking opens on" can name the day off.** That diary, with two owned and shut on Tuesdays, says
  "Booking opens on 19 Jan", a Tuesday, under the advised Wed 20 Jan.
- **On a phone, Today opens scrolled down after "Restore a backup"** on the first screen, with the
  forecast and the booking date out of sight. The ticket named only "Start the diary".

## 8 January 2027, a second review, at 934e02e

The code is the same as above, so those bugs are still open. Everything here was seen in the released
site, in Chromium, with the same date, settings and monthly diary.

**Tried, and found right.** Dates typed key by key or left half typed, and odd numbers in a field. Four
clocks, which covered both sides of midnight in India and a leap day. Turning the calendar from the 31st,
and sorting and paging 60 cylinders. An empty diary, a cylinder that was never lit, and one that saw only
guests. Killing the browser a second after a save or an erase, and storage that's blocked or really full.
Choosing a backup twice, and one with a byte order mark. Leaving the example, tapping Save twice, and a
long note in a window 320 wide. I also looked for diaries that mislead the cost of a busy day, by making
up families whose true usage was known, and that found bug 1.

### Bugs, worst first

**1. With guests logged, one forgotten changeover puts the booking after the gas has ended.**
- *Input:* Changeovers on 5 Sep, 4 Nov, 1 Dec and 29 Dec. The family forgot one on 5 Oct. Guests from 6 to
  11 Nov, and from 24 to 27 Dec. So the diary has cylinders of 60, 27 and 28 days.
- *Right:* No. 1 is pointed out and left out, and the booking is on about 20 Jan. README.md says that a
  cylinder over 150% "probably hides a missed entry", and is "pointed out and left out of the estimate".
  Without the guests the page does that, and says 19 Jan. With 5 Oct logged, each cylinder gives 30
  ordinary days, the flame dies 26 Jan – 29 Jan, and it says 20 Jan.
- *Seen:* The flame dies "5 Feb – 28 Feb", and book on Sat 30 Jan, with no gap and no warning on Today or
  Usage. The refill is due on 3 Feb, about six days after the gas ends. Usage counts No. 1, and says that
  a cylinder lasts 48 days and a busy day burns 4.0 ordinary ones.
- *It can raise a false alarm too.* Changeovers on 3 Sep, 2 Nov, 29 Nov and 29 Dec, and guests from 6 to
  11 Nov. The 60-day cylinder is counted, and Today calls the sound one short-lived, at 30 days "against
  your usual 53", and says to have the hose checked.

**2. On a small phone, the last entry's Undo covers the next form's Save.**
- *Input:* The monthly diary, on a touch screen of 360 by 640. Log Changed over, and then press Delivered
  straight away. Guests does the same.
- *Right:* Save and Cancel can be seen and pressed. A changeover and a delivery are often logged together,
  and README.md expects most readers to be on a phone.
- *Seen:* "Saved: Changed over, 8 Jan" hides both buttons for 5 to 10 seconds, with Undo where Save is. A
  tap there deletes the changeover with no message, saves nothing, and leaves the form open. It's the same
  at 360 by 600 and 375 by 629. At 375 by 667 and 390 by 664 the tap does nothing, and 390 by 800 is fine.

### For the owner to decide

- **A forgotten changeover leaves a spare that isn't there, months later,** if deliveries are logged and
  the number owned isn't said. Changeovers on 1 Aug, 31 Aug, 30 Sep, 30 Oct, 29 Nov and 29 Dec, each
  booked five days before and delivered two days before, give Thu 21 Jan. Leave out just the changeover of
  30 Sep, and it's "With 1 spare" and Fri 19 Feb, with no gap, though the gas ends by 29 Jan. Today has no
  warning. Usage says that a changeover may be missing, "so the forecast leaves it out", which sounds as
  if no harm is done.
- **Guests on one cylinder can hide a leak in another, and then count for nothing.** Changeovers on 16 Oct,
  15 Nov, 11 Dec and 1 Jan, and guests from 20 to 27 Nov. At the starting cost of a busy day, those gave
  30, 30 and 21 days. Nothing is pointed out, and a busy day is said to burn 1.0 ordinary ones. Ten days
  of guests from 9 Jan then leave the likeliest end on 26 Jan.
- **A second cylinder is never pointed out, however short.** After 35 days and then 10, there's no word of
  a leak. README.md says that it takes three.
- **The dealer is blamed for the family's trip.** Changeovers on 31 Aug, 30 Sep, 19 Nov and 19 Dec. Bookings
  on 26 Aug, 25 Sep and 14 Dec each took 3 days. One on 25 Oct came on 16 Nov, after a trip from 26 Oct to
  14 Nov. Today allows "22 at the slowest", and warns of 14 days without gas, though no trip is planned.
- **A tab whose save failed stays cut off once another tab saves.** With storage full, log Booked. Make
  room, and log Changed over in a second tab. The first doesn't show that, and can't save its next entry.
  It does warn, but no tab has both entries, and nothing says that the two differ.
- **The address /index.html says "There's nothing at this address",** with a link to the diary. That
  matters only on a host that needs the file's name.
