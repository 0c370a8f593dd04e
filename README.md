# Gas Diary

A cylinder of cooking gas has no gauge. This page learns how long one lasts in your kitchen from the
dates on which you change it, allowing for guests, festivals and trips. It gives a range for when the
flame will die, says when to book, and warns of any days that you may be left without gas.

It has no server, and the diary stays in your browser. It's written in Stet, whose pages are
experimental, and it has only been tried in Chromium.

    stet run --watch    # serves it at http://127.0.0.1:8080
    stet test           # runs the tests, some of them in Chromium
    stet prove          # proves the claims
    stet release        # writes the site to site/dist

## Using it

Say when you connected the cylinder that's in use, or look round the example family first.

- **Today** has the forecast, the booking date, and a button for each thing that can be logged.
  Changeovers alone are enough, and old ones can be added for a head start.
- **Diary** has a calendar and every entry. Press an entry to correct or delete it.
- **Usage** shows what an ordinary day and a busy day burn, what each cylinder gave, which were
  short-lived, and how long the dealer takes.
- **Settings** has the waiting period, the dealer's day off, how many cylinders you own, and backups.

No message floats over a form. "Saved" and its Undo are hidden while one is open, as on Settings, and come
back if it's closed within their ten seconds. Settings and the first screen answer beneath their buttons.

## The rules that it keeps

The rules are in site/src/rules. There, `outlook` works out the forecast, the booking date and the gaps,
reading.stet says what a diary means, and harms.stet says what must never happen. Names in quotes below,
such as "A missed refill", are rules further down this page.

What's proved holds for any diary on any day, within these limits:

- The proofs cover what's worked out. What the screens draw and say is only tested, and no proof rules
  out a crash.
- They go by the diary, which may not match your kitchen. An entry counts once its day has come. One
  day's entries are read in the order ran out, delivered, changed over, booked, apart from "A booking and
  a delivery on one day".
- They take the estimates as given. So a day without gas can come unwarned if a cylinder holds less than
  the low end of the range, a busy day costs more than was learned, or the dealer is slower than was
  allowed for.

**Every cylinder is exactly one of full, connected or empty.** Its type allows nothing else. It's
proved that at most one is connected, that this is the one from the last changeover unless the gas
has run out since, and that each changeover accounts for just one connected or empty cylinder. The
number of full ones is proved too: each delivery adds one unless there was no empty for it, and each
changeover takes one if it can, apart from what "The first screen's spare" says. So is which delivery had
no empty.

**The first screen's spare stays** until there's a later changeover, unless you've since said that you own
just one. That's proved, whatever its dates are corrected to and whatever is added before them. That the
first screen marks its entries, and that the form keeps the marks, is only tested.

**Correcting the first screen's changeover adds no spare,** and takes none away unless it passes a delivery
that you logged afterwards. That's checked on every correction, and one that would is refused.

**The shelf has as many cylinders as you own,** if you've said how many. That's proved, and so are the
numbers of full and connected ones on it. Which dates the empty ones have is only tested.

**No refill is advised that would come before the next empty,** at the dealer's quickest, if you've said
how many you own. That's proved. So is that the day of the next empty, the quickest delay, the booking
date and "Booked too soon" follow "Exchanging an empty", apart from a move off the dealer's day off.
The next empty's day is only the likeliest, so a refill can still find no empty if the gas lasts longer,
or the dealer is quicker than on any of the last six deliveries.

**The booking date respects the waiting period.** It's proved that there's a date unless a refill is on
order, that it's never in the past, and that it's at least the waiting period after every logged booking
or delivery, whichever you count from. That includes one dated after today, unless the period is 0. It
also waits after the last one that went unlogged, so if you log only changeovers, it waits after each.

**Nobody waits for a refill that has come.** It's proved that a booking isn't on order if there's a delivery
on a later day, or one on its own day that was logged after it. So is that each new entry counts as logged
after all the others, and that such a delivery on the booking's day is timed at 0 days. That the dealer's
earlier delays are then left alone is only tested.

**The booking date is never the dealer's day off.** That's proved. So is that a date on that day moves
as "The dealer's day off" says, and still keeps the rules above. If the date wouldn't have been that
day, it's proved that every date, reason and gap is the same as with no day off.

**A sooner booking is offered only if there's a day for it.** It's proved that "You can book sooner" is
chosen just when you have no empty, and there's an earlier day, from today on, that the waiting period and
the day off allow.

**Any gap is shown,** from today until the next refill. It's proved that the gap is just the days from
the earliest end of the gas until the slowest delivery, or until tomorrow if the refill is overdue.
It's also proved that:

- The end of the gas follows from the cylinder in use, the spares, and the guests and trips.
- The slowest delivery is the slowest of the last six that were logged with their bookings. Your guess
  counts too, until there are three.
- The advised date leaves a gap only if it's as early as it can be. That's the first day, from today on,
  that the waiting period, the next empty and the dealer's day off allow.

The gap takes it that the dealer leaves the refill, even if you have no empty. A gap after that refill
isn't shown until it has come.

**A refill that's missed during a trip has its gap shown too.** It's proved that this gap follows "A
missed refill", and that each day at home without gas, until the refill comes again, is in one of the
two gaps. That covers just one miss, today or later. It doesn't cover a miss on a day that has passed,
and the page drops this warning once you're home.

**A cylinder in use is never a finished measurement.** It's proved that there's one measurement for
each cylinder whose end was logged, and no other. Each runs from a changeover to the very next
changeover or flame-out, and its ordinary, busy and away days are counted rightly. The usage is learned
from just those and your first guess. The cylinder in use gets no end date and no verdict.

These are proved too:

- Each date in the forecast is the first day that the gas that's left can't cover. That's never in the
  past, nor during a trip.
- The range covers every cylinder that's counted. Its early end never counts on a cylinder giving more
  than the last one did, if that was lit.
- A cylinder is marked short-lived or too long just as "Odd cylinders" says. The latest finished one is
  also marked short-lived whenever "A leak that goes on" says so, and the one in use never is. That odd
  cylinders are left out of the estimate is only tested.
- The booking date leaves the days to spare, unless it's as early as it can be, and the reason chosen
  for it is true. If you haven't said how many you own, it's earlier than it needs to be only so that
  somebody is home for the refill, or the dealer is open.
- The entries stay in order, with no event twice on a day. A change to an entry, or to guests, a festival
  or a trip, does just what it says, or is refused and alters nothing. It's refused only if it's there
  already, is an entry for a day that's still to come, is a flame-out with nothing connected, replaces
  something that has changed since it was seen, or corrects the first screen's changeover in a way that
  would upset the spares. A correction never adds an entry.
- Undoing a change puts the entries, guests, festivals and trips back just as they were. It's refused
  only if they've changed since.

These are checked as the page runs: that a saved diary or a backup is in order, with its dates and
settings within their limits. One that isn't is refused whole.

These are only tested:

- That guests don't hide an odd cylinder, where a busy day burns one and a half ordinary ones.
- The cost of a busy day, the usual life of a cylinder and the width of the range, against plain models
  and worked examples. Made-up families follow the advice for eleven months, with one cylinder, with
  two, and with the number not said, with a day off and without.
- All that's drawn, including the warnings. For generated diaries, the booking date, the gap's warning
  and the cylinders on the screen are compared with the outlook, and the warnings of a missed refill,
  of a leak and of entries after today with plain models. They also check that Today speaks of gas only
  if there's some on the shelf.
- Reading today's date, turning the first screen's answers into a diary, the forms and their hints,
  the Undo button, saving and backups. That includes a tab that missed another's save, a browser with
  no room to save, and that no message covers a form on a phone.

Nothing has been compared with a real kitchen, so the range is an estimate and not a promise.

## How it decides

The brief leaves these open. "Exchanging an empty" says what changes for a family that has said how
many cylinders it owns, and "The dealer's day off" when the booking date is moved.

- **Days.** Guests and festivals make busy days, which all cost the same. A day away burns nothing,
  even if it's also a festival. The day of a changeover belongs to the new cylinder.
- **Learning** uses the last eight finished cylinders. A busy day starts at one and a half ordinary
  days, and is then fitted by least squares, between one and four. So that an odd cylinder can't explain
  itself away, the first look for odd ones takes a busy day as one and a half. The cost is fitted to those
  that passed, and then again to those that pass at that cost. Dates can't always settle this: very heavy
  cooking can look like a leak.
- **Odd cylinders.** Once there are three, one that gave under 80% of the middle one is short-lived.
  Of two in the middle, the shorter counts. One over 150% probably hides a missed entry. Both are
  pointed out and left out of the estimate, but the range stretches to cover a short one while it's
  the latest, as a leak may still be there.
- **A leak that goes on** drags that middle one down. So the latest finished cylinder, if it was lit,
  is also compared with just the other lit ones among the last eight, in ordinary days before they're
  rounded. If there are at least two, and it gave under 80% of their middle one (the shorter of two),
  Today and Usage point it out, once each. That doesn't change what's counted. If the estimate counts
  it, the warning compares it with that middle one and says so, the table and the chart show it as
  counted, and no other warning calls the estimate "your usual".
- **The leak warning stops** on Today when a cylinder is finished that doesn't fall short in that way.
  Dates alone can't tell a lasting leak from new habits, so that happens once half of the others are
  about as short, even if the leak is still there. After 35, 35, 15 and 15 days, a third 15 stops it.
  After a long run of 35s, the fifth 15 does.
- **The range** runs from the shortest counted cylinder to the longest, plus 15% each way for one
  cylinder, 8% for two and 4% for more. With none, it's the family's guess give or take 25%.
- **The booking date** is the earliest end of all the gas in the house, less the slowest recent
  delivery and two days to spare, which can be changed. It moves earlier if nobody would be home for
  the refill, and later if the waiting period demands it. An overdue refill is taken to come tomorrow.
- **With no gas,** when nothing is connected and none is full, the gap's warning says that you have none
  until the refill comes. It leaves out the days that have passed.
- **A missed refill.** If the family may be away when the refill comes, booked or only advised, the
  page takes the last day away on which it may come, and the first day at home after that. The refill
  then comes the dealer's slowest delay later. The gap runs from the earliest end of all the gas to the
  day before that, and only days at home count. If it has more of them than the ordinary gap, Today
  warns of it too. The timeline and the calendar mark only the ordinary gap. Only one missed delivery
  is allowed for, so the second is taken to arrive even if it falls in another trip.
- **Missing entries.** A changeover with no full cylinder logged means that one came, and closes any
  open booking. So if the family really used a spare that the diary didn't know of, the page stops
  expecting the refill, and doesn't time it. The same goes for a first screen with no spare and a
  booking from before the changeover. If the waiting period starts from something that wasn't logged,
  it's counted from the latest day that could have been, and the page says so. A second booking
  replaces an open one.
- **A booking and a delivery on one day.** If the booking was logged first, or no other was open, the
  delivery answers it, with a delay of 0 days. Otherwise the delivery answers the earlier booking, and this
  one orders the next refill. The order of logging is kept through corrections and in backups. Older
  entries don't have it, and are read with the delivery first. To put a pair in the other order, delete the
  one that should come second, and log it again.
- **Spares.** Every delivery adds one, unless there was no empty for it, so the form says how many that
  makes if it wasn't on order. So does the form of a changeover that's corrected, or filled in before
  another, if it changes the number. **A forgotten changeover, or a delivery that's dated after its
  changeover, can leave a spare that isn't there,** and put the booking off by a whole cylinder. Today
  may not warn of that, so compare the shelf with your kitchen.
- **Entries dated after today** can't be typed in, but a backup or a clock that's put back can bring
  them, and such a backup is accepted. They're kept and pointed out, and count from their day. Only the
  waiting period counts from such a booking or delivery at once, since it may be the device's clock
  that's wrong. If that period is above 0, the notice says so and names the entry, even while a refill
  is on order. If it's 0, such an entry holds nothing back.
- **Limits.** Each event is logged once a day at most, so that a second press can't add a spare. Two
  cylinders that come together need two dates, and a later one puts the waiting period off. All
  cylinders are taken to be one size, and to be empty when they're taken off. So one that's handed
  back with gas in it is still measured as finished.
- **A trip can count as the dealer's delay.** A refill is timed from its booking to its delivery, even if
  nobody was home to take it.
- **A tab whose save failed** stays cut off once another tab saves. It doesn't show that tab's entries, and
  can't save its own.
- **The page is served at /.** The address /index.html isn't a screen, and only links to the diary.
- **The largest backup** that's accepted is 1,000,000 bytes.

## The first screen's spare

The first screen's answers were all true on the day that they were given, so the diary marks those entries,
and keeps the marks through corrections and in backups.

- **Its changeover leaves its spare,** whichever is dated first, and even if an earlier changeover that
  you add would have taken it. If there's a spare, that changeover doesn't close its booking either.
- **Correcting that changeover's date** gives what typing that date at first would have. It's refused if
  it would still change the spares, by passing another changeover or the delivery of its own cylinder.
  Correct that entry first.
- **The one exception** is a later date that passes a delivery which you logged afterwards. You had only
  the spares that you gave, so that delivery is taken to be the cylinder in use. The form says so first.
- **Diaries that were started before these marks can't be put right by the page,** since nothing in them
  says which entries came from the first screen. They read as they did, and a correction can still add or
  lose a spare, though the form now says so first. For one too many, delete the delivery that says
  "Already in the house". For one too few, log a delivery on or before the changeover's day. A first
  changeover that's deleted and typed in again has lost its mark, and is treated in the same way.

## Exchanging an empty

The dealer leaves a full cylinder only in exchange for one of yours. The first screen and Settings ask
how many you own: one, two, or not said. It starts as not said, as do older diaries and backups, and
then none of this applies. It's kept in backups, applies to the whole diary, and never alters an entry.
With one, the first screen offers no spare.

- **The shelf** shows just that many. Any that isn't full or connected is empty, even if the diary has
  no dates for it. The dealer is taken to have had the oldest empties. A refill on order is shown, but
  isn't one of them, and there's no outline for "No spare".
- **A delivery with no empty,** when all your cylinders were full or connected, adds no cylinder. The
  connected one counts as empty if there's a changeover that same day. Such a delivery still closes a
  booking, times the dealer and starts the waiting period. The form says so and accepts it, and Today
  names the latest one until there's a changeover on a later day. If that changeover finds no full
  cylinder, one is taken to have come, as "Missing entries" says, and the waiting period starts again.
- **The day of the next empty** is today if you have one. Otherwise it's the likeliest day for the flame
  to die or, with nothing connected, the likeliest end of a full one that's connected today.
- **The first day to book** is never before today or inside the waiting period. With one cylinder, it's
  the day of the next empty less the dealer's quickest delay, which is the least of the last six that
  were timed, or 0 if none was. With two, it's the day of the next empty, and tomorrow at the soonest if
  there's no empty yet. The days to spare can't bring it forward, so one cylinder often leaves a gap.
- **The booking date** is the earliest day, from that first day up to the last that leaves the days to
  spare, with nobody away from the booking until the slowest delivery. If there's none, it's the first
  day. With no empty, Today adds that you can book sooner should the flame die sooner, but only if there's
  a sooner day, from today on, that's outside the waiting period and on which the dealer is open. With two
  and no empty, it also says to book only once you've changed over.
- **Booked too soon.** If a refill on order is first due before the day of the next empty, Today warns
  of it, with both dates. It's first due after the dealer's usual delay, or tomorrow if it's overdue.
  The gaps still take that refill to be left with you.

## The dealer's day off

Settings asks which day of the week the dealer is shut, and the first screen doesn't. It starts as none,
as do older diaries and backups, and it's kept in backups. The booking date is first chosen as above.
Only if that's the day off does it move, and Today then says that the dealer is shut on that day.

- **It moves to** the first of these that there is:
  1. The latest earlier day that's open, with nobody away from the booking until the slowest delivery.
  2. The earliest such later day that still leaves the days to spare.
  3. The day before, even though you may be away.
  4. The day after, even if that leaves a gap, which is then shown.
- **It never moves** into the past or the waiting period, nor before "The first day to book" if you've
  said how many cylinders you own. Those outrank the wish for the day before. So a family that has said
  how many it owns usually gets the day after.
- **Nothing else skips that day.** Delays and the waiting period are in calendar days, so a refill may be
  due on it, and the waiting period may end on it, in which case "Booking opens on" names it. A booking or
  delivery that's logged on it counts as any other.

## Stet's parts

It uses the starter's look, extra/data_table, dialogs, toasts, the file button of uploads, and icons.
It leaves these:

- widgets/toasts on Settings and the first screen, since a toast would lie over their forms.
- widgets/tabs, since the screens are links, which lets Back work.
- extra/undo, since that restores an earlier diary whatever has happened since, and would erase another
  tab's entries. Undo here takes back just the latest change, and checks first.
- widgets/tooltips, since most readers will be on a phone, so every figure is written out.

There's no part for charts, so those are drawn here.
