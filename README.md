# Gas Diary

A cylinder of cooking gas has no gauge. This page learns how long one lasts in your kitchen from the
dates on which you change it, allowing for guests, festivals and trips. It gives a range for when the
flame will die, says when to book, and warns of any days that you may be left without gas. It has no
server, and the diary stays in your browser.

Nothing has been compared with a real kitchen, so the range is an estimate and not a promise.

## Getting a booking date

Run `stet run --watch`, and open http://127.0.0.1:8080. This example works on any day, in a browser
that has no diary yet.

1. Give today as the day that you connected your cylinder, say that one lasts about 40 days, and press
   "Start the diary".
2. The page says that the flame will most likely die in 40 days, and that you should book in 24. The gas
   could end in 30 days, and it allows 4 for the dealer and 2 to spare.
3. In Settings, change the waiting period to 30 days and save it. Today now says to book in 30 days, and
   warns that you could be without gas for 4.

Today has a button for each thing that can be logged. Changeovers alone are enough, and old ones can be
added for a head start. Diary lists the entries, and you can press one to correct or delete it. Usage
shows what has been learned, and Settings has the backups. To see a fuller diary, press "Look round an
example" on the first screen.

## The rules

### Entries

- **Each event is logged once a day at most,** so a second press can't add a spare. Two cylinders that come
  together need two dates, and the later one puts the waiting period off.
- **A change is refused** if it's there already, is an entry for a day that's still to come, is a flame-out
  with nothing connected, or replaces something that has changed since you saw it. "The first screen's
  spare" has the only other cause.
- **Undo** takes back the latest change, unless the entries, guests, festivals or trips have changed since.
  It's offered for ten seconds. No message floats over a form, so Undo is hidden for as long as one is open,
  and Settings and the first screen answer beneath their buttons.
- **One day's entries** are read in the order ran out, delivered, changed over, booked. The cylinder that a
  changeover takes off can still be the empty for that day's delivery.
- **A delivery answers the booking of its own day,** with a delay of 0 days, if that booking was logged first
  or no other was open. Otherwise it answers the earlier booking, and the new one orders the next refill.
  Corrections keep the order of logging, so to swap a pair, delete the one that should come second and log
  it again. Entries from before the order was kept are read with the delivery first.
- **A second booking replaces an open one.**
- **An entry that's dated after today** can come from a backup, or from a clock that's put back. It's kept
  and pointed out, and counts from its day. Only a waiting period above 0 counts from it at once, since the
  device's clock may be wrong, and the notice then names the entry.

### Cylinders

- **Every cylinder is exactly one of full, connected or empty.** A delivery adds a full one. A changeover
  empties the connected one and connects a full one, and a flame-out only empties it.
- **A changeover with no full cylinder** means that one came unlogged. That closes any open booking without
  timing it, even if you really used a spare that the diary didn't know of. If the first screen gave no spare,
  its changeover closes an earlier booking in the same way.
- **The form warns you** if a delivery that wasn't on order adds a spare, or if a changeover that's corrected
  or filled in changes their number. Even so, a forgotten changeover, or a delivery that's dated after its
  changeover, can leave a spare that isn't there, and put the booking off by a whole cylinder. Today may not
  warn of that, so **compare the shelf with your kitchen.**
- **You can say that you own one cylinder or two,** since the dealer leaves a full one only in exchange for
  an empty. That starts as not said, and applies to the whole diary. The shelf then shows just that many,
  besides any on order. Any that isn't full or connected is empty, and the dealer has had the oldest empties.
- **A delivery with no empty adds no cylinder,** if you've said how many you own. It still closes a booking,
  times the dealer and starts the waiting period. The form says so, and Today names the latest such
  delivery until there's a changeover on a later day.

### The first screen's spare

The first screen's answers were all true on the day that you gave them, so the diary marks those entries,
and keeps the marks through corrections. That screen offers no spare if you own just one.

- **Its changeover leaves its spare,** whichever is dated first, and even if an earlier changeover that you
  add would have taken it. The spare stays until a later changeover, unless you say that you own just one.
  If there's a spare, that changeover doesn't close the first screen's booking either.
- **Correcting that changeover's date** gives what typing that date at first would have. It's refused if it
  would still change the spares, by passing another changeover or the delivery of its own cylinder. Correct
  that entry first.
- **The one exception** is a later date that passes a delivery which you logged afterwards. You had only the
  spares that you gave, so that delivery is taken to be the cylinder in use.
- **Without the marks, a correction can add or lose a spare.** Older diaries have none, and nor does a first
  changeover that's deleted and typed in again. For one spare too many, delete the delivery that says
  "Already in the house". For one too few, log a delivery on or before the changeover's day.

### What it learns

- **A cylinder is measured** from its changeover to the next changeover or flame-out, so the one in use never
  counts as finished. The day of a changeover belongs to the new cylinder. The last eight are learned from.
  All are taken to be one size, and to be empty when they're taken off.
- **Guests and festivals make busy days,** which all cost the same. A day away burns nothing, even if it's
  also a festival. A busy day starts at one and a half ordinary days, and is fitted by least squares, between
  one and four.
- **Odd cylinders** are pointed out and left out of the estimate, once there are three lit ones to compare.
  One that gave under 80% of the middle one is short-lived, and one over 150% probably hides a missed entry.
  Of two in the middle, the shorter counts. The first look for them takes a busy day as one and a half, so
  that an odd one can't explain itself away. The cost is fitted to those that pass, and then again to those
  that pass at that cost. Very heavy cooking can still look like a leak.
- **A leak that goes on** drags the middle one down. So the latest finished cylinder, if it was lit, is also
  pointed out if it gave under 80% of the middle one of at least two other lit ones among the eight. That
  doesn't change what's counted. If it is counted, the warning says so, and no warning calls the estimate
  "your usual". Dates can't tell a lasting leak from new habits, so the warning stops once half of the others
  are about as short. After 35, 35, 15 and 15 days, a third 15 stops it.
- **The range** of what a cylinder holds runs from the shortest counted one to the longest, plus 15% each way
  for one cylinder, 8% for two and 4% for more. With none, it's your guess give or take 25%. It stretches to
  cover the latest one if that was short, as a leak may still be there.
- **The flame dies** on the first day that the gas that's left can't cover. That's never in the past, nor
  during a trip.
- **The dealer's quickest, usual and slowest delays** come from the last six deliveries that were logged with
  their bookings. Your guess counts toward the slowest until there are three, and the quickest is 0 until
  there's one. A trip can count as the dealer's delay, since a refill is timed even if nobody was home.

### The booking date

There's a booking date unless a refill is on order. It's chosen between a first day and a last. A day is
clear if nobody is away from then until the slowest delivery.

- **The first day** is never in the past or inside the waiting period. That runs from your last delivery or
  booking, whichever you choose. If that wasn't logged, it runs from the latest day that it could have been,
  and the page says so.
- **The first day also waits for the next empty,** if you've said how many you own. The next empty is today
  if you have one. Otherwise it's the likeliest day for the flame to die, or with nothing connected, the
  likeliest end of a full one that's connected today. With one cylinder, you can book ahead of it by the
  dealer's quickest delay, which often leaves a gap. With two, you wait for that day, and at least until
  tomorrow if there's no empty yet, and Today says to book only once you've changed over.
- **The last day** is the earliest end of all the gas in the house, less the slowest delay and the days to
  spare, which start at two. If that's before the first day, the date is the first day.
- **The date** is the latest clear day between the two, or else the last day. If you've said how many you own,
  it's the earliest clear day, or else the first day.
- **A date on the dealer's day off** moves, and Today says so. Between the first day and the last, it goes to
  the latest earlier day that's open and clear, or else to the earliest later one. Failing that, it goes to
  the day before if the first day allows, or else to the day after, even if that leaves a gap. There's no day
  off until you give one in Settings. Delays and the waiting period don't skip it, so either can end on it.
- **Today says that you can book sooner** should the flame die sooner, if you have no empty and there's an
  earlier day, from today on, that the waiting period and the day off allow.

### Warnings about the refill

- **A gap** runs from the earliest end of the gas until the slowest delivery, or until tomorrow if the refill
  is overdue. Only days at home count, from today on. If nothing is connected or full, the warning says that
  you have no gas until the refill comes. The dealer is taken to leave the refill even if you have no empty,
  and a gap after that refill isn't shown until it has come.
- **A refill may be missed** if you could be away when it comes, whether it's booked or only advised. The page
  takes the last such day, and expects the refill the slowest delay after you're home. If that gap has more
  days than the ordinary one, Today warns of it too, though the timeline and the calendar don't mark it. Only
  one miss is allowed for, today or later, so the warning goes once you're home.
- **A refill is booked too soon** if it's first due before the next empty, and Today then gives both dates.
  It's first due after the dealer's usual delay, or tomorrow if it's overdue.

### Saving

- **A backup** holds the whole diary, with its settings, marks and order of logging. The largest that's
  accepted is 1,000,000 bytes. A backup or a saved diary is refused whole if it's out of order, or has a date
  or a setting outside its limits. A setting that an older one lacks takes its starting value.
- **A tab whose save failed** warns you, and stays cut off once another tab saves. It doesn't show that tab's
  entries, and can't save its own.
- **The diary is at the address /.** The address /index.html isn't a screen, and only links there.

## What is proved, and what is only tested

The proofs hold for any diary on any day. They cover what's worked out, and not what the screens draw or
say, and they don't rule out a crash. They go by the diary, which may not match your kitchen. They also take
the estimates as given, so a cold day can come unwarned if a cylinder holds less than the range, a busy day
costs more than was learned, or the dealer is slower than was allowed for. Likewise, a refill can find no
empty if the gas lasts longer than is likeliest, or the dealer is quicker than on its last six deliveries.

These are proved:

- A change or an Undo does just what it says, or is refused for one of the causes above and alters nothing.
  The entries stay in order, and each new one counts as logged after all the others.
- The cylinders, the spares, the refill on order and the dealer's delays follow from the entries as the rules
  say, and the shelf has the right numbers of full and connected ones.
- Each finished cylinder is measured once, with its days counted rightly, and the usage is learned from
  nothing else but your guess. The right cylinders are marked as odd or as leaking, and the range covers
  every counted one and reaches down to the latest, if that was lit.
- The dates of the forecast, the booking date and its reason, the offer to book sooner, and the three warnings
  about the refill all follow their rules.
- Separately from those rules, no spare is imagined, the first screen's isn't lost, and the shelf has as many
  as you own. Nobody waits for a refill that has come, rings a dealer who's shut, or is advised a refill that
  would come before the next empty. A day off changes no advice but a date that falls on it, and once a
  delivery has been timed, you're warned of every cold day until the next refill.

That correcting the first screen's changeover keeps the spares is checked on every correction. A saved diary
or a backup is checked whenever it's read.

These are only tested:

- The cost of a busy day, the usual life and the width of the range are compared with plain models and worked
  examples. So is that odd cylinders are left out, and that guests don't hide one where a busy day burns one
  and a half. Made-up families also follow the advice for eleven months.
- All that's drawn is tested, including the words of the warnings and the dates of the empties on the shelf.
  For generated diaries, Today is compared with what was worked out, and with plain models.
- Tests cover reading today's date, turning the first screen's answers into marked entries, the forms and
  their hints, the Undo button, saving and backups. They include two tabs at once, a browser with no room to
  save, and forms on a small phone.

## Working on it

It's written in Stet, whose pages are experimental, and it has only been tried in Chromium. `stet test` runs
the tests, `stet prove` proves the claims, and `stet release` writes the site to site/dist.

The rules are in site/src/rules. Start at outlook.stet, which works out all that Today says. What's proved is
stated in reading.stet, promises.stet and harms.stet, which mustn't share their reasoning with the code that
they check. The page tests' helpers are in site/src/visits.tests.

The page uses the starter's look, extra/data_table, dialogs, toasts, the file button of uploads, and icons.
There's no part for charts, so those are drawn here. It leaves out these parts:

- widgets/toasts would lie over the forms on Settings and the first screen.
- widgets/tabs isn't needed, since the screens are links, which lets Back work.
- extra/undo restores an earlier diary whatever has happened since, so it would erase another tab's entries.
- widgets/tooltips doesn't suit a phone, which most readers will use, so every figure is written out.
