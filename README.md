# Gas Diary

A cylinder of cooking gas has no gauge. This page learns how long one lasts in your kitchen from the
dates on which you change it, allowing for guests, festivals and trips. It gives a range for when the
flame will die, says when to book, and warns of any days that you may be left without gas.

It has no server, and the diary stays in your browser. It's written in Stet, whose pages are
experimental, and it has only been tried in Chromium.

    stet run --watch    # serves it at http://127.0.0.1:8080
    stet test           # runs the tests, some of them in Chromium
    stet prove          # proves the claims
    stet release        # writes the site to site/dist

## Using it

Say when you connected the cylinder that's in use, or look round the example family first.

- **Today** has the forecast, the booking date, and a button for each thing that can be logged.
  Changeovers alone are enough, and old ones can be added for a head start.
- **Diary** has a calendar and every entry. Press an entry to correct or delete it.
- **Usage** shows what an ordinary day and a busy day burn, what each cylinder gave, which were
  short-lived, and how long the dealer takes.
- **Settings** has the waiting period, and backups.

## The rules that it keeps

The rules are in site/src/rules, which has no vars or views. Each proof is for calls that return.

**Every cylinder is exactly one of full, connected or empty.** Its type allows nothing else. It's
proved that at most one is connected, that this is the one from the last changeover unless the gas
has run out since, and that each changeover accounts for just one connected or empty cylinder. The
number of full ones is only tested.

**The booking date respects the waiting period.** It's proved that the date is never in the past,
and is at least the waiting period after every logged booking or delivery, whichever the family
counts from. Counting from one that wasn't logged is only tested.

**Any gap is shown.** It's proved that the gap covers every day from the earliest forecast end of the
gas until the slowest delivery, and that if the advised date leaves a gap, it's today or the day that
booking opens. The forecast that this starts from, and the warning on the screen, are only tested.

**A cylinder in use is never a finished measurement.** It's proved that there's one measurement for
each empty cylinder and no other, that each has a logged start and a later logged end, and that the
usage is learned from just those and the family's first guess.

These are proved too:

- For a given amount of gas, the forecast day is the first that it can't cover. That's never in the
  past, nor during a trip.
- The range's early end never counts on a cylinder giving more than the last one did, if that was lit.
- The slowest delivery that's allowed for is no quicker than any of the last six.
- The logbook stays in order, with no event twice on a day, and a refused change alters nothing.

These are only tested: fitting the cost of a busy day, judging a cylinder short-lived, the width of
the range, the gas that's left, booking ahead of a trip, saving, backups, and all that's drawn. One
test has a made-up family follow the advice for eleven months. Nothing has been compared with a real
kitchen, so the range is an estimate and not a promise.

## How it decides

The brief leaves these open.

- **Days.** Guests and festivals make busy days, which all cost the same. A day away burns nothing,
  even if it's also a festival. The day of a changeover belongs to the new cylinder.
- **Learning** uses the last eight finished cylinders. A busy day starts at one and a half ordinary
  days, and is then fitted by least squares, between one and four.
- **Odd cylinders.** Once there are three, one that gave under 80% of the median is short-lived. One
  over 150% probably hides a missed entry. Both are pointed out and left out of the estimate, but
  the range stretches to cover a short one while it's the latest, as a leak may still be there.
- **The range** runs from the shortest counted cylinder to the longest, plus 15% each way for one
  cylinder, 8% for two and 4% for more. With none, it's the family's guess give or take 25%.
- **The booking date** is the earliest end of all the gas in the house, less the slowest recent
  delivery and two days to spare, which can be changed. It moves earlier if nobody would be home for
  the refill, and later if the waiting period demands it. An overdue refill is taken to come tomorrow.
- **Missing entries.** A changeover with no full cylinder logged means that one came, and closes any
  open booking. If the waiting period starts from something that wasn't logged, it's counted from
  the latest day that could have been, and the page says so. A second booking replaces an open one.
- **Entries dated after today** can't be typed in, but a backup or a clock that's put back can bring
  them. They're kept and pointed out, and count from their day. Only the waiting period counts from
  such a booking or delivery at once, since it may be the device's clock that's wrong.
- **Limits.** Each event can be logged once a day, so two cylinders that come together need two
  dates. All cylinders are taken to be one size, and to be empty when they're taken off.

## Stet's parts

It uses the starter's look, extra/data_table, dialogs, toasts, the file button of uploads, and icons.
It leaves these:

- widgets/tabs, since the screens are links, which lets Back work.
- extra/undo, since that restores a whole earlier diary, and would erase another tab's entries. Undo
  here reverses just the latest change.
- widgets/tooltips, since most readers will be on a phone, so every figure is written out.

There's no part for charts, so those are drawn here.
