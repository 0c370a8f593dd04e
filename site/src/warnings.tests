// The warnings, on diaries that were worked through by hand. Today is 8 January 2027.
import clock { FakeClock }
import test_tabs { BrowserTab, css }
import time
import ./rules/days { Day }
import ./rules/diary { Diary }
import ./rules/logbook { Entry, Event, Logbook }
import ./rules/settings { Settings }
import ./rules/spells { Spell }
import ./visits { open_with, text_of }

with Clock = FakeClock { ms: 1_799_398_800_000 }
with test_tabs

fn on(date: Str) -> Day {
  days.from_date(time.Date.parse(date) else panic("not a date")) else panic("not a diary's date")
}

fn diary_of(
  changeovers: [Str],
  more: List<(Event, Str)> = [],
  trips: List<(Str, Str)> = [],
) -> Diary {
  var log = Logbook()
  for date in changeovers { log.add(Entry { day: on(date), event: :changed }) }
  for (event, date) in more { log.add(Entry { day: on(date), event }) }
  plans = trips.map(((first, last)) => Spell { kind: :away, first: on(first), last: on(last) })
  Diary { settings: Settings {}, log, spells: plans }
}

const every_30_days: [Str] = ["2026-09-12", "2026-10-12", "2026-11-11", "2026-12-11"]

test "a refill that's due during a trip shows the gap that missing it would cause" {
  trips: List<(Str, Str)> = each(
    [("2027-01-08", "2027-01-20")],
    [("2027-01-08", "2027-01-14"), ("2027-01-15", "2027-01-20")],
  )

  tab = open_with(diary_of(every_30_days, more: [(:booked, "2027-01-07")], trips: trips))
  expect text_of(tab, ".booking-card .headline") == "11 Jan"
  expect tab.count(css(".gap-warning")) == 0
  expect text_of(tab, ".missed-refill strong")
    == "If nobody takes the refill in, you could be without gas for 4 days (21 Jan – 24 Jan)."
  expect text_of(tab, ".missed-refill p")
    == "That's if the dealer comes again by 25 Jan, 4 days after you're home on 21 Jan."
}

test "with a spare to come home to, a missed refill leaves no gap" {
  tab = open_with(
    diary_of(every_30_days, more: [(:delivered, "2026-12-15"), (:booked, "2027-01-07")], trips: [
      ("2027-01-08", "2027-01-20"),
    ])
  )

  expect tab.has_text(css(".reasons"), "ask a neighbour")
  expect tab.count(css(".gap-warning, .missed-refill")) == 0
}

test "a refill that's only advised can be missed too, and both gaps are shown" {
  tab = open_with(diary_of(every_30_days, trips: [("2027-01-09", "2027-01-20")]))
  expect text_of(tab, ".booking-card .headline") == "Today"
  expect text_of(tab, ".gap-warning strong")
    == "You could be without gas for 1 day (8 Jan – 11 Jan)."
  expect text_of(tab, ".missed-refill strong")
    == "If nobody takes the refill in, you could be without gas for 5 days (8 Jan – 24 Jan)."
}
