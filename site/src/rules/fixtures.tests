// Short ways for tests to write days, spells and entries. Day 0 is Monday 1 March 2027, on which
// the clock of a page test starts.
import time
import ./days { Day }
import ./diary { Diary }
import ./logbook { Entry, Event, Logbook }
import ./settings { Settings }
import ./spells { Spell, SpellKind }

pub fn day(offset: Int) -> Day { 20_878 + offset }

pub fn spell(kind: SpellKind, first: Int, last: Int) -> Spell {
  Spell { kind, first: day(first), last: day(last) }
}

pub fn entry(event: Event, offset: Int) -> Entry { Entry { day: day(offset), event } }

pub fn log_of(events: [(Event, Int)]) -> Logbook {
  var log = Logbook()
  for (event, offset) in events { log.add(entry(event, offset)) }
  log
}

// These two are for diaries that are written with real dates.
pub fn on(date: Str) -> Day {
  days.from_date(time.Date.parse(date) else panic("not a date")) else panic("not a diary's date")
}

pub fn diary_of(
  changeovers: [Str],
  more: List<(Event, Str)> = [],
  trips: List<(Str, Str)> = [],
  guests: List<(Str, Str)> = [],
) -> Diary {
  var log = Logbook()
  for date in changeovers { log.add(Entry { day: on(date), event: :changed }) }
  for (event, date) in more { log.add(Entry { day: on(date), event }) }
  plans = trips.map(((first, last)) => Spell { kind: :away, first: on(first), last: on(last) })
    + guests.map(((first, last)) => Spell { kind: :guests, first: on(first), last: on(last) })
  Diary { settings: Settings {}, log, spells: plans }
}

// Changeovers for `diary_of`, each named by its last. They're for tests on 8 January 2027, when the
// first is nearly out of gas. The first two are 30 days apart, and the third is 40.
pub const until_11_december: [Str] = ["2026-09-12", "2026-10-12", "2026-11-11", "2026-12-11"]
pub const until_29_december: [Str] = ["2026-09-30", "2026-10-30", "2026-11-29", "2026-12-29"]
pub const until_16_december: [Str] = ["2026-08-18", "2026-09-27", "2026-11-06", "2026-12-16"]

// Three cylinders have each lasted 30 days, so the range is 28.8 to 31.2. The fourth was connected
// on day 0. The dealer has taken 2, 5 and 3 days.
pub const history: List<(Event, Int)> = [
  (:changed, -90),
  (:booked, -63),
  (:delivered, -61),
  (:changed, -60),
  (:booked, -37),
  (:delivered, -32),
  (:changed, -30),
  (:booked, -5),
  (:delivered, -2),
  (:changed, 0),
]
