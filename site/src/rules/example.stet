// A made-up household, for looking round before starting a diary. Its days count from today.
import ./days { Day }
import ./diary { Diary }
import ./logbook { Entry, Event, Logbook }
import ./settings { Settings }
import ./spells { Spell, SpellKind }

const events: List<(Event, Int)> = [
  (:changed, -250),
  (:booked, -221), (:delivered, -218), (:changed, -214),
  (:booked, -192), (:delivered, -190), (:changed, -185),
  (:booked, -146), (:delivered, -141), (:changed, -138),
  (:booked, -116), (:delivered, -113), (:changed, -110),
  (:booked, -83), (:delivered, -79), (:changed, -75),
  (:ran_out, -51), (:booked, -51), (:delivered, -49), (:changed, -49),
  (:booked, -22), (:delivered, -19), (:changed, -15),
]

const occasions: List<(SpellKind, Int, Int, Str)> = [
  (:guests, -205, -198, "Amma and Appa"),
  (:away, -172, -163, "Wedding in Madurai"),
  (:festival, -132, -129, "Laddus and murukku"),
  (:guests, -128, -123, "Meera's family"),
  (:festival, -36, -34, "Puja at home"),
  (:guests, -9, -8, "College friends"),
  (:guests, 3, 6, "Ravi and the children"),
  (:away, 17, 19, "Weekend in Mysuru"),
]

pub fn diary_on(today: Day) -> Diary {
  var log = Logbook()
  for (event, offset) in events {
    log.add(Entry { day: Day.of(today + offset) else continue, event })
  }

  var all = List<Spell>()
  for (kind, from, to, note) in occasions {
    first = Day.of(today + from) else continue
    all.push(Spell { kind, first, last: Day.of(today + to) else continue, note })
  }

  Diary { settings: Settings {}, log, spells: all }
}
