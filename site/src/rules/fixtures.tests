// Short ways for tests to write days, spells and entries. Day 0 is Monday 1 March 2027, on which
// the clock of a page test starts.
import ./days { Day }
import ./logbook { Entry, Event, Logbook }
import ./spells { Spell, SpellKind }

pub fn day(offset: Int) -> Day { 20_878 + offset }

pub fn spell(kind: SpellKind, first: Int, last: Int) -> Spell {
  Spell { kind, first: day(first), last: day(last) }
}

pub fn entry(event: Event, offset: Int) -> Entry { Entry { day: day(offset), event } }

pub fn log_of(events: [(Event, Int)]) -> Logbook {
  var log = Logbook()
  for (event, offset) in events { log.add(entry(event, offset)) }
  log
}
