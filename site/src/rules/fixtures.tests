// Short ways for tests to write days and spells. Day 0 is Monday 1 March 2027, on which the clock
// of a page test starts.
import ./days { Day }
import ./spells { Spell, SpellKind }

pub fn day(offset: Int) -> Day { 20_878 + offset }

pub fn spell(kind: SpellKind, first: Int, last: Int) -> Spell {
  Spell { kind, first: day(first), last: day(last) }
}
