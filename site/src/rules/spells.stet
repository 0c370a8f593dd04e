// Guests, festivals and trips, and what they make of each day's cooking.
import json { Json }
import ./days { Day }

pub type SpellKind = guests | festival | away

// A run of days that weren't ordinary. It includes both `first` and `last`.
pub data Spell { kind: SpellKind, first: Day, last: Day, note: Text = "" } where first <= last

pub Spell is Json

pub fn Spell.covers(self, day: Int) -> Bool { @first <= day <= @last }

pub type Cooking = away | ordinary | busy

// Spells may overlap. Nobody cooks in an empty house, so a trip outranks the others.
pub fn cooking_on(spells: [Spell], day: Int) -> Cooking {
  claim (result is :away)
    == any spell in spells { spell.kind is :away and spell.first <= day <= spell.last }
  claim (result is :ordinary) == every spell in spells { day < spell.first or spell.last < day }

  if spells.any(spell => spell.covers(day) and spell.kind is :away) { return :away }
  if spells.any(spell => spell.covers(day)) { :busy } else { :ordinary }
}

// What a busy day burns, as a percentage of an ordinary day. Gas is measured in the same unit
// throughout the rules, so 3,000 is enough for 30 ordinary days.
pub type BusyCost = Int where ordinary_cost <= it <= max_busy_cost

pub const ordinary_cost = 100
pub const max_busy_cost = 400

// How many ordinary days this much gas would last, to the nearest day.
pub fn in_ordinary_days(gas: Int) -> Int { (gas + ordinary_cost / 2) / ordinary_cost }

pub fn Cooking.cost(self, busy_cost: BusyCost) -> Int {
  match self {
    :away => 0
    :ordinary => ordinary_cost
    :busy => busy_cost
  }
}

// How many days of each sort there were in some stretch of time.
pub data Tally { ordinary: Size = 0, busy: Size = 0, away: Size = 0 }

pub fn Tally.days_at_home(self) -> Int { @ordinary + @busy }

pub fn Tally.gas(self, busy_cost: BusyCost) -> Int { @ordinary * ordinary_cost + @busy * busy_cost }

// Counts the days from `since` up to `until`, but not `until` itself. So the day of a changeover
// belongs to the new cylinder alone.
pub fn tally(spells: [Spell], since: Int, until: Int) -> Tally {
  claim result.ordinary == count_days(spells, since, until, :ordinary)
  claim result.busy == count_days(spells, since, until, :busy)
  claim result.away == count_days(spells, since, until, :away)
  claim result.ordinary + result.busy + result.away == max(0, until - since)

  var counts = Tally {}
  for day in since..until {
    match cooking_on(spells, day) {
      :ordinary => counts.ordinary += 1
      :busy => counts.busy += 1
      :away => counts.away += 1
    }
  }

  counts
}

pub spec fn count_days(spells: [Spell], since: Int, until: Int, cooking: Cooking) -> Int {
  range_list(since, until).count(day => cooking_on(spells, day) == cooking)
}

pub spec fn Tally.counts(self, spells: [Spell], since: Int, until: Int) -> Bool {
  @ordinary == count_days(spells, since, until, :ordinary)
    and @busy == count_days(spells, since, until, :busy)
    and @away == count_days(spells, since, until, :away)
}
