// Says when the gas will run out, given the guests and trips that are planned.
import ./days { Day }
import ./kitchen { Kitchen }
import ./spells { BusyCost, Spell, cooking_on, count_days }
import ./usage { Capacity, Usage }

// The days on which a flame may die.
pub type Range { pub readonly earliest: Int, pub readonly likely: Int, pub readonly latest: Int }
  claim @earliest <= @likely <= @latest

// The gas that's left, if the cylinders hold little, the usual amount or plenty.
pub data Supply { low: Int = 0, typical: Int = 0, high: Int = 0 } where 0 <= low <= typical <= high

pub fn left_after(capacity: Capacity, burned: Int) -> Supply {
  Supply {
    low: max(0, capacity.low - burned),
    typical: max(0, capacity.typical - burned),
    high: max(0, capacity.high - burned),
  }
}

// What's in the connected cylinder at the start of today, which is nothing if there isn't one.
pub fn left_in_connected(home: Kitchen, plans: [Spell], learned: Usage, today: Day) -> Supply {
  claim result.is_what_remains(learned, home.connected_since(), plans, today)

  since = home.connected_since() else return Supply {}
  proof counting_days_gives_the_gas(plans, learned.busy_cost, since, today)
  left_after(learned.capacity, spells.tally(plans, since, today).gas(learned.busy_cost))
}

pub fn Supply.with_spares(self, count: Size, capacity: Capacity) -> Supply {
  Supply {
    low: @low + count * capacity.low,
    typical: @typical + count * capacity.typical,
    high: @high + count * capacity.high,
  }
}

pub fn range(supply: Supply, plans: [Spell], busy_cost: BusyCost, today: Day) -> Range {
  claim runs_out_on(result.earliest, supply.low, plans, busy_cost, today)
  claim runs_out_on(result.likely, supply.typical, plans, busy_cost, today)
  claim runs_out_on(result.latest, supply.high, plans, busy_cost, today)

  // A flame that's burning isn't said to have died already, or to die with nobody at home.
  claim every day in [result.earliest, result.likely, result.latest] {
    today <= day and cooking_on(plans, day) is not :away
  }

  Range {
    earliest: day_gas_ends(supply.low, plans, busy_cost, today),
    likely: day_gas_ends(supply.typical, plans, busy_cost, today),
    latest: day_gas_ends(supply.high, plans, busy_cost, today),
  }
}

fn day_gas_ends(gas: Int, plans: [Spell], busy_cost: BusyCost, today: Day) -> Int {
  require gas >= 0
  claim runs_out_on(result, gas, plans, busy_cost, today)
  claim cooking_on(plans, result) is not :away

  var day: Int = today, left = gas
  loop {
    invariant day >= today and left >= 0 and left == gas - burned(plans, busy_cost, today, day)

    needed = cooking_on(plans, day).cost(busy_cost)
    if needed > left { return day }
    left -= needed
    day += 1
  }
}

// Each amount is a cylinder's, less what every day since it was connected has burned.
pub spec fn Supply.is_what_remains(
  self,
  learned: Usage,
  connected: Day?,
  plans: [Spell],
  today: Day,
) -> Bool {
  since = connected else return @low == 0 and @typical == 0 and @high == 0
  gone = burned(plans, learned.busy_cost, since, today)
  @low == max(0, learned.capacity.low - gone)
    and @typical == max(0, learned.capacity.typical - gone)
    and @high == max(0, learned.capacity.high - gone)
}

// These are the days on which `left` runs out, with this many full cylinders to follow it.
pub spec fn Range.is_the_end_of(
  self,
  left: Supply,
  spares: Int,
  learned: Usage,
  plans: [Spell],
  today: Day,
) -> Bool {
  (holds, cost) = (learned.capacity, learned.busy_cost)
  runs_out_on(@earliest, left.low + spares * holds.low, plans, cost, today)
    and runs_out_on(@likely, left.typical + spares * holds.typical, plans, cost, today)
    and runs_out_on(@latest, left.high + spares * holds.high, plans, cost, today)
}

// There's enough gas for every day before `day`, but not for that one too.
pub spec fn runs_out_on(
  day: Int,
  gas: Int,
  plans: [Spell],
  busy_cost: BusyCost,
  today: Day,
) -> Bool {
  before = burned(plans, busy_cost, today, day)
  today <= day and before <= gas < before + burned_on(plans, busy_cost, day)
}

pub spec fn burned(plans: [Spell], busy_cost: BusyCost, since: Int, until: Int) -> Int {
  range_list(since, until).sum(day => burned_on(plans, busy_cost, day))
}

pub spec fn burned_on(plans: [Spell], busy_cost: BusyCost, day: Int) -> Int {
  match cooking_on(plans, day) {
    :away => 0
    :ordinary => 100
    :busy => busy_cost
  }
}

proof fn counting_days_gives_the_gas(plans: [Spell], busy_cost: BusyCost, since: Int, until: Int) {
  claim burned(plans, busy_cost, since, until)
    == count_days(plans, since, until, :ordinary) * 100
      + count_days(plans, since, until, :busy) * busy_cost
  decreases max(0, until - since)

  if since < until {
    counting_days_gives_the_gas(plans, busy_cost, since, until - 1)
  }
}
