// When a refill should come, and any days that would be left without gas until it does.
import ./days { Day }
import ./dealer { Delays }
import ./spells { Spell, cooking_on }

// When a refill should come, if the dealer takes the usual time or the longest.
pub data Arrival { usual: Int, latest: Int, is_overdue: Bool }

// One that's overdue could come at any time, so this counts on no sooner than tomorrow.
pub fn arrival(booked: Int, delays: Delays, today: Day) -> Arrival {
  claim result.is_due_for(booked, delays, today)

  due = booked + delays.slowest
  if due < today {
    return Arrival { usual: today + 1, latest: today + 1, is_overdue: true }
  }

  Arrival { usual: max(today, booked + delays.usual), latest: due, is_overdue: false }
}

pub spec fn Arrival.is_due_for(self, booked: Int, delays: Delays, today: Day) -> Bool {
  @is_overdue == (booked + delays.slowest < today)
    and @latest == (if @is_overdue { today + 1 } else { booked + delays.slowest })
    and @usual == (if @is_overdue { today + 1 } else { max(today, booked + delays.usual) })
}

// A refill that came to an empty house on `away_on`. The dealer starts over once somebody is home.
pub data Miss { away_on: Int, home_on: Int, arrives: Int }

// The latest miss of a refill that may come on any day from `first` to `last`, if there can be one.
pub fn miss(first: Int, last: Int, delays: Delays, plans: [Spell]) -> Miss? {
  claim is_the_miss(result, first, last, delays, plans)

  for away_on in reverse first..=last {
    if cooking_on(plans, away_on) is :away {
      home_on = first_day_home(plans, away_on)
      return Miss { away_on, home_on, arrives: home_on + delays.slowest }
    }
  }

  none
}

// One trip may run straight into another.
fn first_day_home(plans: [Spell], from: Int) -> Int {
  var day = from
  while cooking_on(plans, day) is :away { day += 1 }
  day
}

pub spec fn is_the_miss(
  found: Miss?,
  first: Int,
  last: Int,
  delays: Delays,
  plans: [Spell],
) -> Bool {
  missed = found else return every day in first..=last { cooking_on(plans, day) is not :away }
  first <= missed.away_on <= last
    and (every day in missed.away_on + 1..=last { cooking_on(plans, day) is not :away })
    and missed.away_on < missed.home_on
    and (every day in missed.away_on..missed.home_on { cooking_on(plans, day) is :away })
    and cooking_on(plans, missed.home_on) is not :away
    and missed.arrives == missed.home_on + delays.slowest
}

// A stretch with no gas in the house. `cold_days` leaves out any on which the family is away.
pub data Gap { first: Int, last: Int, cold_days: Size }

pub fn gap(runs_out: Int, arrives: Int, plans: [Spell]) -> Gap? {
  claim is_the_gap(result, runs_out, arrives, plans)

  if arrives <= runs_out { return none }
  days = spells.tally(plans, runs_out, arrives)
  Gap { first: runs_out, last: arrives - 1, cold_days: days.days_at_home() }
}

// The gap that a missed refill leaves, if it has more cold days than the `ordinary` one.
pub fn missed_gap(runs_out: Int, missed: Miss?, ordinary: Gap?, plans: [Spell]) -> Gap? {
  found = try gap(runs_out, try missed?.arrives, plans)
  if found.cold_days > (ordinary?.cold_days else 0) { found } else { none }
}

pub spec fn days_home(plans: [Spell], since: Int, until: Int) -> Int {
  max(0, until - since) - spells.count_days(plans, since, until, :away)
}

pub spec fn is_the_gap(shown: Gap?, runs_out: Int, arrives: Int, plans: [Spell]) -> Bool {
  found = shown else return arrives <= runs_out
  runs_out < arrives
    and found.first == runs_out
    and found.last + 1 == arrives
    and found.cold_days == arrives - runs_out - spells.count_days(plans, runs_out, arrives, :away)
}
