// Chooses the day to book a refill, and finds any days that would be left without gas.
import ./days { Day }
import ./dealer { Delays }
import ./spells { Spell }

pub type Reason = in_good_time | before_a_trip | waiting_period | running_late

pub data Advice { book_on: Int, reason: Reason }

// `needed_by` is the first day on which the house may have no gas, and `opens` is the first on
// which the dealer takes a booking.
pub fn advise(
  needed_by: Int,
  opens: Int,
  delays: Delays,
  margin: Size,
  plans: [Spell],
  today: Day,
) -> Advice {
  claim result.book_on >= opens and result.book_on >= today

  // It's never later than it has to be for the slowest delivery to come with the margin to spare.
  claim result.book_on + delays.slowest + margin <= needed_by or result.book_on == max(opens, today)

  // It's earlier only so that somebody is in for the refill, and the reason that's given is true.
  claim result.is_true_to(needed_by - margin - delays.slowest, opens, delays, plans, today)

  first = max(opens, today)
  ideal = needed_by - margin - delays.slowest
  if ideal < first {
    return Advice {
      book_on: first,
      reason: if opens > today { :waiting_period } else { :running_late },
    }
  }

  // Somebody has to be in to take the cylinder.
  for day in reverse first..=ideal {
    if not is_away_during(plans, day, day + delays.slowest) {
      return Advice {
        book_on: day,
        reason: if day == ideal { :in_good_time } else { :before_a_trip },
      }
    }
  }

  Advice { book_on: ideal, reason: :in_good_time }
}

// `ideal` is the last day that leaves the margin to spare.
pub spec fn Advice.is_true_to(
  self,
  ideal: Int,
  opens: Int,
  delays: Delays,
  plans: [Spell],
  today: Day,
) -> Bool {
  match @reason {
    :in_good_time => @book_on == ideal and every day in max(opens, today)..ideal {
      is_home_for(plans, ideal, delays) or not is_home_for(plans, day, delays)
    }
    :before_a_trip => @book_on < ideal
      and is_home_for(plans, @book_on, delays)
      and every day in @book_on + 1..=ideal { not is_home_for(plans, day, delays) }
    :waiting_period => @book_on == opens and ideal < opens and today < opens
    :running_late => @book_on == today and ideal < today
  }
}

// Nobody is away from the day of a booking until its slowest delivery.
pub spec fn is_home_for(plans: [Spell], booked: Int, delays: Delays) -> Bool {
  every spell in plans {
    spell.kind is not :away or spell.last < booked or booked + delays.slowest < spell.first
  }
}

pub fn is_away_during(plans: [Spell], first: Int, last: Int) -> Bool {
  plans.any(spell => spell.kind is :away and spell.first <= last and first <= spell.last)
}

// When a refill should come, if the dealer takes the usual time or the longest.
pub data Arrival { usual: Int, latest: Int, is_overdue: Bool }

// One that's overdue could come at any time, so this counts on no sooner than tomorrow.
pub fn arrival(booked: Int, delays: Delays, today: Day) -> Arrival {
  claim result.latest >= booked + delays.slowest and today <= result.usual <= result.latest
  claim if not result.is_overdue { result.latest == booked + delays.slowest }
  claim result.is_due_for(booked, delays, today)

  due = booked + delays.slowest
  if due < today {
    return Arrival { usual: today + 1, latest: today + 1, is_overdue: true }
  }

  Arrival { usual: max(today, booked + delays.usual), latest: due, is_overdue: false }
}

pub spec fn Arrival.is_due_for(self, booked: Int, delays: Delays, today: Day) -> Bool {
  @is_overdue == (booked + delays.slowest < today)
    and @latest == (if @is_overdue { today + 1 } else { booked + delays.slowest })
    and @usual == (if @is_overdue { today + 1 } else { max(today, booked + delays.usual) })
}

// A stretch with no gas in the house. `cold_days` leaves out any on which the family is away.
pub data Gap { first: Int, last: Int, cold_days: Size }

pub fn gap(runs_out: Int, arrives: Int, plans: [Spell]) -> Gap? {
  claim is_the_gap(result, runs_out, arrives, plans)

  if arrives <= runs_out { return none }
  days = spells.tally(plans, runs_out, arrives)
  Gap { first: runs_out, last: arrives - 1, cold_days: days.days_at_home() }
}

pub spec fn is_the_gap(shown: Gap?, runs_out: Int, arrives: Int, plans: [Spell]) -> Bool {
  found = shown else return arrives <= runs_out
  runs_out < arrives
    and found.first == runs_out
    and found.last + 1 == arrives
    and found.cold_days == arrives - runs_out - spells.count_days(plans, runs_out, arrives, :away)
}
