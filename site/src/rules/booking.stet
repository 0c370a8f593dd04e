// Chooses the day to book a refill.
import ./days { Day }
import ./dealer { Delays }
import ./spells { Spell }

// The five after the first four are for a family that has to exchange an empty, and the last two
// are for a date that the dealer's day off has put off.
pub type Reason =
  | in_good_time
  | before_a_trip
  | waiting_period
  | running_late
  | after_a_trip
  | booking_opens
  | has_an_empty
  | awaits_an_empty
  | empty_in_time
  | shut_today
  | shut_as_booking_opens

pub data Advice { book_on: Int, reason: Reason }

// `needed_by` is the first day on which the house may have no gas, and `opens` is the first on
// which the dealer takes a booking.
pub fn advise(
  needed_by: Int,
  opens: Int,
  delays: Delays,
  margin: Size,
  plans: [Spell],
  today: Day,
) -> Advice {
  claim result.book_on >= opens and result.book_on >= today

  // It's never later than it has to be for the slowest delivery to come with the margin to spare.
  claim result.book_on + delays.slowest + margin <= needed_by or result.book_on == max(opens, today)

  // It's earlier only so that somebody is in for the refill, and the reason that's given is true.
  claim result.is_true_to(needed_by - margin - delays.slowest, opens, delays, plans, today)

  first = max(opens, today)
  ideal = needed_by - margin - delays.slowest
  if ideal < first {
    return Advice {
      book_on: first,
      reason: if opens > today { :waiting_period } else { :running_late },
    }
  }

  // Somebody has to be in to take the cylinder.
  for day in reverse first..=ideal {
    if not is_away_during(plans, day, day + delays.slowest) {
      return Advice {
        book_on: day,
        reason: if day == ideal { :in_good_time } else { :before_a_trip },
      }
    }
  }

  Advice { book_on: ideal, reason: :in_good_time }
}

// `ideal` is the last day that leaves the margin to spare.
pub spec fn Advice.is_true_to(
  self,
  ideal: Int,
  opens: Int,
  delays: Delays,
  plans: [Spell],
  today: Day,
) -> Bool {
  match @reason {
    :in_good_time => @book_on == ideal and every day in max(opens, today)..ideal {
      is_home_for(plans, ideal, delays) or not is_home_for(plans, day, delays)
    }
    :before_a_trip => @book_on < ideal
      and is_home_for(plans, @book_on, delays)
      and every day in @book_on + 1..=ideal { not is_home_for(plans, day, delays) }
    :waiting_period => @book_on == opens and ideal < opens and today < opens
    :running_late => @book_on == today and ideal < today
    else => false
  }
}

// Nobody is away from the day of a booking until its slowest delivery.
pub spec fn is_home_for(plans: [Spell], booked: Int, delays: Delays) -> Bool {
  every spell in plans {
    spell.kind is not :away or spell.last < booked or booked + delays.slowest < spell.first
  }
}

pub fn is_away_during(plans: [Spell], first: Int, last: Int) -> Bool {
  plans.any(spell => spell.kind is :away and spell.first <= last and first <= spell.last)
}
