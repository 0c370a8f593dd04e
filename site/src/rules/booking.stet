// The days within which a booking date is chosen, and the choice for a family that hasn't said how
// many cylinders it owns. exchange.stet chooses for one that has, and shut_day.stet then moves
// either date off the dealer's day off.
import ./days { Day }
import ./dealer { Delays }
import ./spells { Spell }

pub data Window {
  today: Day,
  // The first day, from today on, that's outside the waiting period.
  opens: Int,
  // The soonest that a booking may be advised for, which is later if it has to wait for an empty.
  first: Int,
  // The last day that leaves the days to spare. It's before `first` if there's no time for that.
  last: Int,
} where today <= opens <= first

// `needed_by` is the first day on which the house may have no gas.
pub fn Window.new(
  today: Day,
  wait_ends: Int?,
  empty_allows: Int?,
  needed_by: Int,
  margin: Size,
  delays: Delays,
) -> Window {
  opens = max(today, wait_ends else today)
  Window {
    today,
    opens,
    first: max(opens, empty_allows else today),
    last: needed_by - margin - delays.slowest,
  }
}

pub type Reason =
  | in_good_time           // It's as late as the days to spare and the day off allow.
  | before_a_trip          // It's earlier, so that somebody is home for the refill.
  | after_a_trip           // It's later, for the same reason.
  | waiting_period         // The waiting period ends too late to leave the days to spare.
  | running_late           // The last day that left them has passed.
  | booking_opens          // It's the first day that the waiting period allows.
  | has_an_empty           // It's today, as there's an empty in hand.
  | empty_in_time          // It's today, as there should be one by the time that the refill comes.
  | awaits_an_empty        // Any sooner, and there may be no empty.
  | shut_today             // It would have been today, but for the day off.
  | shut_as_booking_opens  // It would have been the end of the waiting period, but for the day off.

pub data Advice { book_on: Int, reason: Reason }

pub fn advise(window: Window, delays: Delays, plans: [Spell]) -> Advice {
  require window.first == window.opens  // There's no empty to wait for.
  claim result.book_on >= window.first

  // It's never later than it has to be for the slowest delivery to come with the days to spare.
  claim result.book_on <= window.last or result.book_on == window.first

  // It's earlier only so that somebody is in for the refill, and the reason that's given is true.
  claim result.is_true_to(window, delays, plans)

  if window.last < window.first {
    return Advice {
      book_on: window.first,
      reason: if window.opens > window.today { :waiting_period } else { :running_late },
    }
  }

  // Somebody has to be in to take the cylinder.
  for day in reverse window.first..=window.last {
    if not is_away_during(plans, day, day + delays.slowest) {
      return Advice {
        book_on: day,
        reason: if day == window.last { :in_good_time } else { :before_a_trip },
      }
    }
  }

  Advice { book_on: window.last, reason: :in_good_time }
}

pub spec fn Advice.is_true_to(self, window: Window, delays: Delays, plans: [Spell]) -> Bool {
  (today, opens, last) = (window.today, window.opens, window.last)
  match @reason {
    :in_good_time => @book_on == last and every day in window.first..last {
      is_home_for(plans, last, delays) or not is_home_for(plans, day, delays)
    }
    :before_a_trip => @book_on < last
      and is_home_for(plans, @book_on, delays)
      and every day in @book_on + 1..=last { not is_home_for(plans, day, delays) }
    :waiting_period => @book_on == opens and last < opens and today < opens
    :running_late => @book_on == today and last < today
    else => false
  }
}

// Nobody is away from the day of a booking until its slowest delivery.
pub spec fn is_home_for(plans: [Spell], booked: Int, delays: Delays) -> Bool {
  every spell in plans {
    spell.kind is not :away or spell.last < booked or booked + delays.slowest < spell.first
  }
}

pub fn is_away_during(plans: [Spell], first: Int, last: Int) -> Bool {
  plans.any(spell => spell.kind is :away and spell.first <= last and first <= spell.last)
}
