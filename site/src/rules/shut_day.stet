// Moves a booking off the day of the week on which the dealer is shut.
import ./booking { Advice, Reason, Window, is_away_during, is_home_for }
import ./dealer { Delays }
import ./settings { DayOff }
import ./spells { Spell }

// Day 0 was a Thursday. This needs no date, since a forecast can run off the calendar.
pub fn is_shut(day_off: DayOff, day: Int) -> Bool {
  claim result == falls_on(day_off, day)

  day_off.weekday == (day + 3).floor_mod(7) + 1
}

pub fn avoid(
  planned: Advice,
  day_off: DayOff,
  window: Window,
  delays: Delays,
  plans: [Spell],
) -> Advice {
  require window.first <= planned.book_on <= max(window.first, window.last)
  claim if falls_on(day_off, planned.book_on) {
    is_the_move(result.book_on, planned.book_on, day_off, window, delays, plans)
      and is_the_reason(result, planned.book_on, window, delays, plans)
  } else {
    result == planned
  }

  (shut, first, last) = (planned.book_on, window.first, window.last)
  if not is_shut(day_off, shut) { return planned }

  for day in reverse first..shut {
    if suits(day, day_off, delays, plans) {
      has_trip = is_away_during(plans, day, last + delays.slowest)
      return Advice { book_on: day, reason: if has_trip { :before_a_trip } else { :in_good_time } }
    }
  }

  for day in shut + 1..=last {
    invariant every passed in shut + 1..day { not is_good(passed, day_off, delays, plans) }

    if suits(day, day_off, delays, plans) {
      if day == first + 1 { break }  // It's just the day after, which no trip has put off.
      return Advice { book_on: day, reason: :after_a_trip }
    }
  }

  if first < shut { return Advice { book_on: shut - 1, reason: :in_good_time } }

  reason: Reason = if shut == window.today {
    :shut_today
  } else if shut == window.opens {
    :shut_as_booking_opens
  } else {
    :awaits_an_empty
  }

  Advice { book_on: shut + 1, reason }
}

// The dealer is open, and somebody will be in for the refill.
fn suits(day: Int, day_off: DayOff, delays: Delays, plans: [Spell]) -> Bool {
  not is_shut(day_off, day) and not is_away_during(plans, day, day + delays.slowest)
}

// Day 20,822 was Monday 4 January 2027.
pub spec fn falls_on(day_off: DayOff, day: Int) -> Bool {
  since_monday = (day - 20_822).floor_mod(7)
  match day_off {
    :no_day => false
    :monday => since_monday == 0
    :tuesday => since_monday == 1
    :wednesday => since_monday == 2
    :thursday => since_monday == 3
    :friday => since_monday == 4
    :saturday => since_monday == 5
    :sunday => since_monday == 6
  }
}

spec fn is_good(day: Int, day_off: DayOff, delays: Delays, plans: [Spell]) -> Bool {
  not falls_on(day_off, day) and is_home_for(plans, day, delays)
}

// It's the latest good day before `shut`, or else the earliest after it, within the window.
// With none, it's the day before if that's allowed, or else the day after.
pub spec fn is_the_move(
  book_on: Int,
  shut: Int,
  day_off: DayOff,
  window: Window,
  delays: Delays,
  plans: [Spell],
) -> Bool {
  (first, last) = (window.first, window.last)
  if any day in first..shut { is_good(day, day_off, delays, plans) } {
    first <= book_on < shut
      and is_good(book_on, day_off, delays, plans)
      and every day in book_on + 1..shut { not is_good(day, day_off, delays, plans) }
  } else if any day in shut + 1..=last { is_good(day, day_off, delays, plans) } {
    shut < book_on <= last
      and is_good(book_on, day_off, delays, plans)
      and every day in shut + 1..book_on { not is_good(day, day_off, delays, plans) }
  } else {
    book_on == if first < shut { shut - 1 } else { shut + 1 }
  }
}

pub spec fn is_the_reason(
  advice: Advice,
  shut: Int,
  window: Window,
  delays: Delays,
  plans: [Spell],
) -> Bool {
  (today, opens, first, last) = (window.today, window.opens, window.first, window.last)
  book_on = advice.book_on
  is_day_after_first = shut == first and book_on == shut + 1
  match advice.reason {
    :in_good_time => book_on == shut - 1 and book_on <= last
    :before_a_trip => book_on < shut and is_home_for(plans, book_on, delays) and any trip in plans {
      trip.kind is :away and book_on + delays.slowest < trip.first <= last + delays.slowest
    }
    :after_a_trip => shut < book_on
      and is_home_for(plans, book_on, delays)
      and any trip in plans { trip.kind is :away and first <= trip.last < book_on }
    :shut_today => is_day_after_first and shut == today
    :shut_as_booking_opens => is_day_after_first and shut == opens and today < opens
    :awaits_an_empty => is_day_after_first and opens < shut
    else => false
  }
}
