// Chooses the day to book for a family that has said how many cylinders it owns. The dealer leaves
// a full one only in exchange for an empty, so the date follows the next empty, and not the gas.
import ./booking { Advice, Reason, Window, is_away_during, is_home_for }
import ./days { Day }
import ./dealer { Delays }
import ./forecast { Range, Supply }
import ./kitchen { Kitchen }
import ./settings { Owned }
import ./spells { Spell }
import ./usage { Usage }

// `day` is today if there's one in hand, and otherwise the likeliest day that there will be.
pub data NextEmpty { day: Int, is_in_hand: Bool }

// There's none if the family hasn't said how many it owns.
pub fn next_empty(
  home: Kitchen,
  flame: Range,
  learned: Usage,
  plans: [Spell],
  today: Day,
) -> NextEmpty? {
  if home.owned is :not_said { return none }
  if not home.has_no_empty() { return NextEmpty { day: today, is_in_hand: true } }
  if home.connected_since() is not none {
    return NextEmpty { day: flame.likely, is_in_hand: false }
  }

  one_full = Supply {}.with_spares(1, learned.capacity)
  NextEmpty {
    day: forecast.range(one_full, plans, learned.busy_cost, today).likely,
    is_in_hand: false,
  }
}

// The soonest that the empty lets a refill be booked. With one cylinder, the stove is cold until
// the refill comes, so it's booked ahead. With two there's a spare to cook on, so the family can
// wait until it's sure of an empty.
pub fn NextEmpty.allows_booking_from(self, owned: Owned, delays: Delays, today: Day) -> Int {
  if owned is :one { return @day - delays.quickest }
  if @is_in_hand { @day } else { max(@day, today + 1) }
}

pub fn advise(window: Window, empty: NextEmpty, delays: Delays, plans: [Spell]) -> Advice {
  // The window waits for the empty, unless that's in hand.
  require empty.day <= window.first + delays.quickest
  require not empty.is_in_hand or window.first == window.opens
  claim is_the_date(result.book_on, window, delays, plans)
  claim is_the_reason(result, window, empty, delays)

  first = window.first
  if is_away_during(plans, first, first + delays.slowest) {
    for day in first + 1..=window.last {
      if not is_away_during(plans, day, day + delays.slowest) {
        return Advice { book_on: day, reason: :after_a_trip }
      }
    }
  }

  reason: Reason = if first == window.today {
    if empty.is_in_hand { :has_an_empty } else { :empty_in_time }
  } else {
    if first == window.opens { :booking_opens } else { :awaits_an_empty }
  }

  Advice { book_on: first, reason }
}

// The soonest that a booking is advised for.
pub spec fn first_day(
  empty: NextEmpty,
  owned: Owned,
  opens: Int,
  delays: Delays,
  today: Day,
) -> Int {
  allowed = max(today, opens)
  if owned is :one { return max(allowed, empty.day - delays.quickest) }
  max(max(allowed, empty.day), if empty.is_in_hand { today } else { today + 1 })
}

// It's the window's earliest day with somebody in for the refill, or else its first.
pub spec fn is_the_date(book_on: Int, window: Window, delays: Delays, plans: [Spell]) -> Bool {
  (first, last) = (window.first, window.last)
  if any day in first..=last { is_home_for(plans, day, delays) } {
    first <= book_on <= last
      and is_home_for(plans, book_on, delays)
      and every day in first..book_on { not is_home_for(plans, day, delays) }
  } else {
    book_on == first
  }
}

pub spec fn is_the_reason(
  advice: Advice,
  window: Window,
  empty: NextEmpty,
  delays: Delays,
) -> Bool {
  (book_on, today, opens, first) = (advice.book_on, window.today, window.opens, window.first)
  match advice.reason {
    :after_a_trip => first < book_on
    :booking_opens => book_on == first == opens and today < opens
    :has_an_empty => book_on == today and empty.is_in_hand
    :awaits_an_empty => book_on == first and opens < first and not empty.is_in_hand
    :empty_in_time =>
      book_on == today and not empty.is_in_hand and empty.day <= today + delays.quickest
    else => false
  }
}
