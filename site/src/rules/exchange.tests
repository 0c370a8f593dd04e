import ./fixtures { day, spell }

const delays = Delays { quickest: 2, usual: 3, slowest: 5, refills_used: 3 }

// The advice on day 0. `empty_on` is none for one that's in hand.
fn advice(
  owned: Owned,
  empty_on: Int?,
  opens: Int = -5,
  last: Int = 20,
  plans: [Spell] = [],
) -> (Int, Reason) {
  empty = NextEmpty { day: day(empty_on else 0), is_in_hand: empty_on is none }
  allowed = empty.allows_booking_from(owned, delays, day(0))
  window = Window(day(0), day(opens), allowed, day(last) + delays.slowest, 0, delays)
  found = advise(window, empty, delays, plans)
  (found.book_on - day(0), found.reason)
}

test "with one, the refill is booked to come no sooner than the empty" {
  expect advice(:one, 10) == (8, :awaits_an_empty)
  expect advice(:one, 3) == (1, :awaits_an_empty)
  expect advice(:one, each(0, 1, 2)) == (0, :empty_in_time)
  expect advice(:one, none) == (0, :has_an_empty)
}

test "with two, it's booked on the day of the empty, and today only with one in hand" {
  expect advice(:two, 10) == (10, :awaits_an_empty)
  expect advice(:two, each(0, 1)) == (1, :awaits_an_empty)
  expect advice(:two, none, opens: 0) == (0, :has_an_empty)
}

test "the waiting period is the reason only when it ends last" {
  expect advice(:two, 10, opens: 9) == (10, :awaits_an_empty)
  expect advice(:two, 10, opens: 10) == (10, :booking_opens)
  expect advice(:one, 10, opens: 9) == (9, :booking_opens)
}

test "a trip puts the booking off only as far as the days to spare allow" {
  trip = [spell(:away, 5, 9)]
  expect advice(:two, none, last: 10, plans: trip) == (10, :after_a_trip)
  expect advice(:two, none, last: 9, plans: trip) == (0, :has_an_empty)
  expect advice(:two, none, plans: trip + [spell(:away, 15, 15)]) == (16, :after_a_trip)
  expect advice(:two, none, plans: [spell(:away, 6, 9), spell(:guests, 0, 5)]) == (0, :has_an_empty)
}
