import ./fixtures { day, spell }

const delays = Delays { quickest: 2, usual: 3, slowest: 5, refills_used: 3 }

// The advice on day 0, with a margin of two days.
fn advice(needed_by: Int, opens: Int, plans: [Spell] = []) -> (Int, Reason) {
  found = advise(Window(day(0), day(opens), none, day(needed_by), 2, delays), delays, plans)
  (found.book_on - day(0), found.reason)
}

test "a booking leaves time for the slowest delivery and the margin" {
  expect advice(20, -5) == (13, :in_good_time)
  expect advice(20, 13) == (13, :in_good_time)
  expect advice(7, 0) == (0, :in_good_time)
}

test "a booking waits for the waiting period, however soon the gas will end" {
  expect advice(20, 14) == (14, :waiting_period)
  expect advice(0, 1) == (1, :waiting_period)
}

test "when the best day has passed, it's today" { expect advice(6, 0) == (0, :running_late) }

test "a booking is brought forward so that the refill comes before a trip" {
  expect advice(20, 0, [spell(:away, 12, 19)]) == (6, :before_a_trip)
  expect advice(20, 0, [spell(:guests, 12, 19)]) == (13, :in_good_time)
}

test "a trip doesn't bring a booking into the waiting period" {
  expect advice(20, 7, [spell(:away, 12, 19)]) == (13, :in_good_time)
}
