import ./fixtures { day, spell }

const delays = Delays { quickest: 2, usual: 3, slowest: 5, refills_used: 3 }

test "a refill is overdue once the dealer has taken longer than ever" {
  expect arrival(day(-5), delays, day(0))
    == Arrival { usual: day(0), latest: day(0), is_overdue: false }
  expect arrival(day(-6), delays, day(0))
    == Arrival { usual: day(1), latest: day(1), is_overdue: true }
}

test "a refill is missed on its last day away, and the dealer starts over once somebody is home" {
  trips = [spell(:away, 5, 9), spell(:away, 0, 1), spell(:away, 3, 4), spell(:away, 11, 20)]
  expect miss(day(0), day(2), delays, trips)
    == Miss { away_on: day(1), home_on: day(2), arrives: day(7) }
  expect miss(day(0), day(3), delays, trips)
    == Miss { away_on: day(3), home_on: day(10), arrives: day(15) }
  expect miss(day(21), day(26), delays, trips + [spell(:guests, 21, 26)]) is none
}

test "a missed refill has no gap of its own if it only adds days away" {
  trips = [spell(:away, 2, 2), spell(:away, 5, 20)]
  missed = miss(day(0), day(4), delays, trips)
  expect missed?.arrives == day(8)
  expect missed_gap(day(0), missed, gap(day(0), day(5), trips), trips) is none
  expect missed_gap(day(0), missed, gap(day(0), day(4), trips), trips)
    == Gap { first: day(0), last: day(7), cold_days: 4 }
}

test "a gap runs until the day before the refill, and days away aren't cold" {
  expect gap(day(10), day(10), []) is none
  expect gap(day(10), day(15), [spell(:away, 12, 13)])
    == Gap { first: day(10), last: day(14), cold_days: 3 }
}
