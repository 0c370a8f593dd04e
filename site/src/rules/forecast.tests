import ./fixtures { day, log_of, spell }

const thirty_days = Capacity { low: 2800, typical: 3000, high: 3300 }

// The range for a cylinder that was connected on day 0, when a busy day costs two ordinary ones.
fn range_on(today: Int, plans: [Spell]) -> (Int, Int, Int) {
  learned = Usage { capacity: thirty_days, busy_cost: 200 }
  supply = left_in_connected(
    kitchen.replay(log_of([(:changed, 0)]), :not_said),
    plans,
    learned,
    day(today),
  )
  found = range(supply, plans, 200, day(today))
  (found.earliest - day(0), found.likely - day(0), found.latest - day(0))
}

test "the range stays where it is as ordinary days pass" {
  expect range_on(each(0..=28), []) == (28, 30, 33)
}

test "guests bring it forward, whether they've been or are still to come" {
  expect range_on(10, [spell(:guests, 2, 4)]) == (25, 27, 30)
  expect range_on(10, [spell(:guests, 12, 14)]) == (25, 27, 30)
}

test "the flame can't die during a trip" {
  expect range_on(10, [spell(:away, 28, 37)]) == (38, 40, 43)
}

test "a cylinder that has outlasted its range may go today, and no earlier" {
  expect range_on(29, []) == (29, 30, 33)
  expect range_on(90, []) == (90, 90, 90)
}

test "spares add whole cylinders" {
  supply = Supply { low: 100, typical: 300, high: 600 }
  expect supply.with_spares(2, thirty_days) == Supply { low: 5700, typical: 6300, high: 7200 }
}
