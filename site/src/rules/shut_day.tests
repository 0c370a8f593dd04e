import ./days { Day }
import ./fixtures { day, spell }

const delays = Delays { quickest: 2, usual: 3, slowest: 4, refills_used: 3 }

// Today is day 0, a Monday, and the dealer is shut on days 6, 13 and 20.
fn moved(
  planned: Int,
  first: Int,
  last: Int,
  opens: Int = 0,
  plans: [Spell] = [],
) -> (Int, Reason) {
  window = Window { today: day(0), opens: day(opens), first: day(first), last: day(last) }
  advice = Advice { book_on: day(planned), reason: :empty_in_time }
  found = avoid(advice, :sunday, window, delays, plans)
  (found.book_on - day(0), found.reason)
}

test "the day off is the one that the calendar calls by its name" (on: Day) {
  expect DayOff.all.filter(it => is_shut(it, on)) == [DayOff.all[days.to_date(on).weekday()]]
}

test "a date on which the dealer is open stays, with its reason" {
  planned = each(12, 14)
  expect moved(planned, 0, 20) == (planned, :empty_in_time)
}

test "it's the day before, if that's allowed" {
  expect moved(13, each(0, 12), 13) == (12, :in_good_time)
}

test "it's the day after if not, whether or not that leaves the days to spare" {
  last = each(5, 13, 20)
  expect moved(13, 13, last, opens: 13) == (14, :shut_as_booking_opens)
  expect moved(13, 13, last, opens: 12) == (14, :awaits_an_empty)

  window = Window(day(0), day(each(-1, 0)), none, day(last - 13) + delays.slowest, 0, delays)
  expect avoid(Advice { book_on: day(0), reason: :running_late }, :monday, window, delays, [])
    == Advice { book_on: day(1), reason: :shut_today }
}

test "it goes back past a trip, and past another day off" {
  expect moved(13, 0, 13, plans: [spell(:away, 12, 12)]) == (7, :before_a_trip)
  expect moved(13, 0, 13, plans: [spell(:away, 11, 12)]) == (5, :before_a_trip)
  expect moved(13, 0, 13, plans: [spell(:guests, 11, 12)]) == (12, :in_good_time)
}

test "with no day before the trip, it's after it, so far as the days to spare allow" {
  expect moved(13, 8, 14, plans: [spell(:away, 10, 12)]) == (14, :after_a_trip)
  expect moved(13, 13, 21, plans: [spell(:away, 18, 19)]) == (21, :after_a_trip)
}

test "with nobody home on any open day, it's next to the day off" {
  expect moved(13, 8, 13, plans: [spell(:away, 10, 12)]) == (12, :in_good_time)
  expect moved(13, 13, 20, opens: 13, plans: [spell(:away, 18, 19)]) == (14, :shut_as_booking_opens)
}
