import ./days
import ./fixtures { day, spell }

expect "{days.to_date(day(0))}" == "2027-03-01"

test "a spell includes both of its ends, and a tally leaves out its last day" {
  visit = [spell(:guests, 2, 4)]
  expect tally(visit, day(0), day(10)) == Tally { ordinary: 7, busy: 3 }
  expect tally(visit, day(0), day(4)) == Tally { ordinary: 2, busy: 2 }
  expect tally(visit, day(4), day(4)) == Tally {}
}

test "a day in several spells is counted once, and a trip outranks the others" {
  overlapping = [spell(:guests, 0, 5), spell(:away, 4, 7), spell(:festival, 1, 2)]
  expect tally(overlapping, day(0), day(10)) == Tally { ordinary: 2, busy: 4, away: 4 }
}

expect Tally { ordinary: 10, busy: 2, away: 7 }.gas(150) == 1300
