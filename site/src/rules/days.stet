// Dates are counted in days since 1 January 1970, so that the rules are plain arithmetic.
import time

pub const first_day = 10_957  // 1 January 2000
pub const last_day = 47_481   // 31 December 2099

// A day that can be written in the diary. The limits catch a year that was only half typed. A day
// that's worked out, as in a forecast, is a plain Int.
pub type Day = Int where first_day <= it <= last_day

pub fn from_date(date: time.Date) -> Day? { Day.of(date.day_number()) }

// A forecast from a very odd diary can run past the year 9999, which has no dates.
pub fn has_date(day: Int) -> Bool { time.DayNumber.of(day) is not none }

pub fn to_date(day: Int) -> time.Date {
  time.Date.from_day_number(time.DayNumber.of(day) else panic("day {day} is off the calendar"))
}

expect "{to_date(first_day)} {to_date(last_day)}" == "2000-01-01 2099-12-31"
expect from_date(time.Date { year: 27, month: 3, day: 1 }) is none
