// How dates and amounts are written. The day comes before the month, as it does in India.
import time
import ./rules/days

pub const weekdays: [Str; 7] = ["Mon", "Tue", "Wed", "Thu", "Fri", "Sat", "Sun"]

fn day_and_month(day: Int) -> Text {
  shown = days.to_date(day)
  "{shown.day} {time.month_names[shown.month - 1].first_bytes(3)}"
}

fn with_year(day: Int) -> Text {
  if days.has_date(day) { "{day_and_month(day)} {days.to_date(day).year}" } else { "beyond 9999" }
}

// The year is only written where it could be in doubt.
fn needs_year(day: Int, today: Int) -> Bool { (day - today).abs() >= 180 }

// "9 Mar"
pub fn date(day: Int, today: Int) -> Text {
  if needs_year(day, today) { with_year(day) } else { day_and_month(day) }
}

// "Tue 9 Mar"
pub fn weekday_date(day: Int, today: Int) -> Text {
  if not days.has_date(day) { return date(day, today) }
  "{weekdays[days.to_date(day).weekday() - 1]} {date(day, today)}"
}

// "9 Mar – 2 Apr", or one date if they're the same.
pub fn dates(first: Int, last: Int, today: Int) -> Text {
  if first == last { return date(first, today) }
  if not needs_year(first, today) and not needs_year(last, today) {
    return "{day_and_month(first)} – {day_and_month(last)}"
  }

  is_one_year = days.has_date(last) and days.to_date(first).year == days.to_date(last).year
  "{if is_one_year { day_and_month(first) } else { with_year(first) }} – {with_year(last)}"
}

pub fn month(shown: time.YearMonth) -> Text { "{time.month_names[shown.month - 1]} {shown.year}" }

pub fn day_count(count: Int) -> Text { count.with_noun("day", "days") }

pub fn relative(day: Int, today: Int) -> Text {
  match day - today {
    0 => "today"
    1 => "tomorrow"
    -1 => "yesterday"
    else => if day > today { "in {day - today} days" } else { "{today - day} days ago" }
  }
}

pub fn kilograms(grams: Int) -> Text { "{(F64(grams) / 1000.0).to_fixed(1)} kg" }

const monday = 20_878

expect weekday_date(monday + 8, monday) == "Tue 9 Mar"
expect dates(monday - 200, monday - 1, monday) == "13 Aug 2026 – 28 Feb 2027"
expect dates(monday - 200, monday - 100, monday) == "13 Aug – 21 Nov 2026"

expect [-2, -1, 0, 1, 2].map(offset => relative(monday + offset, monday)).join(", ")
  == "2 days ago, yesterday, today, tomorrow, in 2 days"

test "any day that could be forecast can be written" (first: u32, length: u32) {
  (start, end) = (monday + Int(first), monday + Int(first) + length)
  for text in [date(end, monday), weekday_date(end, monday), dates(start, end, monday)] {
    if end > 2_932_896 { expect text.ends_with("beyond 9999") } else { expect not text.is_empty() }
  }
}
