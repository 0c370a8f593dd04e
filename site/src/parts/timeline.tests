import test_tabs { BrowserTab, css }
import ../rules/fixtures { spell }
import ../rules/settings { Settings }
import ../visits { household, open_with, text_of }

with test_tabs

// The days that a shape covers on the screen, counted from today, on a scale of `length` days.
fn days_under(tab: BrowserTab, sort: Str, shape: Str, length: F64) -> (F64, F64) {
  track = tab.bounding_box(css(".sort-{sort} .track"))
  box = tab.bounding_box(css(".sort-{sort} .{shape}"))
  day_width = track.width / length
  (
    ((box.x - track.x) / day_width).round(),
    ((box.x + box.width - track.x) / day_width).round() - 1.0,
  )
}

test "each bar is drawn over the days that its words give" {
  plans = [spell(:guests, -9, -8), spell(:festival, 3, 4), spell(:away, 90, 99)]
  tab = open_with(household(10, plans: plans, chosen: Settings { waiting_days: 30 }))
  expect text_of(tab, ".axis span") == "Today | 8 Mar | 15 Mar | 22 Mar"
  expect tab.texts(css(".timeline li")) == [
    "Flame dies 17 Mar – 20 Mar",
    "Waiting period 17 Feb – 18 Mar",
    "Book 19 Mar",
    "Refill comes 22 Mar – 24 Mar",
    "Maybe no gas 17 Mar – 23 Mar",
    "Festival 4 Mar – 5 Mar",
  ]
  expect days_under(tab, "gas", "burning", 28.0) == (0.0, 15.0)
  expect days_under(tab, "gas", "bar", 28.0) == (16.0, 19.0)
  expect days_under(tab, "gas", "likely", 28.0) == (18.0, 18.0)
  expect days_under(tab, "waiting", "bar", 28.0) == (0.0, 17.0)
  expect days_under(tab, "booking", "bar", 28.0) == (18.0, 18.0)
  expect days_under(tab, "refill", "bar", 28.0) == (21.0, 23.0)
  expect days_under(tab, "gap", "bar", 28.0) == (16.0, 22.0)
  expect days_under(tab, "busy", "bar", 28.0) == (3.0, 4.0)
}

test "a spare has a bar of its own" {
  tab = open_with(household(10, more: [(:delivered, 0)]))
  expect text_of(tab, ".sort-gas") == "Flame dies 19 Mar – 22 Mar | Spare runs out 17 Apr – 22 Apr"
}
