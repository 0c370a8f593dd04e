import test_tabs { css }
import ../rules/fixtures { log_of, spell }
import ../visits { household, open_with, text_of }

with test_tabs

const address = "/?screen=usage"

// Cylinders of 40 ordinary days; 20 ordinary and 10 busy; 20 ordinary; and 40 ordinary and 5 away.
// Without the short third one, least squares gives a busy day 194% of an ordinary one, as
// the spread is 66.7 and the guess of 150% weighs 8.
fn varied() -> Diary {
  log = log_of([-145, -105, -75, -55, -10].map(offset => (:changed, offset)))
  Diary { ..household(0), log, spells: [spell(:guests, -100, -91), spell(:away, -30, -26)] }
}

test "the figures say what an ordinary day and a busy day burn" {
  tab = open_with(varied(), address)

  // The usual life is (4000 + 3940 + 4000) / 3 = 3980, so a day burns 14,200 / 39.8 g.
  expect text_of(tab, ".figures .headline") == "40 days | 356 g | 692 g"
  expect tab.texts(css(".figures .muted")) == [
    "of ordinary cooking, in a range of 38 to 42.",
    "going by 3 finished cylinders.",
    "or 1.9 ordinary days.",
  ]
}

test "the table has every cylinder, and no measurement for the one in use" {
  tab = open_with(varied(), address)
  expect tab.texts(css("tbody tr")) == [
    "No. 5 since 19 Feb 10 0 0 Still in use",
    "No. 4 5 Jan – 19 Feb 40 0 5 40 Counted",
    "No. 3 16 Dec – 5 Jan 20 0 0 20 Short-lived",
    "No. 2 16 Nov – 16 Dec 20 10 0 39 Counted",
    "No. 1 7 Oct – 16 Nov 40 0 0 40 Counted",
  ]
}

test "each column is as tall as the gas that its cylinder gave" {
  tab = open_with(varied(), address)
  expect text_of(tab, ".column b") == "40 | 39 | 20 | 40 | 10…"
  expect text_of(tab, ".column.short small") == "3"
  day_height = tab.bounding_box(css(".life-chart")).height / 40.0
  ordinary =
    tab.bounding_boxes(css(".column .ordinary")).map(box => (box.height / day_height).round())
  expect ordinary == [40.0, 20.0, 20.0, 40.0, 10.0]
  expect (tab.bounding_box(css(".column:nth-child(3) .busy")).height / day_height).round() == 19.0
}

test "a short-lived cylinder is pointed out, and on the first screen while it's the latest" {
  tab = open_with(varied(), address)
  expect text_of(tab, ".odd-cylinder strong") == "No. 3 (16 Dec – 5 Jan) was unusually short-lived."
  expect tab.has_text(css(".odd-cylinder"), "20 days of ordinary cooking, against your usual 40.")
  tab.click("Today")
  expect tab.count(css(".odd-cylinder")) == 0
  tab.click("Ran out")
  tab.click("Save")
  expect text_of(tab, ".odd-cylinder strong") == "No. 5 (19 Feb – 1 Mar) was unusually short-lived."
}

test "the dealer's delays are listed, newest first" {
  tab = open_with(household(10), address)
  expect text_of(tab, ".deliveries li") == "14 Feb 3 days | 13 Jan 5 days | 18 Dec 2 days"
  bars = tab.bounding_boxes(css(".deliveries span"))
  track = tab.bounding_boxes(css(".deliveries li div"))[0]
  expect bars.map(bar => (bar.width * 5.0 / track.width).round()) == [3.0, 5.0, 2.0]
}

test "with nothing logged, the figures are called guesses" {
  tab = open_with(Diary { ..household(0), log: log_of([]) }, address)
  expect text_of(tab, ".figures .headline") == "35 days | 405 g | 608 g"
  expect tab.has_text(css(".figures"), "your guess") and tab.has_text(css(".figures"), "assumed")
  expect tab.is_visible("No cylinder has been connected yet.")
}

test "a cylinder that hides a changeover is pointed out, and stands above the usual line" {
  log = log_of([-130, -100, -40, -10].map(offset => (:changed, offset)))
  tab = open_with(Diary { ..household(0), log }, address)
  expect text_of(tab, ".odd-cylinder strong") == "No. 2 (21 Nov – 20 Jan) lasted surprisingly long."
  chart = tab.bounding_box(css(".life-chart"))
  line = tab.bounding_box(css(".life-chart .usual"))
  expect ((line.y + line.height - chart.y) * 60.0 / chart.height).round() == 30.0
}
