import test_tabs { BrowserTab, css, wait }
import ../rules/fixtures { spell }
import ../rules/settings { Settings }
import ../visits { household, open_with, text_of }

with test_tabs

const address = "/?screen=diary"

fn marked(tab: BrowserTab, mark: Str) -> Text {
  tab.texts(css(".days [data-marks~={mark}]")).join(" ")
}

test "the calendar marks the forecast, and leaves out the days away" {
  plans = [spell(:festival, 3, 4), spell(:away, 18, 19)]
  tab = open_with(household(10, plans: plans, chosen: Settings { waiting_days: 30 }), address)
  expect marked(tab, "busy") == "4 5" and marked(tab, "away") == "19 20"
  expect marked(tab, "flame") == "18 21 22 23"
  expect marked(tab, "book") == "19"
  expect marked(tab, "gap") == "18 21 22 23"
}

test "a month starts under the right weekday, and shows what was logged" {
  tab = open_with(household(10), address)
  tab.click("Earlier month")
  expect tab.count(css(".days > span")) == 0 and tab.count(css(".days .day")) == 28
  expect tab.is_visible("19 Feb, Changed over") and tab.is_visible("14 Feb, Booked")
  tab.click("Earlier month")
  expect text_of(tab, ".month h2") == "January 2027" and tab.count(css(".days > span")) == 4
  tab.click("Go to today")
  expect text_of(tab, ".month h2") == "March 2027"
}

test "a form starts from the day that's chosen, and only a spell can be planned" {
  tab = open_with(household(10), address)
  tab.click("8 Mar")
  expect tab.is_disabled("Changed over")
  tab.click("Guests")
  expect tab.value("First day") == "2027-03-08"
  tab.click("Save")
  expect marked(tab, "busy") == "8"
}

test "with a spare, it's still this cylinder's end that's marked" {
  tab = open_with(household(10, more: [(:delivered, 0)]), address)
  expect marked(tab, "flame") == "19 20 21 22"
}

test "a calendar that was left open logs today's changeover on today" {
  tab = open_with(household(10), address)
  wait(72h)
  tab.click("Changed over")
  expect tab.value("Date") == "2027-03-04"
}
