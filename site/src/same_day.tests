// Bookings and deliveries on one day, which mean different things in different orders. Today is
// Friday 8 January 2027.
import test_tabs { BrowserTab, css }
import ./rules/diary { Diary }
import ./rules/fixtures { diary_of, until_11_december }
import ./rules/logbook { Event }
import ./rules/settings { Settings }
import ./visits { backup_from, clock_on, log, open_with, restored_from, text_of }

with Clock = clock_on("2027-01-08")
with test_tabs

const today = "2027-01-08"

fn booked_on_1_january(more: List<(Event, Str)> = [], waiting_days: Int = 21) -> Diary {
  book = diary_of(until_11_december, more: more + [(:booked, "2027-01-01")])
  Diary { ..book, settings: Settings { waiting_days } }
}

// The booking date or the due date, and how long the dealer has taken.
fn refill_and_delays(tab: BrowserTab) -> Text {
  tab.click("Usage")
  delays = text_of(tab, ".deliveries li")
  tab.click(css("nav a", text: "Today"))
  "{text_of(tab, ".booking-card .eyebrow, .booking-card .headline")} | {delays}"
}

fn expect_to_last(tab: BrowserTab, expected: Str) {
  expect refill_and_delays(tab) == expected
  tab.reload()
  expect refill_and_delays(tab) == expected
  expect refill_and_delays(restored_from(backup_from(tab))) == expected
}

test "a second booking that's delivered the same day is the one that's answered" {
  tab = open_with(booked_on_1_january())
  for button in ["Booked", "Delivered", "Changed over"] { log(tab, button, today) }
  expect text_of(tab, ".shelf b") == "Connected | No spare"
  expect_to_last(tab, "Book the next refill | Fri 29 Jan | 8 Jan 0 days")
}

test "one that's logged after the delivery orders the next refill" {
  tab = open_with(booked_on_1_january(waiting_days: 0))
  for button in ["Delivered", "Booked"] { log(tab, button, today) }
  expect_to_last(tab, "Your refill is due | 15 Jan | 1 Jan 7 days")
}

test "a diary that doesn't say which was logged first has the delivery first" {
  tab = open_with(booked_on_1_january(more: [(:booked, "2027-01-08"), (:delivered, "2027-01-08")]))
  expect_to_last(tab, "Your refill is due | 15 Jan | 1 Jan 7 days")
}

test "entries whose dates are corrected to one day keep the order in which they were logged" {
  tab = open_with(booked_on_1_january(waiting_days: 0))
  (first, second, expected) = each(
    ("Booked", "Delivered", "Book the next refill | Sun 31 Jan | 8 Jan 0 days"),
    ("Delivered", "Booked", "Your refill is due | 15 Jan | 1 Jan 7 days"),
  )

  is_first_misdated = each(true, false)
  log(tab, first, if is_first_misdated { "2027-01-07" } else { today })
  log(tab, second, if is_first_misdated { today } else { "2027-01-07" })
  tab.click("Diary")
  tab.click(css(".entry", showing: "Thu 7 Jan"))
  tab.type("Date", "2027-01-08")
  tab.click("Save")
  expect refill_and_delays(tab) == expected
}

test "a booking's form says which refill it's for, and without it the delivery answers the older one" {
  tab = open_with(booked_on_1_january(), "/?screen=diary")
  for button in ["Booked", "Delivered"] { log(tab, button, today) }
  tab.click(css(".entry:first-of-type"))
  expect tab.has_text(css(".hint"), "the booking for the cylinder that came the same day")
  tab.click("Delete")
  expect tab.has_text(css(".entries"), "The dealer took 7 days.")
  tab.click("Booked")
  expect tab.has_text(css(".hint"), "The dealer takes no booking until 29 Jan")
}
