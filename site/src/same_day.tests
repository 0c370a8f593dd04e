// Bookings and deliveries on one day, which mean different things in different orders. Today is
// Friday 8 January 2027.
import clock { FakeClock }
import test_tabs { BrowserTab, css }
import ./rules/diary { Diary }
import ./rules/fixtures { diary_of }
import ./rules/logbook { Event }
import ./rules/settings { Settings }
import ./visits { backup_from, open_with, restored_from, text_of }

with Clock = FakeClock { ms: 1_799_398_800_000 }
with test_tabs

fn booked_on_1_january(more: List<(Event, Str)> = [], waiting_days: Int = 21) -> Diary {
  changeovers = ["2026-09-12", "2026-10-12", "2026-11-11", "2026-12-11"]
  book = diary_of(changeovers, more: more + [(:booked, "2027-01-01")])
  Diary { ..book, settings: Settings { waiting_days } }
}

fn log(tab: BrowserTab, buttons: [Str], date: Str = "2027-01-08") {
  for button in buttons {
    tab.click(button)
    tab.type("Date", date)
    tab.click("Save")
  }
}

// The booking date or the due date, and how long the dealer has taken.
fn answers(tab: BrowserTab) -> Text {
  tab.click("Usage")
  delays = text_of(tab, ".deliveries li")
  tab.click(css("nav a", text: "Today"))
  "{text_of(tab, ".booking-card .eyebrow, .booking-card .headline")} | {delays}"
}

fn expect_to_last(tab: BrowserTab, expected: Str) {
  expect answers(tab) == expected
  tab.reload()
  expect answers(tab) == expected
  expect answers(restored_from(backup_from(tab))) == expected
}

test "a second booking that's delivered the same day is the one that's answered" {
  tab = open_with(booked_on_1_january())
  log(tab, ["Booked", "Delivered", "Changed over"])
  expect text_of(tab, ".shelf b") == "Connected | No spare"
  expect_to_last(tab, "Book the next refill | Fri 29 Jan | 8 Jan 0 days")
}

test "one that's logged after the delivery orders the next refill" {
  tab = open_with(booked_on_1_january(waiting_days: 0))
  log(tab, ["Delivered", "Booked"])
  expect_to_last(tab, "Your refill is due | 15 Jan | 1 Jan 7 days")
}

test "a diary that doesn't say which was logged first has the delivery first" {
  tab = open_with(booked_on_1_january(more: [(:booked, "2027-01-08"), (:delivered, "2027-01-08")]))
  expect_to_last(tab, "Your refill is due | 15 Jan | 1 Jan 7 days")
}

test "entries whose dates are corrected to one day keep the order in which they were logged" {
  tab = open_with(booked_on_1_january(waiting_days: 0))
  (first, second, expected) = each(
    ("Booked", "Delivered", "Book the next refill | Sun 31 Jan | 8 Jan 0 days"),
    ("Delivered", "Booked", "Your refill is due | 15 Jan | 1 Jan 7 days"),
  )

  is_first_misdated = each(true, false)
  log(tab, [first], date: if is_first_misdated { "2027-01-07" } else { "2027-01-08" })
  log(tab, [second], date: if is_first_misdated { "2027-01-08" } else { "2027-01-07" })
  tab.click("Diary")
  tab.click(css(".entry", showing: "Thu 7 Jan"))
  tab.type("Date", "2027-01-08")
  tab.click("Save")
  expect answers(tab) == expected
}

test "a booking's form says which refill it's for, and without it the delivery answers the older one" {
  tab = open_with(booked_on_1_january(), "/?screen=diary")
  log(tab, ["Booked", "Delivered"])
  tab.click(css(".entry:first-of-type"))
  expect tab.has_text(css(".hint"), "the booking for the cylinder that came the same day")
  tab.click("Delete")
  expect tab.has_text(css(".entries"), "The dealer took 7 days.")
  tab.click("Booked")
  expect tab.has_text(css(".hint"), "The dealer takes no booking until 29 Jan")
}
