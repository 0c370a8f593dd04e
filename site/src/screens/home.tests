import test_tabs { css, wait }
import ../rules/fixtures { log_of, spell }
import ../rules/settings { Settings }
import ../visits { household, open_with, text_of }

with test_tabs

test "the forecast and the booking date come from past cylinders and past delays" {
  tab = open_with(household(10))
  expect text_of(tab, ".flame-card .headline") == "19 Mar – 22 Mar"
  expect text_of(tab, ".flame-card dd") == "66% · 9.4 kg | 10 days ago | 3 cylinders"
  expect text_of(tab, ".booking-card .headline") == "Fri 12 Mar"
  expect tab.texts(css(".reasons li")) == [
    "With no spare, you could be out as early as 19 Mar.",
    "The dealer usually takes 3 days, and 5 at the slowest.",
    "Booking opens on 10 Mar, 21 days after your delivery on 17 Feb.",
  ]
  expect tab.count(css(".gap-warning")) == 0
}

test "the gauge is drawn at the least, the likely and the most that's left" {
  tab = open_with(household(10))
  heights = ["low", "typical", "high"].map(
    name => tab.attribute(css(".flame-card .gas.{name}"), "height") else ""
  )

  // They're 65%, 66% and 67% of a window that's 130 high.
  expect heights.join(" ") == "84 85 87"
}

test "the booking date respects a long waiting period, and the gap is shown" {
  tab = open_with(household(10, chosen: Settings { waiting_days: 30 }))
  expect text_of(tab, ".booking-card .headline") == "Fri 19 Mar"
  expect tab.has_text(css(".booking-card .detail"), "the waiting period rules it out")
  expect text_of(tab, ".gap-warning strong")
    == "You could be without gas for 5 days (19 Mar – 23 Mar)."
  expect tab.has_text(css(".gap-warning p"), "expect 1 day (21 Mar).")
}

test "a gap that needs bad luck is shown as that" {
  tab = open_with(household(24))
  expect text_of(tab, ".booking-card .headline") == "Today"
  expect text_of(tab, ".gap-warning strong") == "You could be without gas for 1 day (5 Mar)."
  expect tab.has_text(css(".gap-warning p"), "the refill will be in time")
}

test "a refill that's booked is due, and is overdue after the dealer's slowest" {
  tab = open_with(household(20, more: [(:booked, -1)]))
  expect text_of(tab, ".booking-card .headline") == "3 Mar – 5 Mar"
  late = open_with(household(20, more: [(:booked, -6)]))
  expect text_of(late, ".booking-card .headline") == "Overdue"
}

test "a trip moves the flame-out later, and the booking to before it" {
  tab = open_with(household(10, plans: [spell(:away, 16, 25)]))
  expect text_of(tab, ".flame-card .headline") == "29 Mar – 1 Apr"
  expect text_of(tab, ".booking-card .headline") == "Thu 11 Mar"
  expect tab.has_text(css(".booking-card .detail"), "so that the refill comes before your trip")
  expect not tab.has_text(css(".reasons"), "neighbour")
}

test "a refill that has to come during a trip is pointed out" {
  tab = open_with(household(10, plans: [spell(:away, 14, 25)]))
  expect tab.has_text(css(".reasons"), "neighbour")
}

test "a cylinder that outlasts its range isn't called empty" {
  tab = open_with(household(50))
  expect text_of(tab, ".flame-card .headline") == "Any day now"
  expect text_of(tab, ".flame-card dd") == "very little | 50 days ago | 3 cylinders"
}

test "with nothing connected there's no forecast, and the gap has begun" {
  tab = open_with(household(30, more: [(:ran_out, 0)]))
  expect text_of(tab, ".flame-card .headline") == "The stove is cold"
  expect text_of(tab, ".gap-warning strong")
    == "You could be without gas for 5 days (1 Mar – 5 Mar)."
}

test "with two owned and both empty, the warning says that there's no gas" {
  chosen = Settings { owned: :two, waiting_days: 0, waiting_from: :booking }
  tab = open_with(household(1, more: [(:ran_out, 0)], chosen: chosen))
  expect text_of(tab, ".gap-warning p").starts_with("You have no gas until the refill comes.")
}

test "a waiting period that had to be guessed says so" {
  tab = open_with(Diary { ..household(0), log: log_of([(:changed, -3)]) })
  expect tab.has_text(
    css(".reasons"),
    "Booking opens on 19 Mar, 21 days after 26 Feb. Log your last delivery",
  )
}

test "a page that's left open overnight moves on to the next day" {
  tab = open_with(household(20))
  expect tab.has_text(css(".booking-card .detail"), "tomorrow")
  wait(16h)
  expect text_of(tab, ".booking-card .headline") == "Today"
}

test "the booking date can be put in the phone's calendar" {
  tab = open_with(household(10))
  tab.click("Add to calendar")
  text = tab.downloads()[0].text()
  expect text.contains("\r\nDTSTART;VALUE=DATE:20270312\r\n")
  expect text.contains("\r\nDTSTAMP:20270301T0900") and text.ends_with("END:VCALENDAR\r\n")
}

test "an overdue refill isn't counted on for today" {
  tab = open_with(household(30, more: [(:ran_out, -1), (:booked, -7)]))
  expect text_of(tab, ".gap-warning strong") == "You could be without gas for 1 day (1 Mar)."
  expect tab.has_text(css(".gap-warning p"), "the gap grows")
  expect tab.has_text(css(".gap-warning p"), "You have no gas until the refill comes.")
}

test "a spare puts off the booking, but not the end of this cylinder" {
  tab = open_with(household(10, more: [(:delivered, 0)]))
  expect text_of(tab, ".headline") == "19 Mar – 22 Mar | Sat 10 Apr"
  expect tab.texts(css(".reasons li"))[0] == "With 1 spare, you could be out as early as 17 Apr."
}

test "days away in a gap aren't counted as days without gas" {
  tab = open_with(household(10, plans: [spell(:away, 19, 20)], chosen: Settings {
    waiting_days: 30,
  }))

  expect text_of(tab, ".gap-warning strong")
    == "You could be without gas for 3 days (19 Mar – 23 Mar)."
}
