import test_tabs { css, open_blank_tab, open_tab, wait }
import ./rules/days
import ./rules/example
import ./rules/fixtures { day, log_of, spell }
import ./rules/logbook { Event }
import ./rules/settings { Settings }
import ./rules/spells { Spell }
import ./visits { change_setting, fill_first_screen, open_with, started_with, text_of }

with test_tabs

test "a family starts a diary, and gets a forecast from its guess" {
  tab = open_tab("/")
  fill_first_screen(tab, "2027-02-19")
  tab.type("About how many days does one last?", "40")
  tab.click("Start the diary")
  tab.reload()
  expect tab.texts(css(".flame-card .headline")) == ["21 Mar – 10 Apr"]
  expect tab.texts(css(".flame-card .detail")) == ["Most likely Wed 31 Mar, in 30 days."]
  expect tab.texts(css(".flame-card dd")) == ["75% · 10.7 kg", "10 days ago", "your guess"]
}

// These are a Monday, a Sunday, the last day of a year and a leap day.
test "README.md's example works as it's shown, on any day" {
  days_later = each(0, 6, 305, 365)
  tab = open_blank_tab()
  wait(24h * days_later)
  tab.visit("/")
  fill_first_screen(tab, "{days.to_date(day(days_later))}")
  tab.type("About how many days does one last?", "40")
  tab.click("Start the diary")
  expect text_of(tab, ".flame-card .detail").ends_with("in 40 days.")
  expect text_of(tab, ".booking-card .detail").starts_with("That's in 24 days.")
  expect tab.count(css(".gap-warning")) == 0

  change_setting(tab, "Waiting period in days", "30")
  expect text_of(tab, ".booking-card .detail").starts_with("That's in 30 days.")
  expect text_of(tab, ".gap-warning strong").starts_with("You could be without gas for 4 days")
}

test "a diary isn't started without a date, or with one that's still to come" {
  tab = started_with(each("", "2027-03-02", "0027-03-01"))
  expect tab.is_visible("Start your diary")
}

test "a diary isn't started with a waiting period that makes no sense" {
  tab = open_tab("/")
  fill_first_screen(tab, "2027-02-19")
  tab.type("Waiting period in days", each("", "-1", "500", "soon"))
  tab.click("Start the diary")
  expect tab.is_visible("Start your diary")
}

test "the example can be changed, but none of it reaches the family's own diary" {
  tab = open_tab("/")
  tab.click("Look round an example")
  tab.click("Changed over")
  tab.click("Save")
  expect tab.has_text(css(".flame-card"), "100%")
  expect tab.stored(:unsent, "gas-diary") is none

  tab.click("Start your own diary")
  fill_first_screen(tab, "2027-03-01")
  tab.click("Start the diary")
  expect not tab.is_visible("Undo")
  expect tab.texts(css(".flame-card dd")) == ["100% · 14.2 kg", "today", "your guess"]
}

test "every screen fits a small phone" {
  tab = open_tab("/")
  tab.resize(340, 700)
  expect not tab.overflows_horizontally(css("html"))
  tab.click("Look round an example")
  for screen in ["Today", "Diary", "Usage", "Settings"] {
    tab.click(css("nav a", text: screen))
    expect not tab.overflows_horizontally(css("html"))
  }
}

test "a family with a spare and an open booking sees both" {
  tab = started_with("2027-02-01", spare: "2027-02-05", booked: "2027-02-28")
  expect tab.texts(css(".shelf b")) == ["Connected", "Full", "On order"]
}

test "the waiting period that's entered on the first screen sets the booking date" {
  tab = open_tab("/")
  fill_first_screen(tab, "2027-02-19", booked: "2027-02-15")
  tab.type("Waiting period in days", "45")
  tab.type("Counted from", "the last booking")
  tab.click("Start the diary")
  expect text_of(tab, ".booking-card .headline") == "Thu 1 Apr"
  expect text_of(tab, ".gap-warning strong")
    == "You could be without gas for 19 days (17 Mar – 4 Apr)."
}

test "a spare that's ticked and then unticked isn't counted on" {
  tab = open_tab("/")
  fill_first_screen(tab, "2027-02-01", spare: "2027-02-05")
  tab.click("We have a full spare")
  tab.click("Start the diary")
  expect tab.texts(css(".shelf b")) == ["Connected", "No spare"]
}

test "today is the reader's own date, and not Greenwich's" {
  tab = open_blank_tab()
  tab.set_time_zone("Asia/Kolkata")
  wait(10h)
  tab.visit("/")
  tab.click("Look round an example")
  tab.click("Booked")
  expect tab.value("Date") == "2027-03-02"
}

// At 16:30 in India, it's already tomorrow in Kiritimati.
test "an entry that was logged further east waits for its day" {
  wait(2h)
  east = open_blank_tab()
  east.set_time_zone("Pacific/Kiritimati")
  east.visit("/")
  fill_first_screen(east, "2027-01-30")
  east.click("Start the diary")
  east.click("Changed over")
  east.click("Save")
  expect text_of(east, ".flame-card dd") == "100% · 14.2 kg | today | 1 cylinder"

  east.close()
  tab = open_blank_tab()
  tab.set_time_zone("Asia/Kolkata")
  tab.visit("/")
  expect text_of(tab, ".flame-card dd") == "14% · 2.0 kg | 30 days ago | your guess"
  expect tab.count(css(".future-entries")) == 1

  wait(8h)
  expect text_of(tab, ".flame-card dd") == "100% · 14.2 kg | today | 1 cylinder"
  expect tab.count(css(".future-entries")) == 0
}

test "nothing that a person does at random breaks the page" {
  set_time_limit(120s)
  tab = open_with(example.diary_on(day(0)), each("/", "/?screen=diary"))
  tab.run_random_steps(50)
}

test "a diary of twenty years opens on every screen" {
  var events = List<(Event, Int)>(), plans = List<Spell>()
  for month in 1..=240 {
    start = 20 - 30 * month
    events += [(:booked, start - 6), (:delivered, start - 3), (:changed, start)]
    plans.push(spell(:guests, start + 2, start + 5))
  }

  tab = open_with(Diary { settings: Settings {}, log: log_of(events), spells: plans })
  expect tab.texts(css(".flame-card .detail")) == ["Most likely Sun 21 Mar, in 20 days."]
  tab.click("Diary")
  expect tab.count(css(".entry")) == 960
  tab.click("Usage")
  expect tab.texts(css(".column small")).last() == "240"
}

test "Restore a backup doesn't send the form that it's in" {
  tab = open_tab("/")
  fill_first_screen(tab, "2027-02-19")
  tab.click("Restore a backup")
  expect tab.is_visible("Start your diary")
}

// A phone's timers stop while it sleeps, so the page can't wait for one when it's next looked at.
// Those of a test don't stop, so this comes back seconds after midnight, between two of them.
test "a tab that's picked up on another day shows just what a new one would" {
  address = each("/", "/?screen=diary", "/?screen=usage", "/?screen=settings")
  tab = open_with(example.diary_on(day(0)), address)
  wait(each(20s, 40s))
  tab.reload()
  tab.hide()
  wait(15h - 15s)
  tab.show()
  expect tab.screen() == open_tab(address).screen()
}

test "a spare that was booked before the changeover and came after it times the dealer" {
  tab = open_tab("/")
  fill_first_screen(tab, "2027-02-19", spare: "2027-02-28", booked: "2027-02-17")
  tab.type("Counted from", "the last booking")
  tab.click("Start the diary")
  expect tab.texts(css(".reasons li"))[1..] == [
    "Until the dealer is better known, this allows 11 days for delivery.",
    "Booking opens on 10 Mar, 21 days after your booking on 17 Feb.",
  ]
}
