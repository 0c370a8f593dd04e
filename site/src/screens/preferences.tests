import json
import test_tabs { css, open_tab }
import ../rules/fixtures { day, log_of, spell }
import ../rules/logbook { Entry, Event }
import ../visits { choose_backup, household, open_with, restored_from, text_of }

with test_tabs

const address = "/?screen=settings"

test "a new waiting period moves the booking date, and is kept" {
  tab = open_with(household(10), address)
  tab.type("Waiting period in days", "30")
  tab.type("Counted from", "the last booking")
  tab.click("Save settings")
  tab.reload()
  tab.click("Today")
  expect text_of(tab, ".booking-card .headline") == "Tue 16 Mar"
  expect tab.has_text(css(".reasons"), "30 days after your booking on 14 Feb.")
}

test "the margin moves the booking date, and the size changes only the weight" {
  tab = open_with(household(10), address)
  tab.type("Days to spare", "0")
  tab.type("Size", "5 kg")
  tab.click("Save settings")
  tab.click("Today")
  expect text_of(tab, ".headline") == "19 Mar – 22 Mar | Sun 14 Mar"
  expect tab.has_text(css(".flame-card"), "66% · 3.3 kg")
}

test "the family's guesses set the forecast until there's something better" {
  tab = open_with(Diary { ..household(0), log: log_of([(:changed, 0)]) }, address)
  tab.type("Days one lasts", "60")
  tab.type("Days a delivery takes", "10")
  tab.click("Save settings")
  tab.click("Today")
  expect text_of(tab, ".headline") == "15 Apr – 15 May | Sat 3 Apr"
  expect tab.has_text(css(".reasons"), "this allows 10 days for delivery")
}

test "settings that are wrong, or are never saved, change nothing" {
  tab = open_with(household(10), address)
  tab.type("Days to spare", "0")
  tab.type("Waiting period in days", "121")
  tab.click("Save settings")
  tab.reload()
  expect tab.value("Days to spare") == "2" and tab.value("Waiting period in days") == "21"
}

test "a backup moves the diary to another phone" {
  tab = open_with(household(10, plans: [spell(:away, 1, 2)]), address)
  tab.click("Download a backup")
  file = tab.downloads()[0]
  expect file.name == "gas-diary-2027-03-01.json"

  phone = restored_from(file.text())
  expect text_of(phone, ".flame-card .headline") == "21 Mar – 24 Mar"
}

test "a backup of twenty years comes back whole" {
  var book = household(0, plans: [spell(:away, 1, 2)])
  book.settings.waiting_days = 30
  for month in 4..=240 {
    for event in [Event.booked, Event.delivered, Event.changed] {
      book.log.add(Entry { day: day(-30 * month), event, note: "Ravi's van, दिवाली" })
    }
  }

  tab = open_tab("/")
  choose_backup(tab, json.encode(book))
  tab.reload()
  tab.click("Settings")
  tab.click("Download a backup")
  expect json.try_decode<Diary>(tab.downloads()[0].text()) == book
}

test "a backup replaces a diary only after a yes" {
  tab = open_with(household(10), address)
  choose_backup(tab, json.encode(household(20)))
  answer = each("Replace", "Cancel")
  tab.click(answer)
  tab.click("Today")
  expect tab.has_text(
    css(".flame-card"),
    if answer == "Replace" { "20 days ago" } else { "10 days ago" },
  )
}

test "a file that isn't a backup changes nothing" {
  tab = open_with(household(10), address)
  choose_backup(tab, each("", `{}`, "[1]"))
  expect tab.is_visible("That file isn't a Gas Diary backup, so nothing was changed.")
  tab.click("Today")
  expect tab.has_text(css(".flame-card"), "10 days ago")
}

test "erasing asks first" {
  tab = open_with(household(10), address)
  tab.click("Erase the diary")
  tab.click("Cancel")
  tab.click("Erase the diary")
  tab.click("Erase")
  tab.reload()
  expect tab.is_visible("Start your diary")
}

test "a saved diary that can't be read is reported" {
  tab = open_tab("/")
  tab.store(:unsent, "gas-diary", `{"diary": 3}`)
  expect tab.is_visible("The diary that's saved in this browser can't be read.")
}

// The file is well formed, and could come from a phone whose clock is ahead.
test "a backup's changeover that's still to come doesn't finish the cylinder in use" {
  log = log_of([-100, -70, -40, -10, 5].map(offset => (:changed, offset)))
  tab = open_tab("/")
  choose_backup(tab, json.encode(Diary { ..household(0), log }))
  expect text_of(tab, ".headline") == "19 Mar – 22 Mar | Sat 13 Mar"
  expect text_of(tab, ".future-entries")
    == "1 entry is dated after today, so the forecast leaves it out. Check this device's date, or correct the diary."

  tab.click("Usage")
  expect tab.texts(css("tbody tr"))[..2]
    == ["No. 4 since 19 Feb 10 0 0 Still in use", "No. 3 20 Jan – 19 Feb 30 0 0 30 Counted"]
  expect tab.count(css(".odd-cylinder")) == 0
}
