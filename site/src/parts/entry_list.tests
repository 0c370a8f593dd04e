import test_tabs { css }
import ../rules/fixtures { log_of, spell }
import ../visits { household, open_with, text_of }

with test_tabs

const address = "/?screen=diary"

test "entries are listed newest first, with what came of each" {
  tab = open_with(household(10, more: [(:booked, 0)], plans: [spell(:guests, -3, 1)]), address)
  expect tab.texts(css(".entry"))[..5] == [
    "Booked Not delivered yet. Mon 1 Mar",
    "Guests 5 days. 26 Feb – 2 Mar",
    "Changed over No. 4 was connected. No. 3 lasted 30 days. Fri 19 Feb",
    "Delivered The dealer took 3 days. Wed 17 Feb",
    "Booked Sun 14 Feb",
  ]
  expect text_of(tab, ".entries h3")
    == "March 2027 | February 2027 | January 2027 | December 2026 | November 2026"
}

test "correcting a date moves the entry, and the forecast follows" {
  tab = open_with(household(10), address)
  tab.click(css(".entry", showing: "Fri 19 Feb"))
  tab.type("Date", "2027-02-22")
  tab.click("Save")
  expect tab.texts(css(".entry"))[0]
    == "Changed over No. 4 was connected. No. 3 lasted 33 days. Mon 22 Feb"
  expect tab.count(css(".entry")) == 10
  tab.click("Today")
  expect text_of(tab, ".flame-card .detail") == "Most likely Thu 25 Mar, in 24 days."
}

test "deleting a changeover puts the cylinder before it back in use, until that's undone" {
  tab = open_with(household(10), address)
  tab.click(css(".entry", showing: "Fri 19 Feb"))
  tab.click("Delete")
  tab.click("Today")
  expect tab.has_text(css(".flame-card"), "40 days ago")
    and tab.has_text(css(".flame-card"), "2 cylinders")
  tab.click("Undo")
  expect tab.has_text(css(".flame-card"), "10 days ago")
}

test "a spell can be shortened, given a note and deleted" {
  tab = open_with(household(10, plans: [spell(:away, 2, 9)]), address)
  tab.click(css(".entry", showing: "Away"))
  tab.type("Last day", "2027-03-04")
  tab.type("Note (optional)", " Goa ")
  tab.click("Save")
  expect tab.texts(css(".entry", showing: "Away")) == ["Away 2 days. Goa 3 Mar – 4 Mar"]
  tab.click(css(".entry", showing: "Away"))
  tab.click("Delete")
  expect tab.count(css(".entry"), showing: "Away") == 0
}

test "every screen still shows once the last entry is deleted" {
  tab = open_with(Diary { ..household(0), log: log_of([(:changed, 0)]) }, address)
  tab.click(css(".entry"))
  tab.click("Delete")
  expect tab.is_visible("Nothing is logged. Begin with a changeover.")
  tab.click("Today")
  expect tab.is_visible("The stove is cold")
  tab.back()
  expect tab.is_visible("Entries")
}

test "an entry that's dated after today is marked, and can be corrected or deleted" {
  tab = open_with(household(10, more: [(:delivered, 4), (:changed, 5)]), address)
  expect tab.texts(css(".entry"))[..2] == [
    "Changed over That day hasn't come yet. Sat 6 Mar",
    "Delivered That day hasn't come yet. Fri 5 Mar",
  ]
  expect tab.has_text(css(".future-entries"), "2 entries are dated after today")

  tab.click(css(".entry", showing: "Fri 5 Mar"))
  tab.type("Date", "2027-02-28")
  tab.click("Save")
  tab.click(css(".entry", showing: "Sat 6 Mar"))
  tab.click("Delete")
  expect tab.texts(css(".entry"))[0] == "Delivered Sun 28 Feb"
  expect tab.count(css(".future-entries")) == 0

  tab.click("Undo")
  expect tab.has_text(css(".future-entries"), "1 entry is dated after today")
}
