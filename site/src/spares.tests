// The spare that a family gives on the first screen, as its diary is corrected and filled in. Today
// is Friday 8 January 2027.
import test_tabs { BrowserTab, css }
import ./rules/settings { Owned }
import ./visits { backup_from, clock_on, log, restored_from, started_with, text_of }

with Clock = clock_on("2027-01-08")
with test_tabs

// Leaves the form open, with the new date in it.
fn redate(tab: BrowserTab, entry: Str, date: Str) {
  tab.click(css("nav a", text: "Diary"))
  tab.click(css(".entry", showing: entry))
  tab.type("Date", date)
}

// The booking date and the shelf, once the open form is saved.
fn saved(tab: BrowserTab) -> Text {
  tab.click("Save")
  tab.click(css("nav a", text: "Today"))
  text_of(tab, ".booking-card .headline, .shelf b")
}

test "moving the first screen's date earlier adds no spare" {
  tab = started_with("2026-12-20", spare: "2026-12-20")
  redate(tab, "Changed over", "2026-12-18")
  expect saved(tab) == "Tue 2 Feb | Connected | Full"
}

test "with two owned, it leaves no delivery without an empty" {
  tab = started_with("2026-12-20", spare: "2026-12-20", owned: :two)
  redate(tab, "Changed over", "2026-12-18")
  expect saved(tab).ends_with("Connected | Full") and tab.count(css(".unexchanged")) == 0
}

test "moving it later loses none, even on another phone" {
  first = started_with("2026-12-18", spare: "2026-12-20")
  tab = if each(false, true) { restored_from(backup_from(first)) } else { first }
  redate(tab, "Changed over", "2026-12-22")
  expect saved(tab) == "Sat 6 Feb | Connected | Full"
  redate(tab, "Changed over", "2026-12-18")
  expect saved(tab) == "Tue 2 Feb | Connected | Full"
}

test "nor does correcting the day that the spare came" {
  tab = started_with("2026-12-22", spare: "2026-12-25")
  redate(tab, "Delivered", "2026-12-20")
  expect saved(tab) == "Sat 6 Feb | Connected | Full"
}

test "an earlier changeover leaves the spare, and the next one uses it" {
  tab = started_with("2026-12-20", spare: "2026-11-10", owned: each(Owned.not_said, Owned.two))
  tab.click("Changed over")
  tab.type("Date", each("2026-11-15", "2026-11-05"))
  expect saved(tab).ends_with("Connected | Full")
  tab.click("Changed over")
  expect not saved(tab).contains("Full")
}

test "the date can't be moved to before its own cylinder came, which would make that a spare" {
  tab = started_with("2026-12-20")
  log(tab, "Delivered", "2026-12-20")
  redate(tab, "Changed over", "2026-12-18")
  tab.click("Save")
  expect tab.has_text(css("dialog [role=alert]"), "That would change your spares")

  tab.click("Cancel")
  redate(tab, "Delivered", "2026-12-18")
  tab.click("Save")
  redate(tab, "Changed over", "2026-12-18")
  expect saved(tab).ends_with("Connected | No spare")
}

test "moving it past a delivery that was logged afterwards leaves the spares that were given" {
  tab = started_with("2026-12-18")
  log(tab, "Delivered", "2026-12-20")
  redate(tab, "Changed over", "2026-12-22")
  expect text_of(tab, ".hint").starts_with("This leaves you with no spare today")
  expect saved(tab).ends_with("Connected | No spare")
}

test "a changeover that's deleted and typed in again says that it takes the spare" {
  tab = started_with("2026-12-20", spare: "2026-11-10")
  redate(tab, "Changed over", "2026-12-20")
  tab.click("Delete")
  tab.click("Changed over")
  tab.type("Date", "2026-12-18")
  expect text_of(tab, ".hint").starts_with("This leaves you with no spare today")
}

test "a diary from before the answers were marked reads as it did, and its form gives warning" {
  tab = restored_from(
    `{"settings":{},"spells":[],"log":{"entries":[`
      + `{"day":20806,"event":"delivered","note":"Already in the house"},`
      + `{"day":20807,"event":"delivered","note":""},{"day":20807,"event":"changed","note":""}]}}`
  )
  expect text_of(tab, ".booking-card .headline, .shelf b") == "Thu 4 Feb | Connected | Full"
  redate(tab, "Changed over", "2026-12-18")
  expect text_of(tab, ".hint")
    == "This leaves you with 2 spares today, where the diary now has 1. If that's wrong, check the dates of your deliveries."
}
