import test_tabs { css, open_tab, role, wait }
import ../rules/logbook { Event }
import ../visits { household, log, open_with, text_of }

with test_tabs

test "a refill is booked, delivered and connected" {
  tab = open_with(household(30))
  log(tab, "Booked", "2027-02-26")
  expect text_of(tab, ".booking-card .headline") == "1 Mar – 3 Mar"
  log(tab, "Delivered", "2027-02-28")
  expect tab.has_text(css(".reasons"), "With 1 spare")
  log(tab, "Changed over", "2027-03-01")
  tab.reload()
  expect text_of(tab, ".flame-card .headline") == "29 Mar – 1 Apr"
  expect text_of(tab, ".flame-card dd") == "100% · 14.2 kg | today | 4 cylinders"
}

test "a changeover that's logged twice is refused the second time" {
  tab = open_with(household(30))
  log(tab, "Changed over", "2027-03-01")
  log(tab, "Changed over", "2027-03-01")
  expect tab.texts(css("dialog [role=alert]")) == ["That's in the diary already."]
  tab.click("Cancel")
  expect tab.has_text(css(".flame-card"), "4 cylinders")
}

test "an entry with no date, or tomorrow's, isn't saved" {
  tab = open_with(household(30))
  log(tab, "Changed over", each("", "2027-03-02"))
  expect tab.is_visible(role(:dialog, "Changed over"))
  tab.press("escape")
  expect tab.has_text(css(".flame-card"), "30 days ago")
}

test "the date picker offers no day after today for an entry" {
  tab = open_with(household(30))
  tab.click("Changed over")
  expect tab.attribute("Date", "max") == "2027-03-01"
}

test "Undo takes back a changeover, and what it taught" {
  tab = open_with(household(10))
  log(tab, "Changed over", "2027-03-01")
  tab.click("Undo")
  expect text_of(tab, ".flame-card .headline") == "19 Mar – 22 Mar"
}

test "Undo is out of the way while a form is open, and is back if that's cancelled in time" {
  tab = open_with(household(10))
  log(tab, "Changed over", "2027-03-01")
  tab.click("Delivered")
  expect not tab.is_visible("Undo")
  is_slow = each(false, true)
  wait(if is_slow { 11s } else { 2s })
  tab.click("Cancel")
  expect tab.is_visible("Undo") == not is_slow
}

test "guests who are still to come bring the flame-out forward" {
  tab = open_with(household(10))
  tab.click("Guests")
  tab.type("First day", "2027-03-05")
  tab.type("Last day", "2027-03-08")
  tab.click("Save")
  expect text_of(tab, ".flame-card .headline") == "17 Mar – 20 Mar"
}

test "a spell that ends before it starts is refused, and can be put right" {
  tab = open_with(household(10))
  tab.click("Away")
  tab.type("Last day", "2027-02-20")
  tab.click("Save")
  expect tab.is_visible("The last day can't be before the first.")
  tab.type("Last day", "")
  tab.click("Save")
  expect text_of(tab, ".flame-card .headline") == "20 Mar – 23 Mar"
}

test "a form that was left half filled starts afresh" {
  tab = open_with(household(10))
  tab.click("Booked")
  tab.type("Note (optional)", "by phone")
  tab.click("Cancel")
  tab.click("Delivered")
  expect tab.value("Note (optional)") == "" and tab.value("Date") == "2027-03-01"
}

test "a booking inside the waiting period is questioned" {
  tab = open_with(household(19))
  tab.click("Booked")
  expect tab.count(css(".hint")) == 0
  tab.type("Date", "2027-02-28")
  expect tab.has_text(css(".hint"), "takes no booking until 1 Mar")
}

test "two tabs with forms open at once keep each other's entries" {
  first = open_with(household(30))
  second = open_tab("/")
  first.click("Delivered")
  second.click("Changed over")
  first.click("Save")
  second.click("Save")
  expect first.has_text(css(".flame-card"), "4 cylinders")
  expect second.has_text(css(".reasons"), "after your delivery on 1 Mar")
}

test "a form that was open when the diary was erased doesn't come back in the next one" {
  tab = open_with(household(10))
  tab.click("Booked")
  tab.store(:unsent, "gas-diary", none)
  tab.click("Look round an example")
  expect tab.count(css("dialog")) == 0
}

test "only the latest change can be undone" {
  tab = open_with(household(30))
  log(tab, "Delivered", "2027-03-01")
  log(tab, "Changed over", "2027-03-01")
  tab.click("Undo")
  expect tab.has_text(css(".reasons"), "With 1 spare") and not tab.is_visible("Undo")
}

test "the gas can't run out twice in one cylinder" {
  tab = open_with(household(30, more: [(:ran_out, -1)]))
  log(tab, "Ran out", "2027-03-01")
  expect tab.is_visible("No cylinder was connected then, so none could run out.")
}

test "Undo is refused if another tab has since logged the same thing" {
  first = open_with(household(10), "/?screen=diary")
  first.click(css(".entry", showing: "Fri 19 Feb"))
  first.click("Delete")
  log(open_tab("/"), "Changed over", "2027-02-19")
  first.click("Undo")
  expect first.is_visible("That can't be undone, as the diary has changed since.")
  expect first.count(css(".entry")) == 10
}

test "correcting a delivery that another tab has moved doesn't add a second one" {
  first = open_with(household(10, more: [(:delivered, -1)]), "/?screen=diary")
  second = open_tab("/?screen=diary")
  for tab in [first, second] { tab.click(css(".entry", showing: "Sun 28 Feb")) }
  second.type("Date", "2027-02-27")
  second.click("Save")
  first.type("Note (optional)", "Ravi's van")
  first.click("Save")

  second.click("Today")
  expect text_of(second, ".shelf b") == "Connected | Full"
  expect text_of(first, "dialog [role=alert]")
    == "Another tab has changed or deleted this. Cancel, and look at it again."
  expect first.value("Note (optional)") == "Ravi's van"
}

test "Undo brings back an entry that couldn't be typed in again" {
  odd: List<(Event, Int)> = each([(Event.changed, 5)], [(Event.ran_out, -3), (Event.ran_out, -1)])
  tab = open_with(household(10, more: odd), "/?screen=diary")
  listed = text_of(tab, ".entry")
  tab.click(css(".entry:first-of-type"))
  tab.click("Delete")
  expect text_of(tab, ".entry") != listed
  tab.click("Undo")
  expect text_of(tab, ".entry") == listed
}

test "Undo doesn't reach into a backup that another tab has restored" {
  first = open_with(household(10), "/?screen=diary")
  first.click(css(".entry", showing: "Fri 19 Feb"))
  first.click("Delete")
  second = open_with(household(5))
  first.click("Undo")
  expect text_of(second, ".flame-card dd") == "83% · 11.8 kg | 5 days ago | 3 cylinders"
  expect first.count(css(".entry")) == 10
}

test "a delivery that a changeover has already stood for isn't made a spare without a word" {
  tab = open_with(household(32, more: [(:booked, -6), (:changed, -2)]))
  tab.click("Delivered")
  expect text_of(tab, ".hint")
    == "This adds a full cylinder, which makes 1 in the house today. If you've already connected it, date it no later than its changeover."
  tab.type("Date", "2027-02-27")
  expect tab.count(css(".hint")) == 0
}
