// The warnings, on diaries that were worked through by hand. Today is 8 January 2027.
import test_tabs { BrowserTab, css }
import ../rules/diary { Diary }
import ../rules/fixtures { diary_of, on, until_11_december, until_29_december }
import ../rules/logbook { Entry, Event, Logbook }
import ../rules/settings { Settings, WaitingFrom }
import ../visits { clock_on, open_with, text_of }

with Clock = clock_on("2027-01-08")
with test_tabs

test "a refill that's due during a trip shows the gap that missing it would cause" {
  trips: List<(Str, Str)> = each(
    [("2027-01-08", "2027-01-20")],
    [("2027-01-08", "2027-01-14"), ("2027-01-15", "2027-01-20")],
  )

  tab = open_with(diary_of(until_11_december, more: [(:booked, "2027-01-07")], trips: trips))
  expect text_of(tab, ".booking-card .headline") == "11 Jan"
  expect tab.count(css(".gap-warning")) == 0
  expect text_of(tab, ".missed-refill strong")
    == "If nobody takes the refill in, you could be without gas for 4 days (21 Jan – 24 Jan)."
  expect text_of(tab, ".missed-refill p")
    == "That's if the dealer comes again by 25 Jan, 4 days after you're home on 21 Jan."
}

test "with a spare to come home to, a missed refill leaves no gap" {
  tab = open_with(
    diary_of(
      until_11_december,
      more: [(:delivered, "2026-12-15"), (:booked, "2027-01-07")],
      trips: [("2027-01-08", "2027-01-20")],
    )
  )

  expect tab.has_text(css(".reasons"), "ask a neighbour")
  expect tab.count(css(".gap-warning, .missed-refill")) == 0
}

test "a refill that's only advised can be missed too, and both gaps are shown" {
  tab = open_with(diary_of(until_11_december, trips: [("2027-01-09", "2027-01-20")]))
  expect text_of(tab, ".booking-card .headline") == "Today"
  expect text_of(tab, ".gap-warning strong")
    == "You could be without gas for 1 day (8 Jan – 11 Jan)."
  expect text_of(tab, ".missed-refill strong")
    == "If nobody takes the refill in, you could be without gas for 5 days (8 Jan – 24 Jan)."
}

test "a family with no gas isn't told that its refill will be in time" {
  tab = open_with(diary_of(until_11_december, more: [
    (:booked, "2026-10-08"), (:delivered, "2026-10-10"),
    (:booked, "2026-11-05"), (:delivered, "2026-11-10"),
    (:booked, "2026-12-07"), (:delivered, "2026-12-10"),
    (:ran_out, "2027-01-05"), (:booked, "2027-01-05"),
  ]))

  expect text_of(tab, ".gap-warning strong, .gap-warning p")
    == "You could be without gas for 2 days (8 Jan – 9 Jan). | "
      + "You have no gas until the refill comes. Line up another way to cook."
}

test "nor is it told to go easy on the gas" {
  tab = open_with(diary_of(until_11_december, more: [(:ran_out, "2027-01-05")]))
  expect text_of(tab, ".gap-warning strong, .gap-warning p")
    == "You could be without gas for 4 days (8 Jan – 11 Jan). | "
      + "You have no gas until the refill comes. Even if things go as usual, expect 4 days "
      + "(8 Jan – 11 Jan). Line up another way to cook."
}

// Cylinders that lasted these numbers of days, of which the last ended on 5 January.
fn diary_with(lives: [Int]) -> Diary {
  var log = Logbook()
  for i in 0..=lives.size {
    log.add(Entry { day: on("2027-01-05") - lives[i..].sum(), event: :changed })
  }

  Diary { settings: Settings {}, log, spells: [] }
}

test "a second short cylinder is pointed out, and the forecast still counts it" {
  tab = open_with(diary_of(["2026-09-27", "2026-11-01", "2026-12-06", "2026-12-21", "2027-01-05"]))
  expect text_of(tab, ".headline") == "18 Jan – 21 Jan | Tue 26 Jan"
  heading = "No. 4 (21 Dec – 5 Jan) was unusually short-lived."
  advice = "It gave 15 days of ordinary cooking, against 35 for the middle one of those before it. "
    + "Were there guests that you didn't log? If not, have the hose and regulator checked for "
    + "leaks, and ask for the next refill to be weighed at the door. The forecast counts it."
  expect tab.texts(css(".odd-cylinder strong")) == [heading]
  expect tab.texts(css(".odd-cylinder p")) == [advice]

  tab.click("Usage")
  expect tab.texts(css(".odd-cylinder strong")) == [
    heading,
    "No. 2 (1 Nov – 6 Dec) lasted surprisingly long.",
    "No. 1 (27 Sep – 1 Nov) lasted surprisingly long.",
  ]
  expect tab.texts(css(".odd-cylinder p"))[0] == advice
  expect tab.texts(css(".odd-cylinder p"))[1].contains("against the 15 that the forecast goes by.")
  expect not tab.screen().contains("your usual 15")
  expect text_of(tab, "tbody .badge")
    == "Still in use | Counted | Counted | Too long to trust | Too long to trust"
}

test "a first short cylinder gets one warning, against the usual life" {
  tab = open_with(diary_with([35, 35, 15]), each("/", "/?screen=usage"))
  expect text_of(tab, ".odd-cylinder strong") == "No. 3 (21 Dec – 5 Jan) was unusually short-lived."
  expect tab.has_text(css(".odd-cylinder"), "15 days of ordinary cooking, against your usual 35.")
  expect not tab.has_text(css(".odd-cylinder"), "The forecast counts it.")
}

test "a cylinder just under 80% of the middle one before it is pointed out" {
  tab = open_with(diary_with([35, 35, 27, 27]), each("/", "/?screen=usage"))
  expect text_of(tab, ".odd-cylinder strong") == "No. 4 (9 Dec – 5 Jan) was unusually short-lived."
  expect tab.has_text(css(".odd-cylinder"), "27 days of ordinary cooking, against 35 for")
}

test "there's no warning of a leak at 80%, or if the shorter middle one is as short" {
  lives: List<Int> = each([35, 35, 27, 28], [35, 35, 15, 15, 15], [30, 60, 30])
  tab = open_with(diary_with(lives))
  expect tab.count(css(".odd-cylinder")) == 0
  tab.click("Usage")
  expect not tab.screen().contains("leaks")
}

test "guests don't hide a forgotten changeover, or make a sound cylinder look short-lived" {
  november = ("2026-11-06", "2026-11-11")
  tab = open_with(
    each(
      diary_of(["2026-09-05", "2026-11-04", "2026-12-01", "2026-12-29"], guests: [
        november,
        ("2026-12-24", "2026-12-27"),
      ]),
      diary_of(["2026-09-03", "2026-11-02", "2026-11-29", "2026-12-29"], guests: [november]),
    )
  )

  expect text_of(tab, ".headline") == "25 Jan – 30 Jan | Tue 19 Jan"
  expect tab.count(css(".odd-cylinder")) == 0
  tab.click("Usage")
  expect tab.texts(css(".figures .headline"))[0] == "30 days"
  expect text_of(tab, "tbody .badge") == "Still in use | Counted | Counted | Too long to trust"
  expect not tab.screen().contains("leaks")
}

test "guests don't hide a leak" {
  changeovers = ["2026-09-16", "2026-10-16", "2026-11-15", "2026-12-15", "2026-12-30"]
  tab = open_with(diary_of(changeovers, guests: [("2026-12-20", "2026-12-24")]))
  heading = "No. 4 (15 Dec – 30 Dec) was unusually short-lived."
  expect text_of(tab, ".odd-cylinder strong") == heading
  expect text_of(tab, ".headline, .gap-warning strong")
    == "16 Jan – 30 Jan | Wed 20 Jan | You could be without gas for 8 days (16 Jan – 23 Jan)."
  tab.click("Usage")
  expect text_of(tab, ".odd-cylinder strong") == heading
  expect tab.has_text(css(".figures"), "or 1.5 ordinary days")
}

test "cylinders that guests have shortened are still counted, and learned from" {
  changeovers = ["2026-09-12", "2026-10-12", "2026-11-05", "2026-12-05", "2026-12-29"]
  tab = open_with(diary_of(changeovers, guests: [
    ("2026-10-20", "2026-10-25"), ("2026-12-20", "2026-12-25"),
  ]))

  expect text_of(tab, ".booking-card .headline") == "Wed 20 Jan"
  tab.click("Usage")
  expect text_of(tab, "tbody .badge") == "Still in use | Counted | Counted | Counted | Counted"
  expect tab.has_text(css(".figures"), "or 1.9 ordinary days")
}

test "the notice names an entry after today that the waiting period is counted from" {
  tab = open_with(diary_of(until_29_december[1..], more: [(:delivered, "2027-01-20")]))
  expect text_of(tab, ".booking-card .headline") == "Wed 10 Feb"
  expect text_of(tab, ".gap-warning strong")
    == "You could be without gas for 20 days (25 Jan – 13 Feb)."
  expect text_of(tab, ".future-entries")
    == "1 entry is dated after today. The waiting period is counted from the delivery on 20 Jan, "
      + "but otherwise the forecast leaves it out. Check this device's date, or correct the diary."
}

test "the notice says that a changeover after today is left out" {
  tab = open_with(diary_of(until_29_december[1..], more: [(:changed, "2027-01-20")]))
  expect text_of(tab, ".booking-card .headline") == "Tue 19 Jan"
  expect text_of(tab, ".future-entries")
    == "1 entry is dated after today, so the forecast leaves it out. "
      + "Check this device's date, or correct the diary."
}

test "with no waiting period, an entry after today doesn't hold the booking date back" {
  (event, waiting_from) =
    each((Event.delivered, WaitingFrom.delivery), (Event.booked, WaitingFrom.booking))
  book = diary_of(until_29_december, more: [(event, "2027-02-20")])
  tab = open_with(Diary { ..book, settings: Settings { waiting_days: 0, waiting_from } })
  expect text_of(tab, ".booking-card .headline") == "Wed 20 Jan"
  expect tab.count(css(".gap-warning")) == 0
  expect text_of(tab, ".future-entries")
    == "1 entry is dated after today, so the forecast leaves it out. "
      + "Check this device's date, or correct the diary."
}
