// Families that have said how many cylinders they own, worked through by hand. Today is 8 January
// 2027.
import json
import test_tabs { BrowserTab, css, open_tab }
import ./rules/diary { Diary }
import ./rules/fixtures { diary_of, on, until_16_december, until_29_december }
import ./rules/logbook { Entry, Event }
import ./rules/settings { Owned, Settings }
import ./visits {
  backup_from, change_setting, clock_on, fill_first_screen, open_with, owned_label, restored_from,
  started_with, text_of,
}

with Clock = clock_on("2027-01-08")
with test_tabs

fn owning(owned: Owned, book: Diary) -> Diary {
  Diary { ..book, settings: Settings { ..book.settings, owned } }
}

// Its flame should die from 26 to 29 January, and most likely on the 28th.
fn changed_on_29_december(owned: Owned, more: List<(Event, Str)> = []) -> Diary {
  owning(owned, diary_of(until_29_december, more: more))
}

fn date_gap_and_shelf(tab: BrowserTab) -> Text {
  gap = text_of(tab, ".gap-warning strong").replace("You could be without gas for ", "")
  shelf = tab.texts(css(".shelf b")).join(", ")
  "{text_of(tab, ".booking-card .headline")} | {if gap.is_empty() { "no gap" } else { gap }} | {shelf}"
}

fn reason(tab: BrowserTab) -> Text { text_of(tab, ".booking-card .detail") }

const or_sooner = "You can book sooner if the flame dies sooner, waiting period permitting."

// The dealer took 3, 2 and 5 days, and each refill was connected on the day that it came.
const refills: List<(Event, Str)> = [
  (:booked, "2026-10-27"), (:delivered, "2026-10-30"),
  (:booked, "2026-11-27"), (:delivered, "2026-11-29"),
  (:booked, "2026-12-24"), (:delivered, "2026-12-29"),
]

test "the number owned starts as not said, and changing it alters no entry" {
  expect open_tab("/").value(owned_label) == "not_said"

  book = changed_on_29_december(:not_said, more: [
    (:delivered, "2027-01-02"), (:delivered, "2027-01-06"),
  ])
  tab = open_with(book)
  owned = each(Owned.one, Owned.two)
  change_setting(tab, owned_label, owned.label)
  tab.reload()
  expect json.try_decode<Diary>(backup_from(tab)) == owning(owned, book)
}

test "a backup keeps the number that was given on the first screen" {
  phone = restored_from(backup_from(started_with("2027-01-01", owned: :two)))
  phone.click("Settings")
  expect phone.value(owned_label) == "two"
}

test "a diary or a backup from before the number was asked for has it as not said" {
  earlier = `{"settings":{"waiting_days":21,"waiting_from":"delivery","margin_days":2,`
    + `"guessed_life":35,"guessed_delay":4,"size":"kg_14_2"},`
    + `"log":{"entries":[{"day":20819,"event":"changed","note":""}]},"spells":[]}`
  saved = open_tab("/")
  saved.store(:unsent, "gas-diary", "\{\"diary\": {earlier}}")
  for tab in [saved, restored_from(earlier)] {
    expect json.try_decode<Diary>(backup_from(tab)) == diary_of(["2027-01-01"])
    expect tab.value(owned_label) == "not_said"
  }
}

test "with one cylinder, the first screen offers no spare, and drops one that was ticked" {
  tab = open_tab("/")
  fill_first_screen(tab, "2027-01-01", spare: each("", "2027-01-05"))
  tab.type(owned_label, "One")
  expect not tab.screen().contains("spare")
  tab.click("Start the diary")
  var book = owning(:one, diary_of([]))
  book.log.add(Entry { day: on("2027-01-01"), event: :changed, given: :cylinder_in_use })
  expect json.try_decode<Diary>(backup_from(tab)) == book
}

test "a delivery with no empty is accepted after a warning, and named until a later changeover" {
  tab = open_with(changed_on_29_december(:two, more: [(:delivered, "2027-01-02")]))
  expect tab.count(css(".unexchanged")) == 0
  tab.click("Delivered")
  tab.type("Date", "2027-01-06")
  expect tab.has_text(css(".hint"), "There was no empty to hand over, so this adds no cylinder.")
  tab.click("Save")
  expect text_of(tab, ".unexchanged strong, .unexchanged p")
    == "There was no empty for the delivery on 6 Jan. | "
      + "So it adds no cylinder. Is a changeover missing, or is a date wrong?"
  expect tab.has_text(css(".reasons"), "With 1 spare,")
  expect tab.has_text(css(".reasons"), "Booking opens on 27 Jan")

  tab.click("Changed over")
  tab.click("Save")
  expect tab.count(css(".unexchanged")) == 0
}

test "the same diary gives each number owned its own date, gap and shelf" {
  tab = open_with(changed_on_29_december(:not_said, more: refills))
  expect date_gap_and_shelf(tab) == "Tue 19 Jan | no gap | Connected, No spare"

  change_setting(tab, owned_label, "One")
  expect date_gap_and_shelf(tab) == "Tue 26 Jan | 5 days (26 Jan – 30 Jan). | Connected"
  expect reason(tab)
    == "That's in 18 days. Any sooner, and the refill could come before you have an empty. {or_sooner}"
  expect tab.is_visible(
    "You'll most likely have an empty on 28 Jan. The dealer's quickest is 2 days."
  )
  expect tab.count(css(".unexchanged")) == 0

  change_setting(tab, owned_label, "Two")
  expect date_gap_and_shelf(tab) == "Tue 19 Jan | no gap | Empty, Connected"
  expect reason(tab) == "That's in 11 days. It's the first day that the waiting period allows."
}

test "the timeline, the calendar and the reminder follow the new date" {
  tab = open_with(changed_on_29_december(:one, more: refills))
  expect text_of(tab, ".sort-booking p, .sort-refill p, .sort-gap p")
    == "Book 26 Jan | Refill comes 29 Jan – 31 Jan | Maybe no gas 26 Jan – 30 Jan"
  tab.click("Add to calendar")
  expect tab.downloads()[0].text().contains("DTSTART;VALUE=DATE:20270126")
  tab.click("Diary")
  expect tab.is_visible("26 Jan, Book, Flame may die, Maybe no gas")
  tab.click("Usage")
  expect tab.has_text(css(".deliveries"), "the booking date for the quickest")
}

test "so does the gap of a missed refill" {
  trip = diary_of([], trips: [("2027-01-30", "2027-02-02")]).spells
  tab = open_with(Diary { ..changed_on_29_december(:one, more: refills), spells: trip })
  expect date_gap_and_shelf(tab) == "Tue 26 Jan | 4 days (26 Jan – 30 Jan). | Connected"
  expect tab.has_text(css(".missed-refill"), "9 days (26 Jan – 7 Feb)")
}

test "with one, a flame-out leaves an empty, and only the waiting period to keep" {
  tab = open_with(changed_on_29_december(:one, more: refills + [(:ran_out, "2027-01-07")]))
  expect date_gap_and_shelf(tab) == "Tue 19 Jan | 16 days (8 Jan – 23 Jan). | Empty"
  expect reason(tab) == "That's in 11 days. It's the first day that the waiting period allows."
}

test "with one that's nearly gone, the refill is booked today" {
  book = diary_of(["2026-09-10", "2026-10-10", "2026-11-09", "2026-12-09"])
  tab = open_with(owning(:one, book))
  expect date_gap_and_shelf(tab) == "Today | 4 days (8 Jan – 11 Jan). | Connected"
  expect reason(tab) == "You should have an empty by the time that it comes, so don't put it off."
}

test "with two, an empty is exchanged at once, or after a trip" {
  tab = open_with(diary_of(until_16_december))
  expect text_of(tab, ".booking-card .headline") == "Sun 17 Jan"

  change_setting(tab, owned_label, "Two")
  expect date_gap_and_shelf(tab) == "Today | no gap | Empty, Connected"
  expect reason(tab) == "You have an empty to hand over, so there's no need to wait."

  away = open_with(owning(:two, diary_of(until_16_december, trips: [("2027-01-10", "2027-01-14")])))
  expect date_gap_and_shelf(away) == "Fri 15 Jan | no gap | Empty, Connected"
  expect reason(away)
    == "That's in 7 days. It's after your trip, so that somebody is home for the refill."
}

test "with two and a spare, the booking waits for the changeover" {
  tab = open_with(changed_on_29_december(:two, more: [(:delivered, "2027-01-02")]))
  expect date_gap_and_shelf(tab) == "Thu 28 Jan | no gap | Connected, Full"
  expect reason(tab)
    == "That's in 20 days. You have no empty to hand over yet. Book only once you've changed over. {or_sooner}"

  change_setting(tab, "Waiting period in days", "60")
  expect date_gap_and_shelf(tab) == "Wed 3 Mar | 11 days (24 Feb – 6 Mar). | Connected, Full"
  expect reason(tab).contains("waiting period allows. Book only once you've changed over.")
}

test "a delivery with no empty moves neither the shelf nor the date, until the number is unsaid" {
  tab = open_with(changed_on_29_december(:two, more: [
    (:delivered, "2027-01-02"), (:delivered, "2027-01-06"),
  ]))
  expect date_gap_and_shelf(tab) == "Thu 28 Jan | no gap | Connected, Full"
  change_setting(tab, owned_label, "Not said")
  expect date_gap_and_shelf(tab) == "Fri 19 Mar | no gap | Connected, Full, Full"
  expect tab.count(css(".unexchanged")) == 0
}

test "with two and a flame that may die any day, it's tomorrow until the changeover" {
  book = diary_of(["2026-09-08", "2026-10-08", "2026-11-07", "2026-12-07"], more: [
    (:delivered, "2026-12-10"),
  ])
  tab = open_with(owning(:two, book))
  expect text_of(tab, ".headline") == "Any day now | Sat 9 Jan"
  tab.click("Changed over")
  tab.click("Save")
  expect date_gap_and_shelf(tab) == "Today | no gap | Empty, Connected"
}

test "with nothing connected, the next empty is a whole cylinder away" {
  more: List<(Event, Str)> = [
    (:ran_out, "2027-01-05"), (:delivered, "2027-01-06"), (:delivered, "2027-01-07"),
  ]
  book = diary_of(["2026-10-07", "2026-11-06", "2026-12-06"], more: more)
  (owned, expected) = each(
    (Owned.one, "Sun 7 Feb | 6 days (5 Feb – 10 Feb). | Full"),
    (Owned.two, "Sun 7 Feb | no gap | Full, Full"),
  )

  tab = open_with(owning(owned, book))
  expect date_gap_and_shelf(tab) == expected
  expect tab.has_text(css(".reasons"), "an empty on 7 Feb, if you connect a full one today.")
}

test "with one, a delivery that's dated a day late is no spare, and can be corrected" {
  tab = open_with(changed_on_29_december(:one, more: [(:delivered, "2026-12-30")]))
  expect date_gap_and_shelf(tab) == "Thu 28 Jan | 6 days (26 Jan – 31 Jan). | Connected"
  expect tab.has_text(css(".reasons"), "With no spare")
  expect tab.has_text(css(".unexchanged"), "the delivery on 30 Dec")

  tab.click("Diary")
  tab.click(css(".entry", showing: "Wed 30 Dec"))
  tab.type("Date", "2026-12-29")
  expect not tab.screen().contains("There was no empty")
  tab.click("Save")
  tab.click(css("nav a", text: "Today"))
  expect date_gap_and_shelf(tab) == "Thu 28 Jan | 6 days (26 Jan – 31 Jan). | Connected"
  expect tab.count(css(".unexchanged")) == 0
}

test "a new diary with two and no spare has an empty that's never measured" {
  tab = started_with("2027-01-01", owned: :two)
  expect date_gap_and_shelf(tab) == "Fri 22 Jan | no gap | Empty, Connected"
  tab.click("Usage")
  expect text_of(tab, "tbody .badge") == "Still in use"
}

test "Settings says what the days to spare can't do, once the number is said" {
  owned = each(Owned.all)
  tab = open_with(changed_on_29_december(owned), "/?screen=settings")
  expect tab.screen().contains("can't bring a booking before the first day")
    == (owned is not :not_said)
}

test "a refill that's due before there's an empty is warned of, with both dates" {
  tab = open_with(changed_on_29_december(:one, more: refills + [(:booked, "2027-01-08")]))
  expect date_gap_and_shelf(tab) == "11 Jan – 13 Jan | no gap | Connected, On order"
  expect text_of(tab, ".too-soon strong, .too-soon p")
    == "You may have no empty to hand over. | The refill may come on 11 Jan, and you'll most "
      + "likely have no empty until 28 Jan. Ask the dealer to bring it later."

  change_setting(tab, owned_label, each("Two", "Not said"))
  expect tab.count(css(".too-soon")) == 0
}
