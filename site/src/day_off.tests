// Families whose dealer is shut one day a week, worked through by hand. Today is Friday 8 January
// 2027.
import json
import test_tabs { BrowserTab, css, open_tab }
import ./rules/diary { Diary }
import ./rules/fixtures { diary_of, until_16_december }
import ./rules/logbook { Event }
import ./rules/settings { DayOff, Owned, Settings }
import ./visits {
  backup_from, change_setting, clock_on, fill_first_screen, open_with, restored_from, text_of,
}

with Clock = clock_on("2027-01-08")
with test_tabs

const day_off_label = "Which day of the week is the dealer shut?"

// Its gas could end on 23 January, and the dealer is allowed 4 days.
fn forty_day_diary(
  chosen: Settings = Settings {},
  more: List<(Event, Str)> = [],
  trips: List<(Str, Str)> = [],
) -> Diary {
  Diary { ..diary_of(until_16_december, more: more, trips: trips), settings: chosen }
}

fn advice(tab: BrowserTab) -> Text {
  text_of(tab, ".booking-card .headline, .booking-card .detail")
}

fn moved_off(days: Str) -> Text { "The dealer is shut on {days}, so the date has moved." }

const in_good_time = "It leaves time for a slow delivery."
const before_the_trip = "It's early, so that the refill comes before your trip."
const or_sooner = "You can book sooner if the flame dies sooner, waiting period permitting."

test "the first screen doesn't ask for the day off, and it starts as none" {
  tab = open_tab("/")
  expect not tab.screen().contains(day_off_label)
  fill_first_screen(tab, "2027-01-01")
  tab.click("Start the diary")
  tab.click("Settings")
  expect tab.screen().contains(day_off_label) and tab.value(day_off_label) == "no_day"
}

test "any day off is saved, and alters nothing else in the diary" {
  day_off = each(DayOff.all)
  tab = open_with(forty_day_diary(chosen: Settings { day_off: :tuesday }))
  change_setting(tab, day_off_label, day_off.label)
  tab.reload()
  expect json.try_decode<Diary>(backup_from(tab)) == forty_day_diary(chosen: Settings { day_off })
}

test "a backup keeps the day off" {
  phone =
    restored_from(backup_from(open_with(forty_day_diary(chosen: Settings { day_off: :sunday }))))
  expect text_of(phone, ".booking-card .headline") == "Sat 16 Jan"
  phone.click("Settings")
  expect phone.value(day_off_label) == "sunday"
}

test "a diary or a backup from before the day off was asked for has none" {
  earlier = `{"settings":{"waiting_days":21,"waiting_from":"delivery","margin_days":2,`
    + `"guessed_life":35,"guessed_delay":4,"size":"kg_14_2","owned":"not_said"},`
    + `"log":{"entries":[{"day":20819,"event":"changed","note":""}]},"spells":[]}`
  saved = open_tab("/")
  saved.store(:unsent, "gas-diary", "\{\"diary\": {earlier}}")
  for tab in [saved, restored_from(earlier)] {
    expect json.try_decode<Diary>(backup_from(tab)) == diary_of(["2027-01-01"])
    expect tab.value(day_off_label) == "no_day"
  }
}

test "a date on the day off moves to the day before, and any other stays" {
  tab = open_with(forty_day_diary())
  expect advice(tab) == "Sun 17 Jan | That's in 9 days. {in_good_time}"
  as_it_was = text_of(tab, "main")

  change_setting(tab, day_off_label, "Sunday")
  expect advice(tab) == "Sat 16 Jan | That's in 8 days. {moved_off("Sundays")} {in_good_time}"

  change_setting(tab, day_off_label, each("Monday", "Saturday", "None"))
  expect text_of(tab, "main") == as_it_was
}

test "the timeline, the calendar and the reminder follow the date that has moved" {
  tab = open_with(forty_day_diary(chosen: Settings { day_off: :sunday }))
  expect text_of(tab, ".sort-booking p, .sort-refill p") == "Book 16 Jan | Refill comes 20 Jan"
  tab.click("Add to calendar")
  expect tab.downloads()[0].text().contains("DTSTART;VALUE=DATE:20270116")
  tab.click("Diary")
  expect text_of(tab, ".days [data-marks~=book]") == "16"
}

test "the day before can be today" {
  tab = open_with(forty_day_diary(chosen: Settings { margin_days: 10 }))
  expect advice(tab) == "Sat 9 Jan | That's tomorrow. {in_good_time}"
  change_setting(tab, day_off_label, "Saturday")
  expect advice(tab) == "Today | {moved_off("Saturdays")} {in_good_time}"
}

test "a date that's early for a trip speaks of both the trip and the day off" {
  tab = open_with(forty_day_diary(trips: [("2027-01-22", "2027-01-25")]))
  expect advice(tab) == "Sun 17 Jan | That's in 9 days. {before_the_trip}"
  change_setting(tab, day_off_label, "Sunday")
  expect advice(tab) == "Sat 16 Jan | That's in 8 days. {moved_off("Sundays")} {before_the_trip}"
}

test "if the family is still away on the day before, it's before the trip" {
  tab = open_with(forty_day_diary(trips: [("2027-01-17", "2027-01-19")]))
  expect advice(tab) == "Wed 20 Jan | That's in 12 days. {in_good_time}"
  change_setting(tab, day_off_label, "Wednesday")
  expect advice(tab) == "Tue 12 Jan | That's in 4 days. {moved_off("Wednesdays")} {before_the_trip}"
}

test "an empty is exchanged today, or tomorrow if the dealer is shut today" {
  tab = open_with(forty_day_diary(chosen: Settings { owned: :two, day_off: :sunday }))
  expect advice(tab) == "Today | You have an empty to hand over, so there's no need to wait."
  change_setting(tab, day_off_label, "Friday")
  expect advice(tab)
    == "Sat 9 Jan | That's tomorrow. {moved_off("Fridays")} Book as soon as the dealer opens."
}

test "the date never moves into the waiting period, and the longer gap is shown" {
  tab = open_with(forty_day_diary(chosen: Settings { waiting_days: 35 }))
  expect text_of(tab, ".booking-card .headline, .gap-warning strong")
    == "Wed 20 Jan | You could be without gas for 1 day (23 Jan)."
  change_setting(tab, day_off_label, "Wednesday")
  expect advice(tab)
    == "Thu 21 Jan | That's in 13 days. {moved_off("Wednesdays")} The waiting period rules out an earlier day."
  expect text_of(tab, ".gap-warning strong")
    == "You could be without gas for 2 days (23 Jan – 24 Jan)."
}

test "nor does it move to before the next empty" {
  tab = open_with(forty_day_diary(chosen: Settings { owned: :one }))
  why = "Any sooner, and the refill could come before you have an empty. {or_sooner}"
  expect advice(tab) == "Mon 25 Jan | That's in 17 days. {why}"
  change_setting(tab, day_off_label, "Monday")
  expect advice(tab) == "Tue 26 Jan | That's in 18 days. {moved_off("Mondays")} {why}"
}

test "a family isn't told that it can book sooner, if that could only be on the day off" {
  book = diary_of(["2026-09-08", "2026-10-08", "2026-11-07", "2026-12-07"], more: [
    (:delivered, "2026-12-10"),
  ])
  (owned, day_off) =
    each((Owned.two, DayOff.sunday), (Owned.two, DayOff.friday), (Owned.one, DayOff.friday))
  tab = open_with(Diary { ..book, settings: Settings { owned, day_off } })
  expect text_of(tab, ".booking-card .headline") == "Sat 9 Jan"
  expect advice(tab).contains(or_sooner) == (day_off is :sunday)
}

test "nor if every sooner day is in the waiting period, or the day off" {
  (waiting_days, day_off, date, is_told) = each(
    (21, DayOff.no_day, "Mon 25 Jan", true),
    (60, DayOff.no_day, "Sun 14 Feb", false),
    (39, DayOff.no_day, "Mon 25 Jan", true),
    (39, DayOff.sunday, "Mon 25 Jan", false),
  )

  tab = open_with(forty_day_diary(chosen: Settings { owned: :one, waiting_days, day_off }))
  expect text_of(tab, ".booking-card .headline") == date
  expect advice(tab).contains(or_sooner) == is_told
}

test "a booking on the day off is accepted, and its refill may be due on one" {
  tab = open_with(forty_day_diary(chosen: Settings { day_off: :thursday }))
  tab.click("Booked")
  tab.type("Date", "2027-01-07")
  tab.click("Save")
  expect advice(tab) == "11 Jan | You booked yesterday."
  change_setting(tab, day_off_label, "Monday")
  expect advice(tab) == "11 Jan | You booked yesterday."
}

test "a delivery on the day off is accepted, and counted as any other" {
  tab = open_with(forty_day_diary(chosen: Settings { day_off: :thursday }, more: [
    (:booked, "2027-01-01"),
  ]))
  tab.click("Delivered")
  tab.type("Date", "2027-01-07")
  tab.click("Save")
  expect tab.texts(css(".shelf b")) == ["Connected", "Full"]
  expect tab.texts(css(".reasons li"))[1..] == [
    "Until the dealer is better known, this allows 6 days for delivery.",
    "Booking opens on 28 Jan, 21 days after your delivery on 7 Jan.",
  ]
}
