// Corners of the page that the other tests don't reach. Today is Friday 8 January 2027.
import test_tabs { css, open_tab }
import ./rules/diary { Diary }
import ./rules/fixtures { diary_of }
import ./rules/settings { Settings }
import ./visits { clock_on, open_with, restored_from, text_of }

with Clock = clock_on("2027-01-08")
with test_tabs

test "the example family has a forecast, a booking date and a short-lived cylinder" {
  tab = open_tab("/")
  tab.click("Look round an example")
  expect text_of(tab, ".headline") == "21 Jan – 29 Jan | Thu 14 Jan"
  expect text_of(tab, ".flame-card .detail") == "Most likely Sun 24 Jan, in 16 days."
  expect tab.texts(css(".flame-card dd")).last() == "6 cylinders"
  expect text_of(tab, ".booking-card .detail").starts_with("That's in 6 days.")
  expect tab.count(css(".gap-warning, .missed-refill")) == 0

  tab.click("Usage")
  expect tab.texts(css(".figures .headline"))[0] == "36 days"
  expect text_of(tab, ".odd-cylinder strong")
    == "No. 6 (25 Oct – 18 Nov) was unusually short-lived."
}

test "with two full cylinders and none connected, the booking waits for the second" {
  book = diary_of(["2026-10-07", "2026-11-06", "2026-12-06"], more: [
    (:ran_out, "2027-01-05"), (:delivered, "2027-01-06"), (:delivered, "2027-01-07"),
  ])

  tab = open_with(Diary { ..book, settings: Settings { owned: :two } })
  expect text_of(tab, ".flame-card .detail")
    == "There's a full cylinder in the house. Log the changeover when you connect it."
  expect text_of(tab, ".booking-card .headline") == "Sun 7 Feb"
  expect text_of(tab, ".booking-card .detail")
    .contains("Book only once you've changed over from one full cylinder to the other.")
  expect text_of(tab, ".sort-gas") == "Spares run out 6 Mar – 11 Mar"
}

test "old cylinders, and one that was never lit, are listed but not counted" {
  changeovers = [
    "2026-02-02", "2026-03-04", "2026-04-03", "2026-05-03", "2026-06-02", "2026-07-02",
    "2026-08-01", "2026-08-31", "2026-09-30", "2026-10-30", "2026-11-29", "2026-12-29",
  ]

  tab = open_with(diary_of(changeovers, trips: [("2026-09-30", "2026-10-29")]))
  expect tab.texts(css(".flame-card dd")).last() == "7 cylinders"
  expect text_of(tab, ".booking-card .headline") == "Wed 20 Jan"

  tab.click("Usage")
  expect tab.texts(css("tbody .badge")).reversed() == [
    "Too old to count", "Too old to count", "Too old to count",
    "Counted", "Counted", "Counted", "Counted", "Counted",
    "Never lit", "Counted", "Counted", "Still in use",
  ]
  expect text_of(tab, ".column small") == "3 | 4 | 5 | 6 | 7 | 8 | 9 | 10 | 11 | 12"
}

test "a flame-out changes nothing once its changeover is deleted" {
  tab = open_with(diary_of(["2026-12-11"], more: [(:ran_out, "2027-01-05")]), "/?screen=diary")
  expect tab.texts(css(".entry"))[0] == "Ran out No. 1 lasted 25 days. Tue 5 Jan"
  tab.click(css(".entry", showing: "Changed over"))
  tab.click("Delete")
  expect text_of(tab, ".entry")
    == "Ran out Nothing was connected, so this changes nothing. Tue 5 Jan"
}

test "a trip between a booking and its delivery counts as the dealer's delay" {
  changeovers = ["2026-08-31", "2026-09-30", "2026-11-19", "2026-12-19"]
  tab = open_with(
    diary_of(
      changeovers,
      more: [
        (:booked, "2026-08-26"), (:delivered, "2026-08-29"),
        (:booked, "2026-09-25"), (:delivered, "2026-09-28"),
        (:booked, "2026-10-25"), (:delivered, "2026-11-16"),
        (:booked, "2026-12-14"), (:delivered, "2026-12-17"),
      ],
      trips: [("2026-10-26", "2026-11-14")],
    )
  )

  expect tab.is_visible("The dealer usually takes 3 days, and 22 at the slowest.")
  expect text_of(tab, ".booking-card .headline, .gap-warning strong")
    == "Today | You could be without gas for 14 days (16 Jan – 29 Jan)."
}

// It's written out, so that a change to the format can't pass by changing the writer too. It has
// the first screen's spare and changeover, an old booking, and today a booking and then a delivery.
const marked_backup = `{"settings":{},"spells":[],"log":{"entries":[`
  + `{"day":20767,"event":"delivered","given":"spare"},`
  + `{"day":20807,"event":"changed","given":"cylinder_in_use"},`
  + `{"day":20819,"event":"booked","turn":1},`
  + `{"day":20826,"event":"delivered","turn":3},`
  + `{"day":20826,"event":"booked","turn":2}]}}`

test "a backup's marks, and its order of logging, are read as they were written" {
  tab = restored_from(marked_backup)
  expect text_of(tab, ".shelf b") == "Connected | Full | Full"
  expect text_of(tab, ".booking-card .headline") == "Tue 2 Mar"
  tab.click("Usage")
  expect text_of(tab, ".deliveries li") == "8 Jan 0 days"
}

test "a backup is restored up to a million bytes, and no further" {
  (size, answer) = each(
    (1_000_000, "Your diary is restored."),
    (1_000_001, "That file isn't a Gas Diary backup, so nothing was changed."),
  )

  tab = restored_from(marked_backup.pad_end(size))
  expect tab.is_visible(answer)
  expect tab.is_visible("Tue 2 Mar") == (size == 1_000_000)
}

test "/index.html isn't a screen, and links to the diary" {
  tab = open_tab("/index.html")
  expect text_of(tab, "h1") == "There's nothing at this address."
  tab.click("Go to your diary")
  expect tab.address() == "/" and tab.is_visible("Start your diary")
}
