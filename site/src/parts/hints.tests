import ../rules/fixtures { day, entry, log_of }
import ../rules/kitchen
import ../rules/logbook { Event }
import ../rules/outlook
import ../rules/settings { Owned, Settings }

// The hint for logging `event` today, after `events`.
fn hint(
  event: Event,
  events: [(Event, Int)],
  replacing: Entry? = none,
  owned: Owned = :not_said,
) -> Text {
  book = Diary { settings: Settings { owned }, log: log_of(events), spells: [] }
  about(entry(event, 0), replacing, book, day(0)) else ""
}

test "the usual order of things needs no hint" {
  expect hint(:booked, [(:delivered, -21)]) == ""
  expect hint(:delivered, [(:booked, -2)]) == ""
  expect hint(:changed, [(:delivered, -2)]) == ""
  expect hint(:ran_out, [(:changed, -30)]) == ""
}

test "a step that's missing is explained" {
  expect hint(:delivered, []).starts_with("No booking is open")
  expect hint(:changed, []).starts_with("No full cylinder")
  expect hint(:changed, [(:booked, -2)]).contains("will count as delivered")
  expect hint(:ran_out, [(:changed, -30), (:delivered, -2)]).starts_with("You have a full cylinder")
}

test "a booking for a same-day delivery isn't said to break the waiting period" {
  expect hint(:booked, [(:delivered, 0)]).contains("came the same day")
}

test "a delivery's count of spares follows a correction, and an old one that's filled in" {
  events: List<(Event, Int)> = [(:booked, -5), (:delivered, -3), (:changed, -2)]
  expect hint(:delivered, events, replacing: entry(:delivered, -3)).contains("makes 1 in the house")
  expect hint(:delivered, [(:booked, -2), (:delivered, 0)], replacing: entry(:delivered, 0)) == ""

  log = log_of([(:booked, -55), (:delivered, -20), (:delivered, -19), (:changed, -10)])
  book = Diary { settings: Settings {}, log, spells: [] }
  expect (about(entry(:delivered, -52), none, book, day(0)) else "").contains(
    "makes 2 in the house"
  )
}

test "a booking replaces an open one, but not itself" {
  expect hint(:booked, [(:booked, -2)]).contains("replaces the booking of 27 Feb")
  expect hint(:booked, [(:booked, -2)], replacing: entry(:booked, -2)) == ""
}

test "a changeover isn't said to lack the cylinder that came for it the same day" {
  expect hint(:changed, [(:changed, -30), (:delivered, 0)], owned: :one) == ""
  expect hint(:changed, [(:changed, -30), (:delivered, -1)], owned: :one)
    .starts_with("No full cylinder")
}

test "a changeover that Save would refuse isn't said to change the spares" {
  events: List<(Event, Int)> = [(:changed, -30), (:delivered, -2)]
  corrected = entry(:changed, -30)
  expect hint(:changed, events, replacing: corrected).starts_with("This leaves you with no spare")
  expect hint(:changed, events, replacing: Entry { ..corrected, note: "since rubbed out" }) == ""
}

type Offset = Int where -6 <= it <= 0

test "any delivery that adds a spare is one that was on order, or says how many that makes" (
  events: List<(Event, Offset)>,
  offset: Offset,
) {
  log = log_of(events.map(((event, at)) => (event, Int(at))))
  var book = Diary { settings: Settings { owned: each(Owned.all) }, log, spells: [] }
  delivery = entry(:delivered, offset)
  said = about(delivery, none, book, day(0)) else ""

  before = outlook.outlook(book, day(0)).kitchen
  book.apply(:entry(none, delivery), day(0)) catch :already_logged { return }
  after = outlook.outlook(book, day(0)).kitchen
  was_on_order = before.open_booking is not none and after.open_booking is none
  expect said.contains("makes {after.full_count()} in the house")
    == (after.full_count() > before.full_count() and not was_on_order)

  // Nor is the family asked for a booking when the diary has the one that it needs.
  if after.refills.any(it => it.delivered == delivery.day) {
    expect not said.contains("No booking is open")
  }
}

test "any delivery that had no empty is said to, however old, and no other is" (
  events: List<(Event, Offset)>,
  offset: Offset,
  is_correction: Bool,
) {
  owned = each(Owned.all)
  var log = log_of(events.map(((event, at)) => (event, Int(at))))
  delivery = entry(:delivered, offset)
  replacing = log.entries.first_where(it => is_correction and it.event is :delivered)
  book = Diary { settings: Settings { owned }, log, spells: [] }
  said = about(delivery, replacing, book, day(0)) else ""

  if replacing is some(replaced) { log.remove(replaced) }
  home = kitchen.replay(log.up_to(delivery), owned)
  is_lit = home.connected_since() is not none and not log.has(entry(:changed, offset))
  had_no_empty = home.full_count() + (if is_lit { 1 } else { 0 }) == owned.count
  expect said.contains("There was no empty") == had_no_empty
  expect not (had_no_empty and said.contains("adds a full cylinder"))
}

test "any changeover that's corrected or filled in says so, if it changes today's spares" (
  events: List<(Event, Offset)>,
  offset: Offset,
  is_correction: Bool,
) {
  log = log_of(events.map(((event, at)) => (event, Int(at))))
  var book = Diary { settings: Settings { owned: each(Owned.all) }, log, spells: [] }
  changeover = entry(:changed, offset)
  replacing = log.entries.first_where(it => is_correction and it.event is :changed)
  is_the_next =
    replacing is none and not log.entries.any(it => it.event is :changed and it.day > day(offset))
  said = about(changeover, replacing, book, day(0)) else ""

  before = outlook.outlook(book, day(0)).kitchen.full_count()
  book.apply(:entry(replacing, changeover), day(0)) catch :already_logged { return }
  after = outlook.outlook(book, day(0)).kitchen.full_count()
  left = if after == 0 { "no spare" } else { after.with_noun("spare", "spares") }
  expect said.contains("This leaves you with {left} today") == (after != before and not is_the_next)
}
