import json
import ./fixtures { day, entry, log_of, spell }
import ./kitchen { Refill }
import ./logbook { Event }
import ./outlook { outlook }

fn started() -> Diary {
  Diary { settings: Settings {}, log: log_of([(:changed, -30), (:changed, -5)]), spells: [] }
}

test "a correction that's refused keeps the entry that it would have replaced" {
  var book = started()
  moved = Change.entry(entry(:changed, -5), entry(:changed, -30))
  expect book.apply(moved, day(0)) fails Refusal.already_logged
  expect book == started()
}

test "an entry can't be in the future, but a spell can" {
  var book = started()
  expect book.apply(:entry(none, entry(:changed, 1)), day(0)) fails Refusal.in_the_future
  book.apply(:spell(none, spell(:away, 1, 5)), day(0))
  expect book.spells == [spell(:away, 1, 5)]
}

test "the gas can't run out before a cylinder is connected" {
  var book = started()
  expect book.apply(:entry(none, entry(:ran_out, -30)), day(0)) fails Refusal.nothing_connected
}

test "the same spell can't be logged twice, and a correction to one can be undone" {
  var book = Diary { ..started(), spells: [spell(:away, 1, 5)] }
  expect book.apply(:spell(none, spell(:away, 1, 5)), day(0)) fails Refusal.already_logged
  step = book.apply(:spell(spell(:away, 1, 5), spell(:away, 2, 3)), day(0))
  expect book.spells == [spell(:away, 2, 3)]
  book.undo(step)
  expect book.spells == [spell(:away, 1, 5)]
}

test "a correction to an entry can be undone" {
  var book = started()
  step = book.apply(:entry(entry(:changed, -5), entry(:booked, -2)), day(0))
  expect book.log == log_of([(:changed, -30), (:booked, -2)])
  book.undo(step)
  expect book == started()
}

test "an entry or a spell that isn't as it was seen can't be corrected or deleted" {
  saved = Diary { ..started(), spells: [spell(:away, 1, 5)] }
  change = each(
    Change.entry(entry(:changed, -6), entry(:changed, -4)),
    Change.entry(Entry { ..entry(:changed, -5), note: "since rubbed out" }, none),
    Change.spell(spell(:away, 1, 4), spell(:away, 1, 6)),
    Change.spell(spell(:away, 1, 4), none),
  )

  var book = copy saved
  expect book.apply(change, day(0)) fails Refusal.changed_since
  expect book == saved
}

// It's written out, so that a change to the format can't pass by changing the writer too.
const backup = `{"settings":{"waiting_days":25,"waiting_from":"booking","margin_days":2,"guessed_life":35,"guessed_delay":4,"size":"kg_14_2"},"log":{"entries":[{"day":20848,"event":"changed","note":""},{"day":20873,"event":"booked","note":"दिवाली"}]},"spells":[{"kind":"away","first":20879,"last":20883,"note":""}]}`

test "a backup is read as it was written" {
  var log = log_of([(:changed, -30)])
  log.add(Entry { ..entry(:booked, -5), note: "दिवाली" })
  chosen = Settings { waiting_days: 25, waiting_from: :booking }
  expect json.try_decode<Diary>(backup)
    == Diary { settings: chosen, log, spells: [spell(:away, 1, 5)] }
}

test "a backup with a setting, a date or a spell that's out of bounds is refused whole" {
  (sound, damaged) = each((":25,", ":121,"), ("20848", "10956"), ("20883", "20878"))
  expect json.try_decode<Diary>(backup.replace(sound, damaged)) is none
}

test "a backup with any one byte damaged is refused, or has an outlook" {
  var bytes = backup.bytes.list()
  bytes[each(0..bytes.size)] = each(`09-"}`.bytes.list())
  book = json.try_decode<Diary>(bytes.utf8_lossy()) else return
  expect outlook(book, day(0)).flame.earliest >= day(0)
}

type Offset = Int where -3 <= it <= 0

// The model lives through the days, and goes by the order in which the family logged things.
test "each delivery answers the last booking that was made before it" (
  logged: List<(Event, Offset)>,
) {
  var book = Diary { settings: Settings {}, log: Logbook(), spells: [] }
  for (event, offset) in logged {
    _ = book.apply(:entry(none, entry(event, offset)), day(0)) catch _ { continue }
  }

  var on_order: Day? = none, full = 0, refills = List<Refill>()
  for offset in -3..=0 {
    events = logged.filter(it => it.1 == offset).map(it => it.0)
    var booking = events.find(:booked)
    if events.find(:delivered) is some(delivery) {
      if booking is some(at) and (at < delivery or on_order is none) {
        (on_order, booking) = (day(offset), none)
      }

      if on_order is some(booked) { refills.push(Refill { booked, delivered: day(offset) }) }
      (on_order, full) = (none, full + 1)
    }

    if events.has(:changed) {
      if full > 0 { full -= 1 } else { on_order = none }
    }

    if booking is not none { on_order = day(offset) }
  }

  home = outlook(book, day(0)).kitchen
  expect home.refills == refills and home.open_booking == on_order
}
