// Says what an entry will do, where that might be a surprise, before it's saved.
import ../rules/days { Day }
import ../rules/diary { Diary }
import ../rules/kitchen { Kitchen, Latest }
import ../rules/logbook { Entry, Logbook }
import ../rules/marks
import ../rules/settings { Settings }
import ../rules/waiting
import ../words

pub fn about(typed: Entry, replacing: Entry?, book: Diary, today: Day) -> Text? {
  entry = book.log.in_turn(typed, replacing)
  var log = book.log.up_to(entry)
  if replacing is some(replaced) { log.remove(replaced) }
  home = kitchen.replay(log, book.settings.owned)
  has_spare = home.full_count() > 0
    or home.last_delivery == Latest { day: entry.day, is_logged: true }
  is_booked = home.open_booking is not none and not home.keeps_booking_through(entry)

  match entry.event {
    :booked if home.last_delivery?.day == entry.day and is_answered(entry, log, book) =>
      "This will count as the booking for the cylinder that came the same day."
    :booked => about_booking(entry, home, book.settings, today)
    :delivered => about_delivery(entry, replacing, home, book, today)
    :changed if about_spares(entry, replacing, book, today) is some(said) => said
    :changed if not has_spare and is_booked => "The refill that you booked will count as delivered. Log its delivery too, to time the dealer."
    :changed if not has_spare =>
      "No full cylinder is logged, so the diary will take it that one came."
    :ran_out if has_spare =>
      "You have a full cylinder. If you connected it the same day, just log the changeover."
    else => none
  }
}

// The next changeover is expected to take a spare, but one that's corrected or filled in isn't. Nor
// is one that's typed in again after the first screen's was deleted.
fn about_spares(changeover: Entry, replacing: Entry?, book: Diary, today: Day) -> Text? {
  entries = book.log.entries
  is_filled_in = entries.any(it => it.event is :changed and it.day > changeover.day)
    or marks.has_lost_its_changeover(book.log)
  if replacing is none and not is_filled_in { return none }

  var changed = copy book
  _ = changed.apply(:entry(replacing, changeover), today) catch _ { return none }
  (before, after) = (book.kitchen_on(today).full_count(), changed.kitchen_on(today).full_count())
  if after == before { return none }

  left = if after == 0 { "no spare" } else { after.with_noun("spare", "spares") }
  "This leaves you with {left} today, where the diary now has {before}. If that's wrong, check the dates of your deliveries."
}

// `home` is the kitchen just before the delivery.
fn about_delivery(
  entry: Entry,
  replacing: Entry?,
  home: Kitchen,
  book: Diary,
  today: Day,
) -> Text? {
  owned = book.settings.owned
  var log = book.log.as_of(today)
  before = kitchen.replay(log, owned)
  if replacing is some(replaced) { log.remove(replaced) }
  log.add(entry)
  after = kitchen.replay(log, owned)

  var said = List<Text>()

  // It's judged at the end of its own day, since a later changeover would hide it.
  if home.has_no_empty() and kitchen.replay(log.as_of(entry.day), owned).unexchanged == entry.day {
    said.push("There was no empty to hand over, so this adds no cylinder.")
    said.push("Log any changeover that's missing, or check the date.")
  }

  is_timed = after.refills.any(it => it.delivered == entry.day)
  changeover_took_booking =
    home.last_booking?.is_logged == true and home.last_delivery?.is_logged == false
  if not is_timed and not changeover_took_booking {
    said.push(
      "No booking is open. Log that too, and the diary will learn how long the dealer took."
    )
  }

  // A cylinder that's counted twice puts the booking off by its whole life.
  was_on_order = before.open_booking is not none and after.open_booking is none
  if after.full_count() > before.full_count() and not was_on_order {
    said.push("This adds a full cylinder, which makes {after.full_count()} in the house today.")
    said.push("If you've already connected it, date it no later than its changeover.")
  }

  if said.is_empty() { none } else { said.join(" ") }
}

// `log` has the entries that come before the booking.
fn is_answered(booking: Entry, take log: Logbook, book: Diary) -> Bool {
  log.add(booking)
  kitchen.replay(log, book.settings.owned).open_booking is none
}

fn about_booking(booking: Entry, home: Kitchen, chosen: Settings, today: Day) -> Text? {
  if home.open_booking is some(booked) {
    return "This replaces the booking of {words.date(booked, today)}, which wasn't delivered."
  }

  wait = try waiting.latest(home, chosen)
  if not wait.from.is_logged or booking.day >= wait.opens { return none }
  "The dealer takes no booking until {words.date(wait.opens, today)}, so check that this one went through."
}
