// Says what an entry will do, where that might be a surprise, before it's saved.
import ../rules/days { Day }
import ../rules/diary { Diary }
import ../rules/kitchen { Kitchen }
import ../rules/logbook { Entry }
import ../rules/outlook
import ../rules/settings { Settings }
import ../words

pub fn about(entry: Entry, replacing: Entry?, book: Diary, today: Day) -> Text? {
  var log = book.log.up_to(entry)
  if replacing is some(replaced) { log.remove(replaced) }
  home = kitchen.replay(log)
  (has_spare, is_booked) = (home.full_count() > 0, home.open_booking is not none)

  match entry.event {
    :booked => about_booking(entry.day, home, book.settings, today)
    :delivered if not is_booked =>
      "No booking is open. Log that too, and the diary will learn how long the dealer took."
    :changed if not has_spare and is_booked => "The refill that you booked will count as delivered. Log its delivery too, to time the dealer."
    :changed if not has_spare =>
      "No full cylinder is logged, so the diary will take it that one came."
    :ran_out if has_spare =>
      "You have a full cylinder. If you connected it the same day, just log the changeover."
    else => none
  }
}

fn about_booking(day: Day, home: Kitchen, chosen: Settings, today: Day) -> Text? {
  if home.had_unbooked_delivery_on(day) {
    return "This will count as the booking for the cylinder that came the same day."
  }

  if home.open_booking is some(booked) {
    return "This replaces the booking of {words.date(booked, today)}, which wasn't delivered."
  }

  waiting = try outlook.waiting_period(home, chosen)
  if not waiting.from.is_logged or day >= waiting.opens { return none }
  "The dealer takes no booking until {words.date(waiting.opens, today)}, so check that this one went through."
}
