// Says what an entry will do, where that might be a surprise, before it's saved.
import ../rules/diary { Diary }
import ../rules/kitchen
import ../rules/logbook { Entry }
import ../rules/outlook
import ../words

pub fn about(entry: Entry, replacing: Entry?, book: Diary, today: Int) -> Text? {
  var log = book.log.up_to(entry)
  if replacing is some(replaced) { log.remove(replaced) }
  home = kitchen.replay(log)

  match entry.event {
    :booked => {
      if home.open_booking is some(booked) {
        return "This takes the place of the booking of {words.date(booked, today)}, which wasn't delivered."
      }

      waiting = try outlook.waiting_period(home, book.settings)
      if not waiting.from.is_logged or entry.day >= waiting.opens { return none }
      "The dealer takes no booking until {words.date(waiting.opens, today)}, so check that this one went through."
    }
    :delivered => {
      if home.open_booking is not none { return none }
      "No booking is open. Log that too, and the diary will learn how long the dealer took."
    }
    :changed => {
      if home.full_count() > 0 { return none }
      if home.open_booking is none {
        return "No full cylinder is logged, so the diary will take it that one came."
      }

      "The refill that you booked will count as delivered. Log its delivery too, to time the dealer."
    }
    :ran_out => {
      if home.full_count() == 0 { return none }
      "You have a full cylinder. If you connected it the same day, just log the changeover."
    }
  }
}
