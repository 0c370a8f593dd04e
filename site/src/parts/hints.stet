// Says what an entry will do, where that might be a surprise, before it's saved.
import ../rules/days { Day }
import ../rules/diary { Diary }
import ../rules/kitchen { Latest }
import ../rules/logbook { Entry }
import ../rules/marks
import ../rules/trial { Trial }
import ../rules/waiting
import ../words

pub fn about(typed: Entry, replacing: Entry?, book: Diary, today: Day) -> Text? {
  trial = Trial(typed, replacing, book, today)
  match typed.event {
    :booked => about_booking(trial)
    :delivered => about_delivery(trial)
    :changed => about_changeover(trial)
    :ran_out => about_flame_out(trial)
  }
}

fn about_booking(trial: Trial) -> Text? {
  (day, home) = (trial.entry.day, trial.kitchen(:just_before))
  if home.last_delivery?.day == day
      and trial.book.log.find(:delivered, day) is some(delivery)
      and kitchen.answers_that_day(delivery, trial.entry, home.has_timed_a_delivery_on(day)) {
    return "This will count as the booking for the cylinder that came the same day."
  }

  if home.open_booking is some(booked) {
    return "This replaces the booking of {words.date(booked, trial.today)}, which wasn't delivered."
  }

  wait = try waiting.latest(home, trial.book.settings)
  if not wait.from.is_logged or day >= wait.opens { return none }
  "The dealer takes no booking until {words.date(wait.opens, trial.today)}, so check that this one went through."
}

fn about_delivery(trial: Trial) -> Text? {
  (day, home) = (trial.entry.day, trial.kitchen(:just_before))
  (without_it, with_it) = (trial.kitchen_otherwise(), trial.kitchen(:today))
  var said = List<Text>()

  // It's judged at the end of its own day, since a later changeover would hide it.
  if home.has_no_empty() and trial.kitchen(:that_evening).unexchanged == day {
    said.push("There was no empty to hand over, so this adds no cylinder.")
    said.push("Log any changeover that's missing, or check the date.")
  }

  // If a changeover has closed the last booking with no delivery logged, this may be that delivery,
  // dated late. Asking for its booking would then have the family log the same one twice.
  changeover_took_booking =
    home.last_booking?.is_logged == true and home.last_delivery?.is_logged == false
  if not with_it.has_timed_a_delivery_on(day) and not changeover_took_booking {
    said.push(
      "No booking is open. Log that too, and the diary will learn how long the dealer took."
    )
  }

  // A cylinder that's counted twice puts the booking off by its whole life.
  was_on_order = without_it.open_booking is not none and with_it.open_booking is none
  if with_it.full_count() > without_it.full_count() and not was_on_order {
    said.push("This adds a full cylinder, which makes {with_it.full_count()} in the house today.")
    said.push("If you've already connected it, date it no later than its changeover.")
  }

  if said.is_empty() { none } else { said.join(" ") }
}

fn about_changeover(trial: Trial) -> Text? {
  (changeover, log) = (trial.entry, trial.book.log)

  // The next changeover is expected to take a spare, but one that's corrected or filled in isn't.
  is_the_next = trial.replacing is none
    and not log.entries.any(it => it.event is :changed and it.day > changeover.day)
    and not marks.has_lost_its_changeover(log)
  if not is_the_next and trial.would_be_saved() {
    (now, then) = (trial.kitchen_otherwise().full_count(), trial.kitchen(:today).full_count())
    if then != now {
      left = if then == 0 { "no spare" } else { then.with_noun("spare", "spares") }
      return "This leaves you with {left} today, where the diary now has {now}. If that's wrong, check the dates of your deliveries."
    }
  }

  // One that came the same day isn't counted as full yet, if this changeover frees its empty.
  home = trial.kitchen(:just_before)
  came_that_day = home.last_delivery == Latest { day: changeover.day, is_logged: true }
  if home.full_count() > 0 or came_that_day { return none }

  if home.open_booking is not none and not home.keeps_booking_through(changeover) {
    return "The refill that you booked will count as delivered. Log its delivery too, to time the dealer."
  }

  "No full cylinder is logged, so the diary will take it that one came."
}

fn about_flame_out(trial: Trial) -> Text? {
  if trial.kitchen(:just_before).full_count() == 0 { return none }
  "You have a full cylinder. If you connected it the same day, just log the changeover."
}
