// The waiting period, during which the dealer takes no booking.
import ./days { Day }
import ./diary { Diary }
import ./kitchen { Kitchen, Latest }
import ./logbook { Event }
import ./settings { Settings }

// The dealer takes no booking before the day that it `opens`.
pub data WaitingPeriod { from: Latest, opens: Int }

// The one that the booking date has to keep. `home` is today's kitchen.
pub fn in_force(diary: Diary, home: Kitchen, today: Day) -> WaitingPeriod? {
  still_to_come(diary, today) else latest(home, diary.settings)
}

// The one that the kitchen's last booking or delivery began, which may be over by now.
pub fn latest(home: Kitchen, chosen: Settings) -> WaitingPeriod? {
  from = try match chosen.waiting_from {
    :booking => home.last_booking
    :delivery => home.last_delivery
  }

  WaitingPeriod { from, opens: from.day + chosen.waiting_days }
}

// A booking or a delivery that's dated after today brings no gas yet. But it may be this device's
// clock that's wrong, and the dealer would then still count from it.
fn still_to_come(diary: Diary, today: Day) -> WaitingPeriod? {
  if diary.settings.waiting_days == 0 { return none }

  event: Event = match diary.settings.waiting_from {
    :booking => :booked
    :delivery => :delivered
  }

  last = try diary.log.entries.last_where(it => it.event == event and it.day > today)
  WaitingPeriod {
    from: Latest { day: last.day, is_logged: true },
    opens: last.day + diary.settings.waiting_days,
  }
}
