// What `outlook` claims, spelled out. None of this is built.
import ./days { Day }
import ./diary { Diary }
import ./exchange
import ./forecast { runs_out_on }
import ./gaps { days_home, is_the_gap, is_the_miss }
import ./kitchen { Latest }
import ./logbook { Entry }
import ./outlook { Outlook, ordered_on }
import ./reading { changeovers, in_use_since, is_borne_out, spares }
import ./settings { DayOff, Settings }
import ./shut_day { falls_on }

// An entry counts once its day has come.
spec fn so_far(diary: Diary, today: Day) -> [Entry] {
  diary.log.entries.filter(it => it.day <= today)
}

pub spec fn has_the_logbooks_cylinders(ahead: Outlook, diary: Diary, today: Day) -> Bool {
  (home, entries, owned) = (ahead.kitchen, so_far(diary, today), diary.settings.owned)
  home.connected_since() == in_use_since(entries)
    and home.has_one_for_each(changeovers(entries))
    and home.full_count() == spares(entries, owned)
    and home.cylinders.size == changeovers(entries).size + spares(entries, owned)
    and (every cylinder in home.cylinders { is_borne_out(cylinder, entries) })
    and home.owned == owned
    and home.unexchanged == reading.unexchanged(entries, owned)
}

pub spec fn measures_the_finished_ones(ahead: Outlook, diary: Diary, today: Day) -> Bool {
  (all, entries) = (ahead.measurements, so_far(diary, today))
  in_use = in_use_since(entries)

  // A cylinder counts only once the family has logged its end, so the one in use never does.
  (every measured in all {
    is_borne_out(:empty(measured.since, measured.until), entries)
  })
    // Every cylinder that was connected is measured once, apart from the one in use.
    and all.size == changeovers(entries).size - (if in_use is none { 0 } else { 1 })
    and (every i, measured in all { measured.since == changeovers(entries)[i].day })
    and (if in_use is some(since) {
      every measured in all { measured.until <= since }
    })
    // Each of its days is counted once, as what the diary's spells make it.
    and (every measured in all {
      measured.days.counts(diary.spells, measured.since, measured.until)
    })
    // Nothing that's still to come has finished a cylinder, or connected one.
    and (every measured in all { measured.until <= today })
    and (if ahead.kitchen.connected_since() is some(since) { since <= today })
}

pub spec fn has_the_logbooks_delays(ahead: Outlook, diary: Diary, today: Day) -> Bool {
  timed = reading.dealer_delays(so_far(diary, today), diary.settings.owned)
  ahead.delays.are_learned_from(timed, diary.settings.guessed_delay)
}

// The forecasts start from the cylinder in use and the spares, and follow the diary's spells.
pub spec fn forecasts_the_gas(ahead: Outlook, diary: Diary, today: Day) -> Bool {
  (left, entries) = (ahead.gas_in_connected, so_far(diary, today))
  full = spares(entries, diary.settings.owned)
  left.is_what_remains(ahead.usage, in_use_since(entries), diary.spells, today)
    and ahead.flame.is_the_end_of(left, 0, ahead.usage, diary.spells, today)
    and ahead.all_gas.is_the_end_of(left, full, ahead.usage, diary.spells, today)
}

// The next empty is today if there's one. Otherwise it's when the flame is likeliest to die, or
// would be if a full cylinder were connected today.
pub spec fn forecasts_the_next_empty(ahead: Outlook, diary: Diary, today: Day) -> Bool {
  (entries, owned, learned) = (so_far(diary, today), diary.settings.owned, ahead.usage)
  empty = ahead.next_empty else return owned is :not_said
  owned is not :not_said
    and if not reading.has_no_empty(entries, owned) {
      empty.is_in_hand and empty.day == today
    } else if in_use_since(entries) is not none {
      not empty.is_in_hand and empty.day == ahead.flame.likely
    } else {
      not empty.is_in_hand
        and runs_out_on(empty.day, learned.capacity.typical, diary.spells, learned.busy_cost, today)
    }
}

pub spec fn has_the_waiting_period(ahead: Outlook, diary: Diary, today: Day) -> Bool {
  (entries, chosen) = (diary.log.entries, diary.settings)
  last = last_to_wait_from(so_far(diary, today), chosen)
  waiting = ahead.waiting
    else return last is none and every entry in entries { not starts_the_wait(entry, chosen) }

  // Booking opens no sooner than it may, so no sooner day is offered inside the wait.
  is_outside_the_wait(waiting.opens, diary, today)
    // It opens no later than it has to.
    and waiting.opens == waiting.from.day + chosen.waiting_days
    and (waiting.from == last or any entry in entries {
      starts_the_wait(entry, chosen) and entry.day == waiting.from.day and entry.day > today
    })
    // Where it's counted from an entry that's dated after today, that's the latest of them.
    and (every entry in entries {
      if starts_the_wait(entry, chosen) and entry.day > today { entry.day <= waiting.from.day }
    })
    // With no waiting period, nothing holds the booking back, not even an entry after today.
    and (if chosen.waiting_days == 0 { waiting.opens <= today })
}

// The waiting period has passed since every booking or delivery that the family logged, whichever
// it's counted from, and even if that's dated after today. It has passed since one that wasn't
// logged too, counting from the latest day that could have been.
spec fn is_outside_the_wait(day: Int, diary: Diary, today: Day) -> Bool {
  chosen = diary.settings
  (every entry in diary.log.entries {
    if starts_the_wait(entry, chosen) { day >= entry.day + chosen.waiting_days }
  })
    and if last_to_wait_from(so_far(diary, today), chosen) is some(last) {
      day >= last.day + chosen.waiting_days
    }
}

// With no waiting period, there's none to start.
spec fn starts_the_wait(entry: Entry, chosen: Settings) -> Bool {
  chosen.waiting_days > 0
    and ((entry.event is :booked and chosen.waiting_from is :booking)
      or (entry.event is :delivered and chosen.waiting_from is :delivery))
}

spec fn last_to_wait_from(entries: [Entry], chosen: Settings) -> Latest? {
  if chosen.waiting_from is :booking {
    reading.last_booking(entries, chosen.owned)
  } else {
    reading.last_delivery(entries, chosen.owned)
  }
}

// The window runs from the first day that the wait and the next empty allow, to the last that
// leaves the family's days to spare.
pub spec fn has_the_window(ahead: Outlook, diary: Diary, today: Day) -> Bool {
  (window, chosen) = (ahead.window, diary.settings)
  opens = max(today, ahead.waiting?.opens else today)
  first = match ahead.next_empty {
    some(empty) => exchange.first_day(empty, chosen.owned, opens, ahead.delays, today)
    none => opens
  }

  window.today == today
    and window.opens == opens
    and window.first == first
    and window.last == ahead.all_gas.earliest - ahead.delays.slowest - chosen.margin_days
}

// There's a booking date unless a refill is on its way. With no empty to think of, it's the
// window's last day, and otherwise its first, except to have somebody in for the refill.
pub spec fn plans_the_booking(ahead: Outlook, diary: Diary, today: Day) -> Bool {
  (window, delays) = (ahead.window, ahead.delays)
  on_order = reading.open_booking(so_far(diary, today), diary.settings.owned)
  match ahead.planned {
    :await_refill(booked) => on_order == booked
    :book(advice) => on_order is none and match ahead.next_empty {
      none => advice.is_true_to(window, delays, diary.spells)
      some(empty) => exchange.is_the_date(advice.book_on, window, delays, diary.spells)
        and exchange.is_the_reason(advice, window, empty, delays)
    }
  }
}

// What's planned stands, unless it's a booking on the dealer's day off. That one is moved.
pub spec fn avoids_the_day_off(ahead: Outlook, diary: Diary) -> Bool {
  (window, delays, day_off) = (ahead.window, ahead.delays, diary.settings.day_off)
  if ahead.planned is :book(plan) and falls_on(day_off, plan.book_on) {
    ahead.step is :book(advice)
      and shut_day.is_the_move(advice.book_on, plan.book_on, day_off, window, delays, diary.spells)
      and shut_day.is_the_reason(advice, plan.book_on, window, delays, diary.spells)
  } else {
    ahead.step == ahead.planned
  }
}

pub spec fn keeps_the_waiting_period(ahead: Outlook, diary: Diary, today: Day) -> Bool {
  :book(advice) = ahead.step else return true
  advice.book_on >= today and is_outside_the_wait(advice.book_on, diary, today)
}

// The booking leaves the days to spare and causes no gap, unless it's as early as it can be.
pub spec fn books_in_time(ahead: Outlook, diary: Diary) -> Bool {
  :book(advice) = ahead.step else return true
  first = ahead.window.first
  soonest = if falls_on(diary.settings.day_off, first) { first + 1 } else { first }
  advice.book_on == soonest or (advice.book_on <= ahead.window.last and ahead.worst_gap is none)
}

pub spec fn waits_for_the_empty(ahead: Outlook, diary: Diary, today: Day) -> Bool {
  empty = ahead.next_empty else return not ahead.is_booked_too_soon
  is_on_order = reading.open_booking(so_far(diary, today), diary.settings.owned) is not none

  // Even at the dealer's quickest, the refill that's advised doesn't come before the next empty.
  (if ahead.step is :book(advice) { advice.book_on + ahead.delays.quickest >= empty.day })
    // One that's on order is too soon just when it's first due before then.
    and ahead.is_booked_too_soon == (is_on_order and ahead.arrival.usual < empty.day)
}

pub spec fn shows_the_gaps(ahead: Outlook, diary: Diary, today: Day) -> Bool {
  (gas, arrival, ordered) = (ahead.all_gas, ahead.arrival, ordered_on(ahead.step))

  // The gaps run from the end of the gas to the refill, so none is shown that isn't there.
  arrival.is_due_for(ordered, ahead.delays, today)
    and is_the_gap(ahead.worst_gap, gas.earliest, arrival.latest, diary.spells)
    and is_the_gap(ahead.likely_gap, gas.likely, arrival.usual, diary.spells)
    // No day between the earliest end of the gas and the slowest delivery goes without a warning.
    and every day in gas.earliest..ordered + ahead.delays.slowest {
      ahead.worst_gap is some(gap) and gap.first <= day <= gap.last
    }
}

pub spec fn shows_a_missed_refill(ahead: Outlook, diary: Diary, today: Day) -> Bool {
  (runs_out, latest, plans) = (ahead.all_gas.earliest, ahead.arrival.latest, diary.spells)

  // The refill can be missed on any day away from today or its booking until its slowest delivery.
  is_the_miss(ahead.miss, max(today, ordered_on(ahead.step)), latest, ahead.delays, plans)
    // The gap that this leaves is shown just when it has more cold days than the ordinary one.
    and if ahead.miss is some(miss)
        and days_home(plans, runs_out, miss.arrives) > days_home(plans, runs_out, latest) {
          is_the_gap(ahead.missed_gap, runs_out, miss.arrives, plans)
        } else {
          ahead.missed_gap is none
        }
}
