// Puts the rules together: everything that the page says is worked out here, from the diary and
// today's date.
import ./booking { Advice, Window }
import ./days { Day }
import ./dealer { Delays }
import ./diary { Diary }
import ./exchange { NextEmpty }
import ./forecast { Range, Supply, runs_out_on }
import ./gaps { Arrival, Gap, Miss, days_home, is_the_gap, is_the_miss }
import ./kitchen { Kitchen, Latest }
import ./measure { Measurement }
import ./settings { DayOff, Settings }
import ./shut_day { falls_on }
import ./logbook { Entry, Event }
import ./reading { changeovers, in_use_since, is_borne_out, spares }
import ./usage { Usage }

pub type NextStep = book(Advice) | await_refill(booked: Day)

// The dealer takes no booking before the day that it `opens`.
pub data WaitingPeriod { from: Latest, opens: Int }

pub data Outlook {
  kitchen: Kitchen,
  measurements: List<Measurement>,
  usage: Usage,
  delays: Delays,
  gas_in_connected: Supply,
  // When the connected cylinder will run out, and when it and all the spares will have.
  flame: Range,
  all_gas: Range,
  // There's none if the family hasn't said how many cylinders it owns.
  next_empty: NextEmpty?,
  waiting: WaitingPeriod?,
  window: Window,
  // The step differs from the `planned` one only if that's a booking on the dealer's day off.
  planned: NextStep,
  step: NextStep,
  arrival: Arrival,
  // The refill that's on order may come when there's no empty to hand over.
  is_booked_too_soon: Bool,
  // The first is for early gas and a slow dealer, and the second for the usual of each.
  worst_gap: Gap?,
  likely_gap: Gap?,
  // What happens if the family may be away when the refill comes, and nobody takes it in.
  miss: Miss?,
  missed_gap: Gap?,
}

// The claims go from the logbook to the gap, and each rests only on the diary and those above it.
pub fn outlook(diary: Diary, today: Day) -> Outlook {
  spec so_far = diary.log.entries.filter(it => it.day <= today)
  spec owned = diary.settings.owned
  spec day_off = diary.settings.day_off

  // The cylinders that are shown are the logbook's.
  claim result.kitchen.connected_since() == in_use_since(so_far)
  claim result.kitchen.has_one_for_each(changeovers(so_far))
  claim result.kitchen.full_count() == spares(so_far, owned)
  claim result.kitchen.cylinders.size == changeovers(so_far).size + spares(so_far, owned)
  claim every cylinder in result.kitchen.cylinders { is_borne_out(cylinder, so_far) }
  claim result.kitchen.owned == owned
  claim result.kitchen.unexchanged == reading.unexchanged(so_far, owned)

  // A cylinder counts only once the family has logged its end, so the one in use never does.
  claim every measured in result.measurements {
    is_borne_out(:empty(measured.since, measured.until), so_far)
  }

  // Every cylinder that was connected is measured once, apart from the one in use.
  claim result.measurements.size
    == changeovers(so_far).size - if in_use_since(so_far) is none { 0 } else { 1 }
  claim every i, measured in result.measurements { measured.since == changeovers(so_far)[i].day }
  claim if in_use_since(so_far) is some(since) {
    every measured in result.measurements { measured.until <= since }
  }

  // Each of its days is counted once, as what the diary's spells make it.
  claim every measured in result.measurements {
    measured.days.counts(diary.spells, measured.since, measured.until)
  }

  // Nothing that's still to come has finished a cylinder, or connected one.
  claim every measured in result.measurements { measured.until <= today }
  claim if result.kitchen.connected_since() is some(since) { since <= today }

  // Nothing else is learned from.
  claim result.usage == usage.learn(result.measurements, diary.settings.guessed_life)

  // The dealer's delays are the logbook's.
  claim result.delays.are_learned_from(
    reading.dealer_delays(so_far, owned),
    diary.settings.guessed_delay,
  )

  // The forecasts start from the cylinder in use and the spares, and follow the diary's spells.
  claim result.gas_in_connected.is_what_remains(
    result.usage,
    in_use_since(so_far),
    diary.spells,
    today,
  )
  claim result.flame.is_the_end_of(result.gas_in_connected, 0, result.usage, diary.spells, today)
  claim result.all_gas.is_the_end_of(
    result.gas_in_connected,
    spares(so_far, owned),
    result.usage,
    diary.spells,
    today,
  )

  // The next empty is today if there's one. Otherwise it's when the flame is likeliest to die, or
  // would be if a full cylinder were connected today.
  claim (result.next_empty is none) == (owned is :not_said)
  claim if result.next_empty is some(empty) {
    if not reading.has_no_empty(so_far, owned) {
      empty.is_in_hand and empty.day == today
    } else if in_use_since(so_far) is not none {
      not empty.is_in_hand and empty.day == result.flame.likely
    } else {
      not empty.is_in_hand
        and runs_out_on(
          empty.day, result.usage.capacity.typical, diary.spells, result.usage.busy_cost, today,
        )
    }
  }

  // The booking date keeps the family's waiting period after every booking or delivery that they
  // logged, whichever it's counted from, and even if it's dated after today. With no waiting
  // period, there's none to keep.
  claim if result.step is :book(advice) {
    advice.book_on >= today and every entry in diary.log.entries {
      if starts_the_wait(entry, diary.settings) {
        advice.book_on >= entry.day + diary.settings.waiting_days
      }
    }
  }

  // It keeps it after one that wasn't logged too, counting from the latest day that could have
  // been.
  claim if result.step is :book(advice)
      and last_to_wait_from(so_far, diary.settings) is some(last) {
    advice.book_on >= last.day + diary.settings.waiting_days
  }

  // Booking opens no sooner than that either, so no sooner day is offered inside the wait.
  claim every entry in diary.log.entries {
    if starts_the_wait(entry, diary.settings) {
      result.waiting is some(waiting) and waiting.opens >= entry.day + diary.settings.waiting_days
    }
  }

  claim if last_to_wait_from(so_far, diary.settings) is some(last) {
    result.waiting is some(waiting) and waiting.opens >= last.day + diary.settings.waiting_days
  }

  // Booking opens no later than it has to.
  claim if result.waiting is some(waiting) {
    waiting.opens == waiting.from.day + diary.settings.waiting_days
      and (waiting.from == last_to_wait_from(so_far, diary.settings)
        or any entry in diary.log.entries {
          starts_the_wait(entry, diary.settings)
            and entry.day == waiting.from.day
            and entry.day > today
        })
  }

  // Where it's counted from an entry that's dated after today, that's the latest of them.
  claim every entry in diary.log.entries {
    if starts_the_wait(entry, diary.settings) and entry.day > today {
      result.waiting is some(waiting) and entry.day <= waiting.from.day
    }
  }

  // With no waiting period, nothing holds the booking back, not even an entry after today.
  claim if diary.settings.waiting_days == 0 and result.waiting is some(waiting) {
    waiting.opens <= today
  }

  // There's a booking date unless a refill is on its way.
  claim match result.step {
    :book(_) => reading.open_booking(so_far, owned) is none
    :await_refill(booked) => reading.open_booking(so_far, owned) == booked
  }

  // The window runs from the first day that the wait and the next empty allow, to the last that
  // leaves the family's days to spare.
  claim result.window.today == today
    and result.window.opens == max(today, result.waiting?.opens else today)
    and result.window.first == result.first_day(today)
    and result.window.last
      == result.all_gas.earliest - result.delays.slowest - diary.settings.margin_days

  // The booking leaves those days to spare, unless it's as early as it can be.
  claim if result.step is :book(advice) {
    advice.book_on <= result.window.last
      or result.is_as_early_as_can_be(advice.book_on, day_off, today)
  }

  // With no empty to think of, it's planned no earlier than that, except to have somebody in for
  // the refill.
  claim if result.planned is :book(advice) and owned is :not_said {
    advice.is_true_to(result.window, result.delays, diary.spells)
  }

  // Otherwise it's as soon as the next empty allows, or later to have somebody in for the refill.
  claim if result.planned is :book(advice) and result.next_empty is some(empty) {
    exchange.is_the_date(advice.book_on, result.window, result.delays, diary.spells)
      and exchange.is_the_reason(advice, result.window, empty, result.delays)
  }

  // What's planned stands, unless it's a booking on the dealer's day off. That one is moved.
  claim if result.planned is :book(plan) and falls_on(day_off, plan.book_on) {
    (shut, window) = (plan.book_on, result.window)
    result.step is :book(advice)
      and shut_day.is_the_move(advice.book_on, shut, day_off, window, result.delays, diary.spells)
      and shut_day.is_the_reason(advice, shut, window, result.delays, diary.spells)
  } else {
    result.step == result.planned
  }

  // Even at the dealer's quickest, the refill that's advised doesn't come before the next empty.
  claim if result.step is :book(advice) and result.next_empty is some(empty) {
    advice.book_on + result.delays.quickest >= empty.day
  }

  // The gaps run from those days to the refill, so none is shown that isn't there.
  claim result.arrival.is_due_for(ordered_on(result.step), result.delays, today)
  claim is_the_gap(result.worst_gap, result.all_gas.earliest, result.arrival.latest, diary.spells)
  claim is_the_gap(result.likely_gap, result.all_gas.likely, result.arrival.usual, diary.spells)

  // A refill on order is too soon just when it's first due before the next empty.
  claim result.is_booked_too_soon
    == (reading.open_booking(so_far, owned) is not none
      and result.next_empty is some(empty)
      and result.arrival.usual < empty.day)

  // No day between the earliest end of the gas and the slowest delivery goes without a warning.
  claim every day in result.all_gas.earliest..ordered_on(result.step) + result.delays.slowest {
    result.worst_gap is some(gap) and gap.first <= day <= gap.last
  }

  // The advice never causes a gap. If there's one, no earlier booking could have been advised.
  claim if result.step is :book(advice) and result.worst_gap is not none {
    result.is_as_early_as_can_be(advice.book_on, day_off, today)
  }

  // The refill can be missed on any day away from today or its booking until its slowest delivery.
  claim is_the_miss(
    result.miss,
    max(today, ordered_on(result.step)),
    result.arrival.latest,
    result.delays,
    diary.spells,
  )

  // The gap that this leaves is shown just when it has more cold days than the ordinary one.
  claim if result.miss is some(miss)
      and days_home(diary.spells, result.all_gas.earliest, miss.arrives)
        > days_home(diary.spells, result.all_gas.earliest, result.arrival.latest) {
    is_the_gap(result.missed_gap, result.all_gas.earliest, miss.arrives, diary.spells)
  } else {
    result.missed_gap is none
  }

  home = kitchen.replay(diary.log.as_of(today), owned: diary.settings.owned)
  measurements = measure.measure(home, diary.spells)
  learned = usage.learn(measurements, diary.settings.guessed_life)
  delays = dealer.learn(home.refills, diary.settings.guessed_delay)

  gas_in_connected = forecast.left_in_connected(home, diary.spells, learned, today)
  gas_in_house = gas_in_connected.with_spares(home.full_count(), learned.capacity)
  all_gas = forecast.range(gas_in_house, diary.spells, learned.busy_cost, today)
  flame = forecast.range(gas_in_connected, diary.spells, learned.busy_cost, today)
  next_empty = exchange.next_empty(home, flame, learned, diary.spells, today)

  waiting = waiting_to_come(diary, today) else waiting_period(home, diary.settings)
  empty_allows = next_empty.map(it => it.allows_booking_from(home.owned, delays, today))
  margin = diary.settings.margin_days
  window = Window(today, waiting?.opens, empty_allows, all_gas.earliest, margin, delays)
  planned: NextStep = match (home.open_booking, next_empty) {
    (some(booked), _) => :await_refill(booked)
    (none, some(empty)) => :book(exchange.advise(window, empty, delays, diary.spells))
    (none, none) => :book(booking.advise(window, delays, diary.spells))
  }

  step: NextStep = match planned {
    :await_refill(_) => planned
    :book(advice) =>
      :book(shut_day.avoid(advice, diary.settings.day_off, window, delays, diary.spells))
  }

  arrival = gaps.arrival(ordered_on(step), delays, today)
  worst_gap = gaps.gap(all_gas.earliest, arrival.latest, diary.spells)
  miss = gaps.miss(max(today, ordered_on(step)), arrival.latest, delays, diary.spells)

  Outlook {
    kitchen: home,
    measurements,
    usage: learned,
    delays,
    gas_in_connected,
    flame,
    all_gas,
    next_empty,
    waiting,
    window,
    planned,
    step,
    arrival,
    is_booked_too_soon: step is :await_refill(_)
      and next_empty is some(empty)
      and arrival.usual < empty.day,
    worst_gap,
    likely_gap: gaps.gap(all_gas.likely, arrival.usual, diary.spells),
    miss,
    missed_gap: gaps.missed_gap(all_gas.earliest, miss, worst_gap, diary.spells),
  }
}

// Whether a family that's waiting for an empty could book before its date, should it get one
// sooner.
pub fn Outlook.could_book_sooner(self, day_off: DayOff) -> Bool {
  claim result
    == (@kitchen.has_no_empty()
      and @step is :book(advice)
      and any day in @window.opens..advice.book_on { not falls_on(day_off, day) })

  :book(advice) = @step else return false
  opens = @window.opens
  first_open = if shut_day.is_shut(day_off, opens) { opens + 1 } else { opens }
  prove not falls_on(day_off, first_open)
  @kitchen.has_no_empty() and advice.book_on > first_open
}

pub fn ordered_on(step: NextStep) -> Int {
  claim if step is :book(advice) { result == advice.book_on }
  claim if step is :await_refill(booked) { result == booked }

  match step {
    :book(advice) => advice.book_on
    :await_refill(booked) => booked
  }
}

pub fn waiting_period(home: Kitchen, chosen: Settings) -> WaitingPeriod? {
  from = try match chosen.waiting_from {
    :booking => home.last_booking
    :delivery => home.last_delivery
  }

  WaitingPeriod { from, opens: from.day + chosen.waiting_days }
}

// A booking or a delivery that's dated after today brings no gas yet. But it may be this device's
// clock that's wrong, and the dealer would then still count from it.
fn waiting_to_come(diary: Diary, today: Day) -> WaitingPeriod? {
  if diary.settings.waiting_days == 0 { return none }

  event: Event = match diary.settings.waiting_from {
    :booking => :booked
    :delivery => :delivered
  }

  last = try diary.log.entries.last_where(it => it.event == event and it.day > today)
  WaitingPeriod {
    from: Latest { day: last.day, is_logged: true },
    opens: last.day + diary.settings.waiting_days,
  }
}

// The soonest that a booking could be advised for, if the dealer were never shut.
spec fn Outlook.first_day(self, today: Day) -> Int {
  opens = @waiting?.opens else today
  empty = @next_empty else return max(today, opens)
  exchange.first_day(empty, @kitchen.owned, opens, @delays, today)
}

spec fn Outlook.is_as_early_as_can_be(self, book_on: Int, day_off: DayOff, today: Day) -> Bool {
  first = @first_day(today)
  book_on == if falls_on(day_off, first) { first + 1 } else { first }
}

spec fn starts_the_wait(entry: Entry, chosen: Settings) -> Bool {
  chosen.waiting_days > 0
    and ((entry.event is :booked and chosen.waiting_from is :booking)
      or (entry.event is :delivered and chosen.waiting_from is :delivery))
}

spec fn last_to_wait_from(entries: [Entry], chosen: Settings) -> Latest? {
  if chosen.waiting_from is :booking {
    reading.last_booking(entries, chosen.owned)
  } else {
    reading.last_delivery(entries, chosen.owned)
  }
}
