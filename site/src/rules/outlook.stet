// Puts the rules together: everything that the page says is worked out here, from the diary and
// today's date.
import ./booking { Advice, Window }
import ./days { Day }
import ./dealer { Delays }
import ./diary { Diary }
import ./exchange { NextEmpty }
import ./forecast { Range, Supply }
import ./gaps { Arrival, Gap, Miss }
import ./kitchen { Kitchen }
import ./measure { Measurement }
import ./promises
import ./settings { DayOff }
import ./shut_day { falls_on }
import ./usage { Usage }
import ./waiting { WaitingPeriod }

pub type NextStep = book(Advice) | await_refill(booked: Day)

pub data Outlook {
  kitchen: Kitchen,
  measurements: List<Measurement>,
  usage: Usage,
  delays: Delays,
  gas_in_connected: Supply,
  // When the connected cylinder will run out, and when it and all the spares will have.
  flame: Range,
  all_gas: Range,
  // There's none if the family hasn't said how many cylinders it owns.
  next_empty: NextEmpty?,
  waiting: WaitingPeriod?,
  window: Window,
  // The step differs from the `planned` one only if that's a booking on the dealer's day off.
  planned: NextStep,
  step: NextStep,
  arrival: Arrival,
  // The refill that's on order may come when there's no empty to hand over.
  is_booked_too_soon: Bool,
  // The first is for early gas and a slow dealer, and the second for the usual of each.
  worst_gap: Gap?,
  likely_gap: Gap?,
  // What happens if the family may be away when the refill comes, and nobody takes it in.
  miss: Miss?,
  missed_gap: Gap?,
}

// The claims go from the logbook to the gap, and each rests only on the diary and those above it.
pub fn outlook(diary: Diary, today: Day) -> Outlook {
  claim promises.has_the_logbooks_cylinders(result, diary, today)
  claim promises.measures_the_finished_ones(result, diary, today)
  claim result.usage == usage.learn(result.measurements, diary.settings.guessed_life)
  claim promises.has_the_logbooks_delays(result, diary, today)
  claim promises.forecasts_the_gas(result, diary, today)
  claim promises.forecasts_the_next_empty(result, diary, today)
  claim promises.has_the_waiting_period(result, diary, today)
  claim promises.has_the_window(result, diary, today)
  claim promises.plans_the_booking(result, diary, today)
  claim promises.avoids_the_day_off(result, diary)
  claim promises.keeps_the_waiting_period(result, diary, today)
  claim promises.books_in_time(result, diary)
  claim promises.waits_for_the_empty(result, diary, today)
  claim promises.shows_the_gaps(result, diary, today)
  claim promises.shows_a_missed_refill(result, diary, today)

  home = diary.kitchen_on(today)
  measurements = measure.measure(home, diary.spells)
  learned = usage.learn(measurements, diary.settings.guessed_life)
  delays = dealer.learn(home.refills, diary.settings.guessed_delay)

  gas_in_connected = forecast.left_in_connected(home, diary.spells, learned, today)
  gas_in_house = gas_in_connected.with_spares(home.full_count(), learned.capacity)
  all_gas = forecast.range(gas_in_house, diary.spells, learned.busy_cost, today)
  flame = forecast.range(gas_in_connected, diary.spells, learned.busy_cost, today)
  next_empty = exchange.next_empty(home, flame, learned, diary.spells, today)

  wait = waiting.in_force(diary, home, today)
  empty_allows = next_empty.map(it => it.allows_booking_from(home.owned, delays, today))
  margin = diary.settings.margin_days
  window = Window(today, wait?.opens, empty_allows, all_gas.earliest, margin, delays)
  planned: NextStep = match (home.open_booking, next_empty) {
    (some(booked), _) => :await_refill(booked)
    (none, some(empty)) => :book(exchange.advise(window, empty, delays, diary.spells))
    (none, none) => :book(booking.advise(window, delays, diary.spells))
  }

  step: NextStep = match planned {
    :await_refill(_) => planned
    :book(advice) =>
      :book(shut_day.avoid(advice, diary.settings.day_off, window, delays, diary.spells))
  }

  arrival = gaps.arrival(ordered_on(step), delays, today)
  worst_gap = gaps.gap(all_gas.earliest, arrival.latest, diary.spells)
  miss = gaps.miss(max(today, ordered_on(step)), arrival.latest, delays, diary.spells)

  Outlook {
    kitchen: home,
    measurements,
    usage: learned,
    delays,
    gas_in_connected,
    flame,
    all_gas,
    next_empty,
    waiting: wait,
    window,
    planned,
    step,
    arrival,
    is_booked_too_soon: step is :await_refill(_)
      and next_empty is some(empty)
      and arrival.usual < empty.day,
    worst_gap,
    likely_gap: gaps.gap(all_gas.likely, arrival.usual, diary.spells),
    miss,
    missed_gap: gaps.missed_gap(all_gas.earliest, miss, worst_gap, diary.spells),
  }
}

// Whether a family that's waiting for an empty could book before its date, should it get one
// sooner.
pub fn Outlook.could_book_sooner(self, day_off: DayOff) -> Bool {
  claim result
    == (@kitchen.has_no_empty()
      and @step is :book(advice)
      and any day in @window.opens..advice.book_on { not falls_on(day_off, day) })

  :book(advice) = @step else return false
  opens = @window.opens
  first_open = if shut_day.is_shut(day_off, opens) { opens + 1 } else { opens }
  prove not falls_on(day_off, first_open)
  @kitchen.has_no_empty() and advice.book_on > first_open
}

pub fn ordered_on(step: NextStep) -> Int {
  claim if step is :book(advice) { result == advice.book_on }
  claim if step is :await_refill(booked) { result == booked }

  match step {
    :book(advice) => advice.book_on
    :await_refill(booked) => booked
  }
}
