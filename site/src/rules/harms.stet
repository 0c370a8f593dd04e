// What must never happen to a family, in its own terms. These stand beside the claims of `outlook`,
// so that a rule that's wrong in both the code and reading.stet is still noticed. Each says its
// piece in its `require` and `claim` lines. What follows those is only its proof.
import time
import ./days { Day }
import ./dealer { Delays }
import ./diary { Diary }
import ./forecast { burned, burned_on }
import ./gaps { Miss, days_home, is_the_miss }
import ./logbook { Entry, Logbook }
import ./outlook { ordered_on, outlook }
import ./reading {
  changeovers, dealer_delays, given_spare, in_use_since, last_booking, last_delivery_entry,
  last_delivery, open_booking, spares, unexchanged,
}
import ./settings { Owned, Settings }
import ./shut_day { falls_on }
import ./spells { BusyCost, Spell, cooking_on }
import ./stock

part proofs/harms

// A button that's pressed twice can't use up a cylinder, and the entries are never out of order.
pub proof fn nothing_is_logged_twice(log: Logbook) {
  claim every j, later in log.entries {
    every earlier in log.entries[..j] {
      earlier.day < later.day or (earlier.day == later.day and earlier.event != later.event)
    }
  }
}

// One spare too many would put the booking off by a whole cylinder, and hide the gap. However
// little was logged at first, the deliveries and changeovers since some point account for them all,
// with the first screen's spare if that's the point. Only a delivery with no empty can make them
// fewer.
pub proof fn no_spare_is_imagined(book: Diary, today: Day) {
  spec so_far = book.log.entries.filter(it => it.day <= today)
  claim if outlook(book, today) returns ahead {
    any from in 0..=so_far.size {
      ahead.kitchen.full_count() <= given_at(so_far[..from]) + surplus(so_far[from..])
        and (book.settings.owned is not :not_said
          or ahead.kitchen.full_count() == given_at(so_far[..from]) + surplus(so_far[from..]))
    }
  }

  spares_are_a_surplus(so_far)
  a_limit_adds_no_spare(so_far, book.settings.owned)
}

// How many more cylinders were delivered than were connected.
spec fn surplus(entries: [Entry]) -> Int {
  entries.count(it => it.event is :delivered) - entries.count(it => it.event is :changed)
}

// This is 1 if the entries end with the first screen's changeover, and have that screen's spare.
spec fn given_at(entries: [Entry]) -> Int {
  last = entries.last() else return 0
  is_the_start = last.event is :changed and last.given is some(:cylinder_in_use)
  if is_the_start and given_spare(entries) is not none { 1 } else { 0 }
}

// Nor is the first screen's spare lost, whatever the dates are corrected to and whatever is filled
// in before them, until there's a later changeover.
pub proof fn the_given_spare_stays(book: Diary, today: Day) {
  spec so_far = book.log.entries.filter(it => it.day <= today)

  require book.settings.owned is not :one
  require any entry in so_far { entry.event is :delivered and entry.given is some(:spare) }
  require changeovers(so_far).last() is some(last) and last.given is some(:cylinder_in_use)

  claim if outlook(book, today) returns ahead { ahead.kitchen.full_count() >= 1 }

  a_spare_is_given(so_far)
  nothing_takes_the_given_spare(so_far, book.settings.owned)
}

// A family that has said how many cylinders it owns finds just that many on the shelf, whatever it
// has logged, and among them all of its spares and the one that it's cooking on.
pub proof fn no_cylinder_is_gained_or_lost(book: Diary, today: Day) {
  spec so_far = book.log.entries.filter(it => it.day <= today)
  claim if outlook(book, today) returns ahead and stock.in_the_house(ahead.kitchen) returns shelf {
    (book.settings.owned is not :one or shelf.size == 1)
      and (book.settings.owned is not :two or shelf.size == 2)
      and shelf.count(it => it is :numbered(_, :full(_))) == spares(so_far, book.settings.owned)
      and shelf.count(it => it is :numbered(_, :connected(_)))
        == if in_use_since(so_far) is none { 0 } else { 1 }
  }
}

// Nobody is left waiting for a refill that has come. No delivery follows the booking that's on
// order, either by its date or, on one day, by the order in which the family logged them.
pub proof fn nobody_waits_for_a_refill_that_came(
  book: Diary,
  today: Day,
  booking: Entry,
  delivery: Entry,
) {
  spec so_far = book.log.entries.filter(it => it.day <= today)

  require so_far.has(booking) and booking.event is :booked
  require so_far.has(delivery) and delivery.event is :delivered
  require booking.day < delivery.day
    or (booking.day == delivery.day and (booking.turn else 0) < (delivery.turn else 0))

  claim if outlook(book, today) returns ahead { ahead.step != :await_refill(booking.day) }

  a_delivery_closes_it(so_far, book.settings.owned, booking, delivery)
}

// A family with no empty isn't sent to hand back gas. If its cylinder holds the usual amount, that
// can't last through the day that the advised refill `comes`, whether the dealer is as quick as on
// any of the last six deliveries or, with none timed, comes the same day.
pub proof fn no_refill_comes_before_an_empty(book: Diary, today: Day, delay: Int, comes: Int) {
  spec so_far = book.log.entries.filter(it => it.day <= today)
  spec delays = dealer_delays(so_far, book.settings.owned)

  require reading.has_no_empty(so_far, book.settings.owned)
  require (delays.is_empty() and delay == 0)
    or any i in max(0, delays.size - 6)..delays.size { delay == delays[i] }

  claim if outlook(book, today) returns ahead
      and ahead.step is :book(advice)
      and comes == advice.book_on + delay {
    (holds, cost) = (ahead.usage.capacity.typical, ahead.usage.busy_cost)
    gone = burned(book.spells, cost, in_use_since(so_far) else today, today)
    burned(book.spells, cost, today, comes) + burned_on(book.spells, cost, comes)
      > max(0, holds - gone)
  }

  if outlook(book, today) returns ahead
      and ahead.step is :book(advice)
      and ahead.next_empty is some(empty) {
    prove ahead.delays.quickest <= delay
    prove empty.day <= advice.book_on + delay
    prove burned(book.spells, ahead.usage.busy_cost, today, today) == 0
    gas_stays_gone(book.spells, ahead.usage.busy_cost, today, empty.day, comes)
  }
}

// A family is never sent to ring a dealer who's shut, going by the calendar on its wall.
pub proof fn nobody_rings_a_shut_dealer(book: Diary, today: Day, date: time.Date) {
  claim if outlook(book, today) returns ahead
      and ahead.step is :book(advice)
      and advice.book_on == date.day_number() {
    book.settings.day_off.weekday != date.weekday()
  }
}

// Nor does saying when the dealer is shut upset anything else. Unless the family would have been
// sent on that day, it sees every date, reason and gap that it would have with no day off.
pub proof fn a_day_off_changes_no_other_advice(book: Diary, never_shut: Diary, today: Day) {
  require identical(never_shut, Diary {
    ..book,
    settings: Settings { ..book.settings, day_off: :no_day },
  })

  claim if outlook(book, today) returns ahead and outlook(never_shut, today) returns otherwise {
    ahead.planned == otherwise.step
      and (ahead == otherwise
        or (otherwise.step is :book(advice) and falls_on(book.settings.day_off, advice.book_on)))
  }

  // The two outlooks agree part by part, in the order that they're worked out.
  if outlook(book, today) returns ahead and outlook(never_shut, today) returns otherwise {
    prove ahead.kitchen == otherwise.kitchen
    prove ahead.measurements == otherwise.measurements
    prove ahead.usage == otherwise.usage
    prove ahead.delays == otherwise.delays
    prove ahead.all_gas == otherwise.all_gas
    prove ahead.flame == otherwise.flame
    prove ahead.next_empty == otherwise.next_empty
    prove ahead.waiting == otherwise.waiting
    prove ahead.window == otherwise.window
    prove ahead.planned == otherwise.planned
    prove ahead.gas_in_connected == otherwise.gas_in_connected
    prove otherwise.step == otherwise.planned
    if ahead.step == ahead.planned {
      prove ahead.arrival == otherwise.arrival
      prove ahead.worst_gap == otherwise.worst_gap
      prove ahead.likely_gap == otherwise.likely_gap
      prove ahead.miss == otherwise.miss by {
        first = max(today, ordered_on(ahead.step))
        only_one_miss(
          ahead.miss, otherwise.miss, first, ahead.arrival.latest, ahead.delays, book.spells,
        )
      }

      prove ahead.missed_gap == otherwise.missed_gap
      prove ahead == otherwise
    }
  }
}

// A family that logs nothing but changeovers and flame-outs always has a booking date, and is never
// sent to the dealer within the waiting period of a changeover, whichever day it counts from.
pub proof fn changeovers_alone_keep_the_wait(book: Diary, today: Day) {
  require every entry in book.log.entries { entry.event is :changed | :ran_out }
  claim if outlook(book, today) returns ahead {
    ahead.step is :book(advice) and every entry in book.log.entries {
      if entry.event is :changed and entry.day <= today {
        advice.book_on >= entry.day + book.settings.waiting_days
      }
    }
  }

  each_changeover_brings_one(book.log.entries.filter(it => it.day <= today), book.settings.owned)
}

// The stove never goes cold without a warning, so long as no cylinder holds less than the low end
// of the range, and the dealer is no slower than on one of the last six deliveries.
pub proof fn no_cold_day_is_a_surprise(book: Diary, today: Day, holds: Int, delay: Int, day: Int) {
  spec so_far = book.log.entries.filter(it => it.day <= today)
  spec delays = dealer_delays(so_far, book.settings.owned)

  require any i in max(0, delays.size - 6)..delays.size { delay <= delays[i] }

  claim if outlook(book, today) returns ahead and holds >= ahead.usage.capacity.low {
    if today <= day < ordered_on(ahead.step) + delay
        and is_out_of_gas(
          so_far, book.settings.owned, book.spells, holds, ahead.usage.busy_cost, today, day,
        ) {
      ahead.worst_gap is some(gap) and gap.first <= day <= gap.last
    }
  }

  if outlook(book, today) returns ahead and holds >= ahead.usage.capacity.low {
    prove spares(so_far, book.settings.owned) * holds
      >= spares(so_far, book.settings.owned) * ahead.usage.capacity.low
    more_days_burn_more(book.spells, ahead.usage.busy_cost, today, ahead.all_gas.earliest)
  }
}

// Nor does a family come home to a cold stove unwarned. The dealer may find the house empty on any
// day that the refill could come, and then take as long as ever from the day that they're `back`.
pub proof fn no_cold_homecoming_is_a_surprise(
  book: Diary,
  today: Day,
  holds: Int,
  missed_on: Int,
  back: Int,
  day: Int,
) {
  spec so_far = book.log.entries.filter(it => it.day <= today)

  require today <= missed_on < back
  require every gone in missed_on..back { cooking_on(book.spells, gone) is :away }
  require today <= day < Int.max_value() and cooking_on(book.spells, day) is not :away

  claim if outlook(book, today) returns ahead and holds >= ahead.usage.capacity.low {
    if ordered_on(ahead.step) <= missed_on <= ahead.arrival.latest
        and day < back + ahead.delays.slowest
        and is_out_of_gas(
          so_far, book.settings.owned, book.spells, holds, ahead.usage.busy_cost, today, day,
        ) {
      (ahead.worst_gap is some(gap) and gap.first <= day <= gap.last)
        or (ahead.missed_gap is some(gap) and gap.first <= day <= gap.last)
    }
  }

  if outlook(book, today) returns ahead and holds >= ahead.usage.capacity.low {
    prove spares(so_far, book.settings.owned) * holds
      >= spares(so_far, book.settings.owned) * ahead.usage.capacity.low
    more_days_burn_more(book.spells, ahead.usage.busy_cost, today, ahead.all_gas.earliest)
    prove cooking_on(book.spells, missed_on) is :away
    if ahead.miss is some(miss) and ordered_on(ahead.step) <= missed_on <= ahead.arrival.latest {
      prove back <= miss.home_on
      more_days_count_more(book.spells, ahead.all_gas.earliest, ahead.arrival.latest, miss.arrives)
    }
  }
}

// Whether the cylinders in the house, at `holds` each, are too little to cook through `day`.
spec fn is_out_of_gas(
  entries: [Entry],
  owned: Owned,
  plans: [Spell],
  holds: Int,
  busy_cost: BusyCost,
  today: Day,
  day: Int,
) -> Bool {
  in_connected = match in_use_since(entries) {
    some(since) => max(0, holds - burned(plans, busy_cost, since, today))
    none => 0
  }

  burned(plans, busy_cost, today, day + 1) > in_connected + spares(entries, owned) * holds
}
