// The lemmas that the statements in harms.stet are proved by.
part of harms

proof fn spares_are_a_surplus(entries: [Entry]) {
  claim any from in 0..=entries.size {
    spares(entries, :not_said) == given_at(entries[..from]) + surplus(entries[from..])
  }

  if spares(entries, :not_said) > 0 {
    earlier = entries[..entries.size - 1]
    spares_are_a_surplus(earlier)
    with_no_limit_all_are_exchanged(earlier)
  }
}

proof fn with_no_limit_all_are_exchanged(entries: [Entry]) {
  claim unexchanged(entries, :not_said) is none

  if entries.size > 0 { with_no_limit_all_are_exchanged(entries[..entries.size - 1]) }
}

proof fn a_limit_adds_no_spare(entries: [Entry], owned: Owned) {
  require every later in 0..entries.size {
    every earlier in 0..later { entries[earlier].sorts_before(entries[later]) }
  }

  claim spares(entries, owned) <= spares(entries, :not_said)

  // While a changeover could still find a delivery its empty, there's that one to spare.
  claim if unexchanged(entries, owned) is some(day) {
    entries.last() is some(last)
      and day <= last.day
      and (day < last.day
        or last.event is :changed | :booked
        or spares(entries, owned) < spares(entries, :not_said))
  }

  if entries.size > 0 { a_limit_adds_no_spare(entries[..entries.size - 1], owned) }
}

proof fn a_spare_is_given(entries: [Entry]) {
  claim (given_spare(entries) is not none)
    == any entry in entries { entry.event is :delivered and entry.given is some(:spare) }

  if entries.size > 0 { a_spare_is_given(entries[..entries.size - 1]) }
}

proof fn nothing_takes_the_given_spare(entries: [Entry], owned: Owned) {
  claim if owned is not :one
      and given_spare(entries) is not none
      and changeovers(entries).last() is some(last)
      and last.given is some(:cylinder_in_use) {
    spares(entries, owned) >= 1
  }

  if entries.size > 0 {
    nothing_takes_the_given_spare(entries[..entries.size - 1], owned)
  }
}

proof fn a_delivery_closes_it(entries: [Entry], owned: Owned, booking: Entry, delivery: Entry) {
  require every later in 0..entries.size {
    every earlier in 0..later { entries[earlier].sorts_before(entries[later]) }
  }

  require booking.event is :booked and delivery.event is :delivered

  claim if entries.has(delivery) {
    last_delivery_entry(entries) is some(last)
      and entries.has(last)
      and (last == delivery or delivery.day < last.day)
  }

  claim if entries.has(delivery) and open_booking(entries, owned) is some(day) {
    delivery.day <= day
      and (any entry in entries { entry.event is :booked and entry.day == day })
      and not (entries.has(booking)
        and booking.day == day == delivery.day
        and (booking.turn else 0) < (delivery.turn else 0))
  }

  if entries.size > 0 {
    a_delivery_closes_it(entries[..entries.size - 1], owned, booking, delivery)
  }
}

proof fn gas_stays_gone(plans: [Spell], cost: BusyCost, since: Int, ends: Int, later: Int) {
  claim if since <= ends <= later {
    burned(plans, cost, since, ends) + burned_on(plans, cost, ends)
      <= burned(plans, cost, since, later) + burned_on(plans, cost, later)
  }

  decreases max(0, later - ends)

  if ends < later { gas_stays_gone(plans, cost, since, ends, later - 1) }
}

proof fn each_changeover_brings_one(entries: [Entry], owned: Owned) {
  require every entry in entries { entry.event is :changed | :ran_out }
  require every later in 0..entries.size {
    every earlier in 0..later { entries[earlier].day <= entries[later].day }
  }

  claim spares(entries, owned) == 0 and open_booking(entries, owned) is none
  claim last_booking(entries, owned) == last_delivery(entries, owned)
  claim every entry in entries {
    if entry.event is :changed {
      last_delivery(entries, owned) is some(last) and entry.day <= last.day
    }
  }

  if entries.size > 0 {
    each_changeover_brings_one(entries[..entries.size - 1], owned)
  }
}

proof fn more_days_count_more(plans: [Spell], since: Int, sooner: Int, until: Int) {
  claim if sooner <= until {
    days_home(plans, since, sooner) <= days_home(plans, since, until)
  }

  claim every day in max(since, sooner)..until {
    cooking_on(plans, day) is :away
      or days_home(plans, since, sooner) < days_home(plans, since, until)
  }

  decreases max(0, until - sooner)

  if sooner < until { more_days_count_more(plans, since, sooner, until - 1) }
}

proof fn more_days_burn_more(plans: [Spell], cost: BusyCost, since: Int, until: Int) {
  claim every day in since..until {
    burned(plans, cost, since, day + 1) <= burned(plans, cost, since, until)
  }

  decreases max(0, until - since)

  if since < until { more_days_burn_more(plans, cost, since, until - 1) }
}

proof fn only_one_miss(
  one: Miss?,
  other: Miss?,
  first: Int,
  last: Int,
  delays: Delays,
  plans: [Spell],
) {
  require is_the_miss(one, first, last, delays, plans)
  require is_the_miss(other, first, last, delays, plans)
  claim one == other
}
