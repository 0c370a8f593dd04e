// Shows that `replay`, which takes a day at a time, agrees with reading.stet, which takes an entry
// at a time.
part of kitchen

spec fn Kitchen.is_as_read(self, entries: [Entry]) -> Bool {
  @connected_since() == in_use_since(entries)
    and (every cylinder in @cylinders { is_borne_out(cylinder, entries) })
    and @has_one_for_each(changeovers(entries))
    and @cylinders.size == changeovers(entries).size + spares(entries, @owned)
    and @unexchanged == reading.unexchanged(entries, @owned)
    and (every entry in entries { @remembers(entry) })
    and @last_delivery == reading.last_delivery(entries, @owned)
    and @last_booking == reading.last_booking(entries, @owned)
    and @open_booking == reading.open_booking(entries, @owned)
    and @marks.spare == reading.given_spare(entries)
    and @marks.booking == reading.given_booking(entries)
    and @refills.map(it => it.delivered - it.booked) == reading.dealer_delays(entries, @owned)
}

spec fn and_then(entries: [Entry], next: Entry?) -> [Entry] {
  if next is some(entry) { entries + [entry] } else { entries }
}

spec fn OneDay.after(self, earlier: [Entry]) -> [Entry] {
  and_then(and_then(and_then(and_then(earlier, @flame_out), @delivery), @changeover), @booking)
}

spec fn OneDay.is_all_on(self, day: Day) -> Bool {
  is_a(@flame_out, :ran_out, day)
    and is_a(@delivery, :delivered, day)
    and is_a(@changeover, :changed, day)
    and is_a(@booking, :booked, day)
}

spec fn is_a(logged: Entry?, event: Event, day: Day) -> Bool {
  entry = logged else return true
  entry.event == event and entry.day == day
}

// What reading.stet's four steps through a day add up to.
proof fn a_whole_day_is_read(logged: OneDay, day: Day, earlier: [Entry], owned: Owned) {
  spec entries = logged.after(earlier)
  spec is_delivered = logged.delivery is not none
  spec is_changed = logged.changeover is not none
  spec is_booked = logged.booking is not none
  spec is_given = logged.changeover?.given is some(:cylinder_in_use)
  spec lit = if in_use_since(earlier) is none { 0 } else { 1 }

  require logged.is_all_on(day) and every other in earlier { other.day < day }
  require if owned.count is some(count) { spares(earlier, owned) + lit <= count }

  // The cylinders. `full` is how many there are for a changeover to take from.
  spec still_lit = if is_changed or logged.flame_out is not none { 0 } else { lit }
  spec is_exchanged = is_delivered and spares(earlier, owned) + still_lit != owned.count
  spec full = spares(earlier, owned) + if is_exchanged { 1 } else { 0 }
  spec kept = if is_given and reading.given_spare(entries) is not none and owned is not :one {
    1
  } else {
    0
  }

  // The dealer.
  spec on_order = reading.open_booking(earlier, owned)
  spec stays_open = is_given and on_order is not none and on_order == reading.given_booking(earlier)
  spec came = is_delivered or (is_changed and full == 0 and not stays_open)
  spec is_answered = is_booked
    and is_delivered
    and (on_order is none or (logged.booking?.turn else 0) < (logged.delivery?.turn else 0))
  spec delays = reading.dealer_delays(earlier, owned)

  claim spares(entries, owned) == if is_changed { max(kept, full - 1) } else { full }
  claim reading.unexchanged(entries, owned)
    == if is_delivered and not is_exchanged {
      some(day)
    } else if is_changed {
      none
    } else {
      reading.unexchanged(earlier, owned)
    }

  claim reading.given_spare(entries)
    == if logged.delivery?.given is some(:spare) { some(day) } else { reading.given_spare(earlier) }
  claim reading.given_booking(entries)
    == if logged.booking?.given is some(:booking) {
      some(day)
    } else {
      reading.given_booking(earlier)
    }

  claim reading.last_delivery(entries, owned)
    == if came {
      some(Latest { day, is_logged: is_delivered })
    } else {
      reading.last_delivery(earlier, owned)
    }

  claim reading.last_booking(entries, owned)
    == if is_booked or (came and on_order is none) {
      some(Latest { day, is_logged: is_booked })
    } else {
      reading.last_booking(earlier, owned)
    }

  claim reading.open_booking(entries, owned)
    == if is_booked and not is_answered { some(day) } else if came { none } else { on_order }
  claim reading.dealer_delays(entries, owned)
    == if is_answered {
      delays + [0]
    } else if is_delivered and on_order is some(booked) {
      delays + [day - booked]
    } else {
      delays
    }

  spec to_flame_out = and_then(earlier, logged.flame_out)
  spec to_delivery = and_then(to_flame_out, logged.delivery)
  spec to_changeover = and_then(to_delivery, logged.changeover)
  no_delivery_yet_on(day, earlier, owned)
  one_more(earlier, logged.flame_out)
  one_more(to_flame_out, logged.delivery)
  one_more(to_delivery, logged.changeover)
  one_more(to_changeover, logged.booking)
}

// This is how reading.stet takes a list apart.
proof fn one_more(entries: [Entry], next: Entry?) {
  spec more = and_then(entries, next)
  claim if next is some(entry) {
    more.last() == entry and more[..more.size - 1] == entries
  } else {
    more == entries
  }
}

proof fn no_delivery_yet_on(day: Day, earlier: [Entry], owned: Owned) {
  require every other in earlier { other.day < day }
  claim reading.unexchanged(earlier, owned) != day
  claim reading.last_delivery_entry(earlier)?.day != day

  if earlier.size > 0 { no_delivery_yet_on(day, earlier[..earlier.size - 1], owned) }
}

proof fn the_rest_are_full(kitchen: Kitchen) {
  spec used = kitchen.empty_count + if kitchen.connected_since() is none { 0 } else { 1 }
  claim kitchen.full_count() == kitchen.cylinders.size - used
}
