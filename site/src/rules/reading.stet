// What a logbook says, put as plainly as it can be. The claims are stated in these terms. None of
// this is built, and none of it calls the code that it judges, so that a slip can't change both.
import ./days { Day }
import ./kitchen { Cylinder, Latest }
import ./logbook { Entry }
import ./settings { Owned }

// The day of the last changeover, unless the gas has run out since.
pub spec fn in_use_since(entries: [Entry]) -> Day? {
  last = entries.last() else return none
  match last.event {
    :changed => last.day
    :ran_out => none
    :booked | :delivered => in_use_since(entries[..entries.size - 1])
  }
}

// The nth of these connected the nth cylinder.
pub spec fn changeovers(entries: [Entry]) -> [Entry] { entries.filter(it => it.event is :changed) }

// Each delivery adds a full cylinder if there was an empty for it, and each changeover takes one if
// there's one to take. The first screen's leaves the spare that was given with it.
pub spec fn spares(entries: [Entry], owned: Owned) -> Int {
  claim result >= 0

  last = entries.last() else return 0
  earlier = entries[..entries.size - 1]
  before = spares(earlier, owned)
  match last.event {
    :delivered => if has_no_empty(earlier, owned) { before } else { before + 1 }
    :changed => max(
      if leaves_the_given_spare(earlier, last, owned) { 1 } else { 0 },
      if frees_an_empty(earlier, last.day, owned) { before } else { before - 1 },
    )
    :booked | :ran_out => before
  }
}

// Whether `entry` is the first screen's changeover, and that screen's spare has come by then. A
// family that now says it owns just one can't have had it.
pub spec fn leaves_the_given_spare(earlier: [Entry], entry: Entry, owned: Owned) -> Bool {
  entry.event is :changed
    and entry.given is some(:cylinder_in_use)
    and given_spare(earlier) is not none
    and owned is not :one
}

pub spec fn given_spare(entries: [Entry]) -> Day? {
  claim if result is some(day) {
    any entry in entries { entry.event is :delivered and entry.day == day }
  }

  last = entries.last() else return none
  if last.event is :delivered and last.given is some(:spare) { return last.day }
  given_spare(entries[..entries.size - 1])
}

pub spec fn given_booking(entries: [Entry]) -> Day? {
  last = entries.last() else return none
  if last.event is :booked and last.given is some(:booking) { return last.day }
  given_booking(entries[..entries.size - 1])
}

// All of the family's cylinders are full or connected.
pub spec fn has_no_empty(entries: [Entry], owned: Owned) -> Bool {
  count = owned.count else return false
  spares(entries, owned) + (if in_use_since(entries) is none { 0 } else { 1 }) >= count
}

// The latest delivery that had no empty, unless there's a changeover on a later day.
pub spec fn unexchanged(entries: [Entry], owned: Owned) -> Day? {
  last = entries.last() else return none
  earlier = entries[..entries.size - 1]
  before = unexchanged(earlier, owned)
  match last.event {
    :delivered if has_no_empty(earlier, owned) => last.day
    :changed if before != last.day or frees_an_empty(earlier, last.day, owned) => none
    else => before
  }
}

// A day's changeover is listed after its delivery, so this is how it looks when the cylinder that
// it takes off is the dealer's empty. That delivery then adds its cylinder after all.
pub spec fn frees_an_empty(earlier: [Entry], day: Day, owned: Owned) -> Bool {
  unexchanged(earlier, owned) == day and in_use_since(earlier) is not none
}

// A cylinder burns from a changeover until the very next changeover or flame-out, and is empty only
// if the family has logged that. It's full only if its delivery was logged.
pub spec fn is_borne_out(cylinder: Cylinder, entries: [Entry]) -> Bool {
  match cylinder {
    :full(arrived) => any entry in entries { entry.event is :delivered and entry.day == arrived }
    :connected(since) => (any entry in entries { entry.event is :changed and entry.day == since })
      and (every entry in entries { not is_an_end(entry) or entry.day <= since })
    :empty(since, until) => since < until
      and (any entry in entries { entry.event is :changed and entry.day == since })
      and (any entry in entries { is_an_end(entry) and entry.day == until })
      and (every entry in entries {
        not is_an_end(entry) or entry.day <= since or until <= entry.day
      })
  }
}

pub spec fn is_an_end(entry: Entry) -> Bool { entry.event is :changed | :ran_out }

// Whether `entry` says that a cylinder came, or is a changeover that can only mean that one did.
// The first screen's changeover doesn't answer a booking that was given with a spare.
pub spec fn brings_a_cylinder(earlier: [Entry], entry: Entry, owned: Owned) -> Bool {
  entry.event is :delivered
    or (entry.event is :changed
      and spares(earlier, owned) == 0
      and not frees_an_empty(earlier, entry.day, owned)
      and not (entry.given is some(:cylinder_in_use)
        and open_booking(earlier, owned) is some(booked)
        and given_booking(earlier) == booked))
}

pub spec fn last_delivery(entries: [Entry], owned: Owned) -> Latest? {
  claim if result is some(latest) {
    any entry in entries { entry.day == latest.day }
  }

  last = entries.last() else return none
  earlier = entries[..entries.size - 1]
  if not brings_a_cylinder(earlier, last, owned) { return last_delivery(earlier, owned) }
  Latest { day: last.day, is_logged: last.event is :delivered }
}

// A cylinder that came with no booking open must have been booked by that day.
pub spec fn last_booking(entries: [Entry], owned: Owned) -> Latest? {
  claim if result is some(latest) {
    any entry in entries { entry.day == latest.day }
  }

  last = entries.last() else return none
  earlier = entries[..entries.size - 1]
  if last.event is :booked { return Latest { day: last.day, is_logged: true } }
  if brings_a_cylinder(earlier, last, owned) and open_booking(earlier, owned) is none {
    return Latest { day: last.day, is_logged: false }
  }

  last_booking(earlier, owned)
}

// The latest booking, unless a cylinder has answered it.
pub spec fn open_booking(entries: [Entry], owned: Owned) -> Day? {
  last = entries.last() else return none
  earlier = entries[..entries.size - 1]
  if last.event is :booked
      and not came_unbooked(earlier, last.day, owned)
      and not came_after(earlier, last) {
    return last.day
  }

  if brings_a_cylinder(earlier, last, owned) { none } else { open_booking(earlier, owned) }
}

// A day's booking is listed after its delivery, so this is how a same-day refill looks.
pub spec fn came_unbooked(entries: [Entry], day: Day, owned: Owned) -> Bool {
  last_delivery(entries, owned) == Latest { day, is_logged: true }
    and last_booking(entries, owned) == Latest { day, is_logged: false }
}

// So is this: the delivery was on the booking's day, and was logged after it.
pub spec fn came_after(entries: [Entry], booking: Entry) -> Bool {
  delivery = last_delivery_entry(entries) else return false
  delivery.day == booking.day and (booking.turn else 0) < (delivery.turn else 0)
}

pub spec fn last_delivery_entry(entries: [Entry]) -> Entry? {
  last = entries.last() else return none
  if last.event is :delivered { last } else { last_delivery_entry(entries[..entries.size - 1]) }
}

// The days from each booking to the delivery that answered it, where both were logged.
pub spec fn dealer_delays(entries: [Entry], owned: Owned) -> [Int] {
  last = entries.last() else return []
  earlier = entries[..entries.size - 1]
  if last.event is :delivered and open_booking(earlier, owned) is some(booked) {
    return dealer_delays(earlier, owned) + [last.day - booked]
  }

  if last.event is :booked and came_unbooked(earlier, last.day, owned) {
    return dealer_delays(earlier, owned) + [0]
  }

  // That delivery was timed from an older booking, which this one had replaced.
  if last.event is :booked and came_after(earlier, last) {
    timed = dealer_delays(earlier, owned)
    return timed[..max(0, timed.size - 1)] + [0]
  }

  dealer_delays(earlier, owned)
}
