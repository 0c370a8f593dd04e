import ./fixtures { day, log_of }
import ./logbook { Event }

test "a cylinder goes from full to connected to empty" {
  kitchen = replay(
    log_of([(:changed, 0), (:booked, 20), (:delivered, 24), (:changed, 30), (:delivered, 50)]),
    :not_said,
  )
  expect kitchen.cylinders == [:empty(day(0), day(30)), :connected(day(30)), :full(day(50))]
  expect kitchen.refills == [Refill { booked: day(20), delivered: day(24) }]
  expect kitchen.open_booking is none
}

test "changeover dates alone are enough" {
  kitchen = replay(log_of([(:changed, 0), (:changed, 30), (:changed, 62)]), :not_said)
  expect kitchen.cylinders == [
    :empty(day(0), day(30)),
    :empty(day(30), day(62)),
    :connected(day(62)),
  ]
  expect kitchen.last_delivery == Latest { day: day(62), is_logged: false }
}

test "days with a cold stove belong to no cylinder" {
  kitchen =
    replay(log_of([(:changed, 0), (:ran_out, 30), (:ran_out, 31), (:changed, 34)]), :not_said)
  expect kitchen.cylinders == [:empty(day(0), day(30)), :connected(day(34))]
}

test "a delivery that wasn't logged closes the booking, but says nothing of the dealer" {
  kitchen = replay(log_of([(:changed, 0), (:booked, 20), (:changed, 30)]), :not_said)
  expect kitchen.open_booking is none and kitchen.refills.is_empty()
  expect kitchen.last_booking == Latest { day: day(20), is_logged: true }
}

test "a booking on the day of a changeover stays open" {
  expect replay(log_of([(:booked, 0), (:changed, 0)]), :not_said).open_booking == day(0)
}

test "a second booking replaces one that was never delivered" {
  kitchen = replay(log_of([(:booked, 0), (:booked, 9), (:delivered, 11)]), :not_said)
  expect kitchen.refills == [Refill { booked: day(9), delivered: day(11) }]
}

test "a booking can be delivered on the same day" {
  kitchen = replay(log_of([(:booked, 3), (:delivered, 3)]), :not_said)
  expect kitchen.refills == [Refill { booked: day(3), delivered: day(3) }]
  expect kitchen.open_booking is none
}

test "the next refill can be booked on the day that the last one comes" {
  kitchen = replay(log_of([(:booked, 0), (:delivered, 3), (:booked, 3)]), :not_said)
  expect kitchen.refills == [Refill { booked: day(0), delivered: day(3) }]
  expect kitchen.open_booking == day(3)
}

type Offset = Int where 0 <= it <= 12

test "the cylinders match a plain count, in whatever order things were logged" (
  events: List<(Event, Offset)>,
) {
  log = log_of(events.map(((event, offset)) => (event, Int(offset))))
  var full = 0, connected = 0, empty = 0
  for entry in log.entries {
    match entry.event {
      :booked => {}
      :delivered => full += 1
      :ran_out => (empty, connected) = (empty + connected, 0)
      :changed => (empty, connected, full) = (empty + connected, 1, max(0, full - 1))
    }
  }

  kitchen = replay(log, :not_said)
  expect (kitchen.full_count(), kitchen.empty_count) == (full, empty)
  expect (kitchen.connected_since() is not none) == (connected == 1)
  expect kitchen.cylinders.size == full + connected + empty
}

test "a delivery with no empty closes a booking, times the dealer and starts the wait" {
  kitchen = replay(log_of([(:changed, 0), (:booked, 5), (:delivered, 8)]), :one)
  expect kitchen.cylinders == [:connected(day(0))] and kitchen.unexchanged == day(8)
  expect kitchen.open_booking is none
  expect kitchen.refills == [Refill { booked: day(5), delivered: day(8) }]
  expect kitchen.last_delivery == Latest { day: day(8), is_logged: true }
}

test "a changeover on the day of a delivery frees an empty only if something was connected" {
  same_day: List<(Event, Int)> = [(:delivered, 9), (:changed, 9)]
  swapped = replay(log_of(same_day + [(:changed, 0)]), :one)
  expect swapped.unexchanged is none and swapped.last_delivery?.is_logged == true
  expect replay(log_of(same_day + [(:delivered, 0)]), :one).unexchanged == day(9)
}

// The model looks ahead for the day's changeover, where the kitchen waits for it.
test "a family's own cylinders match a plain count of exchanges" (events: List<(Event, Offset)>) {
  (owned, count) = each((Owned.one, 1), (Owned.two, 2))
  log = log_of(events.map(((event, offset)) => (event, Int(offset))))
  var full = 0, connected = 0, with_no_empty = List<Day>(), came: Latest? = none
  for entry in log.entries {
    match entry.event {
      :booked => {}
      :delivered => {
        is_changed = log.entries.any(it => it.event is :changed and it.day == entry.day)
        in_use = full + if is_changed { 0 } else { connected }
        if in_use < count { full += 1 } else { with_no_empty.push(entry.day) }
        came = Latest { day: entry.day, is_logged: true }
      }
      :ran_out => connected = 0
      :changed => {
        if full == 0 { came = Latest { day: entry.day, is_logged: false } }
        (connected, full) = (1, max(0, full - 1))
      }
    }
  }

  with_no_empty.retain(on => not log.entries.any(it => it.event is :changed and it.day > on))
  kitchen = replay(log, owned)
  expect kitchen.full_count() == full and kitchen.has_no_empty() == (full + connected == count)
  expect kitchen.unexchanged == with_no_empty.last() and kitchen.last_delivery == came
}
