import ./fixtures { day, log_of }
import ./logbook { Event }

test "a cylinder goes from full to connected to empty" {
  kitchen = replay(log_of([
    (:changed, 0), (:booked, 20), (:delivered, 24), (:changed, 30), (:delivered, 50),
  ]))
  expect kitchen.cylinders == [:empty(day(0), day(30)), :connected(day(30)), :full(day(50))]
  expect kitchen.refills == [Refill { booked: day(20), delivered: day(24) }]
  expect kitchen.open_booking is none
}

test "changeover dates alone are enough" {
  kitchen = replay(log_of([(:changed, 0), (:changed, 30), (:changed, 62)]))
  expect kitchen.cylinders == [
    :empty(day(0), day(30)),
    :empty(day(30), day(62)),
    :connected(day(62)),
  ]
  expect kitchen.last_delivery == Latest { day: day(62), is_logged: false }
}

test "days with a cold stove belong to no cylinder" {
  kitchen = replay(log_of([(:changed, 0), (:ran_out, 30), (:ran_out, 31), (:changed, 34)]))
  expect kitchen.cylinders == [:empty(day(0), day(30)), :connected(day(34))]
}

test "a delivery that wasn't logged closes the booking, but says nothing of the dealer" {
  kitchen = replay(log_of([(:changed, 0), (:booked, 20), (:changed, 30)]))
  expect kitchen.open_booking is none and kitchen.refills.is_empty()
  expect kitchen.last_booking == Latest { day: day(20), is_logged: true }
}

test "a booking on the day of a changeover stays open" {
  expect replay(log_of([(:booked, 0), (:changed, 0)])).open_booking == day(0)
}

test "a second booking replaces one that was never delivered" {
  kitchen = replay(log_of([(:booked, 0), (:booked, 9), (:delivered, 11)]))
  expect kitchen.refills == [Refill { booked: day(9), delivered: day(11) }]
}

test "a booking can be delivered on the same day" {
  kitchen = replay(log_of([(:booked, 3), (:delivered, 3)]))
  expect kitchen.refills == [Refill { booked: day(3), delivered: day(3) }]
  expect kitchen.open_booking is none
}

test "the next refill can be booked on the day that the last one comes" {
  kitchen = replay(log_of([(:booked, 0), (:delivered, 3), (:booked, 3)]))
  expect kitchen.refills == [Refill { booked: day(0), delivered: day(3) }]
  expect kitchen.open_booking == day(3)
}

type Offset = Int where 0 <= it <= 12

test "the cylinders match a plain count, in whatever order things were logged" (
  events: List<(Event, Offset)>,
) {
  log = log_of(events.map(((event, offset)) => (event, Int(offset))))
  var full = 0, connected = 0, empty = 0
  for entry in log.entries {
    match entry.event {
      :booked => {}
      :delivered => full += 1
      :ran_out => (empty, connected) = (empty + connected, 0)
      :changed => (empty, connected, full) = (empty + connected, 1, max(0, full - 1))
    }
  }

  kitchen = replay(log)
  expect (kitchen.full_count(), kitchen.empty_count) == (full, empty)
  expect (kitchen.connected_since() is not none) == (connected == 1)
  expect kitchen.cylinders.size == full + connected + empty
}
