import json
import ./fixtures { entry, log_of }

test "entries are kept by date, and a day's delivery comes before its changeover" {
  log = log_of([(:booked, 5), (:changed, 5), (:changed, 0), (:delivered, 5)])
  expect log.entries == [
    entry(:changed, 0),
    entry(:delivered, 5),
    entry(:changed, 5),
    entry(:booked, 5),
  ]
}

test "the same event can't be logged twice on one day, even with another note" {
  var log = log_of([(:changed, 0)])
  expect not log.add(Entry { ..entry(:changed, 0), note: "again" })
  expect log.entries == [entry(:changed, 0)]
}

test "a logbook that's out of order isn't read" {
  text = json.encode(log_of([(:changed, 0), (:changed, 1)]))
  expect json.try_decode<Logbook>(text) is not none
  expect json.try_decode<Logbook>(text.replace("20879", "20877")) is none
}
