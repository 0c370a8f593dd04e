import ./fixtures { day }
import ./kitchen { Latest, Refill }
import ./settings { Owned }

test "a spare stays a spare, whether it came before the changeover, with it or after" {
  spare_arrived = day(each(-3, 0, 3))
  answers = Answers { connected: day(0), spare_arrived, last_booked: none, settings: Settings {} }
  home = kitchen.replay(first_diary(answers).log)
  expect home.cylinders == [:connected(day(0)), :full(spare_arrived)]
}

test "the spare's booking is timed against the spare" {
  spare_arrived = day(each(-3, 0, 3))
  booked = spare_arrived - each(0, 1, 2)
  answers = Answers { connected: day(0), spare_arrived, last_booked: booked, settings: Settings {} }
  home = kitchen.replay(first_diary(answers).log)
  expect home.refills == [Refill { booked, delivered: spare_arrived }]
  expect home.last_booking == Latest { day: booked, is_logged: true }
}

test "whatever the order of the dates, the diary says just what the family said" {
  (has_spare, has_booked) = (each(false, true), each(false, true))
  spare_arrived: Day? = if has_spare { day(each(-2..=2)) } else { none }
  last_booked: Day? = if has_booked { day(each(-4..=3)) } else { none }
  owned = each(Owned.not_said, Owned.two)
  answers = Answers { connected: day(0), spare_arrived, last_booked, settings: Settings { owned } }
  home = kitchen.replay(first_diary(answers).log, owned: owned)
  expect home.connected_since() == day(0) and home.empty_count == 0 and home.unexchanged is none
  expect home.full_count() == if has_spare { 1 } else { 0 }
  if spare_arrived is some(arrived) {
    expect home.last_delivery == Latest { day: arrived, is_logged: true }
  }

  if last_booked is some(booked) {
    expect home.last_booking == Latest { day: booked, is_logged: true }
  }

  // A spare that came after the last booking can only have answered it.
  expect home.refills == match (last_booked, spare_arrived) {
    (some(booked), some(delivered)) if booked <= delivered => [Refill { booked, delivered }]
    else => []
  }
}
