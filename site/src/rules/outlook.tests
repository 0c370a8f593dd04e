import ./fixtures { day, history, log_of, spell }
import ./logbook { Entry, Event }
import ./settings { Owned, Settings }
import ./spells { Spell, SpellKind }

fn outlook_on(
  today: Int,
  more: List<(Event, Int)> = [],
  chosen: Settings = Settings {},
) -> Outlook {
  outlook(Diary { settings: chosen, log: log_of(history + more), spells: [] }, day(today))
}

test "the booking date is the earliest flame-out, less the slowest delivery and the margin" {
  found = outlook_on(10)
  expect (found.flame.earliest, found.flame.likely, found.flame.latest)
    == (day(28), day(30), day(31))
  expect found.step == :book(Advice { book_on: day(21), reason: :in_good_time })
  expect found.worst_gap is none and found.likely_gap is none
}

test "a long waiting period puts the booking off, and leaves a gap" {
  found = outlook_on(10, chosen: Settings { waiting_days: 30 })
  expect found.step == :book(Advice { book_on: day(28), reason: :waiting_period })
  expect found.worst_gap == Gap { first: day(28), last: day(32), cold_days: 5 }
  expect found.likely_gap == Gap { first: day(30), last: day(30), cold_days: 1 }
}

test "the waiting period can be counted from the booking" {
  found = outlook_on(10, chosen: Settings { waiting_days: 30, waiting_from: :booking })
  expect ordered_on(found.step) == day(25)
}

test "a spare puts the booking off by a cylinder, but not the flame-out" {
  found = outlook_on(10, more: [(:delivered, 9)])
  expect (found.flame.earliest, found.all_gas.earliest) == (day(28), day(57))
  expect ordered_on(found.step) == day(50)
}

test "a booking that was made too late shows its gap too" {
  found = outlook_on(26, more: [(:booked, 26)])
  expect found.step == :await_refill(day(26))
  expect found.worst_gap == Gap { first: day(28), last: day(30), cold_days: 3 }
  expect found.likely_gap is none
}

test "with no gas in the house, the gap starts today" {
  found = outlook_on(29, more: [(:ran_out, 29)])
  expect found.worst_gap == Gap { first: day(29), last: day(33), cold_days: 5 }
}

test "however long the connected cylinder burns, it teaches nothing" {
  expect outlook_on(each(0, 1, 29, 45, 900)).usage == outlook_on(10).usage
  expect outlook_on(45).measurements.size == 3
}

test "an entry that's dated after today changes nothing until its day" {
  event = each(Event.changed, Event.ran_out, Event.booked)
  expect outlook_on(14, more: [(event, 15)]) == outlook_on(14)
  expect outlook_on(15, more: [(event, 15)]).kitchen != outlook_on(15).kitchen
}

test "a delivery that's dated after today is no spare, but the waiting period counts from it" {
  found = outlook_on(10, more: [(:delivered, 11)])
  expect found.kitchen == outlook_on(10).kitchen and found.all_gas.earliest == day(28)
  expect found.step == :book(Advice { book_on: day(32), reason: :waiting_period })
  expect found.worst_gap == Gap { first: day(28), last: day(36), cold_days: 9 }
}

test "a refill is too soon only if it's first due before the day of the empty" {
  one = Settings { owned: :one }
  expect outlook_on(26, more: [(:booked, 26)], chosen: one).is_booked_too_soon
  expect not outlook_on(27, more: [(:booked, 27)], chosen: one).is_booked_too_soon

  // One that's overdue is taken to come tomorrow.
  expect outlook_on(28, more: [(:booked, 10)], chosen: one).is_booked_too_soon
  expect not outlook_on(29, more: [(:booked, 10)], chosen: one).is_booked_too_soon
  expect not outlook_on(20, more: [(:booked, 16), (:ran_out, 20)], chosen: one).is_booked_too_soon
}

type Offset = Int where -60 <= it <= 60
type Length = Int where 0 <= it <= 40

test "any diary has an outlook, even one that runs past today" (
  events: List<(Event, Offset)>,
  planned: List<(SpellKind, Offset, Length)>,
  chosen: Settings,
) {
  log = log_of(events.map(((event, offset)) => (event, Int(offset))))
  plans = planned.map(((kind, first, length)) => spell(kind, first, first + length))
  found = outlook(Diary { settings: chosen, log, spells: plans }, day(0))
  expect found.flame.earliest <= found.all_gas.earliest
  if found.likely_gap is some(likely) {
    expect found.worst_gap is some(worst) and worst.cold_days >= likely.cold_days > 0
  }
}

// A kitchen whose gas is known exactly, and whose family does as the diary says.
data TrueKitchen { book: Diary, gas: Int, spares: Int = 0, refill_due: Int? = none }

fn TrueKitchen.note(edit self, event: Event, today: Day) {
  @book.apply(:entry(none, Entry { day: today, event }), today) catch _ { panic("it was refused") }
}

test "a family that follows the advice never has a cold stove, and its habits are learned" {
  (life, busy_cost) = (each(32, 40), each(120, 180, 220))
  day_off = each(DayOff.no_day, DayOff.wednesday, DayOff.sunday)
  plans = [
    spell(:guests, 50, 57),
    spell(:away, 100, 109),
    spell(:festival, 150, 153),
    spell(:guests, 200, 211),
    spell(:festival, 270, 275),
  ]
  book = Diary {
    settings: Settings { waiting_days: 15, day_off },
    log: log_of([(:changed, 0)]),
    spells: plans,
  }

  var house = TrueKitchen { book, gas: life * 100 }

  for today in day(0)..day(330) {
    if outlook(house.book, today).step is :book(advice) and advice.book_on == today {
      expect day_off.weekday != days.to_date(today).weekday()
      house.note(:booked, today)
      house.refill_due = today + 1 + today % 4
    }

    if house.refill_due == today {
      house.note(:delivered, today)
      house.spares += 1
    }

    needed = spells.cooking_on(plans, today).cost(busy_cost)
    if needed > house.gas {
      expect house.spares > 0
      house.note(:changed, today)
      (house.spares, house.gas) = (house.spares - 1, life * 100)
    }

    house.gas -= needed
  }

  learned = outlook(house.book, day(330)).usage
  expect learned.capacity.low <= life * 100 <= learned.capacity.high
  expect (learned.busy_cost - busy_cost).abs() <= 10
  expect learned.verdicts.all(verdict => verdict is :usual | :too_old)
}

// Each cylinder lasts 35 days, and the dealer takes from 2 to 4.
test "a family that follows the advice always has an empty for the dealer" {
  (owned, count) = each((Owned.one, 1), (Owned.two, 2))
  day_off = each(DayOff.all)
  book = Diary { settings: Settings { owned, day_off }, log: log_of([(:changed, 0)]), spells: [] }
  var house = TrueKitchen { book, gas: 35 }, deliveries = 0, cold_days = 0

  for today in day(0)..day(330) {
    if house.refill_due == today {
      expect house.spares + min(1, house.gas) < count
      house.note(:delivered, today)
      (house.spares, deliveries) = (house.spares + 1, deliveries + 1)
    }

    if house.gas == 0 and house.spares > 0 {
      house.note(:changed, today)
      (house.spares, house.gas) = (house.spares - 1, 35)
    } else if house.gas == 0 and outlook(house.book, today).kitchen.connected_since() is not none {
      house.note(:ran_out, today)
    }

    ahead = outlook(house.book, today)
    expect ahead.kitchen.unexchanged is none and not ahead.is_booked_too_soon
    if ahead.step is :book(advice) and advice.book_on == today {
      expect day_off.weekday != days.to_date(today).weekday()
      house.note(:booked, today)
      house.refill_due = today + 2 + deliveries % 3
    }

    if house.gas > 0 {
      house.gas -= 1
    } else {
      expect ahead.worst_gap is some(gap) and gap.first <= today <= gap.last
      cold_days += 1
    }
  }

  expect deliveries >= 8 and (cold_days > 0) == (owned is :one)
}
