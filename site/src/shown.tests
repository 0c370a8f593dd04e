// No claim says what a view draws, so these compare the screens with the outlook, which is proved.
import test_tabs { css, open_tab }
import ./rules/days
import ./rules/diary { Diary }
import ./rules/fixtures { day, entry, log_of, spell }
import ./rules/logbook { Event }
import ./rules/outlook { ordered_on, outlook }
import ./rules/settings { DayOff, Owned, Settings, WaitingFrom }
import ./rules/spells { Spell, SpellKind }
import ./visits { household, open_with, text_of }
import ./words

with test_tabs

// These are near today, and on both sides of it, so that the gas and the refill often just miss.
type Offset = Int where -12 <= it <= 6
type Age = Int where 0 <= it <= 35
type Events = List<(Event, Offset)> where it.size <= 4
type Plans = List<(SpellKind, Offset)> where it.size <= 2

data Family { age: Age, events: Events, plans: Plans, waiting_days: Age, waiting_from: WaitingFrom }

fn Family.diary(self, owned: Owned = :not_said) -> Diary {
  household(
    @age,
    more: @events.map(((event, offset)) => (event, Int(offset))),
    plans: @plans.map(((kind, first)) => spell(kind, first, first + 4)),
    chosen: Settings { waiting_days: @waiting_days, waiting_from: @waiting_from, owned },
  )
}

fn expect_the_outlook_on_screen(book: Diary) {
  today = day(0)
  ahead = outlook(book, today)
  tab = open_with(book)

  expect text_of(tab, ".booking-card .headline") == match ahead.step {
    :book(advice) if advice.book_on == today => "Today"
    :book(advice) => words.weekday_date(advice.book_on, today)
    :await_refill(_) if ahead.arrival.is_overdue => "Overdue"
    :await_refill(_) => words.dates(ahead.arrival.usual, ahead.arrival.latest, today)
  }

  expect text_of(tab, ".gap-warning strong") == match ahead.worst_gap {
    some(gap) => "You could be without gas for {words.day_count(gap.cold_days)} ({words.dates(gap.first, gap.last, today)})."
    none => ""
  }

  is_lit = ahead.kitchen.connected_since() is not none
  states = tab.texts(css(".shelf b"))
  expect states.count(state => state == "Full") == ahead.kitchen.full_count()
  expect states.count(state => state == "Connected") == if is_lit { 1 } else { 0 }
  if book.settings.owned.count is some(count) {
    expect states.count(state => state is "Full" | "Connected" | "Empty") == count
    expect states.size == count + if ahead.step is :await_refill(_) { 1 } else { 0 }
  }

  expect text_of(tab, ".unexchanged strong") == match ahead.kitchen.unexchanged {
    some(on) => "There was no empty for the delivery on {words.date(on, today)}."
    none => ""
  }

  expect tab.count(css(".too-soon")) == if ahead.is_booked_too_soon { 1 } else { 0 }

  // Usage lists the newest cylinder first.
  tab.click("Usage")
  in_use = tab.texts(css("tbody .badge")).map(verdict => verdict == "Still in use")
  finished = List.filled(ahead.measurements.size, false)
  expect in_use == if is_lit { [true] + finished } else { finished }
}

test "any family sees its booking date, its gap and its cylinders" (family: Family) {
  set_time_limit(120s)
  expect_the_outlook_on_screen(family.diary())
}

test "so does any family that has said how many it owns" (family: Family, has_two: Bool) {
  set_time_limit(120s)
  expect_the_outlook_on_screen(family.diary(owned: if has_two { :two } else { :one }))
}

// The gas has run out in the last few days, and more may have been booked, delivered or connected.
fn Family.diary_after_a_flame_out(self, ran_out: Offset, owned: Owned) -> Diary {
  var book = @diary(owned: owned)
  book.log.add(entry(:ran_out, min(0, ran_out)))
  book
}

test "Today speaks of gas in the house only if there is some, and says so if there's none" (
  family: Family,
  ran_out: Offset,
  owned: Owned,
) {
  set_time_limit(120s)
  book = family.diary_after_a_flame_out(ran_out, owned)
  tab = open_with(book)
  has_gas = tab.texts(css(".shelf b")).any(state => state is "Connected" | "Full")

  for warning in tab.texts(css(".gap-warning")) {
    expect warning.contains("You have no gas until the refill comes.") == not has_gas
  }

  of_gas = [
    "be in time",
    "gas ends early",
    "Go easy",
    "could be out as early",
    "flame dies",
    "Left,",
  ]
  expect of_gas.any(phrase => tab.screen().contains(phrase)) == has_gas
}

// The dealer is shut on the very day that the family would have booked, or within a day of it.
type Nearby = Int where -1 <= it <= 1

test "any family is told of the day off just when its date has moved, and is never sent on it" (
  family: Family,
  owned: Owned,
  nearby: Nearby,
) {
  set_time_limit(240s)
  var book = family.diary(owned: owned)
  step = outlook(book, day(0)).step
  weekday = days.to_date(ordered_on(step) + nearby).weekday()
  book.settings.day_off = DayOff.all[weekday]
  name = book.settings.day_off.label

  tab = open_with(book)
  has_moved = step is :book(_) and nearby == 0
  expect tab.has_text(css(".booking-card"), "The dealer is shut on {name}s") == has_moved

  // Today is a Monday.
  headline = text_of(tab, ".booking-card .headline").replace("Today", "Mon")
  expect not headline.starts_with(name.first_bytes(3))
  tab.close()
  expect_the_outlook_on_screen(book)
}

test "a gap is shown even with a spare in the house, or a refill on its way" {
  book = each(
    household(10, more: [(:delivered, 0)], chosen: Settings { waiting_days: 50 }),
    household(26, more: [(:booked, 0)]),
  )

  expect outlook(book, day(0)).worst_gap is not none
  expect_the_outlook_on_screen(book)
}

test "entries from the calendar's last day leave a page that can be used to delete them" {
  last = days.last_day - day(0)
  book = household(10, more: [(each(Event.delivered, Event.changed), last)])
  expect_the_outlook_on_screen(book)

  tab = open_tab("/?screen=diary")
  tab.click(css(".entry", showing: "Thu 31 Dec"))
  tab.click("Delete")
  tab.click("Today")
  expect text_of(tab, ".headline") == "19 Mar – 22 Mar | Fri 12 Mar"
}

// A cylinder of 27 years and 399 spares make some 9,000 years of gas.
test "a forecast that runs off the calendar still leaves a page" {
  set_time_limit(120s)
  var events: List<(Event, Int)> = [(:changed, -9900), (:changed, -10)]
  for age in 0..400 { events.push((:delivered, -age)) }
  tab = open_with(Diary { ..household(0), log: log_of(events) })
  expect text_of(tab, ".booking-card .headline") == "beyond 9999"
  expect not tab.is_visible("Add to calendar")
}

// The gas is nearly gone, and the trips may touch, overlap, or have a day at home between them.
type LateAge = Int where 18 <= it <= 32
type Length = Int where 0 <= it <= 12
type Departure = Int where -3 <= it <= 8
type Trips = List<(Departure, Length)> where 1 <= it.size <= 3

data Travellers { age: LateAge, booked_ago: Length?, trips: Trips, festival: Departure? }

fn Travellers.diary(self) -> Diary {
  var plans = @trips.map(((first, length)) => spell(:away, first, first + length))
  if @festival is some(first) { plans.push(spell(:festival, first, first + 9)) }
  var more = List<(Event, Int)>()
  if @booked_ago is some(ago) { more.push((:booked, -ago)) }
  household(@age, more: more, plans: plans)
}

fn is_away(plans: [Spell], on: Int) -> Bool {
  plans.any(it => it.kind is :away and it.first <= on <= it.last)
}

// This lives through the days, with the dealer calling on each one that the refill may come.
fn expect_the_missed_refill_on_screen(book: Diary) {
  today = day(0)
  ahead = outlook(book, today)

  var may_be_missed = false, most = ahead.worst_gap?.cold_days else 0, warning = ""
  for call in reverse max(today, ordered_on(ahead.step))..=ahead.arrival.latest {
    if not is_away(book.spells, call) { continue }
    may_be_missed = true

    var home = call, cold = 0
    while is_away(book.spells, home) { home += 1 }
    for on in ahead.all_gas.earliest..home + ahead.delays.slowest {
      if not is_away(book.spells, on) { cold += 1 }
    }

    if cold > most {
      most = cold
      dates = words.dates(ahead.all_gas.earliest, home + ahead.delays.slowest - 1, today)
      warning = "If nobody takes the refill in, you could be without gas for {words.day_count(cold)} ({dates})."
    }
  }

  tab = open_with(book)
  expect tab.has_text(css(".reasons"), "ask a neighbour") == may_be_missed
  expect text_of(tab, ".missed-refill strong") == warning
}

test "any family that may miss its refill sees the most days that it could go without gas" (
  travellers: Travellers,
) {
  set_time_limit(120s)
  expect_the_missed_refill_on_screen(travellers.diary())
}

test "one day away can leave a gap after a booking that's in good time" {
  book = Travellers { age: 19, booked_ago: none, trips: [(2, 0)], festival: 0 }.diary()
  expect outlook(book, day(0)).missed_gap?.cold_days == 1
  expect_the_missed_refill_on_screen(book)
}

// Each cylinder is its ordinary, busy and away days. They're few, so that many are near 80% of
// another, and some were never lit.
type Few = Int where 0 <= it <= 2
type Cylinders = List<(Length, Few, Few)> where 3 <= it.size <= 11

data Cook { cylinders: Cylinders, age: Length, has_run_out: Bool }

fn Cook.finished(self) -> List<(Length, Few, Few)> {
  @cylinders.filter(((a, b, c)) => a + b + c > 0)
}

fn Cook.diary(self) -> Diary {
  var events: List<(Event, Int)> = [(if @has_run_out { :ran_out } else { :changed }, -@age)]
  var plans = List<Spell>(), start = -@age
  for (ordinary, busy, away) in reverse @finished() {
    start -= ordinary + busy + away
    events.push((:changed, start))
    if busy > 0 { plans.push(spell(:guests, start, start + busy - 1)) }
    if away > 0 {
      plans.push(spell(:away, start + busy, start + busy + away - 1))
    }
  }

  Diary { settings: Settings {}, log: log_of(events), spells: plans }
}

// Under 80% of the middle one is the same as under 80% of more than half of them.
fn is_latest_short(gas: [Int]) -> Bool {
  latest = gas.last() else return false
  others = gas[max(0, gas.size - 8)..gas.size - 1].filter(it => it > 0)
  latest > 0 and others.size >= 2 and 2 * others.count(it => 10 * latest < 8 * it) > others.size
}

fn expect_the_leak_on_screen(cook: Cook) {
  learned = outlook(cook.diary(), day(0)).usage
  gas = cook.finished().map(((ordinary, busy, _)) => ordinary * 100 + busy * learned.busy_cost)
  is_short = is_latest_short(gas)
  is_counted = learned.verdicts.last() is some(:usual)

  tab = open_with(cook.diary())
  for screen in ["Today", "Usage"] {
    tab.click(css("nav a", text: screen))
    warnings = tab.texts(css(".odd-cylinder"))
    expect not warnings.any(it => it.starts_with("No. {gas.size + 1} "))

    said = warnings.filter(it => it.starts_with("No. {gas.size} "))
    expect said.size <= 1
    expect said.any(it => it.contains("short-lived") and it.contains("leaks")) == is_short
    expect said.any(it => it.contains("The forecast counts it.")) == (is_short and is_counted)
  }
}

test "a latest cylinder that falls short of those before it is always pointed out, once" (
  cook: Cook,
) {
  set_time_limit(120s)
  expect_the_leak_on_screen(cook)
}

test "guests can be why the cylinders before a short one gave more" {
  cylinders: Cylinders = [(0, 1, 0), (0, 1, 0), (1, 0, 0), (1, 0, 0)]
  expect_the_leak_on_screen(Cook { cylinders, age: 0, has_run_out: each(false, true) })
}

// The notice has to name the latest entry to come of the kind that the family waits from. If it
// names none, deleting them all must leave the outlook as it is.
fn expect_a_true_notice(book: Diary) {
  today = day(0)
  to_come = book.log.entries.filter(it => it.day > today)
  notice = text_of(open_with(book), ".future-entries")
  expect notice.is_empty() == to_come.is_empty()

  is_from_booking = book.settings.waiting_from is :booking
  (event, name) = if is_from_booking {
    (Event.booked, "booking")
  } else {
    (Event.delivered, "delivery")
  }

  if book.settings.waiting_days > 0
      and to_come.filter(it => it.event == event).map(it => it.day).max() is some(last) {
    expect notice.contains(
      "waiting period is counted from the {name} on {words.date(last, today)},"
    )
    expect not notice.contains("so the forecast leaves")
  } else {
    expect not notice.contains("waiting period")
    expect outlook(book, today) == outlook(Diary { ..book, log: book.log.as_of(today) }, today)
  }
}

test "no waiting period is counted from an entry that the notice says is left out" (
  family: Family,
) {
  set_time_limit(120s)
  expect_a_true_notice(family.diary())
}

test "the notice names the latest booking to come, with a refill on its way or not" {
  more: List<(Event, Int)> =
    each([(:booked, 1)], [(:booked, -1), (:booked, 1), (:booked, 3), (:delivered, 5)])

  chosen = Settings { waiting_days: each(0, 1), waiting_from: :booking }
  expect_a_true_notice(household(0, more: more, chosen: chosen))
}
