import ./fixtures { day, entry }
import ./kitchen { Kitchen, Latest, Refill }
import ./logbook { Event }
import ./settings { Owned }

test "a spare stays a spare, whether it came before the changeover, with it or after" {
  spare_arrived = day(each(-3, 0, 3))
  answers = Answers { connected: day(0), spare_arrived, last_booked: none, settings: Settings {} }
  home = kitchen.replay(first_diary(answers).log, :not_said)
  expect home.cylinders == [:connected(day(0)), :full(spare_arrived)]
}

test "the spare's booking is timed against the spare" {
  spare_arrived = day(each(-3, 0, 3))
  booked = spare_arrived - each(0, 1, 2)
  answers = Answers { connected: day(0), spare_arrived, last_booked: booked, settings: Settings {} }
  home = kitchen.replay(first_diary(answers).log, :not_said)
  expect home.refills == [Refill { booked, delivered: spare_arrived }]
  expect home.last_booking == Latest { day: booked, is_logged: true }
}

test "whatever the order of the dates, the diary says just what the family said" {
  (has_spare, has_booked) = (each(false, true), each(false, true))
  spare_arrived: Day? = if has_spare { day(each(-2..=2)) } else { none }
  last_booked: Day? = if has_booked { day(each(-4..=3)) } else { none }
  owned = each(Owned.not_said, Owned.two)
  answers = Answers { connected: day(0), spare_arrived, last_booked, settings: Settings { owned } }
  home = kitchen.replay(first_diary(answers).log, owned)
  expect home.connected_since() == day(0) and home.empty_count == 0 and home.unexchanged is none
  expect home.full_count() == if has_spare { 1 } else { 0 }
  if spare_arrived is some(arrived) {
    expect home.last_delivery == Latest { day: arrived, is_logged: true }
  }

  if last_booked is some(booked) {
    expect home.last_booking == Latest { day: booked, is_logged: true }
  }

  // A spare that came after the last booking can only have answered it.
  expect home.refills == match (last_booked, spare_arrived) {
    (some(booked), some(delivered)) if booked <= delivered => [Refill { booked, delivered }]
    else => []
  }
}

type Offset = Int where -6 <= it <= 0

data FirstScreen { connected: Offset, spare_arrived: Offset?, last_booked: Offset?, has_two: Bool }

fn FirstScreen.diary(self) -> Diary {
  first_diary(Answers {
    connected: day(@connected),
    spare_arrived: @spare_arrived.map(it => day(it)),
    last_booked: @last_booked.map(it => day(it)),
    settings: Settings { owned: if @has_two { :two } else { :not_said } },
  })
}

fn kitchen_of(book: Diary) -> Kitchen { kitchen.replay(book.log, book.settings.owned) }

fn move_changeover(edit book: Diary, from: Offset, to: Offset) {
  seen = book.log.entries.first_where(it => it.is_same_as(entry(:changed, from)))
    else panic("it isn't logged")
  book.apply(:entry(seen, Entry { ..seen, day: day(to) }), day(0))
}

test "a date that's corrected leaves the kitchen that it would have, had it been typed at first" (
  typed: FirstScreen,
  corrected: Offset,
) {
  var book = typed.diary()
  move_changeover(edit book, typed.connected, corrected)
  expect kitchen_of(book) == kitchen_of(FirstScreen { ..typed, connected: corrected }.diary())
}

test "earlier changeovers leave the spares that the family gave" (
  typed: FirstScreen,
  earlier: List<Offset>,
) {
  var book = typed.diary()
  for offset in earlier.filter(it => it < typed.connected) { book.log.add(entry(:changed, offset)) }

  (home, given) = (kitchen_of(book), kitchen_of(typed.diary()))
  expect home.full_count() == given.full_count() and home.unexchanged is none
}

// The family had no other spare when it answered, so a delivery that the new date passes was the
// cylinder that it connected.
test "whatever has been logged since, a correction adds no spare and uses up none but that" (
  typed: FirstScreen,
  since: List<(Event, Offset)>,
  corrected: Offset,
) {
  var book = typed.diary(), passes_a_delivery = false
  for (event, offset) in since {
    if book.log.add(entry(event, offset)) and event is :delivered {
      if typed.connected < offset <= corrected { passes_a_delivery = true }
    }
  }

  before = kitchen_of(book).full_count()
  move_changeover(edit book, typed.connected, corrected) catch _ { return }
  after = kitchen_of(book).full_count()
  expect after == before or (after < before and passes_a_delivery)
}
