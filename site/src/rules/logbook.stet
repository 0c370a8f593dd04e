// What the family has written down about its cylinders, in order of date.
import json { Json }
import ./days { Day }

// One day's entries are kept in this order. `Kitchen.live_through` says how they're read.
pub type Event = ran_out | delivered | changed | booked

// Which of the first screen's answers an entry is. marks.stet says what follows from that.
pub type Given = cylinder_in_use | spare | booking

pub data Entry {
  day: Day,
  event: Event,
  note: Text = "",
  given: Given? = none,
  // Counts up as entries are added. Those of the first screen and of older diaries have none.
  turn: Int? = none,
}

// The order in which the family typed them in, whatever their dates.
pub fn Entry.was_logged_before(self, other: Entry) -> Bool { (@turn else 0) < (other.turn else 0) }

// The order in which the logbook keeps them.
pub fn Entry.sorts_before(self, other: Entry) -> Bool {
  @day < other.day or (@day == other.day and Int(@event) < Int(other.event))
}

pub fn Entry.is_same_as(self, other: Entry) -> Bool { @day == other.day and @event == other.event }

// The order is strict, so a button that's pressed twice can't log a changeover twice.
pub type Logbook { pub readonly entries: List<Entry> = [] }
  // allow(slow-guard): a household logs about 40 entries a year.
  claim every later in 0..@entries.size {
    every earlier in 0..later { @entries[earlier].sorts_before(@entries[later]) }
  }

pub Logbook is Json

pub fn Logbook.new() -> Logbook { Logbook {} }

pub fn Logbook.has(self, entry: Entry) -> Bool { @entries.any(it => it.is_same_as(entry)) }

pub fn Logbook.find(self, event: Event, day: Day) -> read Entry? {
  @entries.last_where(it => it.event == event and it.day == day)
}

// The entry as it's kept. A new one takes the next turn, and a correction keeps the one it had.
pub fn Logbook.in_turn(self, entry: Entry, replacing: Entry?) -> Entry {
  claim result == Entry { ..entry, turn: result.turn }
  claim match replacing {
    some(replaced) => result.turn == replaced.turn
    none => every other in @entries { other.was_logged_before(result) }
  }

  if replacing is some(replaced) { return Entry { ..entry, turn: replaced.turn } }
  latest = @entries.map(it => it.turn else 0).max() else 0
  Entry { ..entry, turn: latest + 1 }
}

// Returns false, and changes nothing, if that event is already logged for that day.
pub fn Logbook.add(edit self, entry: Entry) -> ignorable Bool {
  claim result == not old @has(entry)
  claim if result { @entries == placed(entry, old @entries) }
  claim if not result { identical(self, old self) }

  // This follows from those, but the proof that a flame-out is refused only for cause needs it
  // said.
  claim @entries.filter(it => it.sorts_before(entry))
    == old @entries.filter(it => it.sorts_before(entry))

  if @has(entry) { return false }
  place = @entries.find_where(it => entry.sorts_before(it)) else @entries.size

  // The entries are in order, so those before the new one are just those before its place.
  prove @entries.filter(it => it.sorts_before(entry)) == @entries[..place] by {
    prove @entries == @entries[..place] + @entries[place..]
  }

  prove @entries.filter(it => entry.sorts_before(it)) == @entries[place..] by {
    prove @entries == @entries[..place] + @entries[place..]
  }

  @entries.insert(place, entry)
  true
}

pub spec fn placed(entry: Entry, others: [Entry]) -> [Entry] {
  others.filter(it => it.sorts_before(entry))
    + [entry]
    + others.filter(it => entry.sorts_before(it))
}

pub fn Logbook.remove(edit self, entry: Entry) {
  claim @entries == old @entries.filter(it => not it.is_same_as(entry))

  @entries.retain(it => not it.is_same_as(entry))
}

// The logbook as it stood just before `entry`.
pub fn Logbook.up_to(self, entry: Entry) -> Logbook {
  Logbook { entries: @entries.filter(it => it.sorts_before(entry)) }
}

// The logbook without any entries that are dated after `today`. Those can't be typed in, but a
// backup can bring them, and so can a clock that's put back.
pub fn Logbook.as_of(self, today: Day) -> Logbook {
  claim result.entries == @entries.filter(it => it.day <= today)

  Logbook { entries: @entries.filter(it => it.day <= today) }
}
