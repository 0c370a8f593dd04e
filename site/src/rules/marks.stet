// Everything that the first screen's marks change. Its answers were all true on the day that they
// were given, whatever their dates are corrected to, and whatever is filled in before them.
// setup.stet puts the marks on.
import ./days { Day }
import ./kitchen
import ./logbook { Entry, Logbook }
import ./settings { Owned }

// The days of the first screen's spare, and of the booking that was given with it, once their
// entries have been read.
pub data Marks { spare: Day? = none, booking: Day? = none }

pub fn Marks.note(edit self, entry: Entry) {
  if entry.event is :delivered and entry.given is some(:spare) { @spare = entry.day }
  if entry.event is :booked and entry.given is some(:booking) { @booking = entry.day }
}

// The family still had its spare after the first screen's changeover, so none until then used it
// up. That can't be so if it now says that it owns just one.
pub fn Marks.spare_left_by(self, changeover: Entry, owned: Owned) -> Day? {
  if changeover.given is some(:cylinder_in_use) and owned is not :one { @spare } else { none }
}

// The first screen's booking wasn't for the cylinder in use, if the family had a spare as well.
pub fn Marks.keep_open(self, booked: Day, changeover: Entry) -> Bool {
  changeover.given is some(:cylinder_in_use) and @booking == booked
}

// Whether correcting `seen` to `entry` has to be refused. The first screen's own answers stay true
// on any date, but what has been logged since may not. The family had no other spare when it
// answered, so a delivery that the new date passes may be the cylinder in use.
pub fn upsets_spares(
  seen: Entry,
  entry: Entry,
  log: Logbook,
  corrected: Logbook,
  owned: Owned,
  today: Day,
) -> Bool {
  if seen.given is not some(:cylinder_in_use) { return false }
  before = kitchen.replay(log.as_of(today), owned).full_count()
  after = kitchen.replay(corrected.as_of(today), owned).full_count()
  passes_a_delivery = log.entries.any(
    it => it.event is :delivered and it.given is none and seen.day < it.day <= entry.day
  )

  after > before or (after < before and not passes_a_delivery)
}

// The first screen's changeover has been deleted. One that's typed in again has no mark, so it
// would take that screen's spare.
pub fn has_lost_its_changeover(log: Logbook) -> Bool {
  log.entries.any(it => it.given is some(:spare))
    and not log.entries.any(it => it.event is :changed)
}
