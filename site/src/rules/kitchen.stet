// The cylinders and the bookings, as the logbook leaves them. None of this is saved. It's worked
// out afresh, so that an entry can be added late, corrected or deleted.
import ./days { Day }
import ./logbook { Entry, Event, Logbook }
import ./marks { Marks }
import ./reading { changeovers, in_use_since, is_borne_out, spares }
import ./settings { Owned }

part proofs/kitchen

// A cylinder holds one of these, so it's always exactly one of full, connected or empty. Only an
// empty one has an end date, so only an empty one can be measured.
pub type Cylinder = full(arrived: Day) | connected(since: Day) | empty(since: Day, until: Day)

// A booking and the delivery that answered it.
pub data Refill { booked: Day, delivered: Day } where booked <= delivered

// The day of the latest booking or delivery. If the family didn't log it, then `is_logged` is false
// and `day` is the latest that it could have been.
pub data Latest { day: Day, is_logged: Bool }

pub type Kitchen {
  pub readonly owned: Owned,
  pub readonly cylinders: List<Cylinder> = [],
  pub readonly empty_count: Size = 0,
  pub readonly open_booking: Day? = none,
  pub readonly refills: List<Refill> = [],
  pub readonly last_booking: Latest? = none,
  pub readonly last_delivery: Latest? = none,
  // The latest delivery that had no empty to take away, until there's a changeover on a later day.
  pub readonly unexchanged: Day? = none,
  marks: Marks = Marks {},
}
  // Cylinders are used in the order that they came: first the empty ones, then at most one that's
  // connected, and then the full ones.
  claim @empty_count <= @cylinders.size
  claim every i, cylinder in @cylinders {
    match cylinder {
      :empty(_, _) => i < @empty_count
      :connected(_) => i == @empty_count
      :full(_) => i >= @empty_count
    }
  }
  // No more are full or connected than the family owns.
  claim if @owned.count is some(count) { @cylinders.size - @empty_count <= count }

pub fn replay(log: Logbook, owned: Owned) -> Kitchen {
  claim result.owned == owned

  // The cylinders that have been used are just those that the changeovers and flame-outs describe.
  claim result.connected_since() == in_use_since(log.entries)
  claim every cylinder in result.cylinders { is_borne_out(cylinder, log.entries) }
  claim result.has_one_for_each(changeovers(log.entries))

  // The rest are full.
  claim result.full_count() == spares(log.entries, owned)
  claim result.cylinders.size == changeovers(log.entries).size + spares(log.entries, owned)
  claim result.unexchanged == reading.unexchanged(log.entries, owned)

  // No booking or delivery is overlooked when the waiting period is counted.
  claim every entry in log.entries { result.remembers(entry) }
  claim result.last_delivery == reading.last_delivery(log.entries, owned)
  claim result.last_booking == reading.last_booking(log.entries, owned)
  claim result.open_booking == reading.open_booking(log.entries, owned)

  // Nor when the dealer is timed.
  claim result.refills.map(it => it.delivered - it.booked)
    == reading.dealer_delays(log.entries, owned)

  var kitchen = Kitchen { owned }, logged = OneDay {}
  spec var earlier = log.entries[..0]
  for at, entry in log.entries {
    // The kitchen has lived through the earlier days, and `logged` has the entries since.
    invariant kitchen.owned == owned and kitchen.is_as_read(earlier)
    invariant log.entries[..at] == logged.after(earlier)
    invariant if log.entries.get(at) is some(next) {
      logged.is_all_on(next.day) and every other in earlier { other.day < next.day }
    } else {
      logged == OneDay {}
    }

    logged.add(entry)
    if log.entries.get(at + 1)?.day != entry.day {
      kitchen.live_through(entry.day, logged, proof_only(earlier))
      spec earlier = logged.after(earlier)
      logged.clear()
    }
  }

  proof the_rest_are_full(kitchen)
  kitchen
}

// The connected and empty cylinders began on just these days, in this order.
pub spec fn Kitchen.has_one_for_each(self, starts: [Entry]) -> Bool {
  starts.size == @empty_count + (if @connected_since() is none { 0 } else { 1 })
    and every i, start in starts {
      @cylinders[i] is :connected(since) | :empty(since, _) and since == start.day
    }
}

pub spec fn Kitchen.remembers(self, entry: Entry) -> Bool {
  match entry.event {
    :booked => @last_booking is some(latest) and entry.day <= latest.day
    :delivered => @last_delivery is some(latest) and entry.day <= latest.day
    :changed | :ran_out => true
  }
}

pub fn Kitchen.connected_since(self) -> Day? {
  if @cylinders.get(@empty_count) is some(:connected(since)) { since } else { none }
}

pub fn Kitchen.full_count(self) -> Size { @cylinders.count(cylinder => cylinder is :full(_)) }

pub fn Kitchen.has_gas(self) -> Bool { @connected_since() is not none or @full_count() > 0 }

// This is never so if the family hasn't said how many cylinders it owns.
pub fn Kitchen.has_no_empty(self) -> Bool { @cylinders.size - @empty_count == @owned.count }

pub fn Kitchen.has_timed_a_delivery_on(self, day: Day) -> Bool {
  @refills.last_where(it => it.delivered == day) is not none
}

pub fn Kitchen.keeps_booking_through(self, changeover: Entry) -> Bool {
  @open_booking is some(booked) and @marks.keep_open(booked, changeover)
}

// What was logged for one day.
data OneDay {
  flame_out: Entry? = none,
  delivery: Entry? = none,
  changeover: Entry? = none,
  booking: Entry? = none,
}

fn OneDay.add(edit self, entry: Entry) {
  match entry.event {
    :ran_out => @flame_out = entry
    :delivered => @delivery = entry
    :changed => @changeover = entry
    :booked => @booking = entry
  }
}

// A new record for each day would slow the replay.
fn OneDay.clear(edit self) {
  (@flame_out, @delivery, @changeover, @booking) = (none, none, none, none)
}

// Every rule about the order of one day's entries is here. `earlier` is only for the proof.
fn Kitchen.live_through(edit self, day: Day, logged: OneDay, earlier: ProofOnly<List<Entry>>) {
  proved require @is_as_read(earlier) and logged.is_all_on(day)
  proved require every other in earlier { other.day < day }
  claim @owned == old @owned and @is_as_read(logged.after(earlier))

  proof a_whole_day_is_read(logged, day, earlier, @owned)

  // The old cylinder comes off first, so that the day's delivery can have it as its empty.
  if logged.flame_out is not none or logged.changeover is not none { @empty_the_connected(day) }

  // A changeover ends the doubt about a delivery on an earlier day.
  if logged.changeover is not none { @unexchanged = none }

  // A booking that the day's delivery doesn't answer comes last, and orders the next refill.
  is_booked_first = logged.booking is some(booking)
    and logged.delivery is some(delivery)
    and answers_that_day(delivery, booking, @open_booking is not none)

  if logged.booking is some(booking) and is_booked_first { @book(booking) }
  if logged.delivery is some(delivery) { @receive(delivery) }
  if logged.changeover is some(changeover) { @connect_the_next(changeover) }
  if logged.booking is some(booking) and not is_booked_first { @book(booking) }
}

// Whether a delivery answers the booking of its own day, and not one that was open before then.
pub fn answers_that_day(delivery: Entry, booking: Entry, was_one_open: Bool) -> Bool {
  not was_one_open or booking.was_logged_before(delivery)
}

fn Kitchen.empty_the_connected(edit self, day: Day) {
  since = @connected_since() else return
  @cylinders[@empty_count] = :empty(since, day)
  @empty_count += 1
}

// A new booking replaces one that's still open, which the dealer must have dropped.
fn Kitchen.book(edit self, booking: Entry) {
  @open_booking = booking.day
  @last_booking = Latest { day: booking.day, is_logged: true }
  @marks.note(booking)
}

fn Kitchen.receive(edit self, delivery: Entry) {
  day = delivery.day
  if @open_booking is some(booked) { @refills.push(Refill { booked, delivered: day }) }
  @note_delivery(Latest { day, is_logged: true })
  if @has_no_empty() { @unexchanged = day } else { @cylinders.push(:full(day)) }
  @marks.note(delivery)
}

fn Kitchen.note_delivery(edit self, delivery: Latest) {
  if @open_booking is none {
    @last_booking = Latest { day: delivery.day, is_logged: false }
  }

  @open_booking = none
  @last_delivery = delivery
}

fn Kitchen.connect_the_next(edit self, changeover: Entry) {
  day = changeover.day
  if @empty_count < @cylinders.size {
    @cylinders[@empty_count] = :connected(day)
  } else {
    // Changeover dates alone are enough. If no full cylinder is known of, one came unlogged.
    if not @keeps_booking_through(changeover) { @note_delivery(Latest { day, is_logged: false }) }
    @cylinders.push(:connected(day))
  }

  has_no_spare = @cylinders.size == @empty_count + 1
  if has_no_spare and @marks.spare_left_by(changeover, @owned) is some(arrived) {
    @cylinders.push(:full(arrived))
  }
}
