// What must never happen to a family, in its own terms. These stand beside the claims of `outlook`,
// so that a rule that's wrong in both the code and reading.stet is still noticed.
import ./days { Day }
import ./diary { Diary }
import ./logbook { Entry }
import ./outlook { outlook }
import ./reading { spares }

// One spare too many would put the booking off by a whole cylinder, and hide the gap. However
// little was logged at first, the deliveries and changeovers since some point account for them all.
pub proof fn no_spare_is_imagined(book: Diary, today: Day) {
  spec so_far = book.log.entries.filter(it => it.day <= today)
  claim if outlook(book, today) returns ahead {
    any from in 0..=so_far.size { ahead.kitchen.full_count() == surplus(so_far[from..]) }
  }

  spares_are_a_surplus(so_far)
}

// How many more cylinders were delivered than were connected.
spec fn surplus(entries: [Entry]) -> Int {
  entries.count(it => it.event is :delivered) - entries.count(it => it.event is :changed)
}

proof fn spares_are_a_surplus(entries: [Entry]) {
  claim any from in 0..=entries.size { spares(entries) == surplus(entries[from..]) }

  if spares(entries) == 0 {
    prove surplus(entries[entries.size..]) == 0
  } else {
    earlier = entries[..entries.size - 1]
    spares_are_a_surplus(earlier)
    prove every from in 0..=earlier.size {
      surplus(entries[from..]) == surplus(earlier[from..]) + surplus(entries[earlier.size..])
    }
  }
}
