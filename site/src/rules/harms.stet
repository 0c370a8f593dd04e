// What must never happen to a family, in its own terms. These stand beside the claims of `outlook`,
// so that a rule that's wrong in both the code and reading.stet is still noticed.
import ./days { Day }
import ./diary { Diary }
import ./logbook { Entry }
import ./outlook { outlook }
import ./reading { last_booking, last_delivery, open_booking, spares }

// One spare too many would put the booking off by a whole cylinder, and hide the gap. However
// little was logged at first, the deliveries and changeovers since some point account for them all.
pub proof fn no_spare_is_imagined(book: Diary, today: Day) {
  spec so_far = book.log.entries.filter(it => it.day <= today)
  claim if outlook(book, today) returns ahead {
    any from in 0..=so_far.size { ahead.kitchen.full_count() == surplus(so_far[from..]) }
  }

  spares_are_a_surplus(so_far)
}

// How many more cylinders were delivered than were connected.
spec fn surplus(entries: [Entry]) -> Int {
  entries.count(it => it.event is :delivered) - entries.count(it => it.event is :changed)
}

proof fn spares_are_a_surplus(entries: [Entry]) {
  claim any from in 0..=entries.size { spares(entries) == surplus(entries[from..]) }

  if spares(entries) == 0 {
    prove surplus(entries[entries.size..]) == 0
  } else {
    earlier = entries[..entries.size - 1]
    spares_are_a_surplus(earlier)
    prove every from in 0..=earlier.size {
      surplus(entries[from..]) == surplus(earlier[from..]) + surplus(entries[earlier.size..])
    }
  }
}

// A family that logs nothing but changeovers and flame-outs always has a booking date, and is never
// sent to the dealer within the waiting period of a changeover, whichever day it counts from.
pub proof fn changeovers_alone_keep_the_wait(book: Diary, today: Day) {
  require every entry in book.log.entries { entry.event is :changed | :ran_out }
  claim if outlook(book, today) returns ahead {
    ahead.step is :book(advice) and every entry in book.log.entries {
      if entry.event is :changed and entry.day <= today {
        advice.book_on >= entry.day + book.settings.waiting_days
      }
    }
  }

  each_changeover_brings_one(book.log.entries.filter(it => it.day <= today))
}

proof fn each_changeover_brings_one(entries: [Entry]) {
  require every entry in entries { entry.event is :changed | :ran_out }
  require every later in 0..entries.size {
    every earlier in 0..later { entries[earlier].day <= entries[later].day }
  }

  claim spares(entries) == 0 and open_booking(entries) is none
  claim last_booking(entries) == last_delivery(entries)
  claim every entry in entries {
    if entry.event is :changed {
      last_delivery(entries) is some(last) and entry.day <= last.day
    }
  }

  if entries.size > 0 { each_changeover_brings_one(entries[..entries.size - 1]) }
}
