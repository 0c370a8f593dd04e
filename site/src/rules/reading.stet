// What a logbook says, put as plainly as it can be. The claims are stated in these terms. None of
// this is built, and none of it calls the code that it judges, so that a slip can't change both.
import ./days { Day }
import ./kitchen { Cylinder }
import ./logbook { Entry }

// The day of the last changeover, unless the gas has run out since.
pub spec fn in_use_since(entries: [Entry]) -> Day? {
  last = entries.last() else return none
  match last.event {
    :changed => last.day
    :ran_out => none
    :booked | :delivered => in_use_since(entries[..entries.size - 1])
  }
}

// The nth of these connected the nth cylinder.
pub spec fn changeovers(entries: [Entry]) -> [Entry] { entries.filter(it => it.event is :changed) }

// Each delivery adds a full cylinder, and each changeover takes one if there's one to take.
pub spec fn spares(entries: [Entry]) -> Int {
  claim result >= 0

  last = entries.last() else return 0
  before = spares(entries[..entries.size - 1])
  match last.event {
    :delivered => before + 1
    :changed => max(0, before - 1)
    :booked | :ran_out => before
  }
}

// A cylinder burns from a changeover until the very next changeover or flame-out, and is empty only
// if the family has logged that. It's full only if its delivery was logged.
pub spec fn is_borne_out(cylinder: Cylinder, entries: [Entry]) -> Bool {
  match cylinder {
    :full(arrived) => any entry in entries { entry.event is :delivered and entry.day == arrived }
    :connected(since) => (any entry in entries { entry.event is :changed and entry.day == since })
      and (every entry in entries { not is_an_end(entry) or entry.day <= since })
    :empty(since, until) => since < until
      and (any entry in entries { entry.event is :changed and entry.day == since })
      and (any entry in entries { is_an_end(entry) and entry.day == until })
      and (every entry in entries {
        not is_an_end(entry) or entry.day <= since or until <= entry.day
      })
  }
}

pub spec fn is_an_end(entry: Entry) -> Bool { entry.event is :changed | :ran_out }
