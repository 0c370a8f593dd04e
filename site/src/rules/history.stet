// A line for each cylinder that has been lit, for the chart and the table.
import ./days { Day }
import ./diary { Diary }
import ./outlook { Outlook }
import ./spells { Tally }
import ./usage { Verdict }

// The one in use has no `until` and no verdict, and its days are only those so far.
pub data Life {
  number: Int,
  since: Day,
  until: Day?,
  days: Tally,
  gas: Int,
  verdict: Verdict?,
  // The middle one of those before it, if it's the latest to be finished and fell short of that.
  fell_short_of: Int? = none,
}

pub fn Life.is_short_lived(self) -> Bool { @verdict is some(:short) or @fell_short_of is not none }

pub fn Life.is_short_but_counted(self) -> Bool { @is_short_lived() and @verdict is some(:usual) }

pub fn lives(book: Diary, ahead: Outlook, today: Day) -> List<Life> {
  // Only a measured cylinder has an end and a verdict, and each has its own.
  claim result.size
    == ahead.measurements.size + if ahead.kitchen.connected_since() is none { 0 } else { 1 }
  claim every i, measured in ahead.measurements {
    life = result[i]
    life.number == i + 1
      and life.since == measured.since
      and life.until == measured.until
      and life.days == measured.days
      and life.verdict == ahead.usage.verdicts.get(i)
  }

  claim if ahead.kitchen.connected_since() is some(since) {
    life = result[ahead.measurements.size]
    life.number == result.size
      and life.since == since
      and life.until is none
      and life.verdict is none
      and not life.is_short_lived()
      and life.days.counts(book.spells, since, today)
  }

  claim every life in result {
    life.gas == usage.gas_given(life.days, ahead.usage.busy_cost)
  }

  // The latest to be finished is compared with those before it, and no other is.
  claim every i, life in result {
    if i == ahead.measurements.size - 1 {
      usage.is_the_shortfall(life.fell_short_of, ahead.measurements, ahead.usage.busy_cost)
        and (life.fell_short_of is none or life.is_short_lived())
    } else {
      life.fell_short_of is none
    }
  }

  busy_cost = ahead.usage.busy_cost
  shortfall = usage.latest_fell_short_of(ahead.measurements, busy_cost)
  var all = List<Life>()
  for i, measured in ahead.measurements {
    all.push(Life {
      number: i + 1,
      since: measured.since,
      until: measured.until,
      days: measured.days,
      gas: measured.days.gas(busy_cost),
      verdict: ahead.usage.verdicts[i],
      fell_short_of: if i == ahead.measurements.size - 1 { shortfall } else { none },
    })
  }

  if ahead.kitchen.connected_since() is some(since) {
    so_far = spells.tally(book.spells, since, today)
    all.push(Life {
      number: all.size + 1,
      since,
      until: none,
      days: so_far,
      gas: so_far.gas(busy_cost),
      verdict: none,
    })
  }

  all
}
