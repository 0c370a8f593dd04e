// A line for each cylinder that has been lit, for the chart and the table.
import ./days { Day }
import ./diary { Diary }
import ./outlook { Outlook }
import ./spells { Tally }
import ./usage { Verdict }

// The one in use has no `until` and no verdict, and its days are only those so far.
pub data Life { number: Int, since: Day, until: Day?, days: Tally, gas: Int, verdict: Verdict? }

pub fn lives(book: Diary, ahead: Outlook, today: Day) -> List<Life> {
  busy_cost = ahead.usage.busy_cost
  var all = List<Life>()
  for i, measured in ahead.measurements {
    all.push(Life {
      number: i + 1,
      since: measured.since,
      until: measured.until,
      days: measured.days,
      gas: measured.days.gas(busy_cost),
      verdict: ahead.usage.verdicts[i],
    })
  }

  if ahead.kitchen.connected_since() is some(since) {
    so_far = spells.tally(book.spells, since, today)
    all.push(Life {
      number: all.size + 1,
      since,
      until: none,
      days: so_far,
      gas: so_far.gas(busy_cost),
      verdict: none,
    })
  }

  all
}
