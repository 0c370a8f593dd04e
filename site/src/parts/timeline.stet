// The weeks ahead on one scale, so that it's plain whether the refill comes before the gas ends.
import ../rules/diary { Diary }
import ../rules/forecast { Range }
import ../rules/outlook { Outlook }
import ../today
import ../words
import ./topics

type Sort = gas | busy | away | waiting | booking | refill | gap

// A bar covers `first` to `last`. One for gas is where it may end, and is led up to from
// `burns_from`.
data Bar {
  sort: Sort,
  title: Text,
  first: Int,
  last: Int,
  burns_from: Int? = none,
  likely: Int? = none,
}

fn gas_bar(title: Str, ends: Range, burns_from: Int) -> Bar {
  Bar {
    sort: :gas,
    title,
    first: ends.earliest,
    last: ends.latest,
    burns_from,
    likely: ends.likely,
  }
}

fn gas_bars(ahead: Outlook) -> List<Bar> {
  var bars = List<Bar>()
  if ahead.kitchen.connected_since() is not none {
    bars.push(gas_bar("Flame dies", ahead.flame, today.day))
  }

  spares = ahead.kitchen.full_count()
  if spares > 0 {
    title = if spares == 1 { "Spare runs out" } else { "Spares run out" }
    bars.push(gas_bar(title, ahead.all_gas, ahead.flame.likely))
  }

  bars
}

fn refill_bars(ahead: Outlook) -> List<Bar> {
  var bars = List<Bar>()
  if ahead.step is :book(advice) {
    if ahead.waiting is some(waiting) and waiting.opens > today.day {
      bars.push(Bar {
        sort: :waiting,
        title: "Waiting period",
        first: waiting.from.day,
        last: waiting.opens - 1,
      })
    }

    bars.push(Bar { sort: :booking, title: "Book", first: advice.book_on, last: advice.book_on })
  }

  if not ahead.arrival.is_overdue {
    bars.push(Bar {
      sort: :refill,
      title: "Refill comes",
      first: ahead.arrival.usual,
      last: ahead.arrival.latest,
    })
  }

  if ahead.worst_gap is some(gap) {
    bars.push(Bar { sort: :gap, title: "Maybe no gas", first: gap.first, last: gap.last })
  }

  bars
}

fn spell_bars(book: Diary, until: Int) -> List<Bar> {
  coming = book.spells.filter(spell => spell.last >= today.day and spell.first <= until)
  coming.sorted_by(spell => spell.first).map(spell => Bar {
    sort: if spell.kind is :away { :away } else { :busy },
    title: if spell.note.is_empty() { topics.label(:spell(spell.kind)) } else { spell.note },
    first: spell.first,
    last: spell.last,
  })
}

// The scale starts today, and has room for a label every `step` days.
data Scale { length: Int, step: Int }

const shortest_scale = 12

fn scale_to(last: Int) -> Scale {
  needed = max(shortest_scale, last - today.day + 1)
  step = if needed == shortest_scale { 3 } else { 7 * needed.ceil_div(35) }
  Scale { length: step * needed.ceil_div(step), step }
}

// How far along the scale a day starts, as a percentage.
fn Scale.at(self, day: Int) -> F64 {
  F64((day - today.day).clamp(0, @length)) * 100.0 / F64(@length)
}

pub view Timeline(book: Diary, ahead: Outlook) {
  live scale = scale_to(max(ahead.all_gas.latest, ahead.arrival.latest))
  live bars = gas_bars(ahead) + refill_bars(ahead) + spell_bars(book, today.day + @scale.length - 1)

  <section class="timeline panel" style.--columns={@scale.length / @scale.step}>
    <h2>"The weeks ahead"</h2>
    <div class="axis" aria-hidden="true">
      for column in 0..@scale.length / @scale.step {
        <span>
          if column == 0 {
            "Today"
          } else {
            {words.date(today.day + column * @scale.step, today.day)}
          }
        </span>
      }
    </div>
    <ul>
      for i, bar in @bars key i { <Row bar={bar} scale={@scale}/> }
    </ul>
    <small class="key">
      "Stripes cover the days on which it might happen, and a ring marks the likeliest."
    </small>
  </section>
}

view Row(bar: Bar, scale: Scale) {
  <li class="sort-{bar.sort.name}">
    <p><b>{bar.title}</b>" "<small>{words.dates(bar.first, bar.last, today.day)}</small></p>
    <div class="track" aria-hidden="true">
      if bar.burns_from is some(from) and from < bar.first {
        <Stretch class="burning" first={from} last={bar.first - 1} scale={scale}/>
      }
      <Stretch class="bar" first={bar.first} last={bar.last} scale={scale}/>
      if bar.likely is some(day) {
        <Stretch class="likely" first={day} last={day} scale={scale}/>
      }
    </div>
  </li>
}

view Stretch(first: Int, last: Int, scale: Scale, ...span) {
  left = scale.at(first)
  <span style.left="{left}%" style.width="{scale.at(last + 1) - left}%" ...></span>
}
