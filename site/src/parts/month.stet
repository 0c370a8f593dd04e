// A wall calendar, marked with what has happened and what's forecast.
import icons { Icon }
import ../rules/days { Day }
import ../rules/diary { Diary }
import ../rules/logbook { Event }
import ../rules/outlook { Outlook }
import ../rules/spells
import ../today
import ../words
import ./topics { TopicIcon }

// A day can have several. The style sheet gives each a look, which the legend shows.
table Mark | label: Str {
  busy     | "Busy"
  away     | "Away"
  book     | "Book"
  flame    | "Flame may die"
  gap      | "Maybe no gas"
}

fn has_mark(day: Int, mark: Mark, book: Diary, ahead: Outlook) -> Bool {
  cooking = spells.cooking_on(book.spells, day)
  match mark {
    :busy => cooking is :busy
    :away => cooking is :away
    :book => ahead.step is :book(advice) and advice.book_on == day
    :flame => cooking is not :away
      and ahead.kitchen.connected_since() is not none
      and ahead.flame.earliest <= day <= ahead.flame.latest
    :gap => cooking is not :away and ahead.worst_gap is some(gap) and gap.first <= day <= gap.last
  }
}

pub view Month(book: Diary, ahead: Outlook, edit chosen: Day) {
  live month = days.to_date(@chosen).year_month()
  live first = @month.first_day()

  fn turn(months: Int) {
    date = days.to_date(@chosen).plus_months(months) else return
    @chosen = days.from_date(date) else return
  }

  <div class="month">
    <header>
      <h2 aria-live="polite">{words.month(@month)}</h2>
      <button class="ghost small" disabled={@chosen == today.day} on.click={@chosen = today.day}>
        "Go to today"
      </button>
      <button class="ghost icon" aria-label="Earlier month" on.click={turn(-1)}>
        <Icon name={icons.chevron_left}/>
      </button>
      <button class="ghost icon" aria-label="Later month" on.click={turn(1)}>
        <Icon name={icons.chevron_right}/>
      </button>
    </header>
    <div class="days">
      for name in words.weekdays { <small aria-hidden="true">{name}</small> }
      for blank in 1..@first.weekday() { <span></span> }
      for number in @first.day_number()..=@month.last_day().day_number() {
        day = Day.of(number) else continue
        <Cell
          day={day}
          marks={Mark.all.filter(mark => has_mark(day, mark, book, ahead))}
          events={book.log.entries.filter(it => it.day == day).map(it => it.event)}
          aria-pressed={day == @chosen}
          on.click={@chosen = day}
        />
      }
    </div>
    <ul class="legend">
      for mark in Mark.all {
        <li><span class="day" data-marks={mark.name}></span>{mark.label}</li>
      }
    </ul>
  </div>
}

view Cell(day: Day, marks: List<Mark>, events: List<Event>, ...button) {
  labels = events.map(event => "{topics.label(:event(event))}") + marks.map(mark => "{mark.label}")
  <button
    type="button"
    class="plain day"
    data-marks={marks.map(mark => mark.name).join(" ")}
    aria-current={if day == today.day { "date" }}
    aria-label={([words.date(day, day)] + labels).join(", ")}
    ...
  >
    <b>{days.to_date(day).day}</b>
    <span class="events">
      for event in events { <TopicIcon topic={:event(event)}/> }
    </span>
  </button>
}
