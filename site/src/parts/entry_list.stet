// Everything in the diary, newest first, each with what came of it.
import icons { Icon }
import time
import ../rules/days
import ../rules/diary { Diary }
import ../rules/kitchen { Kitchen }
import ../rules/logbook { Entry }
import ../rules/spells { Spell }
import ../today
import ../words
import ./editor
import ./topics { Topic, TopicIcon }

type Item = entry(Entry) | spell(Spell)

fn Item.first_day(self) -> Int {
  match self {
    :entry(entry) => entry.day
    :spell(spell) => spell.first
  }
}

fn Item.month(self) -> time.YearMonth { days.to_date(@first_day()).year_month() }

fn newest_first(book: Diary) -> List<Item> {
  all = book.spells.map(spell => Item.spell(spell))
    + book.log.entries.map(entry => Item.entry(entry))
  all.sorted_by(item => item.first_day()).reversed()
}

// Says which cylinder ended on `day`, if one did.
fn ending_on(day: Int, home: Kitchen) -> Text? {
  for i, cylinder in home.cylinders {
    if cylinder is :empty(since, until) and until == day {
      return "No. {i + 1} lasted {words.day_count(until - since)}."
    }
  }

  none
}

fn outcome(entry: Entry, book: Diary, home: Kitchen) -> Text {
  if entry.day > today.day { return "That day hasn't come yet." }

  match entry.event {
    :booked => if home.open_booking == entry.day { "Not delivered yet." } else { "" }
    :delivered => {
      refill = home.refills.first_where(it => it.delivered == entry.day) else return ""
      "The dealer took {words.day_count(refill.delivered - refill.booked)}."
    }
    :ran_out => ending_on(entry.day, home) else "Nothing was connected, so this changes nothing."
    :changed => {
      number = book.log.entries.count(it => it.event is :changed and it.day <= entry.day)
      "No. {number} was connected. {ending_on(entry.day, home) else ""}"
    }
  }
}

pub view EntryList(book: Diary, home: Kitchen) {
  live items = newest_first(book)

  <section class="entries panel" tabindex="-1">
    <h2>"Entries"</h2>
    if @items.is_empty() {
      <p class="empty">"Nothing is logged. Begin with a changeover."</p>
    }
    for i, item in @items key i {
      if i == 0 or @items[i - 1].month() != item.month() {
        <h3 class="eyebrow">{words.month(item.month())}</h3>
      }
      match item {
        :entry(entry) => <Row
          topic={:event(entry.event)}
          dates={words.weekday_date(entry.day, entry.day)}
          details={[outcome(entry, book, home), entry.note]}
          on.click={editor.correct_entry(entry)}
        />
        :spell(spell) => <Row
          topic={:spell(spell.kind)}
          dates={words.dates(spell.first, spell.last, spell.first)}
          details={["{words.day_count(spell.last - spell.first + 1)}.", spell.note]}
          on.click={editor.correct_spell(spell)}
        />
      }
    }
  </section>
}

view Row(topic: Topic, dates: Str, details: List<Text>, ...button) {
  <button type="button" class="plain entry" ...>
    <TopicIcon topic={topic}/>
    <span class="what"><b>{topics.label(topic)}</b>" "<small>{details.join(" ")}</small></span>
    " "
    <span class="when">{dates}</span>
    <Icon name={icons.pencil}/>
  </button>
}
