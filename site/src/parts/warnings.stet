// Every warning about the diary. A form's own are in hints.stet and editor.stet.
import icons { Icon }
import ../rules/diary { Diary }
import ../rules/gaps { Gap }
import ../rules/history { Life }
import ../rules/outlook { Outlook }
import ../rules/spells { in_ordinary_days }
import ../rules/waiting { WaitingPeriod }
import ../store
import ../today
import ../words

pub view TodaysWarnings(book: Diary, ahead: Outlook) {
  <GapWarning ahead={ahead}/>
  <MissedRefillWarning ahead={ahead}/>
  <TooSoonWarning ahead={ahead}/>
  <UnexchangedNotice ahead={ahead}/>
  if history.lives(book, ahead, today.day).last_where(life => life.until is not none)
      is some(last) {
    <OddCylinder life={last} typical={ahead.usage.capacity.typical} is_latest={true}/>
  }
}

view Callout(icon: icons.Drawing, heading: Str, children: view(), ...div) {
  <div class="callout" ...>
    <Icon name={icon}/>
    <div><strong>{heading}</strong><p>children()</p></div>
  </div>
}

view GapWarning(ahead: Outlook) {
  worst = ahead.worst_gap else return
  has_gas = ahead.kitchen.has_gas()

  <Callout
    class="gap-warning tone-gap"
    role="status"
    icon={icons.triangle_alert}
    heading="You could be without gas for {describe(worst)}."
  >
    if ahead.arrival.is_overdue {
      "That's if the refill comes tomorrow, and the gap grows with each day that it doesn't."
      if not has_gas { " {no_gas}" }
    } else if not has_gas {
      "{no_gas} "
      if ahead.likely_gap is some(likely) { "{even_as_usual(likely)} " }
      "Line up another way to cook."
    } else if ahead.likely_gap is some(likely) {
      "{even_as_usual(likely)} Go easy on the gas, and line up another way to cook."
    } else {
      "That's if the gas ends early and the dealer is slow. "
      "If things go as usual, the refill will be in time."
    }
  </Callout>
}

const no_gas = "You have no gas until the refill comes."

fn even_as_usual(likely: Gap) -> Text { "Even if things go as usual, expect {describe(likely)}." }

fn describe(gap: Gap) -> Text {
  "{words.day_count(gap.cold_days)} ({words.dates(gap.first, gap.last, today.day)})"
}

view MissedRefillWarning(ahead: Outlook) {
  miss = ahead.miss else return
  gap = ahead.missed_gap else return

  <Callout
    class="missed-refill tone-gap"
    role="status"
    icon={icons.luggage}
    heading="If nobody takes the refill in, you could be without gas for {describe(gap)}."
  >
    "That's if the dealer comes again by {words.date(miss.arrives, today.day)}, "
    "{words.day_count(ahead.delays.slowest)} after you're home on {words.date(miss.home_on, today.day)}."
  </Callout>
}

view TooSoonWarning(ahead: Outlook) {
  empty = ahead.next_empty else return

  if not ahead.is_booked_too_soon { return }

  <Callout
    class="too-soon tone-gap"
    role="status"
    icon={icons.triangle_alert}
    heading="You may have no empty to hand over."
  >
    "The refill may come on {words.date(ahead.arrival.usual, today.day)}, and you'll most "
    "likely have no empty until {words.date(empty.day, today.day)}. Ask the dealer to bring it later."
  </Callout>
}

view UnexchangedNotice(ahead: Outlook) {
  day = ahead.kitchen.unexchanged else return

  <Callout
    class="unexchanged tone-busy"
    role="status"
    icon={icons.truck}
    heading="There was no empty for the delivery on {words.date(day, today.day)}."
  >
    "So it adds no cylinder. Is a changeover missing, or is a date wrong?"
  </Callout>
}

// Points out a cylinder that was short-lived or too long-lived, and draws nothing for any other.
// While a leak may be shortening the `typical` life, that's in doubt, and isn't called usual.
pub view OddCylinder(life: Life, typical: Int, is_latest: Bool = false, is_in_doubt: Bool = false) {
  until = life.until else return

  is_short = life.is_short_lived()

  if not is_short and life.verdict is not some(:long) { return }

  is_counted = life.is_short_but_counted()
  finding = if is_short { "was unusually short-lived" } else { "lasted surprisingly long" }

  <Callout
    class="odd-cylinder tone-busy"
    icon={icons.search}
    heading="No. {life.number} ({words.dates(life.since, until, today.day)}) {finding}."
  >
    "It gave {words.day_count(in_ordinary_days(life.gas))} of ordinary cooking, "
    if is_counted and life.fell_short_of is some(middle) {
      "against {in_ordinary_days(middle)} for the middle one of those before it. "
    } else if is_in_doubt {
      "against the {in_ordinary_days(typical)} that the forecast goes by. "
    } else {
      "against your usual {in_ordinary_days(typical)}. "
    }
    if is_short {
      "Were there guests that you didn't log? If not, have the hose and regulator checked for "
      "leaks, and ask for the next refill to be weighed at the door."
      if is_counted {
        " The forecast counts it."
      } else if is_latest {
        " The forecast allows for the next being as short."
      }
    } else {
      "A trip or a changeover may be missing from the diary, so the forecast leaves it out."
    }
  </Callout>
}

// This and the next are above every screen.
pub view FutureEntries(book: Diary, waiting: WaitingPeriod?) {
  count = book.log.entries.count(it => it.day > today.day)

  if count == 0 { return }

  chosen = book.settings

  <p class="future-entries alert warning" role="status">
    "{count.with_noun("entry is", "entries are")} dated after today"
    if waiting?.from is some(from) and from.day > today.day {
      ". The waiting period is counted from the {chosen.waiting_from.name} "
      "on {words.date(from.day, today.day)}, but otherwise "
    } else {
      ", so "
    }
    "the forecast leaves {if count == 1 { "it" } else { "them" }} out. "
    "Check this device's date, or correct the diary."
  </p>
}

pub view Unsaved() {
  <p class="unsaved alert danger" role="alert">
    "This browser couldn't save your latest changes, so closing the page will lose them."
    if store.has_own_diary { " To keep them, download a backup from Settings." }
  </p>
}
