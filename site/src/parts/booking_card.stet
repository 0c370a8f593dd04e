// When to book or when to expect the refill, and why.
import icons { Icon }
import ../rules/booking { Advice }
import ../rules/days
import ../rules/dealer
import ../rules/diary { Diary }
import ../rules/exchange { NextEmpty }
import ../rules/outlook { Outlook }
import ../rules/settings { DayOff, Settings }
import ../rules/waiting { WaitingPeriod }
import ../today
import ../words
import ./reminder { ReminderButton }

pub view BookingCard(book: Diary, ahead: Outlook) {
  <section class="booking-card panel" aria-label="The next refill">
    match ahead.step {
      :book(advice) => <WhenToBook advice={advice} ahead={ahead} day_off={book.settings.day_off}/>
      :await_refill(booked) => <WhenToExpect booked={booked} ahead={ahead}/>
    }
    <ul class="reasons">
      <li><Icon name={icons.flame}/><span>{about_the_gas(ahead)}</span></li>
      if ahead.step is :book(_) and ahead.next_empty is some(empty) and not empty.is_in_hand {
        <li><Icon name={icons.refresh_cw}/><span>{about_the_empty(empty, ahead)}</span></li>
      }
      <li><Icon name={icons.truck}/><span>{about_the_dealer(ahead)}</span></li>
      if ahead.step is :book(_)
          and ahead.waiting is some(waiting)
          and book.settings.waiting_days > 0 {
        <li><Icon name={icons.hourglass}/><span>{about_the_wait(waiting, book.settings)}</span></li>
      }
      if ahead.miss is not none {
        <li>
          <Icon name={icons.luggage}/>
          <span>"You may be away when it comes, so ask a neighbour to take it."</span>
        </li>
      }
    </ul>
  </section>
}

view WhenToBook(advice: Advice, ahead: Outlook, day_off: DayOff) {
  is_today = advice.book_on == today.day
  home = ahead.kitchen

  <h2 class="eyebrow">"Book the next refill"</h2>
  <div class="date">
    <p class="headline" class.urgent={is_today}>
      if is_today { "Today" } else { {words.weekday_date(advice.book_on, today.day)} }
    </p>
    if not is_today and days.has_date(advice.book_on) { <ReminderButton day={advice.book_on}/> }
  </div>
  <p class="detail">
    if not is_today { "That's {words.relative(advice.book_on, today.day)}. " }
    if ahead.step != ahead.planned {
      "The dealer is shut on {day_off.label}s, so the date has moved. "
    }
    match advice.reason {
      :in_good_time => "It leaves time for a slow delivery."
      :before_a_trip => "It's early, so that the refill comes before your trip."
      :waiting_period => "Sooner would be safer, but the waiting period rules it out."
      :running_late => "Don't put it off."
      :after_a_trip => "It's after your trip, so that somebody is home for the refill."
      :booking_opens => "It's the first day that the waiting period allows."
      :has_an_empty => "You have an empty to hand over, so there's no need to wait."
      :awaits_an_empty
        if home.owned is :one => "Any sooner, and the refill could come before you have an empty."
      :awaits_an_empty => "You have no empty to hand over yet."
      :empty_in_time => "You should have an empty by the time that it comes, so don't put it off."
      :shut_today => "Book as soon as the dealer opens."
      :shut_as_booking_opens => "The waiting period rules out an earlier day."
    }
    if home.has_no_empty() and home.owned is :two {
      if home.connected_since() is none {
        " Book only once you've changed over from one full cylinder to the other."
      } else {
        " Book only once you've changed over."
      }
    }
    if ahead.could_book_sooner(day_off) {
      " You can book sooner if the flame dies sooner, waiting period permitting."
    }
  </p>
}

view WhenToExpect(booked: Int, ahead: Outlook) {
  arrival = ahead.arrival

  <h2 class="eyebrow">
    if arrival.is_overdue { "Your refill is" } else { "Your refill is due" }
  </h2>
  <p class="headline" class.urgent={arrival.is_overdue}>
    if arrival.is_overdue {
      "Overdue"
    } else {
      {words.dates(arrival.usual, arrival.latest, today.day)}
    }
  </p>
  <p class="detail">
    "You booked {words.relative(booked, today.day)}."
    if arrival.is_overdue { " Ring the dealer, or log the delivery if it has come." }
  </p>
}

fn about_the_gas(ahead: Outlook) -> Text {
  spares = ahead.kitchen.full_count()
  if not ahead.kitchen.has_gas() { return "You have no gas." }

  first_day = words.date(ahead.all_gas.earliest, today.day)
  if spares == 0 {
    return "With no spare, you could be out as early as {first_day}."
  }

  "With {spares.with_noun("spare", "spares")}, you could be out as early as {first_day}."
}

fn about_the_empty(empty: NextEmpty, ahead: Outlook) -> Text {
  when = if empty.day == today.day { "today" } else { "on {words.date(empty.day, today.day)}" }
  condition = if ahead.kitchen.connected_since() is none {
    ", if you connect a full one today"
  } else {
    ""
  }

  expected = "You'll most likely have an empty {when}{condition}."
  if ahead.kitchen.owned is not :one { return expected }
  if ahead.delays.quickest == 0 {
    return "{expected} A refill could come on the day that it's booked."
  }

  "{expected} The dealer's quickest is {words.day_count(ahead.delays.quickest)}."
}

fn about_the_dealer(ahead: Outlook) -> Text {
  slowest = words.day_count(ahead.delays.slowest)
  if ahead.delays.refills_used < dealer.refills_to_trust {
    return "Until the dealer is better known, this allows {slowest} for delivery."
  }

  "The dealer usually takes {words.day_count(ahead.delays.usual)}, and {ahead.delays.slowest} at the slowest."
}

fn about_the_wait(waiting: WaitingPeriod, chosen: Settings) -> Text {
  verb = if waiting.opens > today.day { "opens" } else { "opened" }
  start = "Booking {verb} on {words.date(waiting.opens, today.day)}, {words.day_count(chosen.waiting_days)} after"
  from = words.date(waiting.from.day, today.day)
  if waiting.from.is_logged { return "{start} your {chosen.waiting_from.name} on {from}." }
  "{start} {from}. Log your last {chosen.waiting_from.name}, and it may be sooner."
}
