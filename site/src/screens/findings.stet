// What the diary has learned, and the cylinders and deliveries that it learned from.
import ../parts/life_chart { LifeChart }
import ../parts/life_table { LifeTable }
import ../parts/warnings { OddCylinder }
import ../rules/dealer
import ../rules/diary { Diary }
import ../rules/history
import ../rules/kitchen { Refill }
import ../rules/outlook { Outlook }
import ../rules/settings { Owned }
import ../rules/spells { in_ordinary_days, ordinary_cost }
import ../rules/usage { Usage }
import ../today
import ../words

pub view Findings(book: Diary, ahead: Outlook) {
  live lives = history.lives(book, ahead, today.day)
  live typical = ahead.usage.capacity.typical
  live is_in_doubt = @lives.any(life => life.is_short_but_counted())

  <h1 class="sr-only">"Usage"</h1>
  <Figures learned={ahead.usage} grams={book.settings.size.grams}/>
  for life in @lives.reversed() key life.number {
    <OddCylinder life={life} typical={@typical} is_in_doubt={@is_in_doubt}/>
  }
  <div class="charts">
    <section class="panel">
      <h2>"What each cylinder gave"</h2>
      <p class="muted">
        "In days of ordinary cooking. A busy day counts for more, and a day away for nothing."
      </p>
      <LifeChart lives={@lives} typical={@typical}/>
    </section>
    <Deliveries
      refills={dealer.recent(ahead.kitchen.refills).reversed()}
      owned={book.settings.owned}
    />
  </div>
  <section class="panel">
    <h2>"Every cylinder"</h2>
    <LifeTable lives={@lives}/>
  </section>
}

view Figures(learned: Usage, grams: Int) {
  holds = learned.capacity
  times = (F64(learned.busy_cost) / F64(ordinary_cost)).to_fixed(1)

  <dl class="figures">
    <Figure title="A cylinder lasts" figure={words.day_count(in_ordinary_days(holds.typical))}>
      "of ordinary cooking, in a range of {in_ordinary_days(holds.low)} to {in_ordinary_days(holds.high)}."
    </Figure>
    <Figure title="An ordinary day burns" figure="{grams * ordinary_cost / holds.typical} g">
      if learned.cylinders_used == 0 {
        "going by your guess, until a cylinder is finished."
      } else {
        "going by {learned.cylinders_used.with_noun("finished cylinder", "finished cylinders")}."
      }
    </Figure>
    <Figure title="A busy day burns" figure="{grams * learned.busy_cost / holds.typical} g">
      "or {times} ordinary days"
      if learned.is_busy_cost_learned {
        "."
      } else {
        ". That's assumed, until cylinders differ in their busy days."
      }
    </Figure>
  </dl>
}

view Figure(title: Str, figure: Str, children: view()) {
  <div class="panel">
    <dt class="eyebrow">{title}</dt>
    <dd class="headline">{figure}</dd>
    <dd class="muted">children()</dd>
  </div>
}

view Deliveries(refills: List<Refill>, owned: Owned) {
  live slowest = refills.map(dealer.delay_of).max() else 0

  <section class="deliveries panel">
    <h2>"How long the dealer took"</h2>
    if refills.is_empty() {
      <p class="muted">"Log a booking and its delivery, and the delay will show here."</p>
    } else if owned is not :not_said {
      <p class="muted">
        "From each booking. Any gap allows for the slowest of these"
        if owned is :one { ", and the booking date for the quickest." } else { "." }
      </p>
    } else {
      <p class="muted">"From each booking. The booking date allows for the slowest of these."</p>
    }
    <ul>
      for i, refill in refills key i {
        delay = dealer.delay_of(refill)
        <li>
          <small>{words.date(refill.booked, today.day)}</small>
          " "
          <div><span style.width="{delay * 100 / max(1, @slowest)}%"></span></div>
          <b>{words.day_count(delay)}</b>
        </li>
      }
    </ul>
  </section>
}
