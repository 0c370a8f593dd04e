// The connected cylinder: how much is left in it, and when its flame will die.
import ../rules/days { Day }
import ../rules/outlook { Outlook }
import ../rules/settings { CylinderSize }
import ../today
import ../words
import ./cylinder { Cylinder, Level }

pub fn level_of(ahead: Outlook) -> Level {
  (left, holds) = (ahead.gas_in_connected, ahead.usage.capacity)
  Level {
    low: left.low * 100 / max(1, holds.low),
    typical: left.typical * 100 / holds.typical,
    high: left.high * 100 / holds.high,
  }
}

pub view FlameCard(ahead: Outlook, size: CylinderSize) {
  live since = ahead.kitchen.connected_since()

  <section class="flame-card stove" aria-label="The flame">
    <Cylinder
      level={level_of(ahead)}
      is_lit={@since is not none}
      is_spent={@since is none}
      aria-hidden="true"
    />
    <div>
      if @since is not none {
        <Forecast ahead={ahead}/>
      } else {
        <h2 class="eyebrow">"Nothing is connected"</h2>
        <p class="headline">"The stove is cold"</p>
        <p class="detail">
          if ahead.kitchen.full_count() > 0 {
            "There's a full cylinder in the house. Log the changeover when you connect it."
          } else {
            "There's no full cylinder in the house."
          }
        </p>
      }
    </div>
    if @since is some(connected) { <Facts ahead={ahead} since={connected} size={size}/> }
  </section>
}

view Forecast(ahead: Outlook) {
  flame = ahead.flame

  <h2 class="eyebrow">"The flame should die"</h2>
  if ahead.gas_in_connected.high == 0 {
    <p class="headline">"Any day now"</p>
    <p class="detail">
      "This cylinder has outlasted its range. If you've changed it or been away, log that."
    </p>
  } else {
    <p class="headline">{words.dates(flame.earliest, flame.latest, today.day)}</p>
    <p class="detail">
      "Most likely {words.weekday_date(flame.likely, today.day)}, "
      "{words.relative(flame.likely, today.day)}."
    </p>
  }
}

view Facts(ahead: Outlook, since: Day, size: CylinderSize) {
  percent = level_of(ahead).typical
  count = ahead.usage.cylinders_used

  <dl>
    <div>
      <dt>"Left, roughly"</dt>
      <dd>
        if percent == 0 {
          "very little"
        } else {
          "{percent}% · {words.kilograms(size.grams * percent / 100)}"
        }
      </dd>
    </div>
    <div><dt>"Connected"</dt><dd>{words.relative(since, today.day)}</dd></div>
    <div>
      <dt>"Going by"</dt>
      <dd>
        if count == 0 { "your guess" } else { {count.with_noun("cylinder", "cylinders")} }
      </dd>
    </div>
  </dl>
}
