import icons { Icon }
import ../rules/history { Life }
import ../rules/spells { in_ordinary_days }
import ../today
import ../words

// Points out a cylinder that was short-lived or too long-lived, and draws nothing for any other.
pub view OddCylinder(life: Life, typical: Int, is_latest: Bool = false) {
  until = life.until else return

  if life.verdict is not some(:short | :long) { return }

  is_short = life.verdict is some(:short)

  <div class="odd-cylinder callout tone-busy">
    <Icon name={icons.search}/>
    <div>
      <strong>
        "No. {life.number} ({words.dates(life.since, until, today.day)}) "
        if is_short { "was unusually short-lived." } else { "lasted surprisingly long." }
      </strong>
      <p>
        "It gave {words.day_count(in_ordinary_days(life.gas))} of ordinary cooking, "
        "against your usual {in_ordinary_days(typical)}. "
        if is_short {
          "Were there guests that you didn't log? If not, have the hose and regulator checked for "
          "leaks, and ask for the next refill to be weighed at the door."
          if is_latest { " The forecast allows for the next being as short." }
        } else {
          "A trip or a changeover may be missing from the diary, so the forecast leaves it out."
        }
      </p>
    </div>
  </div>
}
