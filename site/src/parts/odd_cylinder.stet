import icons { Icon }
import ../rules/history { Life }
import ../rules/spells { in_ordinary_days }
import ../today
import ../words

// Points out a cylinder that was short-lived or too long-lived, and draws nothing for any other.
// While a leak may be shortening the `typical` life, that's in doubt, and isn't called usual.
pub view OddCylinder(life: Life, typical: Int, is_latest: Bool = false, is_in_doubt: Bool = false) {
  until = life.until else return

  is_short = life.is_short_lived()

  if not is_short and life.verdict is not some(:long) { return }

  is_counted = life.is_short_but_counted()

  <div class="odd-cylinder callout tone-busy">
    <Icon name={icons.search}/>
    <div>
      <strong>
        "No. {life.number} ({words.dates(life.since, until, today.day)}) "
        if is_short { "was unusually short-lived." } else { "lasted surprisingly long." }
      </strong>
      <p>
        "It gave {words.day_count(in_ordinary_days(life.gas))} of ordinary cooking, "
        if is_counted and life.fell_short_of is some(middle) {
          "against {in_ordinary_days(middle)} for the middle one of those before it. "
        } else if is_in_doubt {
          "against the {in_ordinary_days(typical)} that the forecast goes by. "
        } else {
          "against your usual {in_ordinary_days(typical)}. "
        }
        if is_short {
          "Were there guests that you didn't log? If not, have the hose and regulator checked for "
          "leaks, and ask for the next refill to be weighed at the door."
          if is_counted {
            " The forecast counts it."
          } else if is_latest {
            " The forecast allows for the next being as short."
          }
        } else {
          "A trip or a changeover may be missing from the diary, so the forecast leaves it out."
        }
      </p>
    </div>
  </div>
}
