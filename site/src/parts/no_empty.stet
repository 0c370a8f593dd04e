// Warnings that the dealer had, or may have, no empty cylinder to take away.
import icons { Icon }
import ../rules/outlook { Outlook }
import ../today
import ../words

pub view UnexchangedNotice(ahead: Outlook) {
  day = ahead.kitchen.unexchanged else return

  <div class="unexchanged callout tone-busy" role="status">
    <Icon name={icons.truck}/>
    <div>
      <strong>"There was no empty for the delivery on {words.date(day, today.day)}."</strong>
      <p>"So it adds no cylinder. Is a changeover missing, or is a date wrong?"</p>
    </div>
  </div>
}

pub view TooSoonWarning(ahead: Outlook) {
  empty = ahead.next_empty else return

  if not ahead.is_booked_too_soon { return }

  <div class="too-soon callout tone-gap" role="status">
    <Icon name={icons.triangle_alert}/>
    <div>
      <strong>"You may have no empty to hand over."</strong>
      <p>
        "The refill may come on {words.date(ahead.arrival.usual, today.day)}, and you'll most "
        "likely have no empty until {words.date(empty.day, today.day)}. Ask the dealer to bring it later."
      </p>
    </div>
  </div>
}
