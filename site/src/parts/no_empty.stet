// Warnings that the dealer had, or may have, no empty cylinder to take away.
import icons { Icon }
import ../rules/outlook { Outlook }
import ../today
import ../words

pub view UnexchangedNotice(ahead: Outlook) {
  day = ahead.kitchen.unexchanged else return

  <div class="unexchanged callout tone-busy" role="status">
    <Icon name={icons.truck}/>
    <div>
      <strong>"There was no empty for the delivery on {words.date(day, today.day)}."</strong>
      <p>"So it adds no cylinder. Is a changeover missing, or is a date wrong?"</p>
    </div>
  </div>
}
