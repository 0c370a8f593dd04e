// The screen that answers the two questions: when will the gas run out, and when should we book?
import ../parts/booking_card { BookingCard, GapWarning, MissedRefillWarning }
import ../parts/flame_card { FlameCard }
import ../parts/log_buttons { LogButtons }
import ../parts/no_empty { TooSoonWarning, UnexchangedNotice }
import ../parts/odd_cylinder { OddCylinder }
import ../parts/shelf { Shelf }
import ../parts/timeline { Timeline }
import ../rules/diary { Diary }
import ../rules/history
import ../rules/outlook { Outlook }
import ../today

pub view Home(book: Diary, ahead: Outlook) {
  <h1 class="sr-only">"Today"</h1>
  <div class="answers">
    <FlameCard ahead={ahead} size={book.settings.size}/>
    <BookingCard book={book} ahead={ahead}/>
  </div>
  <GapWarning ahead={ahead}/>
  <MissedRefillWarning ahead={ahead}/>
  <TooSoonWarning ahead={ahead}/>
  <UnexchangedNotice ahead={ahead}/>
  if history.lives(book, ahead, today.day).last_where(life => life.until is not none)
      is some(last) {
    <OddCylinder life={last} typical={ahead.usage.capacity.typical} is_latest={true}/>
  }
  <LogButtons day={today.day}/>
  <div class="pictures">
    <Timeline book={book} ahead={ahead}/>
    <Shelf ahead={ahead}/>
  </div>
}
