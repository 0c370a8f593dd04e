// The screen that answers the two questions: when will the gas run out, and when should we book?
import ../parts/booking_card { BookingCard }
import ../parts/flame_card { FlameCard }
import ../parts/log_buttons { LogButtons }
import ../parts/shelf { Shelf }
import ../parts/timeline { Timeline }
import ../parts/warnings { TodaysWarnings }
import ../rules/diary { Diary }
import ../rules/outlook { Outlook }
import ../today

pub view Home(book: Diary, ahead: Outlook) {
  <h1 class="sr-only">"Today"</h1>
  <div class="answers">
    <FlameCard ahead={ahead} size={book.settings.size}/>
    <BookingCard book={book} ahead={ahead}/>
  </div>
  <TodaysWarnings book={book} ahead={ahead}/>
  <LogButtons day={today.day}/>
  <div class="pictures">
    <Timeline book={book} ahead={ahead}/>
    <Shelf ahead={ahead}/>
  </div>
}
