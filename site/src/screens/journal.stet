// The diary itself, to read back, to fill in and to correct.
import ../parts/entry_list { EntryList }
import ../parts/log_buttons { LogButtons }
import ../parts/month { Month }
import ../rules/diary { Diary }
import ../rules/outlook { Outlook }
import ../today
import ../words

pub view Journal(book: Diary, ahead: Outlook) {
  var chosen = today.day

  // Otherwise a screen that's left open would go on logging on the day that it was opened.
  task return_to_today {
    restart on today.day

    @chosen = today.day
  }

  <h1 class="sr-only">"Diary"</h1>
  <div class="journal">
    <section class="panel">
      <Month book={book} ahead={ahead} chosen={edit @chosen}/>
      <h3 class="eyebrow">"Add to {words.weekday_date(@chosen, today.day)}"</h3>
      <LogButtons day={@chosen}/>
    </section>
    <EntryList book={book} home={ahead.kitchen}/>
  </div>
}
