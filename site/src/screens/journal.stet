// The diary itself, to read back and to correct.
import ../parts/entry_list { EntryList }
import ../rules/diary { Diary }
import ../rules/outlook { Outlook }

pub view Journal(book: Diary, ahead: Outlook) {
  <h1 class="sr-only">"Diary"</h1>
  <EntryList book={book} home={ahead.kitchen}/>
}
