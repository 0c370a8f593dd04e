// Holds the diary, and keeps it in the browser.
import json { Json }
import storage
import widgets/toasts
import ./rules/diary { Change, Diary }
import ./today

data Saved { diary: Diary? = none }

Saved is Json

live saved = storage.slot("gas-diary", Saved {}, area: :unsent)

// There's none until the family has started one.
pub live current: Diary? = @saved.value.diary
pub live is_unreadable = @saved.is_unreadable

// Counts the times that the whole diary was replaced, so that Undo can't reach into another one.
var edition = 0

pub fn replace_with(next: Diary?) {
  @edition += 1
  @saved.set(Saved { diary: next })
}

// Makes the change, or fails with a Refusal. It's announced with a button that undoes it.
pub fn make(change: Change, announcement: Str) {
  apply(change)
  offer_undo(change, announcement)
}

fn apply(change: Change) {
  day = today.day
  @saved.change(it => if edit it.diary is some(book) { book.apply(change, day) })
}

action offer_undo(change: Change, announcement: Text) {
  restart if running

  made_in = @edition
  if await toasts.show_with_button(announcement, "Undo") and @edition == made_in {
    apply(change.reversed()) catch _ {
      toasts.show("That can't be undone, as the diary has changed since.", kind: :error)
    }
  }
}
