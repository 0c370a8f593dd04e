// Holds the diary, and keeps it in the browser.
import browser
import json { Json }
import router
import storage
import tab
import widgets/toasts
import ./rules/diary { Change, Diary, Refusal, Step }
import ./rules/example
import ./rules/settings { Settings }
import ./today

data Saved { diary: Diary? = none }

Saved is Json

live saved = storage.slot("gas-diary", Saved {}, area: :unsent, shows_notice: false)

// While the example is open, changes go to it and nothing is saved.
var trial: Diary? = none
pub live is_example = @trial is not none

// There's none until the family has started one.
pub live current: Diary? = if @is_example { @trial } else { @saved.value.diary }
pub live has_own_diary = @saved.value.diary is not none
pub live is_unreadable = @saved.is_unreadable

// The browser refused the latest save, so what's shown lasts only until the page is closed.
pub live is_unsaved = @saved.has_failed and not @is_example

pub const not_saved = "That change couldn't be saved."

// Announces a save that has just been made, unless it failed.
pub fn announce(news: Str) {
  if @is_unsaved { toasts.show(not_saved, kind: :error) } else { toasts.show(news, kind: :success) }
}

// A tab that's frozen, or that Back returns to, doesn't hear what other tabs have saved.
task catch_up {
  run while tab.visible

  @saved.read_again()
}

pub fn newest() -> Diary? {
  @saved.read_again()
  @current
}

// Saves the family's first diary, and opens Today. If there turns out to be one already, it says so
// and returns false.
pub fn start(book: Diary) -> Bool {
  is_first = @saved.change(it => {
    if it.diary is not none { return false }
    it.diary = book
    true
  })

  if not is_first {
    toasts.show("Another tab has started a diary here, so that one is kept.", kind: :warning)
  }

  open_today()
  is_first
}

// On a phone the first screen ends far down the page, and Today would open just as far down.
fn open_today() {
  router.replace("/")
  window.scroll_to(top: 0)
}

// This loses whatever is saved, so ask first.
pub fn replace_with(take next: Diary?) {
  leave_example()
  @saved.set(Saved { diary: next })
}

pub fn open_example() {
  offer_undo.stop()
  @trial = example.diary_on(today.day)
  open_today()
}

pub fn leave_example() {
  offer_undo.stop()
  @trial = none
}

pub fn set_settings(chosen: Settings) {
  if edit @trial is some(book) {
    book.settings = chosen
  } else {
    @saved.change(it => if edit it.diary is some(book) { book.settings = chosen })
  }
}

// Makes the change, or fails with a Refusal. It's announced with a button that undoes it.
pub fn make(change: Change, announcement: Str) {
  step = apply(change)
  offer_undo(step, if @is_unsaved { not_saved } else { announcement })
}

fn apply(change: Change) -> Step {
  day = today.day
  if edit @trial is some(book) { return book.apply(change, day) }
  @saved.change(it => {
    if edit it.diary is some(book) { return book.apply(change, day) }
    fail Refusal.changed_since
  })
}

fn undo(step: Step) {
  if edit @trial is some(book) { return book.undo(step) }
  @saved.change(it => {
    if edit it.diary is some(book) { return book.undo(step) }
    fail Refusal.changed_since
  })
}

// It's stopped when this tab opens another diary, which has nothing to undo.
action offer_undo(step: Step, announcement: Text) {
  restart if running

  if await toasts.show_with_button(announcement, "Undo") {
    undo(step) catch _ {
      toasts.show("That can't be undone, as the diary has changed since.", kind: :error)
    }
  }
}
