// Holds the diary, and keeps it in the browser.
import browser
import json { Json }
import router
import storage
import tab
import widgets/toasts
import ./rules/diary { Change, Diary, Refusal, Step }
import ./rules/example
import ./rules/settings { Settings }
import ./today

data Saved { diary: Diary? = none }

Saved is Json

live saved = storage.slot("gas-diary", Saved {}, area: :unsent, shows_notice: false)

// While the example is open, changes go to it and nothing is saved.
var example_diary: Diary? = none
pub live is_example = @example_diary is not none

// There's none until the family has started one.
pub live current: Diary? = if @is_example { @example_diary } else { @saved.value.diary }
pub live has_own_diary = @saved.value.diary is not none
pub live is_unreadable = @saved.is_unreadable

// The browser refused the latest save, so what's shown lasts only until the page is closed.
pub live is_unsaved = @saved.has_failed and not @is_example

// What the family is told of something that it has just done.
pub data Reply { text: Text, is_error: Bool }

// It's the `news`, unless the save that has just been made failed.
pub fn after_saving(news: Str) -> Reply {
  if @is_unsaved {
    return Reply { text: "That change couldn't be saved.", is_error: true }
  }

  Reply { text: news, is_error: false }
}

pub fn announce(news: Str) {
  reply = after_saving(news)
  toasts.show(reply.text, kind: if reply.is_error { :error } else { :success })
}

// A tab that's frozen, or that Back returns to, doesn't hear what other tabs have saved.
task catch_up {
  run while tab.visible

  @saved.read_again()
}

pub fn newest() -> Diary? {
  @saved.read_again()
  @current
}

// Saves the family's first diary, and opens Today. If there turns out to be one already, it says so
// and returns false.
pub fn start(book: Diary) -> Bool {
  is_first = @saved.change(it => {
    if it.diary is not none { return false }
    it.diary = book
    true
  })

  if not is_first {
    toasts.show("Another tab has started a diary here, so that one is kept.", kind: :warning)
  }

  open_today()
  is_first
}

// On a phone the first screen ends far down the page, and Today would open just as far down.
fn open_today() {
  router.replace("/")
  window.scroll_to(top: 0)
}

// This loses whatever is saved, so ask first.
pub fn replace_with(take next: Diary?) {
  leave_example()
  @saved.set(Saved { diary: next })
}

pub fn open_example() {
  offer_undo.stop()
  @example_diary = example.diary_on(today.day)
  open_today()
}

pub fn leave_example() {
  offer_undo.stop()
  @example_diary = none
}

// Changes the example if that's open, and otherwise the newest saved diary. There's none if another
// tab has erased it.
fn change_current<R: Owned, E>(change: pure fn(edit Diary?) -> R fails E) -> R fails E {
  if @is_example { change(edit @example_diary) } else { @saved.change(it => change(edit it.diary)) }
}

pub fn set_settings(chosen: Settings) {
  change_current(found => if edit found is some(book) { book.settings = chosen })
}

// Makes the change, or fails with a Refusal. It's announced with a button that undoes it.
pub fn make(change: Change, announcement: Str) {
  day = today.day
  step = change_current(found => {
    edit book = found else fail Refusal.changed_since
    book.apply(change, day)
  })

  offer_undo(step, after_saving(announcement).text)
}

fn undo(step: Step) {
  change_current(found => {
    edit book = found else fail Refusal.changed_since
    book.undo(step)
  })
}

// It's stopped when this tab opens another diary, which has nothing to undo.
action offer_undo(step: Step, announcement: Text) {
  restart if running

  if await toasts.show_with_button(announcement, "Undo") {
    undo(step) catch _ {
      toasts.show("That can't be undone, as the diary has changed since.", kind: :error)
    }
  }
}
