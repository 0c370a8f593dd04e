// Saves the diary as a file, and reads it back on this device or another.
import browser
import json
import uploads
import widgets/dialog
import ../rules/days
import ../rules/diary { Diary }
import ../store { Reply }
import ../today
import ./reply { ReplyLine }

// A century of entries is well under this.
const max_backup_bytes = 1_000_000

pub fn download(book: Diary) {
  Files.download(File([json.encode(book)], "gas-diary-{days.to_date(today.day)}.json"))
}

fn read_backup(file: File) -> Diary? {
  if Files.size(file) > max_backup_bytes { return none }
  text = try await Files.read_text(file)
  json.try_decode<Diary>(text)
}

const restored = "Your diary is restored."

pub view RestoreButton() {
  // A backup that has been read, and is waiting for a yes.
  var offered: Diary? = none
  var outcome: Reply? = none

  action open(file: File) {
    skip if running

    @outcome = none
    book = await read_backup(file) else {
      @outcome = Reply {
        text: "That file isn't a Gas Diary backup, so nothing was changed.",
        is_error: true,
      }

      return
    }

    if store.has_own_diary {
      @offered = book
    } else if store.start(book) {
      store.announce(restored)
    }
  }

  <uploads.FileButton
    accept=".json,application/json"
    multiple={false}
    on.files={for file in value { open(file) }}
  >
    "Restore a backup"
  </uploads.FileButton>
  <ReplyLine id="restore-reply" shown={@outcome}/>
  if @offered is some(book) {
    <AskToReplace
      book={book}
      on.answer={
        if value {
          store.replace_with(book)
          @outcome = store.after_saving(restored)
        }
        @offered = none
      }
    />
  }
}

// `dialog.confirm` won't do here, since it withdraws its question after a file has been chosen.
view AskToReplace(book: Diary, on.answer: Bool) {
  count = book.log.entries.size + book.spells.size

  <dialog.AlertDialog class="confirm" aria-label="Replace your diary?" on.close={on.answer(false)}>
    <h2>"Replace your diary?"</h2>
    <p>
      "This backup has {count.with_noun("entry", "entries")}. Anything that isn't in it will be lost."
    </p>
    <div class="confirm-buttons">
      <button type="button" on.click={on.answer(false)}>"Cancel"</button>
      <button type="button" class="danger" on.click={on.answer(true)}>"Replace"</button>
    </div>
  </dialog.AlertDialog>
}
