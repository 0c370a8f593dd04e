// The family's settings, and its backups.
import widgets/dialog
import ../parts/backup { RestoreButton }
import ../parts/fields { OwnedField, WaitingFields }
import ../parts/reply { ReplyLine }
import ../rules/diary { Diary }
import ../rules/settings { CylinderSize, DayOff, Settings }
import ../store { Reply }

pub view Preferences(book: Diary) {
  var outcome: Reply? = none

  <h1 class="sr-only">"Settings"</h1>
  <div class="preferences">
    <div class="stack">
      // The key starts the form over when another tab or a backup changes the settings.
      <SettingsForm key={book.settings} saved={book.settings} outcome={edit @outcome}/>
      <ReplyLine id="settings-reply" shown={@outcome}/>
    </div>
    if not store.is_example { <Safekeeping book={book}/> }
  </div>
}

view SettingsForm(saved: Settings, edit outcome: Reply?) {
  var chosen = saved

  fn save() {
    store.set_settings(@chosen)
    @outcome = store.after_saving("Your settings are saved.")
  }

  <form class="panel stack" on.submit={save()} on.input={@outcome = none}>
    <h2>"Booking"</h2>
    <WaitingFields length={edit @chosen.waiting_days} from={edit @chosen.waiting_from}/>
    <div class="field-pair">
      <label>
        "Days to spare" <input inputmode="numeric" required value={edit @chosen.margin_days}/>
      </label>
      <label>
        "Days a delivery takes"
        <input inputmode="numeric" required value={edit @chosen.guessed_delay}/>
      </label>
      <small class="muted">
        "The refill is planned to come with this many days to spare. Your guess at the delivery "
        "counts until three have been timed."
        if @chosen.owned is not :not_said {
          " The days to spare can't bring a booking before the first day that your next empty and "
          "the waiting period allow."
        }
      </small>
    </div>
    <DayOffField day_off={edit @chosen.day_off}/>
    <h2>"Cylinders"</h2>
    <OwnedField owned={edit @chosen.owned}/>
    <div class="field-pair">
      <label>
        "Days one lasts" <input inputmode="numeric" required value={edit @chosen.guessed_life}/>
      </label>
      <label>
        "Size"
        <select value={edit @chosen.size}>
          for size in CylinderSize.all { <option value={size.name}>{size.label}</option> }
        </select>
      </label>
      <small class="muted">
        "Your guess counts until a cylinder is finished. The size only turns days into grams."
      </small>
    </div>
    <button class="primary">"Save settings"</button>
  </form>
}

view DayOffField(edit day_off: DayOff) {
  label = "Which day of the week is the dealer shut?"

  <label>
    {label}
    <select aria-label={label} value={edit @day_off}>
      for choice in DayOff.all { <option value={choice.name}>{choice.label}</option> }
    </select>
    <small>"The booking date is never that day."</small>
  </label>
}

view Safekeeping(book: Diary) {
  action erase() {
    skip if running

    is_sure = await dialog.confirm(
      "Erase your diary?",
      detail: "Only a backup can bring it back.",
      accept: "Erase",
      is_destructive: true,
    )
    if is_sure { store.replace_with(none) }
  }

  <section class="panel stack">
    <h2>"Keeping it safe"</h2>
    <p>
      "Your diary is only in this browser, and clearing the browser's data erases it. "
      "A backup is a small file, which can also move the diary to another phone."
    </p>
    <div class="row">
      <button on.click={backup.download(store.newest() else book)}>"Download a backup"</button>
      <RestoreButton/>
    </div>
    <div><button class="link danger" on.click={erase()}>"Erase the diary"</button></div>
  </section>
}
