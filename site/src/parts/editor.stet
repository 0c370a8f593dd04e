// The dialog in which an entry or a spell is added, corrected or deleted.
import time
import widgets/dialog
import ../rules/days { Day }
import ../rules/diary { Change, Diary, Refusal }
import ../rules/logbook { Entry }
import ../rules/spells { Spell }
import ../store
import ../today
import ../words
import ./fields { DateField, day_in }
import ./hints
import ./topics { Topic, TopicIcon }

// What a form starts with. If `is_saved`, it's in the diary already and is being corrected.
type Draft = entry(Entry, is_saved: Bool) | spell(Spell, is_saved: Bool)

var draft: Draft? = none
var problem: Text? = none
pub live is_open = @draft is not none

fn show(next: Draft?) { (@draft, @problem) = (next, none) }

pub fn add(topic: Topic, day: Day) {
  show(match topic {
    :event(event) => Draft.entry(Entry { day, event }, false)
    :spell(kind) => Draft.spell(Spell { kind, first: day, last: day }, false)
  })
}

pub fn correct_entry(entry: Entry) { show(Draft.entry(entry, true)) }

pub fn correct_spell(spell: Spell) { show(Draft.spell(spell, true)) }

fn delete_draft() {
  open = @draft else return
  match open {
    :entry(entry, _) => submit(:entry(entry, none), "Deleted: {describe_entry(entry)}")
    :spell(spell, _) => submit(:spell(spell, none), "Deleted: {describe_spell(spell)}")
  }
}

fn describe_entry(entry: Entry) -> Text {
  "{topics.label(:event(entry.event))}, {words.date(entry.day, today.day)}"
}

fn describe_spell(spell: Spell) -> Text {
  "{topics.label(:spell(spell.kind))}, {words.dates(spell.first, spell.last, today.day)}"
}

fn submit(change: Change, announcement: Str) {
  store.make(change, announcement) catch refusal {
    @problem = explain(refusal)
    return
  }

  show(none)
}

table explain(refusal: Refusal) -> Str {
  :in_the_future     => "That day hasn't come yet."
  :already_logged    => "That's in the diary already."
  :nothing_connected => "No cylinder was connected then, so none could run out."
  :changed_since     => "Another tab has changed or deleted this. Cancel, and look at it again."
  :upsets_spares     => "That would change your spares, as it passes a delivery or another changeover. Correct that entry first."
}

pub view Editor(book: Diary) {
  // Another tab may have erased the last diary while a form was open.
  task start_closed { show(none) }

  match @draft {
    some(:entry(entry, is_saved)) => <EntryForm book={book} start={entry} is_saved={is_saved}/>
    some(:spell(spell, is_saved)) => <SpellForm start={spell} is_saved={is_saved}/>
    none => {}
  }
}

view EntryForm(book: Diary, start: Entry, is_saved: Bool) {
  var date: time.Date? = days.to_date(start.day)
  var note = start.note
  live before: Entry? = if is_saved { start } else { none }
  live after = day_in(@date).map(day => Entry { ..start, day, note: @note.trim() })

  fn save() {
    entry = @after else return
    submit(:entry(@before, entry), "Saved: {describe_entry(entry)}")
  }

  <Frame topic={:event(start.event)} can_delete={is_saved} on.save={save()}>
    <DateField label="Date" date={edit @date} latest={today.day}/>
    if @after is some(entry) and hints.about(entry, @before, book, today.day) is some(hint) {
      <p class="alert hint">{hint}</p>
    }
    <label>"Note (optional)" <input maxlength="120" value={edit @note}/></label>
  </Frame>
}

view SpellForm(start: Spell, is_saved: Bool) {
  var first: time.Date? = days.to_date(start.first)
  var last: time.Date? = if start.last > start.first { days.to_date(start.last) } else { none }
  var note = start.note

  fn save() {
    first_day = day_in(@first) else return
    last_day = day_in(@last) else first_day
    if last_day < first_day {
      @problem = "The last day can't be before the first."
      return
    }

    spell = Spell { kind: start.kind, first: first_day, last: last_day, note: @note.trim() }
    submit(:spell(if is_saved { start } else { none }, spell), "Saved: {describe_spell(spell)}")
  }

  <Frame topic={:spell(start.kind)} can_delete={is_saved} on.save={save()}>
    <div class="field-pair">
      <DateField label="First day" date={edit @first}/>
      <DateField label="Last day" date={edit @last} is_required={false}/>
      <small class="muted">
        "For one day, leave the last blank. Days to come move the forecast too."
      </small>
    </div>
    <label>"Note (optional)" <input maxlength="120" value={edit @note}/></label>
  </Frame>
}

// A stray tap outside doesn't close it, since that would lose what was typed.
view Frame(topic: Topic, can_delete: Bool, children: view(), on.save) {
  <dialog.AlertDialog role="dialog" aria-label={topics.label(topic)} on.close={show(none)}>
    <form class="stack" on.submit={on.save()} on.input={@problem = none}>
      <header class="editor-title">
        <TopicIcon topic={topic}/>
        <hgroup><h2>{topics.label(topic)}</h2><p>{topics.meaning(topic)}</p></hgroup>
      </header>
      children()
      if @problem is some(message) { <p class="alert danger" role="alert">{message}</p> }
      <footer>
        if can_delete {
          <button type="button" class="ghost danger delete" on.click={delete_draft()}>
            "Delete"
          </button>
        }
        <button type="button" on.click={show(none)}>"Cancel"</button>
        <button class="primary">"Save"</button>
      </footer>
    </form>
  </dialog.AlertDialog>
}
