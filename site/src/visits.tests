// What page tests share. Today is day 0 of the fixtures, unless a file sets its own clock.
import clock { FakeClock }
import json
import test_tabs { BrowserTab, css, open_tab }
import ./rules/diary { Diary }
import ./rules/fixtures { history, log_of, on }
import ./rules/logbook { Event }
import ./rules/settings { Owned, Settings }
import ./rules/spells { Spell }

// A clock that starts at nine in the morning, UTC.
pub fn clock_on(date: Str) -> FakeClock { FakeClock { ms: (24h * on(date) + 9h).ms() } }

// The fixtures' history, with its last changeover `age` days ago, and then `more`.
pub fn household(
  age: Int,
  more: List<(Event, Int)> = [],
  plans: List<Spell> = [],
  chosen: Settings = Settings {},
) -> Diary {
  earlier = history.map(((event, offset)) => (event, offset - age))
  Diary { settings: chosen, log: log_of(earlier + more), spells: plans }
}

pub fn open_with(book: Diary, address: Str = "/") -> BrowserTab {
  tab = open_tab(address)
  save_elsewhere(tab, book)
  tab
}

// Saves as another tab would. One that's frozen, or that Back returns to, doesn't hear of it.
pub fn save_elsewhere(tab: BrowserTab, book: Diary, is_heard: Bool = true) {
  tab.store(:unsent, "gas-diary", json.fill(`{"diary": ?}`, book), is_heard: is_heard)
}

pub const owned_label = "How many cylinders do you own?"

// A field that's left out here keeps what the page starts it with.
pub fn fill_first_screen(
  tab: BrowserTab,
  connected: Str,
  spare: Str? = none,
  booked: Str? = none,
  owned: Owned? = none,
) {
  tab.type("When did you connect the cylinder you're using?", connected)
  if owned is some(chosen) { tab.type(owned_label, chosen.label) }
  if spare is some(arrived) {
    tab.click("We have a full spare")
    tab.type("When did the spare arrive?", arrived)
  }

  if booked is some(date) { tab.type("When did you last book? (optional)", date) }
}

pub fn started_with(
  connected: Str,
  spare: Str? = none,
  booked: Str? = none,
  owned: Owned? = none,
) -> BrowserTab {
  tab = open_tab("/")
  fill_first_screen(tab, connected, spare: spare, booked: booked, owned: owned)
  tab.click("Start the diary")
  tab
}

pub fn log(tab: BrowserTab, button: Str, date: Str) {
  tab.click(button)
  tab.type("Date", date)
  tab.click("Save")
}

// The texts of the elements that match, with a bar between them.
pub fn text_of(tab: BrowserTab, selector: Str) -> Text { tab.texts(css(selector)).join(" | ") }

pub fn change_setting(tab: BrowserTab, label: Str, value: Str) {
  tab.click("Settings")
  tab.type(label, value)
  tab.click("Save settings")
  tab.click(css("nav a", text: "Today"))
}

pub fn backup_from(tab: BrowserTab) -> Text {
  tab.click("Settings")
  tab.click("Download a backup")
  tab.downloads()[0].text()
}

pub fn choose_backup(tab: BrowserTab, backup: Str) {
  tab.add_file("backup.json", "application/json", backup.bytes)
  tab.type(css("input[type=file]"), "backup.json")
}

pub fn restored_from(backup: Str) -> BrowserTab {
  phone = open_tab("/", browser: "phone")
  choose_backup(phone, backup)
  phone
}
