// What page tests share. Today is day 0 of the fixtures, unless a file sets its own clock.
import clock { FakeClock }
import json
import test_tabs { BrowserTab, css, open_tab }
import ./rules/diary { Diary }
import ./rules/fixtures { history, log_of, on }
import ./rules/logbook { Event }
import ./rules/settings { Settings }
import ./rules/spells { Spell }

// A clock that starts at nine in the morning, UTC.
pub fn clock_on(date: Str) -> FakeClock { FakeClock { ms: (24h * on(date) + 9h).ms() } }

// The fixtures' history, with its last changeover `age` days ago, and then `more`.
pub fn household(
  age: Int,
  more: List<(Event, Int)> = [],
  plans: List<Spell> = [],
  chosen: Settings = Settings {},
) -> Diary {
  earlier = history.map(((event, offset)) => (event, offset - age))
  Diary { settings: chosen, log: log_of(earlier + more), spells: plans }
}

pub fn open_with(book: Diary, address: Str = "/") -> BrowserTab {
  tab = open_tab(address)
  tab.store(:unsent, "gas-diary", json.fill(`{"diary": ?}`, book))
  tab
}

// The texts of the elements that match, with a bar between them.
pub fn text_of(tab: BrowserTab, selector: Str) -> Text { tab.texts(css(selector)).join(" | ") }

pub fn change_setting(tab: BrowserTab, label: Str, value: Str) {
  tab.click("Settings")
  tab.type(label, value)
  tab.click("Save settings")
  tab.click(css("nav a", text: "Today"))
}

pub fn backup_from(tab: BrowserTab) -> Text {
  tab.click("Settings")
  tab.click("Download a backup")
  tab.downloads()[0].text()
}

pub fn restored_from(backup: Str) -> BrowserTab {
  phone = open_tab("/", browser: "phone")
  phone.add_file("backup.json", "application/json", backup.bytes)
  phone.type(css("input[type=file]"), "backup.json")
  phone
}
