import json
import test_tabs { BrowserTab, open_tab }
import ./visits { household }

with test_tabs

// A tab that's frozen, or that Back returns to, doesn't hear what other tabs have saved.
fn save_unheard(tab: BrowserTab, book: Diary) {
  tab.store(:unsent, "gas-diary", json.encode(Saved { diary: book }), is_heard: false)
}

fn saved_by(tab: BrowserTab) -> Diary? {
  json.try_decode<Saved>(try tab.stored(:unsent, "gas-diary"))?.diary
}

fn start_a_diary(tab: BrowserTab) {
  tab.type("When did you connect the cylinder you're using?", "2027-02-19")
  tab.click("Start the diary")
}

test "a first screen that was left open doesn't start over the diary that's there by now" {
  tab = open_tab("/")
  save_unheard(tab, household(10))
  start_a_diary(tab)
  expect saved_by(tab) == household(10)
  expect tab.is_visible("Another tab has started a diary here, so that one is kept.")
  expect tab.is_visible("19 Mar – 22 Mar")
}
