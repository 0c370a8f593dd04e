import json
import test_tabs { BrowserTab, css, open_tab, wait }
import ./rules/fixtures { entry, spell }
import ./rules/logbook { Entry }
import ./visits { choose_backup, fill_first_screen, household, open_with, save_elsewhere }

with test_tabs

fn saved_by(tab: BrowserTab) -> Diary? {
  json.try_decode<Saved>(try tab.stored(:unsent, "gas-diary"))?.diary
}

fn booked_today() -> Diary {
  var book = household(10)
  book.log.add(Entry { ..entry(:booked, 0), turn: 1 })
  book
}

fn start_a_diary(tab: BrowserTab) {
  fill_first_screen(tab, "2027-02-19")
  tab.click("Start the diary")
}

test "a first screen that was left open doesn't start over the diary that's there by now" {
  tab = open_tab("/")
  save_elsewhere(tab, household(10), is_heard: false)
  start_a_diary(tab)
  expect saved_by(tab) == household(10)
  expect tab.is_visible("Another tab has started a diary here, so that one is kept.")
  expect tab.is_visible("19 Mar – 22 Mar")
}

// Every way of saving that doesn't ask first, and the one way of copying the diary out.
type Errand = start | restore | log | plan | delete | undo | save_settings | download

// Opens a tab in which the errand is about to be done.
fn Errand.prepare(self) -> BrowserTab {
  tab = match self {
    :start | :restore => open_tab("/")
    :log | :plan | :delete | :undo => open_with(household(10), "/?screen=diary")
    :save_settings | :download => open_with(household(10), "/?screen=settings")
  }

  if self is :undo { Errand.log.finish(tab) }
  tab
}

fn Errand.finish(self, tab: BrowserTab) {
  match self {
    :start => start_a_diary(tab)
    :restore => choose_backup(tab, json.encode(household(20)))
    :log => for label in ["Booked", "Save"] { tab.click(label) }
    :plan => for label in ["Guests", "Save"] { tab.click(label) }
    :delete => for target in [css(".entry:first-of-type"), "Delete"] { tab.click(target) }
    :undo => tab.click("Undo")
    :save_settings => {
      tab.type("Days to spare", "5")
      tab.click("Save settings")
    }
    :download => tab.click("Download a backup")
  }
}

test "whatever is done in a tab that missed a save, nothing from that save is lost" {
  errand = each(Errand.all)
  tab = errand.prepare()
  newest = household(7, plans: [spell(:away, 3, 4)])
  save_elsewhere(tab, newest, is_heard: false)
  errand.finish(tab)

  kept = if errand is :download {
    json.try_decode<Diary>(tab.downloads()[0].text())
  } else {
    saved_by(tab)
  }

  expect kept is some(book)
    and newest.log.entries.all(entry => book.log.entries.has(entry))
    and book.spells.has(newest.spells[0])
}

test "a tab that missed a save shows it as soon as it's looked at" {
  address = each("/", "/?screen=diary", "/?screen=usage", "/?screen=settings")
  tab = open_with(household(10), address)
  tab.hide()
  save_elsewhere(tab, household(7, chosen: Settings { waiting_days: 30 }), is_heard: false)
  tab.show()
  expect tab.screen() == open_tab(address).screen()
}

test "a change that the browser had no room for is still there to back up" {
  tab = open_with(household(10), "/?screen=diary")
  tab.set_storage_full(true)
  Errand.log.finish(tab)
  tab.hide()
  tab.show()
  tab.click("Settings")
  Errand.download.finish(tab)
  expect json.try_decode<Diary>(tab.downloads()[0].text()) == booked_today()
}

test "a diary can be started over one that can't be read, whose text is kept" {
  tab = open_tab("/")
  tab.store(:unsent, "gas-diary", `{"diary": 3}`)
  start_a_diary(tab)
  expect saved_by(tab) is not none and tab.stored(:unsent, "gas-diary.unread") == `{"diary": 3}`
}

test "an entry that the browser had no room for isn't called saved" {
  tab = open_with(household(10))
  tab.set_storage_full(true)
  Errand.log.finish(tab)
  expect not tab.is_visible("Saved: Booked, 1 Mar")

  tab.set_storage_full(false)
  Errand.plan.finish(tab)
  expect tab.is_visible("Saved: Guests, 1 Mar") and tab.count(css(".unsaved")) == 0
  expect saved_by(tab) == Diary { ..booked_today(), spells: [spell(:guests, 0, 0)] }
}

test "whatever is saved, the page says that it worked only if it did, and warns until it does" {
  errand = each(Errand.all.filter(it => it is not :download))
  is_full = each(false, true)
  tab = errand.prepare()
  tab.set_storage_full(is_full)
  errand.finish(tab)

  reassurances = ["Saved:", "Deleted:", "are saved", "is restored"]
  is_reassured = reassurances.any(words => tab.screen().contains(words))
  is_announced = errand is not :start | :undo
  expect is_reassured == (is_announced and not is_full)
  expect tab.is_visible("That change couldn't be saved.") == (is_announced and is_full)

  wait(1m)
  expect tab.count(css(".unsaved")) == if is_full { 1 } else { 0 }
}
