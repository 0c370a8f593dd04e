// Forms on a small touch screen, where a message could lie over them. Today is 8 January 2027.
import json
import test_tabs { BrowserTab, css, open_blank_tab, open_tab, wait }
import ./rules/diary { Diary }
import ./rules/fixtures { diary_of, until_11_december, until_16_december }
import ./rules/settings { Settings }
import ./visits { choose_backup, clock_on, fill_first_screen, save_elsewhere, text_of }

with Clock = clock_on("2027-01-08")
with test_tabs

fn open_on_a_phone(width: Int, height: Int) -> BrowserTab {
  book = diary_of(until_11_december)
  tab = open_blank_tab()
  tab.add_touch_screen()
  tab.resize(width, height)
  tab.visit("/")
  save_elsewhere(tab, book)
  tab
}

// A second press in the same place is ignored, if it comes at once.
fn tap(tab: BrowserTab, targets: [Text]) {
  for target in targets {
    tab.tap(target)
    wait(700ms)
  }
}

test "Save can be tapped straight after another entry was saved" {
  (width, height) = each((360, 640), (375, 667))
  tab = open_on_a_phone(width, height)
  tap(tab, ["Changed over", "Save", "Delivered"])

  // A finger lands on whatever is on top, and doesn't wait for it to go.
  save = tab.bounding_box("Save")
  tab.finger_down("Save", save.width / 2.0, save.height / 2.0)
  tab.finger_up()
  expect tab.count(css("dialog")) == 0

  tab.tap(css("nav a", text: "Diary"))
  expect text_of(tab, ".entry b").starts_with("Changed over | Delivered | Changed over")
  expect tab.count(css(".entry")) == 6
}

// Each way that a message can come to be on the page together with a form.
type Meeting =
  | next_entry
  | next_spell
  | settings_after_an_entry
  | question_after_an_entry
  | entry_after_settings
  | settings_saved
  | backup_restored
  | backup_refused
  | backup_refused_at_first

// Returns the message, if it's an answer to something that was done beside the form.
fn Meeting.bring_about(self, tab: BrowserTab) -> Text? {
  (today, settings) = (css("nav a", text: "Today"), css("nav a", text: "Settings"))
  refusal = "That file isn't a Gas Diary backup, so nothing was changed."
  match self {
    :next_entry => tap(tab, ["Changed over", "Save", "Delivered"])
    :next_spell => tap(tab, ["Changed over", "Save", "Guests"])
    :settings_after_an_entry => tap(tab, ["Changed over", "Save", settings])
    :question_after_an_entry => tap(tab, ["Changed over", "Save", settings, "Erase the diary"])
    :entry_after_settings => tap(tab, [settings, "Save settings", today, "Booked"])
    :settings_saved => {
      tap(tab, [settings])
      tab.type("Days to spare", "3")
      tap(tab, ["Save settings"])
      return "Your settings are saved."
    }
    :backup_restored => {
      tap(tab, [settings, "Restore a backup"])
      choose_backup(tab, json.encode(diary_of(["2027-01-01"])))
      tap(tab, ["Replace"])
      return "Your diary is restored."
    }
    :backup_refused | :backup_refused_at_first => {
      tap(tab, [settings])
      if self is :backup_refused_at_first { tap(tab, ["Erase the diary", "Erase"]) }
      tap(tab, ["Restore a backup"])
      choose_backup(tab, "[1]")
      return refusal
    }
  }

  none
}

// A form can be scrolled under anything that floats, whatever the window's size. So nothing may.
test "no message floats over any form, and one that answers it is in sight and covers nothing" {
  set_time_limit(240s)
  (width, height) = each((360, 640), (740, 360))
  tab = open_on_a_phone(width, height)
  answer = each(Meeting.all).bring_about(tab)
  expect tab.is_visible(css("form")) and not tab.is_visible(css(".toast"))

  message = tab.bounding_box(css("[role=status] > p", text: answer else return))
  expect message.y >= 0 and message.y + message.height <= F64(height)
  for control in tab.bounding_boxes(css("button, select, label > input")) {
    expect not message.overlaps(control)
  }
}

test "the example opens at the top of Today" {
  tab = open_tab("/")
  tab.resize(390, 800)
  tab.scroll_by(css("form h2"), 0, 200)
  tab.click("Look round an example")
  expect tab.bounding_box(css(".shell")).y == 0
}

// Erasing a diary leaves the first screen at the address of Settings.
test "every way out of the first screen opens Today at its top, from its foot and any address" {
  set_time_limit(120s)
  address = each("/", "/?screen=settings")
  way = each("Start the diary", "Look round an example", "Restore a backup")
  book = diary_of(until_16_december)
  book_owning_one = Diary { ..book, settings: Settings { owned: :one } }

  tab = open_tab(address)
  tab.resize(390, 800)
  has_missed_a_save = each(false, true)
  if has_missed_a_save { save_elsewhere(tab, book, is_heard: false) }

  fill_first_screen(tab, "2027-01-01")
  tab.scroll_by(css("form h2"), 0, 2000)
  expect tab.bounding_box(css(".welcome")).y < 0
  tab.click(way)
  if way == "Restore a backup" { choose_backup(tab, json.encode(book_owning_one)) }
  expect tab.is_visible(css(".flame-card")) and tab.bounding_box(css(".shell")).y == 0
  for card in [".flame-card", ".booking-card"] {
    headline = tab.bounding_box(css("{card} .headline"))
    expect headline.y >= 0 and headline.y + headline.height <= 800
  }
}
