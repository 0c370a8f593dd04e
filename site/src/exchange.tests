// Families that have said how many cylinders they own, worked through by hand. Today is 8 January
// 2027.
import clock { FakeClock }
import json
import test_tabs { BrowserTab, css, open_tab }
import ./rules/diary { Diary }
import ./rules/fixtures { diary_of }
import ./rules/logbook { Event }
import ./rules/settings { Owned, Settings }
import ./visits { open_with, text_of }

with Clock = FakeClock { ms: 1_799_398_800_000 }
with test_tabs

const owned_label = "How many cylinders do you own?"
const connected_label = "When did you connect the cylinder you're using?"

fn owning(owned: Owned, book: Diary) -> Diary {
  Diary { ..book, settings: Settings { ..book.settings, owned } }
}

// Its flame should die from 26 to 29 January, and most likely on the 28th.
fn monthly(owned: Owned, more: List<(Event, Str)> = []) -> Diary {
  owning(owned, diary_of(["2026-09-30", "2026-10-30", "2026-11-29", "2026-12-29"], more: more))
}

fn change_setting(tab: BrowserTab, label: Str, value: Str) {
  tab.click("Settings")
  tab.type(label, value)
  tab.click("Save settings")
  tab.click(css("nav a", text: "Today"))
}

fn backup_from(tab: BrowserTab) -> Text {
  tab.click("Settings")
  tab.click("Download a backup")
  tab.downloads()[0].text()
}

fn start_with_two() -> BrowserTab {
  tab = open_tab("/")
  tab.type(connected_label, "2027-01-01")
  tab.type(owned_label, "Two")
  tab.click("Start the diary")
  tab
}

fn restored_from(backup: Str) -> BrowserTab {
  phone = open_tab("/", browser: "phone")
  phone.add_file("backup.json", "application/json", backup.bytes)
  phone.type(css("input[type=file]"), "backup.json")
  phone
}

test "the number owned starts as not said, and changing it alters no entry" {
  expect open_tab("/").value(owned_label) == "not_said"

  book = monthly(:not_said, more: [(:delivered, "2027-01-02"), (:delivered, "2027-01-06")])
  tab = open_with(book)
  owned = each(Owned.one, Owned.two)
  change_setting(tab, owned_label, owned.label)
  tab.reload()
  expect json.try_decode<Diary>(backup_from(tab)) == owning(owned, book)
}

test "a backup keeps the number that was given on the first screen" {
  phone = restored_from(backup_from(start_with_two()))
  phone.click("Settings")
  expect phone.value(owned_label) == "two"
}

test "a diary or a backup from before the number was asked for has it as not said" {
  earlier = `{"settings":{"waiting_days":21,"waiting_from":"delivery","margin_days":2,`
    + `"guessed_life":35,"guessed_delay":4,"size":"kg_14_2"},`
    + `"log":{"entries":[{"day":20819,"event":"changed","note":""}]},"spells":[]}`
  saved = open_tab("/")
  saved.store(:unsent, "gas-diary", "\{\"diary\": {earlier}}")
  for tab in [saved, restored_from(earlier)] {
    expect json.try_decode<Diary>(backup_from(tab)) == diary_of(["2027-01-01"])
    expect tab.value(owned_label) == "not_said"
  }
}

test "with one cylinder, the first screen offers no spare, and drops one that was ticked" {
  tab = open_tab("/")
  tab.type(connected_label, "2027-01-01")
  tab.click("We have a full spare")
  tab.type("When did the spare arrive?", each("", "2027-01-05"))
  tab.type(owned_label, "One")
  expect not tab.screen().contains("spare")
  tab.click("Start the diary")
  expect json.try_decode<Diary>(backup_from(tab)) == owning(:one, diary_of(["2027-01-01"]))
}

test "a delivery with no empty is accepted after a warning, and named until a later changeover" {
  tab = open_with(monthly(:two, more: [(:delivered, "2027-01-02")]))
  expect tab.count(css(".unexchanged")) == 0
  tab.click("Delivered")
  tab.type("Date", "2027-01-06")
  expect tab.has_text(css(".hint"), "There was no empty to hand over, so this adds no cylinder.")
  tab.click("Save")
  expect text_of(tab, ".unexchanged strong, .unexchanged p")
    == "There was no empty for the delivery on 6 Jan. | "
      + "So it adds no cylinder. Is a changeover missing, or is a date wrong?"
  expect tab.has_text(css(".reasons"), "With 1 spare,")
  expect tab.has_text(css(".reasons"), "Booking opens on 27 Jan")

  tab.click("Changed over")
  tab.click("Save")
  expect tab.count(css(".unexchanged")) == 0
}
