// Families whose dealer is shut one day a week, worked through by hand. Today is Friday 8 January
// 2027.
import clock { FakeClock }
import json
import test_tabs { css, open_tab }
import ./rules/diary { Diary }
import ./rules/fixtures { diary_of }
import ./rules/logbook { Event }
import ./rules/settings { DayOff, Settings }
import ./visits { backup_from, change_setting, open_with, restored_from }

with Clock = FakeClock { ms: 1_799_398_800_000 }
with test_tabs

const day_off_label = "Which day of the week is the dealer shut?"

// Its gas could end on 23 January, and the dealer is allowed 4 days.
fn family(
  chosen: Settings = Settings {},
  more: List<(Event, Str)> = [],
  trips: List<(Str, Str)> = [],
) -> Diary {
  changeovers = ["2026-08-18", "2026-09-27", "2026-11-06", "2026-12-16"]
  Diary { ..diary_of(changeovers, more: more, trips: trips), settings: chosen }
}

test "the first screen doesn't ask for the day off, and it starts as none" {
  tab = open_tab("/")
  expect not tab.screen().contains(day_off_label)
  tab.type("When did you connect the cylinder you're using?", "2027-01-01")
  tab.click("Start the diary")
  tab.click("Settings")
  expect tab.screen().contains(day_off_label) and tab.value(day_off_label) == "no_day"
}

test "any day off is saved, and alters nothing else in the diary" {
  day_off = each(DayOff.all)
  tab = open_with(family(chosen: Settings { day_off: :tuesday }))
  change_setting(tab, day_off_label, day_off.label)
  tab.reload()
  expect json.try_decode<Diary>(backup_from(tab)) == family(chosen: Settings { day_off })
}

test "a backup keeps the day off" {
  phone = restored_from(backup_from(open_with(family(chosen: Settings { day_off: :sunday }))))
  phone.click("Settings")
  expect phone.value(day_off_label) == "sunday"
}

test "a diary or a backup from before the day off was asked for has none" {
  earlier = `{"settings":{"waiting_days":21,"waiting_from":"delivery","margin_days":2,`
    + `"guessed_life":35,"guessed_delay":4,"size":"kg_14_2","owned":"not_said"},`
    + `"log":{"entries":[{"day":20819,"event":"changed","note":""}]},"spells":[]}`
  saved = open_tab("/")
  saved.store(:unsent, "gas-diary", "\{\"diary\": {earlier}}")
  for tab in [saved, restored_from(earlier)] {
    expect json.try_decode<Diary>(backup_from(tab)) == diary_of(["2027-01-01"])
    expect tab.value(day_off_label) == "no_day"
  }
}
