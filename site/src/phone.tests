// Forms on a small touch screen, where a message could lie over them. Today is 8 January 2027.
import clock { FakeClock }
import json
import test_tabs { BrowserTab, css, open_blank_tab, wait }
import ./rules/fixtures { diary_of }
import ./visits { text_of }

with Clock = FakeClock { ms: 1_799_398_800_000 }
with test_tabs

fn open_on_a_phone(width: Int, height: Int) -> BrowserTab {
  book = diary_of(["2026-09-12", "2026-10-12", "2026-11-11", "2026-12-11"])
  tab = open_blank_tab()
  tab.add_touch_screen()
  tab.resize(width, height)
  tab.visit("/")
  tab.store(:unsent, "gas-diary", json.fill(`{"diary": ?}`, book))
  tab
}

// A second press in the same place is ignored, if it comes at once.
fn tap(tab: BrowserTab, targets: [Text]) {
  for target in targets {
    tab.tap(target)
    wait(700ms)
  }
}

test "Save can be tapped straight after another entry was saved" {
  (width, height) = each((360, 640), (375, 667))
  tab = open_on_a_phone(width, height)
  tap(tab, ["Changed over", "Save", "Delivered"])

  // A finger lands on whatever is on top, and doesn't wait for it to go.
  save = tab.bounding_box("Save")
  tab.finger_down("Save", save.width / 2.0, save.height / 2.0)
  tab.finger_up()
  expect tab.count(css("dialog")) == 0

  tab.tap(css("nav a", text: "Diary"))
  expect text_of(tab, ".entry b").starts_with("Changed over | Delivered | Changed over")
  expect tab.count(css(".entry")) == 6
}
