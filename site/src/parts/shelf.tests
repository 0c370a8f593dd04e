import test_tabs { css }
import ../rules/diary { Diary }
import ../rules/fixtures { log_of }
import ../rules/settings { Owned, Settings }
import ../visits { household, open_with, text_of }

with test_tabs

test "each cylinder in the house is full, connected or empty" {
  tab = open_with(household(40, more: [(:delivered, -20), (:delivered, -15), (:changed, -10)]))
  expect text_of(tab, ".shelf li")
    == "Empty No. 4 since 19 Feb | Connected No. 5 since 19 Feb | Full No. 6 since 14 Feb"
}

test "a delivery takes the empty cylinders away" {
  tab = open_with(household(30, more: [(:ran_out, -1), (:booked, -1)]))
  expect text_of(tab, ".shelf li")
    == "Empty No. 3 since 30 Jan | Empty No. 4 since 28 Feb | On order since 28 Feb"
  tab.click("Delivered")
  tab.click("Save")
  expect text_of(tab, ".shelf li") == "Full No. 5 since 1 Mar"
}

test "each cylinder is drawn with the gas that's in it" {
  tab = open_with(household(10, more: [(:delivered, 0)]))
  expect tab.attribute(css(".shelf li:nth-child(1) .typical"), "height") == "85"
  expect tab.attribute(css(".shelf li:nth-child(2) .typical"), "height") == "130"
}

test "with two owned, a delivery takes only the older empty, and one on order is extra" {
  tab = open_with(household(30, more: [(:ran_out, -1), (:booked, -1)], chosen: Settings {
    owned: :two,
  }))

  expect text_of(tab, ".shelf li")
    == "Empty No. 3 since 30 Jan | Empty No. 4 since 28 Feb | On order since 28 Feb"
  tab.click("Delivered")
  tab.click("Save")
  expect text_of(tab, ".shelf li") == "Empty No. 4 since 28 Feb | Full No. 5 since 1 Mar"
}

test "with nothing logged, all that the family owns are empty" {
  (owned, shown) = each((Owned.one, "Empty"), (Owned.two, "Empty | Empty"))
  tab = open_with(Diary { settings: Settings { owned }, log: log_of([]), spells: [] })
  expect text_of(tab, ".shelf li") == shown
}
