import test_tabs { css, open_tab }

import ./examples { Example }
import ./gestures { enter, measure_again }
import ./labels { minutes_since }
import ./reading_back { line, lines, table_rows }

with test_tabs

const minutes_column = "#earlier td:first-child"
const readings_column = "#earlier td:nth-child(2)"
const bands_column = "#earlier td:nth-child(5)"

test "earlier readings are listed oldest first, in either unit, and outlast a reload" {
  tab = open_tab("/")
  expect tab.count(css("#earlier")) == 0
  measure_again(tab, 26, "40.015")
  expect table_rows(tab, "#earlier")
    == ["26 | 40.028 | 50 ± 10 | 24 ± 1 | 40.0085 to 40.0230 | Strike out"]
  measure_again(tab, 5, "40.014")
  tab.reload()
  expect table_rows(tab, "#earlier") == [
    "31 | 40.028 | 50 ± 10 | 24 ± 1 | 40.0085 to 40.0230 | Strike out",
    "5 | 40.015 | 26.6 ± 1.7 | 24 ± 1 | 40.0111 to 40.0164 | Strike out",
  ]
  tab.click("Inches")
  expect table_rows(tab, "#earlier")[0]
    == "31 | 1.57591 | 122 ± 18 | 75.2 ± 1.8 | 1.57514 to 1.57571 | Strike out"
}

test "striking out the reading that disagrees brings back the cut, as one step to undo" {
  tab = open_tab("/")
  measure_again(tab, 26, "40.515")
  tab.click("Strike out reading 1")
  expect line(tab, ".conclusion").starts_with("Cut now. Turn 0.504 mm off the diameter.")
  expect tab.count(css("#earlier")) == 0
  tab.click("Undo")
  expect line(tab, ".headline") == "The readings disagree."
}

test "an earlier band follows the part's material, and not the micrometer's" {
  tab = open_tab("/")
  measure_again(tab, 26, "40.015")
  tab.type("Part material", "Invar")
  expect line(tab, bands_column) == "40.0260 to 40.0305"
  expect line(tab, ".instruction").starts_with("Two of the bands are 0.0079 mm apart.")
  tab.click("Undo")
  tab.type("Micrometer material", "Invar")
  expect line(tab, bands_column) == "40.0085 to 40.0230"
}

test "any example clears the earlier readings" {
  set_time_limit(120s)
  tab = open_tab("/")
  measure_again(tab, 26, "40.015")
  tab.click(each(Example.all).title)
  expect tab.count(css("#earlier")) == 0
}

test "with eight earlier readings, she has to strike one out, even if another tab took the eighth" {
  set_time_limit(120s)
  (tab, other) = (open_tab("/"), open_tab("/"))
  for _ in 0..7 { measure_again(tab, 1, "40.026") }
  tab.click("Measure again")
  measure_again(other, 1, "40.023")
  expect other.is_disabled("Measure again")
  tab.type(minutes_since, "10")
  enter(tab, "New reading (mm)", "40.019")
  expect tab.is_disabled("Confirm") and line(tab, "dialog .no-room").contains("Strike one out")
  other.click("Strike out reading 3")
  expect other.is_enabled("Measure again") and other.count(css(".no-room")) == 0
  tab.click("Confirm")
  expect line(other, minutes_column) == "18 17 15 14 13 12 11 10"
}

test "a tab that was frozen doesn't strike out a reading that it hasn't shown" {
  (frozen, other) = (open_tab("/"), open_tab("/", browser: "other"))
  for tab in [frozen, other] {
    measure_again(tab, 10, "40.021")
    measure_again(tab, 10, "40.018")
  }

  other.click("Strike out reading 1")
  frozen.store(:local, "sheet", other.stored(:local, "sheet"), is_heard: false)
  frozen.click("Strike out reading 1")
  expect lines(frozen, readings_column) == ["40.021"]
}
