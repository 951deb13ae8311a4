import test_tabs { BrowserTab, open_blank_tab, open_tab }

import ./gestures { Gesture, enter, perform }
import ./labels { part_rate, rate_of }
import ./reading_back { line }

with test_tabs

test "her job, her units and her rates are there when she comes back" {
  tab = open_tab("/")
  tab.click("A bronze bushing")
  enter(tab, "Reading (in)", "1.5051")
  enter(tab, rate_of("the part", per: "°F"), "9.85")
  tab.reload()
  expect line(tab, "#part-growth .equation") == "1.5051 × 9.85 / 1,000,000 × 47 = 0.00070 in"
}

test "Undo brings back the job that an example replaced, even if it was opened twice" {
  tab = open_tab("/")
  enter(tab, "Reading (mm)", "40.031")
  tab.double_click("A bronze bushing")
  tab.click("Undo")
  expect tab.value("Reading (mm)") == "40.031"
  tab.click("Redo")
  expect tab.value("Reading (in)") == "1.5032" and tab.is_disabled("Redo")
}

test "two tabs work on one sheet, and neither undoes the other's change" {
  (first, second) = (open_tab("/"), open_tab("/"))
  enter(first, "Reading (mm)", "40.031")
  first.type(part_rate, "12")
  enter(second, "Part temperature (°C)", "30")
  expect first.is_disabled("Undo")
  first.press("enter")
  expect line(second, "#part-growth .equation").starts_with("40.031 × 12.0 / 1,000,000 × 10 =")
}

test "a verdict that the last digit decides outlasts a switch, a reload and a half-typed number" {
  // The band starts at 40.00259 mm.
  (lower, verdict) = each(("40.0025", "Good as it is."), ("40.0026", "Wait."))
  tab = open_tab("/")
  enter(tab, "Reading (mm)", "40.022")
  enter(tab, "Lower limit (mm)", lower)
  tab.click("Inches")
  tab.type("Lower limit (in)", "1.5")
  tab.reload()
  expect line(tab, ".headline") == verdict
  tab.click("Millimeters")
  expect tab.value("Lower limit (mm)") == lower and line(tab, ".headline") == verdict
}

test "the page still works when nothing can be saved" {
  tab = open_blank_tab()
  tab.set_storage_full(true)
  tab.visit("/")
  enter(tab, "Reading (mm)", "40.022")
  expect line(tab, ".headline") == "Good as it is."
  tab.hide()
  tab.show()
  enter(tab, "Part temperature (°C)", "49")
  expect tab.value("Reading (mm)") == "40.022"
}

test "a tab that was frozen doesn't erase the rate that she has since entered in another" {
  (frozen, other) = (open_tab("/"), open_tab("/", browser: "other"))
  enter(other, rate_of("bronze"), "17")
  frozen.store(:local, "sheet", other.stored(:local, "sheet"), is_heard: false)
  frozen.click("A plug gauge")
  frozen.reload()
  expect frozen.value(rate_of("bronze")) == "17.0"
}

// A tab with a rate to restore and a step to undo, whose sheet another tab has since changed.
fn overtaken_tab(is_heard: Bool) -> BrowserTab {
  tab = open_tab("/", browser: "heard {is_heard}")
  enter(tab, rate_of("bronze"), "17")
  saved = tab.stored(:local, "sheet") else panic("nothing was saved")
  tab.store(:local, "sheet", saved.replace("40028000", "40022000"), is_heard: is_heard)
  tab
}

test "any gesture saves the same sheet, whether or not the tab has heard of another's change" {
  set_time_limit(120s)
  gesture = each(Gesture.all)
  (frozen, awake) = (overtaken_tab(false), overtaken_tab(true))
  for tab in [frozen, awake] { perform(tab, gesture) }
  expect frozen.stored(:local, "sheet") == awake.stored(:local, "sheet")
}

test "any key saves the same sheet, whether or not the tab has heard of another's change" {
  key = each("enter", "tab", "up", "down")
  (frozen, awake) = (overtaken_tab(false), overtaken_tab(true))
  for tab in [frozen, awake] {
    tab.type("Part temperature (°C)", "35")
    tab.press(key)
  }

  expect frozen.stored(:local, "sheet") == awake.stored(:local, "sheet")
}

test "a frozen tab catches up when she comes back to it" {
  tab = overtaken_tab(false)
  tab.hide()
  tab.show()
  expect tab.value("Reading (mm)") == "40.022" and tab.is_disabled("Undo")
}
