// When a half-typed number counts, and when she calls it off.
import test_tabs { css, open_tab }

import ../gestures { Gesture, enter, measure_again, perform, pull, slide_finger }
import ../labels { entry, graduation_field, rate_of }
import ../reading_back { line }

with test_tabs

test "what's typed counts when she leaves the field, in the units that it was typed in" {
  tab = open_tab("/")
  tab.type("Reading (mm)", "25,4")
  tab.click("Inches")
  expect tab.value("Reading (in)") == "1.0000"
}

test "passing through a converted number doesn't round it" {
  tab = open_tab("/")
  tab.click("Inches")
  tab.press_in("Reading (in)", "enter")
  tab.press("tab")
  tab.click("Millimeters")
  expect tab.value("Reading (mm)") == "40.028"
}

test "Escape drops what's typed" {
  tab = open_tab("/")
  tab.type("Reading (mm)", "41")
  tab.press("escape")
  tab.press("tab")
  expect tab.value("Reading (mm)") == "40.028"
}

test "the arrow keys step from what's typed" {
  tab = open_tab("/")
  tab.type("Reading (mm)", "40.01")
  for key in ["up", "up", "up", "down"] { tab.press(key) }
  expect tab.value("Reading (mm)") == "40.012"
}

test "a half-typed number counts when the mouse drags another" {
  tab = open_tab("/")
  tab.type("Part temperature (°C)", "35")
  pull(tab, "Reading (mm)", 20.0)
  tab.pointer_up()
  expect line(tab, "#part-growth .equation").starts_with("40.030 × 11.7 / 1,000,000 × 15 =")
}

test "a half-typed number counts when a finger drags another, which leaves the focus in the first" {
  tab = open_tab("/")
  tab.type("Part temperature (°C)", "35")
  slide_finger(tab, "Reading (mm)", -50.0)

  // At the old 50 °C, this reading would be good.
  expect tab.value("Reading (mm)") == "40.022" and line(tab, ".headline") == "Wait."
}

test "typing in the middle of a drag ends it, so the band never follows a hidden number" {
  tab = open_tab("/")
  tab.focus("Reading (mm)")
  pull(tab, "Reading (mm)", 42.0)
  tab.press("4")
  tab.point_at(entry("Reading (mm)"), 90.0, 12.0)
  tab.pointer_up()
  tab.press("escape")
  expect tab.value("Reading (mm)") == "40.033"
}

test "a number that a switch finishes is kept when the switch is undone" {
  tab = open_tab("/")
  tab.type("Reading (mm)", "40.022")
  tab.click("Inches")
  expect line(tab, ".headline") == "Good as it is."
  tab.click("Undo")
  expect tab.value("Reading (mm)") == "40.022" and line(tab, ".headline") == "Good as it is."
}

test "a number isn't read in the new units when a button switches them and leaves the focus in its field" {
  tab = open_tab("/")
  tab.click("Inches")
  tab.click("Millimeters")
  tab.type("Micrometer temperature (°C)", "35")
  (button, symbol, shown) =
    each(("Inches", "°F", "95"), ("Undo", "°C", "24"), ("A bronze bushing", "°F", "72"))
  field = "Micrometer temperature ({symbol})"
  tab.fire_event(button, "click")
  expect tab.is_focused(field)
  expect tab.value(field) == shown
  tab.press("enter")
  expect tab.value(field) == shown
}

test "a half-typed number counts before any gesture, just as if she had pressed Enter" {
  set_time_limit(120s)
  gesture = each(Gesture.all)
  (hasty, careful) = (open_tab("/"), open_tab("/", browser: "other"))
  for tab in [hasty, careful] {
    enter(tab, rate_of("bronze"), "17")
    tab.type("Part temperature (°C)", "35")
  }

  careful.press("enter")
  for tab in [hasty, careful] { perform(tab, gesture) }
  expect hasty.stored(:local, "sheet") == careful.stored(:local, "sheet")
  expect hasty.count(css(".pending")) == 0
}

test "a half-typed number counts before a reading is struck out, as a step of its own" {
  tab = open_tab("/")
  measure_again(tab, 26, "40.515")
  tab.type("Reading (mm)", "40.015")
  tab.fire_event("Strike out reading 1", "click")
  tab.click("Undo")
  expect line(tab, ".headline") == "Good as it is." and tab.count(css("#earlier")) == 1
}

test "a half-typed graduation counts, though the choice that finishes it takes its field away" {
  tab = open_tab("/")
  tab.type("Dial", "reads the radius")
  tab.type(graduation_field, "0.05")
  tab.type("Dial", "not given")
  tab.click("Undo")
  expect tab.value("Dial") == "radius" and tab.value(graduation_field) == "0.050"
}
