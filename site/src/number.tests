import test_tabs { open_tab }

import ./gestures { pull, slide_finger }
import ./labels { entry, micrometer_rate, part_rate }
import ./reading_back { coordinate, line }

with test_tabs

test "the band and the verdict follow a drag as it goes" {
  tab = open_tab("/")
  before = coordinate(tab, ".outside", "x")
  pull(tab, "Reading (mm)", -50.0)
  expect tab.value("Reading (mm)") == "40.022" and line(tab, ".headline") == "Good as it is."
  expect coordinate(tab, ".outside", "x") < before
  tab.pointer_up()
  tab.point_at(entry("Reading (mm)"), 30.0, 12.0)
  expect tab.value("Reading (mm)") == "40.022" and not tab.is_focused("Reading (mm)")
}

test "every number can be dragged" {
  tab = open_tab("/")
  for (field, dragged) in [
    ("Lower limit (mm)", "40.004"),
    ("Upper limit (mm)", "40.020"),
    ("Reading, give or take (mm)", "0.003"),
    ("Part temperature (°C)", "52"),
    ("Part, give or take (°C)", "11"),
    ("Micrometer temperature (°C)", "26"),
    ("Micrometer, give or take (°C)", "2"),
    (part_rate, "11.9"),
    (micrometer_rate, "11.7"),
    ("Rates, give or take (percent)", "7"),
    ("Shop temperature (°C)", "24"),
    ("Time to cool halfway (min)", "12"),
  ] {
    pull(tab, field, 20.0)
    tab.pointer_up()
    expect tab.value(field) == dragged
  }
}

test "a whole drag is one step to undo" {
  tab = open_tab("/")
  pull(tab, "Reading (mm)", 20.0)
  tab.point_at(entry("Reading (mm)"), 90.0, 12.0)
  tab.pointer_up()
  tab.click("Undo")
  expect tab.value("Reading (mm)") == "40.028" and tab.is_disabled("Undo")
}

test "a drag stops at the end of the range" {
  tab = open_tab("/")
  pull(tab, "Reading, give or take (mm)", -100.0)
  expect tab.value("Reading, give or take (mm)") == "0.000"
}

test "Escape calls off a drag" {
  tab = open_tab("/")
  pull(tab, "Reading (mm)", 50.0)
  tab.press("escape")
  tab.point_at(entry("Reading (mm)"), 90.0, 12.0)
  tab.pointer_up()
  expect tab.value("Reading (mm)") == "40.028"
}

test "a finger drags a number, and an interrupted touch changes nothing" {
  tab = open_tab("/")
  slide_finger(tab, "Reading (mm)", 42.0)
  tab.finger_up()
  slide_finger(tab, "Reading (mm)", 42.0)
  expect tab.value("Reading (mm)") == "40.038"
  tab.cancel_touch()
  expect tab.value("Reading (mm)") == "40.033"
}

test "a second finger neither moves a drag nor ends it" {
  tab = open_tab("/")
  slide_finger(tab, "Reading (mm)", 42.0)
  tab.finger_down(entry("Part temperature (°C)"), 5.0, 12.0, finger: 2)
  tab.finger_move(entry("Part temperature (°C)"), 47.0, 12.0, finger: 2)
  tab.finger_up(finger: 2)
  expect tab.value("Reading (mm)") == "40.033" and tab.value("Part temperature (°C)") == "50"
  tab.finger_move(entry("Reading (mm)"), 23.0, 12.0)
  tab.finger_up()
  expect tab.value("Reading (mm)") == "40.030"
}

test "an arrow key in the middle of a drag ends it, and the drag counts just once" {
  tab = open_tab("/")
  tab.focus("Reading (mm)")
  pull(tab, "Reading (mm)", 42.0)
  tab.press("up")
  tab.pointer_up()
  expect tab.value("Reading (mm)") == "40.034"
}

test "a click on a rate changes nothing, so a switch that was undone can still be redone" {
  tab = open_tab("/")
  tab.click("Inches")
  tab.click("Undo")
  pull(tab, part_rate, 0.0)
  tab.pointer_up()
  expect tab.is_disabled("Undo") and not tab.is_disabled("Redo")
}

test "a switch in the middle of a drag keeps what she sees, and is undone by itself" {
  tab = open_tab("/")
  pull(tab, "Reading (mm)", -50.0)
  tab.press_in("Inches", "enter")
  tab.point_at(entry("Reading (in)"), 90.0, 12.0)
  tab.pointer_up()
  expect tab.value("Reading (in)") == "1.57567" and line(tab, ".headline") == "Good as it is."
  tab.click("Undo")
  expect tab.value("Reading (mm)") == "40.022" and line(tab, ".headline") == "Good as it is."
  tab.click("Undo")
  expect tab.value("Reading (mm)") == "40.028" and tab.is_disabled("Undo")
}

test "a drag isn't carried into the other units by Undo, or by another tab" {
  set_time_limit(120s)
  (tab, other) = (open_tab("/"), open_tab("/"))
  tab.click("Inches")
  pull(tab, "Reading (in)", 42.0)
  expect tab.value("Reading (in)") == "1.5764"
  if each(true, false) { tab.press_in("Undo", "enter") } else { other.click("Millimeters") }
  tab.point_at(entry("Reading (mm)"), 90.0, 12.0)
  tab.pointer_up()
  expect tab.value("Reading (mm)") == "40.028"
}

test "a reload in the middle of a drag leaves no trace of it" {
  tab = open_tab("/")
  tab.click("Inches")
  pull(tab, "Reading (in)", 42.0)
  tab.reload()
  expect tab.value("Reading (in)") == "1.57591"
}
