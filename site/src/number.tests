import test_tabs { open_tab }

import ./gestures { Hand, key_in, pull, slide_finger }
import ./labels { entry, micrometer_rate, part_rate }
import ./reading_back { answer, coordinate, line }

with test_tabs

test "the band and the verdict follow a drag as it goes" {
  tab = open_tab("/")
  before = coordinate(tab, ".outside", "x")
  pull(tab, "Reading (mm)", -50.0)
  expect tab.value("Reading (mm)") == "40.022" and line(tab, ".headline") == "Good as it is."
  expect coordinate(tab, ".outside", "x") < before
  tab.pointer_up()
  tab.point_at(entry("Reading (mm)"), 30.0, 12.0)
  expect tab.value("Reading (mm)") == "40.022" and not tab.is_focused("Reading (mm)")
}

test "every number can be dragged" {
  tab = open_tab("/")
  for (field, dragged) in [
    ("Lower limit (mm)", "40.004"),
    ("Upper limit (mm)", "40.020"),
    ("Reading, give or take (mm)", "0.003"),
    ("Part temperature (°C)", "52"),
    ("Part, give or take (°C)", "11"),
    ("Micrometer temperature (°C)", "26"),
    ("Micrometer, give or take (°C)", "2"),
    (part_rate, "11.9"),
    (micrometer_rate, "11.7"),
    ("Rates, give or take (percent)", "7"),
    ("Shop temperature (°C)", "24"),
    ("Time to cool halfway (min)", "12"),
  ] {
    pull(tab, field, 20.0)
    tab.pointer_up()
    expect tab.value(field) == dragged
  }
}

test "a whole drag is one step to undo" {
  tab = open_tab("/")
  pull(tab, "Reading (mm)", 20.0)
  tab.point_at(entry("Reading (mm)"), 90.0, 12.0)
  tab.pointer_up()
  tab.click("Undo")
  expect tab.value("Reading (mm)") == "40.028" and tab.is_disabled("Undo")
}

test "a drag stops at the end of the range" {
  tab = open_tab("/")
  pull(tab, "Reading, give or take (mm)", -100.0)
  expect tab.value("Reading, give or take (mm)") == "0.000"
}

test "a click selects the number to type over, and it can still be dragged afterward" {
  tab = open_tab("/")
  pull(tab, "Part temperature (°C)", 3.0)
  tab.pointer_up()
  for key in ["3", "5", "enter"] { tab.press(key) }
  expect tab.value("Part temperature (°C)") == "35"
  pull(tab, "Part temperature (°C)", 42.0)
  tab.pointer_up()
  expect tab.value("Part temperature (°C)") == "40"
}

test "Escape calls off a drag" {
  tab = open_tab("/")
  pull(tab, "Reading (mm)", 50.0)
  tab.press("escape")
  tab.point_at(entry("Reading (mm)"), 90.0, 12.0)
  tab.pointer_up()
  expect tab.value("Reading (mm)") == "40.028"
}

test "a finger drags a number, and an interrupted touch changes nothing" {
  tab = open_tab("/")
  slide_finger(tab, "Reading (mm)", 42.0)
  tab.finger_up()
  slide_finger(tab, "Reading (mm)", 42.0)
  expect tab.value("Reading (mm)") == "40.038"
  tab.cancel_touch()
  expect tab.value("Reading (mm)") == "40.033"
}

test "a second finger neither moves a drag nor ends it" {
  tab = open_tab("/")
  slide_finger(tab, "Reading (mm)", 42.0)
  tab.finger_down(entry("Part temperature (°C)"), 5.0, 12.0, finger: 2)
  tab.finger_move(entry("Part temperature (°C)"), 47.0, 12.0, finger: 2)
  tab.finger_up(finger: 2)
  expect tab.value("Reading (mm)") == "40.033" and tab.value("Part temperature (°C)") == "50"
  tab.finger_move(entry("Reading (mm)"), 23.0, 12.0)
  tab.finger_up()
  expect tab.value("Reading (mm)") == "40.030"
}

test "an arrow key in the middle of a drag ends it, and the drag counts just once" {
  tab = open_tab("/")
  tab.focus("Reading (mm)")
  pull(tab, "Reading (mm)", 42.0)
  tab.press("up")
  tab.pointer_up()
  expect tab.value("Reading (mm)") == "40.034"
}

test "typing in the middle of a drag ends it, so the band never follows a hidden number" {
  tab = open_tab("/")
  tab.focus("Reading (mm)")
  pull(tab, "Reading (mm)", 42.0)
  tab.press("4")
  tab.point_at(entry("Reading (mm)"), 90.0, 12.0)
  tab.pointer_up()
  tab.press("escape")
  expect tab.value("Reading (mm)") == "40.033"
}

test "a half-typed number counts when the mouse drags another" {
  tab = open_tab("/")
  tab.type("Part temperature (°C)", "35")
  pull(tab, "Reading (mm)", 20.0)
  tab.pointer_up()
  expect line(tab, "#part-growth .equation").starts_with("40.030 × 11.7 / 1,000,000 × 15 =")
}

test "a half-typed number counts when a finger drags another, which leaves the focus in the first" {
  tab = open_tab("/")
  tab.type("Part temperature (°C)", "35")
  slide_finger(tab, "Reading (mm)", -50.0)

  // At the old 50 °C, this reading would be good.
  expect tab.value("Reading (mm)") == "40.022" and line(tab, ".headline") == "Wait."
}

test "the arrow keys step from what's typed" {
  tab = open_tab("/")
  tab.type("Reading (mm)", "40.01")
  for key in ["up", "up", "up", "down"] { tab.press(key) }
  expect tab.value("Reading (mm)") == "40.012"
}

test "an arrow key doesn't step from a number that's refused" {
  tab = open_tab("/")
  tab.type("Reading (mm)", "4o.01")
  tab.press("up")
  expect line(tab, ".toast").starts_with("Reading is still 40.028 mm.")
  expect tab.value("Reading (mm)") == "40.028"
}

test "whichever key ends an entry, and for any reason to refuse it, the sheet stays as it was" {
  set_time_limit(120s)
  tab = open_tab("/")
  before = tab.value("Part temperature (°C)")
  tab.type("Part temperature (°C)", each("3o", "30.25", "300"))
  tab.press(each("enter", "tab", "up", "down"))
  expect line(tab, ".toast").starts_with("Part temperature is still {before} °C.")
  expect tab.value("Part temperature (°C)") == before and tab.is_disabled("Undo")
}

test "a click on a rate changes nothing, so a switch that was undone can still be redone" {
  tab = open_tab("/")
  tab.click("Inches")
  tab.click("Undo")
  pull(tab, part_rate, 0.0)
  tab.pointer_up()
  expect tab.is_disabled("Undo") and not tab.is_disabled("Redo")
}

test "a switch in the middle of a drag keeps what she sees, and is undone by itself" {
  tab = open_tab("/")
  pull(tab, "Reading (mm)", -50.0)
  tab.press_in("Inches", "enter")
  tab.point_at(entry("Reading (in)"), 90.0, 12.0)
  tab.pointer_up()
  expect tab.value("Reading (in)") == "1.57567" and line(tab, ".headline") == "Good as it is."
  tab.click("Undo")
  expect tab.value("Reading (mm)") == "40.022" and line(tab, ".headline") == "Good as it is."
  tab.click("Undo")
  expect tab.value("Reading (mm)") == "40.028" and tab.is_disabled("Undo")
}

test "a drag isn't carried into the other units by Undo, or by another tab" {
  set_time_limit(120s)
  (tab, other) = (open_tab("/"), open_tab("/"))
  tab.click("Inches")
  pull(tab, "Reading (in)", 42.0)
  expect tab.value("Reading (in)") == "1.5764"
  if each(true, false) { tab.press_in("Undo", "enter") } else { other.click("Millimeters") }
  tab.point_at(entry("Reading (mm)"), 90.0, 12.0)
  tab.pointer_up()
  expect tab.value("Reading (mm)") == "40.028"
}

test "a reload in the middle of a drag leaves no trace of it" {
  tab = open_tab("/")
  tab.click("Inches")
  pull(tab, "Reading (in)", 42.0)
  tab.reload()
  expect tab.value("Reading (in)") == "1.57591"
}

test "a second click or tap selects the number again" {
  hand = each(Hand.all)
  tab = open_tab("/")
  for (field, first, second, expected) in [
    ("Part, give or take (°C)", "2", "3", "Wait. 40.0120 mm 40.0196 mm"),
    ("Part temperature (°C)", "30", "25", "Cut now. 40.0243 mm 40.0307 mm"),
  ] {
    for number in [first, second] {
      hand.press_figures(tab, field)
      key_in(tab, number)
      tab.press("enter")
      expect tab.value(field) == number
    }

    expect answer(tab) == expected
  }
}

test "whatever came just before, a press selects all of a number unless it's half-typed" {
  set_time_limit(120s)
  hand = each(Hand.all)
  field = "Part temperature (°C)"
  tab = open_tab("/")
  for before in ["", "3 enter", "3 escape", "up", "left", "x enter", "3 ctrl+z", "3 tab", "drag"] {
    hand.press_figures(tab, field)
    for key in before.words() {
      if key == "drag" {
        slide_finger(tab, field, 42.0)
        tab.finger_up()
      } else {
        tab.press(key)
      }
    }

    hand.press_figures(tab, field)
    key_in(tab, "45")
    expect tab.value(field) == "45"

    tab.type(field, "15")
    hand.press_figures(tab, field)
    tab.press("0")
    expect tab.value(field) == "105"
    tab.press("enter")
  }
}
