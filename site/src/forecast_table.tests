import test_tabs { css, open_tab }

import ./gestures { enter, measure_again, slide_finger }
import ./labels { part_rate }
import ./reading_back { line, lines, table_rows }

with test_tabs

test "the bearing seat has four rows, in either unit" {
  tab = open_tab("/")
  expect lines(tab, "#waiting + #forecast th")
    == ["Minutes", "Part, °C", "Good, mm", "Likeliest, mm", "Headline"]
  expect table_rows(tab, "#forecast") == [
    "0 | 50 ± 10 | 40.0215 to 40.0230 | 40.0280 | Wait.",
    "10 | 36 ± 5 | 40.0121 to 40.0192 | 40.0214 | Wait.",
    "20 | 29 ± 2.5 | 40.0074 to 40.0173 | 40.0182 | Wait.",
    "30 | 25.5 ± 1.3 | 40.0051 to 40.0163 | 40.0165 | Cut now.",
  ]
  tab.click("Inches")
  expect table_rows(tab, "#forecast").size == 4
  expect table_rows(tab, "#forecast")[1] == "10 | 96.8 ± 9 | 1.57528 to 1.57556 | 1.57565 | Wait."
}

test "a row's two ends are good when they're entered, and the next figures out aren't" {
  set_time_limit(120s)
  (units, unit, readings) = each(
    ("Millimeters", "mm", ["40.0120", "40.0121", "40.0192", "40.0193"]),
    ("Inches", "in", ["1.57527", "1.57528", "1.57556", "1.57557"]),
  )
  tab = open_tab("/")
  tab.click(units)
  for at, reading in readings {
    measure_again(tab, 10, reading, unit: unit)
    expect line(tab, ".headline") == if at is 1 | 2 { "Good as it is." } else { "Wait." }
    tab.click("Undo")
  }
}

test "the plug gauge has one row" {
  tab = open_tab("/")
  tab.click("A plug gauge")
  expect table_rows(tab, "#forecast") == ["0 | 21 ± 0.5 | none | 50.0000 | Too close to call."]
}

test "a roughly guessed housing has no good reading at first" {
  tab = open_tab("/")
  tab.click("An aluminum housing")
  enter(tab, "Part, give or take (°C)", "10")
  expect line(tab, "#forecast td:first-child") == "0 6 12 18 24"
  expect table_rows(tab, "#forecast")[0] == "0 | 38 ± 10 | none | 62.0040 | Wait."
  expect table_rows(tab, "#forecast")[2].starts_with("12 | 25.3 ± 2.5 | 62.0134 to 62.0292 |")
}

test "there's no table while the readings disagree, or the limits are crossed" {
  tab = open_tab("/")
  if each(true, false) {
    measure_again(tab, 26, "40.515")
  } else {
    enter(tab, "Lower limit (mm)", "41")
  }

  for units in ["Inches", "Millimeters"] {
    tab.click(units)
    expect tab.count(css("#forecast")) == 0
  }
}

test "a likeliest reading that couldn't be entered says so" {
  tab = open_tab("/")
  enter(tab, "Reading (mm)", "1000")
  enter(tab, "Part temperature (°C)", "2")

  // It warms by 10 °C, which is worth 0.117 mm.
  expect table_rows(tab, "#forecast")[1].ends_with("| 1000.1170 | Out of range.")
}

test "every column of Table II and of the earlier readings fits on a phone" {
  tab = open_tab("/")
  measure_again(tab, 0, "40.040")
  tab.click("Inches")
  tab.resize(360, 800)
  for section in ["#forecast", "#earlier"] {
    expect tab.bounding_box(css("{section} table")).width <= tab.bounding_box(css(section)).width
  }
}

test "a drag in Table I is kept, though it takes away the table above" {
  tab = open_tab("/")
  measure_again(tab, 26, "40.0265")
  slide_finger(tab, "Approximate rate of carbon steel", 162.0)
  expect tab.count(css("#forecast")) == 0
  tab.finger_up()
  expect tab.value(part_rate) == "13.7"
}
