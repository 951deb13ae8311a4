import test_tabs { BrowserTab, css, open_tab }

import ./gestures { enter, measure_again }
import ./labels { graduation_field }
import ./reading_back { coordinate, line }

with test_tabs

// Measures the drawing as a reader would, from the bearing seat's limits of 2 and 18 µm over 40 mm.
fn microns_at(tab: BrowserTab, x: F64) -> Text {
  (lower, upper) = (coordinate(tab, ".lower line", "x1"), coordinate(tab, ".upper line", "x1"))
  (2.0 + 16.0 * (x - lower) / (upper - lower)).to_fixed(1)
}

fn bar(tab: BrowserTab, selector: Str) -> Text {
  left = coordinate(tab, selector, "x")
  "{microns_at(tab, left)} to {microns_at(tab, left + coordinate(tab, selector, "width"))}"
}

test "the reading and the band are drawn to scale" {
  tab = open_tab("/")
  expect line(tab, ".lower text, .upper text") == "lower limit 40.002 upper limit 40.018"
  expect line(tab, ".ends, .reading text") == "40.0085 to 40.0230 at 20 °C reads 40.028"
  expect microns_at(tab, coordinate(tab, ".reading circle", "cx")) == "28.0"
  expect microns_at(tab, coordinate(tab, ".likeliest", "x1")) == "15.8"
  expect bar(tab, ".outside") == "8.6 to 23.0" and bar(tab, ".inside") == "8.6 to 18.0"

  // After the wait, the doubts are 0.80, 0.46, 0.31 and 1 µm.
  expect bar(tab, ".to-come") == "13.2 to 18.4"
}

test "the width after waiting is for the wait that she's told" {
  tab = open_tab("/")
  tab.type("Part material", "acetal")
  enter(tab, "Reading (mm)", "40.14")

  // She waits past ±0.18 °C to ±0.1 °C, and the doubts are then 0.44, 0.46, 0.64 and 1 µm.
  expect bar(tab, ".to-come") == "6.8 to 11.9"
}

test "the ruler's divisions are what the caption says" {
  tab = open_tab("/")
  expect line(tab, "#band-figure figcaption").ends_with("One division is 0.001 mm.")
  expect microns_at(tab, 0.0) == "-18.0" and microns_at(tab, width) == "38.0"
  expect tab.count(css("#band-figure .tick")) == 57
}

test "a cut is shown bringing the band between the limits" {
  tab = open_tab("/")
  enter(tab, "Reading (mm)", "40.062")
  expect bar(tab, ".outside") == "42.6 to 57.0" and tab.count(css(".inside")) == 0
  expect bar(tab, ".to-come") == "2.6 to 17.0"
}

test "a roughing cut is shown stopping 0.1 mm short of the limit" {
  tab = open_tab("/")
  enter(tab, "Reading (mm)", "40.3")
  enter(tab, "Part, give or take (°C)", "15")
  expect bar(tab, ".outside") == "278.0 to 297.4" and bar(tab, ".to-come") == "128.0 to 147.4"
  expect tab.is_visible("after the cut")

  // The cut is 0.15 mm, or 0.006 in.
  tab.click("Inches")
  expect bar(tab, ".to-come") == "125.6 to 145.0"
}

test "the band after a cut follows her dial" {
  (reading, leeway, after) = each(("40.062", "10", "3.6 to 18.0"), ("40.3", "15", "122.0 to 141.4"))
  tab = open_tab("/")
  enter(tab, "Reading (mm)", reading)
  enter(tab, "Part, give or take (°C)", leeway)
  before = bar(tab, ".outside")

  // These are 3 and 12 graduations, in place of 0.040 and 0.15 mm.
  tab.type("Dial", "reads the diameter")
  enter(tab, graduation_field, "0.013")
  expect bar(tab, ".outside") == before and bar(tab, ".to-come") == after
}

test "the limits stay put while the band slides, and the figure zooms out to keep it in sight" {
  tab = open_tab("/")
  lower = coordinate(tab, ".lower line", "x1")
  enter(tab, "Reading (mm)", "40.022")
  expect coordinate(tab, ".lower line", "x1") == lower
  expect bar(tab, ".inside") == bar(tab, ".outside") and tab.count(css(".to-come")) == 0
  enter(tab, "Reading (mm)", each("0.1", "1000"))
  expect 0.0 < coordinate(tab, ".outside", "x") < width
}

test "each earlier band is marked, and kept in sight" {
  tab = open_tab("/")
  expect tab.count(css(".earlier")) == 0
  measure_again(tab, 26, "40.515")
  expect bar(tab, ".earlier") == "8.6 to 23.0"
  measure_again(tab, 0, "40.015")
  second = ".earlier + .earlier"
  expect bar(tab, second) == "511.2 to 516.3" and bar(tab, ".outside") == "11.2 to 16.3"
  expect coordinate(tab, second, "x") + coordinate(tab, second, "width") < width
}
