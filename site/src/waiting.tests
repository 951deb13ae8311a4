import test_tabs { BrowserTab, css, open_tab }

import ./gestures { enter }
import ./reading_back { coordinate, line, lines }

with test_tabs

// Reads a place in the figure off one of its axes, by two of the numbers that are printed there.
fn read_axis(tab: BrowserTab, axis: Str, name: Str, marks: (Int, Int), place: F64) -> F64 {
  [first, second] = [marks.0, marks.1].map(mark => {
    tab.attribute(css(axis, text: "{mark}"), name)?.to_float() else panic("there's no such mark")
  }) else panic("there are two marks")

  F64(marks.0) + F64(marks.1 - marks.0) * (place - first) / (second - first)
}

fn celsius_at(tab: BrowserTab, y: F64) -> Text {
  read_axis(tab, ".degrees", "y", (30, 60), y).to_fixed(1)
}

fn minutes_at(tab: BrowserTab, x: F64) -> Text {
  read_axis(tab, ".minutes", "x", (0, 40), x).to_fixed(1)
}

fn point(tab: BrowserTab, selector: Str, index: Int) -> Text {
  points = tab.attribute(css(selector), "points") else panic("the shape has no points")
  [x, y] = points.split(' ').list()[index].split(',').list().filter_map(it => it.to_float())
    else panic("that isn't a point")
  "{celsius_at(tab, y)} °C at {minutes_at(tab, x)} min"
}

test "the cooling is drawn to the scales on its axes" {
  tab = open_tab("/")
  expect celsius_at(tab, coordinate(tab, ".mercury", "y1")) == "50.0"
  expect celsius_at(tab, coordinate(tab, ".shop", "y1")) == "22.0"

  // After 22 minutes, 0.2176 is left of the 38, 28 or 18 degrees above the shop.
  expect point(tab, ".funnel", 0) == "60.0 °C at 0.0 min"
  expect point(tab, ".funnel", 40) == "30.3 °C at 22.0 min"
  expect point(tab, ".guess", 40) == "28.1 °C at 22.0 min"
  expect point(tab, ".funnel", 121) == "25.9 °C at 22.0 min"
}

test "the figure marks where the wait ends" {
  tab = open_tab("/")
  expect celsius_at(tab, coordinate(tab, ".awaited circle", "cy")) == "26.8"
  expect minutes_at(tab, coordinate(tab, ".awaited circle", "cx")) == "25.6"
  expect line(tab, ".now text") == "Now the guess is worth ± 0.0047 mm."
  expect line(tab, ".awaited text") == "At 26.7 °C it is worth only ± 0.0008 mm. a fall of 23.3 °C"
  expect line(tab, ".finding")
    .contains("here is ± 0.0008 mm. This one is worth ± 0.0047 mm. So let the part cool to 26.7 °C")
}

test "a wait lasts until its give or take is earned, in the instruction, Fig. 2 and step 6" {
  // A tenth of the tolerance is worth ±0.58 °C, or ±1.04 °F. The printed figures are 1/20 and 1/18
  // of her guess, and the same share is left of the 28 °C above the shop.
  (units, temperature, minutes, leeway, marked, figure) = each(
    ("Millimeters", "23.4 °C", 44, "0.5 °C", "43.2", "± 0.0007 mm. a fall of 26.6 °C"),
    ("Inches", "74.4 °F", 42, "1 °F", "41.7", "± 0.00003 in. a fall of 47.6 °F"),
  )
  tab = open_tab("/")
  tab.type("Part material", "304 stainless")
  enter(tab, "Lower limit (mm)", "80")
  enter(tab, "Upper limit (mm)", "80.016")
  enter(tab, "Reading (mm)", "80.05")
  tab.click(units)
  wait = "cool to {temperature}, which takes roughly {minutes} minutes."
  expect line(tab, ".instruction")
    == "Let it {wait} Then measure again, with a give or take of {leeway}."
  expect line(tab, ".finding").ends_with("So let the part {wait}")
  expect line(tab, ".awaited text") == "At {temperature} it is worth only {figure}"
  expect minutes_at(tab, coordinate(tab, ".awaited circle", "cx")) == marked
}

test "where no give or take is printed, the wait ends when the guess stops mattering" {
  tab = open_tab("/")
  tab.click("An aluminum housing")
  tab.click("Inches")

  // That's at ±1.84 °F. To earn ±1.8 °F, it would have to cool to 77.4 °F.
  expect line(tab, ".finding").contains("cool to 77.6 °F, which takes roughly 12 minutes.")
  expect line(tab, ".awaited text").starts_with("At 77.6 °F")
}

test "the fall in the figure doesn't take the part below the shop's temperature" {
  tab = open_tab("/")
  tab.click("Inches")
  enter(tab, "Shop temperature (°F)", "71")
  tab.click("Millimeters")
  tab.type("Part material", "acetal")
  enter(tab, "Upper limit (mm)", "40.004")
  enter(tab, "Part temperature (°C)", "30")
  expect tab.value("Shop temperature (°C)") == "21.7"
  expect line(tab, ".awaited text") == "At 21.7 °C it is worth only ± 0.0001 mm. a fall of 8.3 °C"
}

test "the thermometer is marked in round degrees Fahrenheit" {
  tab = open_tab("/")
  tab.click("Inches")
  expect lines(tab, ".degrees") == ["80", "100", "120", "140"]
  expect read_axis(tab, ".degrees", "y", (80, 140), coordinate(tab, ".mercury", "y1")).to_fixed(1)
    == "122.0"
}

test "the wait follows the shop's temperature and the time to cool" {
  tab = open_tab("/")
  enter(tab, "Shop temperature (°C)", "10")
  enter(tab, "Time to cool halfway (min)", "30")
  expect line(tab, ".finding").ends_with("cool to 16.8 °C, which takes roughly 77 minutes.")
}

test "she isn't told to wait when she needn't" {
  tab = open_tab("/")
  tab.click("An aluminum housing")
  expect line(tab, ".finding").ends_with("But the answer holds without waiting.")
  tab.click("A plug gauge")
  expect line(tab, ".finding").ends_with("So it has stopped mattering already.")
  expect tab.count(css(".awaited")) == 0
  enter(tab, "Upper limit (mm)", "50")
  expect line(tab, ".finding").ends_with("these limits leave none.")
}
