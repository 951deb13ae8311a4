import test_tabs { BrowserTab, css, open_tab }

import ./gestures { enter, slide_finger }
import ./labels { graduation_field }
import ./reading_back { line, lines }

with test_tabs

fn set_dial(tab: BrowserTab, reads: Str, by: Str, unit: Str = "mm") {
  tab.type("Dial", "reads the {reads}")
  enter(tab, "One graduation ({unit})", by)
}

test "the dial starts as not given, and has a graduation only once it is" {
  tab = open_tab("/")
  expect lines(tab, ".dial option") == ["not given", "reads the diameter", "reads the radius"]
  expect tab.value("Dial") == "not_given" and tab.count(css(".dial input")) == 0
  tab.type("Dial", each("reads the diameter", "reads the radius"))
  expect tab.value(graduation_field) == "0.010" and tab.count(css(".dial input")) == 1
}

test "the dial outlasts each example and a reload, and changes no answer that has no cut" {
  set_time_limit(120s)
  (tab, plain) = (open_tab("/"), open_tab("/", browser: "other"))
  set_dial(tab, "radius", "0.02")
  for example in [
    "A steel bearing seat",
    "A bronze bushing",
    "A stainless spindle",
    "A plug gauge",
  ] {
    for each_tab in [tab, plain] { each_tab.click(example) }
    expect tab.value("Dial") == "radius" and tab.attribute(example, "aria-pressed") == "true"
    answer = ".plate, .reason, .conclusion, #forecast"
    expect lines(tab, answer) == lines(plain, answer)
  }

  tab.reload()
  expect tab.value("Dial") == "radius" and tab.value(graduation_field) == "0.020"
  tab.type("Dial", "not given")
  tab.type("Dial", "reads the diameter")
  expect tab.value(graduation_field) == "0.020"
}

test "a graduation is dragged, stepped and converted, and each change is one step to undo" {
  tab = open_tab("/")
  set_dial(tab, "diameter", "0.02")
  slide_finger(tab, "One graduation", 42.0)
  tab.finger_up()
  tab.press_in(graduation_field, "up")
  tab.type("Dial", "reads the radius")
  tab.click("Inches")
  expect tab.value("One graduation (in)") == "0.00102"
  for before in [
    ("radius", "0.026"),
    ("diameter", "0.026"),
    ("diameter", "0.025"),
    ("diameter", "0.020"),
    ("diameter", "0.010"),
  ] {
    tab.click("Undo")
    expect tab.value("Dial") == before.0 and tab.value(graduation_field) == before.1
  }

  tab.click("Undo")
  expect tab.value("Dial") == "not_given" and tab.is_disabled("Undo")
}

test "the finest and the coarsest graduation are accepted" {
  (typed, shown) = each(("0.001", "0.001"), ("0.1", "0.100"))
  tab = open_tab("/")
  set_dial(tab, "diameter", typed)
  expect tab.value(graduation_field) == shown and tab.count(css(".toast")) == 0
}

test "two tabs share the dial, and neither loses the other's change to it" {
  (first, second) = (open_tab("/"), open_tab("/"))
  first.type("Dial", "reads the radius")
  first.type(graduation_field, "0.05")
  second.type("Dial", "reads the diameter")
  first.press("enter")
  for tab in [first, second] {
    expect tab.value("Dial") == "diameter" and tab.value(graduation_field) == "0.050"
  }
}

fn open_example(example: Str) -> BrowserTab {
  tab = open_tab("/")
  tab.click(example)
  tab
}

fn band_after(tab: BrowserTab) -> Text { line(tab, ".reason").cut_text(" between ").1 else "" }

test "the housing's cut is rounded to her dial, and one Undo brings back the old one" {
  tab = open_example("An aluminum housing")
  plain =
    "Open the bore by 0.036 mm on the diameter. That is 0.018 mm on the radius, away from the axis."
  expect line(tab, ".instruction") == plain
  tab.type("Dial", "reads the diameter")
  expect line(tab, ".conclusion")
    == "Cut now. Open the bore by 0.040 mm on the diameter. That is 0.020 mm on the radius, away from the axis. Feed 4 graduations on your dial."
  expect line(tab, ".conclusion") == line(tab, ".headline, .advice p")
  expect line(tab, ".reason").ends_with(
    "A cut of 0.040 mm on the diameter brings all of it within the limits, to between 62.0088 mm and 62.0294 mm."
  )
  tab.click("Undo")
  expect line(tab, ".instruction") == plain
}

test "the count goes by what her dial reads, and the cut is stated exactly" {
  (reads, by, diameter, radius, count, band) = each(
    ("radius", "0.01", "0.040", "0.020", "2 graduations", "62.0088 mm and 62.0294 mm."),
    ("radius", "0.02", "0.040", "0.020", "1 graduation", "62.0088 mm and 62.0294 mm."),
    ("diameter", "0.005", "0.035", "0.0175", "7 graduations", "62.0038 mm and 62.0244 mm."),
    ("diameter", "0.0125", "0.0375", "0.01875", "3 graduations", "62.0063 mm and 62.0269 mm."),
  )
  tab = open_example("An aluminum housing")
  set_dial(tab, reads, by)
  expect line(tab, ".instruction")
    == "Open the bore by {diameter} mm on the diameter. That is {radius} mm on the radius, away from the axis. Feed {count} on your dial."
  expect band_after(tab) == band
}

test "an inch dial gives the same count in millimeters" {
  tab = open_example("A bronze bushing")
  enter(tab, "Reading (in)", "1.5074")
  expect line(tab, ".instruction").starts_with("Turn 0.0042 in off the diameter.")
  set_dial(tab, "diameter", "0.001", unit: "in")
  expect line(tab, ".instruction")
    == "Turn 0.0040 in off the diameter. That is 0.0020 in on the radius, toward the axis. Feed 4 graduations on your dial."
  expect band_after(tab) == "1.50246 in and 1.50300 in."
  tab.click("Millimeters")
  expect tab.value(graduation_field) == "0.0254"
  expect line(tab, ".instruction")
    == "Turn 0.1016 mm off the diameter. That is 0.0508 mm on the radius, toward the axis. Feed 4 graduations on your dial."
}

test "a metric dial gives the same count in inches, where its cut is shown rounded" {
  tab = open_example("An aluminum housing")
  tab.type("Dial", "reads the diameter")
  tab.click("Inches")
  expect line(tab, ".instruction")
    == "Open the bore by 0.00157 in on the diameter. That is 0.00079 in on the radius, away from the axis. Feed 4 graduations on your dial."
  expect line(tab, ".reason").contains("A cut of 0.00157 in on the diameter")
}

test "of two counts that are equally near, she's given the fewer" {
  (reading, count, band) =
    each(("40.035", 2, "40.0130 mm and 40.0170 mm."), ("40.0351", 3, "40.0031 mm and 40.0071 mm."))
  tab = open_tab("/")
  enter(tab, "Reading (mm)", reading)
  for body in ["Part", "Micrometer"] {
    enter(tab, "{body} temperature (°C)", "20")
    enter(tab, "{body}, give or take (°C)", "1")
  }

  set_dial(tab, "diameter", "0.01")
  expect line(tab, ".instruction").ends_with(" Feed {count} graduations on your dial.")
  expect band_after(tab) == band
}

// The bearing seat, with too rough a guess for a last cut.
fn open_rough_seat(reading: Str) -> BrowserTab {
  tab = open_tab("/")
  enter(tab, "Reading (mm)", reading)
  enter(tab, "Part, give or take (°C)", "15")
  tab
}

test "roughing goes by whole graduations, and she must still measure again" {
  tab = open_rough_seat("40.5")
  expect line(tab, ".conclusion").starts_with("Rough it closer. Turn 0.35 mm off the diameter.")
  set_dial(tab, "radius", "0.02")
  expect line(tab, ".conclusion")
    == "Rough it closer. Turn 0.32 mm off the diameter. That is 0.16 mm on the radius, toward the axis. Feed 8 graduations on your dial. This is not the last cut, so you must measure again."
  expect band_after(tab) == "40.1578 mm and 40.1775 mm."
  set_dial(tab, "diameter", "0.005")
  expect line(tab, ".instruction")
    == "Turn 0.355 mm off the diameter. That is 0.1775 mm on the radius, toward the axis. Feed 71 graduations on your dial. This is not the last cut, so you must measure again."
}

const too_coarse = "Your dial is too coarse for this cut, which falls between two lines."

test "where the nearest line would spoil the part or take nothing off, there's no count" {
  tab = open_example("An aluminum housing")
  (plain, reason) = (line(tab, ".conclusion"), line(tab, ".reason"))
  set_dial(tab, "diameter", each("0.05", "0.03", "0.1"))
  expect line(tab, ".conclusion") == "{plain} {too_coarse}" and line(tab, ".reason") == reason
}

test "where one graduation would leave too little for the last cut, there's no count" {
  tab = open_rough_seat("40.3")
  set_dial(tab, "radius", "0.1")
  expect line(tab, ".instruction")
    == "Turn 0.15 mm off the diameter. That is 0.075 mm on the radius, toward the axis. {too_coarse} This is not the last cut, so you must measure again."
}

test "the caution for a heavy cut goes by the rounded one, in either unit" {
  // With no dial these are last cuts of 1.000 and 1.004 mm, and roughing cuts of 1 and 1.01 mm.
  (reading, leeway, by, count, is_heavy) = each(
    ("41.023", "2", "0.006", "167", true),
    ("41.027", "2", "0.01", "100", false),
    ("41.148", "15", "0.001", "1007", true),
    ("41.158", "15", "0.02", "50", false),
  )
  tab = open_tab("/")
  enter(tab, "Reading (mm)", reading)
  enter(tab, "Part, give or take (°C)", leeway)
  expect (line(tab, ".caution") != "") != is_heavy
  set_dial(tab, "diameter", by)
  for units in ["Millimeters", "Inches"] {
    tab.click(units)
    expect line(tab, ".instruction").contains("Feed {count} graduations")
    expect (line(tab, ".caution") != "") == is_heavy
  }
}
