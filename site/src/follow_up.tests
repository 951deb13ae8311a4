import random
import test_tabs { BrowserTab, css, open_tab }

import ./gestures { enter, measure_again }
import ./labels { graduation_field, minutes_since }
import ./reading_back { answer, line, lines }

with test_tabs

fn part(tab: BrowserTab, symbol: Str = "°C") -> Text {
  "{tab.value("Part temperature ({symbol})")} ± {tab.value("Part, give or take ({symbol})")}"
}

test "nothing changes until both fields are filled and confirmed, and they start empty each time" {
  tab = open_tab("/")
  before = tab.screen()
  tab.click("Measure again")
  (field, text) = each((minutes_since, "26"), ("New reading (mm)", "40.015"))
  enter(tab, field, text)
  expect tab.is_disabled("Confirm") and tab.stored(:local, "sheet") is none
  if each(true, false) { tab.click("Cancel") } else { tab.press("escape") }
  expect tab.screen() == before and tab.is_disabled("Undo")
  tab.click("Measure again")
  expect tab.value(minutes_since) == "" and tab.value("New reading (mm)") == ""
}

test "the bearing seat is measured again, as one step to undo" {
  tab = open_tab("/")
  example = line(tab, ".plate, article")
  expect line(tab, "#problem").contains("Fresh from the lathe it reads")
  measure_again(tab, 26, "40.015")
  expect part(tab) == "26.6 ± 1.7" and lines(tab, "#doubts b") == ["40.0111 mm", "40.0164 mm"]
  expect line(tab, ".headline") == "Good as it is."
  expect not line(tab, "#problem").contains("lathe")
  measured = line(tab, ".plate, article")
  tab.click("Undo")
  expect line(tab, ".plate, article") == example and tab.is_disabled("Undo")
  tab.click("Redo")
  tab.reload()
  expect line(tab, ".plate, article") == measured and part(tab) == "26.6 ± 1.7"
}

test "in inches the clock rounds in Fahrenheit" {
  tab = open_tab("/")
  tab.click("Inches")
  measure_again(tab, 26, "1.5754", unit: "in")
  expect part(tab, symbol: "°F") == "79.9 ± 3" and tab.value("Reading (in)") == "1.5754"
}

test "a part that cools quickly is worth a look after 1 minute, and is then good" {
  tab = open_tab("/")
  enter(tab, "Reading (mm)", "40.024")
  enter(tab, "Time to cool halfway (min)", "1")
  expect line(tab, ".headline") == "Wait."
    and line(tab, ".instruction").contains("roughly 3 minutes.")
  expect line(tab, ".early-look") == "By Table II, it is worth a look after 1 minute."
  measure_again(tab, 1, "40.0174")
  expect part(tab) == "36 ± 5" and answer(tab) == "Good as it is. 40.0073 mm 40.0162 mm"
  expect line(tab, ".instruction")
    == "Every size in the band is within the limits. Take no more off."
}

test "a misread barrel gets no cut in either unit, and can be retyped" {
  tab = open_tab("/")
  measure_again(tab, 26, "40.515")
  for (units, gap) in [("Inches", "0.01922 in"), ("Millimeters", "0.4882 mm")] {
    tab.click(units)
    expect line(tab, ".headline") == "The readings disagree."
    expect line(tab, ".advice p")
      == "Two of the bands are {gap} apart. Check the readings and temperatures, strike one out, or press “I took a cut”."
    expect not tab.screen().contains("on the diameter") and tab.count(css(".to-come")) == 0
  }

  expect line(tab, ".finding").ends_with("But first find why the readings disagree.")
  enter(tab, "Reading (mm)", "40.015")
  expect line(tab, ".headline") == "Good as it is."
}

test "the readings disagree just when their bands part, even within the limits" {
  tab = open_tab("/")
  measure_again(tab, 26, "40.015")
  enter(tab, "Reading (mm)", "40.026")
  expect line(tab, ".conclusion").starts_with("Cut now. Turn 0.014 mm off the diameter.")
  expect lines(tab, "#doubts b") == ["40.0221 mm", "40.0274 mm"]
  for (reading, answer) in [
    ("40.027", "The readings disagree. Two of the bands are 0.0002 mm apart."),
    ("40.008", "Good as it is."),
    ("40.007", "The readings disagree. Two of the bands are 0.0003 mm apart."),
  ] {
    enter(tab, "Reading (mm)", reading)
    expect line(tab, ".conclusion").starts_with(answer)
  }

  enter(tab, "Lower limit (mm)", "40.02")
  expect line(tab, ".headline") == "Check the limits."
}

const after_the_cut = [
  ("New reading (mm)", "62.031"),
  ("Part temperature after the cut (°C)", "32"),
  ("Give or take (°C)", "3"),
]

test "a housing is measured again and cut, and one Undo brings back its earlier reading" {
  tab = open_tab("/")
  tab.click("An aluminum housing")
  enter(tab, "Part, give or take (°C)", "10")
  measure_again(tab, 6, "61.992")
  expect part(tab) == "29.5 ± 5"
  expect line(tab, ".conclusion").starts_with("Cut now. Open the bore by 0.036 mm on the diameter.")
  uncut = line(tab, ".plate, article")
  tab.click("I took a cut")
  for (field, number) in after_the_cut { tab.type(field, number) }
  tab.click("Confirm")
  expect tab.count(css("#earlier, dialog")) == 0 and part(tab) == "32 ± 3"
  expect lines(tab, "#doubts b") == ["62.0065 mm", "62.0232 mm"]
  expect line(tab, ".headline") == "Good as it is."
  tab.click("Undo")
  expect line(tab, ".plate, article") == uncut and tab.count(css("#earlier")) == 1
}

test "a cut is entered in inches and Fahrenheit, and clears a reading in millimeters" {
  tab = open_tab("/")
  measure_again(tab, 26, "40.015")
  tab.click("Inches")
  tab.click("I took a cut")
  tab.type("New reading (in)", "1.5755")
  tab.type("Part temperature after the cut (°F)", "90")
  tab.type("Give or take (°F)", "4")
  tab.click("Confirm")
  expect tab.count(css("#earlier")) == 0 and answer(tab) == "Good as it is. 1.57523 in 1.57547 in"
  tab.click("Millimeters")
  expect answer(tab) == "Good as it is. 40.0108 mm 40.0168 mm" and part(tab) == "32.2 ± 2.2"
}

test "a cut can't be confirmed while any field is empty or out of range" {
  tab = open_tab("/")
  tab.click("I took a cut")
  (at, slip, reason) = each(
    (0, "1000.0001", "Type a number from 0.100 to 1000.000 mm."),
    (1, "-20.1", "Type a number from −20 to 200 °C."),
    (2, "50.1", "Type a number from 0 to 50 °C."),
  )
  for index, (field, number) in after_the_cut {
    expect tab.value(field) == ""
    if index != at { enter(tab, field, number) }
  }

  expect tab.is_disabled("Confirm")
  enter(tab, after_the_cut[at].0, slip)
  expect tab.is_disabled("Confirm") and line(tab, ".refusal").trim() == reason
  tab.click("Cancel")
  expect tab.stored(:local, "sheet") is none
}

// Scrolls down to step 6, on screens that are wide enough to have the answer beside the text.
fn expect_buttons_in_sight(tab: BrowserTab) {
  for (width, height) in [(768, 1024), (1024, 720), (1280, 600), (1280, 720), (1440, 810)] {
    tab.resize(width, height)
    tab.hover(css(".finding"))
    buttons = tab.bounding_box(css(".follow-ups"))
    expect 0.0 <= buttons.y <= F64(height) - buttons.height
  }
}

test "the buttons stay in sight beside the text, under the longest answers" {
  set_time_limit(120s)
  tab = open_tab("/")
  enter(tab, "Reading, give or take (mm)", "0.01")
  for _ in 0..each(0, 8) { measure_again(tab, 1, "40.515") }
  expect_buttons_in_sight(tab)
}

test "the buttons stay in sight under a heavy roughing cut, with what's said about her dial" {
  set_time_limit(120s)
  tab = open_tab("/")
  tab.type("Shaft or bore", "bore")
  enter(tab, "Reading, give or take (mm)", "0.01")
  tab.type("Dial", "reads the radius")
  (reading, graduation, words) = each(("38", "0.0013", "Feed"), ("39.75", "0.1", "too coarse"))
  enter(tab, "Reading (mm)", reading)
  enter(tab, graduation_field, graduation)
  for _ in 0..each(0, 1) { measure_again(tab, 0, reading) }
  expect line(tab, ".headline") == "Rough it closer." and line(tab, ".instruction").contains(words)
  expect_buttons_in_sight(tab)
}

const supposed = ".supposed"

test "measuring again says what it will suppose, and the micrometer is corrected afterward" {
  tab = open_tab("/")
  enter(tab, "Micrometer temperature (°C)", "33")
  enter(tab, "Reading (mm)", "40.0104")
  for (units, shop, micrometer) in [
    ("Inches", "71.6 °F", "91.4 ± 1.8 °F"),
    ("Millimeters", "22 °C", "33 ± 1 °C"),
  ] {
    tab.click(units)
    tab.click("Measure again")
    expect lines(tab, supposed) == [
      "The part is taken to go halfway to the shop’s {shop} every 10 minutes. If that is wrong, cancel and correct step 6 first.",
      "The micrometer is taken to be still at {micrometer}. If that has changed, correct it after you confirm.",
    ]
    tab.click("Cancel")
  }

  measure_again(tab, 26, "40.0026")
  expect answer(tab) == "Good as it is. 40.0027 mm 40.0083 mm"
  enter(tab, "Micrometer temperature (°C)", "22")
  expect answer(tab) == "Too close to call. 39.9979 mm 40.0030 mm"
}

test "she cancels, corrects step 6, and measures again by the new figure" {
  tab = open_tab("/")
  enter(tab, "Reading (mm)", "40.02")
  tab.click("Measure again")
  tab.click("Cancel")
  tab.type("Time to cool halfway (min)", "20")
  tab.click("Measure again")
  expect line(tab, supposed).contains(" every 20 minutes.")
  tab.type(minutes_since, "26")
  enter(tab, "New reading (mm)", "40.0085")
  expect part(tab) == "33.4 ± 4.1" and answer(tab) == "Wait. 40.0001 mm 40.0080 mm"
  tab.click("I took a cut")
  expect line(tab, "dialog")
    == "I took a cut. New reading (mm) Part temperature after the cut (°C) Give or take (°C) Cancel Confirm"
}

test "on a small phone, all that measuring again supposes is in sight above the fields, with Confirm" {
  set_time_limit(120s)
  tab = open_tab("/")
  tab.resize(375, 667)
  tab.click(each("Millimeters", "Inches"))
  tab.click("Measure again")
  (frame, confirm) = (tab.bounding_box(css("dialog")), tab.bounding_box("Confirm"))
  for words in tab.bounding_boxes(css(supposed)) {
    expect 0.0 <= frame.y <= words.y and words.y + words.height <= tab.bounding_box(minutes_since).y
  }

  expect confirm.y + confirm.height <= frame.y + frame.height <= 667.0
  expect not tab.overflows_horizontally(css("dialog"))
}

test "for any figures, what measuring again does can be worked out from what it says" {
  set_time_limit(120s)
  var rng = random.new(1)
  (units, symbol, length) = each(("Millimeters", "°C", "mm"), ("Inches", "°F", "in"))
  tab = open_tab("/")
  tab.click(units)
  for half_life in [1, 7, 45, 600] {
    enter(tab, "Time to cool halfway (min)", "{half_life}")
    for name in ["Shop temperature", "Micrometer temperature", "Micrometer, give or take"] {
      enter(tab, "{name} ({symbol})", "{rng.below(50)}.{rng.below(10)}")
    }

    (start, minutes) = (100 + rng.below(100), 1 + rng.below(3 * half_life))
    enter(tab, "Part temperature ({symbol})", "{start}")
    tab.click("Measure again")
    said = line(tab, supposed).words().list().filter_map(word => word.to_float())
    expect said.size == 5
    [shop, halfway, _step, warmth, leeway] = said else return
    tab.type(minutes_since, "{minutes}")
    enter(tab, "New reading ({length})", "2")

    by_the_law = shop + (F64(start) - shop) / (2.0).pow(F64(minutes) / halfway)
    expect tab.value("Part temperature ({symbol})").to_float() is some(now)
      and (now - by_the_law).abs() <= 0.0501
    expect tab.value("Micrometer temperature ({symbol})").to_float() == warmth
    expect tab.value("Micrometer, give or take ({symbol})").to_float() == leeway
  }
}
