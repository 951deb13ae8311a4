// A half-typed number outlasts a look at another tab or window, but not all that may be done there.
import test_tabs { css, open_tab }

import ../gestures { enter, key_in, look_away }
import ../labels { graduation_field, minutes_since, part_rate }
import ../reading_back { answer, number_fields }

with test_tabs

test "she looks at the drawing in the middle of a limit, and then finishes it or calls it off" {
  tab = open_tab("/")
  enter(tab, "Reading (mm)", "40.012")
  enter(tab, "Lower limit (mm)", "39.99")
  tab.type("Lower limit (mm)", "40.00")
  look_away(tab, "Lower limit (mm)", () => {})
  if each(true, false) {
    for key in ["2", "enter"] { tab.press(key) }
    expect tab.value("Lower limit (mm)") == "40.002"
    expect answer(tab) == "Wait. 39.9926 mm 40.0070 mm"
  } else {
    tab.press("escape")
    expect tab.value("Lower limit (mm)") == "39.990" and tab.count(css(".pending")) == 0
  }
}

test "another tab's units or material drop a half-typed number, even if they're changed back" {
  (tab, other) = (open_tab("/"), open_tab("/"))
  tab.type(part_rate, "12")
  is_units = each(true, false)
  look_away(tab, part_rate, () => if is_units {
    for units in ["Inches", "Millimeters"] { other.click(units) }
  } else {
    for material in ["bronze", "carbon steel"] { other.type("Part material", material) }
  })

  expect tab.value(part_rate) == "11.7" and tab.count(css(".pending")) == 0
  key_in(tab, "13")
  expect tab.value(part_rate) == "13"
}

test "a reload while she looks away drops a half-typed number" {
  tab = open_tab("/")
  tab.type("Lower limit (mm)", "40.00")
  look_away(tab, "Lower limit (mm)", () => tab.reload())
  expect tab.value("Lower limit (mm)") == "40.002"
}

test "a graduation whose field another tab takes away doesn't count unseen" {
  (tab, other) = (open_tab("/"), open_tab("/"))
  tab.type("Dial", "reads the radius")
  tab.type(graduation_field, "0.002")
  look_away(tab, graduation_field, () => other.type("Dial", "not given"))
  tab.type("Dial", "reads the radius")
  expect tab.value(graduation_field) == "0.010"
}

test "in any field, a look away changes nothing, and she types on from where the caret was" {
  set_time_limit(120s)
  tab = open_tab("/")
  tab.type("Dial", "reads the radius")
  in_prose = number_fields(tab)
  button: Str? = each(none, some("Measure again"), some("I took a cut"))
  if button is some(title) { tab.click(title) }
  fields = number_fields(tab).filter(field => button is none or not in_prose.has(field))
  expect fields.size == tab.count(css(if button is none { "input" } else { "dialog input" }))
  for field in fields {
    tab.type(field, "-.")
    tab.press("left")
    before = (tab.screen(), tab.stored(:local, "sheet"))
    look_away(tab, field, () => {})
    expect (tab.screen(), tab.stored(:local, "sheet")) == before
    tab.press("3")
    expect tab.value(field) == "-3."
    if button is none { tab.press("escape") }
  }
}

test "a number begun in Celsius isn't read in Fahrenheit when another tab switches" {
  (first, second) = (open_tab("/"), open_tab("/"))
  first.type("Part temperature (°C)", "35")
  second.click("Inches")
  first.press("enter")
  expect first.value("Part temperature (°F)") == "122"
}

test "a rate begun for steel is dropped when another tab changes the material" {
  (first, second) = (open_tab("/"), open_tab("/"))
  first.type(part_rate, "12")
  second.type("Part material", "bronze")
  expect first.value(part_rate) == "18.0"
  first.press("enter")
  expect first.is_disabled("Restore the book’s rates")
}

test "a reading begun in millimeters isn't read in inches, even if the tab hasn't heard the switch" {
  (tab, other) = (open_tab("/"), open_tab("/", browser: "other"))
  tab.click("Measure again")
  tab.type(minutes_since, "26")
  tab.type("New reading (mm)", "25")
  other.click("Inches")
  is_heard = each(true, false)
  tab.store(:local, "sheet", other.stored(:local, "sheet"), is_heard: is_heard)
  if not is_heard { tab.click("Confirm") }
  expect tab.value("New reading (in)") == "" and tab.is_disabled("Confirm")
  expect tab.stored(:local, "sheet") == other.stored(:local, "sheet")
}
