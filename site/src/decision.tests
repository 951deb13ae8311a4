import test_tabs { BrowserTab, css, open_blank_tab, open_tab }

import ./gestures { slide_finger }
import ./reading_back { enter, line, lines, table_rows }

with test_tabs

const graduation = "One graduation (mm)"

fn set_dial(tab: BrowserTab, reads: Str, by: Str, unit: Str = "mm") {
  tab.type("Dial", "reads the {reads}")
  enter(tab, "One graduation ({unit})", by)
}

test "the dial starts as not given, and has a graduation only once it is" {
  tab = open_tab("/")
  expect lines(tab, ".dial option") == ["not given", "reads the diameter", "reads the radius"]
  expect tab.value("Dial") == "not_given" and tab.count(css(".dial input")) == 0
  tab.type("Dial", each("reads the diameter", "reads the radius"))
  expect tab.value(graduation) == "0.010" and tab.count(css(".dial input")) == 1
}

test "the dial outlasts each example and a reload, and changes no answer that has no cut" {
  set_time_limit(120s)
  (tab, plain) = (open_tab("/"), open_tab("/", browser: "other"))
  set_dial(tab, "radius", "0.02")
  for example in [
    "A steel bearing seat",
    "A bronze bushing",
    "A stainless spindle",
    "A plug gauge",
  ] {
    for each_tab in [tab, plain] { each_tab.click(example) }
    expect tab.value("Dial") == "radius" and tab.attribute(example, "aria-pressed") == "true"
    answer = ".plate, .reason, .conclusion, #forecast"
    expect lines(tab, answer) == lines(plain, answer)
  }

  tab.reload()
  expect tab.value("Dial") == "radius" and tab.value(graduation) == "0.020"
  tab.type("Dial", "not given")
  tab.type("Dial", "reads the diameter")
  expect tab.value(graduation) == "0.020"
}

test "a graduation is dragged, stepped and converted, and each change is one step to undo" {
  tab = open_tab("/")
  set_dial(tab, "diameter", "0.02")
  slide_finger(tab, "One graduation", 42.0)
  tab.finger_up()
  tab.press_in(graduation, "up")
  tab.type("Dial", "reads the radius")
  tab.click("Inches")
  expect tab.value("One graduation (in)") == "0.00102"
  for before in [
    ("radius", "0.026"),
    ("diameter", "0.026"),
    ("diameter", "0.025"),
    ("diameter", "0.020"),
    ("diameter", "0.010"),
  ] {
    tab.click("Undo")
    expect tab.value("Dial") == before.0 and tab.value(graduation) == before.1
  }

  tab.click("Undo")
  expect tab.value("Dial") == "not_given" and tab.is_disabled("Undo")
}

test "a graduation that's out of range or no number is refused, and nothing changes" {
  tab = open_tab("/")
  tab.type("Dial", "reads the diameter")
  saved = tab.stored(:local, "sheet")
  slip = each("0", "0.0009", "0.1001", "fine")
  enter(tab, graduation, slip)
  range = if slip == "fine" { "" } else { " from 0.001 to 0.100 mm" }
  expect line(tab, ".toast").contains("One graduation is still 0.010 mm. Type a number{range}.")
  expect tab.value(graduation) == "0.010" and tab.stored(:local, "sheet") == saved
}

test "the finest and the coarsest graduation are accepted" {
  (typed, shown) = each(("0.001", "0.001"), ("0.1", "0.100"))
  tab = open_tab("/")
  set_dial(tab, "diameter", typed)
  expect tab.value(graduation) == shown and tab.count(css(".toast")) == 0
}

test "a half-typed graduation counts, though the choice that finishes it takes its field away" {
  tab = open_tab("/")
  tab.type("Dial", "reads the radius")
  tab.type(graduation, "0.05")
  tab.type("Dial", "not given")
  tab.click("Undo")
  expect tab.value("Dial") == "radius" and tab.value(graduation) == "0.050"
}

test "two tabs share the dial, and neither loses the other's change to it" {
  (first, second) = (open_tab("/"), open_tab("/"))
  first.type("Dial", "reads the radius")
  first.type(graduation, "0.05")
  second.type("Dial", "reads the diameter")
  first.press("enter")
  for tab in [first, second] {
    expect tab.value("Dial") == "diameter" and tab.value(graduation) == "0.050"
  }
}

// The housing, measured again after 6 minutes, as it was saved before there was a dial.
const saved_housing = `{"job":{"stet_version":2,"feature":"bore","lower":62000000,"upper":62030000,"reading":61992000,"reading_doubt":2000,"part":{"material":"aluminum","warmth":855,"leeway":180},"micrometer":{"material":"tool_steel","warmth":180,"leeway":90},"part_rates":[],"micrometer_rates":[],"rate_doubt_percent":5,"shop":90,"half_life":6,"earlier":[{"minutes_before":6,"reading":62004000,"reading_doubt":2000,"part_warmth":1620,"part_leeway":360,"micrometer":{"material":"tool_steel","warmth":180,"leeway":90}}]},"units":"metric"}`

test "an older sheet opens with no dial, and with the answer and the readings that it had" {
  tab = open_blank_tab()
  tab.store(:local, "sheet", saved_housing)
  tab.visit("/")
  expect tab.value("Dial") == "not_given"
  expect line(tab, ".conclusion")
    == "Cut now. Open the bore by 0.036 mm on the diameter. That is 0.018 mm on the radius, away from the axis."
  expect table_rows(tab, "#earlier")
    == ["6 | 62.004 | 38 ± 4 | 22 ± 1 | 61.9688 to 61.9894 | Strike out"]
  tab.type("Dial", "reads the radius")
  expect tab.value(graduation) == "0.010"
}
