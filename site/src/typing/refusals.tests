// What becomes of a typed number that can't be taken, in the prose and in a dialog.
import test_tabs { open_tab }

import ../gestures { enter }
import ../labels { graduation_field, minutes_since }
import ../reading_back { line }

with test_tabs

test "a slip is refused, and she's told what was kept" {
  tab = open_tab("/")
  enter(tab, "Reading (mm)", each("", "4o.01"))
  expect tab.value("Reading (mm)") == "40.028"
  expect line(tab, ".toast").contains("Reading is still 40.028 mm. Type a number.")
}

test "an arrow key doesn't step from a number that's refused" {
  tab = open_tab("/")
  tab.type("Reading (mm)", "4o.01")
  tab.press("up")
  expect line(tab, ".toast").starts_with("Reading is still 40.028 mm.")
  expect tab.value("Reading (mm)") == "40.028"
}

test "whichever key ends an entry, and for any reason to refuse it, the sheet stays as it was" {
  set_time_limit(120s)
  tab = open_tab("/")
  before = tab.value("Part temperature (°C)")
  tab.type("Part temperature (°C)", each("3o", "30.25", "300"))
  tab.press(each("enter", "tab", "up", "down"))
  expect line(tab, ".toast").starts_with("Part temperature is still {before} °C.")
  expect tab.value("Part temperature (°C)") == before and tab.is_disabled("Undo")
}

test "a graduation that's out of range or no number is refused, and nothing changes" {
  tab = open_tab("/")
  tab.type("Dial", "reads the diameter")
  saved = tab.stored(:local, "sheet")
  slip = each("0", "0.0009", "0.1001", "fine")
  enter(tab, graduation_field, slip)
  range = if slip == "fine" { "" } else { " from 0.001 to 0.100 mm" }
  expect line(tab, ".toast").contains("One graduation is still 0.010 mm. Type a number{range}.")
  expect tab.value(graduation_field) == "0.010" and tab.stored(:local, "sheet") == saved
}

test "a bad number in a dialog is refused in the usual words, once she has finished it" {
  (field, slip, reason) = each(
    (minutes_since, "10001", "Type a number from 0 to 10000 min."),
    (minutes_since, "-1", "Type a number from 0 to 10000 min."),
    (minutes_since, "2.5", "Type a whole number."),
    ("New reading (mm)", "4o.01", "Type a number."),
    ("New reading (mm)", "40.01501", "Use at most 4 decimal places."),
    ("New reading (mm)", "0", "Type a number from 0.100 to 1000.000 mm."),
  )
  tab = open_tab("/")
  tab.click("Measure again")
  tab.type(minutes_since, "10000")
  tab.type("New reading (mm)", "40,015")
  expect tab.is_enabled("Confirm")
  for key in ["enter", "tab"] {
    tab.type(field, slip)
    expect tab.is_disabled("Confirm") and line(tab, ".refusal").is_blank()
    tab.press(key)
    expect line(tab, ".refusal").trim() == reason and tab.stored(:local, "sheet") is none
  }
}
