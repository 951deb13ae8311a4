// Opens each kind of sheet that an older page has saved, and one that no page would.
import test_tabs { css, open_tab }

import ./gestures { enter, open_saved }
import ./labels { graduation_field, micrometer_rate, part_rate }
import ./reading_back { line, lines, table_rows }

with test_tabs

// The plug gauge with tool steel at 10.4, just as the earlier page saved it.
const saved_gauge = `{"job":{"feature":"shaft","lower":50000000,"upper":50006000,"reading":50000000,"reading_doubt":500,"part":{"material":"tool_steel","warmth":90,"leeway":45},"micrometer":{"material":"tool_steel","warmth":810,"leeway":360},"own_rates":[["tool_steel",5200]],"rate_doubt_percent":5,"shop":90,"half_life":10},"units":"metric"}`

test "a sheet with a shared rate opens with the band that it had, and its rates can then part" {
  tab = open_saved(saved_gauge)
  expect (tab.value(part_rate), tab.value(micrometer_rate)) == ("10.4", "10.4")
  expect lines(tab, "#doubts b") == ["50.0009 mm", "50.0074 mm"]
  enter(tab, micrometer_rate, "11.5")
  tab.reload()
  expect (tab.value(part_rate), tab.value(micrometer_rate)) == ("10.4", "11.5")
}

// The bearing seat at 40.022 mm, as it was saved before there were earlier readings.
const saved_seat = `{"job":{"stet_version":2,"feature":"shaft","lower":40002000,"upper":40018000,"reading":40022000,"reading_doubt":1000,"part":{"material":"steel","warmth":2700,"leeway":900},"micrometer":{"material":"tool_steel","warmth":360,"leeway":90},"part_rates":[],"micrometer_rates":[],"rate_doubt_percent":5,"shop":180,"half_life":10},"units":"metric"}`

test "a sheet from before there were earlier readings opens with none" {
  tab = open_saved(saved_seat)
  expect tab.value("Reading (mm)") == "40.022" and tab.count(css("#earlier")) == 0
}

// The housing, measured again after 6 minutes, as it was saved before there was a dial.
const saved_housing = `{"job":{"stet_version":2,"feature":"bore","lower":62000000,"upper":62030000,"reading":61992000,"reading_doubt":2000,"part":{"material":"aluminum","warmth":855,"leeway":180},"micrometer":{"material":"tool_steel","warmth":180,"leeway":90},"part_rates":[],"micrometer_rates":[],"rate_doubt_percent":5,"shop":90,"half_life":6,"earlier":[{"minutes_before":6,"reading":62004000,"reading_doubt":2000,"part_warmth":1620,"part_leeway":360,"micrometer":{"material":"tool_steel","warmth":180,"leeway":90}}]},"units":"metric"}`

test "a sheet from before the dial opens with none, and with the answer and the readings that it had" {
  tab = open_saved(saved_housing)
  expect tab.value("Dial") == "not_given"
  expect line(tab, ".conclusion")
    == "Cut now. Open the bore by 0.036 mm on the diameter. That is 0.018 mm on the radius, away from the axis."
  expect table_rows(tab, "#earlier")
    == ["6 | 62.004 | 38 ± 4 | 22 ± 1 | 61.9688 to 61.9894 | Strike out"]
  tab.type("Dial", "reads the radius")
  expect tab.value(graduation_field) == "0.010"
}

test "a saved sheet that's damaged or out of range gives way to the first example" {
  tab = open_tab("/")
  enter(tab, "Reading (mm)", "40.031")
  saved = tab.stored(:local, "sheet") else panic("nothing was saved")
  tab.store(:local, "sheet", saved.replace("40031000", each("-1", "}")))
  tab.reload()
  expect tab.value("Reading (mm)") == "40.028"
}
