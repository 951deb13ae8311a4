import test_tabs { open_blank_tab }

import ./gestures { enter }
import ./labels { micrometer_rate, part_rate }
import ./reading_back { lines }

// The plug gauge with tool steel at 10.4, just as the earlier page saved it.
const saved_gauge = `{"job":{"feature":"shaft","lower":50000000,"upper":50006000,"reading":50000000,"reading_doubt":500,"part":{"material":"tool_steel","warmth":90,"leeway":45},"micrometer":{"material":"tool_steel","warmth":810,"leeway":360},"own_rates":[["tool_steel",5200]],"rate_doubt_percent":5,"shop":90,"half_life":10},"units":"metric"}`

test "a sheet with a shared rate opens with the band that it had, and its rates can then part"
    with test_tabs {
  tab = open_blank_tab()
  tab.store(:local, "sheet", saved_gauge)
  tab.visit("/")
  expect (tab.value(part_rate), tab.value(micrometer_rate)) == ("10.4", "10.4")
  expect lines(tab, "#doubts b") == ["50.0009 mm", "50.0074 mm"]
  enter(tab, micrometer_rate, "11.5")
  tab.reload()
  expect (tab.value(part_rate), tab.value(micrometer_rate)) == ("10.4", "11.5")
}

test "everything else in an earlier job is carried over" (old: JobV1) {
  read_back = json.decode<JobV1>(json.encode(old.upgraded()).replace("part_rates", "own_rates"))
  expect read_back == old
}
