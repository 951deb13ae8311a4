import test_tabs { css, open_tab }

import ./gestures { enter }
import ./reading_back { coordinate, lines }

test "the engraving shows this job, and no heat rises from a cold part" with test_tabs {
  tab = open_tab("/")
  tab.click("An aluminum housing")
  expect tab.name_of(css("#vignette svg")) == "A micrometer measuring the bore"
  expect lines(tab, "#vignette text") == ["the part, at 38 °C", "the micrometer, at 22 °C"]
  expect coordinate(tab, ".shimmer", "opacity") > 0.5 and tab.count(css(".cold")) == 0
  enter(tab, "Part temperature (°C)", "10")
  expect coordinate(tab, ".shimmer", "opacity") == 0.0 and tab.count(css(".cold")) == 1
}
