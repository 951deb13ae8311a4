import test_tabs { css, open_tab }

import ./gestures { enter, measure_again }
import ./labels { micrometer_rate, part_rate }
import ./reading_back { answer, line, lines }

with test_tabs

test "the first example is worked through" {
  tab = open_tab("/")
  expect line(tab, "#part-growth .equation") == "40.028 × 11.7 / 1,000,000 × 30 = 0.0140 mm"
  expect line(tab, "#micrometer-growth .equation") == "40.028 × 11.5 / 1,000,000 × 4 = 0.0018 mm"
  expect lines(tab, "#cool-size dd") == ["40.0280 mm", "− 0.0140 mm", "+ 0.0018 mm", "40.0158 mm"]
  expect lines(tab, "#doubts dl div") == [
    "The part’s temperature ± 0.0047 mm",
    "The micrometer’s temperature ± 0.0005 mm",
    "The two rates ± 0.0011 mm",
    "The reading itself ± 0.0010 mm",
    "All together ± 0.0072 mm",
  ]
  expect lines(tab, "#doubts b") == ["40.0085 mm", "40.0230 mm"]
}

test "README.md's first job runs as shown" {
  tab = open_tab("/")
  expect line(tab, ".ends").starts_with("40.0085 to 40.0230 ")
  expect line(tab, ".headline, .advice p")
    == "Wait. Let it cool to 26.7 °C, which takes roughly 26 minutes. Then measure again, with a give or take of 1.7 °C."
  measure_again(tab, 26, "40.015")
  expect tab.value("Part temperature (°C)") == "26.6"
    and tab.value("Part, give or take (°C)") == "1.7"
  expect line(tab, ".ends").starts_with("40.0111 to 40.0164 ")
  expect line(tab, ".headline, .advice p")
    == "Good as it is. Every size in the band is within the limits. Take no more off."
}

test "she enters a job of her own, with a part that's colder than the reference" {
  tab = open_tab("/")
  tab.type("Part material", "bronze")
  tab.type("Micrometer material", "cast iron")
  enter(tab, "Reading (mm)", "100")
  enter(tab, "Reading, give or take (mm)", ".002")
  enter(tab, "Part temperature (°C)", "10")
  enter(tab, "Part, give or take (°C)", "3")
  enter(tab, "Micrometer temperature (°C)", "16")
  enter(tab, "Micrometer, give or take (°C)", "2")
  enter(tab, "Rates, give or take (percent)", "0")
  expect line(tab, "#part-growth").contains("The part is 10 °C below the reference")
  expect lines(tab, "#cool-size dd") == ["100.0000 mm", "+ 0.0180 mm", "− 0.0042 mm", "100.0138 mm"]
  expect lines(tab, "#doubts b") == ["100.0043 mm", "100.0233 mm"]
}

test "a micrometer that's colder than the reference has shrunk" {
  tab = open_tab("/")
  enter(tab, "Micrometer temperature (°C)", "10")
  expect line(tab, "#micrometer-growth").contains("The micrometer is 10 °C below the reference")
  expect line(tab, "#micrometer-growth").contains("Being cold, it has shrunk:")
  expect line(tab, "#micrometer-growth .equation").ends_with("× −10 = −0.0046 mm")
  expect answer(tab) == "Good as it is. 40.0020 mm 40.0167 mm"
}

test "wherever a sentence gives one of her numbers, it's a field" {
  set_time_limit(120s)
  tab = open_tab("/")

  // Nothing that's worked out from these comes to the same figure.
  numbers = [
    ("Lower limit (mm)", "50.0011"),
    ("Upper limit (mm)", "50.0173"),
    ("Reading (mm)", "50.0297"),
    ("Reading, give or take (mm)", "0.0013"),
    ("Part temperature (°C)", "51.3"),
    ("Part, give or take (°C)", "12.7"),
    ("Micrometer temperature (°C)", "23.4"),
    ("Micrometer, give or take (°C)", "2.6"),
    (part_rate, "11.83"),
    (micrometer_rate, "11.41"),
    ("Rates, give or take (percent)", "7"),
    ("Shop temperature (°C)", "21.8"),
    ("Time to cool halfway (min)", "13"),
  ]
  for (field, number) in numbers { enter(tab, field, number) }
  plain_words = line(tab, "section > p:not(.equation)").split(' ').list()
  expect plain_words.has("31.3")
  for (_, number) in numbers { expect not plain_words.has(number) }
}

test "the first example's working is shown in inches and Fahrenheit" {
  tab = open_tab("/")
  tab.click("Inches")
  expect tab.value("Part temperature (°F)") == "122"
    and tab.value("Part, give or take (°F)") == "18"
  expect line(tab, "#part-growth .equation") == "1.57591 × 6.5 / 1,000,000 × 54 = 0.00055 in"
}

test "on a screen of any size, the page fits and the verdict stays in sight" {
  set_time_limit(120s)
  tab = open_tab("/")
  tab.click("Inches")
  for (width, height) in [(320, 568), (390, 800), (768, 1024), (844, 390), (1280, 600)] {
    tab.resize(width, height)
    tab.hover(css(".finding"))
    expect not tab.overflows_horizontally(css("html"))
    verdict = tab.bounding_box(css(".headline"))
    expect 0.0 <= verdict.y <= F64(height) - verdict.height
  }
}
