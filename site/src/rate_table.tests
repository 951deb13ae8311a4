import test_tabs { css, open_tab }

import ./gestures { enter, pull }
import ./labels { micrometer_rate, part_rate, rate_of }
import ./reading_back { line, lines, table_rows }

with test_tabs

const steel_rate = rate_of("carbon steel")
const micrometers: List<Text> = ["tool steel", "cast iron", "aluminum", "Invar"]

test "the table lists each approximate rate, and what it does to this diameter" {
  tab = open_tab("/")
  enter(tab, "Reading (mm)", "50")
  expect lines(tab, "#rates th") == ["Material", "Approximate rate", "Growth in 10 °C"]
  expect lines(tab, "#rates td:first-child")
    == Material.all.map(material => "{material.label}")
      + micrometers.map(label => "micrometer of {label}")
  expect line(tab, "#rates td:last-child").replace(" mm", "")
    == "0.0059 0.0058 0.0087 0.0053 0.0118 0.0103 0.0090 0.0043 0.0007 0.0550 0.0058 0.0053 0.0118 0.0007"
  tab.click("Inches")
  expect tab.value(rate_of("bronze", per: "°F")) == "10.0"
  bronze = table_rows(tab, "#rates").filter(row => row.starts_with("bronze |"))
  expect bronze is [row] and row.ends_with("| 0.00020 in")
}

test "a rate of her own is used in the working, outlasts an example, and can be put back" {
  tab = open_tab("/")
  expect tab.is_disabled("Restore the book’s rates")
  enter(tab, steel_rate, "13")
  tab.click("A plug gauge")
  tab.click("A steel bearing seat")
  expect tab.value(part_rate) == "13.0"
  expect line(tab, "#part-growth b") == "0.0156 mm"
  tab.click("Restore the book’s rates")
  expect tab.value(steel_rate) == "11.7" and line(tab, "#part-growth b") == "0.0140 mm"
}

test "a gauge and a micrometer of one steel each have a rate of their own" {
  tab = open_tab("/")
  tab.click("A plug gauge")
  enter(tab, part_rate, "10.4")
  expect tab.value(micrometer_rate) == "11.5"
  expect line(tab, "#micrometer-growth .equation") == "50.000 × 11.5 / 1,000,000 × 9 = 0.0052 mm"
  expect lines(tab, "#doubts b") == ["50.0011 mm", "50.0082 mm"]
  enter(tab, micrometer_rate, "10.4")
  expect lines(tab, "#doubts b") == ["50.0009 mm", "50.0074 mm"]
  tab.reload()
  expect (tab.value(part_rate), tab.value(micrometer_rate)) == ("10.4", "10.4")
  tab.click("Restore the book’s rates")
  expect (tab.value(part_rate), tab.value(micrometer_rate)) == ("11.5", "11.5")
}

test "each micrometer's rate in the table is its own, outlasts an example, and can be put back" {
  set_time_limit(120s)
  (material, book) =
    each(("tool steel", "11.5"), ("cast iron", "10.5"), ("aluminum", "23.6"), ("Invar", "1.3"))
  listed = rate_of("a micrometer of {material}")
  tab = open_tab("/")
  expect tab.value(listed) == book
  enter(tab, listed, "9.1")
  tab.click("A plug gauge")
  tab.type("Part material", material)
  tab.type("Micrometer material", material)
  expect (tab.value(part_rate), tab.value(micrometer_rate)) == (book, "9.1")
  tab.click("Restore the book’s rates")
  expect tab.value(listed) == book and tab.is_disabled("Restore the book’s rates")
}

test "the diameter in the table's sentence can be dragged" {
  tab = open_tab("/")
  expect tab.name_of(css("#rates > p input")) == "Diameter as read (mm)"
  pull(tab, "Diameter as read", 20.0)
  expect tab.value("Reading (mm)") == "40.030"
}

test "every column of Table I fits on a phone" {
  tab = open_tab("/")
  tab.resize(360, 800)
  expect tab.bounding_box(css("#rates table")).width <= tab.bounding_box(css("#rates")).width
}
