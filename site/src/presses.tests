// A half-typed number may change the length of the answer when it counts, which moves the text.
import test_tabs { BrowserTab, css, open_blank_tab, open_tab }

import ./gestures { Hand, entry }
import ./reading_back { answer, enter, key_in }

with test_tabs

fn phone(width: Int, height: Int, scroll: F64, browser: Str = "tab") -> BrowserTab {
  tab = open_blank_tab(browser: browser)
  tab.add_touch_screen()
  tab.resize(width, height)
  tab.visit("/")
  tab.scroll_by(css("h1"), 0.0, scroll)
  tab
}

test "she goes straight from a half-typed reading to one of the micrometer's numbers" {
  set_time_limit(300s)
  hand = each(Hand.all)
  (width, height, scroll) = each((390, 844, 200.0), (390, 844, 100.0), (375, 667, 250.0))
  (field, number, expected) = each(
    ("Micrometer, give or take", "2", "Wait. 40.0001 mm 40.0155 mm"),
    ("Micrometer temperature", "22", "Wait. 39.9997 mm 40.0141 mm"),
  )
  tab = phone(width, height, scroll)
  hand.press(tab, entry("Reading ("))
  key_in(tab, "40.02")
  hand.press(tab, entry(field))
  key_in(tab, number)
  tab.press("enter")
  expect answer(tab) == expected
  expect tab.value("Part temperature (°C)") == "50" and tab.value("Part, give or take (°C)") == "10"
}

test "the book's rates are restored, though her half-typed rate moves the button" {
  (brass, steel) = (
    "Approximate rate of brass (millionths per °C)",
    "Approximate rate of carbon steel (millionths per °C)",
  )
  tab = open_tab("/")
  tab.resize(1366, 768)
  enter(tab, brass, "20")
  tab.type(steel, "17.3")
  each(Hand.all).press(tab, "Restore the book’s rates")
  expect (tab.value(brass), tab.value(steel)) == ("20.5", "11.7")
}
