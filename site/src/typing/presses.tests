// What a click or a tap opens and selects. A half-typed number may change the length of the answer
// when it counts, which moves the text under the press.
import test_tabs { BrowserTab, css, open_blank_tab, open_tab }

import ../gestures { Hand, enter, key_in, measure_again, pull, slide_finger }
import ../labels { entry, rate_of }
import ../reading_back { answer, button_names, line, number_fields }

with test_tabs

test "a click selects the number to type over, and it can still be dragged afterward" {
  tab = open_tab("/")
  pull(tab, "Part temperature (°C)", 3.0)
  tab.pointer_up()
  for key in ["3", "5", "enter"] { tab.press(key) }
  expect tab.value("Part temperature (°C)") == "35"
  pull(tab, "Part temperature (°C)", 42.0)
  tab.pointer_up()
  expect tab.value("Part temperature (°C)") == "40"
}

test "a second click or tap selects the number again" {
  hand = each(Hand.all)
  tab = open_tab("/")
  for (field, first, second, expected) in [
    ("Part, give or take (°C)", "2", "3", "Wait. 40.0120 mm 40.0196 mm"),
    ("Part temperature (°C)", "30", "25", "Cut now. 40.0243 mm 40.0307 mm"),
  ] {
    for number in [first, second] {
      hand.press_figures(tab, field)
      key_in(tab, number)
      tab.press("enter")
      expect tab.value(field) == number
    }

    expect answer(tab) == expected
  }
}

test "whatever came just before, a press selects all of a number unless it's half-typed" {
  set_time_limit(120s)
  hand = each(Hand.all)
  field = "Part temperature (°C)"
  tab = open_tab("/")
  for before in ["", "3 enter", "3 escape", "up", "left", "x enter", "3 ctrl+z", "3 tab", "drag"] {
    hand.press_figures(tab, field)
    for key in before.words() {
      if key == "drag" {
        slide_finger(tab, field, 42.0)
        tab.finger_up()
      } else {
        tab.press(key)
      }
    }

    hand.press_figures(tab, field)
    key_in(tab, "45")
    expect tab.value(field) == "45"

    tab.type(field, "15")
    hand.press_figures(tab, field)
    tab.press("0")
    expect tab.value(field) == "105"
    tab.press("enter")
  }
}

fn phone(width: Int, height: Int, scroll: F64, browser: Str = "tab") -> BrowserTab {
  tab = open_blank_tab(browser: browser)
  tab.add_touch_screen()
  tab.resize(width, height)
  tab.visit("/")
  tab.scroll_by(css("h1"), 0.0, scroll)
  tab
}

test "she goes straight from a half-typed reading to one of the micrometer's numbers" {
  set_time_limit(300s)
  hand = each(Hand.all)
  (width, height, scroll) = each((390, 844, 200.0), (390, 844, 100.0), (375, 667, 250.0))
  (field, number, expected) = each(
    ("Micrometer, give or take", "2", "Wait. 40.0001 mm 40.0155 mm"),
    ("Micrometer temperature", "22", "Wait. 39.9997 mm 40.0141 mm"),
  )
  tab = phone(width, height, scroll)
  hand.press(tab, entry("Reading ("))
  key_in(tab, "40.02")
  hand.press(tab, entry(field))
  key_in(tab, number)
  tab.press("enter")
  expect answer(tab) == expected
  expect tab.value("Part temperature (°C)") == "50" and tab.value("Part, give or take (°C)") == "10"
}

test "the book's rates are restored, though her half-typed rate moves the button" {
  (brass, steel) = (rate_of("brass"), rate_of("carbon steel"))
  tab = open_tab("/")
  tab.resize(1366, 768)
  enter(tab, brass, "20")
  tab.type(steel, "17.3")
  each(Hand.all).press(tab, "Restore the book’s rates")
  expect (tab.value(brass), tab.value(steel)) == ("20.5", "11.7")
}

test "a button takes her click, though her half-typed number changes the answer above it" {
  tab = open_tab("/")
  tab.click("An aluminum housing")
  before = tab.bounding_box(css(".follow-ups")).y
  tab.type("Reading (mm)", "0.5")
  button = each("Measure again", "I took a cut")
  tab.click(button)
  expect line(tab, "dialog h2") == "{button}."
  tab.click("Cancel")
  expect tab.value("Reading (mm)") == "0.500" and tab.bounding_box(css(".follow-ups")).y > before
}

// The whole page is in sight, so the browser can't hide a move by scrolling.
fn tall_phone(browser: Str = "tab") -> BrowserTab { phone(390, 7000, 0.0, browser: browser) }

test "a press on any number opens that one, and what was half typed counts" {
  set_time_limit(300s)
  hand = each(Hand.all)
  tab = tall_phone()
  tab.type("Dial", "reads the radius")
  fields = number_fields(tab).filter(name => name != "Reading (mm)")
  expect fields.size == tab.count(css(".entry")) - 1
  for at, field in fields {
    (reading, headline) = if at % 2 == 0 {
      ("40.020", "Wait.")
    } else {
      ("40.022", "Good as it is.")
    }

    before = tab.bounding_box(css("#problem")).y
    tab.type("Reading (mm)", reading)
    hand.press(tab, entry(field))
    expect tab.is_focused(field) and line(tab, ".headline") == headline
    expect tab.bounding_box(css("#problem")).y != before
  }
}

test "a press on any button does what it would have after Enter" {
  set_time_limit(300s)
  hand = each(Hand.all)
  (hasty, careful) = (tall_phone(), tall_phone(browser: "other"))
  measure_again(careful, 0, "40.028")
  saved = careful.stored(:local, "sheet")
  buttons = button_names(careful).filter(name => name != "Redo")
  expect buttons.size == careful.count(css("button")) - 1
  for button in buttons {
    for tab in [hasty, careful] {
      tab.store(:local, "sheet", saved)
      enter(tab, rate_of("brass"), "20")
      tab.type("Reading (mm)", "41")
    }

    careful.press("enter")
    for tab in [hasty, careful] { hand.press(tab, button) }
    expect hasty.screen() == careful.screen()
    expect hasty.stored(:local, "sheet") == careful.stored(:local, "sheet")
    for tab in [hasty, careful] { tab.press("escape") }
  }
}

test "a finger's drag of one notch isn't also a tap on whatever moves under it" {
  tab = phone(390, 844, 200.0)
  tab.type("Reading (mm)", "40.02")
  slide_finger(tab, "Micrometer, give or take", 10.0)
  tab.finger_up()
  expect tab.value("Micrometer, give or take (°C)") == "1.5" and tab.is_focused("Reading (mm)")
}

test "a dialog's button takes her tap at its very edge, though a long refusal appears above it" {
  set_time_limit(120s)
  tab = phone(each(320, 340, 360), 667, 0.0)
  for button in ["Inches", "I took a cut"] { tab.click(button) }
  tab.type("New reading (in)", "0")
  tab.finger_down("Cancel", 20.0, 2.0)
  tab.finger_up()
  expect tab.count(css("dialog")) == 0
}

test "a half-typed number counts when a press slides off its button, even onto a disabled one" {
  tab = open_tab("/")
  tab.type("Reading (mm)", "40.022")
  to_redo = tab.bounding_box("Redo").x - tab.bounding_box("Millimeters").x
  tab.point_at("Millimeters", 5.0, 12.0)
  tab.pointer_down()
  tab.point_at("Millimeters", 5.0 + to_redo, each(12.0, 100.0))
  tab.pointer_up()
  expect line(tab, ".headline") == "Good as it is." and tab.count(css(".pending")) == 0
}

test "a click on plain text counts a half-typed number, as one step to undo" {
  tab = open_tab("/")
  tab.click(entry("Reading ("))
  key_in(tab, "40.022")
  expect line(tab, ".headline") == "Wait."
  tab.click(css("h1"))
  expect answer(tab) == "Good as it is. 40.0025 mm 40.0170 mm"
  tab.click("Undo")
  expect tab.value("Reading (mm)") == "40.028" and line(tab, ".headline") == "Wait."
  expect tab.is_disabled("Undo")
}
