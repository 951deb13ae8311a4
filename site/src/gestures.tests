// The things that she can do to the page, for the page tests.
import test_tabs { BrowserTab, css, open_blank_tab }

import ./labels { entry, minutes_since }

// Opens the page in a browser that has this text saved as its sheet.
pub fn open_saved(sheet: Str) -> BrowserTab {
  tab = open_blank_tab()
  tab.store(:local, "sheet", sheet)
  tab.visit("/")
  tab
}

pub fn enter(tab: BrowserTab, field: Str, text: Str) {
  tab.type(field, text)
  tab.press("enter")
}

// Types wherever the focus and the caret are, as `tab.type` doesn't.
pub fn key_in(tab: BrowserTab, text: Str) {
  for key in text.chars { tab.press("{key}") }
}

pub fn measure_again(tab: BrowserTab, minutes: Int, reading: Str, unit: Str = "mm") {
  tab.click("Measure again")
  tab.type(minutes_since, "{minutes}")
  tab.type("New reading ({unit})", reading)
  tab.click("Confirm")
}

// Presses a number and pulls it sideways, without letting go. A notch is 8 pixels.
pub fn pull(tab: BrowserTab, field: Str, pixels: F64) {
  tab.point_at(entry(field), 5.0, 12.0)
  tab.pointer_down()
  tab.point_at(entry(field), 5.0 + pixels, 12.0)
}

// The same, by touch.
pub fn slide_finger(tab: BrowserTab, field: Str, pixels: F64) {
  tab.finger_down(entry(field), 5.0, 12.0)
  tab.finger_move(entry(field), 5.0 + pixels, 12.0)
}

pub type Hand = mouse | finger

pub fn Hand.press(self, tab: BrowserTab, target: Str) {
  if self == :mouse { tab.click(target) } else { tab.tap(target) }
}

// Presses the figures themselves, where a browser would put the caret after the first of them.
pub fn Hand.press_figures(self, tab: BrowserTab, field: Str) {
  if self == :mouse {
    tab.point_at(entry(field), 7.0, 12.0)
    tab.pointer_down()
    tab.pointer_up()
  } else {
    tab.finger_down(entry(field), 7.0, 12.0)
    tab.finger_up()
  }
}

// The browser blurs a field when its tab or window loses the focus, though it's still the page's
// focused element, and focuses it again when she comes back. `hide` and `show` leave that out.
pub fn look_away(tab: BrowserTab, field: Str, meanwhile: fn()) {
  tab.fire_event(field, "blur")
  tab.hide()
  meanwhile()
  tab.show()
  if tab.count(css(":focus")) > 0 { tab.fire_event(css(":focus"), "focus") }
}

// Every way to change the sheet without typing in the prose, but for striking out a reading, which
// needs one to be there.
pub type Gesture =
  | drag
  | example
  | switch
  | undo
  | restore_rates
  | feature
  | material
  | dial
  | measure_again
  | took_a_cut

// As on some phones, a drag or a button leaves the focus where it was.
pub fn perform(tab: BrowserTab, gesture: Gesture) {
  match gesture {
    :drag => {
      slide_finger(tab, "Reading (", 42.0)
      tab.finger_up()
    }
    :example => tab.fire_event("An aluminum housing", "click")
    :switch => tab.fire_event("Inches", "click")
    :undo => if tab.is_enabled("Undo") { tab.fire_event("Undo", "click") }
    :restore_rates => tab.fire_event("Restore the book’s rates", "click")
    :feature => tab.type("Shaft or bore", "bore")
    :material => tab.type("Part material", "brass")
    :dial => tab.type("Dial", "reads the radius")
    :measure_again => {
      tab.fire_event("Measure again", "click")
      tab.type(minutes_since, "26")
      enter(tab, "New reading (mm)", "40.015")
    }
    :took_a_cut => {
      tab.fire_event("I took a cut", "click")
      tab.type("New reading (mm)", "40.015")
      tab.type("Part temperature after the cut (°C)", "32")
      enter(tab, "Give or take (°C)", "3")
    }
  }
}
