// The things that she can do to the page, for tests that try each of them.
import test_tabs { BrowserTab, css }

pub fn entry(field: Str) -> Text { css(".entry:has([aria-label^=\"{field}\"])") }

pub fn slide_finger(tab: BrowserTab, field: Str, pixels: F64) {
  tab.finger_down(entry(field), 5.0, 12.0)
  tab.finger_move(entry(field), 5.0 + pixels, 12.0)
}

// Every way to change the sheet without the keyboard.
pub type Gesture = drag | example | switch | undo | restore_rates | feature | material

// Like a finger on some phones, this leaves the focus where it was.
pub fn perform(tab: BrowserTab, gesture: Gesture) {
  match gesture {
    :drag => {
      slide_finger(tab, "Reading (", 42.0)
      tab.finger_up()
    }
    :example => tab.fire_event("An aluminum housing", "click")
    :switch => tab.fire_event("Inches", "click")
    :undo => tab.fire_event("Undo", "click")
    :restore_rates => tab.fire_event("Restore the book’s rates", "click")
    :feature => tab.fire_event("Shaft or bore", "change", value: "bore")
    :material => tab.fire_event("Part material", "change", value: "brass")
  }
}
