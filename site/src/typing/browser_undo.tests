// The browser has an undo of its own, whose steps are the keystrokes in every field of the page.
import random
import test_tabs { BrowserTab, css, open_tab }

import ../gestures { enter, key_in }
import ../labels { entry, graduation_field, minutes_since }
import ../reading_back { answer, line }

with test_tabs

// The simulated browser has no such undo, and asking for a box moves a test to Chromium.
fn open_in_chromium() -> BrowserTab {
  tab = open_tab("/")
  _ = tab.bounding_box(css("h1"))
  tab
}

test "Ctrl+Z after a switch of units leaves her reading exact" {
  tab = open_in_chromium()
  enter(tab, "Reading (mm)", "40.023")
  tab.click("Inches")
  for key in each("ctrl+z", "ctrl+z ctrl+z ctrl+z ctrl+shift+z").words() {
    tab.press(key)
    expect tab.count(css(".pending")) == 0
  }

  tab.click("Millimeters")
  expect answer(tab) == "Good as it is. 40.0035 mm 40.0180 mm"
  tab.reload()
  expect answer(tab) == "Good as it is. 40.0035 mm 40.0180 mm"
}

test "Ctrl+Z after a switch of units leaves her graduation exact" {
  tab = open_in_chromium()
  enter(tab, "Part temperature (°C)", "20")
  enter(tab, "Part, give or take (°C)", "1")
  enter(tab, "Micrometer temperature (°C)", "20")
  enter(tab, "Reading (mm)", "40.9")
  tab.type("Dial", "reads the diameter")
  enter(tab, graduation_field, "0.01")
  tab.click("Inches")
  tab.press("ctrl+z")
  tab.click("Millimeters")
  expect tab.value(graduation_field) == "0.010"
  expect line(tab, ".instruction").starts_with("Turn 0.890 mm off the diameter.")
  expect line(tab, ".instruction").contains("Feed 89 graduations on your dial.")
}

test "keystrokes in a converted number can be restored, or taken back to leave it exact" {
  tab = open_in_chromium()
  enter(tab, "Reading (mm)", "40.023")
  tab.click("Inches")
  tab.type("Reading (in)", "1.6")
  for _ in 0..3 { tab.press("ctrl+z") }
  expect tab.value("Reading (in)") == "1.57571" and tab.count(css(".pending")) == 0
  is_restored = each(false, true)
  if is_restored {
    for _ in 0..3 { tab.press("ctrl+shift+z") }
  }

  tab.click("Millimeters")
  expect tab.value("Reading (mm)") == if is_restored { "40.640" } else { "40.023" }
  expect is_restored or answer(tab) == "Good as it is. 40.0035 mm 40.0180 mm"
}

test "Ctrl+Z in a dialog reaches neither the other field nor the prose" {
  tab = open_in_chromium()
  enter(tab, "Reading (mm)", "40.02")
  tab.click("Measure again")
  key_in(tab, "26")
  tab.press("tab")
  key_in(tab, "40.01")
  for _ in 0..8 { tab.press("ctrl+z") }
  expect tab.value("New reading (mm)") == "" and tab.value(minutes_since) == "26"
  expect tab.value("Reading (mm)") == "40.020" and tab.count(css(".pending")) == 0
}

// What three fields hold, whether one is half-typed, and what's saved.
fn state(tab: BrowserTab, fields: [Text]) -> (List<Text>, Int, Text?) {
  values = fields.map(field => tab.value("{entry(field)} input"))
  (values, tab.count(css(".pending")), tab.stored(:local, "sheet"))
}

// The browser's steps have to pile up, so these are a few long sessions and not many short ones.
test "in any session, the browser's undo and redo only revisit what the number being typed has been" {
  set_time_limit(300s)
  var rng = random.new(each(1, 2))
  fields: List<Text> = ["Reading (", "Part temperature", "Part, give or take"]
  tab = open_in_chromium()
  var since_she_began = [state(tab, fields)].list(), changes = 0
  for _ in 0..150 {
    step = rng.below(12)
    match step {
      0..=3 => {
        before = state(tab, fields)
        tab.press(if step == 0 { "ctrl+shift+z" } else { "ctrl+z" })
        after = state(tab, fields)
        expect since_she_began.has(after)
        if after != before { changes += 1 }
        continue
      }
      4..=6 => tab.press(["1", "3", "backspace"][step - 4])
      7 => tab.press(["enter", "escape", "up"][rng.below(3)])
      8 => tab.click(["Inches", "Millimeters"][rng.below(2)])
      else => {
        field = "{entry(fields[step - 9])} input"
        if tab.is_focused(field) { continue }
        tab.focus(field)
      }
    }

    if step >= 7 and tab.count(css(".pending")) == 0 { since_she_began.clear() }
    since_she_began.push(state(tab, fields))
  }

  expect changes > 0
}
