import test_tabs { BrowserTab, open_tab }

import ./gestures { enter }
import ./labels { graduation_field, minutes_since, rate_of }
import ./reading_back { answer, line, table_rows, word_after }

with test_tabs

test "the bearing seat has to wait" {
  tab = open_tab("/")
  expect line(tab, ".headline") == "Wait." and line(tab, ".caution") == ""

  // A tenth of 16 µm is worth ±1.7 °C, or 0.17 of her guess. That's 2.56 half-lives, and leaves
  // 4.76 of the 28 degrees above the shop.
  expect line(tab, ".instruction")
    == "Let it cool to 26.7 °C, which takes roughly 26 minutes. Then measure again, with a give or take of 1.7 °C."
  expect line(tab, ".reason")
    == "The band runs 0.0050 mm past the upper limit. But some of it is inside, so the shaft may need no cut at all."
  expect line(tab, ".conclusion") == "Wait. {line(tab, ".instruction")}"

  // ±3 °F is a sixth of her guess, which leaves 8.4 of the 50.4 degrees above the shop.
  tab.click("Inches")
  expect line(tab, ".instruction")
    == "Let it cool to 80 °F, which takes roughly 26 minutes. Then measure again, with a give or take of 3 °F."
}

test "she waits as she's told, and isn't told to wait again" {
  tab = open_tab("/")
  enter(tab, "Part temperature (°C)", "26.7")
  enter(tab, "Part, give or take (°C)", "1.7")
  enter(tab, "Reading (mm)", "40.015")
  expect line(tab, ".headline") == "Good as it is."
  enter(tab, "Reading (mm)", "40.020")
  expect line(tab, ".headline") == "Cut now."
}

// The number that the instruction has after some words.
fn number_after(tab: BrowserTab, words: Str) -> Text {
  word_after(line(tab, ".instruction"), words) else panic("the instruction doesn't say")
}

test "the give or take that she's told ends the wait in either unit, and a rougher one doesn't" {
  (units, symbol, told, rougher) =
    each(("Millimeters", "°C", "1.7", "1.8"), ("Inches", "°F", "3", "3.1"))
  tab = open_tab("/")
  tab.click(units)
  expect number_after(tab, "give or take of") == told
  enter(tab, "Part, give or take ({symbol})", told)
  expect line(tab, ".headline") == "Cut now."
  enter(tab, "Part, give or take ({symbol})", rougher)
  expect line(tab, ".headline") == "Wait."
}

test "a chilled part reads larger after its wait, and she still isn't told to wait again" {
  tab = open_tab("/")
  tab.type("Part material", "bronze")
  enter(tab, "Lower limit (mm)", "100")
  enter(tab, "Upper limit (mm)", "100.036")
  enter(tab, "Reading (mm)", "100")
  enter(tab, "Part temperature (°C)", "4")
  enter(tab, "Part, give or take (°C)", "12")
  expect number_after(tab, "warm to") == "20.7"

  // A tenth of the tolerance is worth just ±1 °C at 100 mm, and so a little less once it has grown.
  enter(tab, "Part, give or take (°C)", number_after(tab, "give or take of"))
  enter(tab, "Part temperature (°C)", "20.7")
  enter(tab, "Reading (mm)", "100.03")
  expect line(tab, ".headline") == "Cut now."
}

test "a micrometer that has cooled in the wait reads larger, and she still isn't told to wait again" {
  tab = open_tab("/")
  tab.type("Part material", "bronze")
  enter(tab, "Lower limit (mm)", "99.964")
  enter(tab, "Upper limit (mm)", "100")
  enter(tab, "Reading (mm)", "100")
  enter(tab, "Part temperature (°C)", "26")
  enter(tab, "Part, give or take (°C)", "3")
  enter(tab, "Micrometer temperature (°C)", "30")
  expect number_after(tab, "cool to") == "23.2"

  // The part shrinks by 5.0 µm, and the micrometer by 9.2 µm.
  enter(tab, "Part, give or take (°C)", number_after(tab, "give or take of"))
  enter(tab, "Part temperature (°C)", "23.2")
  enter(tab, "Micrometer temperature (°C)", "22")
  enter(tab, "Reading (mm)", "100.004")
  expect line(tab, ".headline") == "Cut now."
}

test "she isn't asked for a finer guess than anyone could make" {
  tab = open_tab("/")
  tab.type("Part material", "acetal")
  enter(tab, "Reading (mm)", "40.14")
  expect line(tab, ".instruction").contains("measure again, with a thermometer on the part")
}

test "she's told how good a thermometer she needs, and with that one the wait ends" {
  tab = open_tab("/")
  tab.type("Part material", "aluminum")
  enter(tab, "Upper limit (mm)", "40.009")
  enter(tab, "Reading (mm)", "40.009")
  enter(tab, "Part temperature (°C)", "22")
  enter(tab, "Part, give or take (°C)", "0.5")

  // A tenth of 7 µm is worth ±0.37 °C.
  expect line(tab, ".instruction").contains("a thermometer")
  expect line(tab, ".instruction").contains("a give or take of 0.3 °C")
  enter(tab, "Part, give or take (°C)", "0.3")
  expect line(tab, ".headline") == "Cut now."
}

test "she's never told to enter a give or take of nothing" {
  tab = open_tab("/")
  tab.type("Part material", "acetal")
  enter(tab, "Upper limit (mm)", "40.009")
  enter(tab, "Reading (mm)", "40.14")

  // A tenth of 7 µm is worth ±0.08 °C, which is ±0.14 °F.
  expect line(tab, ".instruction").ends_with("In so fine a tolerance, ± 0.1 °C may still matter.")
  tab.click("Inches")
  expect line(tab, ".instruction").ends_with("on the part and a give or take of 0.1 °F.")
}

test "she cuts a shaft as she's told, and it's then good" {
  tab = open_tab("/")
  enter(tab, "Reading (mm)", "40.062")
  expect line(tab, ".headline") == "Cut now." and line(tab, ".caution") == ""
  expect line(tab, ".instruction")
    == "Turn 0.040 mm off the diameter. That is 0.020 mm on the radius, toward the axis."
  expect line(tab, ".reason")
    .starts_with("The whole band lies above the upper limit. A cut of 0.040 mm on the diameter")
  expect line(tab, ".reason").ends_with("between 40.0025 mm and 40.0170 mm.")
  enter(tab, "Reading (mm)", "40.022")
  expect line(tab, ".headline") == "Good as it is."
  expect line(tab, ".reason").contains("with 0.0005 mm to spare")
}

test "a cut that needs the last digit is printed with it" {
  tab = open_tab("/")
  enter(tab, "Reading (mm)", "40.0632")

  // The band runs from 40.0438 to 40.0582 mm, so 0.040 mm is too little and 0.042 mm too much.
  expect line(tab, ".instruction")
    == "Turn 0.041 mm off the diameter. That is 0.0205 mm on the radius, toward the axis."
  tab.click("Inches")
  expect line(tab, ".reason").ends_with(
    "A cut of 0.0016 in on the diameter brings all of it within the limits, to between 1.57492 in and 1.57550 in."
  )
}

test "a bore is opened, by a round number in either unit" {
  tab = open_tab("/")
  tab.click("An aluminum housing")

  // It cools to 61.9791 mm, which is 0.0359 mm or 0.00141 in under the middle.
  expect line(tab, ".instruction")
    == "Open the bore by 0.036 mm on the diameter. That is 0.018 mm on the radius, away from the axis."
  tab.click("Inches")
  expect line(tab, ".instruction")
    == "Open the bore by 0.0014 in on the diameter. That is 0.0007 in on the radius, away from the axis."
}

test "the numbers that call for a cut in a bore have spoiled a shaft, and the other way about" {
  tab = open_tab("/")
  tab.click("An aluminum housing")
  tab.type("Shaft or bore", "shaft")
  expect line(tab, ".headline") == "Already too small."
  expect line(tab, ".reason").starts_with("The whole band lies below the lower limit.")
  enter(tab, "Reading (mm)", "62.1")
  expect line(tab, ".headline") == "Cut now."
  tab.type("Shaft or bore", "bore")
  expect line(tab, ".headline") == "Already too large."
}

test "each example keeps its verdict in both units" {
  set_time_limit(120s)
  (example, verdict) = each(
    ("A steel bearing seat", "Wait."),
    ("An aluminum housing", "Cut now."),
    ("A bronze bushing", "Good as it is."),
    ("A stainless spindle", "Already too small."),
    ("A plug gauge", "Too close to call."),
  )
  tab = open_tab("/")
  for button in [example, "Inches", "Millimeters"] {
    tab.click(button)
    expect line(tab, ".headline") == verdict
  }
}

test "when it's too close to call, she's told which doubt to go after" {
  tab = open_tab("/")
  tab.click("A plug gauge")
  expect line(tab, ".instruction").contains("the micrometer’s temperature")
  expect line(tab, ".reason").contains(
    "It is 0.0070 mm wide, which leaves no room for a sure cut in a tolerance of 0.0060 mm."
  )
  enter(tab, "Reading, give or take (mm)", "0.005")
  expect line(tab, ".instruction").contains("the reading itself")
  expect line(tab, ".reason").starts_with("The band runs past both limits.")
}

test "where the rates are the largest doubt, she's told to look up her alloys" {
  tab = open_tab("/")
  enter(tab, "Part, give or take (°C)", "1")
  enter(tab, "Rates, give or take (percent)", "50")
  expect answer(tab) == "Too close to call. 40.0054 mm 40.0262 mm"
  expect line(tab, ".instruction")
    == "The largest doubt is in the rates. Look up your alloys, or measure nearer the reference temperature."
}

test "where the part's temperature is the largest doubt, she's told to let it stand" {
  tab = open_tab("/")
  enter(tab, "Part temperature (°C)", "20")
  enter(tab, "Part, give or take (°C)", "1.5")
  enter(tab, "Micrometer temperature (°C)", "20")
  enter(tab, "Micrometer, give or take (°C)", "0.5")
  enter(tab, "Reading (mm)", "40.002")
  enter(tab, "Reading, give or take (mm)", "0")
  expect answer(tab) == "Too close to call. 40.0010 mm 40.0030 mm"
  expect line(tab, ".instruction")
    == "The largest doubt is the part’s temperature. Let it stand longer, and measure again."
}

test "a shaft that may be too small isn't cut" {
  tab = open_tab("/")
  enter(tab, "Reading (mm)", "40.016")
  expect line(tab, ".reason")
    == "The band runs 0.0054 mm past the lower limit. Too much metal may be gone already, and a cut would only take more."
}

test "a bore whose band runs past either limit waits, and she's told why" {
  (reading, why) = each(
    (
      "62.03",
      "The band runs 0.0053 mm past the lower limit. But some of it is inside, so the bore may need no cut at all.",
    ),
    (
      "62.05",
      "The band runs 0.0054 mm past the upper limit. Too much metal may be gone already, and a cut would only take more.",
    ),
  )
  tab = open_tab("/")
  tab.click("An aluminum housing")
  enter(tab, "Reading (mm)", reading)
  expect line(tab, ".headline") == "Wait." and line(tab, ".reason") == why
}

test "a bore that's too large is measured at the reference before it's scrapped" {
  tab = open_tab("/")
  tab.click("An aluminum housing")
  enter(tab, "Reading (mm)", "62.08")
  expect answer(tab) == "Already too large. 62.0447 mm 62.0654 mm"
  expect line(tab, ".reason")
    == "The whole band lies above the upper limit. A cut would only carry it further."
  for (units, reference) in [("Millimeters", "20 °C"), ("Inches", "68 °F")] {
    tab.click(units)
    expect line(tab, ".instruction")
      == "No cut can put metal back. Measure it again at {reference} before you scrap it."
  }
}

test "a band that's barely past a limit isn't said to be 0.0000 mm past it" {
  tab = open_tab("/")
  enter(tab, "Reading (mm)", "40.022")
  enter(tab, "Lower limit (mm)", "40.0026")
  expect line(tab, ".reason").starts_with("The band runs 0.0001 mm past the lower limit.")
}

test "she's cautioned about a huge cut, and about a wait that won't be enough" {
  tab = open_tab("/")
  enter(tab, "Reading (mm)", "42.028")
  expect line(tab, ".caution").starts_with("That is far more than a finishing cut.")
  enter(tab, "Reading, give or take (mm)", "0.01")
  expect line(tab, ".caution").starts_with("That is a heavy cut.")
  enter(tab, "Reading (mm)", "40.128")
  expect line(tab, ".caution").starts_with(
    "Even then the band will be too wide for a sure cut. The largest doubt is the reading"
  )
}

test "the worked answer doesn't give a huge cut without its caution" {
  tab = open_tab("/")
  enter(tab, "Reading (mm)", "42.028")
  expect line(tab, "#decision").contains("That is far more than a finishing cut.")
}

test "a last cut in millimeters isn't called too heavy in inches" {
  tab = open_tab("/")
  enter(tab, "Part, give or take (°C)", "2")
  enter(tab, "Reading (mm)", "41.023")
  expect line(tab, ".instruction").starts_with("Turn 1.000 mm") and line(tab, ".caution") == ""
  tab.click("Inches")
  expect line(tab, ".instruction").starts_with("Turn 0.0394 in") and line(tab, ".caution") == ""
}

test "a gauge with plenty left on is roughed closer, and then measured again" {
  tab = open_tab("/")
  tab.click("A plug gauge")
  enter(tab, "Reading (mm)", "50.5")
  expect line(tab, ".headline") == "Rough it closer." and line(tab, ".caution") == ""

  // The band starts at 50.50111 mm, which is 0.49511 mm over the limit.
  expect line(tab, ".instruction")
    == "Turn 0.39 mm off the diameter. That is 0.195 mm on the radius, toward the axis. This is not the last cut, so you must measure again."
  expect line(tab, ".reason")
    == "The whole band lies above the upper limit. It is 0.0071 mm wide, which leaves no room for a sure cut in a tolerance of 0.0060 mm. So there is no last cut yet. A roughing cut of 0.39 mm on the diameter stops well short of the limit, with the band between 50.1111 mm and 50.1182 mm."
  tab.click("Inches")
  expect line(tab, ".headline") == "Rough it closer." and line(tab, ".caution") == ""
  expect line(tab, ".instruction").starts_with(
    "Turn 0.015 in off the diameter. That is 0.0075 in on the radius, toward the axis."
  )
}

test "a part is roughed only if the whole band is 0.2 mm over, in either unit" {
  (units, cut) = each(("Millimeters", "0.1 mm"), ("Inches", "0.003 in"))
  (reading, verdict) = each(("50.205", "Rough it closer."), ("50.204", "Too close to call."))
  tab = open_tab("/")
  tab.click("A plug gauge")
  enter(tab, "Reading (mm)", reading)
  tab.click(units)
  expect line(tab, ".headline") == verdict
  expect line(tab, ".instruction").starts_with("Turn {cut} off the diameter.")
    == (reading == "50.205")
}

test "a bore with plenty left in it is roughed, and needn't wait" {
  tab = open_tab("/")
  tab.click("An aluminum housing")
  enter(tab, "Reading (mm)", "61.5")
  expect line(tab, ".headline") == "Cut now."
  enter(tab, "Part, give or take (°C)", "10")
  expect line(tab, ".conclusion")
    == "Rough it closer. Open the bore by 0.4 mm on the diameter. That is 0.2 mm on the radius, away from the axis. This is not the last cut, so you must measure again."
  expect line(tab, ".finding").ends_with("20 minutes. But the answer holds without waiting.")
}

test "a heavy roughing cut comes with a caution, in either unit" {
  (units, cut) = each(("Millimeters", "1.88 mm"), ("Inches", "0.074 in"))
  tab = open_tab("/")
  enter(tab, "Reading (mm)", "42.028")
  enter(tab, "Part, give or take (°C)", "15")
  tab.click(units)
  expect line(tab, ".conclusion").starts_with("Rough it closer. Turn {cut} off the diameter.")
  expect line(tab, ".caution") == "That is a heavy cut. Check the reading and the limits first."
}

test "a roughing cut is weighed by its figure in millimeters, in either unit" {
  (reading, cut, is_heavy) = each(("51.11", "1 mm", false), ("51.115", "1.01 mm", true))
  tab = open_tab("/")
  tab.click("A plug gauge")
  enter(tab, "Reading (mm)", reading)
  for (units, figure) in [("Millimeters", cut), ("Inches", "0.039 in")] {
    tab.click(units)
    expect line(tab, ".instruction").starts_with("Turn {figure} off")
    expect (line(tab, ".caution") != "") == is_heavy
  }
}

test "the heaviest roughing cut that the ranges allow can be given" {
  tab = open_tab("/")
  enter(tab, "Lower limit (mm)", "0.1")
  enter(tab, "Upper limit (mm)", "0.1001")
  enter(tab, "Reading (mm)", "1000")
  enter(tab, "Rates, give or take (percent)", "0")
  for (body, temperature) in [("Part", "-20"), ("Micrometer", "200")] {
    enter(tab, "{body} temperature (°C)", temperature)
    enter(tab, "{body}, give or take (°C)", "0")
    enter(tab, rate_of("the {body.lower_ascii()}"), "200")
  }

  // The part will grow by 8 mm, and the micrometer has hidden 36 mm.
  expect line(tab, ".instruction").starts_with("Turn 1043.79 mm off the diameter.")
  tab.type("Dial", "reads the diameter")
  enter(tab, graduation_field, "0.001")
  expect line(tab, ".instruction").starts_with("Turn 1043.798 mm off the diameter.")
  expect line(tab, ".instruction").contains("Feed 1043798 graduations")
}

test "a chilled part is left to warm, and one at the shop's temperature to stand" {
  tab = open_tab("/")
  enter(tab, "Part, give or take (°C)", "17")
  enter(tab, "Part temperature (°C)", "2")
  expect line(tab, ".instruction")
    .starts_with("Let it warm to 20 °C, which takes roughly 34 minutes")
  enter(tab, "Part temperature (°C)", "22")
  expect line(tab, ".instruction").starts_with("Let it stand for roughly 34 minutes")
}

test "she isn't told to wait for a temperature that's past the shop's" {
  (shop, part, advice) =
    each(("71", "22.7", "Let it cool to 21.7 °C"), ("70", "20.1", "Let it warm to 21.1 °C"))
  tab = open_tab("/")
  tab.click("Inches")
  enter(tab, "Shop temperature (°F)", shop)
  tab.click("Millimeters")
  tab.type("Part material", "acetal")
  enter(tab, "Upper limit (mm)", each("40.018", "40.0025"))
  enter(tab, "Part temperature (°C)", part)
  expect advice.ends_with("{tab.value("Shop temperature (°C)")} °C")
  expect line(tab, ".instruction").cut(',').0 == advice
}

test "a wait keeps its figures, and names the first row that's worth a look" {
  tab = open_tab("/")
  expect line(tab, ".early-look") == ""
  enter(tab, "Reading (mm)", "40.024")
  expect line(tab, ".advice p")
    == "Let it cool to 26.7 °C, which takes roughly 26 minutes. Then measure again, with a give or take of 1.7 °C. By Table II, it is worth a look after 10 minutes."
  expect line(tab, ".conclusion") == "Wait. {line(tab, ".advice p")}"
  expect table_rows(tab, "#forecast")[1].ends_with("| 40.0174 | Good as it is.")
}

test "a row that would cut is worth a look, but only in a wait" {
  tab = open_tab("/")
  tab.click("An aluminum housing")
  expect line(tab, ".early-look") == ""
  enter(tab, "Part, give or take (°C)", "10")
  expect line(tab, ".headline") == "Wait." and number_after(tab, "roughly") == "20"
  expect line(tab, ".early-look").ends_with("worth a look after 6 minutes.")
  expect table_rows(tab, "#forecast")[1].ends_with("| Cut now.")
}

test "a row with as many minutes as the wait isn't an earlier look" {
  // ±6.8 °C is just two halvings from ±1.7 °C.
  (leeway, wait, look) =
    each(("6.8", "20", ""), ("6.9", "21", "By Table II, it is worth a look after 20 minutes."))
  tab = open_tab("/")
  enter(tab, "Reading (mm)", "40.027")
  enter(tab, "Part, give or take (°C)", leeway)
  expect table_rows(tab, "#forecast")[2].ends_with("| Good as it is.")
  expect number_after(tab, "roughly") == wait and line(tab, ".early-look") == look
}

test "a row isn't an earlier look just because the wait is rounded up to hours" {
  tab = open_tab("/")

  // The wait is 128 minutes, and the row that would cut is at 150.
  enter(tab, "Time to cool halfway (min)", "50")
  expect line(tab, ".instruction").contains("3 hours") and line(tab, ".early-look") == ""
}

test "a look after a thousand minutes can be entered as it's printed" {
  tab = open_tab("/")
  enter(tab, "Reading (mm)", "40.026")
  enter(tab, "Time to cool halfway (min)", "500")
  tab.click("Measure again")
  minutes = word_after(line(tab, ".early-look"), "look after") else panic("no look is named")
  tab.type(minutes_since, minutes)
  enter(tab, "New reading (mm)", "40.0162")
  expect answer(tab) == "Good as it is. 40.0108 mm 40.0169 mm"
}

test "limits may cross while a new pair is entered" {
  tab = open_tab("/")
  enter(tab, "Lower limit (mm)", "50")
  expect line(tab, ".headline") == "Check the limits."
  enter(tab, "Upper limit (mm)", "50.05")
  enter(tab, "Reading (mm)", "50.04")
  expect line(tab, ".headline") == "Good as it is."
}

expect [0.2, 120.0, 120.5].map(duration_text) == ["1 minute", "120 minutes", "3 hours"]
