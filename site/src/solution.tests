// Checks the page as a reader with a calculator would, from nothing but what it shows.
import test_tabs { BrowserTab, open_tab }

import ./examples { Example }
import ./labels { rate_of }
import ./reading_back { line, lines }

fn field(tab: BrowserTab, label: Str) -> F64 {
  tab.value(label).to_float() else panic("that isn't a number")
}

// The figures in lines such as "− 0.0140 mm".
fn figures(tab: BrowserTab, selector: Str) -> List<F64> {
  line(tab, selector).replace("− ", "-").split(' ').list().filter_map(word => word.to_float())
}

data Worked { growth: F64, guess_doubt: F64, greatest_growth: F64 }

fn work_out(tab: BrowserTab, body: Str, reading: F64, degree: Str) -> Worked {
  rate = field(tab, rate_of("the {body.lower_ascii()}", per: degree)) / 1e6
  rise = field(tab, "{body} temperature ({degree})") - if degree == "°C" { 20.0 } else { 68.0 }
  leeway = field(tab, "{body}, give or take ({degree})")
  Worked {
    growth: reading * rate * rise,
    guess_doubt: reading * rate * leeway,
    greatest_growth: reading * rate * (rise.abs() + leeway),
  }
}

test "every example's working follows from the numbers on the page, in either unit" with test_tabs {
  set_time_limit(120s)
  (units, length, degree, digit) =
    each(("Millimeters", "mm", "°C", 1e-4), ("Inches", "in", "°F", 1e-5))
  tab = open_tab("/")
  tab.click(each(Example.all).title)
  tab.click(units)

  reading = field(tab, "Reading ({length})")
  part = work_out(tab, "Part", reading, degree)
  micrometer = work_out(tab, "Micrometer", reading, degree)
  size = reading - part.growth + micrometer.growth
  rates = (part.greatest_growth + micrometer.greatest_growth)
    * field(tab, "Rates, give or take (percent)") / 100.0
  misreading = field(tab, "Reading, give or take ({length})")
  doubt = part.guess_doubt + micrometer.guess_doubt + rates + misreading

  // A converted reading is shown to half a digit, and so is each answer.
  expected = [
    reading,
    -part.growth,
    micrometer.growth,
    size,
    part.guess_doubt,
    micrometer.guess_doubt,
    rates,
    misreading,
    doubt,
  ]
  printed = figures(tab, "#cool-size dd, #doubts dd")
  expect printed.size == expected.size
  for index, figure in printed { expect (figure - expected[index]).abs() <= digit }

  // An end has two converted numbers in it, and is rounded outward by up to a digit.
  [least, most] = figures(tab, "#doubts b") else panic("a band has two ends")
  expect -digit <= size - doubt - least <= 2.0 * digit
  expect -digit <= most - (size + doubt) <= 2.0 * digit
  expect figures(tab, ".ends")[..2] == [least, most]

  (lower, upper) = (field(tab, "Lower limit ({length})"), field(tab, "Upper limit ({length})"))
  expect figures(tab, ".lower text, .upper text") == [lower, upper]
  expect (line(tab, ".headline") == "Good as it is.") == (lower <= least and most <= upper)
  expect lines(tab, ".conclusion b") == lines(tab, ".headline")
}
