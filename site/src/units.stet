// Every quantity is kept as a whole number of grains. A grain is chosen to go exactly into the
// last printed digit in both systems of units, so nothing is ever converted or rounded on the way
// in, and the choice of units only changes how a number is written.
//
//   A length is in nanometers:       0.0001 mm is 100,     and 0.00001 in is 254.
//   A temperature is in 1/90 °C:     0.1 °C is 9,          and 0.1 °F is 5.
//   A rate is in 0.002 millionths:   0.01 per °C is 5,     and 0.01 per °F is 9.
import ./numerals {
  Misread, Places, digits_meant, is_too_long, more_places_add_zeros, read_numeral, write_numeral,
  write_short_numeral, can_be_typed,
}

pub const micron = 1000
pub const millimeter = 1000 * micron
pub const tenth = 2540  // To a toolmaker, a tenth is 0.0001 in.
pub const inch = 10_000 * tenth
pub const celsius = 90
pub const fahrenheit = 50
pub const millionth_per_celsius = 500

pub type Units = metric | imperial

// A temperature is counted from the reference, 20 °C or 68 °F. Degrees are a difference of two.
pub type Quantity = length | temperature | degrees | rate | percent | minutes

// How one quantity is written in one system of units.
pub data Notation {
  symbol: Text,
  // The grains in the last decimal place.
  digit: Int where it > 0,
  places: Places = 0,
  // Trailing zeros are kept up to this many places.
  least_places: Int = 0,
  // How many of the last digit one notch of a drag is worth.
  notch: Int where it > 0 = 10,
  // What zero grains reads as, counted in the last digit.
  origin: Int = 0,
}

pub table notation(quantity: Quantity, units: Units) -> Notation {
  :length      | :metric   => Notation { symbol: "mm", digit: 100, places: 4, least_places: 3 }
  :length      | :imperial => Notation { symbol: "in", digit: 254, places: 5, least_places: 4 }
  :temperature | :metric   => Notation { symbol: "°C", digit: 9, places: 1, origin: 200 }
  :temperature | :imperial => Notation { symbol: "°F", digit: 5, places: 1, origin: 680 }
  :degrees     | :metric   => Notation { symbol: "°C", digit: 9, places: 1, notch: 5 }
  :degrees     | :imperial => Notation { symbol: "°F", digit: 5, places: 1 }
  :rate        | :metric   => Notation { symbol: "millionths per °C", digit: 5, places: 2, least_places: 1 }
  :rate        | :imperial => Notation { symbol: "millionths per °F", digit: 9, places: 2, least_places: 1 }
  :percent     | _         => Notation { symbol: "percent", digit: 1, notch: 1 }
  :minutes     | _         => Notation { symbol: "min", digit: 1, notch: 1 }
}

pub type Rounding = nearest | down | up

// The grains that are printed in place of `grains`.
pub spec fn Notation.rounded(self, grains: Int, rounding: Rounding) -> Int {
  claim result % @digit == 0
  claim if grains % @digit == 0 { result == grains }
  claim match rounding {
    :nearest => 2 * (result - grains).abs() <= @digit
    :down => result <= grains < result + @digit
    :up => result - @digit < grains <= result
  }

  below = grains.floor_div(@digit) * @digit
  is_raised = match rounding {
    :nearest => 2 * (grains - below) > @digit or (2 * (grains - below) == @digit and grains > 0)
    :down => false
    :up => below < grains
  }

  if is_raised { below + @digit } else { below }
}

// The number as it's printed, without its decimal point.
fn Notation.digits(self, grains: Int, rounding: Rounding) -> Int {
  claim (result - @origin) * @digit == @rounded(grains, rounding)

  count = match rounding {
    :nearest => grains.sign() * ((2 * grains.abs() + @digit) / (2 * @digit))
    :down => grains.floor_div(@digit)
    :up => grains.ceil_div(@digit)
  }

  @origin + count
}

fn Notation.grains(self, digits: Int) -> Int { (digits - @origin) * @digit }

pub fn Notation.round(self, grains: Int, rounding: Rounding) -> Int {
  claim result == @rounded(grains, rounding)

  @grains(@digits(grains, rounding))
}

// Writes every decimal place, so that a column of figures lines up.
pub fn Notation.full(self, grains: Int, rounding: Rounding = :nearest) -> Text {
  claim @meaning(result) == @rounded(grains, rounding)

  write_numeral(@digits(grains, rounding), @places)
}

// Leaves out the trailing zeros that nobody would write.
pub fn Notation.short(self, grains: Int, rounding: Rounding = :nearest) -> Text {
  claim @meaning(result) == @rounded(grains, rounding)
  claim if grains.abs() / @digit + @origin.abs() < 999_999_999 { can_be_typed(result) }

  write_short_numeral(@digits(grains, rounding), @places, @least_places)
}

// Six decimal places count in millionths. A millionth of a millimeter is a nanometer, but one of an
// inch is 25.4, so it takes five of those to make a whole number of nanometers.
const exact_step_in_millionths = 5
const exact_step = exact_step_in_millionths * inch / 1_000_000

// Whether six decimal places give a length exactly. In millimeters they always do, and in inches
// they do for half of any length that can be typed.
pub fn is_exact_in(units: Units, length: Int) -> Bool {
  units == :metric or length % exact_step == 0
}

// Writes a length with no rounding, which may take more places than a typed one can have.
pub fn write_exactly(units: Units, length: Int, least_places: Int) -> Text {
  require is_exact_in(units, length)
  claim printed_meaning(:length, units, result) == length

  millionths = if units == :metric {
    length
  } else {
    length / exact_step * exact_step_in_millionths
  }

  write_short_numeral(millionths, 6, least_places)
}

// The grains that a text stands for, exactly. It's none if it has digits past the last place.
pub spec fn Notation.meaning(self, text: [u8]) -> Int? {
  (try digits_meant(text, @places) - @origin) * @digit
}

// The same for any number that the page prints, where a length may go on to six places.
pub spec fn printed_meaning(quantity: Quantity, units: Units, text: [u8]) -> Int? {
  if quantity != :length { return notation(quantity, units).meaning(text) }
  millionths = try digits_meant(text, 6) * (if units == :metric { millimeter } else { inch })
  if millionths % 1_000_000 == 0 { millionths / 1_000_000 } else { none }
}

// Allowing for more places changes the meaning of no number that does without them.
pub proof fn printed_meaning_agrees(quantity: Quantity, units: Units, text: Str) {
  spec written = notation(quantity, units)

  require written.meaning(text) is not none

  claim printed_meaning(quantity, units, text) == written.meaning(text)

  more_places_add_zeros(text, written.places, 6)
}

// A metric figure and an imperial one stand for the same grains just when they're the same amount.
pub proof fn systems_agree(quantity: Quantity, metric: Str, imperial: Str) {
  spec in_metric = notation(quantity, :metric).meaning(metric)
  spec in_imperial = notation(quantity, :imperial).meaning(imperial)

  require in_metric is not none, in_imperial is not none

  // Here the two figures are counted in hundred-thousandths.
  claim digits_meant(metric, 5) is some(m)
    and digits_meant(imperial, 5) is some(i)
    and (in_metric == in_imperial) == match quantity {
      :length => 10 * m == 254 * i
      :temperature => 9 * m == 5 * (i - 32 * 100_000)
      :degrees => 9 * m == 5 * i
      :rate => 5 * m == 9 * i
      :percent | :minutes => m == i
    }

  more_places_add_zeros(metric, notation(quantity, :metric).places, 5)
  more_places_add_zeros(imperial, notation(quantity, :imperial).places, 5)
}

// The grains that are read and printed are those that the working counts in.
pub proof fn metric_grains_are_true(quantity: Quantity, text: Str, grains: Int) {
  require notation(quantity, :metric).meaning(text) == grains

  claim digits_meant(text, 5) is some(m)
    and 100_000 * grains == match quantity {
      :length => m * millimeter
      :temperature => (m - 20 * 100_000) * celsius
      :degrees => m * celsius
      :rate => m * millionth_per_celsius
      :percent | :minutes => m
    }

  more_places_add_zeros(text, notation(quantity, :metric).places, 5)
}

// Reads what someone typed, as grains.
pub fn Notation.read(self, typed: Str) -> Int fails Misread {
  claim if succeeds { @meaning(typed.trim()) == result }
  claim succeeds == (@meaning(typed.trim()) is not none and not is_too_long(typed.trim()))

  @grains(read_numeral(typed.trim(), @places))
}

// Moves by whole notches. From between two notches, the first step is to the next one that way.
pub fn Notation.nudged(self, grains: Int, notches: Int) -> Int {
  if notches == 0 { return grains }
  start = if notches > 0 {
    @digits(grains, :down).floor_div(@notch)
  } else {
    @digits(grains, :up).ceil_div(@notch)
  }

  @grains((start + notches) * @notch)
}
