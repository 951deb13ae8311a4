const millimeters = notation(:length, :metric)
const inches = notation(:length, :imperial)
const in_celsius = notation(:temperature, :metric)
const in_fahrenheit = notation(:temperature, :imperial)

test "the two systems agree exactly" {
  expect millimeters.read("25.4") == inches.read("1")
  expect millimeters.read("1") == millimeter and inches.read("1") == inch
  expect in_celsius.read("20") == 0 and in_fahrenheit.read("68") == 0
  expect in_celsius.read("100") == in_fahrenheit.read("212")
  expect in_celsius.read("-40") == in_fahrenheit.read("−40")
  expect notation(:degrees, :metric).read("5") == notation(:degrees, :imperial).read("9")
  expect notation(:degrees, :imperial).read("1") == fahrenheit
  expect notation(:rate, :metric).read("18") == notation(:rate, :imperial).read("10")
  expect notation(:rate, :metric).read("1") == millionth_per_celsius
}

test "numbers are written as a toolmaker would write them" {
  expect millimeters.short(40 * millimeter) == "40.000"
  expect millimeters.short(40_012_500) == "40.0125"
  expect millimeters.full(12 * micron) == "0.0120"
  expect inches.short(inch + 5 * tenth) == "1.0005"
  expect in_celsius.short(20 * celsius) == "40"
  expect in_celsius.short(-20 * celsius - 45) == "−0.5"
  expect millimeters.full(-20) == "0.0000"
}

test "a length between two digits is rounded the way that's asked for" {
  // 40 mm is 1.574803… in.
  expect inches.full(40 * millimeter) == "1.57480"
  expect inches.full(40 * millimeter, rounding: :up) == "1.57481"
  expect millimeters.full(190) == "0.0002"
  expect millimeters.full(190, rounding: :down) == "0.0001"
}

test "the usual ways to type a number are read" {
  expect millimeters.read(each(" 0.012 ", ".012", "0,012", "0.012000000000000000000000"))
    == 12 * micron
  expect millimeters.read("40.") == 40 * millimeter
}

test "a slip, a place too many or a huge number is refused, and never rounded" {
  expect millimeters.read(
    each("", ".", "-", "4o", "1.2.3", "1e3", "--1", "1 2")
  ) fails Misread.not_a_number
  expect millimeters.read("40.00001") fails Misread.too_many_places
  expect millimeters.read("9".repeat(30)) fails Misread.out_of_range
}

test "what's written reads back" (quantity: Quantity, units: Units, digits: i16) {
  written = notation(quantity, units)
  grains = written.grains(digits)
  expect written.read(written.short(grains)) == grains
  expect written.read(written.full(grains)) == grains
}

test "a nudge lands on a round number" {
  expect millimeters.nudged(40 * millimeter, -3) == 39_997_000
  expect millimeters.nudged(40_000_400, 1) == 40_001_000
  expect millimeters.nudged(40_000_400, -1) == 40_000_000
  expect millimeters.nudged(40_000_400, 0) == 40_000_400
  expect in_fahrenheit.short(in_fahrenheit.nudged(celsius, 1)) == "70"
}

test write_exactly {
  :metric, 40_000, 3    => "0.040"
  :metric, 400_000, 0   => "0.4"
  :metric, 18_750, 3    => "0.01875"
  :metric, 3175, 3      => "0.003175"
  :imperial, 101_600, 4 => "0.0040"
  :imperial, 3175, 4    => "0.000125"
}

test "a length that needs no more places is written exactly just as it's written short" (
  units: Units,
  digits: u32,
) {
  lengths = notation(:length, units)
  length = lengths.digit * digits
  expect write_exactly(units, length, lengths.least_places) == lengths.short(length)
}
