test read_numeral {
  "40.012", 4          => 400_120
  "40,012", 3          => 40_012
  "−.5", 1             => -5
  "-0", 2              => 0
  ".000", 0            => 0
  "7.", 0              => 7
  "999999999.99999", 5 => 99_999_999_999_999
}

test "a second sign or a second point is refused, however it's spelled" {
  expect read_numeral(
    each("−-1", "-−1", "1−", "+1", "1,000.5", "1.000,5", "1,0,0", "−,"),
    4,
  ) fails :not_a_number
}

test "a digit past the last place is refused, however far past" {
  expect read_numeral(each("1.00001", "1.00000000000000000000000001"), 4) fails :too_many_places
  expect read_numeral(".5", 0) fails :too_many_places
}

expect read_numeral("1000000000", 0) fails :out_of_range

test write_numeral {
  400_120, 4 => "40.0120"
  -5, 3      => "−0.005"
  0, 0       => "0"
}

test write_short_numeral {
  400_000, 4, 3 => "40.000"
  400_125, 4, 3 => "40.0125"
  -200, 1, 0    => "−20"
}
