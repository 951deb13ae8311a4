// Lemmas for the claims about reading and writing numerals.
part of numerals

proof fn digits_join(front: [u8], back: [u8]) {
  claim value_of_digits(front + back, 10)
    == value_of_digits(front, 10) * 10.power(back.size) + value_of_digits(back, 10)

  if back.size > 0 { digits_join(front, back[..back.size - 1]) }
}

proof fn digits_are_bounded(digits: [u8]) {
  require are_digits(digits)
  claim value_of_digits(digits, 10) < 10.power(digits.size)
  claim (value_of_digits(digits, 10) == 0) == every byte in digits { byte == '0' }

  if digits.size > 0 { digits_are_bounded(digits[..digits.size - 1]) }
}

// `kept` ends `end` places after the point, and `dropped` is whatever comes after the last place.
proof fn point_is_moved(kept: [u8], dropped: [u8], end: Int, places: Places) {
  require are_digits(kept),
    are_digits(dropped),
    0 <= end <= places,
    kept.size <= most_whole_digits + end
  require end == places or dropped.size == 0

  spec numerator = value_of_digits(kept + dropped, 10) * 10.power(places)
  spec denominator = 10.power(end + dropped.size)
  spec digits = value_of_digits(kept, 10) * 10.power(places - end)
  claim numerator / denominator == digits
  claim (numerator % denominator == 0) == every byte in dropped { byte == '0' }
  claim value_of_digits(kept, 10) <= digits < 10.power(9 + places)

  digits_join(kept, dropped)
  digits_are_bounded(kept)
  digits_are_bounded(dropped)
  power_of_sum(10, end, dropped.size)
  power_of_sum(10, end, places - end)
  power_of_sum(10, kept.size, places - end)
  power_grows_with_exponent(10, kept.size + places - end, 9 + places)
}

pub proof fn more_places_add_zeros(text: [u8], places: Int, more: Int) {
  require 0 <= places <= more
  claim if digits_meant(text, places) is some(digits) {
    digits_meant(text, more) == digits * 10.power(more - places)
  }

  if numeral_in(text) is some(numeral) and digits_meant(text, places) is some(digits) {
    power_of_sum(10, places, more - places)
  }
}

spec fn Numeral.text(self) -> [u8] {
  (if @is_negative { "−".bytes } else { [] })
    + @whole
    + if @fraction.size > 0 { ['.'] + @fraction } else { [] }
}

proof fn numeral_reads_back(numeral: Numeral) {
  require numeral.whole.size > 0, are_digits(numeral.whole), are_digits(numeral.fraction)
  claim numeral_in(numeral.text()) == numeral
  claim numeral.text().trim() == numeral.text()

  spec unsigned = Numeral { ..numeral, is_negative: false }.text()
  prove not unsigned.has(',')
  prove numeral.text().strip_prefix("-") is none
  prove (numeral.text().strip_prefix("−") else numeral.text()) == unsigned
  cut_join(numeral.whole, '.', numeral.fraction)
}

spec fn numeral_for(digits: Int, places: Int) -> Numeral {
  Numeral {
    is_negative: digits < 0,
    whole: decimal(digits.abs() / 10.power(places)),
    fraction: if places > 0 { zero_padded(digits.abs() % 10.power(places), places) } else { [] },
  }
}

proof fn decimal_is_short(number: Int, size: Int) {
  require 0 <= number < 10.power(size), size > 0
  claim decimal(number).size <= size

  if number >= 10 { decimal_is_short(number / 10, size - 1) }
}

proof fn written_is_meant(text: [u8], digits: Int, places: Places) {
  require text == numeral_for(digits, places).text(), digits.abs() <= Int.max_value()
  claim digits_meant(text, places) == digits
  claim if digits.abs() < 1_000_000_000 { can_be_typed(text) }

  spec numeral = numeral_for(digits, places)
  spec one = 10.power(places)
  number_reads_back(digits.abs() / one, 0)
  number_reads_back(digits.abs() % one, places)
  if places > 0 { decimal_is_short(digits.abs() % one, places) }
  if digits.abs() < 1_000_000_000 { decimal_is_short(digits.abs() / one, 9) }
  numeral_reads_back(numeral)
  digits_join(numeral.whole, numeral.fraction)

  // Without its sign and its point, the numeral spells the digits that it was written from.
  prove value_of_digits(numeral.whole + numeral.fraction, 10) == digits.abs()
}
