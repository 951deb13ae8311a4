// Reads and writes decimal numerals. A number is held as its digits without the point, so 40.012 to
// four places is 400120.
part proofs/numerals

pub type Places = Int where 0 <= it <= 6

spec data Numeral { is_negative: Bool, whole: [u8], fraction: [u8] }

spec fn are_digits(bytes: [u8]) -> Bool {
  every byte in bytes { '0' <= byte <= '9' }
}

// A numeral has at least one digit, and may have a minus sign, and a point or a comma.
spec fn numeral_in(text: [u8]) -> Numeral? {
  unsigned = text.strip_prefix("-") else (text.strip_prefix("−") else text)
  (whole, after_point) = unsigned.cut(if unsigned.has(',') { ',' } else { '.' })
  fraction = after_point else []
  if whole.size + fraction.size == 0 or not (are_digits(whole) and are_digits(fraction)) {
    return none
  }

  Numeral { is_negative: unsigned.size < text.size, whole, fraction }
}

// What a text means to someone who reads it, counted in the decimal place that's given. It's none
// unless the text is a numeral, and the count is whole.
pub spec fn digits_meant(text: [u8], places: Int) -> Int? {
  opaque
  numeral = try numeral_in(text)
  numerator = value_of_digits(numeral.whole + numeral.fraction, 10) * 10.power(places)
  denominator = 10.power(numeral.fraction.size)
  if numerator % denominator != 0 { return none }
  if numeral.is_negative { -(numerator / denominator) } else { numerator / denominator }
}

// No number on the page has this many digits before its point, and more could overflow.
const most_whole_digits = 9

pub spec fn is_too_long(text: [u8]) -> Bool {
  opaque
  numeral_in(text) is some(numeral) and numeral.whole.size > 9
}

pub type Misread = not_a_number | too_many_places | out_of_range

// Reads a numeral such as "40.012", "40,012", ".7495" or "-5". It never rounds.
pub fn read_numeral(text: Str, places: Places) -> Int fails Misread {
  claim never panics
  claim if succeeds { digits_meant(text, places) == result }
  claim succeeds == (digits_meant(text, places) is not none and not is_too_long(text))

  unsigned = text.strip_prefix("-") else (text.strip_prefix("−") else text)
  (whole, after_point) = unsigned.bytes.cut(if unsigned.has(',') { ',' } else { '.' })
  fraction = after_point else []
  if whole.size + fraction.size == 0
      or not (whole.all(byte => byte.is_digit()) and fraction.all(byte => byte.is_digit())) {
    fail Misread.not_a_number
  }

  // The text has been split as a reader would split it, so what's left is arithmetic.
  prove numeral_in(text) == Numeral { is_negative: unsigned.size < text.size, whole, fraction }
  if whole.size > most_whole_digits { fail Misread.out_of_range }
  digits = digits_of(whole, fraction, places) else fail Misread.too_many_places
  if unsigned.size < text.size { -digits } else { digits }
}

// It's none if there's anything but zeros after the last place.
fn digits_of(whole: [u8], fraction: [u8], places: Places) -> Int? {
  proved require are_digits(whole), are_digits(fraction), whole.size <= most_whole_digits
  claim never panics
  spec numerator = value_of_digits(whole + fraction, 10) * 10.power(places)
  claim (result is not none) == (numerator % 10.power(fraction.size) == 0)
  claim if result is some(digits) { digits == numerator / 10.power(fraction.size) }
  claim if result is some(digits) { 0 <= digits < 10.power(9 + places) }

  end = min(places, fraction.size)
  (kept, dropped) = (concat([whole, fraction[..end]]), fraction[end..])
  proof point_is_moved(kept, dropped, end, places)
  if dropped.any(byte => byte != '0') { return none }
  if kept.is_empty() { return 0 }
  (kept.parse_digits(10) else panic("they're all digits")) * 10.pow(places - end)
}

// Whether a numeral is read just as it stands, if she types it.
pub spec fn can_be_typed(text: [u8]) -> Bool { text.trim() == text and not is_too_long(text) }

pub fn write_numeral(digits: Int, places: Places) -> Text {
  claim digits_meant(result, places) == digits
  claim if digits.abs() < 1_000_000_000 { can_be_typed(result) }

  sign = if digits < 0 { "−" } else { "" }
  one = 10.pow(places)
  whole = "{sign}{digits.abs() / one}"
  text = if places == 0 { whole } else { "{whole}.{(digits.abs() % one).zero_pad(places)}" }
  proof written_is_meant(text, digits, places)
  text
}

// Leaves out any trailing zeros past `least_places`.
pub fn write_short_numeral(digits: Int, places: Places, least_places: Int) -> Text {
  claim digits_meant(result, places) == digits
  claim if digits.abs() < 1_000_000_000 { can_be_typed(result) }

  var kept = digits, kept_places = places
  while kept_places > least_places and kept % 10 == 0 {
    invariant kept_places <= places and kept * 10.power(places - kept_places) == digits
    invariant kept.abs() <= digits.abs()

    kept /= 10
    kept_places -= 1
  }

  text = write_numeral(kept, kept_places)
  proof more_places_add_zeros(text, kept_places, places)
  text
}
