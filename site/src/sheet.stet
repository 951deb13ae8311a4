import json { Json }

import ./job { Job }
import ./units {
  Quantity, Rounding, Units, is_exact_in, notation, printed_meaning, printed_meaning_agrees,
  write_exactly,
}
import ./verdict { Verdict, verdict_of }
import ./working { Band }

// A job, and the units that it's being read in.
pub data Sheet { job: Job, units: Units }
pub Sheet is Json { is_saved = true }

pub fn Sheet.verdict(self) -> Verdict { verdict_of(@job) }

pub fn Sheet.switch_to(edit self, units: Units) {
  claim @units == units and identical(@job, old @job)
  claim @verdict() == old @verdict()

  @units = units
}

pub proof fn saved_sheet_reads_back(sheet: Sheet) {
  claim json.try_decode<Sheet>(json.encode(sheet)) == sheet
}

// A number alone, as in "40.028".
pub fn Sheet.number(self, quantity: Quantity, grains: Int, rounding: Rounding = :nearest) -> Text {
  spec written = notation(quantity, @units)
  claim written.meaning(result) == written.rounded(grains, rounding)

  notation(quantity, @units).short(grains, rounding: rounding)
}

pub fn Sheet.symbol(self, quantity: Quantity) -> Text { notation(quantity, @units).symbol }

// The grains that a number and its unit stand for, exactly.
pub spec fn Sheet.meaning(self, quantity: Quantity, text: [u8]) -> Int? {
  number = try text.strip_suffix("\u{a0}" + notation(quantity, @units).symbol)
  printed_meaning(quantity, @units, number)
}

// Puts the unit after a number, with a space that a line won't break at.
pub fn Sheet.with_unit(self, quantity: Quantity, number: Str) -> Text {
  claim @meaning(quantity, result) == printed_meaning(quantity, @units, number)

  "{number}\u{a0}{@symbol(quantity)}"
}

// A number and its unit, as in "40.028 mm".
pub fn Sheet.amount(self, quantity: Quantity, grains: Int, rounding: Rounding = :nearest) -> Text {
  claim @meaning(quantity, result) == notation(quantity, @units).rounded(grains, rounding)

  number = @number(quantity, grains, rounding: rounding)
  proof printed_meaning_agrees(quantity, @units, number)
  @with_unit(quantity, number)
}

// A temperature and its give or take, as in "50 ± 10".
pub fn Sheet.guess(self, warmth: Int, leeway: Int) -> Text {
  "{@number(:temperature, warmth)} ±\u{a0}{@number(:degrees, leeway)}"
}

// A length that isn't rounded, as in "0.01875 mm". It has no trailing zeros past `least_places`.
pub fn Sheet.exact_length(self, nanometers: Int, least_places: Int) -> Text {
  require is_exact_in(@units, nanometers)
  claim @meaning(:length, result) == nanometers

  @with_unit(:length, write_exactly(@units, nanometers, least_places))
}

// A length that the page has worked out, which gets every decimal place, as in "0.0140 mm".
pub fn Sheet.length(self, nanometers: Int, rounding: Rounding = :nearest) -> Text {
  claim @meaning(:length, result) == notation(:length, @units).rounded(nanometers, rounding)

  number = notation(:length, @units).full(nanometers, rounding: rounding)
  proof printed_meaning_agrees(:length, @units, number)
  @with_unit(:length, number)
}

// The numbers for the two ends of a band, rounded outward.
pub fn Sheet.ends(self, band: Band) -> (Text, Text) {
  spec written = notation(:length, @units)
  claim written.meaning(result.0) is some(least) and least <= band.least < least + written.digit
  claim written.meaning(result.1) is some(most) and most - written.digit < band.most <= most

  // Held against a limit that was entered in these units, a printed end never misleads her.
  claim if @job.lower % written.digit == 0 and written.meaning(result.0) is some(least) {
    (least >= @job.lower) == (band.least >= @job.lower)
  }

  claim if @job.upper % written.digit == 0 and written.meaning(result.1) is some(most) {
    (most <= @job.upper) == (band.most <= @job.upper)
  }

  lengths = notation(:length, @units)
  (lengths.full(band.least, rounding: :down), lengths.full(band.most, rounding: :up))
}

// Both ends together, as in "40.0085 to 40.0230".
pub fn Sheet.span(self, band: Band) -> Text {
  (least, most) = @ends(band)
  "{least} to {most}"
}
