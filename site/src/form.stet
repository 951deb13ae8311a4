// What a button by the answer asks for, and what confirming it does.
import ./cooling { longest_interval }
import ./entries { Refusal, read_between }
import ./job { Job, greatest_diameter, least_diameter }
import ./numerals { is_too_long }
import ./readings { can_measure_again, measured_again }
import ./sheet { Sheet }
import ./units { Quantity, Units, notation }

pub table Question | label: Str                          | quantity: Quantity | least: Int     | most: Int {
  minutes          | "Minutes since the present reading" | :minutes           | 0              | longest_interval
  reading          | "New reading"                       | :length            | least_diameter | greatest_diameter
}

pub fn Question.read(self, units: Units, typed: Str) -> Int fails Refusal {
  claim never panics
  spec meant = notation(@quantity, units).meaning(typed.trim())
  claim if succeeds { meant == result }
  claim succeeds
    == (meant is some(grains) and @least <= grains <= @most and not is_too_long(typed.trim()))

  read_between(@quantity, units, @least, @most, typed)
}

// What she has typed, and the units that the fields were asking for.
pub data Form { units: Units, typed: Map<Question, Text> = Map() }

pub fn Form.text(self, question: Question) -> Text { @typed.get(question) else "" }

// It's none while the field is empty, or its number is refused.
pub fn Form.answer(self, question: Question) -> Int? {
  question.read(@units, @text(question)) catch _ { return none }
}

pub fn Form.refusal(self, question: Question) -> Text? {
  _ = question.read(@units, @text(question)) catch refusal { return refusal.reason }
  none
}

// The job that confirming would leave. It's none if the form can't be confirmed.
pub fn Form.outcome(self, sheet: Sheet) -> Job? {
  if @units != sheet.units or not can_measure_again(sheet.job) { return none }
  measured_again(sheet.job, @units, try @answer(:minutes), try @answer(:reading))
}
