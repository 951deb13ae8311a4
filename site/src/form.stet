// What a button by the answer asks for, and what confirming it does.
import ./cooling { longest_interval }
import ./entries { Refusal, read_between }
import ./job { Job, coldest, greatest_diameter, greatest_leeway, hottest, least_diameter }
import ./numerals { is_too_long }
import ./readings { can_measure_again, measured_after_a_cut, measured_again }
import ./sheet { Sheet }
import ./units { Quantity, Units, notation }

pub table Question | label: Str                          | quantity: Quantity | least: Int     | most: Int {
  minutes          | "Minutes since the present reading" | :minutes           | 0              | longest_interval
  reading          | "New reading"                       | :length            | least_diameter | greatest_diameter
  warmth           | "Part temperature after the cut"    | :temperature       | coldest        | hottest
  leeway           | "Give or take"                      | :degrees           | 0              | greatest_leeway
}

pub fn Question.read(self, units: Units, typed: Str) -> Int fails Refusal {
  claim never panics
  spec meant = notation(@quantity, units).meaning(typed.trim())
  claim if succeeds { meant == result }
  claim succeeds
    == (meant is some(grains) and @least <= grains <= @most and not is_too_long(typed.trim()))

  read_between(@quantity, units, @least, @most, typed)
}

pub table FollowUp | title: Str {
  measure_again    | "Measure again"
  took_a_cut       | "I took a cut"
}

pub fn FollowUp.questions(self) -> List<Question> {
  match self {
    :measure_again => [:minutes, :reading]
    :took_a_cut => [:reading, :warmth, :leeway]
  }
}

// What she has typed, and the units that the fields were asking for.
pub data Form { follow_up: FollowUp, units: Units, typed: Map<Question, Text> = Map() }

pub fn Form.text(self, question: Question) -> Text { @typed.get(question) else "" }

// It's none while the field is empty, or its number is refused.
pub fn Form.answer(self, question: Question) -> Int? {
  spec typed = @text(question)
  claim (result is not none) == (question.read(@units, typed) succeeds)
  claim result is none or result == notation(question.quantity, @units).meaning(typed.trim())

  question.read(@units, @text(question)) catch _ { return none }
}

pub fn Form.refusal(self, question: Question) -> Text? {
  _ = question.read(@units, @text(question)) catch refusal { return refusal.reason }
  none
}

// The job that confirming would leave. It's none if the form can't be confirmed.
pub fn Form.outcome(self, sheet: Sheet) -> Job? {
  spec is_ready = match @follow_up {
    :measure_again => @answer(:minutes) is not none and can_measure_again(sheet.job)
    :took_a_cut => @answer(:warmth) is not none and @answer(:leeway) is not none
  }

  claim (result is not none)
    == (@units == sheet.units and @answer(:reading) is not none and is_ready)
  claim if result is some(job) {
    @answer(:reading) == job.reading and match @follow_up {
      :measure_again => @answer(:minutes) is some(minutes)
        and job == measured_again(sheet.job, sheet.units, minutes, job.reading)
      :took_a_cut => @answer(:warmth) == job.part.warmth
        and @answer(:leeway) == job.part.leeway
        and job.part.material == sheet.job.part.material
        and job == Job { ..sheet.job, reading: job.reading, part: job.part, earlier: [] }
    }
  }

  if @units != sheet.units { return none }
  reading = try @answer(:reading)
  match @follow_up {
    :measure_again if not can_measure_again(sheet.job) => none
    :measure_again => measured_again(sheet.job, @units, try @answer(:minutes), reading)
    :took_a_cut =>
      measured_after_a_cut(sheet.job, reading, try @answer(:warmth), try @answer(:leeway))
  }
}
